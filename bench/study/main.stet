// study [--hash | --measure]
//
// A power study: four games play for 20 minutes each, first for their totals alone, and then with a
// frame after every step. The answers go to standard output, and the times to standard error.
//
// The study looks at one gray of each frame. With --hash it reads them all, which is slower than
// making them, but lets two builds be compared. With --measure it measures the whole panel.
import epaper { Frame, Panel }
import io
import ./games { Game, Player, side }

const play_ticks = 20 * 60 * 50

fn play(game: Game, measures: Bool, after_step: fn(Panel, Int)) -> Panel {
  var panel = Panel.new(side, side), player = Player.new()
  if measures { panel.measure(panel.bounds()) }
  for tick in 0..play_ticks {
    if tick % game.ticks_per_move == 0 {
      player.draw_move(game, tick / game.ticks_per_move, edit panel)
    }

    panel.step()
    after_step(panel, tick)
  }

  _ = panel.settle()
  panel
}

fn report<E>(name: Str, run: fn() -> Panel fails E) {
  start = Clock.monotonic()
  panel = run()
  Console.print("{name}: {panel.energy().picojoules()} pJ, {panel.totals}")
  Log.line("{name}: {(Clock.monotonic() - start).ms()} ms")
  updates = panel.report().all()
  if updates.longest_delay() is some(longest) {
    Console.print(
      "{name}: {updates.shown} of {updates.count} updates shown, within {longest} ticks"
    )
  }
}

fn hashed(seed: u64, frame: Frame) -> u64 {
  var hash = seed
  for at in 0..frame.grays.size by 8 {
    hash = (hash.rotate_left(5) ^ frame.grays.load_le64(at)) *% 0x517c_c1b7_2722_0a95
  }

  hash
}

fn main() -> u8 {
  (reads_every_gray, measures) = match Env.args() {
    [] => (false, false)
    ["--hash"] => (true, false)
    ["--measure"] => (false, true)
    else => return io.report(2, "usage: study [--hash | --measure]")
  }

  for game in Game.all {
    report(game.name, () => play(game, measures, (_, _) => {}))
  }

  var seen: u64 = 0
  for game in Game.all {
    report("{game.name} with frames", () => play(game, measures, (panel, tick) => {
      frame = panel.frame()
      seen +%= frame.grays[tick * 7919 % frame.grays.size]
      if reads_every_gray { seen = hashed(seen, frame) }
    }))
  }

  Console.print("the frames come to {seen}")
  0
}
