// demo [SHEET.pgm]
//
// Plays four games for a minute each, and prints what they cost and how well they show. Given a
// path, it saves a sheet with a row of frames for each game: three from the play, one from the
// cleaning and the settled one.
import epaper { Frame, Panel }
import io
import ./games { Game, screen_side }

const ticks_per_second = 50
const play_ticks = 60 * ticks_per_second
const snapshot_ticks = [95, 1490, play_ticks - 1]

data Session { game: Game, panel: Panel, frames: List<Frame> }

fn play(game: Game) -> Session {
  var panel = Panel.new(screen_side, screen_side), frames = List<Frame>()
  panel.measure(panel.bounds())
  for tick in 0..play_ticks {
    if tick % game.ticks_per_move == 0 { panel.draw(game.screen(tick / game.ticks_per_move), 0, 0) }
    panel.step()
    if snapshot_ticks.has(tick) { frames.push(panel.frame()) }
  }

  // The panel starts to clean itself two seconds after the last change.
  panel.advance(2 * ticks_per_second + 35)
  frames.push(panel.frame())
  _ = panel.settle()
  frames.push(panel.frame())
  Session { game, panel, frames }
}

fn print_row(name: Str, cells: [Text]) {
  Console.print(name.pad_end(6) + cells.map(cell => cell.pad_start(10)).join(""))
}

fn percent(part: Int, whole: Int) -> Text { "{(100.0 * F64(part) / F64(whole)).to_fixed(0)}%" }

fn Session.print(self) {
  (totals, report) = (@panel.totals, @panel.report())
  print_row(@game.name, [
    (F64(ticks_per_second) / F64(@game.ticks_per_move)).to_fixed(1),
    "{@panel.energy().millijoules().to_fixed(1)} mJ",
    percent(totals.awake_ticks, totals.ticks),
    percent(totals.cleaning_pulses, totals.cleaning_pulses + totals.drawing_pulses),
    totals.merged_requests.with_commas(),
    totals.ghosts_made.with_commas(),
    percent(report.of(:black).shown, report.of(:black).count),
    report.all().delay_for(90).map(delay => "{delay}") else "none",
  ])
}

fn contact_sheet(sessions: [Session]) -> Frame {
  gap = 6
  pitch = screen_side + gap
  (width, height) = (sessions[0].frames.size * pitch + gap, sessions.size * pitch + gap)
  var grays = List.filled(width * height, u8(128))
  for row, session in sessions {
    for column, frame in session.frames {
      for y in 0..screen_side {
        at = (gap + row * pitch + y) * width + gap + column * pitch
        grays[at..at + screen_side].copy_from(frame.grays[y * screen_side..(y + 1) * screen_side])
      }
    }
  }

  Frame { width, height, grays }
}

fn main() -> u8 {
  arguments = Env.args()
  if arguments.size > 1 { return io.report(2, "usage: demo [SHEET.pgm]") }

  var sessions = List<Session>()
  for game in Game.all { sessions.push(play(game)) }
  print_row("game", [
    "moves/s", "energy", "awake", "cleaning", "merged", "ghosts", "black", "90% in",
  ])
  for session in sessions { session.print() }
  if arguments is [path] { io.save("{path}", contact_sheet(sessions).pgm()) }
  0
}
