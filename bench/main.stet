// bench [SIDE [--measure]]
//
// Times each of the package's jobs, on a square panel of SIDE pixels or else of 256. With
// --measure, the whole panel is measured.
import epaper { Cleaning, Extent, Panel, Picture, Rect }
import io
import random

// Doubles the number of calls until they take long enough to measure.
fn time<E>(job: Str, call: fn(Int) fails E) {
  start = Clock.monotonic()
  var done = 0, elapsed = 0s
  while elapsed < 200ms {
    for turn in done..=2 * done { call(turn) }
    done = 2 * done + 1
    elapsed = Clock.monotonic() - start
  }

  nanoseconds = elapsed.micros() * 1000 / done
  Console.print("{job.pad_end(34)}{nanoseconds.with_commas().pad_start(16)} ns")
}

fn main() -> u8 {
  side = match Env.args() {
    [] => 256
    [given] | [given, "--measure"]
      if given.to_int() is some(number) and Extent.of(number) is some(extent) => extent
    else => return io.report(2, "usage: bench [SIDE [--measure]], where SIDE is from 1 to 65535")
  }

  var panel = Panel.new(side, side, cleaning: Cleaning { regions_at_once: 64 })
  if Env.args() is [_, "--measure"] { time("start measuring", _ => panel.measure(panel.bounds())) }

  time("step, all settled", _ => panel.step())
  time("fill and step one region", turn => {
    panel.fill(
      Rect { x: 0, y: 0, width: 16, height: 16 },
      if turn % 2 == 0 { :black } else { :white },
    )
    panel.step()
  })

  var rng = random.new(1)
  grays = List.filled_by(side * side, _ => u8(rng.below(256)))
  var noise = Picture.from_grays(side, side, grays)
  time("pack a screen of grays", _ => { noise = Picture.from_grays(side, side, grays) })
  time("draw a screen of noise", turn => panel.draw(noise, -(turn % 7), 0))
  time("draw it and step", turn => {
    panel.draw(noise, -(turn % 7), 0)
    panel.step()
  })

  time("draw it and advance 5 ticks", turn => {
    panel.draw(noise, -(turn % 7), 0)
    panel.advance(5)
  })

  // The results are printed, so that the compiler can't drop the work.
  var brightness = 0
  time("read a frame", turn => { brightness += panel.frame().grays[turn % grays.size] })
  var kept = panel.frame()
  time("keep a frame", turn => {
    brightness += kept.grays[turn % grays.size]
    kept = panel.frame()
  })

  Console.print("({panel.totals.region_steps} region steps, brightness {brightness})")
  0
}
