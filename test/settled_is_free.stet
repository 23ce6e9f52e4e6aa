// Checks that a small game is about as fast on a huge panel as on a tiny one, whatever the huge
// one's other regions did before they settled. It has 65,536 regions, so even a glance at each
// would make it hundreds of times slower.
//
// With --frames, the game looks at every frame too, and with --measure, the whole panel is
// measured. test/looking_is_free.sh runs it both ways.
import epaper { Cleaning, Extent, Panel, Rect }

type Past = untouched | taken_back | left_ghosted | cleaned

fn settled_panel(side: Extent, past: Past, measures: Bool) -> Panel {
  // This lets a region keep one ghost on each pixel, but not two.
  var panel = Panel.new(side, side, cleaning: Cleaning { quiet_tolerance: 256 })
  if measures { panel.measure(panel.bounds()) }
  if past == :untouched { return panel }

  panel.fill(panel.bounds(), :black)
  if past != :taken_back { panel.step() }
  if past != :left_ghosted { panel.fill(panel.bounds(), :white) }
  _ = panel.settle()

  if (panel.totals.regions_cleaned > 0) != (past == :cleaned) { panic("it wasn't {past.name}") }
  panel
}

// The best of several runs is hardly affected by whatever else the machine is doing.
fn best_time(side: Extent, past: Past, measures: Bool, looks: Bool) -> Duration {
  var panel = settled_panel(side, past, measures), best = 24h, darkest = 255
  cleaned_earlier = panel.totals.regions_cleaned
  square = Rect { x: side - 16, y: side - 16, width: 16, height: 16 }
  for _ in 0..20 {
    start = Clock.monotonic()
    for tick in 0..1000 {
      panel.fill(square, if tick % 2 == 0 { :black } else { :white })
      match tick % 100 {
        0 => _ = panel.settle()
        1..=49 => panel.advance(1)
        else => panel.step()
      }

      if looks {
        darkest = min(darkest, Int(panel.frame().grays[side * side - 1]))
      }

      // A run should take milliseconds, and a broken one could go on for hours.
      if Clock.monotonic() - start > 10s { return min(best, 10s) }
    }

    best = min(best, Clock.monotonic() - start)
  }

  if panel.totals.regions_cleaned == cleaned_earlier {
    panic("the game should have needed cleaning too")
  }

  if measures and panel.report().all().shown == 0 { panic("some updates should have shown") }
  if looks and darkest > 0 { panic("the game's square should have turned black") }
  best
}

fn main() -> u8 {
  (measures, looks) = (Env.args() is ["--measure"], Env.args() is ["--frames"])
  var slow = 0
  for past in Past.all {
    (tiny, huge) = (best_time(16, past, measures, looks), best_time(4096, past, measures, looks))
    Console.print("{past.name}: the game takes {tiny} on a tiny panel, and {huge} on a huge one")
    if huge >= tiny * 5 { slow += 1 }
  }

  if slow == 0 { 0 } else { 1 }
}
