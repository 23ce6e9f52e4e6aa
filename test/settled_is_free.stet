// Checks that a small game is about as fast on a huge panel as on a tiny one. The huge one has
// 65,536 regions, so even a glance at each would make it hundreds of times slower.
import epaper { Extent, Panel, Rect }

// The best of several runs is hardly affected by whatever else the machine is doing.
fn best_time(side: Extent) -> Duration {
  var panel = Panel.new(side, side), best = 24h
  square = Rect { x: side - 16, y: side - 16, width: 16, height: 16 }
  for _ in 0..20 {
    start = Clock.monotonic()
    for tick in 0..1000 {
      panel.fill(square, if tick % 2 == 0 { :black } else { :white })
      panel.step()
    }

    best = min(best, Clock.monotonic() - start)
  }

  if panel.totals.regions_cleaned == 0 { panic("the game should have needed cleaning too") }
  best
}

fn main() -> u8 {
  (tiny, huge) = (best_time(16), best_time(4096))
  Console.print("1,000 ticks take {tiny} on a tiny panel, and {huge} on a huge one")
  if huge < tiny * 5 { 0 } else { 1 }
}
