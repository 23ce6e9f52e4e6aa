import epaper { Cleaning, Energy, Panel, Totals, max_region_ghosts }

const off = Cleaning { play_tolerance: max_region_ghosts, quiet_tolerance: max_region_ghosts }

fn blinked(width: Int, height: Int, changes: Int) -> Panel {
  var panel = Panel.new(width, height, cleaning: off)
  for change in 0..changes {
    panel.fill(panel.bounds(), if change % 2 == 0 { :black } else { :white })
    panel.advance(11)
  }

  panel
}

test "the ghosts past a pixel's 15 are counted as excess" {
  totals = blinked(1, 1, 20).totals
  expect totals.shade_changes == 20 and totals.ghosts_made == 15
  expect totals.excess_ghosts == 5 and totals.ghosts() == 15
}

test "an excess ghost is counted as its sequence starts, and only then" {
  var panel = blinked(33, 17, 15)
  panel.fill(panel.bounds(), :white)
  expect panel.totals.excess_ghosts == 0
  for _ in 0..12 {
    panel.step()
    expect panel.totals.excess_ghosts == 33 * 17
  }
}

test "a cleaning sequence neither adds to the excess nor takes from it" {
  var panel = Panel.new(1, 1, cleaning: off)

  // The 50th change is a cleaning sequence, at the imbalance limit.
  for change in 0..60 {
    panel.fill(panel.bounds(), if change % 2 == 0 { :light } else { :white })
    _ = panel.settle()
  }

  totals = panel.totals
  expect totals.shade_changes == 60 and totals.ghosts_made == 25 and totals.excess_ghosts == 34
  expect totals.ghosts_wiped == 15 and totals.ghosts() == 10
}

test "excess ghosts don't show in a frame or a region, and have no price" {
  (full, past_full) = (blinked(2, 2, 16), blinked(2, 2, 20))
  expect past_full.frame() == full.frame() and past_full.region_ghosts(0, 0) == 4 * 15
  expect past_full.energy() == Energy.of(Totals { ..past_full.totals, excess_ghosts: 0 })
}
