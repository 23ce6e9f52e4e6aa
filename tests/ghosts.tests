import epaper { Energy, Panel, Totals }
import ./helpers { alternate, alternate_with, no_cleaning, until_settled }

test "the ghosts past a pixel's 15 are counted as excess" {
  var panel = Panel.new(1, 1, cleaning: no_cleaning)
  alternate(edit panel, 20, ticks: 11)
  totals = panel.totals
  expect totals.shade_changes == 20 and totals.ghosts_made == 15
  expect totals.excess_ghosts == 5 and totals.ghosts() == 15
}

test "an excess ghost is counted as its sequence starts, and only then" {
  var panel = Panel.new(33, 17, cleaning: no_cleaning)
  alternate(edit panel, 15, ticks: 11)
  panel.fill(panel.bounds(), :white)
  expect panel.totals.excess_ghosts == 0
  for _ in 0..12 {
    panel.step()
    expect panel.totals.excess_ghosts == 33 * 17
  }
}

test "a cleaning sequence neither adds to the excess nor takes from it" {
  var panel = Panel.new(1, 1, cleaning: no_cleaning)

  // The 50th change is a cleaning sequence, at the imbalance limit.
  alternate_with(edit panel, 60, until_settled, [:light, :white])
  totals = panel.totals
  expect totals.shade_changes == 60 and totals.ghosts_made == 25 and totals.excess_ghosts == 34
  expect totals.ghosts_wiped == 15 and totals.ghosts() == 10
}

test "excess ghosts don't show in a frame or a region, and have no price" {
  var full = Panel.new(2, 2, cleaning: no_cleaning), past_full = copy full
  alternate(edit full, 16, ticks: 11)
  alternate(edit past_full, 20, ticks: 11)
  expect past_full.frame() == full.frame() and past_full.region_ghosts(0, 0) == 4 * 15
  expect past_full.energy() == Energy.of(Totals { ..past_full.totals, excess_ghosts: 0 })
}
