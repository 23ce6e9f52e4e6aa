// Changes the options of a running panel.
import epaper { Cleaning, Panel, Rect, Shade, max_region_ghosts }
import sim
import tasks

const no_cleaning = Cleaning {
  play_tolerance: max_region_ghosts,
  quiet_tolerance: max_region_ghosts,
}

// Asks for one shade all over, and returns how long the panel takes to settle.
fn settle_on(edit panel: Panel, shade: Shade) -> Int {
  panel.fill(panel.bounds(), shade)
  panel.settle()
}

// Its left region has 256 ghosts, and its right one 512.
fn ghosted_pair(cleaning: Cleaning) -> Panel {
  var panel = Panel.new(32, 16, cleaning: cleaning)
  _ = settle_on(edit panel, :black)
  panel.fill(Rect { x: 16, y: 0, width: 16, height: 16 }, :white)
  _ = panel.settle()
  expect ghosts_of_pair(panel) == [256, 512]
  panel
}

fn ghosts_of_pair(panel: Panel) -> List<Int?> { [0, 16].map(x => panel.region_ghosts(x, 0)) }

test "being settled follows the tolerance at once, and regions are chosen by it" {
  var panel = ghosted_pair(no_cleaning)
  totals = panel.totals
  expect panel.play_tolerance() == 3840
  for (tolerance, is_settled) in [(512, true), (511, false), (512, true)] {
    panel.set_play_tolerance(tolerance)
    expect panel.play_tolerance() == tolerance and panel.is_settled() == is_settled
  }

  expect panel.totals == totals
  panel.set_play_tolerance(256)
  expect panel.settle() == 19 and ghosts_of_pair(panel) == [256, 0]
  panel.set_play_tolerance(0)
  expect panel.settle() == 20 and ghosts_of_pair(panel) == [0, 0]
}

test "a region's cleaning goes on under a tolerance that wouldn't have begun it" {
  var panel = ghosted_pair(Cleaning { ..no_cleaning, regions_at_once: 1 })
  panel.set_play_tolerance(0)
  panel.step()
  panel.set_play_tolerance(3840)
  expect panel.settle() == 18
  expect panel.totals.regions_cleaned == 1 and ghosts_of_pair(panel) == [256, 0]
}

test "a tolerance outside its range panics" {
  sim.allow_panics(1)
  tolerance = each(-1, 3841)
  expect tasks.isolated(() => {
    var panel = Panel.new(1, 1, cleaning: no_cleaning)
    panel.set_play_tolerance(tolerance)
  }) fails tasks.StopReport { .. }
}
