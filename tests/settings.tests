// Changes the options of a running panel.
import epaper { Cleaning, Ink, Panel, Rect, Shade }
import sim
import tasks
import ./helpers { alternate, no_cleaning, settle_on }

// Its left region has 256 ghosts, and its right one 512.
fn ghosted_pair(cleaning: Cleaning) -> Panel {
  var panel = Panel.new(32, 16, cleaning: cleaning)
  _ = settle_on(edit panel, :black)
  panel.fill(Rect { x: 16, y: 0, width: 16, height: 16 }, :white)
  _ = panel.settle()
  expect ghosts_of_pair(panel) == [256, 512]
  panel
}

fn ghosts_of_pair(panel: Panel) -> List<Int?> { [0, 16].map(x => panel.region_ghosts(x, 0)) }

test "being settled follows the tolerance at once, and regions are chosen by it" {
  var panel = ghosted_pair(no_cleaning)
  totals = panel.totals
  expect panel.play_tolerance() == 3840
  for (tolerance, is_settled) in [(512, true), (511, false), (512, true)] {
    panel.set_play_tolerance(tolerance)
    expect panel.play_tolerance() == tolerance and panel.is_settled() == is_settled
  }

  expect panel.totals == totals
  panel.set_play_tolerance(256)
  expect panel.settle() == 19 and ghosts_of_pair(panel) == [256, 0]
  panel.set_play_tolerance(0)
  expect panel.settle() == 20 and ghosts_of_pair(panel) == [0, 0]
}

test "a region's cleaning goes on under a tolerance that wouldn't have begun it" {
  var panel = ghosted_pair(Cleaning { ..no_cleaning, regions_at_once: 1 })
  panel.set_play_tolerance(0)
  panel.step()
  panel.set_play_tolerance(3840)
  expect panel.settle() == 18
  expect panel.totals.regions_cleaned == 1 and ghosts_of_pair(panel) == [256, 0]
}

test "a tolerance outside its range panics" {
  sim.allow_panics(1)
  tolerance = each(-1, 3841)
  expect tasks.isolated(() => {
    var panel = Panel.new(1, 1, cleaning: no_cleaning)
    panel.set_play_tolerance(tolerance)
  }) fails tasks.StopReport { .. }
}

fn rated_pixel(rating: Int, cleaning: Cleaning = no_cleaning) -> Panel {
  Panel.new(1, 1, Ink { imbalance_limit: rating }, cleaning)
}

fn imbalance(panel: Panel) -> Int? { panel.pixel(0, 0)?.imbalance }

// Goes to light and back so many times, each of which traps one more press toward white.
fn trap_presses(edit panel: Panel, presses: Int, area: Rect? = none) {
  alternate(edit panel, 2 * presses, 5, [:light, :white], area)
}

test "a limit that's set before the first tick is like one that the panel was made with" {
  var panel = rated_pixel(24), twin = rated_pixel(9)
  panel.set_imbalance_limit(9)
  expect settle_on(edit panel, :black) == 28 and settle_on(edit twin, :black) == 28
  expect panel.totals.cleaning_pulses == 27 and imbalance(panel) == -9
  expect panel.totals == twin.totals and panel.pixel(0, 0) == twin.pixel(0, 0)
}

test "a pixel goes by the limit that's in force as its sequence begins" {
  var panel = rated_pixel(127)
  panel.set_imbalance_limit(24)
  trap_presses(edit panel, 24)
  expect imbalance(panel) == 24
  _ = settle_on(edit panel, :light)
  panel.fill(panel.bounds(), :white)

  var raised = copy panel, raised_late = copy panel
  expect panel.settle() == 40 and imbalance(panel) == 0
  raised.set_imbalance_limit(127)
  expect raised.settle() == 5 and imbalance(raised) == 25
  raised_late.step()
  raised_late.set_imbalance_limit(127)
  expect raised_late.settle() == 39 and imbalance(raised_late) == 0
}

test "a pixel that has been cleaned takes a tight limit, and keeps to it" {
  var panel = rated_pixel(127, Cleaning {})
  trap_presses(edit panel, 100)
  expect imbalance(panel) == 100
  expect panel.settle() == 215 and panel.totals.cleaning_pulses == 118 and imbalance(panel) == 0
  panel.set_imbalance_limit(12)
  trap_presses(edit panel, 12)
  expect imbalance(panel) == 12 and panel.totals.cleaning_pulses == 118
  trap_presses(edit panel, 1)
  expect panel.totals.cleaning_pulses == 123
}

test "a limit that's too tight for the ink or above its rating is refused" {
  var panel = rated_pixel(24)
  expect panel.set_imbalance_limit(8) fails epaper.LimitTooTight { least: 9 }
  expect panel.set_imbalance_limit(25) fails epaper.LimitAboveRating { rating: 24 }
  expect panel.imbalance_limit() == 24
  for limit in [9, 24] {
    panel.set_imbalance_limit(limit)
    expect panel.imbalance_limit() == limit
  }

  expect settle_on(edit panel, :black) == 11
}

test "a limit outside its range panics" {
  sim.allow_panics(1)
  limit = each(2, 128)
  expect tasks.isolated(() => {
    var panel = rated_pixel(24)
    panel.set_imbalance_limit(limit) catch _ {}
  }) fails tasks.StopReport { .. }
}

test "setting takes no tick, doesn't put off the quiet, and lets measuring go on" {
  var panel = Panel.new(1, 1), twin = Panel.new(1, 1)
  panel.measure(panel.bounds())
  panel.fill(panel.bounds(), :black)
  panel.advance(4)
  panel.set_imbalance_limit(20)
  panel.set_play_tolerance(3840)
  panel.advance(46)
  panel.set_imbalance_limit(24)
  panel.set_play_tolerance(768)
  expect panel.settle() == 71

  _ = settle_on(edit twin, :black)
  expect panel.totals == twin.totals
  expect panel.report().all().count == 1 and panel.report().all().shown_with(9) == 1
}

// The limit just under this one is refused, and changes nothing. This one is taken.
fn expect_least_limit(edit panel: Panel, least: Int) {
  earlier = panel.imbalance_limit()
  expect panel.set_imbalance_limit(least - 1) fails epaper.TooMuchCharge {}
  expect panel.imbalance_limit() == earlier
  panel.set_imbalance_limit(least)
}

test "a limit that a pixel is past is refused until it's cleaned, wherever that pixel is" {
  var panel = Panel.new(70, 40, Ink { imbalance_limit: 127 }, no_cleaning)
  (x, y) = each((0, 0), (47, 25), (69, 39))
  trap_presses(edit panel, 100, Rect { x, y, width: 1, height: 1 })
  expect_least_limit(edit panel, 100)
  panel.set_play_tolerance(0)
  _ = panel.settle()
  expect panel.set_imbalance_limit(9) succeeds
}

test "so is one that a running sequence will pass" {
  var panel = rated_pixel(127)
  trap_presses(edit panel, 24)
  _ = settle_on(edit panel, :light)
  panel.fill(panel.bounds(), :white)
  panel.step()
  expect imbalance(panel) == 22
  expect_least_limit(edit panel, 25)
  expect panel.settle() == 4 and imbalance(panel) == 25
}

test "so is one that the black flash of its next cleaning would pass" {
  var panel = rated_pixel(127)
  _ = settle_on(edit panel, :dark)
  alternate(edit panel, 22, 5, [:black, :dark])
  _ = settle_on(edit panel, :white)
  expect imbalance(panel) == -10
  expect_least_limit(edit panel, 19)
  panel.fill(panel.bounds(), :black)
  panel.advance(9)
  expect imbalance(panel) == -19 and panel.totals.cleaning_pulses == 9
}

test "a black pixel within a new limit cleans itself on the way to a shade that would pass it" {
  var panel = rated_pixel(127)
  trap_presses(edit panel, 20)
  _ = settle_on(edit panel, :black)
  expect imbalance(panel) == 10
  expect_least_limit(edit panel, 10)

  (limit, shade, ends_at) = each(
    (12, Shade.dark, -6),
    (13, Shade.dark, 13),
    (15, Shade.light, -3),
    (16, Shade.light, 16),
    (19, Shade.white, 0),
    (20, Shade.white, 20),
  )
  panel.set_imbalance_limit(limit)
  _ = settle_on(edit panel, shade)
  expect imbalance(panel) == ends_at
}
