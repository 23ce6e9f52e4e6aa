import epaper { Cleaning, Ink, Panel, Picture, Rect, Report, Shade, Updates }
import ./helpers { alternate, alternate_with, ask, no_cleaning, until_settled }

fn measured(width: Int = 1, height: Int = 1, ink: Ink = Ink {}) -> Panel {
  var panel = Panel.new(width, height, ink)
  panel.measure(panel.bounds())
  panel
}

// Spells out some updates, as in "3 = 2 shown (9 9), 1 missed, 0 pending".
fn spelled(updates: Updates) -> Text {
  var delays = List<Text>()
  for delay in 0..=(updates.longest_delay() else 0) {
    delays.grow_by(updates.shown_with(delay), "{delay}")
  }

  shown = "{updates.shown} shown ({delays.join(" ")})"
  "{updates.count} = {shown}, {updates.missed} missed, {updates.pending} pending"
}

const one_missed = "1 = 0 shown (), 1 missed, 0 pending"
const one_pending = "1 = 0 shown (), 0 missed, 1 pending"

fn one_shown(delay: Int) -> Text { "1 = 1 shown ({delay}), 0 missed, 0 pending" }

test "only what a tick finds is an update, and a cleaning is none" {
  var panel = measured()
  ask(edit panel, :black)
  expect panel.report() == Report.empty()
  panel.advance(4)
  ask(edit panel, :white)
  ask(edit panel, :black, 4)
  kept = panel.report()
  panel.step()
  shown = panel.report()
  expect spelled(kept.all()) == one_pending and spelled(shown.all()) == one_shown(9)
  _ = panel.settle()
  expect panel.totals.regions_cleaned == 1 and panel.report() == shown
}

fn after_black(ticks: Size, next: Shade) -> (Text, Text) {
  var panel = measured()
  ask(edit panel, :black, ticks)
  ask(edit panel, next)
  _ = panel.settle()
  (spelled(panel.report().of(:black)), spelled(panel.report().of(next)))
}

test "an update is missed if the next comes first, even if the ink gets there" {
  expect after_black(8, :white) == (one_missed, one_shown(12))
  expect after_black(9, :white) == (one_shown(9), one_shown(11))
}

test "passing through a shade doesn't show it" {
  expect after_black(2, :light) == (one_missed, one_shown(15))
}

test "nor does a flash that the ink will leave" {
  var panel = measured(ink: Ink { imbalance_limit: 9 })
  ask(edit panel, :black)
  _ = panel.settle()
  expect spelled(panel.report().all()) == one_shown(27)
}

test "a white flash that the ink stays in shows white, and an earlier cleaning is waited for" {
  expect after_black(101, :white).1 == one_shown(9)
  expect after_black(102, :white).1 == one_shown(28)
}

test "a request that's taken back is an update, even in a tick with the supply off" {
  var panel = measured()
  ask(edit panel, :black, 10)
  ask(edit panel, :white, 1)
  ask(edit panel, :black)
  expect spelled(panel.report().of(:white)) == one_pending
  panel.advance(each(1, 1 << 56))
  expect spelled(panel.report().of(:white)) == one_missed
  expect spelled(panel.report().of(:black)) == "2 = 2 shown (1 9), 0 missed, 0 pending"
}

test "if that settles the panel, the report waits for a tick" {
  var panel = Panel.new(1, 1)
  ask(edit panel, :black)
  panel.measure(panel.bounds())
  ask(edit panel, :white)
  expect panel.settle() == 0 and panel.report() == Report.empty()
  panel.step()
  expect panel.totals.awake_ticks == 0 and spelled(panel.report().of(:white)) == one_shown(1)
}

test "so a game that ends by taking a request back is only judged in full after one more step" {
  var panel = Panel.new(1, 1, cleaning: Cleaning { quiet_tolerance: 3840 })
  panel.measure(panel.bounds())
  ask(edit panel, :black, 10)
  ask(edit panel, :white)
  panel.step()
  ask(edit panel, :black)
  expect panel.settle() == 0
  expect spelled(panel.report().of(:white)) == one_pending
  expect panel.report().all().delay_for(90) == 9

  panel.step()
  expect spelled(panel.report().of(:white)) == one_missed
  expect spelled(panel.report().of(:black)) == "2 = 2 shown (1 9), 0 missed, 0 pending"
  expect panel.report().all().delay_for(90) is none
}

test "a report doesn't count a still sprite's flashes while its region is cleaned" {
  (cleaning, ticks_off_black) = each((Cleaning {}, 289), (Cleaning { play_tolerance: 0 }, 1530))
  square = Rect { x: 0, y: 0, width: 4, height: 4 }
  var panel = Panel.new(16, 16, cleaning: cleaning), found = 0
  panel.measure(square)
  panel.fill(square, :black)
  _ = panel.settle()

  right_half = Rect { x: 8, y: 0, width: 8, height: 16 }
  alternate_with(edit panel, 120, area: right_half, wait: (edit it) => {
    for _ in 0..25 {
      it.step()
      found += Int(it.pixel(0, 0)?.position != 0)
    }
  })

  expect found == ticks_off_black
  expect panel.report().all().count == 16 and panel.report().all().shown_with(9) == 16
}

// How many of a blinking square's black updates are shown, and the delay for 90% of them.
fn verdict_at(corner: Int) -> (Int, Int?) {
  var panel = measured(64, 64)
  alternate(edit panel, 250, ticks: 12, area: Rect { x: corner, y: corner, width: 12, height: 12 })
  _ = panel.settle()
  black = panel.report().of(:black)
  expect black.count == 18_000
  (black.shown, black.delay_for(90))
}

test "a verdict depends on where the sprite lies among the regions" {
  expect verdict_at(16) == (13_536, none)
  expect verdict_at(24) == (17_488, 9)
}

test "a copy of a panel goes its own way, with its own limit and report" {
  var panel = measured()
  ask(edit panel, :black, 4)

  var other = copy panel
  ask(edit other, :white)
  other.set_imbalance_limit(12)
  expect other.settle() == 127
  expect spelled(other.report().of(:black)) == one_missed
  expect spelled(other.report().of(:white)) == one_shown(16)

  expect panel.totals.ticks == 4 and panel.imbalance_limit() == 24
  expect spelled(panel.report().all()) == one_pending
  expect panel.settle() == 117 and spelled(panel.report().of(:black)) == one_shown(9)
}

test "a long delay is exact" {
  // The slowest ink takes longest to clean itself when it's charged to the widest limit.
  var panel = Panel.new(1, 1, Ink { ticks_per_shade: 5, imbalance_limit: 127 }, no_cleaning)
  alternate_with(edit panel, 255, until_settled, [:light, :white])
  panel.measure(panel.bounds())
  ask(edit panel, :white, 1)
  ask(edit panel, :black)
  _ = panel.settle()
  expect spelled(panel.report().of(:white)) == one_missed
  expect spelled(panel.report().of(:black)) == one_shown(167)
}

test "only the rectangle is measured, from what was wanted at the start" {
  var panel = Panel.new(48, 20)
  panel.fill(Rect { x: 0, y: 0, width: 48, height: 1 }, :black)
  panel.measure(Rect { x: 30, y: -5, width: 100, height: 22 })
  ask(edit panel, :black, 9)
  first = panel.report().all()
  expect first.count == 288 and first.shown == 288 and first.shown_with(9) == 288
  ask(edit panel, :white)
  panel.step()
  expect panel.report().all().count == 288 + 306 and panel.report().all().pending == 306
  panel.measure(panel.bounds())
  _ = panel.settle()
  expect panel.report() == Report.empty()
}

test "a report gives each shade's updates, and all together" {
  var panel = measured(10)
  panel.draw(Picture.parse("-----+++##"), 0, 0)
  panel.advance(8)
  panel.draw(Picture.parse("."), 9, 0)
  panel.step()

  report = panel.report()
  expect spelled(report.all()) == "11 = 9 shown (3 3 3 3 3 6 6 6 9), 1 missed, 1 pending"
  for (percent, delay) in [(1, 3), (50, 3), (51, 6), (80, 6), (81, 9), (90, 9)] {
    expect report.all().delay_for(percent) == delay
  }

  expect report.all().delay_for(91) is none
  expect report.of(:black).delay_for(50) == 9 and report.of(:black).delay_for(51) is none
  for percent in 1..=100 { expect report.of(:white).delay_for(percent) is none }
  expect report.of(:white).longest_delay() is none
}

test "a new panel measures nothing" {
  var panel = Panel.new(3, 3)
  ask(edit panel, :black, 20)
  expect panel.report() == Report.empty()
}

test "an area with no pixel on the panel stops measuring" {
  var panel = measured(3, 3)
  ask(edit panel, :black, 1)
  panel.measure(
    each(
      Rect { x: 1, y: 1, width: 0, height: 2 },
      Rect { x: 3, y: 0, width: 5, height: 5 },
      Rect { x: Int.min_value(), y: 0, width: 1 << 56, height: 5 },
      Rect { x: 0, y: Int.max_value(), width: 5, height: 1 << 56 },
    )
  )
  ask(edit panel, :dark, 30)
  expect panel.report() == Report.empty()
}
