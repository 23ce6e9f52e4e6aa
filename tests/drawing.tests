import epaper { Ink, LimitTooTight, Panel, Rect, Shade, Totals }
import ./helpers { no_cleaning }

const dot = Rect { x: 0, y: 0, width: 1, height: 1 }

test "a black square takes ten pulses a pixel, and a tick of rest" {
  var panel = Panel.new(40, 40)
  panel.fill(Rect { x: 14, y: 14, width: 4, height: 4 }, :black)
  for _ in 0..11 { panel.step() }
  expect panel.pixel(17, 17)?.position == 0 and panel.pixel(18, 17)?.position == 9
  expect panel.totals == Totals {
    ticks: 11,
    awake_ticks: 11,
    wakeups: 1,
    region_steps: 44,
    drawing_pulses: 160,
    shade_changes: 16,
    ghosts_made: 16,
  }
}

test "of the requests that come during a sequence, only the last is run, and only afterward" {
  var panel = Panel.new(1, 1), positions = List<Int?>()
  for tick in 0..15 {
    if [Shade.black, :light, :white, :dark].get(tick) is some(shade) { panel.fill(dot, shade) }
    panel.step()
    positions.push(panel.pixel(0, 0)?.position)
  }

  expect positions == [8, 7, 6, 5, 4, 3, 2, 1, 0, 0, 0, 1, 2, 3, 3]
  expect panel.totals.merged_requests == 2 and panel.totals.ghosts() == 2
}

test "a request that's taken back in the same tick doesn't wake the panel" {
  var panel = Panel.new(40, 40)
  panel.fill(panel.bounds(), :black)
  panel.fill(panel.bounds(), :white)
  expect panel.is_settled()
  panel.step()
  expect panel.totals == Totals { ticks: 1, merged_requests: 1600 }
}

test "areas that are empty or far off the panel draw nothing" {
  var panel = Panel.new(20, 20)
  far = each(Int.min_value(), -(1 << 56), 20, Int.max_value())
  panel.fill(Rect { x: far, y: 0, width: 1 << 56, height: 5 }, :black)
  panel.fill(Rect { x: 0, y: far, width: 5, height: 1 << 56 }, :black)
  panel.fill(Rect { x: 3, y: 3, width: 0, height: 5 }, :black)
  expect panel.is_settled() and panel.pixel(far, 0) is none and panel.pixel(0, far) is none
  expect panel.region_ghosts(far, 0) is none
}

test "an ink that could never turn black is refused" {
  expect Panel.new(1, 1, Ink { imbalance_limit: 8 }) fails LimitTooTight { least: 9 }
  expect Panel.new(1, 1, Ink { imbalance_limit: 9 }).is_settled()
}

test "a blinking gray drifts to the very limit, and is then balanced though cleaning is off" {
  limit = each(9, 24, 127)
  (gray, wall, sign) = each((Shade.light, Shade.white, 1), (Shade.dark, Shade.black, -1))
  var panel = Panel.new(1, 1, Ink { imbalance_limit: limit }, no_cleaning), furthest = 0
  for tick in 0..3000 {
    panel.fill(dot, if tick / 5 % 2 == 0 { gray } else { wall })
    panel.step()
    imbalance = panel.pixel(0, 0)?.imbalance else panic("the pixel is missing")
    expect imbalance.abs() <= limit
    furthest = max(furthest, sign * imbalance)
  }

  expect furthest == limit and panel.totals.cleaning_pulses > 0
}
