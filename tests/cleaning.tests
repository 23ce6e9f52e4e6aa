import epaper { Cleaning, Panel, Rect }
import ./helpers { alternate, being_cleaned, no_cleaning }

// A row of regions, each with a black line that will leave so many ghosts.
fn stained(ghosts: [Size], cleaning: Cleaning) -> Panel {
  var panel = Panel.new(16 * ghosts.size, 16, cleaning: cleaning)
  for at, width in ghosts {
    panel.fill(Rect { x: 16 * at, y: 0, width, height: 1 }, :black)
  }

  panel
}

test "the most ghosted region is cleaned first, and first turns go in reading order" {
  var panel = stained([3, 9, 0, 16, 9], Cleaning { regions_at_once: 1 }), order = List<Int>()
  while not panel.is_settled() {
    panel.step()
    order.extend(being_cleaned(panel))
  }

  order.dedup()
  expect order == [3, 1, 4, 0]
  expect panel.totals.regions_cleaned == 4 and panel.totals.ghosts_wiped == 37
  expect panel.pixel(48, 0)?.position == 0 and panel.region_ghosts(48, 0) == 0
}

test "light ghosting waits for quiet, which drawing the same picture doesn't put off" {
  var panel = stained([5], Cleaning { quiet_ticks: 30 })
  for _ in 0..31 {
    panel.fill(panel.bounds(), :white)
    panel.fill(Rect { x: 0, y: 0, width: 5, height: 1 }, :black)
    panel.step()
    expect being_cleaned(panel) == []
  }

  panel.step()
  expect being_cleaned(panel) == [0]
  expect panel.pixel(0, 15)?.is_due == true  // So is a pixel that was never drawn on.
}

test "each tolerance is the most that a region may keep" {
  var panel = stained([4, 5, 8, 9], Cleaning { play_tolerance: 8, quiet_tolerance: 4 })
  panel.advance(2)
  expect being_cleaned(panel) == [3]
  panel.advance(200)
  expect panel.is_settled() and panel.totals.ghosts() == 4
}

test "with cleaning off, even a fully ghosted region is left alone" {
  var panel = Panel.new(16, 16, cleaning: no_cleaning)
  alternate(edit panel, 20, ticks: 11)
  expect panel.is_settled() and panel.region_ghosts(0, 0) == 3840
  expect panel.totals.cleaning_pulses == 0
}

test "cleaning a region at the edge only pulses the pixels that exist" {
  var panel = Panel.new(19, 18)
  panel.fill(Rect { x: 18, y: 17, width: 9, height: 9 }, :light)
  panel.advance(200)
  expect panel.totals.cleaning_pulses == 3 * 2 * 18
}

test "ages of sleep pass at once, and the cleaning still comes on time" {
  var panel = stained([1], Cleaning { quiet_ticks: 1 << 56 })
  expect panel.settle() == 1 + (1 << 56) + 20
  panel.advance(1 << 56)
  expect panel.settle() == 0
  expect panel.totals.awake_ticks == 11 + 20 and panel.totals.wakeups == 2
}

test "a tolerance doesn't shrink for a region that an edge cuts" {
  (width, height) = each((5, 10), (4, 13))
  var panel = Panel.new(width, height)
  alternate(edit panel, 20, ticks: 11)
  expect (panel.totals.regions_cleaned > 0) == (width * height > 51)
}

// Its right half is left with 768 ghosts, and then one pixel changes every 50 ticks.
fn ticking_face(cleaning: Cleaning) -> Panel {
  var panel = Panel.new(32, 16, cleaning: cleaning)
  alternate(edit panel, 3, ticks: 11, area: Rect { x: 16, y: 0, width: 16, height: 16 })
  alternate(edit panel, 60, ticks: 50, area: Rect { x: 0, y: 0, width: 1, height: 1 })
  panel
}

fn grays_of_face(panel: Panel) -> (u8, u8) { (panel.frame().grays[0], panel.frame().grays[16]) }

test "a face that changes more often than quiet_ticks isn't cleaned until it stops" {
  var panel = ticking_face(Cleaning {})
  expect panel.totals.cleaning_pulses == 0
  expect grays_of_face(panel) == (195, 12) and panel.region_ghosts(16, 0) == 768
  expect panel.settle() == 71 and panel.totals.regions_cleaned == 2
}

test "with a shorter wait for quiet, it's cleaned between its changes" {
  panel = ticking_face(Cleaning { quiet_ticks: 40 })
  expect panel.totals.regions_cleaned == 31 and grays_of_face(panel) == (251, 0)
}
