import epaper { Cleaning, Ink, Panel, Rect, Shade }
import ./helpers { alternate_with, being_cleaned }

const one_at_once = Cleaning { regions_at_once: 1 }

// Asks for a shade in some pixels of the top row.
fn dot(edit panel: Panel, columns: [Int], shade: Shade = :black) {
  for x in columns { panel.fill(Rect { x, y: 0, width: 1, height: 1 }, shade) }
}

// Lets a tick pass, and returns the regions that had a turn in it.
fn turns_in_a_step(edit panel: Panel) -> List<Int> {
  earlier = being_cleaned(panel)
  panel.step()
  being_cleaned(panel).filter(region => not earlier.has(region))
}

// Steps until it's settled, and returns each turn's region, from A on, with its tick.
fn turns_to_settle(edit panel: Panel) -> List<(Char, Int)> {
  var turns = List<(Char, Int)>()
  while not panel.is_settled() {
    for region in turns_in_a_step(edit panel) {
      turns.push((Char("ABC"[region]), panel.totals.ticks))
    }
  }

  turns
}

fn order_to_settle(edit panel: Panel) -> Text {
  turns_to_settle(edit panel).map(((name, _)) => "{name}").join("")
}

test "a region that has had no turn goes first, unless another has more ghosts" {
  var panel = Panel.new(48, 16, cleaning: one_at_once)
  dot(edit panel, [0])
  _ = panel.settle()

  dot(edit panel, [1, 16, 32])
  var twin = copy panel
  expect order_to_settle(edit panel) == "BCA"
  expect twin.settle() == 161 and twin.totals == panel.totals

  dot(edit panel, [2, 3, 17, 33])
  expect order_to_settle(edit panel) == "ABC"
}

test "turns keep their order however long the panel has run" {
  var panel = Panel.new(48, 16, cleaning: one_at_once)

  // With 126 of the longest sleeps, the one below takes the ticks close to their limit.
  for _ in 0..each(1, 126) { panel.advance(1 << 56) }
  dot(edit panel, [0])
  _ = panel.settle()
  panel.advance(1 << 56)
  dot(edit panel, [1, 16, 32])
  expect order_to_settle(edit panel) == "BCA"

  // Each has had a turn now, and they were only 20 ticks apart.
  dot(edit panel, [2, 17, 33])
  expect order_to_settle(edit panel) == "BCA"
}

test "turns in the same tick tie, whichever region had more ghosts then" {
  var panel = Panel.new(48, 16, cleaning: Cleaning { regions_at_once: 2 })
  dot(edit panel, [16, 32, 33])
  expect turns_to_settle(edit panel) == [('B', 102), ('C', 102)]

  dot(edit panel, [0, 17, 34])
  chosen = panel.totals.ticks + 102
  expect turns_to_settle(edit panel) == [('A', chosen), ('B', chosen), ('C', chosen + 20)]
}

test "a pixel that cleans itself doesn't use its region's turn" {
  var panel = Panel.new(32, 16, Ink { imbalance_limit: 9 }, one_at_once)
  dot(edit panel, [0])
  expect order_to_settle(edit panel) == "" and panel.totals.cleaning_pulses > 0

  dot(edit panel, [1, 16], :light)
  expect order_to_settle(edit panel) == "AB"
}

// Alternates the whole panel every 11 ticks up to some tick, and counts each region's turns.
fn count_turns(edit panel: Panel, ticks: Int) -> Map<Int, Int> {
  var turns = Map<Int, Int>()
  alternate_with(edit panel, ticks.ceil_div(11), (edit it) => {
    for _ in 0..min(11, ticks - it.totals.ticks) {
      for region in turns_in_a_step(edit it) { turns.increment(region) }
    }
  })

  turns
}

test "every region of a blinking panel gets its turns" {
  set_time_limit(120s)
  var panel = Panel.new(240, 240)
  turns = count_turns(edit panel, 3000).values()
  expect turns.count(it => it == 2) == 135 and turns.count(it => it == 3) == 90
  expect panel.totals.regions_cleaned == 536
  expect panel.totals.ghosts_made == 2_827_008 and panel.totals.excess_ghosts == 12_622_336
}

test "a region that an edge cuts waits for as long as the game goes on" {
  var panel = Panel.new(16, 120, cleaning: one_at_once)
  turns = count_turns(edit panel, 100 * 11)
  for region in 0..7 { expect turns.get(region) == 7 }
  expect not turns.has(7) and panel.region_ghosts(0, 119) == 1920
  expect panel.settle() == 136 and panel.totals.ghosts() == 0
}

test "regions keep their turns when the tolerance is set" {
  var panel = Panel.new(48, 16, cleaning: one_at_once)
  dot(edit panel, [0])
  _ = panel.settle()

  dot(edit panel, [1, 16, 32])
  panel.advance(11)
  panel.set_play_tolerance(0)
  expect order_to_settle(edit panel) == "BCA"
}
