import ./tile { block_width, side }

const pixel_count = block_width * side

// Packs a number from each of 512 pixels, in reading order.
fn packed<n>(pixels: [Pixel], number: fn(Pixel) -> Int) -> [Tile; n] {
  var tiles = [Tile.empty(); n]
  for at, item in pixels {
    (x, y, value) = (at % block_width, at / block_width, number(item))
    for bit in 0..n {
      tiles[bit].bytes[y / 8 * block_width + x] |= u8((value >> bit) & 1) << (y % 8)
    }
  }

  tiles
}

fn tile_of(pixels: [Pixel], is_in: fn(Pixel) -> Bool) -> Tile {
  packed<1>(pixels, it => Int(is_in(it)))[0]
}

// Makes planes that have just the one block.
fn block_of(pixels: [Pixel], ink: Ink) -> Planes {
  var state = blank_planes(1, ink)
  state.store(planes.wanted, 0, packed<2>(pixels, it => Int(it.wanted)))
  state.store(planes.goal, 0, packed<2>(pixels, it => Int(it.goal)))
  state.store(planes.cleaning, 0, [tile_of(pixels, is_cleaning)])
  state.store(planes.heading, 0, [
    tile_of(pixels, it => it.phase is :lightening | :pressed | :flashing_white),
    tile_of(pixels, it => it.phase is :darkening | :pressed | :flashing_black),
  ])
  state.store(planes.due, 0, [tile_of(pixels, it => it.is_due)])
  state.store(planes.position, 0, packed<4>(pixels, it => it.position))
  state.store(planes.ghosts, 0, packed<4>(pixels, it => it.ghosts))

  charges = packed<8>(pixels, it => {
    is_quick = it.phase is :lightening | :darkening
    it.trapped_charge(ink) + (if is_quick { pixel.press(it.goal) } else { 0 })
  })

  for bit in 0..state.charge_bits { state.set_charge_bit(bit, 0, charges[bit]) }
  state
}

fn is_cleaning(it: Pixel) -> Bool { it.phase is :flashing_black | :flashing_white | :landing }

// Every state that drawing, cleaning and time can lead a pixel to, with at most so many ghosts.
fn reachable(ink: Ink, most_ghosts: Int) -> List<Pixel> {
  var seen = Set<Pixel>(), pending: List<Pixel> = [Pixel.blank(ink)]
  while pending.pop() is some(found) {
    if seen.has(found) { continue }
    for wanted in Shade.all {
      for is_due in [found.is_due, true] {
        asked = Pixel { ..found, wanted, is_due }
        next = asked.stepped(ink)
        seen.add(asked)
        pending.push(Pixel { ..next, ghosts: min(next.ghosts, most_ghosts) })
      }
    }
  }

  seen.keys()
}

// The planes are made for the ink's rating.
fn expect_same_step(before: [Pixel], ink: Ink, rated: Ink) {
  after = before.map(it => it.stepped(ink))
  var state = block_of(before, rated), counts = Counts {}
  outcome = step(edit state, 0, SlicedInk.new(ink), edit counts)
  for at, next in after {
    expect pixel_at(state, 0, at % block_width, at / block_width, ink) == next
  }

  ticks = List.filled_by(pixel_count, at => (before[at], after[at]))
  pulsed = ticks.filter(((last, next)) => next.imbalance != last.imbalance)
  expect counts.pulses.total() == pulsed.size
  expect counts.cleaning_pulses.total() == pulsed.count(((_, next)) => is_cleaning(next))
  expect counts.shade_changes.total() == ticks.count(((last, next)) => next.goal != last.goal)
  expect counts.quick_sequences.total() == ticks.count(
    ((last, next)) => last.phase == :idle and next.phase != :idle and not is_cleaning(next)
  )
  expect counts.ghosts_made.total()
    == ticks.sum(((last, next)) => max(next.ghosts - last.ghosts, 0))
  expect counts.ghosts_wiped.total()
    == ticks.sum(((last, next)) => max(last.ghosts - next.ghosts, 0))
  expect outcome.is_settled == after.all(it => it.is_settled())
  expect outcome.has_moved == ticks.any(((last, next)) => next.position != last.position)
  expect outcome.have_ghosts_changed or ticks.all(((last, next)) => next.ghosts == last.ghosts)
}

fn expect_same_blocks(states: [Pixel], ink: Ink, rated: Ink) {
  for first in 0..states.size by pixel_count {
    expect_same_step(
      List.filled_by(pixel_count, at => states[(first + at) % states.size]),
      ink,
      rated,
    )
  }
}

// A step leaves out the work that no pixel of a block needs, so the states are tried once mixed,
// and once among others that need the same work.
fn expect_same_steps(states: [Pixel], ink: Ink, rated: Ink? = none) {
  expect_same_blocks(states, ink, rated else ink)
  for _, alike in states.group_by(it => (it.phase, it.is_settled())) {
    expect_same_blocks(alike, ink, rated else ink)
  }
}

test "the bitplanes step like a plain pixel, from every state that the default ink can reach" {
  expect_same_steps(reachable(Ink {}, pixel.max_ghosts), Ink {})
}

test "so they do at each speed of ink, with the tightest limit and the widest" {
  ticks_per_shade = each(1..=5)
  ink = Ink { ticks_per_shade, imbalance_limit: each(3 * ticks_per_shade, 127) }
  expect_same_steps(reachable(ink, 0), ink)
}

test "so they do with the limits on either side of each that needs another plane" {
  ink = Ink { ticks_per_shade: 1, imbalance_limit: (1 << each(2..=6)) - each(0, 1) }
  expect_same_steps(reachable(ink, 0), ink)
}

test "so they do under a limit that was lowered, with the charge that a wider one let in" {
  (ticks_per_shade, rating) = (each(1, 3, 5), each(31, 32, 127))
  rated = Ink { ticks_per_shade, imbalance_limit: rating }
  states = reachable(rated, 0)
  for limit in [3 * ticks_per_shade, rating - 2 * ticks_per_shade - 1, rating - 1] {
    ink = Ink { ticks_per_shade, imbalance_limit: limit }
    held = states.filter(it => it.least_limit(ink) <= limit)
    expect held.any(it => it.trapped_charge(ink) > limit)
    expect held.all(it => it.stepped(ink).least_limit(ink) <= limit)
    expect_same_steps(held, ink, rated)
  }
}

test "one pixel with work to do keeps its region from being settled" {
  ink = Ink { ticks_per_shade: 1, imbalance_limit: 4 }
  for at, state in reachable(ink, 0) {
    var pixels = List.filled(pixel_count, Pixel.blank(ink))
    pixels[at % pixels.size] = state
    var block = block_of(pixels, ink), counts = Counts {}
    expect is_settled(block, 0) == state.is_settled()
    _ = step(edit block, 0, SlicedInk.new(ink), edit counts)
    expect counts.region_steps == Int(not state.is_settled())
  }
}

// Plays a pixel's sequence to its end, to see whether the ink stays at the wanted shade.
fn stays_on_its_shade(start: Pixel, ink: Ink) -> Bool {
  var now = start
  while now.position == ink.position_of(now.wanted) {
    if now.phase == :idle { return true }
    now = now.stepped(ink)
  }

  false
}

test "a pixel is showing just when its ink is on the wanted shade for the rest of its sequence" {
  ticks_per_shade = each(1..=5)
  ink = Ink { ticks_per_shade, imbalance_limit: 3 * ticks_per_shade + 2 }
  states = reachable(ink, 0)
  for first in 0..states.size by pixel_count {
    pixels = List.filled_by(pixel_count, at => states[(first + at) % states.size])
    expect showing(block_of(pixels, ink), 0, SlicedInk.new(ink))
      == tile_of(pixels, it => stays_on_its_shade(it, ink))
  }
}
