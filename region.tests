import ./tile { side }

// Packs a number from each of 256 pixels, in reading order.
fn packed<n>(pixels: [Pixel], number: fn(Pixel) -> Int) -> [Tile; n] {
  var tiles = [Tile.empty(); n]
  for at, item in pixels {
    value = number(item)
    for bit in 0..n {
      tiles[bit].rows[at / side] |= u16((value >> bit) & 1) << (at % side)
    }
  }

  tiles
}

fn region_of(pixels: [Pixel], ink: Ink) -> Region {
  Region {
    wanted: packed<2>(pixels, it => Int(it.wanted)),
    goal: packed<2>(pixels, it => Int(it.goal)),
    phase: packed<3>(pixels, it => Int(it.phase)),
    position: packed<4>(pixels, it => it.position),
    trapped_charge: packed<8>(pixels, it => it.trapped_charge(ink)),
    ghosts: packed<4>(pixels, it => it.ghosts),
    due: packed<1>(pixels, it => Int(it.is_due))[0],
  }
}

// Every state that drawing, cleaning and time can lead a pixel to, with at most so many ghosts.
fn reachable(ink: Ink, most_ghosts: Int) -> List<Pixel> {
  var seen = Set<Pixel>(), pending: List<Pixel> = [Pixel.blank(ink)]
  while pending.pop() is some(found) {
    if seen.has(found) { continue }
    for wanted in Shade.all {
      for is_due in [found.is_due, true] {
        asked = Pixel { ..found, wanted, is_due }
        next = asked.stepped(ink)
        seen.add(asked)
        pending.push(Pixel { ..next, ghosts: min(next.ghosts, most_ghosts) })
      }
    }
  }

  seen.keys()
}

fn expect_same_step(before: [Pixel], ink: Ink) {
  after = before.map(it => it.stepped(ink))
  var expected = Activity {}
  for at, next in after {
    pulses = (next.imbalance - before[at].imbalance).abs()
    is_cleaning = next.phase is :flashing_black | :flashing_white | :landing
    if is_cleaning { expected.cleaning_pulses += pulses } else { expected.drawing_pulses += pulses }
    expected.shade_changes += Int(next.goal != before[at].goal)
    expected.new_ghosts += max(next.ghosts - before[at].ghosts, 0)
    expected.wiped_ghosts += max(before[at].ghosts - next.ghosts, 0)
  }

  var region = region_of(before, ink)
  expect region.step(SlicedInk.new(ink)) == expected
  for at, next in after { expect region.pixel(at % side, at / side, ink) == next }
}

fn expect_same_steps(states: [Pixel], ink: Ink) {
  for first in 0..states.size by side * side {
    expect_same_step(List.filled_by(side * side, at => states[(first + at) % states.size]), ink)
  }
}

test "the bitplanes step like a plain pixel, from every state that the default ink can reach" {
  expect_same_steps(reachable(Ink {}, pixel.max_ghosts), Ink {})
}

test "so they do at each speed of ink, with the tightest limit and the widest" {
  ticks_per_shade = each(1..=5)
  ink = Ink { ticks_per_shade, imbalance_limit: each(3 * ticks_per_shade, 127) }
  expect_same_steps(reachable(ink, 0), ink)
}

test "one pixel with work to do keeps its region from being settled" {
  ink = Ink { ticks_per_shade: 1, imbalance_limit: 4 }
  for at, state in reachable(ink, 0) {
    var pixels = List.filled(side * side, Pixel.blank(ink))
    pixels[at % pixels.size] = state
    expect region_of(pixels, ink).is_settled() == state.is_settled()
  }
}
