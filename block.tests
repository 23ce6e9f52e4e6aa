import ./tile { block_width, side }

const pixel_count = block_width * side

// Packs a number from each of 512 pixels, in reading order.
fn packed<n>(pixels: [Pixel], number: fn(Pixel) -> Int) -> [Tile; n] {
  var tiles = [Tile.empty(); n]
  for at, item in pixels {
    (x, y, value) = (at % block_width, at / block_width, number(item))
    for bit in 0..n {
      tiles[bit].bytes[y / 8 * block_width + x] |= u8((value >> bit) & 1) << (y % 8)
    }
  }

  tiles
}

fn tile_of(pixels: [Pixel], is_in: fn(Pixel) -> Bool) -> Tile {
  packed<1>(pixels, it => Int(is_in(it)))[0]
}

fn block_of(pixels: [Pixel], ink: Ink) -> Block {
  Block {
    wanted: packed<2>(pixels, it => Int(it.wanted)),
    goal: packed<2>(pixels, it => Int(it.goal)),
    phase: Phases {
      cleaning: tile_of(pixels, it => it.phase is :flashing_black | :flashing_white | :landing),
      up: tile_of(pixels, it => it.phase is :lightening | :pressed | :flashing_white),
      down: tile_of(pixels, it => it.phase is :darkening | :pressed | :flashing_black),
    },
    position: packed<4>(pixels, it => it.position),
    trapped_charge: packed<8>(pixels, it => it.trapped_charge(ink)),
    ghosts: packed<4>(pixels, it => it.ghosts),
    due: tile_of(pixels, it => it.is_due),
  }
}

// Every state that drawing, cleaning and time can lead a pixel to, with at most so many ghosts.
fn reachable(ink: Ink, most_ghosts: Int) -> List<Pixel> {
  var seen = Set<Pixel>(), pending: List<Pixel> = [Pixel.blank(ink)]
  while pending.pop() is some(found) {
    if seen.has(found) { continue }
    for wanted in Shade.all {
      for is_due in [found.is_due, true] {
        asked = Pixel { ..found, wanted, is_due }
        next = asked.stepped(ink)
        seen.add(asked)
        pending.push(Pixel { ..next, ghosts: min(next.ghosts, most_ghosts) })
      }
    }
  }

  seen.keys()
}

fn expect_same_step(before: [Pixel], ink: Ink) {
  var block = block_of(before, ink), tally = Tally.new(), wiped_ghosts = 0
  activity = block.step(SlicedInk.new(ink), edit tally)
  for at, last in before {
    (x, y, next) = (at % block_width, at / block_width, last.stepped(ink))
    is_cleaning = next.phase is :flashing_black | :flashing_white | :landing
    expect block.pixel(x, y, ink) == next
    expect activity.pulsed.has(x, y) == (next.imbalance != last.imbalance)
    expect activity.cleaned.has(x, y) == (next.imbalance != last.imbalance and is_cleaning)
    expect activity.changed.has(x, y) == (next.goal != last.goal)
    expect activity.stained.has(x, y) == (next.ghosts > last.ghosts)
    expect activity.moved.has(x, y) == (next.position != last.position)
    if activity.wiped.has(x, y) {
      expect next.ghosts == 0
    } else {
      expect next.ghosts >= last.ghosts
    }

    wiped_ghosts += max(last.ghosts - next.ghosts, 0)
  }

  expect tally.total() == wiped_ghosts
}

fn expect_same_steps(states: [Pixel], ink: Ink) {
  for first in 0..states.size by pixel_count {
    expect_same_step(List.filled_by(pixel_count, at => states[(first + at) % states.size]), ink)
  }
}

test "the bitplanes step like a plain pixel, from every state that the default ink can reach" {
  expect_same_steps(reachable(Ink {}, pixel.max_ghosts), Ink {})
}

test "so they do at each speed of ink, with the tightest limit and the widest" {
  ticks_per_shade = each(1..=5)
  ink = Ink { ticks_per_shade, imbalance_limit: each(3 * ticks_per_shade, 127) }
  expect_same_steps(reachable(ink, 0), ink)
}

test "one pixel with work to do keeps its region from being settled" {
  ink = Ink { ticks_per_shade: 1, imbalance_limit: 4 }
  for at, state in reachable(ink, 0) {
    var pixels = List.filled(pixel_count, Pixel.blank(ink))
    pixels[at % pixels.size] = state
    unsettled = block_of(pixels, ink).unsettled()
    expect unsettled.touches(at / side % 2) != state.is_settled()
    expect not unsettled.touches(1 - at / side % 2)
  }
}
