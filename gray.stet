// The gray that a pixel shows, for the position of its particles and its ghosts.
part proofs/gray

import ./pixel { TicksPerShade }
import ./tile { Tile }

pub type Nibble = u8 where it < 16

// Which four bits of a byte: 0 is the low ones, and 1 the high.
pub type NibbleIndex = Int where 0 <= it <= 1

pub inline fn nibble_of(byte: u8, which: NibbleIndex) -> Nibble {
  if which == 0 { byte & 15 } else { byte >> 4 }
}

const middle_gray = 128

// No position is past the white wall, but the tables below need an entry for each.
fn clean_gray(position: Nibble, ticks_per_shade: TicksPerShade) -> u8 {
  u8(255 * min(Int(position), 3 * ticks_per_shade) / (3 * ticks_per_shade))
}

// Each ghost takes a pixel a 32nd of the way to the middle gray.
fn faded(clean: u8, ghosts: Nibble) -> u8 {
  u8((Int(clean) * (32 - ghosts) + middle_gray * Int(ghosts)) / 32)
}

fn gray_of(position: u8, ghosts: u8, which: NibbleIndex, ticks_per_shade: TicksPerShade) -> u8 {
  faded(clean_gray(nibble_of(position, which), ticks_per_shade), nibble_of(ghosts, which))
}

pub spec fn of_pixel(position: Int, ghosts: Int, ticks_per_shade: TicksPerShade) -> u8 {
  opaque

  // Clean ink is fully black at one wall, and fully white at the other.
  claim if ghosts == 0 and position == 0 { result == 0 }
  claim if ghosts == 0 and position == 3 * ticks_per_shade { result == 255 }

  faded(clean_gray(u8(position.clamp(0, 15)), ticks_per_shade), u8(ghosts.clamp(0, 15)))
}

// Returns a gray for each byte, from the same nibble of its position and of its ghosts.
pub inline fn of_rows(
  positions: Tile,
  ghosts: Tile,
  which: NibbleIndex,
  ticks_per_shade: TicksPerShade,
) -> Tile {
  claim result == Tile.of(k => gray_of(positions.bytes[k], ghosts.bytes[k], which, ticks_per_shade))
  claim every k in 0..64 {
    result.bytes[k] == of_pixel(
      nibble_of(positions.bytes[k], which),
      nibble_of(ghosts.bytes[k], which),
      ticks_per_shade,
    )
  }

  claim never panics
  claim terminates

  // Without AVX-512, a lookup in a table this large is five times slower than the arithmetic.
  if has_avx512() {
    looked_up(positions, ghosts, which, ticks_per_shade)
  } else {
    multiplied(positions, ghosts, which, ticks_per_shade)
  }
}

// For each `ticks_per_shade`, a gray by 16 * ghosts + position. Each half is as much as a lookup
// can take.
const few_ghosts: [[u8; 128]; 5] = grays_from(0)
const many_ghosts: [[u8; 128]; 5] = grays_from(8)

fn grays_from(ghosts: Nibble) -> [[u8; 128]; 5] {
  var grays = [[u8(0); 128]; 5]
  for ticks_per_shade in 1..=5 {
    for at in 0..128 {
      grays[ticks_per_shade - 1][at] =
        gray_of(u8(at % 16), ghosts + u8(at / 16), 0, ticks_per_shade)
    }
  }

  grays
}

inline fn looked_up(
  positions: Tile,
  ghosts: Tile,
  which: NibbleIndex,
  ticks_per_shade: TicksPerShade,
) -> Tile {
  claim every k in 0..64 {
    result.bytes[k] == gray_of(positions.bytes[k], ghosts.bytes[k], which, ticks_per_shade)
  }

  // A lookup is only vectorized if its table is a local array.
  (few, many) = (copy few_ghosts[ticks_per_shade - 1], copy many_ghosts[ticks_per_shade - 1])
  (a, b) = (copy positions.bytes, copy ghosts.bytes)
  both = Tile.of(k => joined(a[k], b[k], which))
  prove every k in 0..64 {
    table_entry(both.bytes[k], ticks_per_shade) == gray_of(a[k], b[k], which, ticks_per_shade)
  } by {
    tables_are_right(a[k], b[k], which, ticks_per_shade)
  }

  Tile.of(k => {
    at = Int(both.bytes[k] & 127)
    if both.bytes[k] < 128 { few[at] } else { many[at] }
  })
}

inline fn joined(position: u8, ghosts: u8, which: NibbleIndex) -> u8 {
  if which == 0 { (position & 15) | (ghosts <<% 4) } else { (position >> 4) | (ghosts & 0xf0) }
}

// For each `ticks_per_shade`, how far each position is from the middle gray, as a signed byte.
const contrasts: [[u8; 16]; 5] = all_contrasts()

fn all_contrasts() -> [[u8; 16]; 5] {
  var found = [[u8(0); 16]; 5]
  for ticks_per_shade in 1..=5 {
    for position in 0..16 {
      found[ticks_per_shade - 1][position] = clean_gray(u8(position), ticks_per_shade) ^ 128
    }
  }

  found
}

inline fn multiplied(
  positions: Tile,
  ghosts: Tile,
  which: NibbleIndex,
  ticks_per_shade: TicksPerShade,
) -> Tile {
  claim every k in 0..64 {
    result.bytes[k] == gray_of(positions.bytes[k], ghosts.bytes[k], which, ticks_per_shade)
  }

  by_position = copy contrasts[ticks_per_shade - 1]
  found = Tile.of(k => by_position[Int(nibble_of(positions.bytes[k], which))])
  prove every k in 0..64 {
    found.bytes[k] == clean_gray(nibble_of(positions.bytes[k], which), ticks_per_shade) ^ 128
  } by {
    // The table has the clean gray of each position.
    contrasts_are_right(nibble_of(positions.bytes[k], which), ticks_per_shade)
  }

  fade(found, ghosts, which)
}

inline fn fade(contrast: Tile, ghosts: Tile, which: NibbleIndex) -> Tile {
  claim every k in 0..64 {
    result.bytes[k] == faded_byte(contrast.bytes[k], ghosts.bytes[k], which)
  }

  (clean, stains) = (contrast.pairs(), ghosts.pairs())
  Tile.of_pairs(k => fade_pair(clean[k], stains[k], which))
}

spec fn faded_byte(contrast: u8, ghosts: u8, which: NibbleIndex) -> u8 {
  opaque
  faded(contrast ^ 128, nibble_of(ghosts, which))
}

// Vectors have no multiplication of bytes, so this takes two pixels, and does each in 16 bits.
inline fn fade_pair(contrast: u16, ghosts: u16, which: NibbleIndex) -> u16 {
  claim u8.wrap(result) == faded_byte(u8.wrap(contrast), u8.wrap(ghosts), which)
  claim u8.wrap(result >> 8) == faded_byte(u8.wrap(contrast >> 8), u8.wrap(ghosts >> 8), which)

  // These are in 256ths.
  first_kept = 256 - ((if which == 0 { ghosts <<% 3 } else { ghosts >> 1 }) & 0x78)
  second_kept = 256 - ((ghosts >> (5 + 4 * which)) & 0x78)
  first = u16.wrap((i32(i16.wrap(contrast <<% 8)) * i32(i16.wrap(first_kept))) >> 16)
  second = u16.wrap(i16.wrap(contrast) >> 8) *% second_kept
  ((first & 0x00ff) | (second & 0xff00)) ^ 0x8080
}
