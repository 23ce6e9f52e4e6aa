// One bit for each pixel of a block, which is two regions side by side. A tile is 512 bits, so in a
// simd function each operation here is one instruction with AVX-512, and two with AVX2.
part proofs/tile

import masks
import ./proofs/sums { over_spots }

// A region is this many pixels wide and high.
pub const side = 16
pub const block_width = 2 * side

// A band is as many rows as a byte has bits, so a block has two.
pub const band_height = 8

pub type Column = Int where 0 <= it < block_width
pub type Row = Int where 0 <= it < side
pub type Lane = Int where 0 <= it < 64

// Which of a block's regions: 0 is the left one, and 1 the right.
pub type Half = Int where 0 <= it <= 1

// A set of a block's pixels. Each byte is a column of a band, with the top pixel in its lowest bit,
// and the upper band comes first. That way, one bit of every byte is two whole rows of a frame.
pub data Tile { bytes: [u8; 64] }

// One of a block's pixels, by the place of its bit in a tile. Claims name pixels this way.
pub type Spot = Int where 0 <= it < spot_count

pub const spot_count = block_width * side

pub spec fn spot_at(x: Column, y: Row) -> Spot {
  claim column_of(result) == x and row_of(result) == y

  8 * (y / band_height * block_width + x) + y % band_height
}

pub spec fn column_of(spot: Int) -> Int { spot / 8 % block_width }
pub spec fn row_of(spot: Int) -> Int { spot / 256 * band_height + spot % 8 }
pub spec fn half_of(spot: Int) -> Int { spot / 128 % 2 }

pub spec fn Tile.holds(self, spot: Int) -> Bool {
  opaque
  0 <= spot < spot_count and (@bytes[spot / 8] >> (spot % 8)) & 1 == 1
}

// A pixel's number of up to four bits. Tile i has bit i of it.
pub spec fn value_at<n>(numbers: [Tile; n], spot: Int) -> Int {
  Int(n > 0 and numbers[0].holds(spot))
    + 2 * Int(n > 1 and numbers[1].holds(spot))
    + 4 * Int(n > 2 and numbers[2].holds(spot))
    + 8 * Int(n > 3 and numbers[3].holds(spot))
}

pub inline fn Tile.of(byte: fn(Lane) -> u8) -> Tile {
  var bytes = [u8(0); 64]
  for k in 0..64 { bytes[k] = byte(k) }
  Tile { bytes }
}

pub inline fn Tile.empty() -> Tile {
  claim every spot: Spot { not result.holds(spot) }

  Tile { bytes: [u8(0); 64] }
}

pub inline fn Tile.full() -> Tile {
  claim every spot: Spot { result.holds(spot) }

  Tile { bytes: [u8(0xff); 64] }
}

pub inline fn Tile.of_bands(upper: [u8], lower: [u8]) -> Tile {
  require upper.size == block_width, lower.size == block_width

  var bytes = [u8(0); 64]
  for x in 0..block_width { bytes[x] = upper[x] }
  for x in 0..block_width { bytes[block_width + x] = lower[x] }
  Tile { bytes }
}

// The pixels in some rows, which are given as a set of bits.
pub inline fn Tile.rows(rows: u16) -> Tile {
  claim every spot: Spot { result.holds(spot) == has_bit(rows, row_of(spot)) }

  (upper, lower) = (u8.wrap(rows), u8(rows >> band_height))
  Tile.of(k => if k < block_width { upper } else { lower })
}

// Keeps the pixels in some columns, which are given as a set of bits.
pub inline fn Tile.in_columns(self, columns: u32) -> Tile {
  claim every spot: Spot {
    result.holds(spot) == (@holds(spot) and has_bit(columns, column_of(spot)))
  }

  lanes = u64(columns) | (u64(columns) << block_width)
  Tile.of(k => if lanes & (u64(1) << k) != 0 { @bytes[k] } else { 0 })
}

pub inline fn Tile.plus(self, other: Tile) -> Tile {
  claim every spot: Spot { result.holds(spot) == (@holds(spot) or other.holds(spot)) }

  Tile.of(k => @bytes[k] | other.bytes[k])
}

pub inline fn Tile.among(self, other: Tile) -> Tile {
  claim every spot: Spot { result.holds(spot) == (@holds(spot) and other.holds(spot)) }

  Tile.of(k => @bytes[k] & other.bytes[k])
}

pub inline fn Tile.minus(self, other: Tile) -> Tile {
  claim every spot: Spot {
    result.holds(spot) == (@holds(spot) and not other.holds(spot))
  }

  Tile.of(k => @bytes[k] & ~other.bytes[k])
}

pub inline fn Tile.xor(self, other: Tile) -> Tile {
  claim every spot: Spot { result.holds(spot) == (@holds(spot) != other.holds(spot)) }

  Tile.of(k => @bytes[k] ^ other.bytes[k])
}

// Takes `inside` for this tile's pixels, and `outside` for the others.
pub inline fn Tile.choose(self, inside: Tile, outside: Tile) -> Tile {
  claim every spot: Spot {
    result.holds(spot) == if @holds(spot) { inside.holds(spot) } else { outside.holds(spot) }
  }

  inside.among(self).plus(outside.minus(self))
}

pub inline fn Tile.has(self, x: Column, y: Row) -> Bool {
  claim result == @holds(spot_at(x, y))

  (@bytes[y / band_height * block_width + x] >> (y % band_height)) & 1 == 1
}

inline fn Tile.used_lanes(self) -> u64 { masks.bitmask_x64(k => @bytes[k] != 0) }

pub inline fn Tile.is_empty(self) -> Bool {
  claim result == every spot: Spot { not @holds(spot) }

  @used_lanes() == 0
}

// Returns one of its pixels.
pub inline fn Tile.first(self) -> (Column, Row) {
  require not @is_empty()
  claim @holds(spot_at(result.0, result.1))

  lane = masks.first_set_bit(@used_lanes())
  (lane % block_width, lane / block_width * band_height + masks.first_set_bit(@bytes[lane]))
}

pub inline fn Tile.touches(self, half: Half) -> Bool {
  claim result == any spot: Spot { half_of(spot) == half and @holds(spot) }

  @used_lanes() & (u64(0x0000_ffff_0000_ffff) << (side * half)) != 0
}

// The same bits as 16-bit numbers, for the operations that processors don't have for bytes.
pub inline fn Tile.pairs(self) -> [u16; 32] {
  claim every spot: Spot { @holds(spot) == has_bit(result[spot / 16], spot % 16) }
  claim every k in 0..32 {
    result[k] == u16(@bytes[2 * k]) | (u16(@bytes[2 * k + 1]) << 8)
  }

  var pairs = [u16(0); 32]
  for k in 0..32 {
    pairs[k] = u16(@bytes[2 * k]) | (u16(@bytes[2 * k + 1]) << 8)
  }

  pairs
}

pub inline fn Tile.of_pairs(pair: fn(Column) -> u16) -> Tile {
  var pairs = [u16(0); 32]
  for k in 0..32 { pairs[k] = pair(k) }
  Tile.from_pairs(pairs)
}

inline fn Tile.from_pairs(pairs: [u16; 32]) -> Tile {
  claim every k in 0..64 { result.bytes[k] == u8.wrap(pairs[k / 2] >> (8 * (k % 2))) }
  claim every spot: Spot { result.holds(spot) == has_bit(pairs[spot / 16], spot % 16) }

  Tile.of(k => u8.wrap(pairs[k / 2] >> (8 * (k % 2))))
}

// The largest panel has this many blocks.
pub const max_blocks = 1 << 23

pub type BlockCount = u32 where 1 <= it <= max_blocks

// Counts pixels in vector lanes, which are only added together when the total is read.
pub type Tally { lanes: [u32; 16] }

// A lane has 32 pixels, whose numbers go up to 15.
const most_per_lane = 32 * 15

pub spec fn Tally.sum(self) -> Int {
  opaque
  @lanes.sum()
}

// How many more additions it can take before a lane could wrap.
pub spec fn Tally.room(self) -> Int {
  opaque
  (u32.max_value() - (@lanes.max() else 0)) / most_per_lane
}

pub inline fn Tally.new() -> Tally {
  claim result.sum() == 0 and result.room() >= max_blocks

  Tally { lanes: [u32(0); 16] }
}

// Whether it has had at most one addition since then, of an amount that it got exactly right.
pub spec fn Tally.has_gained(self, earlier: Tally, amount: Int) -> Bool {
  @room() >= earlier.room() - 1 and (earlier.room() <= 0 or @sum() == earlier.sum() + amount)
}

// The same, of an amount for each of a block's pixels.
pub spec fn Tally.has_counted(self, earlier: Tally, amount: fn(Int) -> Int) -> Bool {
  @has_gained(earlier, over_spots(amount))
}

pub inline fn Tally.add(edit self, pixels: Tile) {
  claim @has_counted(old self, spot => Int(pixels.holds(spot)))

  @add_numbers([pixels])
}

// Adds a number for each pixel. Tile i has bit i of each.
pub inline fn Tally.add_numbers<n>(edit self, numbers: [Tile; n]) {
  require n == 1 or n == 4
  claim @has_counted(old self, spot => value_at(numbers, spot))

  sums = sums_by_lane(numbers)
  prove every k in 0..=16 { sums[..k].sum() == sum_between(numbers, 0, 32 * k) }
  @add_lanes(sums)
}

inline fn Tally.add_lanes(edit self, sums: [u32; 16]) {
  proved require every k in 0..16 { sums[k] <= most_per_lane }
  claim @has_gained(old self, sums.sum())

  for k in 0..16 { @lanes[k] +%= sums[k] }
  prove (@lanes.max() else 0) <= ((old @lanes).max() else 0) + most_per_lane
}

pub inline fn Tally.total(self) -> Int {
  claim result == @sum()

  var total = 0
  for k in 0..16 { total += @lanes[k] }
  total
}

pub inline fn Tile.count(self) -> Size {
  claim result == @count_between(0, spot_count) and result <= spot_count

  var tally = Tally.new()
  tally.add(self)
  tally.total()
}

pub spec fn sum_between<n>(numbers: [Tile; n], from: Int, to: Int) -> Int {
  range_list(from, to).sum(spot => value_at(numbers, spot))
}

pub spec fn Tile.count_between(self, from: Int, to: Int) -> Int {
  range_list(from, to).sum(spot => Int(@holds(spot)))
}

inline fn sums_by_lane<n>(numbers: [Tile; n]) -> [u32; 16] {
  require n == 1 or n == 4
  claim every k in 0..16 { result[k] <= most_per_lane }
  claim every k in 0..16 { result[k] == sum_between(numbers, 32 * k, 32 * k + 32) }

  var sums = numbers[0].counts_by_lane()
  if n == 1 { return sums }

  twos = numbers[1].counts_by_lane()
  fours = numbers[2].counts_by_lane()
  eights = numbers[3].counts_by_lane()
  for k in 0..16 { sums[k] +%= 2 *% twos[k] +% 4 *% fours[k] +% 8 *% eights[k] }
  prove every k in 0..16 { sums[k] == sum_between(numbers, 32 * k, 32 * k + 32) } by {
    sum_by_bits(numbers, 32 * k, 32 * k + 32)
  }

  sums
}

inline fn Tile.counts_by_lane(self) -> [u32; 16] {
  claim every k in 0..16 { result[k] <= 32 }
  claim every k in 0..16 { result[k] == @count_between(32 * k, 32 * k + 32) }

  pairs = @pairs()
  var quads = [u32(0); 16], counts = [u32(0); 16]
  for k in 0..16 { quads[k] = u32(pairs[2 * k]) | (u32(pairs[2 * k + 1]) << 16) }
  prove every k in 0..16 { quads[k].count_ones() == @count_between(32 * k, 32 * k + 32) } by {
    quad_is_counted(self, k, quads[k])
  }

  for k in 0..16 { counts[k] = u32(quads[k].count_ones()) }
  counts
}

// The sum of the numbers of one region's pixels, among a block's first `count` spots.
pub spec fn sum_in_half(numbers: [Tile; 4], half: Int, count: Int) -> Int {
  range_list(0, count).sum(spot => if half_of(spot) == half { value_at(numbers, spot) } else { 0 })
}

// Adds up the numbers of each region's pixels. The two sums share a u32 until the end.
pub inline fn sums_by_region(numbers: [Tile; 4]) -> [u16; 2] {
  claim result[0] == sum_in_half(numbers, 0, spot_count)
  claim result[1] == sum_in_half(numbers, 1, spot_count)

  sums = sums_by_lane(numbers)
  var both: u32 = 0
  for k in 0..16 {
    spec left = sum_in_half(numbers, 0, 32 * k)
    spec right = sum_in_half(numbers, 1, 32 * k)

    invariant 0 <= left <= most_per_lane * k and 0 <= right <= most_per_lane * k
    invariant both == left + 65_536 * right

    proof lane_is_in_one_half(numbers, k, 0)
    proof lane_is_in_one_half(numbers, k, 1)
    both +%= if k / 4 % 2 == 0 { sums[k] } else { sums[k] <<% 16 }
  }

  [u16.wrap(both), u16(both >> 16)]
}

// Treats each byte of two tiles as groups of n bits, and swaps the odd groups of the first with the
// even groups of the second. Doing that for 1, 2 and 4 turns bitplanes into bytes, or back again.
pub inline fn interleave<n>(first: Tile, second: Tile) -> (Tile, Tile) {
  require n == 1 or n == 2 or n == 4
  claim every spot: Spot {
    result.0.holds(spot)
      == if spot / n % 2 == 0 { first.holds(spot) } else { second.holds(spot - n) }
  }

  claim every spot: Spot {
    result.1.holds(spot)
      == if spot / n % 2 == 0 { first.holds(spot + n) } else { second.holds(spot) }
  }

  (a, b) = (first.pairs(), second.pairs())
  evens = Tile.of_pairs(k => even_groups<n>(a[k], b[k]))
  odds = Tile.of_pairs(k => odd_groups<n>(a[k], b[k]))
  prove every spot: Spot {
    evens.holds(spot) == has_bit(even_groups<n>(a[spot / 16], b[spot / 16]), spot % 16)
      and odds.holds(spot) == has_bit(odd_groups<n>(a[spot / 16], b[spot / 16]), spot % 16)
  }

  (evens, odds)
}

inline fn even_groups<n>(a: u16, b: u16) -> u16 {
  require n == 1 or n == 2 or n == 4
  claim every bit in 0..16 {
    has_bit(result, bit) == if bit / n % 2 == 0 { has_bit(a, bit) } else { has_bit(b, bit - n) }
  }

  even = u16(0xffff / ((1 << n) + 1))
  (a & even) | ((b <<% n) & ~even)
}

inline fn odd_groups<n>(a: u16, b: u16) -> u16 {
  require n == 1 or n == 2 or n == 4
  claim every bit in 0..16 {
    has_bit(result, bit) == if bit / n % 2 == 0 { has_bit(a, bit + n) } else { has_bit(b, bit) }
  }

  even = u16(0xffff / ((1 << n) + 1))
  ((a >> n) & even) | (b & ~even)
}
