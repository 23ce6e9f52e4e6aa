// One bit for each pixel of a block, which is two regions side by side. A tile is 512 bits, so in a
// simd function each operation here is one instruction with AVX-512, and two with AVX2.
import masks

// A region is this many pixels wide and high.
pub const side = 16
pub const block_width = 2 * side

// A band is as many rows as a byte has bits, so a block has two.
pub const band_height = 8

pub type Column = Int where 0 <= it < block_width
pub type Row = Int where 0 <= it < side
pub type Lane = Int where 0 <= it < 64

// Which of a block's regions: 0 is the left one, and 1 the right.
pub type Half = Int where 0 <= it <= 1

// A set of a block's pixels. Each byte is a column of a band, with the top pixel in its lowest bit,
// and the upper band comes first. That way, one bit of every byte is two whole rows of a frame.
pub data Tile { bytes: [u8; 64] }

pub inline fn Tile.of(byte: fn(Lane) -> u8) -> Tile {
  var bytes = [u8(0); 64]
  for k in 0..64 { bytes[k] = byte(k) }
  Tile { bytes }
}

pub inline fn Tile.empty() -> Tile { Tile { bytes: [u8(0); 64] } }
pub inline fn Tile.full() -> Tile { Tile { bytes: [u8(0xff); 64] } }

pub inline fn Tile.of_bands(upper: [u8], lower: [u8]) -> Tile {
  require upper.size == block_width, lower.size == block_width

  var bytes = [u8(0); 64]
  for x in 0..block_width { bytes[x] = upper[x] }
  for x in 0..block_width { bytes[block_width + x] = lower[x] }
  Tile { bytes }
}

// The pixels in some rows, which are given as a set of bits.
pub inline fn Tile.rows(rows: u16) -> Tile {
  (upper, lower) = (u8.wrap(rows), u8(rows >> band_height))
  Tile.of(k => if k < block_width { upper } else { lower })
}

// Keeps the pixels in some columns, which are given as a set of bits.
pub inline fn Tile.in_columns(self, columns: u32) -> Tile {
  lanes = u64(columns) | (u64(columns) << block_width)
  Tile.of(k => if lanes & (u64(1) << k) != 0 { @bytes[k] } else { 0 })
}

pub inline fn Tile.plus(self, other: Tile) -> Tile { Tile.of(k => @bytes[k] | other.bytes[k]) }
pub inline fn Tile.among(self, other: Tile) -> Tile { Tile.of(k => @bytes[k] & other.bytes[k]) }
pub inline fn Tile.minus(self, other: Tile) -> Tile { Tile.of(k => @bytes[k] & ~other.bytes[k]) }
pub inline fn Tile.xor(self, other: Tile) -> Tile { Tile.of(k => @bytes[k] ^ other.bytes[k]) }

// Takes `inside` for this tile's pixels, and `outside` for the others.
pub inline fn Tile.choose(self, inside: Tile, outside: Tile) -> Tile {
  inside.among(self).plus(outside.minus(self))
}

pub inline fn Tile.has(self, x: Column, y: Row) -> Bool {
  (@bytes[y / band_height * block_width + x] >> (y % band_height)) & 1 == 1
}

inline fn Tile.used_lanes(self) -> u64 { masks.bitmask_x64(k => @bytes[k] != 0) }

pub inline fn Tile.is_empty(self) -> Bool { @used_lanes() == 0 }

pub inline fn Tile.touches(self, half: Half) -> Bool {
  @used_lanes() & (u64(0x0000_ffff_0000_ffff) << (side * half)) != 0
}

// The same bits as 16-bit numbers, for the operations that processors don't have for bytes.
pub inline fn Tile.pairs(self) -> [u16; 32] {
  var pairs = [u16(0); 32]
  for k in 0..32 {
    pairs[k] = u16(@bytes[2 * k]) | (u16(@bytes[2 * k + 1]) << 8)
  }

  pairs
}

pub inline fn Tile.of_pairs(pair: fn(Column) -> u16) -> Tile {
  var pairs = [u16(0); 32]
  for k in 0..32 { pairs[k] = pair(k) }
  Tile.of(k => u8.wrap(pairs[k / 2] >> (8 * (k % 2))))
}

// Counts pixels in vector lanes, which are only added together when the total is read. A lane has
// 32 pixels, so it can't wrap even if it counts 15 ghosts on each, in every block of the largest
// panel.
pub type Tally { lanes: [u32; 16] }

pub inline fn Tally.new() -> Tally { Tally { lanes: [u32(0); 16] } }

pub inline fn Tally.add(edit self, pixels: Tile) { @add_numbers([pixels]) }

// Adds a number for each pixel. Tile i has bit i of each.
pub inline fn Tally.add_numbers<n>(edit self, numbers: [Tile; n]) {
  for bit in 0..n {
    pairs = numbers[bit].pairs()
    var quads = [u32(0); 16]
    for k in 0..16 { quads[k] = u32(pairs[2 * k]) | (u32(pairs[2 * k + 1]) << 16) }
    for k in 0..16 { @lanes[k] +%= u32(quads[k].count_ones()) << bit }
  }
}

pub inline fn Tally.total(self) -> Int {
  var total = 0
  for k in 0..16 { total += @lanes[k] }
  total
}

// Adds up the numbers of each region's pixels. The two sums share a u32 until the end.
pub inline fn sums_by_region(numbers: [Tile; 4]) -> [u16; 2] {
  var tally = Tally.new(), both: u32 = 0
  tally.add_numbers(numbers)
  for k in 0..16 { both +%= tally.lanes[k] <<% (k / 4 % 2 * 16) }
  [u16.wrap(both), u16(both >> 16)]
}

// Treats each byte of two tiles as groups of n bits, and swaps the odd groups of the first with the
// even groups of the second. Doing that for 1, 2 and 4 turns bitplanes into bytes, or back again.
pub inline fn interleave<n>(first: Tile, second: Tile) -> (Tile, Tile) {
  even = u16(0xffff / ((1 << n) + 1))
  (a, b) = (first.pairs(), second.pairs())
  (
    Tile.of_pairs(k => (a[k] & even) | ((b[k] <<% n) & ~even)),
    Tile.of_pairs(k => ((a[k] >> n) & even) | (b[k] & ~even)),
  )
}
