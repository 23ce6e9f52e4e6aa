// One bit for each pixel of a region. A tile is 256 bits, so in a simd function each operation here
// is one vector instruction.

// A region is this many pixels wide and high.
pub const side = 16

pub type Offset = Int where 0 <= it < side

// A set of a region's pixels. The leftmost pixel of a row is its lowest bit.
pub data Tile { rows: [u16; side] }

pub inline fn Tile.of_rows(row: fn(Offset) -> u16) -> Tile {
  var rows = [u16(0); side]
  for y in 0..side { rows[y] = row(y) }
  Tile { rows }
}

pub inline fn Tile.empty() -> Tile { Tile { rows: [u16(0); side] } }
pub inline fn Tile.full() -> Tile { Tile { rows: [u16(0xffff); side] } }

// The pixels that are in one of the rows and one of the columns, each given as a set of bits.
pub inline fn Tile.crossing(rows: u16, columns: u16) -> Tile {
  Tile.of_rows(y => if rows & (u16(1) << y) != 0 { columns } else { 0 })
}

pub inline fn Tile.plus(self, other: Tile) -> Tile { Tile.of_rows(y => @rows[y] | other.rows[y]) }
pub inline fn Tile.among(self, other: Tile) -> Tile { Tile.of_rows(y => @rows[y] & other.rows[y]) }
pub inline fn Tile.minus(self, other: Tile) -> Tile { Tile.of_rows(y => @rows[y] & ~other.rows[y]) }
pub inline fn Tile.xor(self, other: Tile) -> Tile { Tile.of_rows(y => @rows[y] ^ other.rows[y]) }

pub inline fn Tile.has(self, x: Offset, y: Offset) -> Bool { (@rows[y] >> x) & 1 == 1 }

pub inline fn Tile.is_empty(self) -> Bool {
  var seen: u16 = 0
  for y in 0..side { seen |= @rows[y] }
  seen == 0
}

pub inline fn Tile.count(self) -> Int {
  var total: u16 = 0
  for y in 0..side { total +%= u16(@rows[y].count_ones()) }
  total
}
