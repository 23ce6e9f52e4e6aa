// How a panel is divided into blocks, which are numbered in reading order. Block n holds regions 2n
// and 2n + 1, so those are in reading order too. At the right edge, the second may have no pixels.
import ./tile { BlockCount, Half, Spot, Tile, block_width, side }

// A width or a height in pixels. At this size a region's number still fits in a u32.
pub type Extent = Int where 1 <= it <= 65_535

// x and y are the top left corner. Any part of a Rect may lie off the panel.
pub data Rect { x: Int, y: Int, width: Size, height: Size }

pub data Grid { width: Extent, height: Extent }

pub inline fn Grid.columns(self) -> u32 { u32(@width.ceil_div(block_width)) }
pub inline fn Grid.rows(self) -> u32 { u32(@height.ceil_div(side)) }

pub inline fn Grid.block_count(self) -> BlockCount { @columns() * @rows() }

pub fn Grid.has(self, x: Int, y: Int) -> Bool { 0 <= x < @width and 0 <= y < @height }

pub spec fn Grid.column_of(self, block: Int) -> Int {
  opaque

  claim if block >= 0 { 0 <= result < @columns() }

  block % @columns()
}

pub spec fn Grid.row_of(self, block: Int) -> Int {
  opaque

  claim if 0 <= block < @block_count() { 0 <= result < @rows() }

  block / @columns()
}

// Where one of a block's pixels is.
pub spec fn Grid.x_of(self, block: Int, spot: Int) -> Int {
  @column_of(block) * block_width + tile.column_of(spot)
}

pub spec fn Grid.y_of(self, block: Int, spot: Int) -> Int {
  @row_of(block) * side + tile.row_of(spot)
}

// Whether it's on the panel, and not past an edge that cuts its block.
pub spec fn Grid.shows(self, block: Int, spot: Int) -> Bool {
  @x_of(block, spot) < @width and @y_of(block, spot) < @height
}

pub inline fn Grid.block_in(self, row: Int, column: Int) -> u32 {
  require 0 <= row < @rows(), 0 <= column < @columns()
  claim result < @block_count()
  claim every block: u32 {
    (block == result) == (@row_of(block) == row and @column_of(block) == column)
  }

  u32(row * @columns() + column)
}

pub inline fn Grid.block_at(self, x: Int, y: Int) -> u32 {
  require @has(x, y)
  claim result < @block_count()
    and @row_of(result) == y / side
    and @column_of(result) == x / block_width

  @block_in(y / side, x / block_width)
}

pub spec fn Grid.region_at(self, x: Int, y: Int) -> Int { y / side * 2 * @columns() + x / side }

pub inline fn region_in(block: u32, half: Half) -> u32 {
  require block < tile.max_blocks

  2 * block + u32(half)
}

pub inline fn Grid.corner_of(self, block: u32) -> (u16, u16) {
  require block < @block_count()
  claim result.0 == @column_of(block) * block_width and result.1 == @row_of(block) * side
  claim result.0 < @width and result.1 < @height

  (u16(Int(block % @columns()) * block_width), u16(Int(block / @columns()) * side))
}

// Those of a region's pixels that are on the panel, as a part of its block.
pub inline fn Grid.pixels_of(self, region: u32) -> Tile {
  require region / 2 < @block_count()
  claim every spot: Spot {
    result.holds(spot) == (tile.half_of(spot) == region % 2 and @shows(region / 2, spot))
  }

  (left, top) = @corner_of(region / 2)
  from = Int(region % 2) * side
  rows_between(0, @height - top).in_columns(bits_between(from, min(from + side, @width - left)))
}

pub spec fn Rect.covers(self, x: Int, y: Int) -> Bool {
  @x <= x < @x + @width and @y <= y < @y + @height
}

pub data Span { from: Int, to: Extent } where 0 <= from < to

// The part of a Rect that's on the panel, in pixels.
pub data Clip { columns: Span, rows: Span }

pub inline fn Grid.clip(self, area: Rect) -> Clip? {
  Clip {
    columns: try Span.within(@width, area.x, area.width),
    rows: try Span.within(@height, area.y, area.height),
  }
}

inline fn Span.within(extent: Extent, start: Int, length: Size) -> Span? {
  if start >= extent { return none }
  (from, to) = (max(start, 0), min(start + length, extent))
  if from < to { Span { from, to } } else { none }
}

// Its rows of pixels in a row of blocks.
pub inline fn Clip.rows_in(self, row: Int) -> Tile {
  require @rows.from / side <= row < @rows.to.ceil_div(side)

  rows_between(@rows.from - row * side, @rows.to - row * side)
}

// Its columns of pixels in a column of blocks.
pub inline fn Clip.columns_in(self, column: Int) -> u32 {
  require @columns.from / block_width <= column < @columns.to.ceil_div(block_width)
  claim every bit in 0..block_width {
    has_bit(result, bit) == (@columns.from <= column * block_width + bit < @columns.to)
  }

  // The shifts don't depend on the column, so a loop only does them once.
  (first, last) = (@columns.from, @columns.to - 1)
  (first_bits, last_bits) =
    (bits_between(first % block_width, 32), bits_between(0, last % block_width + 1))
  (if column == first / block_width { first_bits } else { u32.max_value() })
    & (if column == last / block_width { last_bits } else { u32.max_value() })
}

// Those of the rows from..to that a block has.
inline fn rows_between(from: Int, to: Int) -> Tile {
  require from < side, to > 0
  claim every spot: Spot { result.holds(spot) == (from <= tile.row_of(spot) < to) }

  Tile.rows(u16.wrap(bits_between(from, to)))
}

// Those of the bits from..to that a u32 has.
inline fn bits_between(from: Int, to: Int) -> u32 {
  require from < 32, to > 0
  claim every bit in 0..32 { has_bit(result, bit) == (from <= bit < to) }

  (u32.max_value() <<% max(from, 0)) & (u32.max_value() >> (32 - min(to, 32)))
}
