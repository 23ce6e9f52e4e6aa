// How a panel is divided into blocks, which are numbered in reading order. Block n holds regions 2n
// and 2n + 1, so those are in reading order too. At the right edge, the second may have no pixels.
import ./tile { BlockCount, Half, Tile, block_width, side }

// A width or a height in pixels. At this size a region's number still fits in a u32.
pub type Extent = Int where 1 <= it <= 65_535

// x and y are the top left corner. Any part of a Rect may lie off the panel.
pub data Rect { x: Int, y: Int, width: Size, height: Size }

pub data Grid { width: Extent, height: Extent }

inline fn Grid.columns(self) -> u32 { u32(@width.ceil_div(block_width)) }

pub fn Grid.block_count(self) -> BlockCount { @columns() * u32(@height.ceil_div(side)) }

pub fn Grid.has(self, x: Int, y: Int) -> Bool { 0 <= x < @width and 0 <= y < @height }

pub fn Grid.block_at(self, x: Int, y: Int) -> u32 {
  require @has(x, y)

  u32(y / side * @columns() + x / block_width)
}

pub inline fn region_in(block: u32, half: Half) -> u32 {
  require block < tile.max_blocks

  2 * block + u32(half)
}

pub inline fn Grid.corner_of(self, block: u32) -> (u16, u16) {
  (u16(Int(block % @columns()) * block_width), u16(Int(block / @columns()) * side))
}

// Those of a region's pixels that are on the panel, as a part of its block.
pub inline fn Grid.pixels_of(self, region: u32) -> Tile {
  (left, top) = @corner_of(region / 2)
  on_panel = u32((1 << min(@width - left, block_width)) - 1)
  rows_between(0, @height - top).in_columns(on_panel & (u32(0xffff) << (region % 2 * side)))
}

// The part of a Rect that lies in one block. left and top are the block's corner on the panel.
pub data Patch { block: u32, left: Int, top: Int, pixels: Tile }

// Visits each block that an area touches, and leaves out whatever is off the panel.
pub inline fn Grid.each_patch(self, area: Rect, visit: fn(Patch)) {
  if area.x >= @width or area.y >= @height { return }
  (from_x, to_x) = (max(area.x, 0), min(area.x + area.width, @width))
  (from_y, to_y) = (max(area.y, 0), min(area.y + area.height, @height))
  if from_x >= to_x or from_y >= to_y { return }

  (first, last) = (from_x / block_width, (to_x - 1) / block_width)
  first_columns = u32.max_value() <<% (from_x % block_width)
  last_columns = u32.max_value() >> (block_width - 1 - (to_x - 1) % block_width)
  for row in from_y / side..=(to_y - 1) / side {
    top = row * side
    rows = rows_between(from_y - top, to_y - top)
    var columns = first_columns
    for column in first..=last {
      pixels = rows.in_columns(if column == last { columns & last_columns } else { columns })
      visit(Patch {
        block: u32(row * @columns() + column),
        left: column * block_width,
        top,
        pixels,
      })

      columns = u32.max_value()
    }
  }
}

// Those of the rows from..to that a block has.
inline fn rows_between(from: Int, to: Int) -> Tile {
  require from < side, to > 0, from < to

  Tile.rows(u16((1 << min(to, side)) - (1 << max(from, 0))))
}
