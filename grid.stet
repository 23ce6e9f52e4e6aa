// How a panel is divided into regions, which are numbered in reading order.
import ./tile { Tile, side }

// A width or a height in pixels. At this size a region's number still fits in a u32.
pub type Extent = Int where 1 <= it <= 65_535

// x and y are the top left corner. Any part of a Rect may lie off the panel.
pub data Rect { x: Int, y: Int, width: Size, height: Size }

pub data Grid { width: Extent, height: Extent }

fn Grid.columns(self) -> Int { @width.ceil_div(side) }

pub fn Grid.region_count(self) -> Size { @columns() * @height.ceil_div(side) }

pub fn Grid.has(self, x: Int, y: Int) -> Bool { 0 <= x < @width and 0 <= y < @height }

pub fn Grid.region_at(self, x: Int, y: Int) -> u32 {
  require @has(x, y)

  u32(y / side * @columns() + x / side)
}

pub fn Grid.corner_of(self, region: u32) -> (Int, Int) {
  (region % @columns() * side, region / @columns() * side)
}

// Those of a region's pixels that are on the panel.
pub fn Grid.pixels_of(self, region: u32) -> Tile {
  (left, top) = @corner_of(region)
  Tile.crossing(run_of_bits(0, @height - top), run_of_bits(0, @width - left))
}

// The part of a Rect that lies in one region. left and top are the region's corner on the panel.
pub data Patch { region: u32, left: Int, top: Int, pixels: Tile }

// Visits each region that an area touches, and leaves out whatever is off the panel.
pub inline fn Grid.each_patch(self, area: Rect, visit: fn(Patch)) {
  if area.x >= @width or area.y >= @height { return }
  (from_x, to_x) = (max(area.x, 0), min(area.x + area.width, @width))
  (from_y, to_y) = (max(area.y, 0), min(area.y + area.height, @height))
  if from_x >= to_x or from_y >= to_y { return }

  for top in from_y.round_down(side)..to_y by side {
    rows = run_of_bits(from_y - top, to_y - top)
    for left in from_x.round_down(side)..to_x by side {
      pixels = Tile.crossing(rows, run_of_bits(from_x - left, to_x - left))
      visit(Patch { region: @region_at(left, top), left, top, pixels })
    }
  }
}

// Those of the bits from..to that a u16 has.
inline fn run_of_bits(from: Int, to: Int) -> u16 {
  require from < side, to > 0, from < to

  u16((1 << min(to, side)) - (1 << max(from, 0)))
}
