// What a player would see on the panel.
import ./gray
import ./grid { Extent, Grid }
import ./pixel { Ink }
import ./planes { Planes }
import ./tile { Tile, band_height, block_width, interleave, side }

// There's a gray for each pixel, in reading order, from 0 for black to 255 for white.
pub data Frame { width: Size, height: Size, grays: List<u8> }

// Returns the frame as a binary PGM file, which most image viewers open.
pub fn Frame.pgm(self) -> List<u8> { concat(["P5\n{@width} {@height}\n255\n", @grays]) }

internal fn Frame.blank(grid: Grid) -> Frame {
  (width, height) = (grid.width, grid.height)
  Frame { width, height, grays: List.filled(width * height, u8(255)) }
}

// Brings a block up to date.
internal inline fn Frame.paint(edit self, grid: Grid, state: Planes, block: u32, ink: Ink) {
  positions = nibbles(state.load(planes.position, block))
  ghosts = nibbles(state.load(planes.ghosts, block))
  (left, top) = grid.corner_of(block)
  width = grid.width
  (columns, rows) = (min(block_width, width - left), min(side, grid.height - top))
  start = top * width + left
  edit area = @grays[start..start + (rows - 1) * width + columns]

  if rows == side and columns == block_width {
    paint_columns<block_width>(edit area, width, positions, ghosts, ink)
  } else if rows == side and columns == side {
    paint_columns<side>(edit area, width, positions, ghosts, ink)
  } else {
    var whole = [u8(0); block_width * side]
    paint_columns<block_width>(edit whole, block_width, positions, ghosts, ink)
    for y in 0..rows {
      area[y * width..y * width + columns].copy_from(
        whole[y * block_width..y * block_width + columns]
      )
    }
  }
}

// Paints a block's first n columns, in rows that are `width` apart. Since n is known, the grays go
// straight from a register to their row.
inline fn paint_columns<n>(
  edit area: [u8],
  width: Extent,
  positions: [Tile; 4],
  ghosts: [Tile; 4],
  ink: Ink,
) {
  require n <= block_width, area.size == (side - 1) * width + n

  for y in 0..band_height {
    grays = gray.of_rows(positions[y % 4], ghosts[y % 4], y / 4, ink.ticks_per_shade).bytes
    for x in 0..n { area[y * width + x] = grays[x] }
    for x in 0..n { area[(y + band_height) * width + x] = grays[block_width + x] }
  }
}

// Turns four bitplanes into numbers. Each byte of tile y has row y of its band in its low four
// bits, and row y + 4 in its high four.
inline fn nibbles(planes: [Tile; 4]) -> [Tile; 4] {
  (even_low, odd_low) = interleave<1>(planes[0], planes[1])
  (even_high, odd_high) = interleave<1>(planes[2], planes[3])
  (first, third) = interleave<2>(even_low, even_high)
  (second, fourth) = interleave<2>(odd_low, odd_high)
  [first, second, third, fourth]
}
