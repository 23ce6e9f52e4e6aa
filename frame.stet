// What a player would see on the panel.
part proofs/frame

import ./gray
import ./grid { Grid }
import ./pixel { TicksPerShade }
import ./planes
import ./sheet { Sheet }
import ./tile { Column, Row, Tile, band_height, block_width, interleave, side, spot_at, value_at }
import ./work_list { WorkList }

// There's a gray for each pixel, in reading order, from 0 for black to 255 for white.
pub data Frame { width: Size, height: Size, grays: List<u8> }

// Returns the frame as a binary PGM file, which most image viewers open.
pub fn Frame.pgm(self) -> List<u8> { concat(["P5\n{@width} {@height}\n255\n", @grays]) }

pub spec fn gray_at(grays: [u8], width: Int, x: Int, y: Int) -> u8? {
  opaque
  grays.get(y * width + x)
}

// Whether it has the gray of each of a sheet's pixels, apart from those in some blocks.
pub spec fn shows(shown: Frame, sheet: Sheet, unpainted: WorkList) -> Bool {
  every y in 0..sheet.grid.height, x in 0..sheet.grid.width {
    unpainted.has(sheet.grid.block_at(x, y))
      or gray_at(shown.grays, sheet.grid.width, x, y) == sheet.gray_at(x, y)
  }
}

internal inline fn Frame.blank(grid: Grid) -> Frame {
  claim every y in 0..grid.height, x in 0..grid.width {
    gray_at(result.grays, grid.width, x, y) == 255
  }

  (width, height) = (grid.width, grid.height)
  Frame { width, height, grays: List.filled(width * height, u8(255)) }
}

// Brings a block's grays up to date.
pub inline fn paint(edit grays: [u8], sheet: Sheet, block: u32) {
  require block < sheet.block_count, grays.size == sheet.grid.width * sheet.grid.height
  claim every y in 0..sheet.grid.height, x in 0..sheet.grid.width {
    gray_at(grays, sheet.grid.width, x, y)
      == if sheet.grid.block_at(x, y) == block {
        some(sheet.gray_at(x, y))
      } else {
        gray_at(old grays, sheet.grid.width, x, y)
      }
  }

  (left, top) = sheet.grid.corner_of(block)
  patch = Patch {
    grid: sheet.grid,
    left,
    top,
    positions: nibbles(sheet.planes.load(planes.position, block)),
    ghosts: nibbles(sheet.planes.load(planes.ghosts, block)),
    ticks_per_shade: sheet.ink.plain.ticks_per_shade,
  }

  (columns, rows) = (min(block_width, sheet.grid.width - left), min(side, sheet.grid.height - top))
  prove every y in 0..sheet.grid.height, x in 0..sheet.grid.width {
    is_inside = left <= x < left + columns and top <= y < top + rows
    (sheet.grid.block_at(x, y) == block) == is_inside
      and (not is_inside or patch.gray_at(x - left, y - top) == sheet.gray_at(x, y))
  }

  // Where the size is known, the grays go straight from a register to their row.
  if rows == side and columns == block_width {
    patch.paint(edit grays, block_width, side)
  } else if rows == side and columns == side {
    patch.paint(edit grays, side, side)
  } else {
    patch.paint(edit grays, columns, rows)
  }
}

// A block that's ready to be painted, with its corner on the panel.
data Patch {
  grid: Grid,
  left: u16,
  top: u16,
  positions: Nibbles,
  ghosts: Nibbles,
  ticks_per_shade: TicksPerShade,
}

spec fn Patch.gray_at(self, x: Column, y: Row) -> u8 {
  gray.of_pixel(nibble_at(@positions, x, y), nibble_at(@ghosts, x, y), @ticks_per_shade)
}

// Paints its first few columns and rows.
inline fn Patch.paint(self, edit grays: [u8], columns: Size, rows: Size) {
  require columns <= block_width, @left + columns <= @grid.width
  require rows <= side, @top + rows <= @grid.height
  require grays.size == @grid.width * @grid.height
  claim @has_painted(grays, old grays, columns, rows, band_height)

  for y in 0..band_height {
    both = gray.of_rows(@positions[y % 4], @ghosts[y % 4], y / 4, @ticks_per_shade).bytes

    if y < rows {
      put_row<0>(edit grays, @grid, @left, @top + y, both, columns)
    }

    if y + band_height < rows {
      put_row<block_width>(edit grays, @grid, @left, @top + y + band_height, both, columns)
    }
  }
}

// Whether so many rows of each band are done, and nothing else has changed.
spec fn Patch.has_painted(self, now: [u8], was: [u8], columns: Int, rows: Int, done: Int) -> Bool {
  every y in 0..@grid.height, x in 0..@grid.width {
    (column, row) = (x - @left, y - @top)
    is_done = 0 <= column < min(columns, block_width)
      and 0 <= row < min(rows, side)
      and row % band_height < done
    gray_at(now, @grid.width, x, y)
      == if is_done { some(@gray_at(column, row)) } else { gray_at(was, @grid.width, x, y) }
  }
}

// Copies some grays to a row, beginning with both[first].
inline fn put_row<first>(
  edit grays: [u8],
  grid: Grid,
  left: Size,
  top: Size,
  both: [u8; 64],
  count: Size,
) {
  require grays.size == grid.width * grid.height, left + count <= grid.width, top < grid.height
  require first <= block_width, count <= block_width
  claim every y in 0..grid.height, x in 0..grid.width {
    gray_at(grays, grid.width, x, y)
      == if y == top and left <= x < left + count {
        some(both[first + x - left])
      } else {
        gray_at(old grays, grid.width, x, y)
      }
  }

  start = top * grid.width + left

  // A loop with a fixed count is one store, where a copy would go by way of the stack.
  if count == block_width {
    for x in 0..block_width { grays[start + x] = both[first + x] }
  } else if count == side {
    for x in 0..side { grays[start + x] = both[first + x] }
  } else {
    grays[start..start + count].copy_from(both[first..first + count])
  }
}

// A number for each of a block's pixels. Each byte of tile y has row y of its band in its low four
// bits, and row y + 4 in its high four.
type Nibbles = [Tile; 4]

spec fn nibble_at(numbers: Nibbles, x: Column, y: Row) -> Int {
  gray.nibble_of(numbers[y % 4].bytes[y / band_height * block_width + x], y % band_height / 4)
}

// Turns four bitplanes into numbers.
inline fn nibbles(bits: [Tile; 4]) -> Nibbles {
  claim every x: Column, y: Row { nibble_at(result, x, y) == value_at(bits, spot_at(x, y)) } by {
    nibble_is_four_spots(result[y % 4], y / band_height * block_width + x, y % band_height / 4)
  }

  (even_low, odd_low) = interleave<1>(bits[0], bits[1])
  (even_high, odd_high) = interleave<1>(bits[2], bits[3])
  (first, third) = interleave<2>(even_low, even_high)
  (second, fourth) = interleave<2>(odd_low, odd_high)
  [first, second, third, fourth]
}
