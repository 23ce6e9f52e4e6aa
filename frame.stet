// What a player would see on the panel.
import ./grid { Grid }
import ./pixel { Ink }
import ./planes { Planes }
import ./tile { Tile, band_height, block_width, interleave, side }

// There's a gray for each pixel, in reading order, from 0 for black to 255 for white.
pub data Frame { width: Size, height: Size, grays: List<u8> }

// Returns the frame as a binary PGM file, which most image viewers open.
pub fn Frame.pgm(self) -> List<u8> { concat(["P5\n{@width} {@height}\n255\n", @grays]) }

internal fn Frame.blank(grid: Grid) -> Frame {
  (width, height) = (grid.width, grid.height)
  Frame { width, height, grays: List.filled(width * height, u8(255)) }
}

// How far each position of the ink is from the middle gray, as a signed byte.
pub type Palette { contrasts: [u8; 16] }

const middle_gray = 128

pub fn Palette.new(ink: Ink) -> Palette {
  var contrasts = [u8(0); 16]
  for position in 0..=ink.span() {
    contrasts[position] = u8.wrap(255 * position / ink.span() - middle_gray)
  }

  Palette { contrasts }
}

// Brings a block up to date.
internal inline fn Frame.paint(edit self, grid: Grid, state: Planes, block: u32, palette: Palette) {
  positions = nibbles(state.load(planes.position, block))
  ghosts = nibbles(state.load(planes.ghosts, block))
  (left, top) = grid.corner_of(block)
  width = grid.width
  (columns, rows) = (min(block_width, width - left), min(side, grid.height - top))
  start = top * width + left
  edit area = @grays[start..start + (rows - 1) * width + columns]

  // With a size that's known, a copy is one instruction.
  if rows == side and columns == block_width {
    for y in 0..band_height {
      grays = palette.rows_of_grays(positions, ghosts, y)
      for x in 0..block_width { area[y * width + x] = grays.bytes[x] }
      for x in 0..block_width {
        area[(y + band_height) * width + x] = grays.bytes[block_width + x]
      }
    }
  } else if rows == side and columns == side {
    for y in 0..band_height {
      grays = palette.rows_of_grays(positions, ghosts, y)
      for x in 0..side { area[y * width + x] = grays.bytes[x] }
      for x in 0..side {
        area[(y + band_height) * width + x] = grays.bytes[block_width + x]
      }
    }
  } else {
    var grays = [Tile.empty(); band_height]
    for y in 0..band_height { grays[y] = palette.rows_of_grays(positions, ghosts, y) }
    for y in 0..rows {
      from = y / band_height * block_width
      area[y * width..y * width + columns].copy_from(
        grays[y % band_height].bytes[from..from + columns]
      )
    }
  }
}

// Turns four bitplanes into numbers. Each byte of tile y has row y of its band in its low four
// bits, and row y + 4 in its high four.
inline fn nibbles(planes: [Tile; 4]) -> [Tile; 4] {
  (even_low, odd_low) = interleave<1>(planes[0], planes[1])
  (even_high, odd_high) = interleave<1>(planes[2], planes[3])
  (first, third) = interleave<2>(even_low, even_high)
  (second, fourth) = interleave<2>(odd_low, odd_high)
  [first, second, third, fourth]
}

// Returns the grays of row y of each band. Each ghost takes away a 32nd of a pixel's contrast.
inline fn Palette.rows_of_grays(self, positions: [Tile; 4], ghosts: [Tile; 4], y: Int) -> Tile {
  require 0 <= y < band_height

  shift = y / 4 * 4
  clean = Tile.of(k => @contrasts[Int((positions[y % 4].bytes[k] >> shift) & 15)]).pairs()
  stains = ghosts[y % 4].pairs()

  // Vectors have no multiplication of bytes, so the even and odd columns are done apart.
  Tile.of_pairs(k => {
    even_kept = 256 - ((if shift == 0 { stains[k] <<% 3 } else { stains[k] >> 1 }) & 0x78)
    odd_kept = 256 - ((stains[k] >> (5 + shift)) & 0x78)
    even = u16.wrap((i32(i16.wrap(clean[k] <<% 8)) * i32(i16.wrap(even_kept))) >> 16)
    odd = u16.wrap(i16.wrap(clean[k]) >> 8) *% odd_kept
    ((even & 0x00ff) | (odd & 0xff00)) ^ 0x8080
  })
}
