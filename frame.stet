// What a player would see on the panel.
import ./grid { Grid }
import ./pixel { Ink }
import ./region { Region }
import ./tile { Offset, Tile, side }

// There's a gray for each pixel, in reading order, from 0 for black to 255 for white.
pub data Frame { width: Size, height: Size, grays: List<u8> }

// Returns the frame as a binary PGM file, which most image viewers open.
pub fn Frame.pgm(self) -> List<u8> { concat(["P5\n{@width} {@height}\n255\n", @grays]) }

// Each ghost takes a pixel a 32nd of the way to the middle gray.
const fade_steps: u16 = 32
const middle_gray: u16 = 128

internal fn Frame.blank(grid: Grid) -> Frame {
  (width, height) = (grid.width, grid.height)
  Frame { width, height, grays: List.filled(width * height, u8(255)) }
}

// Brings up to date the region whose top left corner is given.
internal inline fn Frame.paint(edit self, left: Int, top: Int, shown: Region, ink: Ink) {
  gray_per_pulse = u16((255 * 256).ceil_div(ink.span()))
  columns = min(side, @width - left)
  for y in 0..min(side, @height - top) {
    row = row_of_grays(shown, y, gray_per_pulse)
    at = (top + y) * @width + left

    // With a size that's known, the copy is one instruction.
    if columns == side {
      @grays[at..at + side].copy_from(row)
    } else {
      @grays[at..at + columns].copy_from(row[..columns])
    }
  }
}

// gray_per_pulse is in 256ths. Nothing here passes 256 * 256, so the wrapping operators never wrap.
// They're what lets the loop be vectorized without overflow checks.
inline fn row_of_grays(shown: Region, y: Offset, gray_per_pulse: u16) -> [u8; side] {
  (positions, ghosts) = (row_of_numbers(shown.position, y), row_of_numbers(shown.ghosts, y))
  var row = [u8(0); side]
  for x in 0..side {
    clean = (positions[x] *% gray_per_pulse) / 256
    faded = clean *% (fade_steps -% ghosts[x]) +% middle_gray *% ghosts[x]
    row[x] = u8.wrap(faded / fade_steps)
  }

  row
}

inline fn row_of_numbers(numbers: [Tile; 4], y: Offset) -> [u16; side] {
  var row = [u16(0); side]
  for bit in 0..4 {
    word = numbers[bit].rows[y]
    for x in 0..side {
      row[x] |= if word & (u16(1) << x) != 0 { u16(1) << bit } else { 0 }
    }
  }

  row
}
