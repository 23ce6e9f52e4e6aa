// Sprites and whole screens, packed so that they can be drawn a block at a time.
part proofs/picture

import cpu/simd512
import ./pixel { Shade }
import ./proofs/cell { shade_of }
import ./tile {
  Spot, Tile, band_height, block_width, column_of, interleave, row_of, side, value_at,
}

// A picture has a plane for each bit of a shade, and a third for the pixels that aren't clear.
const opaque = 2

type Plane = Int where 0 <= it <= opaque

// As in a tile, each byte of a plane is a column of a band. The bands lie end to end, so wherever a
// picture is put, a tile of it comes from three runs of bytes. If it was made from grays, none of
// it is clear, and the third plane is empty.
pub type Picture { pub readonly width: Size, pub readonly height: Size, planes: [List<u8>; 3] }
  where height == 0 or planes[0].size == (height + 7) / band_height * width + 2 * margin,
    planes[1].size == planes[0].size,
    planes[opaque].size == planes[0].size or planes[opaque].size == 0

spec fn Picture.bit(self, plane: Plane, x: Int, y: Int) -> Bool {
  has_bit(@planes[plane].get(margin + y / band_height * @width + x) else 0, y % band_height)
}

// The shade of one of its pixels, or none if that's clear.
pub spec fn Picture.shade_at(self, x: Int, y: Int) -> Shade? {
  if not @planes[opaque].is_empty() and not @bit(opaque, x, y) { return none }
  shade_of(Int(@bit(0, x, y)) + 2 * Int(@bit(1, x, y)))
}

// A plane has this many spare bytes at each end, for vectors that hang over the picture's edges.
const margin = 64

// The line and the column count from 1.
pub data UnknownSymbol { line: Int, column: Int }

UnknownSymbol is Shown {
  fn text(self) -> Text {
    "line {@line}, column {@column}: expected one of # + - . or a space"
  }
}

pub data WrongGrayCount { width: Size, height: Size, count: Size }

WrongGrayCount is Shown {
  fn text(self) -> Text {
    "{@count} grays don't make a picture of {@width} by {@height}"
  }
}

// Makes a picture from a function of x and y. Where that returns none, the picture is clear.
pub simd fn Picture.new(width: Size, height: Size, shade_at: fn(Int, Int) -> Shade?) -> Picture {
  var picture = Picture.blank(width, height, 3)
  if picture.is_empty() { return picture }

  var band = List.filled(min(height, band_height) * width + margin, u8(0))
  for top in 0..height by band_height {
    for y in top..min(top + band_height, height) {
      edit row = band[(y - top) * width..(y - top + 1) * width]
      for x in 0..row.size { row[x] = gray_of(shade_at(x, y)) }
    }

    picture.pack_band<3>(top, band)
  }

  picture
}

// A gray has its shade in its top two bits. The next one is borrowed to mark a pixel as opaque.
inline fn gray_of(shade: Shade?) -> u8 {
  if shade is some(it) { u8(Int(it) * 64 + 32) } else { 0 }
}

// Reads a drawing in which # is black, + is dark, - is light and a period is white. A space is
// clear, and so is the rest of a short line.
pub fn Picture.parse(drawing: Str) -> Picture fails UnknownSymbol {
  claim never panics except [Picture.blank]

  lines = drawing.lines()
  for y, line in lines {
    if line.bytes.find_where(symbol => symbol != ' ' and shade_for(symbol) is none) is some(x) {
      fail UnknownSymbol { line: y + 1, column: x + 1 }
    }
  }

  width = lines.map(line => line.size).max() else 0
  Picture.new(width, lines.size, (x, y) => shade_for(try lines.get(y)?.get(x)))
}

table shade_for(symbol: u8) -> Shade? {
  '#'  => :black
  '+'  => :dark
  '-'  => :light
  '.'  => :white
  else => none
}

// Takes a byte for each pixel, in reading order. Each shade gets a quarter of the range, from black
// for 0 to 63, to white for 192 to 255. This is the fast way to bring in a whole screen.
pub simd fn Picture.from_grays(width: Size, height: Size, grays: [u8]) -> Picture
    fails WrongGrayCount {
  claim never panics
  claim fails == (width * height != grays.size)
  claim if succeeds { result.width == width and result.has_grays(grays, height) }
  claim if succeeds and width > 0 { result.height == height }

  if i128(width) * height != grays.size { fail WrongGrayCount { width, height, count: grays.size } }
  var picture = Picture.blank(width, height, 2)
  if picture.is_empty() { return picture }

  for top in 0..height by band_height {
    invariant picture.has_grays(grays, min(top, height))

    spec earlier = picture
    picture.pack_band<2>(top, grays[top * width..])
    proof has_another_band(picture, earlier, grays, top)
  }

  picture
}

// Whether its first few rows have the shades of some grays.
spec fn Picture.has_grays(self, grays: [u8], rows: Int) -> Bool {
  every y in 0..rows, x in 0..@width {
    @shade_at(x, y) == shade_of(Int(grays.get(y * @width + x) else 0) / 64)
  }
}

inline fn Picture.blank(width: Size, height: Size, plane_count: Int) -> Picture {
  // A picture with no columns has no rows either.
  if width == 0 or height == 0 { return Picture { width, height: 0, planes: [[], [], []] } }

  size = height.ceil_div(band_height) * width + 2 * margin
  opaque_size = if plane_count > opaque { size } else { 0 }
  Picture {
    width,
    height,
    planes: [List.filled(size, u8(0)), List.filled(size, u8(0)), List.filled(opaque_size, u8(0))],
  }
}

fn Picture.is_empty(self) -> Bool { @height == 0 }

// Fills a band of the first n planes, from grays that begin with its top row. What runs over the
// right edge lands on the next band, so the bands have to be packed in order.
inline fn Picture.pack_band<n>(edit self, top: Size, grays: [u8]) {
  require n <= 3
  claim @has_packed(old self, n, top, grays, @width)

  simd512.enable()
  width = @width
  for left in 0..width by 64 {
    invariant @has_packed(old self, n, top, grays, min(left, width))

    rows = rows_at(grays, left, width)
    tiles = planes_of(rows)
    at = margin + top / band_height * width + left
    for plane in 0..n { @planes[plane][at..at + 64].copy_from(tiles[plane].bytes) }
  }
}

// Whether so many columns of a band are done, and the bands above it are as they were.
spec fn Picture.has_packed(
  self,
  earlier: Picture,
  plane_count: Int,
  top: Int,
  grays: [u8],
  columns: Int,
) -> Bool {
  start = margin + top / band_height * @width
  every plane: Plane {
    (every at in 0..start { @planes[plane].get(at) == earlier.planes[plane].get(at) })
      and (plane >= plane_count or every x in 0..columns, y in 0..band_height {
        if grays.get(y * @width + x) is some(gray) {
          has_bit(@planes[plane].get(start + x) else 0, y) == plane_bit(gray, plane)
        }
      })
  }
}

spec fn are_rows_at(rows: [Tile; band_height], grays: [u8], left: Int, width: Int) -> Bool {
  every y in 0..band_height, k in 0..64 {
    rows[y].bytes[k] == (grays.get(left + y * width + k) else 0)
  }
}

// Returns 64 grays from each row of a band. Any that lie past the last gray are 0.
inline fn rows_at(grays: [u8], left: Size, width: Size) -> [Tile; band_height] {
  claim are_rows_at(result, grays, left, width)

  var rows = [Tile.empty(); band_height]
  if left + (band_height - 1) * width + 64 <= grays.size {
    for y in 0..band_height { rows[y] = Tile.of(k => grays[left + y * width + k]) }
  } else {
    rows = last_rows_at(grays, left, width)
  }

  rows
}

fn last_rows_at(grays: [u8], left: Size, width: Size) -> [Tile; band_height] {
  claim are_rows_at(result, grays, left, width)

  var rows = [Tile.empty(); band_height]
  for y in 0..band_height {
    if left + y * width >= grays.size { break }
    found = grays[left + y * width..].first_items(64)
    rows[y].bytes[..found.size].copy_from(found)
  }

  rows
}

// Which bit of a gray goes in each plane.
spec fn plane_bit(gray: u8, plane: Int) -> Bool {
  has_bit(gray, if plane == opaque { 5 } else { 6 + plane })
}

// Turns the grays of a band's rows into a tile for each plane.
inline fn planes_of(rows: [Tile; band_height]) -> [Tile; 3] {
  claim every plane in 0..3, k in 0..64, y in 0..band_height {
    has_bit(result[plane].bytes[k], y) == plane_bit(rows[y].bytes[k], plane)
  }

  (low_bits, high_bits) = interleave<1>(top_bits(rows, 0), top_bits(rows, 1))
  prove every k in 0..64, y in 0..band_height {
    has_bit(low_bits.bytes[k], y) == has_bit(rows[y].bytes[k], 6)
      and has_bit(high_bits.bytes[k], y) == has_bit(rows[y].bytes[k], 7)
  } by {
    prove low_bits.holds(8 * k + y) == rows[y].holds(8 * k + 6)
    prove high_bits.holds(8 * k + y) == rows[y].holds(8 * k + 7)
  }

  [low_bits, high_bits, opaque_bits(rows)]
}

// Gathers in each byte the top two bits of a column's gray in every other row, from row `first`.
inline fn top_bits(rows: [Tile; band_height], first: Int) -> Tile {
  require 0 <= first <= 1
  claim every spot: Spot {
    result.holds(spot) == rows[first + spot % 8 / 2 * 2].holds(spot / 8 * 8 + 6 + spot % 2)
  }

  (_, upper) = interleave<2>(rows[first], rows[first + 2])
  (_, lower) = interleave<2>(rows[first + 4], rows[first + 6])
  interleave<4>(upper, lower).1
}

inline fn opaque_bits(rows: [Tile; band_height]) -> Tile {
  claim every k in 0..64, y in 0..band_height {
    has_bit(result.bytes[k], y) == has_bit(rows[y].bytes[k], 5)
  }

  var bits = Tile.empty()
  for y in 0..band_height {
    bits = Tile.of(k => bits.bytes[k] | (if rows[y].bytes[k] & 32 != 0 { u8(1) << y } else { 0 }))
  }

  bits
}

pub data Cutout { shades: [Tile; 2], opaque: Tile }

pub spec fn Cutout.shade_at(self, spot: Int) -> Shade? {
  if @opaque.holds(spot) { shade_of(value_at(@shades, spot)) } else { none }
}

// Returns the block of pixels whose top left corner is at x and y. It has to overlap the picture,
// and any pixels that are outside it have meaningless values.
internal inline fn Picture.cutout(self, x: Int, y: Int) -> Cutout {
  require -block_width < x < @width, -side < y < @height, @height > 0
  claim every spot: Spot {
    (column, row) = (x + column_of(spot), y + row_of(spot))
    if 0 <= row < @height { result.shade_at(spot) == @shade_at(column, row) }
  }

  Cutout {
    shades: [@tile_at(0, x, y), @tile_at(1, x, y)],
    opaque: if @planes[opaque].is_empty() { Tile.full() } else { @tile_at(opaque, x, y) },
  }
}

inline fn Picture.tile_at(self, plane: Plane, x: Int, y: Int) -> Tile {
  require -block_width < x < @width, -side < y < @height, @height > 0, not @planes[plane].is_empty()
  claim every spot: Spot {
    (column, row) = (x + column_of(spot), y + row_of(spot))
    if 0 <= row < @height { result.holds(spot) == @bit(plane, column, row) }
  }

  shift = y.floor_mod(band_height)
  upper = @bands_at(plane, x, y - shift)
  if shift == 0 { return upper }
  shifted(upper, @bands_at(plane, x, y - shift + band_height), shift)
}

// Moves each column of a band up, and fills it from the top of the same column in `lower`.
inline fn shifted(upper: Tile, lower: Tile, shift: Int) -> Tile {
  require 0 < shift < band_height
  claim every spot: Spot {
    result.holds(spot)
      == if spot % 8 + shift < 8 {
        upper.holds(spot + shift)
      } else {
        lower.holds(spot + shift - 8)
      }
  }

  (a, b) = (upper.pairs(), lower.pairs())
  Tile.of_pairs(k => shifted_pair(a[k], b[k], shift))
}

inline fn shifted_pair(upper: u16, lower: u16, shift: Int) -> u16 {
  require 0 < shift < band_height
  claim every bit in 0..16 {
    has_bit(result, bit)
      == if bit % 8 + shift < 8 {
        has_bit(upper, bit + shift)
      } else {
        has_bit(lower, bit + shift - 8)
      }
  }

  kept = u16(0xff >> shift) * 0x0101
  ((upper >> shift) & kept) | ((lower <<% (band_height - shift)) & ~kept)
}

// Returns the tile whose top row begins a band.
inline fn Picture.bands_at(self, plane: Plane, x: Int, y: Int) -> Tile {
  require -block_width < x < @width,
    -side <= y < @height + side,
    @height > 0,
    not @planes[plane].is_empty()
  proved require y % band_height == 0
  claim every spot: Spot {
    (column, row) = (x + column_of(spot), y + row_of(spot))
    if 0 <= row < @height { result.holds(spot) == @bit(plane, column, row) }
  }

  Tile.of_bands(@band_at(plane, x, y), @band_at(plane, x, y + band_height))
}

// A row that's above or below the picture has no band, so the nearest one stands in for it.
inline fn Picture.band_at(self, plane: Plane, x: Int, y: Int) -> [u8] {
  require -block_width < x < @width, @height > 0, not @planes[plane].is_empty()

  at = margin + y.clamp(0, @height - 1) / band_height * @width + x
  @planes[plane][at..at + block_width]
}
