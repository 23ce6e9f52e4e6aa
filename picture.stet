// Sprites and whole screens, packed so that they can be drawn a region at a time.
import masks
import ./pixel { Shade }
import ./tile { Tile, side }

// A picture has a plane for each bit of a shade, and a third for the pixels that aren't clear.
const opaque = 2

// Each plane is cut into upright strips that are one tile wide, and a strip's rows lie together.
// So wherever a picture is put, a tile of it comes from two runs of 16 words.
pub type Picture { pub readonly width: Size, pub readonly height: Size, planes: [List<u16>; 3] }

// The line and the column count from 1.
pub data UnknownSymbol { line: Int, column: Int }

UnknownSymbol is Shown {
  fn text(self) -> Text {
    "line {@line}, column {@column}: expected one of # + - . or a space"
  }
}

pub data WrongGrayCount { width: Size, height: Size, count: Size }

WrongGrayCount is Shown {
  fn text(self) -> Text {
    "{@count} grays don't make a picture of {@width} by {@height}"
  }
}

// Makes a picture from a function of x and y. Where that returns none, the picture is clear.
pub fn Picture.new(width: Size, height: Size, shade_at: fn(Int, Int) -> Shade?) -> Picture {
  var picture = Picture.clear(width, height)
  for y in 0..picture.height {
    for left in 0..width by side {
      words = packed(min(side, width - left), x => shade_at(left + x, y))
      picture.store(left, y, words)
    }
  }

  picture
}

// Reads a drawing in which # is black, + is dark, - is light and a period is white. A space is
// clear, and so is the rest of a short line.
pub fn Picture.parse(drawing: Str) -> Picture fails UnknownSymbol {
  symbols = "#+-."
  lines = drawing.lines()
  for y, line in lines {
    if line.bytes.find_where(symbol => symbol != ' ' and not symbols.bytes.has(symbol)) is some(x) {
      fail UnknownSymbol { line: y + 1, column: x + 1 }
    }
  }

  width = lines.map(line => line.size).max() else 0
  Picture.new(width, lines.size, (x, y) => Shade.all[try symbols.bytes.find(try lines[y].get(x))])
}

// Takes a byte for each pixel, in reading order. Each shade gets a quarter of the range, from black
// for 0 to 63, to white for 192 to 255. This is the fast way to bring in a whole screen.
pub simd fn Picture.from_grays(width: Size, height: Size, grays: [u8]) -> Picture
    fails WrongGrayCount {
  if i128(width) * height != grays.size { fail WrongGrayCount { width, height, count: grays.size } }
  var picture = Picture.clear(width, height)

  // This goes a tile at a time. A whole row would touch every strip, and thrash the cache.
  for top in 0..picture.height by side {
    for left in 0..width by side {
      for y in top..min(top + side, height) {
        picture.store(left, y, packed_grays(grays[y * width + left..(y + 1) * width]))
      }
    }
  }

  picture
}

// Packs the first 16 grays, or as many as there are.
inline fn packed_grays(grays: [u8]) -> [u16; 3] {
  if grays.size < side { return packed(grays.size, x => Shade.all[grays[x] / 64]) }
  low_bits = masks.bitmask_x16(x => grays[x] & 64 != 0)
  [low_bits, masks.bitmask_x16(x => grays[x] >= 128), 0xffff]
}

// Returns each plane's word for one row of a strip.
inline fn packed(count: Int, shade_at: fn(Int) -> Shade?) -> [u16; 3] {
  require count <= side

  var words = [u16(0); 3]
  for x in 0..count {
    shade = shade_at(x) else continue
    words[0] |= u16(Int(shade) % 2) << x
    words[1] |= u16(Int(shade) / 2) << x
    words[opaque] |= u16(1) << x
  }

  words
}

// There's a spare strip and a spare tile at each end, for tiles that hang over the picture's edges.
fn Picture.clear(width: Size, height: Size) -> Picture {
  // A picture with no columns has no rows either, or a huge height would take memory for nothing.
  if width == 0 { return Picture { width, height: 0, planes: [[], [], []] } }

  plane = List.filled((width.ceil_div(side) + 2) * height + 2 * side, u16(0))
  Picture { width, height, planes: [plane, plane, plane] }
}

inline fn Picture.index_of(self, x: Int, y: Int) -> Int { (x + side) / side * @height + side + y }

inline fn Picture.store(edit self, left: Int, y: Int, words: [u16; 3]) {
  at = @index_of(left, y)
  for plane in 0..3 { @planes[plane][at] = words[plane] }
}

pub data Cutout { shades: [Tile; 2], opaque: Tile }

// Returns the 16 by 16 pixels whose top left corner is at x and y. They have to overlap the
// picture, and any that are outside it have meaningless values.
internal inline fn Picture.cutout(self, x: Int, y: Int) -> Cutout {
  require -side < x < @width, -side < y < @height

  Cutout { shades: [@tile_at(0, x, y), @tile_at(1, x, y)], opaque: @tile_at(opaque, x, y) }
}

inline fn Picture.tile_at(self, plane: Int, x: Int, y: Int) -> Tile {
  (at, shift) = (@index_of(x, y), x.floor_mod(side))
  left = @planes[plane][at..at + side]
  right = @planes[plane][at + @height..at + @height + side]

  // The right strip is shifted in two goes, since a u16 can't be shifted by 16.
  Tile.of_rows(row => (left[row] >> shift) | ((right[row] <<% 1) <<% (side - 1 - shift)))
}
