import epaper { Panel, Picture, Shade, UnknownSymbol, WrongGrayCount }
import random

// Draws a picture on a light panel, and spells out what each row is asked to show.
fn drawn(picture: Picture, x: Int, y: Int, width: Int, height: Int) -> List<Text> {
  var panel = Panel.new(width, height)
  panel.fill(panel.bounds(), :light)
  panel.draw(picture, x, y)
  List.filled_by(height, row => {
    var spelled = ""
    for column in 0..width {
      found = panel.pixel(column, row) else panic("a pixel is missing")
      spelled.push("#+-."[Int(found.wanted)])
    }

    spelled
  })
}

test "the background shows through spaces and short lines" {
  sprite = Picture.parse("# .\n+\n")
  expect sprite.width == 3 and sprite.height == 2
  expect drawn(sprite, 1, 1, 5, 3) == ["-----", "-#-.-", "-+---"]
  expect drawn(sprite, -2, 0, 2, 2) == [".-", "--"]
}

test "a picture that's empty or far off the panel draws nothing" {
  far = each(Int.min_value(), -1, 1, Int.max_value())
  expect drawn(Picture.parse("#"), far, 0, 1, 1) == ["-"]
  expect drawn(Picture.parse("#"), 0, far, 1, 1) == ["-"]
  expect drawn(Picture.parse(""), 0, 0, 1, 1) == ["-"]
}

test "each shade gets a quarter of the grays, in a whole strip and in a part of one" {
  edges: List<u8> = [0, 63, 64, 127, 128, 191, 192, 255]
  picture = Picture.from_grays(24, 1, edges + edges + edges)
  expect drawn(picture, 0, 0, 24, 1) == ["##++--..".repeat(3)]
}

test "each way of making a picture keeps every pixel, however wide or high it is" {
  // A band has 8 rows, and is packed 64 columns at a time.
  (width, height) = each((1, 1), (63, 7), (64, 8), (65, 9), (129, 17), (1100, 3), (3, 1100))
  var rng = random.new(width)
  grays = List.filled_by(width * height, _ => u8(rng.below(256)))
  rows = List.filled_by(height, y => {
    var spelled = ""
    for x in 0..width { spelled.push("#+-."[grays[y * width + x] / 64]) }
    spelled
  })

  by_function = Picture.new(width, height, (x, y) => Shade.all[grays[y * width + x] / 64])
  expect drawn(by_function, 0, 0, width, height) == rows
  expect drawn(Picture.from_grays(width, height, grays), 0, 0, width, height) == rows
  expect drawn(Picture.parse(rows.join("\n")), 0, 0, width, height) == rows
}

test "a drawing is as wide as its longest line, with either kind of line end" {
  sprite = Picture.parse(["", "#", "+.#", " +"].join(each("\n", "\r\n")))
  expect sprite.width == 3 and sprite.height == 4
  expect drawn(sprite, 0, 0, 4, 4) == ["----", "#---", "+.#-", "-+--"]
}

expect Picture.parse("##\n.é") fails UnknownSymbol { line: 2, column: 2 }
expect Picture.parse("#\n# \tx\nx") fails UnknownSymbol { line: 2, column: 3 }
expect Picture.from_grays(2, 2, [0, 0, 0]) fails WrongGrayCount { width: 2, height: 2, count: 3 }
expect Picture.from_grays(1 << 56, 1 << 56, []) fails WrongGrayCount { .. }
expect Picture.from_grays(0, 1 << 56, []).height == 0
expect drawn(Picture.from_grays(1 << 56, 0, []), 0, 0, 1, 1) == ["-"]
