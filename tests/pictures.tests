import epaper { Panel, Picture, UnknownSymbol, WrongGrayCount }

// Draws a picture on a light panel, and spells out what each row is asked to show.
fn drawn(picture: Picture, x: Int, y: Int, width: Int, height: Int) -> List<Text> {
  var panel = Panel.new(width, height)
  panel.fill(panel.bounds(), :light)
  panel.draw(picture, x, y)
  List.filled_by(height, row => {
    var spelled = ""
    for column in 0..width {
      found = panel.pixel(column, row) else panic("a pixel is missing")
      spelled.push("#+-."[Int(found.wanted)])
    }

    spelled
  })
}

test "the background shows through spaces and short lines" {
  sprite = Picture.parse("# .\n+\n")
  expect sprite.width == 3 and sprite.height == 2
  expect drawn(sprite, 1, 1, 5, 3) == ["-----", "-#-.-", "-+---"]
  expect drawn(sprite, -2, 0, 2, 2) == [".-", "--"]
}

test "a picture that's empty or far off the panel draws nothing" {
  far = each(Int.min_value(), -1, 1, Int.max_value())
  expect drawn(Picture.parse("#"), far, 0, 1, 1) == ["-"]
  expect drawn(Picture.parse("#"), 0, far, 1, 1) == ["-"]
  expect drawn(Picture.parse(""), 0, 0, 1, 1) == ["-"]
}

test "each shade gets a quarter of the grays, in a whole strip and in a part of one" {
  edges: List<u8> = [0, 63, 64, 127, 128, 191, 192, 255]
  picture = Picture.from_grays(24, 1, edges + edges + edges)
  expect drawn(picture, 0, 0, 24, 1) == ["##++--..".repeat(3)]
}

expect Picture.parse("##\n.é") fails UnknownSymbol { line: 2, column: 2 }
expect Picture.from_grays(2, 2, [0, 0, 0]) fails WrongGrayCount { width: 2, height: 2, count: 3 }
expect Picture.from_grays(1 << 56, 1 << 56, []) fails WrongGrayCount { .. }
expect Picture.from_grays(0, 1 << 56, []).height == 0
expect drawn(Picture.from_grays(1 << 56, 0, []), 0, 0, 1, 1) == ["-"]
