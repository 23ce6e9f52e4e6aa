import epaper { Ink, Panel, Picture, Rect }

test "once it's clean, the panel shows four evenly spaced grays" {
  var panel = Panel.new(2, 2, Ink { ticks_per_shade: each(1..=5) })
  panel.draw(Picture.parse("#+\n-."), 0, 0)
  expect panel.frame().grays == [255, 255, 255, 255]
  _ = panel.settle()
  expect panel.frame().grays == [0, 85, 170, 255]
}

test "an erased sprite leaves a ghost that shows until it's cleaned" {
  var panel = Panel.new(3, 1)
  for drawing in [".#.", "..."] {
    panel.draw(Picture.parse(drawing), 0, 0)
    panel.advance(11)
  }

  expect panel.frame().grays == [255, 247, 255]
  _ = panel.settle()
  expect panel.frame().grays == [255, 255, 255]
}

test "a frame is the caller's own, to keep or to change" {
  var panel = Panel.new(1, 1), marked = panel.frame()
  kept = panel.frame()
  marked.grays[0] = 7
  expect panel.frame().grays == [255]

  panel.draw(Picture.parse("#"), 0, 0)
  _ = panel.settle()
  expect kept.grays == [255] and marked.grays == [7] and panel.frame().grays == [0]
}

test "the far end of the widest panel, and of the highest, is painted" {
  (width, height) = each((65_535, 1), (1, 65_535))
  var panel = Panel.new(width, height)
  panel.fill(Rect { x: width - 1, y: height - 1, width: 9, height: 9 }, :black)
  _ = panel.settle()
  expect panel.frame().grays.find(0) == 65_534 and panel.totals.regions_cleaned == 1
}

expect Panel.new(2, 1).frame().pgm() == concat(["P5\n2 1\n255\n", [255, 255]])
