import ./tile { side }

test "every pixel gets a repeated number" (value: u8, x: Offset, y: Offset) {
  expect number_at(repeated<8>(value), x, y) == value
}

test "each pixel is compared, selected and summed" (a: [Tile; 2], b: [Tile; 2], pixels: Tile) {
  (same, twos, chosen) = (equal(a, b), holding(a, 2), select(pixels, a, b))
  var total = 0
  for y in 0..side {
    for x in 0..side {
      (first, second) = (number_at(a, x, y), number_at(b, x, y))
      expect same.has(x, y) == (first == second)
      expect twos.has(x, y) == (first == 2)
      expect number_at(chosen, x, y) == if pixels.has(x, y) { first } else { second }
      if pixels.has(x, y) { total += first }
    }
  }

  expect sum(a, pixels) == total
}

test "each pixel counts up or down by itself" (before: [Tile; 4], up: Tile, others: Tile) {
  down = others.minus(up)
  var after = copy before
  nudge(edit after, up, down)
  for y in 0..side {
    for x in 0..side {
      change = Int(up.has(x, y)) - Int(down.has(x, y))
      expect number_at(after, x, y) == (number_at(before, x, y) + change).floor_mod(16)
    }
  }
}
