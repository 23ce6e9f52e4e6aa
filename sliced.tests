import ./tile { block_width, side }

test "every pixel gets a repeated number" (value: u8, x: Column, y: Row) {
  expect number_at(repeated<8>(value), x, y) == value
}

test "each pixel is compared and selected" (a: [Tile; 2], b: [Tile; 2], pixels: Tile) {
  (same, twos, chosen) = (equal(a, b), holding(a, 2), select(pixels, a, b))
  for y in 0..side {
    for x in 0..block_width {
      (first, second) = (number_at(a, x, y), number_at(b, x, y))
      expect same.has(x, y) == (first == second)
      expect twos.has(x, y) == (first == 2)
      expect number_at(chosen, x, y) == if pixels.has(x, y) { first } else { second }
    }
  }
}

test "the pixels' numbers are summed, in all and by region" (numbers: [Tile; 4]) {
  var totals = [0, 0], tally = tile.Tally.new()
  for y in 0..side {
    for x in 0..block_width { totals[x / side] += number_at(numbers, x, y) }
  }

  tally.add_numbers(numbers)
  expect tally.total() == totals.sum()
  expect tile.sums_by_region(numbers).map(it => Int(it)) == totals
}

test "each pixel counts up or down by itself" (before: [Tile; 4], pixels: Tile, up: Tile) {
  var after = copy before
  nudge(edit after, pixels, up)
  for y in 0..side {
    for x in 0..block_width {
      change = Int(pixels.has(x, y)) * (if up.has(x, y) { 1 } else { -1 })
      expect number_at(after, x, y) == (number_at(before, x, y) + change).floor_mod(16)
    }
  }
}
