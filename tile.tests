fn total_of(tiles: [Tile]) -> Int {
  var tally = Tally.new()
  for pixels in tiles { tally.add(pixels) }
  tally.total()
}

expect Tile.empty().is_empty() and total_of([Tile.empty()]) == 0
expect total_of([Tile.full(), Tile.full()]) == 2 * 512

test "a single pixel is seen wherever it is" {
  (x, y) = (each(0..block_width), each(0..side))
  single = Tile.rows(u16(1) << y).in_columns(u32(1) << x)
  expect single.has(x, y) and total_of([single]) == 1 and not single.is_empty()
  expect single.first() == (x, y) and single.count() == 1
  for half in 0..2 { expect single.touches(half) == (x / side == half) }
}
