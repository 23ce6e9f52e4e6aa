expect Tile.empty().is_empty() and Tile.empty().count() == 0
expect Tile.full().count() == 256

test "a single pixel is seen wherever it is" {
  (x, y) = (each(0..side), each(0..side))
  single = Tile.of_rows(row => if row == y { u16(1) << x } else { 0 })
  expect single.has(x, y) and single.count() == 1 and not single.is_empty()
}
