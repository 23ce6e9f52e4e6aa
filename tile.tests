expect Tile.empty().is_empty() and Tile.empty().count() == 0
expect Tile.full().count() == 512

test "a single pixel is seen wherever it is" {
  (x, y) = (each(0..block_width), each(0..side))
  single = Tile.rows(u16(1) << y).in_columns(u32(1) << x)
  expect single.has(x, y) and single.count() == 1 and not single.is_empty()
  for half in 0..2 {
    expect single.touches(half) == (x / side == half)
    expect single.count_in(half) == Int(x / side == half)
  }
}
