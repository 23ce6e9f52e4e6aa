// A build only uses one of the two ways, so each is called by itself.
test "both ways give the plain gray, for every position and count of ghosts" {
  (ticks_per_shade, which) = (each(1..=5), each(0..=1))
  for first in 0..256 by 64 {
    // The other nibble is filled too, to show that it makes no difference.
    positions = Tile.of(k => (u8(k % 16) | (u8(k * 7 % 16) << 4)).rotate_left(4 * which))
    ghosts = Tile.of(k => (u8((first + k) / 16) | (u8(k * 5 % 16) << 4)).rotate_left(4 * which))
    plain = Tile.of(k => faded(clean_gray(u8(k % 16), ticks_per_shade), u8((first + k) / 16)))
    expect looked_up(positions, ghosts, which, ticks_per_shade) == plain
    expect multiplied(positions, ghosts, which, ticks_per_shade) == plain
  }
}
