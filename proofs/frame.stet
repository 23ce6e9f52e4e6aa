// The lemma of frame.stet.
part of frame

proof fn nibble_is_four_spots(pixels: Tile, k: tile.Lane, which: gray.NibbleIndex) {
  spec first = 8 * k + 4 * which
  claim gray.nibble_of(pixels.bytes[k], which)
    == Int(pixels.holds(first))
      + 2 * Int(pixels.holds(first + 1))
      + 4 * Int(pixels.holds(first + 2))
      + 8 * Int(pixels.holds(first + 3))
}
