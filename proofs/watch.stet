// The lemmas of watch.stet, which are about sums.
part of watch

// An amount that's `gain` at the pixels of one shade, and 0 at the others.
proof fn one_shade(pixels: Tile, shades: [Tile; 2], shade: Int, gain: Int, amount: fn(Int) -> Int) {
  require every spot: Spot {
    not pixels.holds(spot) or amount(spot) == if value_at(shades, spot) == shade { gain } else { 0 }
  }

  require -1 <= gain <= 1
  claim over(pixels, amount) == count_of_shade(pixels, shades, shade) * gain
}
