// The lemmas of watch.stet, which are about sums.
part of watch

// An amount that's `gain` at the pixels of one shade, and 0 at the others.
proof fn one_shade(pixels: Tile, shades: [Tile; 2], shade: Int, gain: Int, amount: fn(Int) -> Int) {
  require every spot: Spot {
    not pixels.holds(spot) or amount(spot) == if value_at(shades, spot) == shade { gain } else { 0 }
  }

  require -1 <= gain <= 1
  claim over(pixels, amount) == count_of_shade(pixels, shades, shade) * gain
}

proof fn two_parts(whole: Tile, first: Tile, second: Tile, amount: fn(Int) -> Int) {
  require every spot: Spot {
    Int(whole.holds(spot)) == Int(first.holds(spot)) + Int(second.holds(spot))
  }

  claim over(whole, amount) == over(first, amount) + over(second, amount)
}

proof fn three_parts(
  whole: fn(Int) -> Int,
  first: Tile,
  of_first: fn(Int) -> Int,
  second: Tile,
  of_second: fn(Int) -> Int,
  third: Tile,
  of_third: fn(Int) -> Int,
) {
  require every spot: Spot {
    whole(spot)
      == (if first.holds(spot) { of_first(spot) } else { 0 })
        + (if second.holds(spot) { of_second(spot) } else { 0 })
        + (if third.holds(spot) { of_third(spot) } else { 0 })
  }

  claim over_spots(whole) == over(first, of_first) + over(second, of_second) + over(third, of_third)
}

proof fn has_fewer(now: Tile, was: Tile, gone: Spot) {
  require was.holds(gone) and not now.holds(gone)
  require every spot: Spot { was.holds(spot) or not now.holds(spot) }
  claim 0 <= now.count_between(0, spot_count) < was.count_between(0, spot_count)
}
