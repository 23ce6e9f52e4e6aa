// The lemmas of tile.stet, most of which are about sums.
part of tile

proof fn sum_by_bits<n>(numbers: [Tile; n], from: Int, to: Int) {
  require n == 4

  claim sum_between(numbers, from, to)
    == numbers[0].count_between(from, to)
      + 2 * numbers[1].count_between(from, to)
      + 4 * numbers[2].count_between(from, to)
      + 8 * numbers[3].count_between(from, to)
}

proof fn quad_is_counted(pixels: Tile, k: Int, quad: u32) {
  require 0 <= k < 16
  require every i in 0..4 { pixels.bytes[4 * k + i] == u8.wrap(quad >> (8 * i)) }
  claim quad.count_ones() == pixels.count_between(32 * k, 32 * k + 32)

  byte_is_counted(pixels, 4 * k)
  byte_is_counted(pixels, 4 * k + 1)
  byte_is_counted(pixels, 4 * k + 2)
  byte_is_counted(pixels, 4 * k + 3)
  prove quad.count_ones()
    == u8.wrap(quad).count_ones()
      + u8.wrap(quad >> 8).count_ones()
      + u8.wrap(quad >> 16).count_ones()
      + u8.wrap(quad >> 24).count_ones() by bits
}

proof fn byte_is_counted(pixels: Tile, k: Lane) {
  claim pixels.bytes[k].count_ones() == pixels.count_between(8 * k, 8 * k + 8)
}

proof fn lane_is_in_one_half(numbers: [Tile; 4], k: Int, half: Half) {
  require 0 <= k < 16

  claim sum_in_half(numbers, half, 32 * k + 32)
    == sum_in_half(numbers, half, 32 * k)
      + (if k / 4 % 2 == half { sum_between(numbers, 32 * k, 32 * k + 32) } else { 0 })

  prove every spot in 32 * k..32 * k + 32 { half_of(spot) == k / 4 % 2 }
}

pub proof fn has_fewer(now: Tile, was: Tile, gone: Spot) {
  require was.holds(gone) and not now.holds(gone)
  require every spot: Spot { was.holds(spot) or not now.holds(spot) }
  claim 0 <= now.count_between(0, spot_count) < was.count_between(0, spot_count)
}
