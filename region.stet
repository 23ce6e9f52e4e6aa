// What the planes say of a whole region, which is what cleaning goes by.
part proofs/region

import ./block
import ./planes { Planes }
import ./proofs/sums { over_spots }
import ./tile { Spot, half_of, spot_count, value_at }

// The region that one of a block's pixels is in.
pub spec fn region_of(number: Int, spot: Int) -> Int { 2 * number + half_of(spot) }

spec fn ghosts_at(state: Planes, region: Int, spot: Int) -> Int {
  if half_of(spot) == region % 2 { state.cell(region / 2, spot).ghosts } else { 0 }
}

pub spec fn ghosts_in(state: Planes, region: Int) -> Int {
  opaque
  over_spots(spot => ghosts_at(state, region, spot))
}

// Whether it was chosen for cleaning, and some pixel hasn't finished.
pub spec fn is_due(state: Planes, region: Int) -> Bool {
  opaque
  any spot: Spot {
    half_of(spot) == region % 2 and state.cell(region / 2, spot).due
  }
}

pub inline fn count_ghosts(state: Planes, number: u32) -> [u16; 2] {
  require number < state.stride
  claim result[0] == ghosts_in(state, 2 * number) and result[1] == ghosts_in(state, 2 * number + 1)

  ghosts = state.load(planes.ghosts, number)
  prove every half in 0..2 {
    tile.sum_in_half(ghosts, half, spot_count) == ghosts_in(state, 2 * number + half)
  } by {
    sums.same_amounts(
      spot => if half_of(spot) == half { value_at(ghosts, spot) } else { 0 },
      spot => ghosts_at(state, 2 * number + half, spot),
    )
  }

  tile.sums_by_region(ghosts)
}

pub inline fn has_due_pixels(state: Planes, region: u32) -> Bool {
  require region / 2 < state.stride
  claim result == is_due(state, region)

  block.due(state, region / 2).touches(Int(region % 2))
}
