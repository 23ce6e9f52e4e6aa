// The lemmas of region.stet, which are about a region's sum of ghosts.
part of region

pub spec fn has_ghost(state: Planes, region: Int) -> Bool {
  any spot: Spot { ghosts_at(state, region, spot) > 0 }
}

pub proof fn some_pixel_has_a_ghost(state: Planes, region: Int) {
  require ghosts_in(state, region) != 0
  claim has_ghost(state, region)
}

pub proof fn same_ghosts(first: Planes, second: Planes, region: Int) {
  require every spot: Spot {
    first.cell(region / 2, spot).ghosts == second.cell(region / 2, spot).ghosts
  }

  claim ghosts_in(first, region) == ghosts_in(second, region)
}
