// The lemmas of block.stet, most of which are about sums.
part of block

pub proof fn adds_up(count: Count, state: Planes, block: u32, ink: Ink, amount: fn(Int) -> Int) {
  require every spot: Spot { amount(spot) == state.cell(block, spot).adds_to(count, ink) }
  claim adds_to(count, state, block, ink) == over_spots(amount)
}

pub proof fn adds_nothing_at_rest(count: Count, state: Planes, block: u32, ink: Ink) {
  require is_at_rest(state, block)
  claim adds_to(count, state, block, ink) == 0

  adds_up(count, state, block, ink, _ => 0)
}

pub proof fn same_cells_count_alike(first: Planes, second: Planes, block: u32, ink: Ink) {
  require every spot: Spot { first.cell(block, spot) == second.cell(block, spot) }
  claim busy_regions(first, block) == busy_regions(second, block)
  claim every count: Count {
    adds_to(count, first, block, ink) == adds_to(count, second, block, ink)
  } by {
    adds_up(count, first, block, ink, spot => second.cell(block, spot).adds_to(count, ink))
  }
}
