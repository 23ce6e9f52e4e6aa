// The lemmas of sweep.stet, most of which are about sums.
part of sweep

proof fn settled_blocks_add_nothing(sweep: Sweep) {
  require every number, is_done in sweep.done { is_done or block.is_at_rest(sweep.start, number) }
  claim counts_all(sweep.counts, sweep.start, sweep.done.size, sweep.ink)

  sums.others_are_zero(sweep.done, number => block.busy_regions(sweep.start, number))
  prove every count: Count {
    sweep.counts.tally(count).sum() == adds_to(count, sweep.start, sweep.done.size, sweep.ink)
  } by {
    prove every number, is_done in sweep.done {
      is_done or block.adds_to(count, sweep.start, number, sweep.ink) == 0
    } by {
      block.adds_nothing_at_rest(count, sweep.start, u32(number), sweep.ink)
    }
  }
}

pub proof fn nothing_is_counted_at_rest(state: Planes, block_count: BlockCount, ink: Ink) {
  require every number in 0..block_count { block.is_at_rest(state, number) }
  claim busy_regions(state, block_count) == 0 by {
    sum_same(range_list(0, block_count), number => block.busy_regions(state, number), _ => 0)
  }

  claim every count: Count { adds_to(count, state, block_count, ink) == 0 } by {
    prove every number in 0..block_count { block.adds_to(count, state, number, ink) == 0 } by {
      block.adds_nothing_at_rest(count, state, number, ink)
    }
  }
}
