// One tick's pass over a panel's blocks, which adds up what happens in them.
part proofs/sweep

import ./block { Counts, Outcome, SlicedInk }
import ./pixel { Ink }
import ./planes { Planes }
import ./proofs/sums { over_done }
import ./tile { BlockCount, Spot }
import ./totals { Count, Totals, increase }
import ./work_list { Word, is_among }

pub type Sweep {
  pub readonly counts: Counts,
  // The planes as the tick began, and which blocks have been stepped since.
  pub readonly start: ProofOnly<Planes>,
  pub readonly done: ProofOnly<List<Bool>>,
  pub readonly ink: ProofOnly<Ink>,
}
  claim @counts.region_steps == over_done(@done, number => block.busy_regions(@start, number))
  claim every count: Count {
    @counts.tally(count).sum()
      == over_done(@done, number => block.adds_to(count, @start, number, @ink))
  }
  // Nothing can wrap or overflow, even if all the other blocks are stepped too.
  claim every count: Count { @counts.tally(count).room() >= @done.count_of(false) }
  claim 0 <= @counts.region_steps <= 2 * @done.count_of(true) and @done.size <= tile.max_blocks

pub inline fn Sweep.new(state: Planes, block_count: BlockCount, ink: Ink) -> Sweep {
  claim identical(result.start, state) and result.ink == ink
  claim result.done.size == block_count and every is_done in result.done { not is_done }

  Sweep {
    counts: Counts {},
    start: proof_only(state),
    done: proof_only(range_list(0, block_count).map(_ => false)),
    ink: proof_only(ink),
  }
}

// Whether these planes are what it has made of the first ones.
pub spec fn Sweep.has_led_to(self, state: Planes) -> Bool {
  state.is_shaped_like(@start) and every number in 0..@done.size, spot: Spot {
    was = @start.cell(number, spot)
    state.cell(number, spot) == if @done[number] { was.stepped(@ink) } else { was }
  }
}

// The outcomes of a word's blocks, with a bit for each.
pub data Outcomes { settled: u64 = 0, moved: u64 = 0, ghosts_changed: u64 = 0 }

pub spec fn Outcomes.of(self, number: Int, word: Int) -> Outcome {
  Outcome {
    is_settled: is_among(number, word, @settled),
    has_moved: is_among(number, word, @moved),
    have_ghosts_changed: is_among(number, word, @ghosts_changed),
  }
}

inline fn Outcomes.add(edit self, bit: u64, outcome: Outcome) {
  claim every number: u32, word: Word {
    was = (old self).of(number, word)
    if is_among(number, word, bit) {
      was != Outcome {} or @of(number, word) == outcome
    } else {
      @of(number, word) == was
    }
  }

  @settled = work_list.union(@settled, if outcome.is_settled { bit } else { 0 })
  @moved = work_list.union(@moved, if outcome.has_moved { bit } else { 0 })
  @ghosts_changed =
    work_list.union(@ghosts_changed, if outcome.have_ghosts_changed { bit } else { 0 })
}

// Steps the blocks of a word in the order that they lie in memory.
internal inline fn Sweep.step_word(
  edit self,
  edit state: Planes,
  word: Word,
  bits: u64,
  ink: SlicedInk,
) -> Outcomes {
  proved require @has_led_to(state), ink.plain == @ink, @done.size <= state.stride
  proved require every number: u32 {
    if is_among(number, word, bits) {
      number < @done.size
        and not @done[number]
        and block.is_sound(@start, number, @ink)
        and not block.is_at_rest(@start, number)
    }
  }

  claim @has_led_to(state) and @done.size == old @done.size
  claim every number in 0..@done.size {
    @done[number] == ((old @done)[number] or is_among(number, word, bits))
  }

  claim every number: u32 {
    outcome = result.of(number, word)
    if is_among(number, word, bits) {
      outcome.describes(@start, number, @ink)
    } else {
      outcome == Outcome {}
    }
  }

  var left = bits, outcomes = Outcomes {}
  while left != 0 {
    invariant every number: u32 {
      is_among(number, word, bits) or not is_among(number, word, left)
    }

    invariant every number in 0..@done.size {
      is_new = is_among(number, word, bits) and not is_among(number, word, left)
      @done[number] == ((old @done)[number] or is_new)
    }

    invariant every number: u32 {
      outcome = outcomes.of(number, word)
      is_new = is_among(number, word, bits) and not is_among(number, word, left)
      if is_new { outcome.describes(@start, number, @ink) } else { outcome == Outcome {} }
    }

    decreases left

    (number, bit) = work_list.take_first(word, edit left)
    outcomes.add(bit, @step(edit state, number, ink))
  }

  outcomes
}

inline fn Sweep.step(edit self, edit state: Planes, number: u32, ink: SlicedInk) -> Outcome {
  require number < state.stride
  proved require @has_led_to(state), ink.plain == @ink, block.is_sound(@start, number, @ink)

  // No block is stepped twice, and a settled one isn't stepped at all.
  proved require number < @done.size and not @done[number]
  proved require not block.is_at_rest(@start, number)
  claim @done == (old @done).with_item_at(number, true) and @has_led_to(state)
  claim result.describes(@start, number, @ink)

  outcome = block.step(edit state, number, ink, edit @counts)
  proof block.same_cells_count_alike(old state, @start, number, @ink)
  proof sums.one_more(@done, number, other => block.busy_regions(@start, other))
  spec more = @done.with_item_at(number, true)
  prove every count: Count {
    @counts.tally(count).sum()
      == over_done(more, other => block.adds_to(count, @start, other, @ink))
  } by {
    sums.one_more(@done, number, other => block.adds_to(count, @start, other, @ink))
  }

  @done = proof_only(more)
  outcome
}

// Ends a sweep that has stepped every block that wasn't settled.
internal inline fn Sweep.add_to(self, edit totals: Totals) {
  proved require every number, is_done in @done { is_done or block.is_at_rest(@start, number) }
  claim has_counted_all(totals, old totals, @start, @done.size, @ink)

  proof settled_blocks_add_nothing(self)
  cleaning_pulses = @counts.cleaning_pulses.total()
  ghosts_made = @counts.ghosts_made.total()
  increase(edit totals.region_steps, @counts.region_steps)
  increase(edit totals.drawing_pulses, @counts.pulses.total() - cleaning_pulses)
  increase(edit totals.cleaning_pulses, cleaning_pulses)
  increase(edit totals.shade_changes, @counts.shade_changes.total())
  increase(edit totals.ghosts_made, ghosts_made)
  increase(edit totals.excess_ghosts, @counts.quick_sequences.total() - ghosts_made)
  increase(edit totals.ghosts_wiped, @counts.ghosts_wiped.total())
}

// Whether the totals have gained just what a tick of all the blocks adds.
pub spec fn has_counted_all(
  now: Totals,
  was: Totals,
  state: Planes,
  block_count: Int,
  ink: Ink,
) -> Bool {
  now.region_steps == was.region_steps + busy_regions(state, block_count) and every count: Count {
    count.of(now) == count.of(was) + adds_to(count, state, block_count, ink)
  }
}

// Whether some counts are those of a tick of all the blocks.
spec fn counts_all(counts: Counts, state: Planes, block_count: Int, ink: Ink) -> Bool {
  counts.region_steps == busy_regions(state, block_count) and every count: Count {
    counts.tally(count).sum() == adds_to(count, state, block_count, ink)
  }
}

pub spec fn busy_regions(state: Planes, block_count: Int) -> Int {
  opaque
  range_list(0, block_count).sum(number => block.busy_regions(state, number))
}

pub spec fn adds_to(count: Count, state: Planes, block_count: Int, ink: Ink) -> Int {
  opaque
  range_list(0, block_count).sum(number => block.adds_to(count, state, number, ink))
}
