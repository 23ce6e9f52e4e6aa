// Decides which regions are cleaned, and when.
part proofs/cleaner

import cpu/simd512
import ./grid { region_in }
import ./pixel
import ./planes { Planes }
import ./proofs/progress
import ./ranking { Ranking, Turn }
import ./region as regions { ghosts_in, is_due }
import ./sheet { Sheet }
import ./tile { BlockCount, side }
import ./work_list { WorkList }

pub const max_region_ghosts = side * side * pixel.max_ghosts

// How many ghosts a region may keep. At max_region_ghosts, it's never cleaned.
pub type Tolerance = Int where 0 <= it <= max_region_ghosts
pub type RegionCount = Int where it >= 1

pub data Cleaning {
  // A region with more ghosts than this is cleaned even while the game is drawing.
  play_tolerance: Tolerance = 768,
  // One with more than this is cleaned once the panel is quiet.
  quiet_tolerance: Tolerance = 0,
  // The panel is quiet once no pixel has set off for a new shade in this many ticks.
  quiet_ticks: Size = 100,
  // How many regions may be being cleaned at a time.
  regions_at_once: RegionCount = 4,
}

pub type Cleaner {
  pub readonly policy: Cleaning,
  pub readonly block_count: BlockCount,
  ranking: Ranking,
  pub readonly being_cleaned: List<u32> = [],
  pub readonly ticks_until_quiet: Size = 0,
  // The regions that were chosen as the last tick began.
  pub readonly just_chosen: ProofOnly<SpecSet<Int>> = proof_only(SpecSet<Int>()),
} where ranking.block_count == block_count
  claim @being_cleaned.size <= @policy.regions_at_once
  claim every region in @being_cleaned { @being_cleaned.count_of(region) == 1 }

// A region that's being cleaned is ranked as if it had no ghosts, so that it isn't chosen again.
pub spec fn backlog(state: Planes, region: Int) -> Int {
  if is_due(state, region) { 0 } else { ghosts_in(state, region) }
}

// Whether it knows what's in the planes. It may have some blocks left to rank again, but only while
// it has no room to choose a region.
pub spec fn Cleaner.follows(self, state: Planes, unranked: WorkList) -> Bool {
  (every region: u32 {
    @being_cleaned.has(region) == (region < 2 * @block_count and is_due(state, region))
  })
    and (every region, ghosts in @ranking.ghosts {
      unranked.has(region / 2) or ghosts == backlog(state, region)
    })
    and every number: u32 {
      if unranked.has(number) { number < @block_count and not @has_room() }
    }
}

// The same after a tick, in which some regions may have finished.
pub spec fn Cleaner.is_a_tick_behind(self, state: Planes, unranked: WorkList) -> Bool {
  (every region in @being_cleaned { region < 2 * @block_count })
    and (every region in 0..2 * @block_count {
      @being_cleaned.has(region) or not is_due(state, region)
    })
    and (every region, ghosts in @ranking.ghosts {
      has_finished = @being_cleaned.has(u32(region)) and not is_due(state, region)
      has_finished or unranked.has(region / 2) or ghosts == backlog(state, region)
    })
    and every number: u32 {
      if unranked.has(number) { number < @block_count }
    }
}

pub spec fn Cleaner.last_turn(self, region: Int) -> Int {
  @ranking.turns.get(region) else ranking.no_turn
}

// Whether just some regions have had a turn since it was `earlier`, and that turn was `now`.
pub spec fn Cleaner.has_given_turns(
  self,
  chosen: SpecSet<Int>,
  now: Int,
  earlier: Cleaner,
) -> Bool {
  every region in 0..2 * @block_count {
    @last_turn(region) == if chosen.has(region) { now } else { earlier.last_turn(region) }
  }
}

// How many ghosts a region may keep just now.
pub spec fn Cleaner.tolerance(self) -> Int {
  if @ticks_until_quiet > 0 { @policy.play_tolerance } else { @policy.lasting_tolerance() }
}

pub spec fn Cleaning.lasting_tolerance(self) -> Int { min(@play_tolerance, @quiet_tolerance) }

internal fn Cleaner.new(policy: Cleaning, sheet: Sheet, unranked: WorkList) -> Cleaner {
  proved require unranked.is_empty()
  proved require every region in 0..2 * sheet.block_count {
    ghosts_in(sheet.planes, region) == 0 and not is_due(sheet.planes, region)
  }

  claim result.policy == policy and result.block_count == sheet.block_count
  claim result.follows(sheet.planes, unranked)

  Cleaner { policy, block_count: sheet.block_count, ranking: Ranking.new(sheet.block_count) }
}

inline fn Cleaner.has_room(self) -> Bool { @being_cleaned.size < @policy.regions_at_once }

inline fn Cleaner.rank(edit self, state: Planes, number: u32) {
  require number < @block_count, number < state.stride
  claim every region, ghosts in @ranking.ghosts {
    ghosts
      == if region / 2 == number { backlog(state, region) } else { (old @ranking.ghosts)[region] }
  }

  var ghosts = regions.count_ghosts(state, number)
  if regions.has_due_pixels(state, region_in(number, 0)) { ghosts[0] = 0 }
  if regions.has_due_pixels(state, region_in(number, 1)) { ghosts[1] = 0 }
  @ranking.set(number, ghosts)
}

// Whether nothing but the play tolerance has changed: not the turns, the wait for quiet or the
// regions that are being cleaned.
pub spec fn Cleaner.has_taken(self, tolerance: Tolerance, earlier: Cleaner) -> Bool {
  identical(self, Cleaner {
    ..earlier,
    policy: Cleaning { ..earlier.policy, play_tolerance: tolerance },
  })
}

// The ranking is by ghosts and turns alone, so it holds for any tolerance.
pub fn Cleaner.set_play_tolerance(edit self, tolerance: Tolerance) {
  @policy.play_tolerance = tolerance
}

pub fn Cleaner.note_shade_change(edit self) { @ticks_until_quiet = @policy.quiet_ticks }

pub fn Cleaner.pass_time(edit self, ticks: Size) {
  @ticks_until_quiet = max(@ticks_until_quiet - ticks, 0)
}

// How long it will be until another region needs cleaning, if nothing is drawn. None means never.
pub fn Cleaner.ticks_until_needed(self) -> Size? {
  ghosts = @ranking.worst().ghosts
  if ghosts > @policy.play_tolerance { return 0 }
  if ghosts > @policy.quiet_tolerance { @ticks_until_quiet } else { none }
}

// Whether it would choose a region now.
pub inline fn Cleaner.is_ready(self) -> Bool { @has_room() and @ticks_until_needed() == 0 }

// Whether each of some regions needs cleaning, and has more ghosts than any that's passed over, or
// as many and an earlier last turn, or the same turn too and an earlier place in reading order.
spec fn Cleaner.are_the_worst(self, chosen: SpecSet<Int>, state: Planes) -> Bool {
  every region: Int {
    ghosts = backlog(state, region)
    if chosen.has(region) {
      0 <= region < 2 * @block_count
        and ghosts > @tolerance()
        and every other in 0..2 * @block_count {
          (turn, other_turn) = (@last_turn(region), @last_turn(other))
          wins_a_tie = turn < other_turn or (turn == other_turn and region < other)
          chosen.has(other)
            or ghosts > backlog(state, other)
            or (ghosts == backlog(state, other) and wins_a_tie)
        }
    }
  }
}

// Whether they're also as many as need it, or else as many as there's room for.
pub spec fn Cleaner.should_choose(self, chosen: SpecSet<Int>, state: Planes) -> Bool {
  room = @policy.regions_at_once - @being_cleaned.size
  is_enough = every region in 0..2 * @block_count {
    chosen.has(region) or backlog(state, region) <= @tolerance()
  }

  @are_the_worst(chosen, state) and chosen.size() <= room and (is_enough or chosen.size() == room)
}

// Starts cleaning as many regions as need it, while there's room.
internal inline fn Cleaner.start_regions(
  edit self,
  now: Turn,
  edit sheet: Sheet,
  unranked: WorkList,
) {
  require sheet.block_count == @block_count
  proved require @follows(sheet.planes, unranked)
  claim @follows(sheet.planes, unranked) and not @is_ready()
  claim (old self).should_choose(@just_chosen, old sheet.planes)
  claim @has_given_turns(@just_chosen, now, old self)
  claim sheet.has_made_due(@just_chosen, old sheet)
  claim if (old self).is_ready() {
    progress.has_less_left(sheet, old sheet)
  } else {
    identical(sheet, old sheet)
  }

  @just_chosen = proof_only(SpecSet<Int>())
  for count in @being_cleaned.size..@policy.regions_at_once {
    invariant @being_cleaned.size == count
    invariant progress.has_less_left(sheet, old sheet)
      or (identical(sheet, old sheet) and @is_ready() == (old self).is_ready())

    // The ranking keeps up with each choice, so its worst region is the next in the old order.
    invariant @follows(sheet.planes, unranked)
    invariant (old self).are_the_worst(@just_chosen, old sheet.planes)
    invariant @has_given_turns(@just_chosen, now, old self)
    invariant sheet.has_made_due(@just_chosen, old sheet)
    invariant @being_cleaned.size == old @being_cleaned.size + @just_chosen.size()
    invariant every region in 0..2 * @block_count {
      backlog(sheet.planes, region)
        == if @just_chosen.has(region) { 0 } else { backlog(old sheet.planes, region) }
    }

    if not @is_ready() { break }
    region = @ranking.worst().region
    @start(region, now, edit sheet, unranked)
    @just_chosen = proof_only(@just_chosen.with_key(Int(region)))
  }
}

simd fn Cleaner.start(edit self, region: u32, now: Turn, edit sheet: Sheet, unranked: WorkList) {
  require sheet.block_count == @block_count, region / 2 < @block_count
  proved require @follows(sheet.planes, unranked), @has_room(), backlog(sheet.planes, region) > 0
  claim @follows(sheet.planes, unranked) and @being_cleaned.size == old @being_cleaned.size + 1
  claim @has_given_turns(SpecSet<Int>().with_key(Int(region)), now, old self)
  claim sheet.has_made_due(SpecSet<Int>().with_key(Int(region)), old sheet)
  claim every other in 0..2 * @block_count {
    backlog(sheet.planes, other)
      == if other == region { 0 } else { backlog(old sheet.planes, other) }
  }

  claim progress.has_less_left(sheet, old sheet)

  simd512.enable()
  sheet.make_due(region)
  proof progress.by_choosing(sheet, old sheet, SpecSet<Int>().with_key(Int(region)), region)
  @being_cleaned.push(region)
  @ranking.give_turn(region, now)
}

// Takes in what a tick did, and returns how many regions' cleaning it finished.
internal simd fn Cleaner.catch_up(edit self, state: Planes, edit unranked: WorkList) -> Size {
  require @block_count <= state.stride, unranked.block_count == @block_count
  proved require @is_a_tick_behind(state, unranked)
  claim @follows(state, unranked) and result == old @being_cleaned.size - @being_cleaned.size

  simd512.enable()
  finished = @end_finished(state, edit unranked)
  if not @has_room() { return finished }

  for left in reverse 0..@block_count {
    invariant unranked.size() <= left
    invariant every other: u32 {
      if unranked.has(other) { other < @block_count }
    }

    invariant every region, ghosts in @ranking.ghosts {
      unranked.has(region / 2) or ghosts == backlog(state, region)
    }

    number = unranked.pop() else break
    @rank(state, number)
  }

  finished
}

inline fn Cleaner.end_finished(edit self, state: Planes, edit unranked: WorkList) -> Size {
  require @block_count <= state.stride, unranked.block_count == @block_count
  proved require @is_a_tick_behind(state, unranked)
  claim @is_a_tick_behind(state, unranked)
    and result == old @being_cleaned.size - @being_cleaned.size
  claim every region in @being_cleaned { is_due(state, region) }

  count = @being_cleaned.size
  for at in reverse 0..count {
    invariant at <= @being_cleaned.size <= count and @is_a_tick_behind(state, unranked)

    // Going backward, the region that's swapped in has been looked at already.
    invariant every later in at..@being_cleaned.size { is_due(state, @being_cleaned[later]) }

    region = @being_cleaned[at]
    if regions.has_due_pixels(state, region) { continue }

    // It may have new ghosts already, on pixels that finished before the others.
    unranked.add(region / 2)
    _ = @being_cleaned.swap_remove(at)
  }

  count - @being_cleaned.size
}
