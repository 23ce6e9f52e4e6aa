// Decides which regions are cleaned, and when.
import ./block
import ./pixel
import ./planes { Planes }
import ./ranking { Ranking }
import ./tile { BlockCount, side }

pub const max_region_ghosts = side * side * pixel.max_ghosts

// How many ghosts a region may keep. At max_region_ghosts, it's never cleaned.
pub type Tolerance = Int where 0 <= it <= max_region_ghosts
pub type RegionCount = Int where it >= 1

pub data Cleaning {
  // A region with more ghosts than this is cleaned even while the game is drawing.
  play_tolerance: Tolerance = 768,
  // One with more than this is cleaned once the panel is quiet.
  quiet_tolerance: Tolerance = 0,
  // The panel is quiet once no pixel has set off for a new shade in this many ticks.
  quiet_ticks: Size = 100,
  // How many regions may be being cleaned at a time.
  regions_at_once: RegionCount = 4,
}

pub type Cleaner {
  policy: Cleaning,
  // A region that's being cleaned is ranked as if it had no ghosts, so that it isn't chosen again.
  ranking: Ranking,
  being_cleaned: List<u32> = [],
  ticks_until_quiet: Size = 0,
}

pub fn Cleaner.new(policy: Cleaning, block_count: BlockCount) -> Cleaner {
  Cleaner { policy, ranking: Ranking.new(block_count) }
}

// While this is false no region can be chosen, so the ranking may be left out of date.
pub inline fn Cleaner.has_room(self) -> Bool { @being_cleaned.size < @policy.regions_at_once }

pub inline fn Cleaner.rank(edit self, state: Planes, number: u32) {
  var ghosts = block.ghosts_by_region(state, number)
  for half in 0..2 {
    if block.due(state, number).touches(half) { ghosts[half] = 0 }
  }

  @ranking.set(number, ghosts)
}

pub fn Cleaner.note_shade_change(edit self) { @ticks_until_quiet = @policy.quiet_ticks }

pub fn Cleaner.pass_time(edit self, ticks: Size) {
  @ticks_until_quiet = max(@ticks_until_quiet - ticks, 0)
}

// How long it will be until another region needs cleaning, if nothing is drawn. None means never.
pub fn Cleaner.ticks_until_needed(self) -> Size? {
  ghosts = @ranking.worst().ghosts
  if ghosts > @policy.play_tolerance { return 0 }
  if ghosts > @policy.quiet_tolerance { @ticks_until_quiet } else { none }
}

// Returns a region to start cleaning now, if one needs it and there's room. The caller has to make
// its pixels due, and rank its block again.
pub inline fn Cleaner.start_next(edit self) -> u32? {
  if not @has_room() or @ticks_until_needed() != 0 { return none }
  region = @ranking.worst().region
  @being_cleaned.push(region)
  region
}

// Ends the cleaning of each region for which `is_done` returns true.
pub inline fn Cleaner.finish(edit self, is_done: fn(u32) -> Bool) {
  @being_cleaned.retain(region => not is_done(region))
}
