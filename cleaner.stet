// Decides which regions are cleaned, and when.
import ./pixel
import ./ranking { Ranking }
import ./tile { side }

pub const max_region_ghosts = side * side * pixel.max_ghosts

// How many ghosts a region may keep. At max_region_ghosts, it's never cleaned.
pub type Tolerance = Int where 0 <= it <= max_region_ghosts
pub type RegionCount = Int where it >= 1

pub data Cleaning {
  // A region with more ghosts than this is cleaned even while the game is drawing.
  play_tolerance: Tolerance = 768,
  // One with more than this is cleaned once the panel is quiet.
  quiet_tolerance: Tolerance = 0,
  // The panel is quiet once no pixel has set off for a new shade in this many ticks.
  quiet_ticks: Size = 100,
  // How many regions may be being cleaned at a time.
  regions_at_once: RegionCount = 4,
}

type Status { ghosts: u16 = 0, is_being_cleaned: Bool = false }

pub type Cleaner {
  policy: Cleaning,
  regions: List<Status>,
  // A region that's being cleaned is ranked as if it had no ghosts, so that it isn't chosen again.
  ranking: Ranking,
  being_cleaned: Size = 0,
  ticks_until_quiet: Size = 0,
}

pub fn Cleaner.new(policy: Cleaning, region_count: Size) -> Cleaner {
  Cleaner {
    policy,
    regions: List.filled(region_count, Status {}),
    ranking: Ranking.new(u32(region_count)),
  }
}

pub fn Cleaner.ghosts_in(self, region: u32) -> Int { @regions[region].ghosts }

pub fn Cleaner.is_cleaning(self, region: u32) -> Bool { @regions[region].is_being_cleaned }

pub inline fn Cleaner.add_ghosts(edit self, region: u32, change: Int) {
  if change == 0 { return }
  edit status = @regions[region]
  status.ghosts = u16(status.ghosts + change)
  if not status.is_being_cleaned { @ranking.set(region, status.ghosts) }
}

pub fn Cleaner.note_shade_change(edit self) { @ticks_until_quiet = @policy.quiet_ticks }

pub fn Cleaner.pass_time(edit self, ticks: Size) {
  @ticks_until_quiet = max(@ticks_until_quiet - ticks, 0)
}

// How long it will be until another region needs cleaning, if nothing is drawn. None means never.
pub fn Cleaner.ticks_until_needed(self) -> Size? {
  ghosts = @ranking.worst().ghosts
  if ghosts > @policy.play_tolerance { return 0 }
  if ghosts > @policy.quiet_tolerance { @ticks_until_quiet } else { none }
}

// Returns a region to start cleaning now, if one needs it and there's room.
pub fn Cleaner.start_next(edit self) -> u32? {
  if @being_cleaned >= @policy.regions_at_once or @ticks_until_needed() != 0 { return none }
  region = @ranking.worst().region
  @regions[region].is_being_cleaned = true
  @ranking.set(region, 0)
  @being_cleaned += 1
  region
}

// The region may have new ghosts already, on pixels that finished before the others.
pub fn Cleaner.finish(edit self, region: u32) {
  @regions[region].is_being_cleaned = false
  @ranking.set(region, @regions[region].ghosts)
  @being_cleaned -= 1
}
