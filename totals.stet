// What a panel has done since it was made.

pub data Totals {
  ticks: Int = 0,
  // Ticks in which some pixel was in a sequence, so that the high-voltage supply was on.
  awake_ticks: Int = 0,
  // How often the supply was switched on.
  wakeups: Int = 0,
  // One for each region that wasn't settled, in each tick.
  region_steps: Int = 0,
  // One for each pixel that had a voltage, in each tick of a quick or of a cleaning sequence.
  drawing_pulses: Int = 0,
  cleaning_pulses: Int = 0,
  // How often a pixel set off for a new shade.
  shade_changes: Int = 0,
  // How often a pixel's request was replaced by another before it had been started.
  merged_requests: Int = 0,
  ghosts_made: Int = 0,
  ghosts_wiped: Int = 0,
  regions_cleaned: Int = 0,
}

// How many ghosts are on the panel.
pub fn Totals.ghosts(self) -> Int { @ghosts_made - @ghosts_wiped }
