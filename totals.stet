// What a panel has done since it was made.
import ./pixel { Pixel }

pub data Totals {
  ticks: Int = 0,
  // Ticks in which some pixel was in a sequence, so that the high-voltage supply was on.
  awake_ticks: Int = 0,
  // How often the supply was switched on.
  wakeups: Int = 0,
  // One for each region that wasn't settled, in each tick.
  region_steps: Int = 0,
  // One for each pixel that had a voltage, in each tick of a quick or of a cleaning sequence.
  drawing_pulses: Int = 0,
  cleaning_pulses: Int = 0,
  // How often a pixel set off for a new shade.
  shade_changes: Int = 0,
  // How often a pixel's request was replaced by another before it had been started.
  merged_requests: Int = 0,
  // Each quick sequence adds to one of these two: the second if its pixel can hold no more ghosts.
  ghosts_made: Int = 0,
  excess_ghosts: Int = 0,
  ghosts_wiped: Int = 0,
  regions_cleaned: Int = 0,
}

// How many ghosts are on the panel.
pub fn Totals.ghosts(self) -> Int { @ghosts_made - @ghosts_wiped }

// Every total grows through here, so that a claim can allow this one overflow and no other panic.
pub inline fn increase(edit total: Int, amount: Int) { total += amount }

// The totals that add up what happens to each pixel.
pub type Count =
  | pulses
  | cleaning_pulses
  | shade_changes
  | quick_sequences
  | ghosts_made
  | ghosts_wiped

pub spec fn Count.of(self, totals: Totals) -> Int {
  match self {
    :pulses => totals.drawing_pulses + totals.cleaning_pulses
    :cleaning_pulses => totals.cleaning_pulses
    :shade_changes => totals.shade_changes
    :quick_sequences => totals.ghosts_made + totals.excess_ghosts
    :ghosts_made => totals.ghosts_made
    :ghosts_wiped => totals.ghosts_wiped
  }
}

// What a pixel adds to a total, going by how it was before a tick and after it.
pub spec fn Count.between(self, was: Pixel, now: Pixel) -> Int {
  pulses = (now.imbalance - was.imbalance).abs()
  match self {
    :pulses => pulses
    :cleaning_pulses => if now.phase is :flashing_black | :flashing_white | :landing {
      pulses
    } else {
      0
    }
    :shade_changes => Int(now.goal != was.goal)
    :quick_sequences => Int(was.phase == :idle and now.phase is :lightening | :darkening)
    :ghosts_made => max(now.ghosts - was.ghosts, 0)
    :ghosts_wiped => max(was.ghosts - now.ghosts, 0)
  }
}
