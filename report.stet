// How many of a game's updates have shown on the panel, and how late.
import ./pixel { Shade }
import ./totals { increase }

// An update only waits for the rest of one sequence and for a part of the next, which with any ink
// is less than this many ticks.
pub const max_delay = 255

pub type Delay = Int where 1 <= it <= max_delay
pub type Percent = Int where 1 <= it <= 100

// What has become of some updates.
pub type Updates {
  pub readonly count: Int = 0,
  pub readonly shown: Int = 0,
  pub readonly missed: Int = 0,
  pub readonly pending: Int = 0,
  // No update has a delay of 0, so the first stays 0.
  by_delay: [Int; max_delay + 1] = [0; max_delay + 1],
}

Updates is Equal

// How many were shown with just this delay.
pub fn Updates.shown_with(self, delay: Int) -> Int {
  if 1 <= delay <= max_delay { @by_delay[delay] } else { 0 }
}

// None means that none was shown.
pub fn Updates.longest_delay(self) -> Int? { @by_delay.find_last_where(count => count > 0) }

// The least delay within which at least a share of the shown and the missed together was shown.
// None means that too few were shown, or that none is shown or missed yet.
pub fn Updates.delay_for(self, percent: Percent) -> Int? {
  decided = i128(@shown) + @missed
  if decided == 0 { return none }

  var within: i128 = 0
  for delay in 1..max_delay + 1 {
    within += @by_delay[delay]
    if 100 * within >= percent * decided { return delay }
  }

  none
}

inline fn Updates.begin(edit self, amount: Int) {
  increase(edit @count, amount)
  increase(edit @pending, amount)
}

inline fn Updates.miss(edit self, amount: Int) {
  increase(edit @missed, amount)
  increase(edit @pending, -amount)
}

inline fn Updates.show(edit self, amount: Int, delay: Delay) {
  increase(edit @shown, amount)
  increase(edit @by_delay[delay], amount)
  increase(edit @pending, -amount)
}

fn Updates.add(edit self, other: Updates) {
  increase(edit @count, other.count)
  increase(edit @shown, other.shown)
  increase(edit @missed, other.missed)
  increase(edit @pending, other.pending)
  for delay in 1..max_delay + 1 { increase(edit @by_delay[delay], other.by_delay[delay]) }
}

pub type Report { by_shade: [Updates; 4] }

Report is Equal

pub fn Report.empty() -> Report { Report { by_shade: [Updates {}; 4] } }

// The updates that asked for one shade.
pub fn Report.of(self, shade: Shade) -> Updates { @by_shade[Int(shade)] }

// The updates to all four shades together.
pub fn Report.all(self) -> Updates {
  var together = Updates {}
  for updates in @by_shade { together.add(updates) }
  together
}

// An amount for each shade, from black to white.
pub type ByShade = [Int; 4]

// Counts new updates, as pending.
internal inline fn Report.begin(edit self, amounts: ByShade) {
  for shade in 0..4 { @by_shade[shade].begin(amounts[shade]) }
}

// These two decide updates that were pending.
internal inline fn Report.miss(edit self, amounts: ByShade) {
  for shade in 0..4 { @by_shade[shade].miss(amounts[shade]) }
}

internal inline fn Report.show(edit self, amounts: ByShade, delay: Delay) {
  for shade in 0..4 { @by_shade[shade].show(amounts[shade], delay) }
}
