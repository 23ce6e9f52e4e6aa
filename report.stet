// How many of a game's updates have shown on the panel, and how late.
import ./pixel { Shade }
import ./totals { increase }

// An update only waits for the rest of one sequence and for a part of the next, which with any ink
// is less than this many ticks.
pub const max_delay = 255

pub type Delay = Int where 1 <= it <= max_delay
pub type Percent = Int where 1 <= it <= 100

// What has become of some updates.
pub type Updates {
  pub readonly count: Int = 0,
  pub readonly shown: Int = 0,
  pub readonly missed: Int = 0,
  pub readonly pending: Int = 0,
  // No update has a delay of 0, so the first stays 0.
  by_delay: [Int; max_delay + 1] = [0; max_delay + 1],
}
  // Every update is counted once.
  claim @count == @shown + @missed + @pending
  claim @shown == @by_delay.sum() and @by_delay[0] == 0
  claim every amount in @by_delay { amount >= 0 }

Updates is Equal

// How many were shown with just this delay.
pub fn Updates.shown_with(self, delay: Int) -> Int {
  claim result == (@by_delay.get(delay) else 0)

  if 1 <= delay <= max_delay { @by_delay[delay] } else { 0 }
}

// None means that none was shown.
pub fn Updates.longest_delay(self) -> Int? {
  claim never panics
  claim if result is some(longest) { @shown_with(longest) > 0 }
  claim every delay: Int {
    @shown_with(delay) == 0 or (result is some(longest) and delay <= longest)
  }

  @by_delay.find_last_where(amount => amount > 0)
}

// Whether at least a share of the shown and the missed was shown within a delay.
spec fn Updates.reaches(self, percent: Int, delay: Int) -> Bool {
  @shown + @missed != 0 and 100 * @by_delay[..delay + 1].sum() >= percent * (@shown + @missed)
}

// The least delay within which at least a share of the shown and the missed together was shown.
// None means that too few were shown, or that none is shown or missed yet.
pub fn Updates.delay_for(self, percent: Percent) -> Int? {
  claim never panics
  claim if result is some(least) { 1 <= least <= max_delay and @reaches(percent, least) }
  claim every delay in 1..(result else max_delay + 1) { not @reaches(percent, delay) }

  decided = i128(@shown) + @missed
  if decided == 0 { return none }

  var within: i128 = 0
  for delay in 1..max_delay + 1 {
    within += @by_delay[delay]
    if 100 * within >= percent * decided { return delay }
  }

  none
}

inline fn Updates.begin(edit self, amount: Size) {
  increase(edit @count, amount)
  increase(edit @pending, amount)
}

inline fn Updates.miss(edit self, amount: Size) {
  increase(edit @missed, amount)
  increase(edit @pending, -amount)
}

inline fn Updates.show(edit self, amount: Size, delay: Delay) {
  increase(edit @shown, amount)
  increase(edit @by_delay[delay], amount)
  increase(edit @pending, -amount)
}

fn Updates.add(edit self, other: Updates) {
  claim every kind: Kind { kind.of(self) == kind.of(old self) + kind.of(other) }

  increase(edit @count, other.count)
  increase(edit @shown, other.shown)
  increase(edit @missed, other.missed)
  increase(edit @pending, other.pending)
  for delay in 1..max_delay + 1 { increase(edit @by_delay[delay], other.by_delay[delay]) }
}

// Claims name each of a report's numbers by an Entry.
pub type Kind = count | shown | missed | pending | shown_with(Delay)
pub data Entry { shade: Shade, kind: Kind }

pub spec fn Kind.of(self, updates: Updates) -> Int {
  match self {
    :count => updates.count
    :shown => updates.shown
    :missed => updates.missed
    :pending => updates.pending
    :shown_with(delay) => updates.by_delay[delay]
  }
}

// What one update to a shade adds to it as it's made, missed or shown.
pub spec fn Entry.gain_by_update(self, shade: Int) -> Int {
  Int(Int(@shade) == shade and @kind is :count | :pending)
}

pub spec fn Entry.gain_by_missing(self, shade: Int) -> Int {
  if Int(@shade) == shade { Int(@kind == :missed) - Int(@kind == :pending) } else { 0 }
}

pub spec fn Entry.gain_by_showing(self, shade: Int, delay: Int) -> Int {
  has_the_delay = @kind is :shown_with(its) and its == delay
  if Int(@shade) == shade {
    Int(@kind == :shown or has_the_delay) - Int(@kind == :pending)
  } else {
    0
  }
}

pub type Report { by_shade: [Updates; 4] }

Report is Equal

internal spec fn Report.at(self, entry: Entry) -> Int {
  opaque
  entry.kind.of(@by_shade[Int(entry.shade)])
}

internal spec fn Report.has_none_pending(self) -> Bool {
  every shade: Shade { @at(Entry { shade, kind: :pending }) == 0 }
}

pub fn Report.empty() -> Report {
  claim every entry: Entry { result.at(entry) == 0 }

  Report { by_shade: [Updates {}; 4] }
}

// The updates that asked for one shade.
pub fn Report.of(self, shade: Shade) -> Updates {
  claim every kind: Kind { kind.of(result) == @at(Entry { shade, kind }) }

  @by_shade[Int(shade)]
}

// The updates to all four shades together.
pub fn Report.all(self) -> Updates {
  claim never panics except [increase]
  claim every kind: Kind {
    kind.of(result) == Shade.all.sum(shade => @at(Entry { shade, kind }))
  }

  var together = Updates {}
  for updates in @by_shade { together.add(updates) }
  together
}

// An amount for each shade, from black to white.
pub type ByShade = [Size; 4]

// Counts new updates, as pending.
internal inline fn Report.begin(edit self, amounts: ByShade) {
  claim every entry: Entry {
    shade = Int(entry.shade)
    @at(entry) == (old self).at(entry) + amounts[shade] * entry.gain_by_update(shade)
  }

  for shade in 0..4 { @by_shade[shade].begin(amounts[shade]) }
}

// These two decide updates that were pending.
internal inline fn Report.miss(edit self, amounts: ByShade) {
  claim every entry: Entry {
    shade = Int(entry.shade)
    @at(entry) == (old self).at(entry) + amounts[shade] * entry.gain_by_missing(shade)
  }

  for shade in 0..4 { @by_shade[shade].miss(amounts[shade]) }
}

internal inline fn Report.show(edit self, amounts: ByShade, delay: Delay) {
  claim every entry: Entry {
    shade = Int(entry.shade)
    @at(entry) == (old self).at(entry) + amounts[shade] * entry.gain_by_showing(shade, delay)
  }

  for shade in 0..4 { @by_shade[shade].show(amounts[shade], delay) }
}
