// The slow model's report, which shares no code with the package's. It has the same names, so that
// the demo can run on either.
import epaper { Shade }

pub data Updates {
  count: Int = 0,
  shown: Int = 0,
  missed: Int = 0,
  pending: Int = 0,
  // How many were shown with each delay.
  delays: Map<Int, Int> = Map(),
}

pub fn Updates.shown_with(self, delay: Int) -> Int { @delays.get(delay) else 0 }

pub fn Updates.longest_delay(self) -> Int? { @delays.keys().max() }

pub fn Updates.delay_for(self, percent: Int) -> Int? {
  needed = (percent * (@shown + @missed)).ceil_div(100)
  var found = 0
  for delay in @delays.keys().sorted() {
    found += @shown_with(delay)
    if found >= needed { return delay }
  }

  none
}

pub type Fate = shown(Int) | missed | pending

// How many updates to each shade have met each fate.
pub data Report { fates: Map<(Shade, Fate), Int> = Map() }

pub fn Report.of(self, shade: Shade) -> Updates { @updates_to([shade]) }

pub fn Report.all(self) -> Updates { @updates_to(Shade.all) }

fn Report.updates_to(self, shades: [Shade]) -> Updates {
  var updates = Updates {}
  for (shade, fate), amount in @fates {
    if not shades.has(shade) { continue }
    updates.count += amount
    match fate {
      :shown(delay) => {
        updates.shown += amount
        updates.delays.get_or_insert(delay, 0) += amount
      }
      :missed => updates.missed += amount
      :pending => updates.pending += amount
    }
  }

  updates
}
