// The rules of measuring, stated for one pixel. This file is only here for proofs: watch.stet is
// proved to do just this for each of a block's pixels.
import ../report { Entry }

// What's remembered of a pixel between ticks.
pub spec data Mark {
  is_measured: Bool,
  // The shade that was wanted as the last tick began, or when measuring started.
  shade: Int,
  // How many ticks its pending update has had, or 0 if it has none.
  age: Int = 0,
}

pub spec fn Mark.has_update(self, wanted: Int) -> Bool { @is_measured and wanted != @shade }

pub spec fn Mark.has_work(self, wanted: Int) -> Bool { @has_update(wanted) or @age > 0 }

// A tick begins: a new update replaces any that's pending, and whichever is left has one more tick.
pub spec fn Mark.aged(self, wanted: Int) -> Mark {
  if @has_update(wanted) { return Mark { ..self, shade: wanted, age: 1 } }
  if @age > 0 { Mark { ..self, age: @age + 1 } } else { self }
}

// A whole tick, given the shade that it wanted and whether it left the pixel showing that.
pub spec fn Mark.ticked(self, wanted: Int, is_showing: Bool) -> Mark {
  if is_showing { Mark { ..@aged(wanted), age: 0 } } else { @aged(wanted) }
}

// What that tick adds to one of a report's numbers.
pub spec fn Mark.adds_to(self, entry: Entry, wanted: Int, is_showing: Bool) -> Int {
  now = @aged(wanted)
  (if @has_update(wanted) { entry.gain_by_update(wanted) } else { 0 })
    + (if @has_update(wanted) and @age > 0 { entry.gain_by_missing(@shade) } else { 0 })
    + (if is_showing and now.age > 0 { entry.gain_by_showing(now.shade, now.age) } else { 0 })
}

pub spec fn Mark.is_pending(self, shade: Int) -> Bool { @age > 0 and @shade == shade }
