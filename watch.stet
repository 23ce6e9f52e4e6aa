// Follows the updates of one block's measured pixels.
import ./report { ByShade, Report }
import ./sliced { equal, holding, nudge, number_at, repeated, select }
import ./tile { Column, Row, Tile }

// How many ticks each pixel's pending update has had, or 0 if it has none. That takes eight bits,
// and sliced.stet works on four at a time.
data Ages { low: [Tile; 4], high: [Tile; 4] }

inline fn Ages.age_of(self, x: Column, y: Row) -> Int {
  number_at(@low, x, y) + 16 * number_at(@high, x, y)
}

// The pixels that have just this age.
inline fn Ages.at(self, age: Int) -> Tile {
  require 0 <= age < 256

  holding(@low, age % 16).among(holding(@high, age / 16))
}

inline fn Ages.pending(self) -> Tile { Tile.full().minus(@at(0)) }

inline fn Ages.clear(edit self, pixels: Tile) {
  @low = select(pixels, repeated<4>(0), @low)
  @high = select(pixels, repeated<4>(0), @high)
}

inline fn Ages.add_one(edit self, pixels: Tile) {
  nudge(edit @high, pixels.among(holding(@low, 15)), Tile.full())
  nudge(edit @low, pixels, Tile.full())
}

pub type Watch {
  measured: Tile,
  // The shades that were wanted as the last tick began, which are those of the pending updates.
  seen: [Tile; 2],
  ages: Ages,
}

pub inline fn Watch.new(measured: Tile, wanted: [Tile; 2]) -> Watch {
  Watch { measured, seen: wanted, ages: Ages { low: repeated<4>(0), high: repeated<4>(0) } }
}

// The pixels that have an update if a tick begins with these shades wanted.
inline fn Watch.updated(self, wanted: [Tile; 2]) -> Tile { @measured.minus(equal(wanted, @seen)) }

// Whether such a tick has an update to count, or one to wait for.
pub inline fn Watch.has_work(self, wanted: [Tile; 2]) -> Bool {
  not @updated(wanted).plus(@ages.pending()).is_empty()
}

// Takes in a tick, given the shades that it wanted and the pixels that it left showing them.
// Returns whether any update is still pending.
internal inline fn Watch.tick(
  edit self,
  wanted: [Tile; 2],
  showing: Tile,
  edit report: Report,
) -> Bool {
  updated = @updated(wanted)
  pending = @ages.pending().plus(updated)
  if not updated.is_empty() { @begin(updated, wanted, edit report) }
  @ages.add_one(pending)

  // A block seldom shows updates of more than a few ages at once.
  var left = pending.among(showing)
  while not left.is_empty() {
    (x, y) = left.first()
    delay = @ages.age_of(x, y)
    alike = left.among(@ages.at(delay))
    report.show(count_by_shade(alike, @seen), delay)
    left = left.minus(alike)
  }

  @ages.clear(showing)
  not pending.minus(showing).is_empty()
}

// Counts some pixels' new updates, and those that were pending there as missed.
inline fn Watch.begin(edit self, updated: Tile, wanted: [Tile; 2], edit report: Report) {
  report.miss(count_by_shade(updated.among(@ages.pending()), @seen))
  report.begin(count_by_shade(updated, wanted))
  @seen = wanted
  @ages.clear(updated)
}

inline fn count_by_shade(pixels: Tile, shades: [Tile; 2]) -> ByShade {
  [
    pixels.among(holding(shades, 0)).count(),
    pixels.among(holding(shades, 1)).count(),
    pixels.among(holding(shades, 2)).count(),
    pixels.among(holding(shades, 3)).count(),
  ]
}
