// Follows the updates of one block's measured pixels.
part proofs/watch

import ./proofs/mark { Mark }
import ./proofs/sums { over, over_spots }
import ./report { ByShade, Entry, Report, max_delay }
import ./sliced { equal, holding, nudge, number_at, repeated, select }
import ./tile { Column, Row, Spot, Tile, spot_at, spot_count, value_at }

// How many ticks each pixel's pending update has had, or 0 if it has none. That takes eight bits,
// and sliced.stet works on four at a time.
data Ages { low: [Tile; 4], high: [Tile; 4] }

spec fn Ages.value(self, spot: Int) -> Int {
  opaque

  claim 0 <= result < 256

  value_at(@low, spot) + 16 * value_at(@high, spot)
}

inline fn Ages.age_of(self, x: Column, y: Row) -> Int {
  claim result == @value(spot_at(x, y))

  number_at(@low, x, y) + 16 * number_at(@high, x, y)
}

// The pixels that have just this age.
inline fn Ages.at(self, age: Int) -> Tile {
  require 0 <= age < 256
  claim every spot: Spot { result.holds(spot) == (@value(spot) == age) }

  holding(@low, age % 16).among(holding(@high, age / 16))
}

inline fn Ages.pending(self) -> Tile { Tile.full().minus(@at(0)) }

inline fn Ages.clear(edit self, pixels: Tile) {
  claim every spot: Spot {
    @value(spot) == if pixels.holds(spot) { 0 } else { (old self).value(spot) }
  }

  @low = select(pixels, repeated<4>(0), @low)
  @high = select(pixels, repeated<4>(0), @high)
}

inline fn Ages.add_one(edit self, pixels: Tile) {
  proved require every spot: Spot { @value(spot) < max_delay or not pixels.holds(spot) }
  claim every spot: Spot {
    @value(spot) == (old self).value(spot) + Int(pixels.holds(spot))
  }

  nudge(edit @high, pixels.among(holding(@low, 15)), Tile.full())
  nudge(edit @low, pixels, Tile.full())
}

pub type Watch {
  measured: Tile,
  // The shades that were wanted as the last tick began, which are those of the pending updates.
  seen: [Tile; 2],
  ages: Ages,
}

pub spec fn Watch.mark(self, spot: Int) -> Mark {
  opaque

  claim 0 <= result.shade < 4 and result.age >= 0

  Mark { is_measured: @measured.holds(spot), shade: value_at(@seen, spot), age: @ages.value(spot) }
}

pub inline fn Watch.new(measured: Tile, wanted: [Tile; 2]) -> Watch {
  claim every spot: Spot {
    result.mark(spot) == Mark { is_measured: measured.holds(spot), shade: value_at(wanted, spot) }
  }

  Watch { measured, seen: wanted, ages: Ages { low: repeated<4>(0), high: repeated<4>(0) } }
}

// The pixels that have an update if a tick begins with these shades wanted.
inline fn Watch.updated(self, wanted: [Tile; 2]) -> Tile { @measured.minus(equal(wanted, @seen)) }

// Whether such a tick has an update to count, or one to wait for.
pub inline fn Watch.has_work(self, wanted: [Tile; 2]) -> Bool {
  claim result == any spot: Spot { @mark(spot).has_work(value_at(wanted, spot)) }

  not @updated(wanted).plus(@ages.pending()).is_empty()
}

// Takes in a tick, given the shades that it wanted and the pixels that it left showing them.
// Returns whether any update is still pending.
internal inline fn Watch.tick(
  edit self,
  wanted: [Tile; 2],
  showing: Tile,
  edit report: Report,
) -> Bool {
  proved require every spot: Spot { @mark(spot).aged(value_at(wanted, spot)).age <= max_delay }
  claim every spot: Spot {
    @mark(spot) == (old self).mark(spot).ticked(value_at(wanted, spot), showing.holds(spot))
  }

  claim result == any spot: Spot { @mark(spot).age > 0 }
  claim every entry: Entry {
    report.at(entry)
      == (old report).at(entry) + over_spots(
        spot => (old self).mark(spot).adds_to(entry, value_at(wanted, spot), showing.holds(spot))
      )
  }

  (updated, was_pending) = (@updated(wanted), @ages.pending())
  if not updated.is_empty() {
    count_updates(updated, wanted, edit report)
    count_missed(updated.among(was_pending), @seen, edit report)
    @seen = select(updated, wanted, @seen)
    @ages.clear(updated)
  }

  pending = was_pending.plus(updated)
  @ages.add_one(pending)
  prove every spot: Spot {
    @mark(spot) == (old self).mark(spot).aged(value_at(wanted, spot))
  }

  shown = pending.among(showing)
  @count_shown(shown, edit report)
  prove every entry: Entry {
    report.at(entry)
      == (old report).at(entry) + over_spots(
        spot => (old self).mark(spot).adds_to(entry, value_at(wanted, spot), showing.holds(spot))
      )
  } by {
    sums.three_parts(
      spot => (old self).mark(spot).adds_to(entry, value_at(wanted, spot), showing.holds(spot)),
      updated,
      spot => entry.gain_by_update(value_at(wanted, spot)),
      updated.among(was_pending),
      spot => entry.gain_by_missing(value_at(old @seen, spot)),
      shown,
      spot => @gain_by_showing(entry, spot),
    )
  }

  @ages.clear(showing)
  not pending.minus(showing).is_empty()
}

inline fn count_updates(pixels: Tile, shades: [Tile; 2], edit report: Report) {
  claim every entry: Entry {
    report.at(entry)
      == (old report).at(entry) + over(pixels, spot => entry.gain_by_update(value_at(shades, spot)))
  } by {
    one_shade(
      pixels,
      shades,
      Int(entry.shade),
      entry.gain_by_update(Int(entry.shade)),
      spot => entry.gain_by_update(value_at(shades, spot)),
    )
  }

  report.begin(count_by_shade(pixels, shades))
}

inline fn count_missed(pixels: Tile, shades: [Tile; 2], edit report: Report) {
  claim every entry: Entry {
    report.at(entry)
      == (old report).at(entry)
        + over(pixels, spot => entry.gain_by_missing(value_at(shades, spot)))
  } by {
    one_shade(
      pixels,
      shades,
      Int(entry.shade),
      entry.gain_by_missing(Int(entry.shade)),
      spot => entry.gain_by_missing(value_at(shades, spot)),
    )
  }

  report.miss(count_by_shade(pixels, shades))
}

spec fn Watch.gain_by_showing(self, entry: Entry, spot: Int) -> Int {
  entry.gain_by_showing(value_at(@seen, spot), @ages.value(spot))
}

// Takes the pixels an age at a time, since a block seldom shows more than a few ages at once.
inline fn Watch.count_shown(self, pixels: Tile, edit report: Report) {
  proved require every spot: Spot { @ages.value(spot) > 0 or not pixels.holds(spot) }
  claim every entry: Entry {
    report.at(entry) == (old report).at(entry) + over(pixels, spot => @gain_by_showing(entry, spot))
  }

  var left = copy pixels
  while not left.is_empty() {
    invariant every spot: Spot { pixels.holds(spot) or not left.holds(spot) }
    invariant every entry: Entry {
      report.at(entry) + over(left, spot => @gain_by_showing(entry, spot))
        == (old report).at(entry) + over(pixels, spot => @gain_by_showing(entry, spot))
    }

    decreases left.count_between(0, spot_count)

    (x, y) = left.first()
    delay = @ages.age_of(x, y)
    alike = left.among(@ages.at(delay))
    rest = left.minus(alike)
    spec earlier = report
    report.show(count_by_shade(alike, @seen), delay)
    prove every entry: Entry {
      report.at(entry) + over(rest, spot => @gain_by_showing(entry, spot))
        == earlier.at(entry) + over(left, spot => @gain_by_showing(entry, spot))
    } by {
      one_shade(
        alike,
        @seen,
        Int(entry.shade),
        entry.gain_by_showing(Int(entry.shade), delay),
        spot => @gain_by_showing(entry, spot),
      )
      sums.two_parts(left, alike, rest, spot => @gain_by_showing(entry, spot))
    }

    proof tile.has_fewer(rest, left, spot_at(x, y))
    left = rest
  }
}

spec fn count_of_shade(pixels: Tile, shades: [Tile; 2], shade: Int) -> Int {
  opaque
  over(pixels, spot => Int(value_at(shades, spot) == shade))
}

inline fn count_by_shade(pixels: Tile, shades: [Tile; 2]) -> ByShade {
  claim every shade in 0..4 { result[shade] == count_of_shade(pixels, shades, shade) }

  [
    count_shade(pixels, shades, 0),
    count_shade(pixels, shades, 1),
    count_shade(pixels, shades, 2),
    count_shade(pixels, shades, 3),
  ]
}

inline fn count_shade(pixels: Tile, shades: [Tile; 2], shade: Int) -> Size {
  require 0 <= shade < 4
  claim result == count_of_shade(pixels, shades, shade)

  pixels.among(holding(shades, shade)).count()
}
