// Laws about the life of one pixel. This file is only here for its proofs.
import ./pixel { ImbalanceLimit, Ink, Pixel, Shade, is_showing, is_sound, work_left }
import ./totals { Count }

// Everything that a panel can do to a pixel.
pub type Event = draw(Shade) | choose_for_cleaning | set_limit(ImbalanceLimit) | tick

// Whatever happens to a new pixel, its imbalance is within the limit that's then in force. Returns
// the pixel, and the ink with that limit.
pub fn after_events(rated: Ink, events: [Event]) -> (Pixel, Ink) {
  require rated.is_usable()
  claim result.0.imbalance.abs() <= result.1.imbalance_limit <= rated.imbalance_limit
  claim is_sound(result.0, result.1) and result.1.ticks_per_shade == rated.ticks_per_shade

  // One with no ghosts stands in the way of no limit.
  claim if result.0.ghosts == 0 { result.0.least_limit(result.1) == rated.span() }

  var now = Pixel.blank(rated), ink = rated
  for event in events {
    invariant is_sound(now, ink) and ink == rated.with_limit(ink.imbalance_limit)
    invariant ink.imbalance_limit <= rated.imbalance_limit
    invariant now.ghosts > 0
      or (now.trapped_charge(ink) == 0 and now.phase is not :lightening | :darkening)

    match event {
      :draw(shade) => now.wanted = shade
      :choose_for_cleaning => now.is_due = true
      :set_limit(limit) => {
        if now.least_limit(ink) <= limit <= rated.imbalance_limit { ink.imbalance_limit = limit }
      }
      :tick => now = tick(now, ink)
    }
  }

  (now, ink)
}

// Once it's left alone, a pixel settles with its particles at the shade that was drawn last.
pub fn after_settling(rated: Ink, events: [Event], last_drawn: Shade) -> Pixel {
  require rated.is_usable()
  claim terminates
  claim never panics
  claim result.phase == :idle and result.position == Int(last_drawn) * rated.ticks_per_shade
  claim not result.is_due

  (start, ink) = after_events(rated, events)
  var now = Pixel { ..start, wanted: last_drawn }
  while not now.is_settled() {
    invariant is_sound(now, ink) and now.wanted == last_drawn
    decreases work_left(now, ink)

    now = tick(now, ink)
  }

  now
}

// Plays a pixel's sequence to its end, to see whether the ink stays at the wanted shade all along.
// That's just when a report takes the pixel to be showing it.
pub fn stays_on_its_shade(rated: Ink, events: [Event]) -> Bool {
  require rated.is_usable()
  claim terminates
  claim result == is_showing(after_events(rated, events).0, rated)

  (start, ink) = after_events(rated, events)
  if start.position != ink.position_of(start.wanted) { return false }

  var now = start
  while now.phase != :idle {
    invariant is_sound(now, ink) and now.wanted == start.wanted and now.position == start.position
    invariant is_showing(now, ink) == is_showing(start, ink)
    decreases work_left(now, ink)

    now = tick(now, ink)
    if now.position != start.position { return false }
  }

  true
}

// Lets a pixel finish its sequence and be cleaned, and returns the furthest that its imbalance
// goes, or the span if that's more. So any limit that's refused for its charge would be passed.
pub fn worst_until_cleaned(rated: Ink, events: [Event]) -> Int {
  require rated.is_usable()
  claim terminates
  claim result == after_events(rated, events).0.least_limit(rated)

  (start, ink) = after_events(rated, events)
  var now = Pixel { ..start, is_due: true }, worst = max(start.imbalance.abs(), ink.span())
  while now.is_due {
    invariant is_sound(now, ink) and (now.is_due or now.least_limit(ink) == ink.span())
    invariant worst >= max(now.imbalance.abs(), ink.span())
    invariant max(worst, now.least_limit(ink)) == start.least_limit(ink)
    decreases work_left(now, ink)

    now = tick(now, ink)
    worst = max(worst, now.imbalance.abs())
  }

  worst
}

// The limit only makes a difference to a pixel that's about to begin a sequence of its own.
pub proof fn limits_wait(ink: Ink, now: Pixel, limit: ImbalanceLimit) {
  require now.phase != :idle or now.is_due

  claim now.stepped(ink.with_limit(limit)) == now.stepped(ink)
}

// Nothing that's asked of a pixel during a sequence makes any difference to that sequence.
pub proof fn requests_wait(ink: Ink, running: Pixel, wanted: Shade, is_due: Bool) {
  require running.phase != :idle

  claim without_requests(Pixel { ..running, wanted, is_due }.stepped(ink))
    == without_requests(running.stepped(ink))
}

spec fn without_requests(now: Pixel) -> Pixel { Pixel { ..now, wanted: now.goal, is_due: false } }

fn tick(now: Pixel, ink: Ink) -> Pixel {
  proved require is_sound(now, ink)
  claim is_sound(result, ink) and result.wanted == now.wanted
  claim now.is_settled() or 0 <= work_left(result, ink) < work_left(now, ink)

  // A sequence keeps its goal, and only ends at rest, with the particles there.
  claim now.phase == :idle or result.goal == now.goal
  claim if result.phase == :idle {
    result.position == ink.position_of(result.goal) and result.imbalance == now.imbalance
  }

  // A pixel that's due for cleaning stays so until it has no ghosts and no trapped charge.
  claim if now.is_due and not result.is_due {
    result.ghosts == 0 and result.trapped_charge(ink) == 0
  }

  // Every sequence that doesn't clean is counted as quick, in the tick that it starts. It makes a
  // ghost, or else its pixel has 15, and it's left over for `excess_ghosts`.
  spec starts_quick = now.phase == :idle
    and not now.is_settled()
    and result.phase is not :flashing_black | :flashing_white | :landing
  claim Count.quick_sequences.between(now, result) == Int(starts_quick)
  claim Count.ghosts_made.between(now, result) == Int(starts_quick and now.ghosts < 15)

  now.stepped(ink)
}
