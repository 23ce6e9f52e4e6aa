// Laws about the life of one pixel. This file is only here for its proofs.
import ./pixel { Ink, Pixel, Shade, is_showing, is_sound, work_left }
import ./totals { Count }

// Everything that a panel can do to a pixel.
pub type Event = draw(Shade) | choose_for_cleaning | tick

// Whatever happens to a new pixel, its imbalance is within the limit.
pub fn after_events(ink: Ink, events: [Event]) -> Pixel {
  require ink.is_usable()
  claim result.imbalance.abs() <= ink.imbalance_limit
  claim is_sound(result, ink)

  var now = Pixel.blank(ink)
  for event in events {
    invariant is_sound(now, ink)

    match event {
      :draw(shade) => now.wanted = shade
      :choose_for_cleaning => now.is_due = true
      :tick => now = tick(now, ink)
    }
  }

  now
}

// Once it's left alone, a pixel settles with its particles at the shade that was drawn last.
pub fn after_settling(ink: Ink, events: [Event], last_drawn: Shade) -> Pixel {
  require ink.is_usable()
  claim terminates
  claim never panics
  claim result.phase == :idle and result.position == Int(last_drawn) * ink.ticks_per_shade
  claim not result.is_due

  var now = Pixel { ..after_events(ink, events), wanted: last_drawn }
  while not now.is_settled() {
    invariant is_sound(now, ink) and now.wanted == last_drawn
    decreases work_left(now, ink)

    now = tick(now, ink)
  }

  now
}

// Plays a pixel's sequence to its end, to see whether the ink stays at the wanted shade all along.
// That's just when a report takes the pixel to be showing it.
pub fn stays_on_its_shade(ink: Ink, events: [Event]) -> Bool {
  require ink.is_usable()
  claim terminates
  claim result == is_showing(after_events(ink, events), ink)

  start = after_events(ink, events)
  if start.position != ink.position_of(start.wanted) { return false }

  var now = start
  while now.phase != :idle {
    invariant is_sound(now, ink) and now.wanted == start.wanted and now.position == start.position
    invariant is_showing(now, ink) == is_showing(start, ink)
    decreases work_left(now, ink)

    now = tick(now, ink)
    if now.position != start.position { return false }
  }

  true
}

// Nothing that's asked of a pixel during a sequence makes any difference to that sequence.
pub proof fn requests_wait(ink: Ink, running: Pixel, wanted: Shade, is_due: Bool) {
  require running.phase != :idle

  claim without_requests(Pixel { ..running, wanted, is_due }.stepped(ink))
    == without_requests(running.stepped(ink))
}

spec fn without_requests(now: Pixel) -> Pixel { Pixel { ..now, wanted: now.goal, is_due: false } }

fn tick(now: Pixel, ink: Ink) -> Pixel {
  proved require is_sound(now, ink)
  claim is_sound(result, ink) and result.wanted == now.wanted
  claim now.is_settled() or 0 <= work_left(result, ink) < work_left(now, ink)

  // A sequence keeps its goal, and only ends at rest, with the particles there.
  claim now.phase == :idle or result.goal == now.goal
  claim if result.phase == :idle {
    result.position == ink.position_of(result.goal) and result.imbalance == now.imbalance
  }

  // A pixel that's due for cleaning stays so until it has no ghosts and no trapped charge.
  claim if now.is_due and not result.is_due {
    result.ghosts == 0 and result.trapped_charge(ink) == 0
  }

  // Every sequence that doesn't clean is counted as quick, in the tick that it starts. It makes a
  // ghost, or else its pixel has 15, and it's left over for `excess_ghosts`.
  spec starts_quick = now.phase == :idle
    and not now.is_settled()
    and result.phase is not :flashing_black | :flashing_white | :landing
  claim Count.quick_sequences.between(now, result) == Int(starts_quick)
  claim Count.ghosts_made.between(now, result) == Int(starts_quick and now.ghosts < 15)

  now.stepped(ink)
}
