// One pixel's state bits, and what a step does to them. This file is only here for proofs, as the
// link between the two statements of the ink: block.stet is proved to step each Cell as this says,
// and that's proved to be the step of the plain pixel.
import ../pixel { ImbalanceLimit, Ink, Phase, Pixel, Shade }
import ../report { max_delay }
import ../totals { Count }

// The fields are those of planes.stet.
pub spec data Cell {
  wanted: Int,
  goal: Int,
  cleaning: Bool = false,
  up: Bool = false,
  down: Bool = false,
  due: Bool = false,
  position: Int,
  ghosts: Int = 0,
  charge: Int = 0,
}

pub spec fn Cell.blank(ink: Ink) -> Cell { Cell { wanted: 3, goal: 3, position: ink.span() } }

pub spec fn Cell.is_running(self) -> Bool { @cleaning or @up or @down }
pub spec fn Cell.is_waiting(self) -> Bool { @wanted != @goal }
pub spec fn Cell.is_settled(self) -> Bool { not (@is_running() or @is_waiting() or @due) }

pub spec fn shade_of(number: Int) -> Shade {
  match number {
    0 => :black
    1 => :dark
    2 => :light
    else => :white
  }
}

spec fn Cell.phase(self) -> Phase {
  if @cleaning {
    if @down { :flashing_black } else if @up { :flashing_white } else { :landing }
  } else if @up {
    if @down { :pressed } else { :lightening }
  } else {
    if @down { :darkening } else { :idle }
  }
}

// Whether its numbers are ones that the planes can hold.
pub spec fn Cell.fits(self) -> Bool {
  0 <= @wanted < 4
    and 0 <= @goal < 4
    and 0 <= @position < 16
    and 0 <= @ghosts < 16
    and -128 <= @charge < 128
}

spec fn press(shade: Int) -> Int { Int(shade == 3) - Int(shade == 0) }

// The plain pixel that it stands for.
pub spec fn Cell.pixel(self, ink: Ink) -> Pixel {
  if not @fits() { return Pixel.blank(ink) }
  coming_press = if not @cleaning and @up != @down { press(@goal) } else { 0 }
  Pixel {
    wanted: shade_of(@wanted),
    goal: shade_of(@goal),
    phase: @phase(),
    position: @position,
    imbalance: @charge - coming_press + @position - ink.span(),
    ghosts: @ghosts,
    is_due: @due,
  }
}

pub spec fn Cell.is_sound(self, ink: Ink) -> Bool {
  opaque
  @fits() and not (@cleaning and @up and @down) and pixel.is_sound(@pixel(ink), ink)
}

// Between ticks a quick sequence has had a pulse, so it's off the wall that's behind it.
//
// `takes_a_limit` needs this. The charge has the sequence's press in it already, so a cell that was
// still at that wall could be one past a new limit with a charge that the limit lets in. It can't
// be part of `is_sound`, which also has to hold within a tick, between a start and its first pulse.
pub spec fn Cell.has_set_off(self, ink: Ink) -> Bool {
  @cleaning or @up == @down or @position != if @up { 0 } else { ink.span() }
}

pub spec fn Cell.can_keep_to(self, ink: Ink) -> Bool {
  opaque
  @pixel(ink).least_limit(ink) <= ink.imbalance_limit
}

// It can keep to any wider limit, and to any that would have let its charge in.
pub proof fn takes_a_limit(now: Cell, ink: Ink, limit: ImbalanceLimit) {
  require now.is_sound(ink), now.has_set_off(ink), limit >= ink.span()

  spec next = ink.with_limit(limit)
  claim now.is_sound(next) == now.can_keep_to(next)
  claim if limit >= ink.imbalance_limit or ink.span() - limit <= now.charge <= limit {
    now.can_keep_to(next)
  }
}

pub spec fn Cell.asked(self, wanted: Int) -> Cell {
  claim every ink: Ink {
    if @is_sound(ink) and 0 <= wanted < 4 { result.is_sound(ink) }
  }

  Cell { ..self, wanted }
}

pub spec fn Cell.made_due(self) -> Cell {
  claim every ink: Ink {
    if @is_sound(ink) { result.is_sound(ink) }
  }

  Cell { ..self, due: true }
}

// The stages of a tick, in the order that a block takes them.
pub spec fn Cell.stepped(self, ink: Ink) -> Cell {
  opaque

  claim if @is_settled() { result == self }
  claim result.wanted == @wanted and (@due or not result.due)
  claim if @is_sound(ink) { result.is_sound(ink) and result.has_set_off(ink) }

  @started(ink).driven(ink)
}

pub spec fn Cell.driven(self, ink: Ink) -> Cell {
  opaque

  claim result.wanted == @wanted and result.goal == @goal
  claim if @is_sound(ink) { result.fits() }

  @steered(ink).cleaned(ink).moved(@will_move(ink))
}

// Whether a quick sequence to a shade would take it past the limit.
pub spec fn Cell.is_out_of_room(self, shade: Int, ink: Ink) -> Bool {
  match shade {
    0 => @charge == ink.span() - ink.imbalance_limit
    1 => @charge > ink.imbalance_limit + 2 * ink.ticks_per_shade
    2 => @charge > ink.imbalance_limit + ink.ticks_per_shade
    else => @charge >= ink.imbalance_limit
  }
}

pub spec fn Cell.started(self, ink: Ink) -> Cell {
  claim if @is_sound(ink) { result.is_sound(ink) }

  if @is_running() or @is_settled() { return self }
  if @due or @is_out_of_room(@wanted, ink) {
    return Cell { ..self, goal: @wanted, cleaning: true, down: true }
  }

  Cell {
    ..self,
    goal: @wanted,
    up: @wanted > @goal,
    down: @wanted < @goal,
    ghosts: min(@ghosts + 1, pixel.max_ghosts),
    charge: @charge + press(@wanted),
  }
}

pub spec fn Cell.is_at_goal(self, ink: Ink) -> Bool {
  @position == ink.position_of(shade_of(@goal))
}

spec fn Cell.is_at_wall(self, ink: Ink) -> Bool {
  @position == if @up { ink.span() } else { 0 }
}

pub spec fn Cell.steered(self, ink: Ink) -> Cell {
  if @is_at_goal(ink) { @arrived() } else { self }
}

pub spec fn Cell.arrived(self) -> Cell {
  if @cleaning { return self }
  is_pressing = @up != @down and press(@goal) != 0
  Cell { ..self, up: is_pressing, down: is_pressing }
}

pub spec fn Cell.ends_black_flash(self) -> Bool {
  @cleaning and @down and @position == 0 and @charge <= 0
}

pub spec fn Cell.ends_white_flash(self, ink: Ink) -> Bool {
  @cleaning and @up and @position == ink.span() and @charge >= 0
}

pub spec fn Cell.flashed(self, ink: Ink) -> Cell {
  Cell {
    ..self,
    up: (@up != @ends_black_flash()) != @ends_white_flash(ink),
    down: @down != @ends_black_flash(),
    ghosts: if @ends_white_flash(ink) { 0 } else { @ghosts },
  }
}

pub spec fn Cell.landed(self, is_at_goal: Bool) -> Cell {
  has_landed = @cleaning and not @up and not @down and is_at_goal
  Cell { ..self, cleaning: @cleaning and not has_landed, due: @due and not has_landed }
}

pub spec fn Cell.cleaned(self, ink: Ink) -> Cell {
  claim if @is_sound(ink) { min(@charge, 0) <= result.charge <= max(@charge, 0) }

  next = @flashed(ink).landed(@is_at_goal(ink))
  is_trapped = next.cleaning and next.is_at_wall(ink)
  Cell { ..next, charge: next.charge + (if is_trapped { next.direction() } else { 0 }) }
}

spec fn Cell.direction(self) -> Int {
  if @up { 1 } else { -1 }
}

// Whether a cell that has been started gets a pulse that moves its particles.
pub spec fn Cell.will_move(self, ink: Ink) -> Bool {
  if not @cleaning { return @is_running() and not @is_at_goal(ink) }
  @cleaned(ink).cleaning and not @cleaned(ink).is_at_wall(ink)
}

pub spec fn Cell.moved(self, is_moving: Bool) -> Cell {
  Cell { ..self, position: @position + (if is_moving { @direction() } else { 0 }) }
}

pub proof fn steps_like_a_pixel(now: Cell, ink: Ink) {
  require now.is_sound(ink)
  claim now.pixel(ink).stepped(ink) returns _
  claim now.stepped(ink).pixel(ink) == now.pixel(ink).stepped(ink)
}

pub proof fn rests_on_its_shade(now: Cell, ink: Ink) {
  require now.is_sound(ink), now.is_settled()
  claim now.position == now.wanted * ink.ticks_per_shade
}

// What its next tick adds to a total.
pub spec fn Cell.adds_to(self, count: Count, ink: Ink) -> Int {
  opaque
  match count {
    :pulses => Int(@stepped(ink).is_running())
    :cleaning_pulses => Int(@stepped(ink).cleaning)
    :shade_changes => Int(@is_waiting() and not @is_running())
    :quick_sequences =>
      Int(not @is_running() and @started(ink).is_running() and not @started(ink).cleaning)
    :ghosts_made => @started(ink).ghosts - @ghosts
    :ghosts_wiped => @started(ink).ghosts - @stepped(ink).ghosts
  }
}

pub proof fn counts_like_a_pixel(now: Cell, count: Count, ink: Ink) {
  require now.is_sound(ink)
  claim now.adds_to(count, ink) == count.between(now.pixel(ink), now.stepped(ink).pixel(ink))
}

pub spec fn Cell.is_showing(self, ink: Ink) -> Bool {
  opaque

  claim if @is_sound(ink) { result == pixel.is_showing(@pixel(ink), ink) }
  claim if @is_sound(ink) and @is_settled() { result }

  is_leaving = @cleaning and (@down or (@up and @position != ink.span()))
  not @is_waiting() and @is_at_goal(ink) and not is_leaving
}

// The slowest ink's span, and the most charge that any ink can trap.
const widest_span = Ink { ticks_per_shade: 5 }.span()
const most_charge = 127

// The worst case is two cleaning sequences. Each crosses the span up to three times and is allowed
// three ticks more, and the first has the charge to pay back. It's well within `max_delay`.
const longest_delay = 2 * (3 + 3 * widest_span) + most_charge

// It shows what's wanted in fewer ticks than this, even if it's made due meanwhile. At worst, it
// finishes one sequence and then cleans itself, and only one of the two has charge to pay back.
pub spec fn Cell.most_delay(self, ink: Ink) -> Int {
  opaque

  claim if @is_sound(ink) { 1 <= result <= longest_delay }

  in_this_sequence = match @phase() {
    :idle => 1
    :pressed => 2
    :lightening | :darkening | :landing => 3 + (@position - ink.position_of(shade_of(@goal))).abs()
    :flashing_white => 3 + 2 * ink.span() - @position - @charge
    :flashing_black => 3 + 2 * ink.span() + @position + @charge.abs()
  }

  in_the_next = 3 + 3 * ink.span() + if @cleaning { 0 } else { @charge.abs() }
  in_this_sequence + if @is_waiting() { in_the_next } else { 0 }
}

// Whether an update to a shade can still be pending at some age, and will show within `max_delay`.
pub spec fn Cell.can_stay_pending(self, shade: Int, age: Int, ink: Ink) -> Bool {
  opaque
  asked = Cell { ..self, wanted: shade, due: false }
  not asked.is_showing(ink) and age + asked.most_delay(ink) <= max_delay
}

pub proof fn a_tick_shortens_the_delay(now: Cell, age: Int, ink: Ink) {
  require now.is_sound(ink), age == 0 or now.can_stay_pending(now.wanted, age, ink)
  claim age < max_delay
  claim now.stepped(ink).is_showing(ink)
    or now.stepped(ink).can_stay_pending(now.wanted, age + 1, ink)
}

// Two countdowns that show that a panel settles. Choosing a region lowers the first, and a tick
// lowers the second without raising the first.
pub type Countdown = sequences | ticks

pub spec fn Cell.left(self, countdown: Countdown, ink: Ink) -> Int {
  opaque

  claim if @is_sound(ink) { result >= 0 }

  match countdown {
    :sequences => 2 * Int(@is_waiting()) + Int(@ghosts > 0 and not @due)
    :ticks => pixel.work_left(@pixel(ink), ink)
  }
}

pub proof fn a_tick_leaves_less(now: Cell, ink: Ink) {
  require now.is_sound(ink)
  claim now.stepped(ink).left(:sequences, ink) <= now.left(:sequences, ink)
  claim now.is_settled() or now.stepped(ink).left(:ticks, ink) < now.left(:ticks, ink)
}
