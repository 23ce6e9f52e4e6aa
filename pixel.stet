// The rules of the ink, stated for one pixel.

pub type Shade = black | dark | light | white

// These two ranges are what fits in the bitplanes that hold the ink's position and its charge.
pub type TicksPerShade = Int where 1 <= it <= 5
pub type ImbalanceLimit = Int where 3 <= it <= 127

pub data Ink {
  // How many pulses move the particles from one shade to the next.
  ticks_per_shade: TicksPerShade = 3,
  // How far a pixel's pulses toward white may outnumber those toward black, or the reverse.
  imbalance_limit: ImbalanceLimit = 24,
}

// Where the particles lie when they show a shade, in pulses from the black wall.
pub fn Ink.position_of(self, shade: Shade) -> Int { Int(shade) * @ticks_per_shade }

// How many pulses lie between the black wall and the white one.
pub fn Ink.span(self) -> Int { @position_of(:white) }

internal fn Ink.with_limit(self, limit: ImbalanceLimit) -> Ink {
  Ink { ..self, imbalance_limit: limit }
}

// Under a limit that's less than the span, no pixel could ever turn black.
pub fn Ink.is_usable(self) -> Bool { @imbalance_limit >= @span() }

// A pixel with this many ghosts is as stained as ink can get.
pub const max_ghosts = 15

// How far a pixel has got through its sequence. A quick sequence is lightening or darkening, and
// then pressed if it ends at a wall. A cleaning one is flashing_black, flashing_white and landing.
pub type Phase = idle | lightening | darkening | pressed | flashing_black | flashing_white | landing

// A pulse of 1 moves the particles toward white, and one of -1 toward black.
pub type Voltage = Int where -1 <= it <= 1

pub data Pixel {
  // The shade that was drawn last.
  wanted: Shade = :white,
  // The shade at which the running sequence ends, or at which the last one ended.
  goal: Shade = :white,
  phase: Phase = :idle,
  // Where the particles are, in pulses from the black wall.
  position: Int,
  // The sum of every voltage that the pixel has had.
  imbalance: Int = 0,
  ghosts: Int = 0,
  // Its region was chosen for cleaning, and it hasn't finished a cleaning sequence since.
  is_due: Bool = false,
}

pub fn Pixel.blank(ink: Ink) -> Pixel { Pixel { position: ink.span() } }

pub fn Pixel.is_settled(self) -> Bool { @phase == :idle and @wanted == @goal and not @is_due }

// Returns the pixel one tick later. The panel never calls this: it's the plain statement of what
// the bitplanes have to do.
pub fn Pixel.stepped(self, ink: Ink) -> Pixel {
  var next = self
  if next.phase == :idle and not next.is_settled() { next.start_sequence(ink) }
  next.apply(next.advance_phase(ink), ink)
  next
}

fn Pixel.start_sequence(edit self, ink: Ink) {
  if @is_due or not @can_afford_quick_sequence(ink) {
    @phase = :flashing_black
  } else {
    @phase = if Int(@wanted) > Int(@goal) { :lightening } else { :darkening }
    @ghosts = min(@ghosts + 1, max_ghosts)
  }

  @goal = @wanted
}

// A quick sequence only pulses one way, so its imbalance is at its worst when it ends.
fn Pixel.can_afford_quick_sequence(self, ink: Ink) -> Bool {
  pulses = ink.position_of(@wanted) - @position + press(@wanted)
  (@imbalance + pulses).abs() <= ink.imbalance_limit
}

// The extra pulse with which a quick sequence packs the particles against a wall.
pub table press(goal: Shade) -> Voltage {
  :black          => -1
  :dark or :light => 0
  :white          => 1
}

// The part of the imbalance that came from pulses against a wall, which moved nothing.
pub fn Pixel.trapped_charge(self, ink: Ink) -> Int { @imbalance + ink.span() - @position }

// The tightest limit that it can be held to from now on, whatever is asked of it. That has to allow
// for its imbalance now, for the rest of its sequence, and for its next cleaning's black flash.
internal fn Pixel.least_limit(self, ink: Ink) -> Int {
  (pulses_left, trapped_by_then) = match @phase {
    :lightening | :darkening =>
      (ink.position_of(@goal) - @position + press(@goal), @trapped_charge(ink) + press(@goal))
    :idle | :pressed | :flashing_black => (0, @trapped_charge(ink))
    :flashing_white | :landing => (0, 0)
  }

  in_this_sequence = max(@imbalance.abs(), (@imbalance + pulses_left).abs())
  max(in_this_sequence, ink.span() - min(trapped_by_then, 0))
}

// Leaves each phase whose work is done, and returns the voltage for this tick.
fn Pixel.advance_phase(edit self, ink: Ink) -> Voltage {
  if @phase == :flashing_black and @position == 0 and @trapped_charge(ink) <= 0 {
    @phase = :flashing_white
  }

  if @phase == :flashing_white and @position == ink.span() and @trapped_charge(ink) >= 0 {
    @phase = :landing
    @ghosts = 0
  }

  has_arrived = @position == ink.position_of(@goal)
  match @phase {
    :idle => 0
    :flashing_black => -1
    :flashing_white => 1
    :lightening if not has_arrived => 1
    :darkening | :landing if not has_arrived => -1
    :lightening | :darkening if press(@goal) != 0 => {
      @phase = :pressed
      press(@goal)
    }
    // Every sequence ends with a tick of rest.
    :lightening | :darkening | :pressed | :landing => {
      if @phase == :landing { @is_due = false }
      @phase = :idle
      0
    }
  }
}

fn Pixel.apply(edit self, voltage: Voltage, ink: Ink) {
  @imbalance += voltage
  @position = (@position + voltage).clamp(0, ink.span())  // The walls stop the particles.
}

// What's true of a pixel at every tick. If the limit has been lowered, it may have trapped more
// charge than this limit would have let in.
pub spec fn is_sound(now: Pixel, ink: Ink) -> Bool {
  goal = ink.position_of(now.goal)
  trapped = now.imbalance + ink.span() - now.position
  (least, most) = (ink.span() - ink.imbalance_limit, ink.imbalance_limit)
  can_end = trapped + press(now.goal) >= least
    and now.imbalance + goal - now.position + press(now.goal) <= most
  fits_phase = match now.phase {
    :idle | :pressed => now.position == goal and trapped >= least
    :lightening => now.position <= goal and goal > 0 and can_end
    :darkening => goal <= now.position and goal < ink.span() and can_end
    :flashing_black => trapped >= least
    :flashing_white => trapped <= 0
    :landing => now.position >= goal and trapped == 0 and now.ghosts == 0
  }

  ink.is_usable()
    and fits_phase
    and -most <= now.imbalance <= most
    and 0 <= now.position <= ink.span()
    and 0 <= now.ghosts <= max_ghosts
}

// Whether its ink lies at the wanted shade, and won't move again in the present sequence.
pub spec fn is_showing(now: Pixel, ink: Ink) -> Bool {
  will_leave = now.phase == :flashing_black or (now.phase == :flashing_white and now.goal != :white)
  now.wanted == now.goal and now.position == ink.position_of(now.wanted) and not will_leave
}

// A countdown that falls with every tick. Each weight is more than all that can follow it.
pub spec fn work_left(now: Pixel, ink: Ink) -> Int {
  trapped = now.imbalance + ink.span() - now.position
  distance = (now.position - ink.position_of(now.goal)).abs()
  is_cleaning = now.phase is :flashing_black | :flashing_white | :landing
  has_another_sequence = now.wanted != now.goal or (now.is_due and not is_cleaning)
  in_this_sequence = match now.phase {
    :idle => 0
    :pressed => 1
    :lightening | :darkening | :landing => 2 + distance
    :flashing_white => 200 + ink.span() - now.position - trapped
    :flashing_black => 400 + now.position + max(trapped, 0)
  }

  in_this_sequence + if has_another_sequence { 600 } else { 0 }
}
