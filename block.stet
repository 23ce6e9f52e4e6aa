// The rules of pixel.stet, for all 512 pixels of a block at once.
import ./pixel { Ink, Phase, Pixel, Shade }
import ./sliced { equal, holding, nudge, number_at, repeated, select }
import ./tile { Column, Row, Tally, Tile }

// A block's tile from each bitplane. The fields are those of a Pixel.
pub data Block {
  wanted: [Tile; 2],
  goal: [Tile; 2],
  phase: Phases,
  position: [Tile; 4],
  // This is kept in place of the imbalance, so that testing the limit takes no addition.
  trapped_charge: [Tile; 8],
  ghosts: [Tile; 4],
  due: Tile,
}

// A phase's three bits, which phase_of spells out. A step can use them without decoding them.
pub data Phases { cleaning: Tile, up: Tile, down: Tile }

table phase_of(cleaning: Bool, up: Bool, down: Bool) -> Phase {
  false | false | false => :idle
  false | true  | false => :lightening
  false | false | true  => :darkening
  false | true  | true  => :pressed
  true  | _     | true  => :flashing_black
  true  | true  | false => :flashing_white
  true  | false | false => :landing
}

inline fn Phases.running(self) -> Tile { @cleaning.plus(@up).plus(@down) }

pub fn Block.blank(ink: Ink) -> Block {
  Block {
    wanted: repeated<2>(Int(Shade.white)),
    goal: repeated<2>(Int(Shade.white)),
    phase: Phases { cleaning: Tile.empty(), up: Tile.empty(), down: Tile.empty() },
    position: repeated<4>(ink.span()),
    trapped_charge: repeated<8>(0),
    ghosts: repeated<4>(0),
    due: Tile.empty(),
  }
}

// An Ink's numbers, spread over a block ahead of time.
pub type SlicedInk {
  dark: [Tile; 4],
  light: [Tile; 4],
  white: [Tile; 4],
  least_trapped: [Tile; 8],
  most_trapped: [Tile; 8],
}

pub fn SlicedInk.new(ink: Ink) -> SlicedInk {
  SlicedInk {
    dark: repeated<4>(ink.position_of(:dark)),
    light: repeated<4>(ink.position_of(:light)),
    white: repeated<4>(ink.position_of(:white)),
    least_trapped: repeated<8>(ink.span() - ink.imbalance_limit),
    most_trapped: repeated<8>(ink.imbalance_limit),
  }
}

// The pixels to which each thing happened in one tick.
pub data Activity {
  pulsed: Tile,
  // These are the pulsed ones that are in a cleaning sequence.
  cleaned: Tile,
  // These set off for a new shade.
  changed: Tile,
  // These got another ghost.
  stained: Tile,
  // These lost all of theirs.
  wiped: Tile,
  // These had their particles moved.
  moved: Tile,
}

// Lets a tick pass, and adds the ghosts that it wipes to a tally.
pub inline fn Block.step(edit self, ink: SlicedInk, edit ghosts_wiped: Tally) -> Activity {
  (changed, stained) = @start_sequences(ink)

  (at_black, at_white) = (holding(@position, 0), equal(@position, ink.white))
  wiped = @end_flashes(at_black, at_white)
  if not wiped.is_empty() {
    ghosts_wiped.add_numbers(select(wiped, @ghosts, repeated<4>(0)))
    @ghosts = select(wiped, repeated<4>(0), @ghosts)
  }

  // A press goes the same way as the pulses before it, and any pulse that isn't up is down.
  up = @phase.up
  at_darker = @goal[0].choose(equal(@position, ink.dark), at_black)
  at_lighter = @goal[0].choose(at_white, equal(@position, ink.light))
  @arrive(@goal[1].choose(at_lighter, at_darker))

  // A pulse moves the particles, or is trapped if a wall is in their way.
  pulsed = @phase.running()
  at_wall = up.choose(at_white, at_black)
  moved = pulsed.minus(at_wall)
  nudge(edit @position, moved, up)
  nudge(edit @trapped_charge, pulsed.among(at_wall), up)
  Activity { pulsed, cleaned: @phase.cleaning, changed, stained, wiped, moved }
}

// Starts a sequence in each idle pixel that needs one. Returns those that set off for a new shade,
// and those that got a ghost by it.
inline fn Block.start_sequences(edit self, ink: SlicedInk) -> (Tile, Tile) {
  running = @phase.running()
  changed = @waiting().minus(running)
  starting = changed.plus(@due.minus(running))
  quick = changed.minus(@due).minus(@at_limit(ink))
  lightening = quick.among(is_lighter(@wanted, @goal))
  @phase = Phases {
    cleaning: @phase.cleaning.plus(starting.minus(quick)),
    up: @phase.up.plus(lightening),
    down: @phase.down.plus(starting.minus(lightening)),
  }

  @goal = select(running, @goal, @wanted)
  stained = quick.minus(holding(@ghosts, pixel.max_ghosts))
  nudge(edit @ghosts, stained, Tile.full())
  (changed, stained)
}

// A flash is over once the particles are at its wall, and it has no more charge to pay back.
// Returns the pixels whose white flash has ended.
inline fn Block.end_flashes(edit self, at_black: Tile, at_white: Tile) -> Tile {
  negative = @trapped_charge[7]
  not_positive = negative.plus(holding(@trapped_charge, 0))
  black_done = @phase.cleaning.among(@phase.down).among(at_black).among(not_positive)
  white_done = @phase.cleaning.among(@phase.up).among(at_white).minus(negative)
  @phase.up = @phase.up.xor(black_done).xor(white_done)
  @phase.down = @phase.down.xor(black_done)
  white_done
}

// Ends each sequence whose particles are at its goal, unless it has a press still to give.
inline fn Block.arrive(edit self, at_goal: Tile) {
  Phases { cleaning, up, down } = @phase
  landed = cleaning.minus(up).minus(down).among(at_goal)
  @phase.cleaning = cleaning.minus(landed)
  @due = @due.minus(landed)

  arrived = at_goal.minus(cleaning)
  pressing = up.xor(down).minus(@goal[0].xor(@goal[1]))
  @phase.up = arrived.choose(pressing, up)
  @phase.down = arrived.choose(pressing, down)
}

// The pixels whose latest request hasn't been started.
pub inline fn Block.waiting(self) -> Tile {
  @wanted[0].xor(@goal[0]).plus(@wanted[1].xor(@goal[1]))
}

pub inline fn Block.unsettled(self) -> Tile { @phase.running().plus(@waiting()).plus(@due) }

pub inline fn Block.ghosts_by_region(self) -> [u16; 2] { tile.sums_by_region(@ghosts) }

// The pixels that couldn't take the press at the end of a quick sequence to their wanted shade.
inline fn Block.at_limit(self, ink: SlicedInk) -> Tile {
  (at_most, at_least) =
    (equal(@trapped_charge, ink.most_trapped), equal(@trapped_charge, ink.least_trapped))
  @wanted[0].choose(at_most, at_least).minus(@wanted[0].xor(@wanted[1]))
}

// This only holds for pixels whose two shades differ.
inline fn is_lighter(a: [Tile; 2], b: [Tile; 2]) -> Tile { a[1].xor(b[1]).choose(a[1], a[0]) }

pub fn Block.pixel(self, x: Column, y: Row, ink: Ink) -> Pixel {
  position = number_at(@position, x, y)
  Pixel {
    wanted: Shade.all[number_at(@wanted, x, y)],
    goal: Shade.all[number_at(@goal, x, y)],
    phase: phase_of(@phase.cleaning.has(x, y), @phase.up.has(x, y), @phase.down.has(x, y)),
    position,
    imbalance: Int(i8.wrap(number_at(@trapped_charge, x, y))) + position - ink.span(),
    ghosts: number_at(@ghosts, x, y),
    is_due: @due.has(x, y),
  }
}
