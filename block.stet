// The rules of pixel.stet, for all 512 pixels of a block at once.
import ./pixel { Ink, Phase, Pixel, Shade }
import ./sliced { equal, holding, nudge, number_at, repeated, select }
import ./tile { Column, Row, Tile }

// A block's tile from each bitplane. The fields are those of a Pixel.
pub data Block {
  wanted: [Tile; 2],
  goal: [Tile; 2],
  phase: [Tile; 3],
  position: [Tile; 4],
  // This is kept in place of the imbalance, so that testing the limit takes no addition.
  trapped_charge: [Tile; 8],
  ghosts: [Tile; 4],
  due: Tile,
}

pub fn Block.blank(ink: Ink) -> Block {
  Block {
    wanted: repeated<2>(Int(Shade.white)),
    goal: repeated<2>(Int(Shade.white)),
    phase: repeated<3>(Int(Phase.idle)),
    position: repeated<4>(ink.span()),
    trapped_charge: repeated<8>(0),
    ghosts: repeated<4>(0),
    due: Tile.empty(),
  }
}

// An Ink's numbers, spread over a block ahead of time.
pub type SlicedInk { positions: [[Tile; 4]; 4], least_trapped: [Tile; 8], most_trapped: [Tile; 8] }

pub fn SlicedInk.new(ink: Ink) -> SlicedInk {
  var positions = [repeated<4>(0); 4]
  for shade in Shade.all { positions[Int(shade)] = repeated<4>(ink.position_of(shade)) }
  SlicedInk {
    positions,
    least_trapped: repeated<8>(ink.span() - ink.imbalance_limit),
    most_trapped: repeated<8>(ink.imbalance_limit),
  }
}

inline fn SlicedInk.position_of(self, shade: [Tile; 2]) -> [Tile; 4] {
  darker_half = select(shade[0], @positions[1], repeated<4>(0))
  lighter_half = select(shade[0], @positions[3], @positions[2])
  select(shade[1], lighter_half, darker_half)
}

// What happened in a block in one tick. The ghosts are those of each of its regions.
pub data Activity {
  drawing_pulses: Int = 0,
  cleaning_pulses: Int = 0,
  shade_changes: Int = 0,
  new_ghosts: [Int; 2] = [0, 0],
  wiped_ghosts: [Int; 2] = [0, 0],
}

// The pixels in each phase that has more pulses to give. A pixel that's in none of these rests.
data Moving {
  lightening: Tile,
  darkening: Tile,
  flashing_black: Tile,
  flashing_white: Tile,
  landing: Tile,
}

pub inline fn Block.step(edit self, ink: SlicedInk) -> Activity {
  var moving = Moving {
    lightening: @in_phase(:lightening),
    darkening: @in_phase(:darkening),
    flashing_black: @in_phase(:flashing_black),
    flashing_white: @in_phase(:flashing_white),
    landing: @in_phase(:landing),
  }

  (shade_changes, new_ghosts) = @start_sequences(edit moving, ink)
  wiped_ghosts = @end_flashes(edit moving, ink)
  (drawing_pulses, cleaning_pulses) = @drive(moving, ink)
  Activity { drawing_pulses, cleaning_pulses, shade_changes, new_ghosts, wiped_ghosts }
}

// Starts a sequence in each idle pixel that needs one. Returns how many set off for a new shade,
// and how many ghosts they leave.
inline fn Block.start_sequences(edit self, edit moving: Moving, ink: SlicedInk) -> (Int, [Int; 2]) {
  starting = @in_phase(:idle).among(@waiting().plus(@due))
  changing = starting.among(@waiting())
  quick = starting.minus(@due).minus(@at_limit(ink))
  lighter = is_lighter(@wanted, @goal)
  moving.lightening = moving.lightening.plus(quick.among(lighter))
  moving.darkening = moving.darkening.plus(quick.minus(lighter))
  moving.flashing_black = moving.flashing_black.plus(starting.minus(quick))
  @goal = select(starting, @wanted, @goal)

  stained = quick.minus(holding(@ghosts, pixel.max_ghosts))
  nudge(edit @ghosts, stained, Tile.empty())
  (changing.count(), [stained.count_in(0), stained.count_in(1)])
}

// A flash is over once the particles are at its wall, and it has no more charge to pay back.
// Returns how many ghosts were wiped.
inline fn Block.end_flashes(edit self, edit moving: Moving, ink: SlicedInk) -> [Int; 2] {
  negative = @trapped_charge[7]
  not_positive = negative.plus(holding(@trapped_charge, 0))
  black_done = moving.flashing_black.among(@at_black_wall()).among(not_positive)
  white_done = moving.flashing_white.among(@at_white_wall(ink)).minus(negative)
  moving.flashing_black = moving.flashing_black.minus(black_done)
  moving.flashing_white = moving.flashing_white.minus(white_done).plus(black_done)
  moving.landing = moving.landing.plus(white_done)

  if white_done.is_empty() { return [0, 0] }
  wiped = [sliced.sum(@ghosts, white_done, 0), sliced.sum(@ghosts, white_done, 1)]
  @ghosts = select(white_done, repeated<4>(0), @ghosts)
  wiped
}

// Gives each pixel its voltage and its next phase. Returns how many pulses went to quick sequences,
// and how many to cleaning ones.
inline fn Block.drive(edit self, moving: Moving, ink: SlicedInk) -> (Int, Int) {
  arrived = equal(@position, ink.position_of(@goal))
  pressed_white = moving.lightening.among(arrived).among(holding(@goal, Int(Shade.white)))
  pressed_black = moving.darkening.among(arrived).among(holding(@goal, Int(Shade.black)))
  lightening = moving.lightening.minus(arrived)
  darkening = moving.darkening.minus(arrived)
  landing = moving.landing.minus(arrived)
  @due = @due.minus(moving.landing.among(arrived))

  @phase = repeated<3>(Int(Phase.idle))
  @enter(:lightening, lightening)
  @enter(:darkening, darkening)
  @enter(:pressed, pressed_white.plus(pressed_black))
  @enter(:flashing_black, moving.flashing_black)
  @enter(:flashing_white, moving.flashing_white)
  @enter(:landing, landing)

  up = lightening.plus(pressed_white).plus(moving.flashing_white)
  down = darkening.plus(pressed_black).plus(moving.flashing_black).plus(landing)
  @apply(up, down, ink)

  cleaning = moving.flashing_black.plus(moving.flashing_white).plus(landing)
  (up.plus(down).minus(cleaning).count(), cleaning.count())
}

// A pulse moves the particles, or is trapped if a wall is in their way.
inline fn Block.apply(edit self, up: Tile, down: Tile, ink: SlicedInk) {
  blocked = up.among(@at_white_wall(ink)).plus(down.among(@at_black_wall()))
  nudge(edit @position, up.minus(blocked), down.minus(blocked))
  nudge(edit @trapped_charge, up.among(blocked), down.among(blocked))
}

// The pixels whose latest request hasn't been started.
pub inline fn Block.waiting(self) -> Tile { Tile.full().minus(equal(@wanted, @goal)) }

pub inline fn Block.unsettled(self) -> Tile {
  Tile.full().minus(@in_phase(:idle)).plus(@waiting()).plus(@due)
}

inline fn Block.in_phase(self, phase: Phase) -> Tile { holding(@phase, Int(phase)) }

// The pixels have to be idle, which is phase 0.
inline fn Block.enter(edit self, phase: Phase, pixels: Tile) {
  number = repeated<3>(Int(phase))
  for bit in 0..3 { @phase[bit] = @phase[bit].plus(number[bit].among(pixels)) }
}

// The pixels that couldn't take the press at the end of a quick sequence to their wanted shade.
inline fn Block.at_limit(self, ink: SlicedInk) -> Tile {
  toward_white = holding(@wanted, Int(Shade.white)).among(equal(@trapped_charge, ink.most_trapped))
  toward_black = holding(@wanted, Int(Shade.black)).among(equal(@trapped_charge, ink.least_trapped))
  toward_white.plus(toward_black)
}

inline fn Block.at_black_wall(self) -> Tile { holding(@position, 0) }

inline fn Block.at_white_wall(self, ink: SlicedInk) -> Tile {
  equal(@position, ink.positions[Int(Shade.white)])
}

inline fn is_lighter(a: [Tile; 2], b: [Tile; 2]) -> Tile {
  a[1].minus(b[1]).plus(a[0].minus(b[0]).minus(a[1].xor(b[1])))
}

pub fn Block.pixel(self, x: Column, y: Row, ink: Ink) -> Pixel {
  position = number_at(@position, x, y)
  Pixel {
    wanted: Shade.all[number_at(@wanted, x, y)],
    goal: Shade.all[number_at(@goal, x, y)],
    phase: Phase.all[number_at(@phase, x, y)],
    position,
    imbalance: Int(i8.wrap(number_at(@trapped_charge, x, y))) + position - ink.span(),
    ghosts: number_at(@ghosts, x, y),
    is_due: @due.has(x, y),
  }
}
