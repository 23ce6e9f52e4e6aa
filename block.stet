// The rules of pixel.stet, for all 512 pixels of a block at once.
//
// In most ticks a block's pixels only carry on with quick sequences. So the planes that it takes to
// start a sequence, or to clean, are left in memory unless some pixel needs them.
//
// In place of a pixel's imbalance, the planes have its trapped charge, so that testing the limit
// takes no addition. A quick sequence's press is added to that ahead of time, as the sequence
// starts.
import ./pixel { Ink, Phase, Pixel, Shade }
import ./planes { Planes, each_bit }
import ./sliced { equal, holding, nudge, number_at, repeated, select }
import ./tile { Column, Row, Tally, Tile }

// A phase's three bits, which a step can use without decoding them.
data Phases { cleaning: Tile, up: Tile, down: Tile }

table phase_of(cleaning: Bool, up: Bool, down: Bool) -> Phase {
  false | false | false => :idle
  false | true  | false => :lightening
  false | false | true  => :darkening
  false | true  | true  => :pressed
  true  | _     | true  => :flashing_black
  true  | true  | false => :flashing_white
  true  | false | false => :landing
}

inline fn Phases.running(self) -> Tile { @cleaning.plus(@up).plus(@down) }

inline fn phases(state: Planes, block: u32) -> Phases {
  [up, down] = state.load(planes.heading, block)
  Phases { cleaning: state.load(planes.cleaning, block)[0], up, down }
}

// Every pixel is white, and at rest.
pub fn blank_planes(block_count: u32, ink: Ink) -> Planes {
  // The limit is the most charge that can be trapped either way, and one more bit has the sign.
  charge_bits = max(ink.imbalance_limit.bit_width() + 1, planes.least_charge_bits)
  var state = Planes.new(block_count, charge_bits)
  state.fill(planes.wanted, Int(Shade.white))
  state.fill(planes.goal, Int(Shade.white))
  state.fill(planes.position, ink.span())
  state
}

// An Ink's numbers, spread over a block ahead of time.
pub type SlicedInk {
  dark: [Tile; 4],
  light: [Tile; 4],
  white: [Tile; 4],
  least_charge: [Tile; 8],
  most_charge: [Tile; 8],
}

pub fn SlicedInk.new(ink: Ink) -> SlicedInk {
  SlicedInk {
    dark: repeated<4>(ink.position_of(:dark)),
    light: repeated<4>(ink.position_of(:light)),
    white: repeated<4>(ink.position_of(:white)),
    least_charge: repeated<8>(ink.span() - ink.imbalance_limit),
    most_charge: repeated<8>(ink.imbalance_limit),
  }
}

// What has happened in the blocks that were stepped.
pub data Counts {
  region_steps: Int = 0,
  pulses: Tally = Tally.new(),
  // These are among the pulses above.
  cleaning_pulses: Tally = Tally.new(),
  shade_changes: Tally = Tally.new(),
  ghosts_made: Tally = Tally.new(),
  ghosts_wiped: Tally = Tally.new(),
}

pub data Outcome { is_settled: Bool, has_moved: Bool, have_ghosts_changed: Bool }

pub inline fn step(edit state: Planes, block: u32, ink: SlicedInk, edit counts: Counts) -> Outcome {
  var phase = phases(state, block), have_ghosts_changed = false
  running = phase.running()
  asking = waiting(state, block).plus(due(state, block))
  busy = running.plus(asking)
  counts.region_steps += Int(busy.touches(0)) + Int(busy.touches(1))

  // These requests have to wait for a later tick.
  queued = waiting(state, block).among(running)
  if not asking.minus(running).is_empty() {
    have_ghosts_changed = start_sequences(edit state, block, edit phase, ink, edit counts)
  }

  var position = state.load(planes.position, block)
  goal = state.load(planes.goal, block)
  (at_black, at_white) = (holding(position, 0), equal(position, ink.white))
  at_darker = goal[0].choose(equal(position, ink.dark), at_black)
  at_lighter = goal[0].choose(at_white, equal(position, ink.light))
  at_goal = goal[1].choose(at_lighter, at_darker)

  // A quick sequence that has arrived presses once if it's at a wall, and otherwise rests.
  arrived = at_goal.minus(phase.cleaning)
  pressing = phase.up.xor(phase.down).minus(goal[0].xor(goal[1]))
  var moving = phase.up.plus(phase.down).minus(arrived)
  phase.up = arrived.choose(pressing, phase.up)
  phase.down = arrived.choose(pressing, phase.down)

  if not phase.cleaning.is_empty() {
    moving = moving.minus(phase.cleaning)
    white_done = end_flashes(state, block, edit phase, at_black, at_white)
    if not white_done.is_empty() {
      wipe_ghosts(edit state, block, white_done, edit counts)
      have_ghosts_changed = true
    }

    land(edit state, block, edit phase, at_goal)
    counts.cleaning_pulses.add(phase.cleaning)

    // A pulse is trapped if a wall is in the particles' way.
    at_wall = phase.up.choose(at_white, at_black)
    add_charge(edit state, block, phase.cleaning.among(at_wall), phase.up)
    moving = moving.plus(phase.cleaning.minus(at_wall))
  }

  nudge(edit position, moving, phase.up)
  state.store(planes.position, block, position)
  state.store(planes.heading, block, [phase.up, phase.down])

  // Every pixel that's still in a sequence has just had a pulse.
  counts.pulses.add(phase.running())
  is_settled = phase.running().plus(queued).plus(due(state, block)).is_empty()
  Outcome { is_settled, has_moved: not moving.is_empty(), have_ghosts_changed }
}

// Starts a sequence in each idle pixel that needs one, and returns whether any got a ghost by it.
inline fn start_sequences(
  edit state: Planes,
  block: u32,
  edit phase: Phases,
  ink: SlicedInk,
  edit counts: Counts,
) -> Bool {
  (wanted, goal) = (state.load(planes.wanted, block), state.load(planes.goal, block))
  running = phase.running()
  changing = waiting(state, block).minus(running)
  starting = changing.plus(due(state, block).minus(running))
  counts.shade_changes.add(changing)
  state.store(planes.goal, block, select(running, goal, wanted))

  // Black and white take a press, for which there has to be room under the limit.
  is_gray = wanted[0].xor(wanted[1])
  has_room = is_gray.plus(under_limit(state, block, wanted[0], ink))
  quick = changing.minus(due(state, block)).among(has_room)
  add_charge(edit state, block, quick.minus(is_gray), wanted[0])

  // The first bit in which the two shades differ says which is lighter.
  lightening = quick.among(wanted[1].xor(goal[1]).choose(wanted[1], wanted[0]))
  phase.cleaning = phase.cleaning.plus(starting.minus(quick))
  phase.up = phase.up.plus(lightening)
  phase.down = phase.down.plus(starting.minus(lightening))

  var ghosts = state.load(planes.ghosts, block)
  stained = quick.minus(holding(ghosts, pixel.max_ghosts))
  nudge(edit ghosts, stained, Tile.full())
  state.store(planes.ghosts, block, ghosts)
  counts.ghosts_made.add(stained)
  not stained.is_empty()
}

// A flash is over once the particles are at its wall, and it has no more charge to pay back.
// Returns the pixels whose white flash has ended.
inline fn end_flashes(
  state: Planes,
  block: u32,
  edit phase: Phases,
  at_black: Tile,
  at_white: Tile,
) -> Tile {
  var charged = Tile.empty()
  each_bit(state.charge_bits, bit => { charged = charged.plus(state.charge(bit, block)) })
  negative = state.charge(state.charge_bits - 1, block)
  black_done = phase.cleaning.among(phase.down).among(at_black).minus(charged.minus(negative))
  white_done = phase.cleaning.among(phase.up).among(at_white).minus(negative)
  phase.up = phase.up.xor(black_done).xor(white_done)
  phase.down = phase.down.xor(black_done)
  white_done
}

inline fn wipe_ghosts(edit state: Planes, block: u32, pixels: Tile, edit counts: Counts) {
  ghosts = state.load(planes.ghosts, block)
  counts.ghosts_wiped.add_numbers(select(pixels, ghosts, repeated<4>(0)))
  state.store(planes.ghosts, block, select(pixels, repeated<4>(0), ghosts))
}

// Ends each cleaning sequence that's past its flashes and at its goal.
inline fn land(edit state: Planes, block: u32, edit phase: Phases, at_goal: Tile) {
  landed = phase.cleaning.minus(phase.up).minus(phase.down).among(at_goal)
  phase.cleaning = phase.cleaning.minus(landed)
  state.store(planes.cleaning, block, [phase.cleaning])
  state.store(planes.due, block, [due(state, block).minus(landed)])
}

// The pixels that can trap more charge, upward for those in `up` and downward for the rest.
inline fn under_limit(state: Planes, block: u32, up: Tile, ink: SlicedInk) -> Tile {
  var below_most = Tile.empty(), above_least = Tile.empty()
  each_bit(state.charge_bits, bit => {
    below_most = below_most.plus(state.charge(bit, block).xor(ink.most_charge[bit]))
    above_least = above_least.plus(state.charge(bit, block).xor(ink.least_charge[bit]))
  })

  up.choose(below_most, above_least)
}

// Adds 1 to the charge of those of the pixels that are in `up`, and subtracts 1 for the rest of
// them.
inline fn add_charge(edit state: Planes, block: u32, pixels: Tile, up: Tile) {
  var carry = copy pixels
  each_bit(state.charge_bits, bit => sliced.ripple(edit state.charge(bit, block), edit carry, up))
}

// The pixels whose latest request hasn't been started.
pub inline fn waiting(state: Planes, block: u32) -> Tile {
  (wanted, goal) = (state.load(planes.wanted, block), state.load(planes.goal, block))
  wanted[0].xor(goal[0]).plus(wanted[1].xor(goal[1]))
}

pub inline fn due(state: Planes, block: u32) -> Tile { state.load(planes.due, block)[0] }

pub inline fn is_settled(state: Planes, block: u32) -> Bool {
  phases(state, block).running().plus(waiting(state, block)).plus(due(state, block)).is_empty()
}

pub inline fn ghosts_by_region(state: Planes, block: u32) -> [u16; 2] {
  tile.sums_by_region(state.load(planes.ghosts, block))
}

pub fn pixel_at(state: Planes, block: u32, x: Column, y: Row, ink: Ink) -> Pixel {
  bits = phases(state, block)
  phase = phase_of(bits.cleaning.has(x, y), bits.up.has(x, y), bits.down.has(x, y))
  goal = Shade.all[number_at(state.load(planes.goal, block), x, y)]
  position = number_at(state.load(planes.position, block), x, y)

  sign_bit = state.charge_bits - 1
  var charge = -Int(state.charge(sign_bit, block).has(x, y))
  for bit in reverse 0..sign_bit {
    charge = 2 * charge + Int(state.charge(bit, block).has(x, y))
  }

  if phase is :lightening | :darkening { charge -= pixel.press(goal) }

  Pixel {
    wanted: Shade.all[number_at(state.load(planes.wanted, block), x, y)],
    goal,
    phase,
    position,
    imbalance: charge + position - ink.span(),
    ghosts: number_at(state.load(planes.ghosts, block), x, y),
    is_due: due(state, block).has(x, y),
  }
}
