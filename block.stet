// The rules of pixel.stet, for all 512 pixels of a block at once.
//
// In most ticks a block's pixels only carry on with quick sequences. So the planes that it takes to
// start a sequence, or to clean, are left in memory unless some pixel needs them.
//
// In place of a pixel's imbalance, the planes have its trapped charge, so that testing the limit
// takes no addition. A quick sequence's press is added to that ahead of time, as the sequence
// starts.
part proofs/block

import ./pixel { Ink, Phase, Pixel, Shade }
import ./planes { Planes, SlicedCharge }
import ./proofs/cell { Cell }
import ./proofs/sums { over_spots }
import ./sliced { equal, holding, nudge, number_at, repeated, select }
import ./tile { Column, Row, Spot, Tally, Tile, spot_at, value_at }
import ./totals { Count }

// A phase's three bits, which a step can use without decoding them.
data Phases { cleaning: Tile, up: Tile, down: Tile }

table phase_of(cleaning: Bool, up: Bool, down: Bool) -> Phase {
  false | false | false => :idle
  false | true  | false => :lightening
  false | false | true  => :darkening
  false | true  | true  => :pressed
  true  | _     | true  => :flashing_black
  true  | true  | false => :flashing_white
  true  | false | false => :landing
}

inline fn Phases.running(self) -> Tile { @cleaning.plus(@up).plus(@down) }

// A step keeps the phases in registers, so until it ends, a cell's phase is the one that's here.
spec fn Phases.cell(self, state: Planes, block: u32, spot: Int) -> Cell {
  Cell {
    ..state.cell(block, spot),
    cleaning: @cleaning.holds(spot),
    up: @up.holds(spot),
    down: @down.holds(spot),
  }
}

inline fn phases(state: Planes, block: u32) -> Phases {
  require block < state.stride
  claim every spot: Spot { result.cell(state, block, spot) == state.cell(block, spot) }

  [up, down] = state.load(planes.heading, block)
  Phases { cleaning: state.load(planes.cleaning, block)[0], up, down }
}

// Every pixel is white, and at rest. The planes are made for the ink's rating, which is the limit
// that the panel starts with, so they have room for the charge under any limit that's set later.
pub fn blank_planes(block_count: u32, rated: Ink) -> Planes {
  claim result.stride >= block_count and result.can_hold(rated.imbalance_limit)
  claim every block in 0..block_count, spot: Spot { result.cell(block, spot) == Cell.blank(rated) }

  // The rating is the most charge that can be trapped either way, and one more bit has the sign.
  charge_bits = max(rated.imbalance_limit.bit_width() + 1, planes.least_charge_bits)
  var state = Planes.new(block_count, charge_bits)
  state.fill(planes.wanted, Int(Shade.white))
  state.fill(planes.goal, Int(Shade.white))
  state.fill(planes.position, rated.span())
  state
}

// An Ink's numbers, spread over a block ahead of time.
pub type SlicedInk {
  dark: [Tile; 4],
  light: [Tile; 4],
  white: [Tile; 4],
  // A press may take a pixel's charge down to the floor, or up to the ceiling. They don't bound the
  // charge itself, since a pixel keeps what it trapped under a wider limit until it's cleaned.
  press_floor: SlicedCharge,
  press_ceiling: SlicedCharge,
  pub readonly plain: Ink,
}
  claim every spot: Spot { value_at(@dark, spot) == @plain.position_of(:dark) }
  claim every spot: Spot { value_at(@light, spot) == @plain.position_of(:light) }
  claim every spot: Spot { value_at(@white, spot) == @plain.position_of(:white) }
  claim @press_floor.amount == @plain.span() - @plain.imbalance_limit
  claim @press_ceiling.amount == @plain.imbalance_limit

pub fn SlicedInk.new(ink: Ink) -> SlicedInk {
  claim result.plain == ink

  SlicedInk {
    plain: ink,
    dark: repeated<4>(ink.position_of(:dark)),
    light: repeated<4>(ink.position_of(:light)),
    white: repeated<4>(ink.position_of(:white)),
    press_floor: SlicedCharge.new(i8(ink.span() - ink.imbalance_limit)),
    press_ceiling: SlicedCharge.new(i8(ink.imbalance_limit)),
  }
}

// What has happened in the blocks that were stepped.
pub data Counts {
  region_steps: Int = 0,
  pulses: Tally = Tally.new(),
  // These are among the pulses above.
  cleaning_pulses: Tally = Tally.new(),
  shade_changes: Tally = Tally.new(),
  quick_sequences: Tally = Tally.new(),
  // One for each of those quick sequences whose pixel could hold another ghost.
  ghosts_made: Tally = Tally.new(),
  ghosts_wiped: Tally = Tally.new(),
}

pub spec fn Counts.tally(self, count: Count) -> Tally {
  match count {
    :pulses => @pulses
    :cleaning_pulses => @cleaning_pulses
    :shade_changes => @shade_changes
    :quick_sequences => @quick_sequences
    :ghosts_made => @ghosts_made
    :ghosts_wiped => @ghosts_wiped
  }
}

// What a block's next tick adds to a total.
pub spec fn adds_to(count: Count, state: Planes, block: Int, ink: Ink) -> Int {
  opaque
  over_spots(spot => state.cell(block, spot).adds_to(count, ink))
}

spec fn ghosts_lost(from: Planes, to: Planes, block: Int, spot: Int) -> Int {
  from.cell(block, spot).ghosts - to.cell(block, spot).ghosts
}

spec fn is_busy(state: Planes, block: Int, half: Int) -> Bool {
  any spot: Spot {
    tile.half_of(spot) == half and not state.cell(block, spot).is_settled()
  }
}

// How many of a block's regions aren't settled.
pub spec fn busy_regions(state: Planes, block: Int) -> Int {
  opaque

  claim 0 <= result <= 2

  Int(is_busy(state, block, 0)) + Int(is_busy(state, block, 1))
}

pub data Outcome {
  is_settled: Bool = false,
  has_moved: Bool = false,
  have_ghosts_changed: Bool = false,
}

// Whether it's what comes of a block's next tick.
pub spec fn Outcome.describes(self, state: Planes, block: Int, ink: Ink) -> Bool {
  @is_settled == comes_to_rest(state, block, ink)
    and (@have_ghosts_changed or keeps_ghosts(state, block, ink))
    and (@have_ghosts_changed or @has_moved or keeps_grays(state, block, ink))
}

pub spec fn is_at_rest(state: Planes, block: Int) -> Bool {
  every spot: Spot { state.cell(block, spot).is_settled() }
}

pub spec fn comes_to_rest(state: Planes, block: Int, ink: Ink) -> Bool {
  opaque
  every spot: Spot { state.cell(block, spot).stepped(ink).is_settled() }
}

pub spec fn keeps_ghosts(state: Planes, block: Int, ink: Ink) -> Bool {
  opaque
  every spot: Spot {
    state.cell(block, spot).stepped(ink).ghosts == state.cell(block, spot).ghosts
  }
}

pub spec fn keeps_grays(state: Planes, block: Int, ink: Ink) -> Bool {
  opaque
  every spot: Spot {
    was = state.cell(block, spot)
    was.stepped(ink).position == was.position and was.stepped(ink).ghosts == was.ghosts
  }
}

pub spec fn is_sound(state: Planes, block: u32, ink: Ink) -> Bool {
  state.can_hold(ink.imbalance_limit) and every spot: Spot {
    state.cell(block, spot).is_sound(ink) and state.cell(block, spot).has_set_off(ink)
  }
}

internal inline fn step(
  edit state: Planes,
  block: u32,
  ink: SlicedInk,
  edit counts: Counts,
) -> Outcome {
  require block < state.stride
  proved require is_sound(state, block, ink.plain)
  claim state.only_differs_in(block, old state)
  claim every spot: Spot {
    state.cell(block, spot) == (old state).cell(block, spot).stepped(ink.plain)
  }

  claim result.describes(old state, block, ink.plain)
  claim counts.region_steps == old counts.region_steps + busy_regions(old state, block)
  claim every count: Count {
    counts.tally(count)
      .has_gained((old counts).tally(count), adds_to(count, old state, block, ink.plain))
  }

  var phase = phases(state, block)
  running = phase.running()
  asking = waiting(state, block).plus(due(state, block))
  counts.region_steps += count_busy_regions(state, block, running.plus(asking))

  // These requests have to wait for a later tick.
  queued = waiting(state, block).among(running)
  var has_stained = false
  if not asking.minus(running).is_empty() {
    has_stained = start_sequences(edit state, block, edit phase, ink, edit counts)
  } else {
    proof adds_up(:shade_changes, state, block, ink.plain, _ => 0)
    proof adds_up(:quick_sequences, state, block, ink.plain, _ => 0)
    proof adds_up(:ghosts_made, state, block, ink.plain, _ => 0)
  }

  spec started = state
  prove every spot: Spot {
    phase.cell(state, block, spot) == (old state).cell(block, spot).started(ink.plain)
  }

  (has_moved, has_wiped) = run_sequences(edit state, block, edit phase, ink, edit counts)
  prove every spot: Spot {
    state.cell(block, spot) == (old state).cell(block, spot).stepped(ink.plain)
  }

  // Every pixel that's still in a sequence has just had a pulse.
  pulsed = phase.running()
  counts.pulses.add(pulsed)
  proof adds_up(:pulses, old state, block, ink.plain, spot => Int(pulsed.holds(spot)))
  proof adds_up(
    :cleaning_pulses,
    old state,
    block,
    ink.plain,
    spot => Int(phase.cleaning.holds(spot)),
  )
  proof adds_up(
    :ghosts_wiped,
    old state,
    block,
    ink.plain,
    spot => ghosts_lost(started, state, block, spot),
  )

  unsettled = pulsed.plus(queued).plus(due(state, block))
  prove every spot: Spot {
    unsettled.holds(spot) != state.cell(block, spot).is_settled()
  }

  Outcome {
    is_settled: unsettled.is_empty(),
    has_moved,
    have_ghosts_changed: has_stained or has_wiped,
  }
}

inline fn count_busy_regions(state: Planes, block: u32, busy: Tile) -> Int {
  proved require every spot: Spot { busy.holds(spot) != state.cell(block, spot).is_settled() }
  claim result == busy_regions(state, block)

  Int(busy.touches(0)) + Int(busy.touches(1))
}

// Starts a sequence in each idle pixel that needs one, and returns whether any got a ghost by it.
inline fn start_sequences(
  edit state: Planes,
  block: u32,
  edit phase: Phases,
  ink: SlicedInk,
  edit counts: Counts,
) -> Bool {
  require block < state.stride
  proved require is_sound(state, block, ink.plain)
  proved require every spot: Spot { phase.cell(state, block, spot) == state.cell(block, spot) }
  claim state.only_differs_in(block, old state) and phase.has_all_cleaning(state, block)
  claim every spot: Spot {
    phase.cell(state, block, spot) == (old state).cell(block, spot).started(ink.plain)
  }

  claim result or every spot: Spot {
    state.cell(block, spot).ghosts == (old state).cell(block, spot).ghosts
  }

  claim counts.shade_changes.has_gained(
    old counts.shade_changes,
    adds_to(:shade_changes, old state, block, ink.plain),
  )
  claim counts.quick_sequences.has_gained(
    old counts.quick_sequences,
    adds_to(:quick_sequences, old state, block, ink.plain),
  )
  claim counts.ghosts_made.has_gained(
    old counts.ghosts_made,
    adds_to(:ghosts_made, old state, block, ink.plain),
  )

  (wanted, goal) = (state.load(planes.wanted, block), state.load(planes.goal, block))
  running = phase.running()
  changing = waiting(state, block).minus(running)
  starting = changing.plus(due(state, block).minus(running))
  counts.shade_changes.add(changing)

  is_gray = wanted[0].xor(wanted[1])
  quick = changing.minus(due(state, block)).minus(out_of_room(state, block, wanted, ink))
  counts.quick_sequences.add(quick)
  state.store(planes.goal, block, select(running, goal, wanted))
  state.add_charge(block, quick.minus(is_gray), wanted[0])

  // The first bit in which the two shades differ says which is lighter.
  lightening = quick.among(wanted[1].xor(goal[1]).choose(wanted[1], wanted[0]))
  phase.cleaning = phase.cleaning.plus(starting.minus(quick))
  phase.up = phase.up.plus(lightening)
  phase.down = phase.down.plus(starting.minus(lightening))

  spec unstained = state
  has_stained = stain(edit state, block, quick, edit counts)
  proof adds_up(:shade_changes, old state, block, ink.plain, spot => Int(changing.holds(spot)))
  proof adds_up(:quick_sequences, old state, block, ink.plain, spot => Int(quick.holds(spot)))
  proof adds_up(
    :ghosts_made,
    old state,
    block,
    ink.plain,
    spot => ghosts_lost(state, unstained, block, spot),
  )
  has_stained
}

// Whether the planes have no pixel as cleaning that these phases haven't.
spec fn Phases.has_all_cleaning(self, state: Planes, block: u32) -> Bool {
  every spot: Spot {
    @cleaning.holds(spot) or not state.cell(block, spot).cleaning
  }
}

// The pixels that a quick sequence to the wanted shade would take past the limit.
inline fn out_of_room(state: Planes, block: u32, wanted: [Tile; 2], ink: SlicedInk) -> Tile {
  require block < state.stride
  proved require state.can_hold(ink.plain.imbalance_limit)
  claim every spot: Spot {
    result.holds(spot) == state.cell(block, spot).is_out_of_room(value_at(wanted, spot), ink.plain)
  }

  // These are the pixels whose charge would be past the floor or the ceiling, once any press is
  // added. A sequence to black can only pass the floor, and any other only the ceiling.
  (to_white, to_gray) = (wanted[0].among(wanted[1]), wanted[0].xor(wanted[1]))
  over_ceiling = state.charged_above(ink.press_ceiling, block, or_at: to_white)
  under_floor = state.charged_to(ink.press_floor, block)
  overcharged = wanted[0].plus(wanted[1]).choose(over_ceiling, under_floor)
  if over_ceiling.among(to_gray).is_empty() { return overcharged }

  // A gray stops short of the white wall, so a pixel that's over the ceiling may still have room
  // for it. There are only such pixels after the limit has been lowered.
  for_dark = with_room_at(:dark, state, block, ink.plain)
  for_light = with_room_at(:light, state, block, ink.plain)
  overcharged.minus(wanted[0].choose(for_dark, for_light).among(to_gray))
}

// The pixels whose imbalance would be no more than the limit if their particles lay at a shade.
inline fn with_room_at(shade: Shade, state: Planes, block: u32, ink: Ink) -> Tile {
  require block < state.stride
  claim every spot: Spot {
    imbalance = state.cell(block, spot).charge + ink.position_of(shade) - ink.span()
    result.holds(spot) == (imbalance <= ink.imbalance_limit)
  }

  most = ink.imbalance_limit + ink.span() - ink.position_of(shade)
  if most >= 1 << (state.charge_bits - 1) { return Tile.full() }  // No plane holds so much.
  Tile.full().minus(state.charged_above(SlicedCharge.new(i8(most)), block, or_at: Tile.empty()))
}

// Leaves a ghost on those of the pixels that can hold another, and returns whether there were any.
inline fn stain(edit state: Planes, block: u32, pixels: Tile, edit counts: Counts) -> Bool {
  require block < state.stride
  claim state.only_differs_in(block, old state)
  claim every spot: Spot {
    was = (old state).cell(block, spot)
    ghosts = min(was.ghosts + Int(pixels.holds(spot)), pixel.max_ghosts)
    state.cell(block, spot) == Cell { ..was, ghosts } and (result or ghosts == was.ghosts)
  }

  claim counts.ghosts_made.has_counted(
    old counts.ghosts_made,
    spot => ghosts_lost(state, old state, block, spot),
  )

  var ghosts = state.load(planes.ghosts, block)
  stained = pixels.minus(holding(ghosts, pixel.max_ghosts))
  nudge(edit ghosts, stained, Tile.full())
  state.store(planes.ghosts, block, ghosts)
  counts.ghosts_made.add(stained)
  not stained.is_empty()
}

// Gives each pixel that's in a sequence its voltage for this tick. Returns whether any particles
// moved, and whether any ghosts may have been wiped.
inline fn run_sequences(
  edit state: Planes,
  block: u32,
  edit phase: Phases,
  ink: SlicedInk,
  edit counts: Counts,
) -> (Bool, Bool) {
  require block < state.stride
  proved require phase.has_all_cleaning(state, block), state.can_hold(ink.plain.imbalance_limit)
  proved require every spot: Spot { phase.cell(state, block, spot).is_sound(ink.plain) }
  claim state.only_differs_in(block, old state)
  claim every spot: Spot { phase.cell(state, block, spot) == state.cell(block, spot) }
  claim every spot: Spot {
    was = (old phase).cell(old state, block, spot)
    now = state.cell(block, spot)
    now == was.driven(ink.plain)
      and (result.0 or now.position == was.position)
      and (result.1 or now.ghosts == was.ghosts)
  }

  claim counts.cleaning_pulses.has_counted(old counts.cleaning_pulses, spot => {
    Int(phase.cleaning.holds(spot))
  })

  claim counts.ghosts_wiped.has_counted(
    old counts.ghosts_wiped,
    spot => ghosts_lost(old state, state, block, spot),
  )

  var position = state.load(planes.position, block)
  places = places_of(position, state.load(planes.goal, block), ink)
  var moving = steer(state, block, edit phase, places.at_goal), has_wiped = false
  prove every spot: Spot {
    phase.cell(state, block, spot) == (old phase).cell(state, block, spot).steered(ink.plain)
  }

  if not phase.cleaning.is_empty() {
    has_wiped = clean(edit state, block, edit phase, places, ink, edit counts)
    moving = moving.plus(phase.cleaning.minus(places.at_wall(phase)))
  }

  prove every spot: Spot {
    was = (old phase).cell(old state, block, spot)
    phase.cell(state, block, spot) == was.steered(ink.plain).cleaned(ink.plain)
      and moving.holds(spot) == was.will_move(ink.plain)
  }

  spec wiped = state
  nudge(edit position, moving, phase.up)
  state.store(planes.position, block, position)
  state.store(planes.heading, block, [phase.up, phase.down])
  proof sums.same_amounts(
    spot => ghosts_lost(old state, wiped, block, spot),
    spot => ghosts_lost(old state, state, block, spot),
  )

  (not moving.is_empty(), has_wiped)
}

// The pixels whose particles are at each place that a sequence can turn or end.
data Places { at_black: Tile, at_white: Tile, at_goal: Tile }

spec fn Places.is_right(self, spot: Spot, position: Int, goal: Int, ink: Ink) -> Bool {
  @at_black.holds(spot) == (position == 0)
    and @at_white.holds(spot) == (position == ink.span())
    and @at_goal.holds(spot) == (position == ink.position_of(cell.shade_of(goal)))
}

inline fn places_of(position: [Tile; 4], goal: [Tile; 2], ink: SlicedInk) -> Places {
  claim every spot: Spot {
    result.is_right(spot, value_at(position, spot), value_at(goal, spot), ink.plain)
  }

  (at_black, at_white) = (holding(position, 0), equal(position, ink.white))
  at_darker = goal[0].choose(equal(position, ink.dark), at_black)
  at_lighter = goal[0].choose(at_white, equal(position, ink.light))
  Places { at_black, at_white, at_goal: goal[1].choose(at_lighter, at_darker) }
}

// The pixels whose particles have a wall in their way.
inline fn Places.at_wall(self, phase: Phases) -> Tile { phase.up.choose(@at_white, @at_black) }

// A quick sequence that has arrived presses once if it's at a wall, and otherwise rests. Returns
// the pixels whose quick sequences haven't arrived.
inline fn steer(state: Planes, block: u32, edit phase: Phases, at_goal: Tile) -> Tile {
  require block < state.stride
  claim every spot: Spot {
    was = (old phase).cell(state, block, spot)
    phase.cell(state, block, spot) == (if at_goal.holds(spot) { was.arrived() } else { was })
      and result.holds(spot) == (was.is_running() and not was.cleaning and not at_goal.holds(spot))
  }

  goal = state.load(planes.goal, block)
  arrived = at_goal.minus(phase.cleaning)
  pressing = phase.up.xor(phase.down).minus(goal[0].xor(goal[1]))
  moving = phase.up.plus(phase.down).minus(at_goal).minus(phase.cleaning)
  phase.up = arrived.choose(pressing, phase.up)
  phase.down = arrived.choose(pressing, phase.down)
  moving
}

// Does all of a cleaning sequence's tick but move the particles. Returns whether any pixel was
// wiped.
inline fn clean(
  edit state: Planes,
  block: u32,
  edit phase: Phases,
  places: Places,
  ink: SlicedInk,
  edit counts: Counts,
) -> Bool {
  require block < state.stride
  proved require state.can_hold(ink.plain.imbalance_limit)
  proved require every spot: Spot {
    now = phase.cell(state, block, spot)
    places.is_right(spot, now.position, now.goal, ink.plain)
  }

  claim state.only_differs_in(block, old state)
  claim every spot: Spot {
    state.cell(block, spot).cleaning == phase.cleaning.holds(spot)
  }

  claim every spot: Spot {
    was = (old phase).cell(old state, block, spot)
    now = phase.cell(state, block, spot)
    if not was.cleaning or was.is_sound(ink.plain) {
      now == was.cleaned(ink.plain) and (result or now.ghosts == was.ghosts)
    }
  }

  claim counts.cleaning_pulses.has_counted(old counts.cleaning_pulses, spot => {
    Int(phase.cleaning.holds(spot))
  })

  claim counts.ghosts_wiped.has_counted(
    old counts.ghosts_wiped,
    spot => ghosts_lost(old state, state, block, spot),
  )

  white_done = end_flashes(state, block, edit phase, places)
  has_wiped = not white_done.is_empty()
  if has_wiped { wipe_ghosts(edit state, block, white_done, edit counts) }

  // That's the flashes done, and the landing comes next.
  prove every spot: Spot {
    phase.cell(state, block, spot) == (old phase).cell(old state, block, spot).flashed(ink.plain)
  }

  spec wiped = state
  land(edit state, block, edit phase, places.at_goal)
  counts.cleaning_pulses.add(phase.cleaning)

  // A pulse is trapped if a wall is in the particles' way.
  state.add_charge(block, phase.cleaning.among(places.at_wall(phase)), phase.up)
  proof sums.same_amounts(
    spot => ghosts_lost(old state, wiped, block, spot),
    spot => ghosts_lost(old state, state, block, spot),
  )

  has_wiped
}

// A flash is over once the particles are at its wall, and it has no more charge to pay back.
// Returns the pixels whose white flash has ended.
inline fn end_flashes(state: Planes, block: u32, edit phase: Phases, places: Places) -> Tile {
  require block < state.stride

  negative = state.negative(block)
  paid_back = negative.plus(state.charged_to(SlicedCharge.new(0), block))
  black_done = phase.cleaning.among(phase.down).among(places.at_black).among(paid_back)
  white_done = phase.cleaning.among(phase.up).among(places.at_white).minus(negative)
  phase.up = phase.up.xor(black_done).xor(white_done)
  phase.down = phase.down.xor(black_done)
  white_done
}

inline fn wipe_ghosts(edit state: Planes, block: u32, pixels: Tile, edit counts: Counts) {
  require block < state.stride
  claim state.only_differs_in(block, old state)
  claim every spot: Spot {
    was = (old state).cell(block, spot)
    state.cell(block, spot)
      == Cell { ..was, ghosts: if pixels.holds(spot) { 0 } else { was.ghosts } }
  }

  claim counts.ghosts_wiped.has_counted(
    old counts.ghosts_wiped,
    spot => ghosts_lost(old state, state, block, spot),
  )

  ghosts = state.load(planes.ghosts, block)
  counts.ghosts_wiped.add_numbers(select(pixels, ghosts, repeated<4>(0)))
  state.store(planes.ghosts, block, select(pixels, repeated<4>(0), ghosts))
}

// Ends each cleaning sequence that's past its flashes and at its goal.
inline fn land(edit state: Planes, block: u32, edit phase: Phases, at_goal: Tile) {
  require block < state.stride
  claim state.only_differs_in(block, old state)
  claim every spot: Spot {
    state.cell(block, spot).cleaning == phase.cleaning.holds(spot)
  }

  claim every spot: Spot {
    was = (old phase).cell(old state, block, spot)
    phase.cell(state, block, spot) == was.landed(at_goal.holds(spot))
  }

  landed = phase.cleaning.minus(phase.up).minus(phase.down).among(at_goal)
  phase.cleaning = phase.cleaning.minus(landed)
  state.store(planes.cleaning, block, [phase.cleaning])
  state.store(planes.due, block, [due(state, block).minus(landed)])
}

// The pixels whose latest request hasn't been started.
pub inline fn waiting(state: Planes, block: u32) -> Tile {
  require block < state.stride
  claim every spot: Spot { result.holds(spot) == state.cell(block, spot).is_waiting() }

  (wanted, goal) = (state.load(planes.wanted, block), state.load(planes.goal, block))
  wanted[0].xor(goal[0]).plus(wanted[1].xor(goal[1]))
}

pub inline fn due(state: Planes, block: u32) -> Tile {
  require block < state.stride
  claim every spot: Spot { result.holds(spot) == state.cell(block, spot).due }

  state.load(planes.due, block)[0]
}

// The pixels whose ink lies at the shade that's wanted, and won't move again in this sequence.
pub inline fn showing(state: Planes, block: u32, ink: SlicedInk) -> Tile {
  require block < state.stride
  claim every spot: Spot {
    result.holds(spot) == state.cell(block, spot).is_showing(ink.plain)
  }

  phase = phases(state, block)
  places = places_of(state.load(planes.position, block), state.load(planes.goal, block), ink)

  // The only flash that the ink stays in is a white one that has reached its goal.
  leaving = phase.cleaning.among(phase.down.plus(phase.up.minus(places.at_white)))
  places.at_goal.minus(leaving).minus(waiting(state, block))
}

pub inline fn is_settled(state: Planes, block: u32) -> Bool {
  require block < state.stride
  claim result == is_at_rest(state, block)

  phases(state, block).running().plus(waiting(state, block)).plus(due(state, block)).is_empty()
}

// Whether all of a block's pixels can be held to an ink's limit, which may be tighter than theirs.
internal inline fn can_keep_to(state: Planes, block: u32, ink: SlicedInk) -> Bool {
  require block < state.stride
  proved require state.can_hold(ink.plain.imbalance_limit)
  proved require every spot: Spot {
    now = state.cell(block, spot)
    now.can_keep_to(ink.plain)
      or not (ink.press_floor.amount <= now.charge <= ink.press_ceiling.amount)
  }

  claim result == every spot: Spot { state.cell(block, spot).can_keep_to(ink.plain) }

  // Any pixel can if that limit would have let its charge in, so few blocks need a closer look.
  enough = state.charged_above(ink.press_floor, block, or_at: Tile.full())
  too_much = state.charged_above(ink.press_ceiling, block, or_at: Tile.empty())
  doubtful = Tile.full().minus(enough).plus(too_much)
  if doubtful.is_empty() { return true }

  for y in 0..tile.side {
    for x in 0..tile.block_width {
      invariant every spot: Spot {
        is_done = tile.row_of(spot) < y or (tile.row_of(spot) == y and tile.column_of(spot) < x)
        not is_done or state.cell(block, spot).can_keep_to(ink.plain)
      }

      if not doubtful.has(x, y) { continue }
      least = pixel_at(state, block, x, y, ink.plain).least_limit(ink.plain)
      if least > ink.plain.imbalance_limit { return false }
    }
  }

  true
}

pub fn pixel_at(state: Planes, block: u32, x: Column, y: Row, ink: Ink) -> Pixel {
  require block < state.stride
  claim result == state.cell(block, spot_at(x, y)).pixel(ink)

  bits = phases(state, block)
  phase = phase_of(bits.cleaning.has(x, y), bits.up.has(x, y), bits.down.has(x, y))
  goal = Shade.all[number_at(state.load(planes.goal, block), x, y)]
  position = number_at(state.load(planes.position, block), x, y)

  var charge: Int = state.charge_of(block, x, y)
  if phase is :lightening | :darkening { charge -= pixel.press(goal) }

  Pixel {
    wanted: Shade.all[number_at(state.load(planes.wanted, block), x, y)],
    goal,
    phase,
    position,
    imbalance: charge + position - ink.span(),
    ghosts: number_at(state.load(planes.ghosts, block), x, y),
    is_due: due(state, block).has(x, y),
  }
}
