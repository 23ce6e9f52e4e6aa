// Simulates the electronic paper of a pocket console.
//
// Draw on a Panel whenever you like, and call `step` once for each tick. Drawing only records what
// each pixel should become. The ink follows over the next ticks, a voltage sequence at a time.

pub module

import cpu/simd512
import ./block
import ./cell
import ./cleaner { Cleaner }
import ./drawing as drawings { Drawing }
import ./energy
import ./frame
import ./gray
import ./grid { Grid }
import ./meter { Meter }
import ./picture
import ./pixel
import ./progress
import ./ranking
import ./region
import ./report
import ./sheet { Sheet }
import ./sweep
import ./tile { Spot }
import ./totals { Count, increase }
import ./work_list { WorkList }

pub type Extent = grid.Extent
pub type Rect = grid.Rect
pub type Shade = pixel.Shade
pub type Picture = picture.Picture
pub type UnknownSymbol = picture.UnknownSymbol
pub type WrongGrayCount = picture.WrongGrayCount
pub type Ink = pixel.Ink
pub type TicksPerShade = pixel.TicksPerShade
pub type ImbalanceLimit = pixel.ImbalanceLimit
pub type Phase = pixel.Phase
pub type Pixel = pixel.Pixel
pub type Cleaning = cleaner.Cleaning
pub type Tolerance = cleaner.Tolerance
pub type RegionCount = cleaner.RegionCount
pub type Frame = frame.Frame
pub type Totals = totals.Totals
pub type Energy = energy.Energy
pub type Prices = energy.Prices
pub type Picojoules = energy.Picojoules
pub type Report = report.Report
pub type Updates = report.Updates
pub type Percent = report.Percent

// A region is this many pixels wide and high, or fewer at the right and bottom edges.
pub const region_side = tile.side

// The most ghosts that a region can hold. As a tolerance, it turns that kind of cleaning off.
pub const max_region_ghosts = cleaner.max_region_ghosts

pub type Panel {
  sheet: Sheet,
  shown: Frame,
  unpainted: WorkList,
  cleaner: Cleaner,
  // The blocks that the cleaner has yet to rank again.
  unranked: WorkList,
  is_awake: Bool = false,
  // It's boxed, so that a panel that isn't measured has no room for a report.
  meter: Box<Meter>? = none,
  pub readonly totals: Totals = Totals {},
}
  where shown.width == sheet.grid.width,
    shown.height == sheet.grid.height,
    shown.grays.size == sheet.grid.width * sheet.grid.height,
    cleaner.block_count == sheet.block_count,
    unranked.block_count == sheet.block_count,
    unpainted.block_count == sheet.block_count
  claim @cleaner.follows(@sheet.planes, @unranked)
  claim if @meter is some(it) { it.value.follows(@sheet) }
  claim @totals.ticks >= 0
  claim frame.shows(@shown, @sheet, @unpainted)
  claim every number: u32 {
    if @unpainted.has(number) { number < @sheet.block_count }
  }
  // A caller never finds a block unpainted, so none is painted again for an old change either.
  claim every pub method {
    if (old @unpainted).is_empty() { @unpainted.is_empty() }
  }
  // So a turn that's given now is later than any before it, and than having had none.
  claim every pub method {
    if (old self).turns_are_past() { @turns_are_past() }
  }
  // Only their own setters change the limit and the play tolerance, and the rest is fixed.
  claim every method { @sheet.rating == old @sheet.rating }
  claim every method except [set_imbalance_limit] { @sheet.is_like(old @sheet) }
  claim every method except [set_play_tolerance] { @cleaner.policy == old @cleaner.policy }

spec fn Panel.turns_are_past(self) -> Bool {
  every number in 0..2 * @sheet.block_count { @cleaner.last_turn(number) < @totals.ticks }
}

// The ink's imbalance limit is less than it takes to turn a white pixel black.
pub data LimitTooTight { least: Int }

LimitTooTight is Shown {
  fn text(self) -> Text { "this ink needs an imbalance_limit of at least {@least}" }
}

// The limit is above the one that the panel was made with, which is all that its ink is rated for.
pub data LimitAboveRating { rating: Int }

LimitAboveRating is Shown {
  fn text(self) -> Text {
    "this ink is rated for an imbalance_limit of at most {@rating}"
  }
}

// A pixel is past the limit already, or its sequence or its next cleaning would take it past.
pub data TooMuchCharge {}

TooMuchCharge is Shown {
  fn text(self) -> Text {
    "a pixel has too much charge for this imbalance_limit until it's cleaned"
  }
}

// A new panel is white, with no ghosts and no imbalance.
pub fn Panel.new(
  width: Extent,
  height: Extent,
  ink: Ink = Ink {},
  cleaning: Cleaning = Cleaning {},
) -> Panel fails LimitTooTight {
  claim never panics
  claim fails == (ink.imbalance_limit < 3 * ink.ticks_per_shade)
  claim if succeeds {
    result.sheet.grid == Grid { width, height }
      and result.sheet.ink.plain == ink
      and result.sheet.rating == ink.imbalance_limit
      and result.cleaner.policy == cleaning
  }

  claim if succeeds { result.unpainted.is_empty() and result.meter is none }
  claim if succeeds { result.totals == Totals {} and not result.is_awake }
  claim if succeeds {
    result.turns_are_past() and every number in 0..2 * result.sheet.block_count {
      result.cleaner.last_turn(number) == ranking.no_turn
    }
  }

  claim if succeeds {
    every y in 0..height, x in 0..width { result.pixel(x, y) == Pixel.blank(ink) }
  }

  if not ink.is_usable() { fail LimitTooTight { least: ink.span() } }
  blank = Sheet.new(Grid { width, height }, ink)
  unranked = WorkList.new(blank.block_count)
  Panel {
    shown: Frame.blank(blank.grid),
    unpainted: WorkList.new(blank.block_count),
    cleaner: Cleaner.new(cleaning, blank, unranked),
    unranked,
    sheet: blank,
  }
}

pub fn Panel.bounds(self) -> Rect {
  Rect { x: 0, y: 0, width: @sheet.grid.width, height: @sheet.grid.height }
}

pub fn Panel.imbalance_limit(self) -> ImbalanceLimit {
  claim result == @sheet.ink.plain.imbalance_limit and result <= @sheet.rating

  @sheet.ink.plain.imbalance_limit
}

// Sequences are chosen by this limit from the next tick on, and those that have begun go on. If
// it's refused, nothing changes. No pixel has too much charge once the panel has settled with a
// play tolerance of 0.
pub fn Panel.set_imbalance_limit(edit self, limit: ImbalanceLimit)
    fails LimitTooTight | LimitAboveRating | TooMuchCharge {
  claim never panics
  claim terminates

  // It's refused for just these reasons.
  spec was = old @sheet
  spec is_in_range = 3 * was.ink.plain.ticks_per_shade <= limit <= was.rating
  claim (fails LimitTooTight) == (limit < 3 * was.ink.plain.ticks_per_shade)
  claim (fails LimitAboveRating) == (limit > was.rating)
  claim (fails TooMuchCharge) == (is_in_range and (old self).has_a_pixel_that_needs_more(limit))

  // Only the limit changes, if anything does.
  claim @imbalance_limit() == if succeeds { limit } else { (old self).imbalance_limit() }
  claim if succeeds { @sheet.has_taken(limit, was) } else { identical(@sheet, was) }
  claim identical(self, Panel { ..old self, sheet: @sheet })
  claim every x: Int, y: Int { @pixel(x, y) == (old self).pixel(x, y) }

  ink = @sheet.ink.plain.with_limit(limit)
  if not ink.is_usable() { fail LimitTooTight { least: ink.span() } }
  if limit > @sheet.rating { fail LimitAboveRating { rating: @sheet.rating } }
  if not @sheet.set_limit(limit) { fail TooMuchCharge {} }
  proof if @meter is some(it) {
    meter.follows_through_a_new_limit(it.value, @sheet, old @sheet)
  }
}

spec fn Panel.has_a_pixel_that_needs_more(self, limit: Int) -> Bool {
  any number in 0..@sheet.block_count, spot: Spot {
    @sheet.planes.cell(number, spot).pixel(@sheet.ink.plain).least_limit(@sheet.ink.plain) > limit
  }
}

pub fn Panel.play_tolerance(self) -> Tolerance { @cleaner.policy.play_tolerance }

// Regions are chosen by this tolerance from the next tick on, and `is_settled` goes by it at once.
// A cleaning that has begun goes on.
pub fn Panel.set_play_tolerance(edit self, tolerance: Tolerance) {
  claim never panics
  claim @play_tolerance() == tolerance and @cleaner.has_taken(tolerance, old @cleaner)
  claim identical(self, Panel { ..old self, cleaner: @cleaner })

  @cleaner.set_play_tolerance(tolerance)
}

// Asks for an area to become one shade. Whatever is off the panel is left out.
pub simd fn Panel.fill(edit self, area: Rect, shade: Shade) {
  claim never panics except [increase]
  claim @totals == Totals { ..old @totals, merged_requests: @totals.merged_requests }
  claim @is_awake == old @is_awake and identical(@cleaner, old @cleaner)
  claim @has_the_same_report(old self)
  claim every x: Int, y: Int {
    if (old self).pixel(x, y) is some(was) {
      @pixel(x, y) == Pixel { ..was, wanted: if area.covers(x, y) { shade } else { was.wanted } }
    }
  }

  simd512.enable()
  increase(edit @totals.merged_requests, @sheet.draw(:filled(area, shade)))
  if edit @meter is some(it) {
    it.value.note_drawing(:filled(area, shade), @sheet, proof_only(old @sheet))
  }
}

// Asks for a picture, with its top left corner at x and y. Its clear pixels ask for nothing.
pub simd fn Panel.draw(edit self, drawing: Picture, x: Int, y: Int) {
  claim never panics except [increase]
  claim @totals == Totals { ..old @totals, merged_requests: @totals.merged_requests }
  claim @is_awake == old @is_awake and identical(@cleaner, old @cleaner)
  claim @has_the_same_report(old self)
  claim every column: Int, row: Int {
    if (old self).pixel(column, row) is some(was) {
      wanted = Drawing.placed(drawing, x, y).shade_at(column, row) else was.wanted
      @pixel(column, row) == Pixel { ..was, wanted }
    }
  }

  simd512.enable()
  increase(edit @totals.merged_requests, @sheet.draw(:placed(drawing, x, y)))
  if edit @meter is some(it) {
    it.value.note_drawing(:placed(drawing, x, y), @sheet, proof_only(old @sheet))
  }
}

// Lets one tick pass.
pub fn Panel.step(edit self) {
  claim never panics except [increase]
  claim terminates

  // The most ghosted regions are chosen for cleaning first, and equally ghosted ones take turns.
  claim (old @cleaner).should_choose(@cleaner.just_chosen, old @sheet.planes)

  // Those regions have had a turn in this tick, and no others have.
  claim @cleaner.has_given_turns(@cleaner.just_chosen, old @totals.ticks, old @cleaner)

  // No region is left waiting for one that's less ghosted, or as ghosted and served more recently.
  claim every first in 0..2 * @sheet.block_count, other in 0..2 * @sheet.block_count {
    if @cleaner.just_chosen.has(first) and not @cleaner.just_chosen.has(other) {
      not (old self).would_jump_the_queue(first, other)
    }
  }

  // The chosen regions' pixels become due, and then every pixel does just what the plain rules say.
  claim every x: Int, y: Int {
    if (old self).pixel(x, y) is some(was) {
      is_due = was.is_due or @cleaner.just_chosen.has(@sheet.grid.region_at(x, y))
      @pixel(x, y) == Pixel { ..was, is_due }.stepped(@sheet.ink.plain)
    }
  } by {
    sheet.ticks_like_a_pixel(old @sheet, @cleaner.just_chosen, @sheet, x, y)
  }

  // Every pulse, every quick sequence and every ghost is counted once.
  claim @has_counted_a_tick(old self)

  // A settled region takes no energy, and the supply is only on for one that isn't.
  claim @has_powered_a_tick(old self)

  // Only a pixel that sets off for a new shade puts off the panel's being quiet.
  claim @has_timed_the_quiet(old self)

  // Each measured pixel's updates are counted once, and none is pending on a settled panel.
  claim @has_measured_a_tick(old self)
  claim @has_none_pending_at_rest()

  @tick()
  @repaint()
}

spec fn Panel.has_the_same_report(self, earlier: Panel) -> Bool {
  was = earlier.meter else return @meter is none
  @meter is some(now) and now.value.is_unchanged(was.value)
}

spec fn Panel.has_measured_a_tick(self, earlier: Panel) -> Bool {
  was = earlier.meter else return @meter is none
  @meter is some(now) and now.value.has_ticked(was.value, @sheet)
}

spec fn Panel.has_none_pending_at_rest(self) -> Bool {
  now = @meter else return true
  now.value.report.has_none_pending() or not @sheet.unsettled.is_empty()
}

spec fn Panel.would_jump_the_queue(self, first: Int, other: Int) -> Bool {
  lead = region.ghosts_in(@sheet.planes, first) - region.ghosts_in(@sheet.planes, other)
  (turn, other_turn) = (@cleaner.last_turn(first), @cleaner.last_turn(other))
  has_waited_longer =
    turn != ranking.no_turn and (other_turn == ranking.no_turn or other_turn < turn)
  not region.is_due(@sheet.planes, other) and (lead < 0 or (lead == 0 and has_waited_longer))
}

spec fn Panel.has_counted_a_tick(self, earlier: Panel) -> Bool {
  @totals.ticks == earlier.totals.ticks + 1 and every count: Count {
    count.of(@totals) == count.of(earlier.totals) + @sheet.count_since(earlier.sheet, count)
  }
}

spec fn Panel.has_powered_a_tick(self, earlier: Panel) -> Bool {
  chosen = @cleaner.just_chosen
  @totals.region_steps == earlier.totals.region_steps + earlier.sheet.busy_regions(chosen)
    and @is_awake == (any number: u32 { earlier.sheet.has_work(chosen, number) })
    and @has_counted_the_supply(earlier)
}

spec fn Panel.has_counted_the_supply(self, earlier: Panel) -> Bool {
  @totals.awake_ticks == earlier.totals.awake_ticks + Int(@is_awake)
    and @totals.wakeups == earlier.totals.wakeups + Int(@is_awake and not earlier.is_awake)
}

spec fn Panel.has_timed_the_quiet(self, earlier: Panel) -> Bool {
  @cleaner.ticks_until_quiet
    == if @totals.shade_changes > earlier.totals.shade_changes {
      @cleaner.policy.quiet_ticks
    } else {
      max(earlier.cleaner.ticks_until_quiet - 1, 0)
    }
}

fn Panel.tick(edit self) {
  claim (old @cleaner).should_choose(@cleaner.just_chosen, old @sheet.planes)
  claim @cleaner.has_given_turns(@cleaner.just_chosen, old @totals.ticks, old @cleaner)
  claim @sheet.has_ticked(@cleaner.just_chosen, old @sheet)
  claim @has_counted_a_tick(old self)
  claim @has_powered_a_tick(old self)
  claim @has_timed_the_quiet(old self)
  claim @has_measured_a_tick(old self) and @has_none_pending_at_rest()
  claim @sheet.wants_the_same(old @sheet)
  claim if (old self).ticks_until_work() == 0 { progress.has_less_left(@sheet, old @sheet) }

  // It gives no settled block to be painted.
  claim every number: u32 {
    if not (old @sheet).has_work(@cleaner.just_chosen, number) {
      @unpainted.has(number) == (old @unpainted).has(number)
    }
  }

  proof if @sheet.unsettled.is_empty() { cleaner.is_free_at_rest(@cleaner, @sheet, @unranked) }
  @cleaner.start_regions(@totals.ticks, edit @sheet, @unranked)
  spec middle = @sheet
  proof sheet.lists_its_work(old @sheet, @cleaner.just_chosen, middle)
  proof sheet.counts_by_region(old @sheet, @cleaner.just_chosen, middle)
  proof if @meter is some(it) {
    meter.follows_through_choosing(it.value, @cleaner.just_chosen, middle, old @sheet)
  }

  @sleep_or_work()
  proof sheet.counts_by_pixel(old @sheet, @cleaner.just_chosen, middle, @sheet)
}

inline fn Panel.sleep_or_work(edit self) {
  proved require not @cleaner.is_ready()
  claim @totals.ticks == old @totals.ticks + 1 and @sheet.has_stepped(old @sheet)
  claim (old @sheet).accounts_for(old @totals, @totals)
  claim @unpainted.has_only_gained(old @sheet.unsettled, old @unpainted)
  claim @is_awake != (old @sheet).unsettled.is_empty() and @has_counted_the_supply(old self)
  claim @has_timed_the_quiet(old self)
  claim @has_measured_a_tick(old self) and @has_none_pending_at_rest()
  claim if (old @sheet).unsettled.is_empty() {
    identical(@sheet, old @sheet)
  } else {
    progress.has_less_left(@sheet, old @sheet)
  }

  if @sheet.unsettled.is_empty() {
    proof sweep.nothing_is_counted_at_rest(@sheet.planes, @sheet.block_count, @sheet.ink.plain)
    proof cleaner.is_free_at_rest(@cleaner, @sheet, @unranked)
    @sleep(1)
  } else {
    @work()
  }
}

fn Panel.work(edit self) {
  proved require not @sheet.unsettled.is_empty()
  claim @totals.ticks == old @totals.ticks + 1
  claim (old @sheet).accounts_for(old @totals, @totals)
  claim @sheet.has_stepped(old @sheet) and progress.has_less_left(@sheet, old @sheet)
  claim @unpainted.has_only_gained(old @sheet.unsettled, old @unpainted)
  claim @is_awake and @has_counted_the_supply(old self)
  claim @has_timed_the_quiet(old self)
  claim @has_measured_a_tick(old self) and @has_none_pending_at_rest()

  if not @is_awake { increase(edit @totals.wakeups, 1) }
  @is_awake = true
  increase(edit @totals.ticks, 1)
  increase(edit @totals.awake_ticks, 1)
  @cleaner.pass_time(1)

  earlier_changes = @totals.shade_changes
  @sheet.step(edit @totals, edit @unranked, edit @unpainted)
  proof progress.by_a_tick(@sheet, old @sheet)
  if @totals.shade_changes > earlier_changes { @cleaner.note_shade_change() }
  increase(edit @totals.regions_cleaned, @cleaner.catch_up(@sheet.planes, edit @unranked))
  if edit @meter is some(it) { it.value.note_tick(@sheet, proof_only(old @sheet)) }
}

inline fn Panel.repaint(edit self) {
  if not @unpainted.is_empty() { @paint_blocks() }
}

simd fn Panel.paint_blocks(edit self) {
  claim @unpainted.is_empty()

  simd512.enable()
  for left in reverse 0..@sheet.block_count {
    invariant @unpainted.size() <= left
    invariant frame.shows(@shown, @sheet, @unpainted)
    invariant every other: u32 {
      if @unpainted.has(other) { other < @sheet.block_count }
    }

    number = @unpainted.pop() else break
    frame.paint(edit @shown.grays, @sheet, number)
  }
}

// Has the same effect as so many calls of `step`, but passes over sleep in one go, and only paints
// the last frame.
pub fn Panel.advance(edit self, ticks: Size) {
  claim never panics except [increase]
  claim terminates
  claim @totals.ticks == old @totals.ticks + ticks
  claim every x: Int, y: Int { @pixel(x, y)?.wanted == (old self).pixel(x, y)?.wanted }
  claim if ticks > 0 { @has_none_pending_at_rest() }

  @pass(ticks)
  @repaint()
}

fn Panel.pass(edit self, ticks: Size) {
  claim @sheet.wants_the_same(old @sheet) and @totals.ticks == old @totals.ticks + ticks
  claim if (old self).turns_are_past() { @turns_are_past() }
  claim if ticks > 0 { @has_none_pending_at_rest() }

  var left = ticks
  while left > 0 {
    invariant @sheet.wants_the_same(old @sheet)
      and @totals.ticks + left == old @totals.ticks + ticks
    invariant if (old self).turns_are_past() { @turns_are_past() }
    invariant if left < ticks { @has_none_pending_at_rest() }

    asleep = min(@ticks_until_work() else left, left)
    if asleep > 0 { @sleep(asleep) } else { @tick() }
    left -= max(asleep, 1)
  }
}

// Lets time pass until the panel is settled, and returns how many ticks that took.
pub fn Panel.settle(edit self) -> Int {
  claim never panics except [increase]
  claim terminates
  claim @is_settled()
  claim if result > 0 { @has_none_pending_at_rest() }

  // Every pixel's particles reach the shade that was last asked of it.
  claim every x: Int, y: Int {
    if (old self).pixel(x, y) is some(was) {
      @pixel(x, y)?.position == Int(was.wanted) * @sheet.ink.plain.ticks_per_shade
    }
  }

  start = @totals.ticks
  while @ticks_until_work() is some(wait) {
    invariant @sheet.wants_the_same(old @sheet)
    invariant if (old self).turns_are_past() { @turns_are_past() }
    invariant if @totals.ticks > start { @has_none_pending_at_rest() }
    decreases (
      progress.left(@sheet, :sequences),
      progress.left(@sheet, :ticks),
      @cleaner.ticks_until_quiet,
    )

    if wait > 0 { @sleep(wait) } else { @tick() }
  }

  @repaint()
  prove every number in 0..@sheet.block_count, spot: Spot {
    now = @sheet.planes.cell(number, spot)
    now.position == now.wanted * @sheet.ink.plain.ticks_per_shade
  } by {
    prove not @sheet.unsettled.has(number)
    cell.rests_on_its_shade(@sheet.planes.cell(number, spot), @sheet.ink.plain)
  }

  @totals.ticks - start
}

fn Panel.sleep(edit self, ticks: Size) {
  // No sleep passes over a tick that has work in it.
  proved require 0 < ticks <= (@ticks_until_work() else ticks)
  claim @has_measured_a_tick(old self) and @has_none_pending_at_rest()

  @is_awake = false
  increase(edit @totals.ticks, ticks)
  @cleaner.pass_time(ticks)

  // Taking back a request can make an update with no work to do. The first of these ticks shows it.
  if edit @meter is some(it) { it.value.note_tick(@sheet, proof_only(old @sheet)) }
}

// None means that there will be no work until something is drawn.
fn Panel.ticks_until_work(self) -> Size? {
  if @sheet.unsettled.is_empty() { @cleaner.ticks_until_needed() } else { 0 }
}

// Whether nothing more will happen until something is drawn, not even a cleaning.
pub fn Panel.is_settled(self) -> Bool {
  claim never panics
  spec is_at_rest = every number in 0..@sheet.block_count {
    block.is_at_rest(@sheet.planes, number)
  }

  spec is_clean = every number in 0..2 * @sheet.block_count {
    region.ghosts_in(@sheet.planes, number) <= @cleaner.policy.lasting_tolerance()
  }

  claim result == (is_at_rest and is_clean)

  proof if @sheet.unsettled.is_empty() { cleaner.is_free_at_rest(@cleaner, @sheet, @unranked) }
  @ticks_until_work() is none
}

// Returns what the panel shows now, with its half-finished pixels and its ghosts. The frame is
// the caller's own, but an optimized build only copies it if it's kept or changed. (A `read Frame`
// would be no faster, and would stop a caller from holding one across a step.)
pub inline fn Panel.frame(self) -> Frame {
  claim result.width == @bounds().width and result.height == @bounds().height
  claim result.grays.size == result.width * result.height
  claim every x: Int, y: Int {
    if @unpainted.is_empty() and @pixel(x, y) is some(it) {
      result.grays.get(y * result.width + x)
        == gray.of_pixel(it.position, it.ghosts, @sheet.ink.plain.ticks_per_shade)
    }
  }

  copy @shown
}

// Returns the energy that the panel has used since it was made.
pub fn Panel.energy(self, prices: Prices = Prices {}) -> Energy { Energy.of(@totals, prices) }

// Starts measuring the updates in an area, and throws away the old report. Whatever is off the
// panel is left out, so an empty area stops measuring.
pub fn Panel.measure(edit self, area: Rect) {
  claim never panics
  claim identical(self, Panel { ..old self, meter: @meter })
  claim if @meter is some(it) {
    it.value.has_just_started(area, @sheet)
  } else {
    every x: Int, y: Int { not (@sheet.grid.has(x, y) and area.covers(x, y)) }
  }

  @meter = none  // The old one's memory is freed before the new one's is taken.
  if Meter.new(area, @sheet) is some(it) { @meter = Box.of(it) }
}

// Returns what has become of the updates since measuring started. Only ticks add to it.
pub fn Panel.report(self) -> Report {
  claim never panics
  claim identical(result, if @meter is some(it) { it.value.report } else { Report.empty() })

  if @meter is some(it) { it.value.report } else { Report.empty() }
}

// Returns a pixel's whole state, or none if it's off the panel.
pub fn Panel.pixel(self, x: Int, y: Int) -> Pixel? {
  claim never panics
  claim (result is not none) == @sheet.grid.has(x, y)
  claim if result is some(found) { found == @sheet.cell_at(x, y).pixel(@sheet.ink.plain) }

  // Whatever has been done to the panel, the imbalance is within the limit.
  claim if result is some(found) { found.imbalance.abs() <= @sheet.ink.plain.imbalance_limit }

  // The laws of proved.stet apply to it.
  claim if result is some(found) { pixel.is_sound(found, @sheet.ink.plain) }

  if not @sheet.grid.has(x, y) { return none }
  block.pixel_at(
    @sheet.planes,
    @sheet.grid.block_at(x, y),
    x % tile.block_width,
    y % region_side,
    @sheet.ink.plain,
  )
}

// How many ghosts are in the region that holds a pixel, or none if it's off the panel.
pub simd fn Panel.region_ghosts(self, x: Int, y: Int) -> Int? {
  claim never panics
  claim (result is not none) == @sheet.grid.has(x, y)
  claim if result is some(found) {
    found == region.ghosts_in(@sheet.planes, @sheet.grid.region_at(x, y))
  }

  simd512.enable()
  if not @sheet.grid.has(x, y) { return none }
  Int(region.count_ghosts(@sheet.planes, @sheet.grid.block_at(x, y))[x / region_side % 2])
}
