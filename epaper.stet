// Simulates the electronic paper of a pocket console.
//
// Draw on a Panel whenever you like, and call `step` once for each tick. Drawing only records what
// each pixel should become. The ink follows over the next ticks, a voltage sequence at a time.
//
// This file is the interface. Its calls make a panel, draw on it, let time pass, read it, measure
// it and change its options, in that order. ticking.stet has the inner workings of a tick, and
// proofs/epaper.stet has the terms that the claims use.

pub module

part ticking, proofs/epaper

import cpu/simd512
import ./block
import ./cleaner { Cleaner }
import ./drawing as drawings { Drawing }
import ./energy
import ./frame
import ./gray
import ./grid { Grid }
import ./meter { Meter }
import ./picture
import ./pixel
import ./proofs/progress
import ./ranking
import ./region
import ./report
import ./sheet { Sheet }
import ./sweep
import ./tile { Spot }
import ./totals { Count, increase }
import ./work_list { WorkList }

pub type Extent = grid.Extent
pub type Rect = grid.Rect
pub type Shade = pixel.Shade
pub type Picture = picture.Picture
pub type UnknownSymbol = picture.UnknownSymbol
pub type WrongGrayCount = picture.WrongGrayCount
pub type Ink = pixel.Ink
pub type TicksPerShade = pixel.TicksPerShade
pub type ImbalanceLimit = pixel.ImbalanceLimit
pub type Phase = pixel.Phase
pub type Pixel = pixel.Pixel
pub type Cleaning = cleaner.Cleaning
pub type Tolerance = cleaner.Tolerance
pub type RegionCount = cleaner.RegionCount
pub type Frame = frame.Frame
pub type Totals = totals.Totals
pub type Energy = energy.Energy
pub type Prices = energy.Prices
pub type Picojoules = energy.Picojoules
pub type Report = report.Report
pub type Updates = report.Updates
pub type Percent = report.Percent

// A region is this many pixels wide and high, or fewer at the right and bottom edges.
pub const region_side = tile.side

// The most ghosts that a region can hold. As a tolerance, it turns that kind of cleaning off.
pub const max_region_ghosts = cleaner.max_region_ghosts

pub type Panel {
  sheet: Sheet,
  shown: Frame,
  unpainted: WorkList,
  cleaner: Cleaner,
  // The blocks that the cleaner has yet to rank again.
  unranked: WorkList,
  is_awake: Bool = false,
  // It's boxed, so that a panel that isn't measured has no room for a report.
  meter: Box<Meter>? = none,
  pub readonly totals: Totals = Totals {},
}
  where shown.width == sheet.grid.width,
    shown.height == sheet.grid.height,
    shown.grays.size == sheet.grid.width * sheet.grid.height,
    cleaner.block_count == sheet.block_count,
    unranked.block_count == sheet.block_count,
    unpainted.block_count == sheet.block_count
  claim @cleaner.follows(@sheet.planes, @unranked)
  claim if @meter is some(it) { it.value.follows(@sheet) }
  claim @totals.ticks >= 0
  claim frame.shows(@shown, @sheet, @unpainted)
  claim every number: u32 {
    if @unpainted.has(number) { number < @sheet.block_count }
  }
  // A caller never finds a block unpainted, so none is painted again for an old change either.
  claim every pub method {
    if (old @unpainted).is_empty() { @unpainted.is_empty() }
  }
  // So a turn that's given now is later than any before it, and than having had none.
  claim every pub method {
    if (old self).turns_are_past() { @turns_are_past() }
  }
  // Only their own setters change the limit and the play tolerance, and the rest is fixed.
  claim every method { @sheet.rating == old @sheet.rating }
  claim every method except [set_imbalance_limit] { @sheet.is_like(old @sheet) }
  claim every method except [set_play_tolerance] { @cleaner.policy == old @cleaner.policy }

// A new panel is white, with no ghosts and no imbalance.
pub fn Panel.new(
  width: Extent,
  height: Extent,
  ink: Ink = Ink {},
  cleaning: Cleaning = Cleaning {},
) -> Panel fails LimitTooTight {
  claim never panics
  claim fails == (ink.imbalance_limit < 3 * ink.ticks_per_shade)
  claim if succeeds {
    result.sheet.grid == Grid { width, height }
      and result.sheet.ink.plain == ink
      and result.sheet.rating == ink.imbalance_limit
      and result.cleaner.policy == cleaning
  }

  claim if succeeds { result.unpainted.is_empty() and result.meter is none }
  claim if succeeds { result.totals == Totals {} and not result.is_awake }
  claim if succeeds {
    result.turns_are_past() and every number in 0..2 * result.sheet.block_count {
      result.cleaner.last_turn(number) == ranking.no_turn
    }
  }

  claim if succeeds {
    every y in 0..height, x in 0..width { result.pixel(x, y) == Pixel.blank(ink) }
  }

  if not ink.is_usable() { fail LimitTooTight { least: ink.span() } }
  blank = Sheet.new(Grid { width, height }, ink)
  unranked = WorkList.new(blank.block_count)
  Panel {
    shown: Frame.blank(blank.grid),
    unpainted: WorkList.new(blank.block_count),
    cleaner: Cleaner.new(cleaning, blank, unranked),
    unranked,
    sheet: blank,
  }
}

pub fn Panel.bounds(self) -> Rect {
  Rect { x: 0, y: 0, width: @sheet.grid.width, height: @sheet.grid.height }
}

// Asks for an area to become one shade. Whatever is off the panel is left out.
pub simd fn Panel.fill(edit self, area: Rect, shade: Shade) {
  claim never panics except [increase]
  claim @totals == Totals { ..old @totals, merged_requests: @totals.merged_requests }
  claim @is_awake == old @is_awake and identical(@cleaner, old @cleaner)
  claim @has_the_same_report(old self)
  claim every x: Int, y: Int {
    if (old self).pixel(x, y) is some(was) {
      @pixel(x, y) == Pixel { ..was, wanted: if area.covers(x, y) { shade } else { was.wanted } }
    }
  }

  simd512.enable()
  increase(edit @totals.merged_requests, @sheet.draw(:filled(area, shade)))
  if edit @meter is some(it) {
    it.value.note_drawing(:filled(area, shade), @sheet, proof_only(old @sheet))
  }
}

// Asks for a picture, with its top left corner at x and y. Its clear pixels ask for nothing.
pub simd fn Panel.draw(edit self, drawing: Picture, x: Int, y: Int) {
  claim never panics except [increase]
  claim @totals == Totals { ..old @totals, merged_requests: @totals.merged_requests }
  claim @is_awake == old @is_awake and identical(@cleaner, old @cleaner)
  claim @has_the_same_report(old self)
  claim every column: Int, row: Int {
    if (old self).pixel(column, row) is some(was) {
      wanted = Drawing.placed(drawing, x, y).shade_at(column, row) else was.wanted
      @pixel(column, row) == Pixel { ..was, wanted }
    }
  }

  simd512.enable()
  increase(edit @totals.merged_requests, @sheet.draw(:placed(drawing, x, y)))
  if edit @meter is some(it) {
    it.value.note_drawing(:placed(drawing, x, y), @sheet, proof_only(old @sheet))
  }
}

// Lets one tick pass.
pub fn Panel.step(edit self) {
  claim never panics except [increase]
  claim terminates

  // The most ghosted regions are chosen for cleaning first, and equally ghosted ones take turns.
  claim (old @cleaner).should_choose(@cleaner.just_chosen, old @sheet.planes)

  // Those regions have had a turn in this tick, and no others have.
  claim @cleaner.has_given_turns(@cleaner.just_chosen, old @totals.ticks, old @cleaner)

  // No region is left waiting for one that's less ghosted, or as ghosted and served more recently.
  claim every first in 0..2 * @sheet.block_count, other in 0..2 * @sheet.block_count {
    if @cleaner.just_chosen.has(first) and not @cleaner.just_chosen.has(other) {
      not (old self).would_jump_the_queue(first, other)
    }
  }

  // The chosen regions' pixels become due, and then every pixel does just what the plain rules say.
  claim every x: Int, y: Int {
    if (old self).pixel(x, y) is some(was) {
      is_due = was.is_due or @cleaner.just_chosen.has(@sheet.grid.region_at(x, y))
      @pixel(x, y) == Pixel { ..was, is_due }.stepped(@sheet.ink.plain)
    }
  } by {
    sheet.ticks_like_a_pixel(old @sheet, @cleaner.just_chosen, @sheet, x, y)
  }

  // Every pulse, every quick sequence and every ghost is counted once.
  claim @has_counted_a_tick(old self)

  // A settled region takes no energy, and the supply is only on for one that isn't.
  claim @has_powered_a_tick(old self)

  // Only a pixel that sets off for a new shade puts off the panel's being quiet.
  claim @has_timed_the_quiet(old self)

  // Each measured pixel's updates are counted once, and none is pending on a settled panel.
  claim @has_measured_a_tick(old self)
  claim @has_none_pending_at_rest()

  @tick()
  @repaint()
}

// Has the same effect as so many calls of `step`, but passes over sleep in one go, and only paints
// the last frame.
pub fn Panel.advance(edit self, ticks: Size) {
  claim never panics except [increase]
  claim terminates
  claim @totals.ticks == old @totals.ticks + ticks
  claim every x: Int, y: Int { @pixel(x, y)?.wanted == (old self).pixel(x, y)?.wanted }
  claim if ticks > 0 { @has_none_pending_at_rest() }

  @pass(ticks)
  @repaint()
}

// Lets time pass until the panel is settled, and returns how many ticks that took.
pub fn Panel.settle(edit self) -> Int {
  claim never panics except [increase]
  claim terminates
  claim @is_settled()
  claim if result > 0 { @has_none_pending_at_rest() }

  // Every pixel's particles reach the shade that was last asked of it.
  claim every x: Int, y: Int {
    if (old self).pixel(x, y) is some(was) {
      @pixel(x, y)?.position == Int(was.wanted) * @sheet.ink.plain.ticks_per_shade
    }
  }

  start = @totals.ticks
  @pass_until_settled()
  @repaint()
  proof sheet.rests_on_its_shades(@sheet)
  @totals.ticks - start
}

// Whether nothing more will happen until something is drawn, not even a cleaning.
pub fn Panel.is_settled(self) -> Bool {
  claim never panics
  spec is_at_rest = every number in 0..@sheet.block_count {
    block.is_at_rest(@sheet.planes, number)
  }

  spec is_clean = every number in 0..2 * @sheet.block_count {
    region.ghosts_in(@sheet.planes, number) <= @cleaner.policy.lasting_tolerance()
  }

  claim result == (is_at_rest and is_clean)

  proof if @sheet.unsettled.is_empty() { cleaner.is_free_at_rest(@cleaner, @sheet, @unranked) }
  @ticks_until_work() is none
}

// Returns what the panel shows now, with its half-finished pixels and its ghosts. The frame is
// the caller's own, but an optimized build only copies it if it's kept or changed. (A `read Frame`
// would be no faster, and would stop a caller from holding one across a step.)
pub inline fn Panel.frame(self) -> Frame {
  claim result.width == @bounds().width and result.height == @bounds().height
  claim result.grays.size == result.width * result.height
  claim every x: Int, y: Int {
    if @unpainted.is_empty() and @pixel(x, y) is some(it) {
      result.grays.get(y * result.width + x)
        == gray.of_pixel(it.position, it.ghosts, @sheet.ink.plain.ticks_per_shade)
    }
  }

  copy @shown
}

// Returns the energy that the panel has used since it was made.
pub fn Panel.energy(self, prices: Prices = Prices {}) -> Energy { Energy.of(@totals, prices) }

// Returns a pixel's whole state, or none if it's off the panel.
pub fn Panel.pixel(self, x: Int, y: Int) -> Pixel? {
  claim never panics
  claim (result is not none) == @sheet.grid.has(x, y)
  claim if result is some(found) { found == @sheet.cell_at(x, y).pixel(@sheet.ink.plain) }

  // Whatever has been done to the panel, the imbalance is within the limit.
  claim if result is some(found) { found.imbalance.abs() <= @sheet.ink.plain.imbalance_limit }

  // The laws of proved.stet apply to it.
  claim if result is some(found) { pixel.is_sound(found, @sheet.ink.plain) }

  if not @sheet.grid.has(x, y) { return none }
  block.pixel_at(
    @sheet.planes,
    @sheet.grid.block_at(x, y),
    x % tile.block_width,
    y % region_side,
    @sheet.ink.plain,
  )
}

// How many ghosts are in the region that holds a pixel, or none if it's off the panel.
pub simd fn Panel.region_ghosts(self, x: Int, y: Int) -> Int? {
  claim never panics
  claim (result is not none) == @sheet.grid.has(x, y)
  claim if result is some(found) {
    found == region.ghosts_in(@sheet.planes, @sheet.grid.region_at(x, y))
  }

  simd512.enable()
  if not @sheet.grid.has(x, y) { return none }
  Int(region.count_ghosts(@sheet.planes, @sheet.grid.block_at(x, y))[x / region_side % 2])
}

// Starts measuring the updates in an area, and throws away the old report. Whatever is off the
// panel is left out, so an empty area stops measuring.
pub fn Panel.measure(edit self, area: Rect) {
  claim never panics
  claim identical(self, Panel { ..old self, meter: @meter })
  claim if @meter is some(it) {
    it.value.has_just_started(area, @sheet)
  } else {
    every x: Int, y: Int { not (@sheet.grid.has(x, y) and area.covers(x, y)) }
  }

  @meter = none  // The old one's memory is freed before the new one's is taken.
  if Meter.new(area, @sheet) is some(it) { @meter = Box.of(it) }
}

// Returns what has become of the updates since measuring started. Only ticks add to it.
pub fn Panel.report(self) -> Report {
  claim never panics
  claim identical(result, if @meter is some(it) { it.value.report } else { Report.empty() })

  if @meter is some(it) { it.value.report } else { Report.empty() }
}

pub fn Panel.imbalance_limit(self) -> ImbalanceLimit {
  claim result == @sheet.ink.plain.imbalance_limit and result <= @sheet.rating

  @sheet.ink.plain.imbalance_limit
}

// Sequences are chosen by this limit from the next tick on, and those that have begun go on. If
// it's refused, nothing changes. No pixel has too much charge once the panel has settled with a
// play tolerance of 0.
pub fn Panel.set_imbalance_limit(edit self, limit: ImbalanceLimit)
    fails LimitTooTight | LimitAboveRating | TooMuchCharge {
  claim never panics
  claim terminates

  // It's refused for just these reasons.
  spec was = old @sheet
  spec is_in_range = 3 * was.ink.plain.ticks_per_shade <= limit <= was.rating
  claim (fails LimitTooTight) == (limit < 3 * was.ink.plain.ticks_per_shade)
  claim (fails LimitAboveRating) == (limit > was.rating)
  claim (fails TooMuchCharge) == (is_in_range and (old self).has_a_pixel_that_needs_more(limit))

  // Only the limit changes, if anything does.
  claim @imbalance_limit() == if succeeds { limit } else { (old self).imbalance_limit() }
  claim if succeeds { @sheet.has_taken(limit, was) } else { identical(@sheet, was) }
  claim identical(self, Panel { ..old self, sheet: @sheet })
  claim every x: Int, y: Int { @pixel(x, y) == (old self).pixel(x, y) }

  ink = @sheet.ink.plain.with_limit(limit)
  if not ink.is_usable() { fail LimitTooTight { least: ink.span() } }
  if limit > @sheet.rating { fail LimitAboveRating { rating: @sheet.rating } }
  if not @sheet.set_limit(limit) { fail TooMuchCharge {} }
  proof if @meter is some(it) {
    meter.follows_through_a_new_limit(it.value, @sheet, old @sheet)
  }
}

pub fn Panel.play_tolerance(self) -> Tolerance { @cleaner.policy.play_tolerance }

// Regions are chosen by this tolerance from the next tick on, and `is_settled` goes by it at once.
// A cleaning that has begun goes on.
pub fn Panel.set_play_tolerance(edit self, tolerance: Tolerance) {
  claim never panics
  claim @play_tolerance() == tolerance and @cleaner.has_taken(tolerance, old @cleaner)
  claim identical(self, Panel { ..old self, cleaner: @cleaner })

  @cleaner.set_play_tolerance(tolerance)
}

// The ink's imbalance limit is less than it takes to turn a white pixel black.
pub data LimitTooTight { least: Int }

LimitTooTight is Shown {
  fn text(self) -> Text { "this ink needs an imbalance_limit of at least {@least}" }
}

// The limit is above the one that the panel was made with, which is all that its ink is rated for.
pub data LimitAboveRating { rating: Int }

LimitAboveRating is Shown {
  fn text(self) -> Text {
    "this ink is rated for an imbalance_limit of at most {@rating}"
  }
}

// A pixel is past the limit already, or its sequence or its next cleaning would take it past.
pub data TooMuchCharge {}

TooMuchCharge is Shown {
  fn text(self) -> Text {
    "a pixel has too much charge for this imbalance_limit until it's cleaned"
  }
}
