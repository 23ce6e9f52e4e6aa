// Simulates the electronic paper of a pocket console.
//
// Draw on a Panel whenever you like, and call `step` once for each tick. Drawing only records what
// each pixel should become. The ink follows over the next ticks, a voltage sequence at a time.

pub module

import cpu/simd512
import ./block { Counts, SlicedInk }
import ./cleaner { Cleaner }
import ./energy
import ./frame
import ./grid { Grid }
import ./picture
import ./pixel
import ./planes { Planes }
import ./region
import ./sheet { Sheet }
import ./sliced
import ./tile { Tally, Tile }
import ./totals { increase }
import ./work_list { Word, WorkList }

pub type Extent = grid.Extent
pub type Rect = grid.Rect
pub type Shade = pixel.Shade
pub type Picture = picture.Picture
pub type UnknownSymbol = picture.UnknownSymbol
pub type WrongGrayCount = picture.WrongGrayCount
pub type Ink = pixel.Ink
pub type TicksPerShade = pixel.TicksPerShade
pub type ImbalanceLimit = pixel.ImbalanceLimit
pub type Phase = pixel.Phase
pub type Pixel = pixel.Pixel
pub type Cleaning = cleaner.Cleaning
pub type Tolerance = cleaner.Tolerance
pub type RegionCount = cleaner.RegionCount
pub type Frame = frame.Frame
pub type Totals = totals.Totals
pub type Energy = energy.Energy
pub type Prices = energy.Prices
pub type Picojoules = energy.Picojoules

// A region is this many pixels wide and high, or fewer at the right and bottom edges.
pub const region_side = tile.side

// The most ghosts that a region can hold. As a tolerance, it turns that kind of cleaning off.
pub const max_region_ghosts = cleaner.max_region_ghosts

pub type Panel {
  sheet: Sheet,
  // What the planes show, apart from the unpainted blocks. No pub method leaves any of those.
  shown: Frame,
  unpainted: WorkList,
  cleaner: Cleaner,
  // The blocks that the cleaner has yet to rank again.
  unranked: WorkList,
  is_awake: Bool = false,
  pub readonly totals: Totals = Totals {},
}
  where cleaner.block_count == sheet.block_count,
    unranked.block_count == sheet.block_count,
    unpainted.block_count == sheet.block_count
  claim @cleaner.follows(@sheet.planes, @unranked)

// The ink's imbalance limit is less than it takes to turn a white pixel black.
pub data LimitTooTight { least: Int }

LimitTooTight is Shown {
  fn text(self) -> Text { "this ink needs an imbalance_limit of at least {@least}" }
}

// A new panel is white, with no ghosts and no imbalance.
pub fn Panel.new(
  width: Extent,
  height: Extent,
  ink: Ink = Ink {},
  cleaning: Cleaning = Cleaning {},
) -> Panel fails LimitTooTight {
  if not ink.is_usable() { fail LimitTooTight { least: ink.span() } }
  layout = Grid { width, height }
  (blank, unranked) = (Sheet.new(layout, ink), WorkList.new(layout.block_count()))
  Panel {
    cleaner: Cleaner.new(cleaning, blank, unranked),
    sheet: blank,
    shown: Frame.blank(layout),
    unpainted: WorkList.new(layout.block_count()),
    unranked,
  }
}

pub fn Panel.bounds(self) -> Rect {
  Rect { x: 0, y: 0, width: @sheet.grid.width, height: @sheet.grid.height }
}

// Asks for an area to become one shade. Whatever is off the panel is left out.
pub simd fn Panel.fill(edit self, area: Rect, shade: Shade) {
  simd512.enable()
  increase(edit @totals.merged_requests, @sheet.draw(:filled(area, shade)))
}

// Asks for a picture, with its top left corner at x and y. Its clear pixels ask for nothing.
pub simd fn Panel.draw(edit self, drawing: Picture, x: Int, y: Int) {
  simd512.enable()
  increase(edit @totals.merged_requests, @sheet.draw(:placed(drawing, x, y)))
}

// Lets one tick pass.
pub fn Panel.step(edit self) {
  @tick()
  @repaint()
}

fn Panel.tick(edit self) {
  @cleaner.start_regions(edit @sheet, @unranked)
  if @sheet.unsettled.is_empty() { @sleep(1) } else { @work() }
}

fn Panel.work(edit self) {
  if not @is_awake { increase(edit @totals.wakeups, 1) }
  @is_awake = true
  increase(edit @totals.ticks, 1)
  increase(edit @totals.awake_ticks, 1)
  @cleaner.pass_time(1)

  earlier_changes = @totals.shade_changes
  @sheet.step(edit @totals, edit @unranked, edit @unpainted)
  if @totals.shade_changes > earlier_changes { @cleaner.note_shade_change() }
  increase(edit @totals.regions_cleaned, @cleaner.catch_up(@sheet.planes, edit @unranked))
}

inline fn Panel.repaint(edit self) {
  if not @unpainted.is_empty() { @paint_blocks() }
}

simd fn Panel.paint_blocks(edit self) {
  simd512.enable()
  while @unpainted.pop() is some(number) {
    @shown.paint(@sheet.grid, @sheet.planes, number, @sheet.ink.plain)
  }
}

// Has the same effect as so many calls of `step`, but passes over sleep in one go, and only paints
// the last frame.
pub fn Panel.advance(edit self, ticks: Size) {
  @pass(ticks)
  @repaint()
}

fn Panel.pass(edit self, ticks: Size) {
  var left = ticks
  while left > 0 {
    asleep = min(@ticks_until_work() else left, left)
    if asleep > 0 { @sleep(asleep) } else { @tick() }
    left -= max(asleep, 1)
  }
}

// Lets time pass until the panel is settled, and returns how many ticks that took.
pub fn Panel.settle(edit self) -> Int {
  start = @totals.ticks
  while @ticks_until_work() is some(wait) { @pass(max(wait, 1)) }
  @repaint()
  @totals.ticks - start
}

fn Panel.sleep(edit self, ticks: Size) {
  @is_awake = false
  increase(edit @totals.ticks, ticks)
  @cleaner.pass_time(ticks)
}

// None means that there will be no work until something is drawn.
fn Panel.ticks_until_work(self) -> Size? {
  if @sheet.unsettled.is_empty() { @cleaner.ticks_until_needed() } else { 0 }
}

// Whether nothing more will happen until something is drawn, not even a cleaning.
pub fn Panel.is_settled(self) -> Bool { @ticks_until_work() is none }

// Returns what the panel shows now, with its half-finished pixels and its ghosts. The frame is
// the caller's own, but an optimized build only copies it if it's kept or changed. (A `read Frame`
// would be no faster, and would stop a caller from holding one across a step.)
pub inline fn Panel.frame(self) -> Frame { copy @shown }

// Returns the energy that the panel has used since it was made.
pub fn Panel.energy(self, prices: Prices = Prices {}) -> Energy { Energy.of(@totals, prices) }

// Returns a pixel's whole state, or none if it's off the panel.
pub fn Panel.pixel(self, x: Int, y: Int) -> Pixel? {
  if not @sheet.grid.has(x, y) { return none }
  block.pixel_at(
    @sheet.planes,
    @sheet.grid.block_at(x, y),
    x % tile.block_width,
    y % region_side,
    @sheet.ink.plain,
  )
}

// How many ghosts are in the region that holds a pixel, or none if it's off the panel.
pub simd fn Panel.region_ghosts(self, x: Int, y: Int) -> Int? {
  simd512.enable()
  if not @sheet.grid.has(x, y) { return none }
  Int(region.count_ghosts(@sheet.planes, @sheet.grid.block_at(x, y))[x / region_side % 2])
}
