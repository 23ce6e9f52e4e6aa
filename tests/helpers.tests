// What the tests in this folder share.
import epaper { Cleaning, Panel, Rect, Shade, max_region_ghosts, region_side }

// With these options, a pixel is only cleaned when it reaches its imbalance limit.
pub const no_cleaning = Cleaning {
  play_tolerance: max_region_ghosts,
  quiet_tolerance: max_region_ghosts,
}

// Asks for one shade all over, and lets some ticks pass.
pub fn ask(edit panel: Panel, shade: Shade, ticks: Size = 0) {
  panel.fill(panel.bounds(), shade)
  panel.advance(ticks)
}

// Returns how long the panel takes to settle on a shade.
pub fn settle_on(edit panel: Panel, shade: Shade) -> Int {
  ask(edit panel, shade)
  panel.settle()
}

// Asks for two shades in turn, in an area or else all over, and calls `wait` after each change.
pub fn alternate_with<E>(
  edit panel: Panel,
  changes: Int,
  wait: fn(edit Panel) fails E,
  shades: [Shade; 2] = [:black, :white],
  area: Rect? = none,
) {
  for change in 0..changes {
    panel.fill(area else panel.bounds(), shades[change % 2])
    wait(edit panel)
  }
}

// The same, with a change every so many ticks.
pub fn alternate(
  edit panel: Panel,
  changes: Int,
  ticks: Size,
  shades: [Shade; 2] = [:black, :white],
  area: Rect? = none,
) {
  alternate_with(edit panel, changes, (edit it) => it.advance(ticks), shades, area)
}

// A `wait` that lets each change finish, however long that takes.
pub fn until_settled(edit panel: Panel) { _ = panel.settle() }

// The regions that are being cleaned, by their places in reading order. It goes by each one's top
// left pixel.
pub fn being_cleaned(panel: Panel) -> List<Int> {
  columns = panel.bounds().width.ceil_div(region_side)
  rows = panel.bounds().height.ceil_div(region_side)
  List.filled_by(columns * rows, at => at).filter(at => {
    panel.pixel(region_side * (at % columns), region_side * (at / columns))?.is_due == true
  })
}
