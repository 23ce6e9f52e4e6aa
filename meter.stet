// Measures the updates in a rectangle of a sheet. It only reads the sheet, so it can't change what
// the ink does.
import cpu/simd512
import ./block
import ./grid { Clip, Grid, Rect }
import ./planes
import ./report { Report }
import ./sheet { Sheet }
import ./tile { block_width, side }
import ./watch { Watch }
import ./work_list { WorkList }

// The blocks that a rectangle touches. They have numbers of their own, as those of a small panel,
// so that measuring takes no time or memory for the others.
data Window { panel: Grid, first_row: u16, first_column: u16, grid: Grid }
  where first_row + grid.rows() <= panel.rows(), first_column + grid.columns() <= panel.columns()

inline fn Window.around(panel: Grid, clip: Clip) -> Window {
  require clip.columns.to <= panel.width, clip.rows.to <= panel.height

  (first_row, first_column) = (clip.rows.from / side, clip.columns.from / block_width)
  grid = Grid {
    width: clip.columns.to - first_column * block_width,
    height: clip.rows.to - first_row * side,
  }

  Window { panel, first_row: u16(first_row), first_column: u16(first_column), grid }
}

// The row and the column that one of its blocks is in, on the panel.
inline fn Window.place_of(self, number: u32) -> (Int, Int) {
  require number < @grid.block_count()

  (left, top) = @grid.corner_of(number)
  (Int(@first_row) + top / side, Int(@first_column) + left / block_width)
}

// The panel's number for one of its blocks.
inline fn Window.block_of(self, number: u32) -> u32 {
  require number < @grid.block_count()

  (row, column) = @place_of(number)
  @panel.block_in(row, column)
}

pub type Meter {
  window: Window,
  watches: List<Watch>,
  // The watches that the next tick has work for. A tick moves those that still have some to
  // `spare`, and then swaps the two.
  busy: WorkList,
  spare: WorkList,
  pub readonly report: Report,
}
  where watches.size == window.grid.block_count(),
    busy.block_count == watches.size,
    spare.block_count == watches.size

// None means that no part of the area is on the sheet.
internal simd fn Meter.new(area: Rect, sheet: Sheet) -> Meter? {
  simd512.enable()
  clip = try sheet.grid.clip(area)
  window = Window.around(sheet.grid, clip)
  count = window.grid.block_count()
  var watches = List<Watch>()
  watches.reserve(count)
  for number in 0..count {
    (row, column) = window.place_of(u32(number))
    measured = clip.rows_in(row).in_columns(clip.columns_in(column))
    wanted = sheet.planes.load(planes.wanted, sheet.grid.block_in(row, column))
    watches.push(Watch.new(measured, wanted))
  }

  (busy, spare) = (WorkList.new(count), WorkList.new(count))
  Meter { window, watches, busy, spare, report: Report.empty() }
}

// Takes in a drawing that was just made in an area. One that puts back what the last tick wanted
// leaves the next with nothing to look at.
internal simd fn Meter.note_drawing(edit self, area: Rect, sheet: Sheet) {
  require @window.panel == sheet.grid

  simd512.enable()
  clip = sheet.grid.clip(area) else return
  Window { first_row, first_column, grid, .. } = @window
  top = max(clip.rows.from / side - first_row, 0)
  bottom = min(clip.rows.to.ceil_div(side) - first_row, grid.rows())
  left = max(clip.columns.from / block_width - first_column, 0)
  right = min(clip.columns.to.ceil_div(block_width) - first_column, grid.columns())
  for row in top..bottom {
    for column in left..right {
      number = grid.block_in(row, column)
      drawn = sheet.grid.block_in(first_row + row, first_column + column)
      if @watches[number].has_work(sheet.planes.load(planes.wanted, drawn)) {
        @busy.add(number)
      } else {
        @busy.remove(number)
      }
    }
  }
}

// Takes in a tick that the sheet has just had. No tick changes what's wanted, so the updates that
// it began with can still be found.
internal inline fn Meter.note_tick(edit self, sheet: Sheet) {
  require @window.panel == sheet.grid

  if not @busy.is_empty() { @tick_watches(sheet) }
}

simd fn Meter.tick_watches(edit self, sheet: Sheet) {
  require @window.panel == sheet.grid

  simd512.enable()
  for _ in 0..@watches.size {
    number = @busy.pop() else break
    stepped = @window.block_of(number)
    wanted = sheet.planes.load(planes.wanted, stepped)
    showing = block.showing(sheet.planes, stepped, sheet.ink)
    if @watches[number].tick(wanted, showing, edit @report) { @spare.add(number) }
  }

  swap(edit @busy, edit @spare)
}
