// Measures the updates in a rectangle of a sheet. It only reads the sheet, so it can't change what
// the ink does.
part proofs/meter

import cpu/simd512
import ./block
import ./drawing { Drawing }
import ./grid { Clip, Grid, Rect }
import ./pixel { Shade }
import ./planes
import ./proofs/cell { Cell }
import ./proofs/mark { Mark }
import ./proofs/sums { over_spots }
import ./report { Entry, Report }
import ./sheet { Sheet }
import ./tile { Spot, block_width, side }
import ./watch { Watch }
import ./window { Window }
import ./work_list { WorkList }

pub type Meter {
  pub readonly window: Window,
  watches: List<Watch>,
  // The watches that the next tick has work for. A tick moves those that still have some to
  // `spare`, and then swaps the two.
  busy: WorkList,
  spare: WorkList,
  pub readonly report: Report,
}
  where watches.size == window.grid.block_count(),
    busy.block_count == watches.size,
    spare.block_count == watches.size

pub spec fn Meter.mark(self, number: Int, spot: Int) -> Mark {
  if @watches.get(number) is some(it) {
    it.mark(spot)
  } else {
    Mark { is_measured: false, shade: 0 }
  }
}

// The pixel that one of its marks is for.
spec fn Meter.cell(self, sheet: Sheet, number: Int, spot: Int) -> Cell {
  sheet.planes.cell(@window.block(number), spot)
}

spec fn Meter.has_work(self, sheet: Sheet, number: Int) -> Bool {
  any spot: Spot {
    @mark(number, spot).has_work(@cell(sheet, number, spot).wanted)
  }
}

// What's true of a meter and its sheet between calls.
pub spec fn Meter.follows(self, sheet: Sheet) -> Bool {
  opaque

  claim if result { @window.panel == sheet.grid }

  @window.panel == sheet.grid
    and @lists_its_work(sheet)
    and @can_stay_pending(sheet)
    and @counts_the_pending()
}

// A tick looks at just the blocks that have an update to count, or one that's pending.
spec fn Meter.lists_its_work(self, sheet: Sheet) -> Bool {
  every number: u32 {
    @busy.has(number) == (number < @watches.size and @has_work(sheet, number))
      and not @spare.has(number)
  }
}

// No pending update has shown yet, and none will be too old for its age to be held.
spec fn Meter.can_stay_pending(self, sheet: Sheet) -> Bool {
  every number in 0..@watches.size, spot: Spot {
    now = @mark(number, spot)
    now.age == 0
      or (now.is_measured
        and @cell(sheet, number, spot).can_stay_pending(now.shade, now.age, sheet.ink.plain))
  }
}

// The updates that the report calls pending are just those that the pixels have yet to show.
spec fn Meter.counts_the_pending(self) -> Bool {
  every shade: Shade {
    @report.at(Entry { shade, kind: :pending }) == pending_in(@watches, Int(shade))
  }
}

spec fn pending_in(watches: [Watch], shade: Int) -> Int {
  opaque
  range_list(0, watches.size).sum(number => pending_at(watches, number, shade))
}

spec fn pending_at(watches: [Watch], number: Int, shade: Int) -> Int {
  opaque
  it = watches.get(number) else return 0
  over_spots(spot => Int(it.mark(spot).is_pending(shade)))
}

// Whether it has a mark for each of an area's pixels, with the shade that's wanted, and no update.
pub spec fn Meter.has_just_started(self, area: Rect, sheet: Sheet) -> Bool {
  opaque
  grid = sheet.grid
  (every entry: Entry { @report.at(entry) == 0 })
    and (every y in 0..grid.height, x in 0..grid.width {
      not area.covers(x, y) or @window.has(x, y)
    })
    and every number in 0..@watches.size, spot: Spot {
      (x, y) = (grid.x_of(@window.block(number), spot), grid.y_of(@window.block(number), spot))
      is_measured = grid.has(x, y) and area.covers(x, y)
      @mark(number, spot) == Mark { is_measured, shade: @cell(sheet, number, spot).wanted }
    }
}

// Whether it has the marks and the report that it had earlier.
pub spec fn Meter.is_unchanged(self, earlier: Meter) -> Bool {
  @window == earlier.window
    and identical(@watches, earlier.watches)
    and identical(@report, earlier.report)
}

// Whether it has done just what proofs/mark.stet says, for the tick that a sheet has just had.
pub spec fn Meter.has_ticked(self, earlier: Meter, sheet: Sheet) -> Bool {
  opaque
  @window == earlier.window
    and (every number in 0..@watches.size { @has_ticked_at(earlier, sheet, number) })
    and every entry: Entry {
      @report.at(entry)
        == earlier.report.at(entry)
          + range_list(0, @watches.size).sum(number => earlier.adds_to(entry, sheet, number))
    }
}

spec fn Meter.has_ticked_at(self, earlier: Meter, sheet: Sheet, number: Int) -> Bool {
  every spot: Spot {
    now = earlier.cell(sheet, number, spot)
    @mark(number, spot)
      == earlier.mark(number, spot).ticked(now.wanted, now.is_showing(sheet.ink.plain))
  }
}

spec fn Meter.adds_to(self, entry: Entry, sheet: Sheet, number: Int) -> Int {
  opaque
  over_spots(spot => {
    now = @cell(sheet, number, spot)
    @mark(number, spot).adds_to(entry, now.wanted, now.is_showing(sheet.ink.plain))
  })
}

// None means that no part of the area is on the sheet.
internal simd fn Meter.new(area: Rect, sheet: Sheet) -> Meter? {
  claim (result is none) == (sheet.grid.clip(area) is none)
  claim if result is some(it) { it.follows(sheet) and it.has_just_started(area, sheet) }

  simd512.enable()
  clip = try sheet.grid.clip(area)
  window = Window.around(sheet.grid, clip)
  count = window.grid.block_count()
  var watches = List<Watch>()
  watches.reserve(count)
  for number in 0..count {
    invariant watches.size == number
    invariant every done, it in watches, spot: Spot {
      (x, y) =
        (sheet.grid.x_of(window.block(done), spot), sheet.grid.y_of(window.block(done), spot))
      is_measured = sheet.grid.has(x, y) and area.covers(x, y)
      it.mark(spot)
        == Mark { is_measured, shade: sheet.planes.cell(window.block(done), spot).wanted }
    }

    (row, column) = window.place_of(u32(number))
    measured = clip.rows_in(row).in_columns(clip.columns_in(column))
    wanted = sheet.planes.load(planes.wanted, sheet.grid.block_in(row, column))
    watches.push(Watch.new(measured, wanted))
  }

  proof none_is_pending(watches)
  (busy, spare) = (WorkList.new(count), WorkList.new(count))
  Meter { window, watches, busy, spare, report: Report.empty() }
}

// Takes in a drawing that was just made on the sheet. One that puts back what the last tick wanted
// leaves the next with nothing to look at.
internal simd fn Meter.note_drawing(
  edit self,
  drawing: Drawing,
  sheet: Sheet,
  earlier: ProofOnly<Sheet>,
) {
  require @window.panel == sheet.grid
  proved require @follows(earlier), sheet.is_like(earlier), sheet.has_drawn(drawing, earlier)
  claim @follows(sheet) and @is_unchanged(old self)

  simd512.enable()
  proof stays_pending_through_a_drawing(self, drawing, sheet, earlier)
  clip = sheet.grid.clip(drawing.area()) else return
  Window { first_row, first_column, grid, .. } = @window
  top = max(clip.rows.from / side - first_row, 0)
  bottom = min(clip.rows.to.ceil_div(side) - first_row, grid.rows())
  left = max(clip.columns.from / block_width - first_column, 0)
  right = min(clip.columns.to.ceil_div(block_width) - first_column, grid.columns())
  prove every number in 0..@watches.size, spot: Spot {
    (top <= grid.row_of(number) < bottom and left <= grid.column_of(number) < right)
      or @cell(sheet, number, spot) == @cell(earlier, number, spot)
  }

  for row in top..bottom {
    invariant every number: u32 {
      is_left = row <= grid.row_of(number) < bottom and left <= grid.column_of(number) < right
      if number < @watches.size {
        is_left or @busy.has(number) == (old self).has_work(sheet, number)
      } else {
        not @busy.has(number)
      }
    }

    for column in left..right {
      invariant every number: u32 {
        is_left = row <= grid.row_of(number) < bottom
          and (if grid.row_of(number) == row { column } else { left })
            <= grid.column_of(number)
            < right
        if number < @watches.size {
          is_left or @busy.has(number) == (old self).has_work(sheet, number)
        } else {
          not @busy.has(number)
        }
      }

      number = grid.block_in(row, column)
      drawn = sheet.grid.block_in(first_row + row, first_column + column)
      has_work = @watches[number].has_work(sheet.planes.load(planes.wanted, drawn))
      prove has_work == (old self).has_work(sheet, number)
      if has_work { @busy.add(number) } else { @busy.remove(number) }
    }
  }
}

// Takes in a tick that the sheet has just had. No tick changes what's wanted, so the updates that
// it began with can still be found.
internal inline fn Meter.note_tick(edit self, sheet: Sheet, earlier: ProofOnly<Sheet>) {
  require @window.panel == sheet.grid
  proved require @follows(earlier), sheet.is_like(earlier), sheet.has_stepped(earlier)
  claim @follows(sheet) and @has_ticked(old self, sheet)
  claim if sheet.unsettled.is_empty() { @report.has_none_pending() }

  proof is_ready_to_tick(self, sheet, earlier)
  if not @busy.is_empty() { @tick_watches(sheet) }
  proof catches_up(self, old self, sheet, earlier)
}

simd fn Meter.tick_watches(edit self, sheet: Sheet) {
  require @window.panel == sheet.grid
  proved require @lists_its_work(sheet),
    every number in 0..@watches.size { @has_room_to_age(sheet, number) }
  claim @has_ticked_the_rest(old self, sheet, @spare, @busy) and @spare.is_empty()

  simd512.enable()
  for left in reverse 0..@watches.size {
    invariant @busy.size() <= left
    invariant @has_ticked_the_rest(old self, sheet, @busy, @spare)

    spec listed = @busy
    number = @busy.pop() else break
    proof one_fewer(old self, sheet, @busy, listed, number)
    spec before = self
    is_pending = @tick_watch(number, sheet)
    prove every entry: Entry {
      before.adds_to(entry, sheet, number) == (old self).adds_to(entry, sheet, number)
    }

    if is_pending { @spare.add(number) }
  }

  swap(edit @busy, edit @spare)
}

// Returns whether any of its updates is still pending.
inline fn Meter.tick_watch(edit self, number: u32, sheet: Sheet) -> Bool {
  require @window.panel == sheet.grid, number < @watches.size
  proved require @has_work(sheet, number), @has_room_to_age(sheet, number)
  claim @has_ticked_at(old self, sheet, number)
  claim every other: u32 {
    other == number or identical(@watches.get(other), (old @watches).get(other))
  }

  claim result == any spot: Spot { @mark(number, spot).age > 0 }
  claim every entry: Entry {
    @report.at(entry) == (old @report).at(entry) + (old self).adds_to(entry, sheet, number)
  }

  stepped = @window.block_of(number)
  wanted = sheet.planes.load(planes.wanted, stepped)
  showing = block.showing(sheet.planes, stepped, sheet.ink)
  @watches[number].tick(wanted, showing, edit @report)
}
