// The blocks that a rectangle touches. They have numbers of their own, as those of a small panel,
// so that measuring takes no time or memory for the others.
import ./grid { Clip, Grid }
import ./tile { block_width, side }

pub data Window { panel: Grid, first_row: u16, first_column: u16, grid: Grid }
  where first_row + grid.rows() <= panel.rows(), first_column + grid.columns() <= panel.columns()

pub spec fn Window.has(self, x: Int, y: Int) -> Bool {
  0 <= y / side - @first_row < @grid.rows()
    and 0 <= x / block_width - @first_column < @grid.columns()
}

pub inline fn Window.around(panel: Grid, clip: Clip) -> Window {
  require clip.columns.to <= panel.width, clip.rows.to <= panel.height

  (first_row, first_column) = (clip.rows.from / side, clip.columns.from / block_width)
  grid = Grid {
    width: clip.columns.to - first_column * block_width,
    height: clip.rows.to - first_row * side,
  }

  Window { panel, first_row: u16(first_row), first_column: u16(first_column), grid }
}

// The panel's number for one of its blocks.
pub spec fn Window.block(self, number: Int) -> Int {
  opaque

  claim if 0 <= number < @grid.block_count() {
    0 <= result < @panel.block_count()
      and @panel.row_of(result) == @first_row + @grid.row_of(number)
      and @panel.column_of(result) == @first_column + @grid.column_of(number)
  }

  if not (0 <= number < @grid.block_count()) { return 0 }
  @panel.block_in(@first_row + @grid.row_of(number), @first_column + @grid.column_of(number))
}

// The row and the column that one of its blocks is in, on the panel.
pub inline fn Window.place_of(self, number: u32) -> (Int, Int) {
  require number < @grid.block_count()

  claim result.0 == @first_row + @grid.row_of(number)
  claim result.1 == @first_column + @grid.column_of(number)

  (left, top) = @grid.corner_of(number)
  (Int(@first_row) + top / side, Int(@first_column) + left / block_width)
}

pub inline fn Window.block_of(self, number: u32) -> u32 {
  require number < @grid.block_count()
  claim result == @block(number)

  (row, column) = @place_of(number)
  @panel.block_in(row, column)
}
