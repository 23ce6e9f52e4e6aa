// All of a panel's pixels, and the four things that can happen to them: a new limit, a drawing,
// being chosen for cleaning, and a tick.
part proofs/sheet

import cpu/simd512
import ./block { SlicedInk }
import ./drawing { Drawing }
import ./gray
import ./grid { Grid }
import ./pixel { ImbalanceLimit, Ink, Pixel }
import ./planes { Planes }
import ./proofs/cell { Cell }
import ./proofs/sums { over_spots }
import ./region as regions { ghosts_in, is_due, region_of }
import ./sliced
import ./sweep { Sweep }
import ./tile { BlockCount, Spot, Tally, Tile, block_width, side, value_at }
import ./totals { Count, Totals }
import ./work_list { WorkList }

pub type Sheet {
  pub readonly grid: Grid,
  pub readonly block_count: BlockCount,
  // The ink has the limit that's in force, and the planes were made for the rating.
  pub readonly ink: SlicedInk,
  pub readonly rating: ImbalanceLimit,
  pub readonly planes: Planes,
  pub readonly unsettled: WorkList,
}
  where block_count <= planes.stride,
    unsettled.block_count == block_count,
    block_count == grid.block_count()
  // Every pixel is in a state that the plain rules allow, and so is within the imbalance limit.
  claim every number in 0..@block_count { block.is_sound(@planes, number, @ink.plain) }
  claim @ink.plain.imbalance_limit <= @rating and @planes.can_hold(@rating)
  // Nothing ever happens past the panel's edges.
  claim every number in 0..@block_count, spot: Spot {
    @grid.shows(number, spot) or @planes.cell(number, spot) == Cell.blank(@ink.plain)
  }
  // A step looks at just the blocks that have a pixel that isn't settled.
  claim every number: u32 {
    @unsettled.has(number) == (number < @block_count and not block.is_at_rest(@planes, number))
  }

pub spec fn Sheet.cell_at(self, x: Int, y: Int) -> Cell {
  require @grid.has(x, y)

  @planes.cell(@grid.block_at(x, y), tile.spot_at(x % block_width, y % side))
}

pub spec fn Sheet.gray_at(self, x: Int, y: Int) -> u8 {
  require @grid.has(x, y)

  gray.of_pixel(@cell_at(x, y).position, @cell_at(x, y).ghosts, @ink.plain.ticks_per_shade)
}

pub spec fn Sheet.is_like(self, other: Sheet) -> Bool {
  @grid == other.grid and @block_count == other.block_count and @ink.plain == other.ink.plain
}

// Whether the same shade is asked of every pixel.
pub spec fn Sheet.wants_the_same(self, other: Sheet) -> Bool {
  @is_like(other) and every number in 0..@block_count, spot: Spot {
    @planes.cell(number, spot).wanted == other.planes.cell(number, spot).wanted
  }
}

pub fn Sheet.new(grid: Grid, ink: Ink) -> Sheet {
  require ink.is_usable()
  claim result.block_count == grid.block_count()
  claim result.grid == grid and result.ink.plain == ink and result.rating == ink.imbalance_limit
  claim every number in 0..result.block_count, spot: Spot {
    result.planes.cell(number, spot) == Cell.blank(ink)
  }

  claim every region in 0..2 * result.block_count {
    ghosts_in(result.planes, region) == 0 and not is_due(result.planes, region)
  } by {
    if ghosts_in(result.planes, region) != 0 {
      regions.some_pixel_has_a_ghost(result.planes, region)
    }
  }

  block_count = grid.block_count()
  Sheet {
    grid,
    block_count,
    ink: SlicedInk.new(ink),
    rating: ink.imbalance_limit,
    planes: block.blank_planes(block_count, ink),
    unsettled: WorkList.new(block_count),
  }
}

pub spec fn Sheet.can_keep_to(self, ink: Ink) -> Bool {
  every number in 0..@block_count, spot: Spot { @planes.cell(number, spot).can_keep_to(ink) }
}

// Whether nothing but the limit has changed.
pub spec fn Sheet.has_taken(self, limit: ImbalanceLimit, earlier: Sheet) -> Bool {
  @ink.plain == earlier.ink.plain.with_limit(limit)
    and @grid == earlier.grid
    and @block_count == earlier.block_count
    and @rating == earlier.rating
    and identical(@planes, earlier.planes)
    and identical(@unsettled, earlier.unsettled)
}

// Returns false, and changes nothing, if some pixel can't be held to the limit.
internal simd fn Sheet.set_limit(edit self, limit: ImbalanceLimit) -> Bool {
  proved require @ink.plain.span() <= limit <= @rating
  claim result == (old self).can_keep_to((old @ink.plain).with_limit(limit))
  claim if result { @has_taken(limit, old self) } else { identical(self, old self) }

  simd512.enable()
  ink = SlicedInk.new(@ink.plain.with_limit(limit))
  prove every number in 0..@block_count, spot: Spot {
    now = @planes.cell(number, spot)
    is_let_in = ink.plain.span() - limit <= now.charge <= limit
    now.is_sound(ink.plain) == now.can_keep_to(ink.plain)
      and (now.can_keep_to(ink.plain) or (limit < @ink.plain.imbalance_limit and not is_let_in))
  } by {
    cell.takes_a_limit(@planes.cell(number, spot), @ink.plain, limit)
  }

  if limit < @ink.plain.imbalance_limit {
    for number in 0..@block_count {
      invariant every done in 0..number, spot: Spot {
        @planes.cell(done, spot).can_keep_to(ink.plain)
      }

      if not block.can_keep_to(@planes, u32(number), ink) { return false }
    }
  }

  @ink = ink
  true
}

// Asks for a drawing's shades in an area, and returns how many earlier requests that replaced.
pub inline fn Sheet.draw(edit self, drawing: Drawing) -> Int {
  claim @has_drawn(drawing, old self)
  claim every region in 0..2 * @block_count {
    ghosts_in(@planes, region) == ghosts_in(old @planes, region)
      and is_due(@planes, region) == is_due(old @planes, region)
  } by {
    regions.same_ghosts(@planes, old @planes, region)
  }

  layout = @grid
  clip = layout.clip(drawing.area()) else return 0
  var merged = Tally.new()
  for row in clip.rows.from / side..clip.rows.to.ceil_div(side) {
    // No row has more than 2,048 blocks.
    invariant merged.room() >= tile.max_blocks - 2048 * row

    rows = clip.rows_in(row)
    for column in clip.columns.from / block_width..clip.columns.to.ceil_div(block_width) {
      invariant @is_drawn_until(row, column, drawing, old self)

      number = layout.block_in(row, column)
      cutout = drawing.cutout(column * block_width, row * side)
      pixels = rows.in_columns(clip.columns_in(column)).among(cutout.opaque)
      @request(number, pixels, cutout.shades, edit merged)
      prove every spot: Spot {
        @planes.cell(number, spot) == (old self).drawn(drawing, number, spot)
      }
    }
  }

  merged.total()
}

// What a drawing makes of a pixel.
pub spec fn Sheet.drawn(self, drawing: Drawing, number: Int, spot: Int) -> Cell {
  was = @planes.cell(number, spot)
  if not @grid.shows(number, spot) { return was }
  shade = drawing.shade_at(@grid.x_of(number, spot), @grid.y_of(number, spot)) else return was
  was.asked(Int(shade))
}

pub spec fn Sheet.has_drawn(self, drawing: Drawing, earlier: Sheet) -> Bool {
  every number in 0..@block_count, spot: Spot {
    @planes.cell(number, spot) == earlier.drawn(drawing, number, spot)
  }
}

spec fn Sheet.is_drawn_until(
  self,
  row: Int,
  column: Int,
  drawing: Drawing,
  earlier: Sheet,
) -> Bool {
  every number in 0..@block_count, spot: Spot {
    is_done = @grid.row_of(number) < row
      or (@grid.row_of(number) == row and @grid.column_of(number) < column)
    @planes.cell(number, spot)
      == if is_done {
        earlier.drawn(drawing, number, spot)
      } else {
        earlier.planes.cell(number, spot)
      }
  }
}

// Asks for new shades in some of a block's pixels.
inline fn Sheet.request(
  edit self,
  number: u32,
  pixels: Tile,
  shades: [Tile; 2],
  edit merged: Tally,
) {
  require number < @block_count
  proved require every spot: Spot { @grid.shows(number, spot) or not pixels.holds(spot) }
  proved require merged.room() > 0
  claim merged.room() >= (old merged).room() - 1
  claim @planes.only_differs_in(number, old @planes)
  claim every spot: Spot {
    was = (old @planes).cell(number, spot)
    @planes.cell(number, spot)
      == if pixels.holds(spot) { was.asked(value_at(shades, spot)) } else { was }
  }

  wanted = @planes.load(planes.wanted, number)
  changed = pixels.minus(sliced.equal(shades, wanted))
  if changed.is_empty() { return }

  merged.add(changed.among(block.waiting(@planes, number)))
  @planes.store(planes.wanted, number, sliced.select(changed, shades, wanted))

  // A request can settle a block too, by taking back one that hadn't been started.
  if block.waiting(@planes, number).is_empty() and block.is_settled(@planes, number) {
    @unsettled.remove(number)
  } else {
    @unsettled.add(number)
  }
}

// What choosing some regions for cleaning makes of a pixel.
pub spec fn Sheet.made_due(self, chosen: SpecSet<Int>, number: Int, spot: Int) -> Cell {
  was = @planes.cell(number, spot)
  if chosen.has(region_of(number, spot)) and @grid.shows(number, spot) {
    was.made_due()
  } else {
    was
  }
}

pub spec fn Sheet.has_made_due(self, chosen: SpecSet<Int>, earlier: Sheet) -> Bool {
  every number in 0..@block_count, spot: Spot {
    @planes.cell(number, spot) == earlier.made_due(chosen, number, spot)
  }
}

// Whether half of a block has a pixel that isn't settled, once some regions are chosen.
pub spec fn Sheet.is_busy(self, chosen: SpecSet<Int>, number: Int, half: Int) -> Bool {
  any spot: Spot {
    tile.half_of(spot) == half and not @made_due(chosen, number, spot).is_settled()
  }
}

pub spec fn Sheet.has_work(self, chosen: SpecSet<Int>, number: Int) -> Bool {
  0 <= number < @block_count and (@is_busy(chosen, number, 0) or @is_busy(chosen, number, 1))
}

pub spec fn Sheet.busy_regions(self, chosen: SpecSet<Int>) -> Int {
  opaque
  range_list(0, @block_count).sum(number => {
    Int(@is_busy(chosen, number, 0)) + Int(@is_busy(chosen, number, 1))
  })
}

// Has each of a region's pixels cleaned as soon as it's idle.
internal inline fn Sheet.make_due(edit self, region: u32) {
  require region / 2 < @block_count
  proved require ghosts_in(@planes, region) > 0 and not is_due(@planes, region)
  claim every other in 0..2 * @block_count {
    is_due(@planes, other) == (other == region or is_due(old @planes, other))
  }

  claim every other in 0..2 * @block_count {
    ghosts_in(@planes, other) == ghosts_in(old @planes, other)
  } by {
    regions.same_ghosts(@planes, old @planes, other)
  }

  claim @has_made_due(SpecSet<Int>().with_key(Int(region)), old self)

  proof regions.some_pixel_has_a_ghost(@planes, region)
  number = region / 2
  pixels = @grid.pixels_of(region)
  @planes.store(planes.due, number, [block.due(@planes, number).plus(pixels)])
  prove every spot: Spot {
    was = (old @planes).cell(number, spot)
    @planes.cell(number, spot) == if pixels.holds(spot) { was.made_due() } else { was }
  }

  prove not block.is_at_rest(@planes, number)
  @unsettled.add(number)
}

pub spec fn Sheet.has_stepped(self, earlier: Sheet) -> Bool {
  every number in 0..@block_count, spot: Spot {
    @planes.cell(number, spot) == earlier.planes.cell(number, spot).stepped(@ink.plain)
  }
}

// Whether some totals have gained just what its next tick adds.
pub spec fn Sheet.accounts_for(self, was: Totals, now: Totals) -> Bool {
  sweep.has_counted_all(now, was, @planes, @block_count, @ink.plain)
}

// Lets a tick pass. Adds the blocks whose ghosts may have changed to `unranked`, and those whose
// grays may have to `unpainted`.
pub simd fn Sheet.step(
  edit self,
  edit totals: Totals,
  edit unranked: WorkList,
  edit unpainted: WorkList,
) {
  require unranked.block_count == @block_count, unpainted.block_count == @block_count
  claim @has_stepped(old self)
  claim (old self).accounts_for(old totals, totals)
  claim every region in 0..2 * @block_count {
    is_due(old @planes, region) or not is_due(@planes, region)
  }

  claim every region in 0..2 * @block_count {
    if not unranked.has(region / 2) { ghosts_in(@planes, region) == ghosts_in(old @planes, region) }
  } by {
    regions.same_ghosts(@planes, old @planes, region)
  }

  claim every number in 0..@block_count {
    unpainted.has(number) or block.keeps_grays(old @planes, number, @ink.plain)
  }

  // A settled block isn't ranked or painted again either.
  claim unranked.has_only_gained(old @unsettled, old unranked)
  claim unpainted.has_only_gained(old @unsettled, old unpainted)

  simd512.enable()
  var pass = Sweep.new(@planes, @block_count, @ink.plain)
  for at in reverse 0..@unsettled.word_count {
    invariant at <= @unsettled.word_count and pass.has_led_to(@planes)
    invariant identical(pass.start, old @planes) and pass.ink == @ink.plain
    invariant pass.done.size == @block_count
    invariant every number: u32 { (old @unsettled).has(number) or not @unsettled.has(number) }
    invariant every number in 0..@block_count {
      pass.done[number] == ((old @unsettled).has(number) and not @unsettled.has_before(number, at))
    }

    invariant every number in 0..@block_count {
      if pass.done[number] {
        @unsettled.has(number) != block.comes_to_rest(old @planes, number, @ink.plain)
          and (unranked.has(number) or block.keeps_ghosts(old @planes, number, @ink.plain))
          and (unpainted.has(number) or block.keeps_grays(old @planes, number, @ink.plain))
      }
    }

    invariant unranked.has_only_gained(old @unsettled, old unranked)
    invariant unpainted.has_only_gained(old @unsettled, old unpainted)

    (word, bits) = @unsettled.pop_word()
    outcomes = pass.step_word(edit @planes, word, bits, @ink)
    @unsettled.add_word(word, work_list.difference(bits, outcomes.settled))
    unranked.add_word(word, outcomes.ghosts_changed)
    unpainted.add_word(word, work_list.union(outcomes.moved, outcomes.ghosts_changed))
  }

  pass.add_to(edit totals)
}

// What a total should have gained in a tick, going by each pixel before it and after it.
pub spec fn Sheet.count_since(self, earlier: Sheet, count: Count) -> Int {
  opaque
  range_list(0, @block_count).sum(number => @count_in_block(earlier, count, number))
}

spec fn Sheet.count_in_block(self, earlier: Sheet, count: Count, number: Int) -> Int {
  over_spots(spot => @count_at(earlier, count, number, spot))
}

spec fn Sheet.count_at(self, earlier: Sheet, count: Count, number: Int, spot: Int) -> Int {
  count.between(
    earlier.planes.cell(number, spot).pixel(@ink.plain),
    @planes.cell(number, spot).pixel(@ink.plain),
  )
}

// A tick makes some regions due, and then steps the pixels.
pub spec fn Sheet.has_ticked(self, chosen: SpecSet<Int>, earlier: Sheet) -> Bool {
  every number in 0..@block_count, spot: Spot {
    @planes.cell(number, spot) == earlier.made_due(chosen, number, spot).stepped(@ink.plain)
  }
}
