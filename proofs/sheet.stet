// The lemmas of sheet.stet, most of which are about sums.
part of sheet

pub proof fn ticks_like_a_pixel(first: Sheet, chosen: SpecSet<Int>, last: Sheet, x: Int, y: Int) {
  require last.is_like(first), last.has_ticked(chosen, first), first.grid.has(x, y)

  spec ink = first.ink.plain
  spec was = first.cell_at(x, y).pixel(ink)
  spec is_chosen = chosen.has(first.grid.region_at(x, y))
  claim last.cell_at(x, y).pixel(ink)
    == Pixel { ..was, is_due: was.is_due or is_chosen }.stepped(ink)

  number = first.grid.block_at(x, y)
  spot = tile.spot_at(x % block_width, y % side)
  prove first.made_due(chosen, number, spot).pixel(ink)
    == Pixel { ..was, is_due: was.is_due or is_chosen }
  cell.steps_like_a_pixel(first.made_due(chosen, number, spot), ink)
}

pub proof fn lists_its_work(first: Sheet, chosen: SpecSet<Int>, middle: Sheet) {
  require middle.is_like(first), middle.has_made_due(chosen, first)
  claim every number: u32 {
    middle.unsettled.has(number) == first.has_work(chosen, number)
  }
}

pub proof fn counts_by_region(first: Sheet, chosen: SpecSet<Int>, middle: Sheet) {
  require middle.is_like(first), middle.has_made_due(chosen, first)
  claim first.busy_regions(chosen) == sweep.busy_regions(middle.planes, first.block_count)

  prove every number in 0..first.block_count {
    block.busy_regions(middle.planes, number)
      == Int(first.is_busy(chosen, number, 0)) + Int(first.is_busy(chosen, number, 1))
  }
}

pub proof fn counts_by_pixel(first: Sheet, chosen: SpecSet<Int>, middle: Sheet, last: Sheet) {
  require middle.is_like(first), middle.has_made_due(chosen, first)
  require last.is_like(middle), last.has_stepped(middle)
  claim every count: Count {
    last.count_since(first, count)
      == sweep.adds_to(count, middle.planes, last.block_count, last.ink.plain)
  } by {
    ink = last.ink.plain
    prove every number in 0..last.block_count {
      last.count_in_block(first, count, number) == block.adds_to(count, middle.planes, number, ink)
    } by {
      prove every spot: Spot {
        last.count_at(first, count, number, spot)
          == middle.planes.cell(number, spot).adds_to(count, ink)
      } by {
        cell.counts_like_a_pixel(middle.planes.cell(number, spot), count, ink)
      }
    }
  }
}

pub proof fn rests_on_its_shades(settled: Sheet) {
  require settled.unsettled.is_empty()
  claim every number in 0..settled.block_count, spot: Spot {
    now = settled.planes.cell(number, spot)
    now.position == now.wanted * settled.ink.plain.ticks_per_shade
  } by {
    cell.rests_on_its_shade(settled.planes.cell(number, spot), settled.ink.plain)
  }
}
