// Why a panel that's left alone settles. This file is only here for proofs.
import ../region as regions { ghosts_in, is_due }
import ../sheet { Sheet }
import ../tile { Spot, spot_count }
import ./cell { Measure }
import ./sums { over_spots }

spec fn left_in_block(sheet: Sheet, number: Int, measure: Measure) -> Int {
  opaque
  over_spots(spot => left_at(sheet, number, spot, measure))
}

spec fn left_at(sheet: Sheet, number: Int, spot: Int, measure: Measure) -> Int {
  max(sheet.planes.cell(number, spot).left(measure, sheet.ink.plain), 0)
}

// The sum of a measure over all the pixels.
pub spec fn left(sheet: Sheet, measure: Measure) -> Int {
  opaque

  claim result >= 0

  range_list(0, sheet.block_count).sum(number => left_in_block(sheet, number, measure))
}

pub spec fn has_less_left(now: Sheet, was: Sheet) -> Bool {
  left(now, :sequences) < left(was, :sequences)
    or (left(now, :sequences) == left(was, :sequences) and left(now, :ticks) < left(was, :ticks))
}

pub proof fn by_a_tick(now: Sheet, was: Sheet) {
  require now.is_like(was), now.has_stepped(was), not was.unsettled.is_empty()
  claim has_less_left(now, was)

  prove every number in 0..was.block_count, spot: Spot {
    left_at(now, number, spot, :sequences) <= left_at(was, number, spot, :sequences)
      and left_at(now, number, spot, :ticks) + Int(not was.planes.cell(number, spot).is_settled())
        <= left_at(was, number, spot, :ticks)
  } by {
    cell.a_tick_leaves_less(was.planes.cell(number, spot), was.ink.plain)
  }

  falls(now, was, :sequences)
  falls(now, was, :ticks)
}

pub proof fn by_choosing(now: Sheet, was: Sheet, chosen: SpecSet<Int>, region: Int) {
  require now.is_like(was), now.has_made_due(chosen, was), chosen.has(region)
  require 0 <= region < 2 * was.block_count
  require ghosts_in(was.planes, region) > 0 and not is_due(was.planes, region)
  claim left(now, :sequences) < left(was, :sequences)

  regions.some_pixel_has_a_ghost(was.planes, region)
  falls(now, was, :sequences)
  prove any spot: Spot {
    left_at(now, region / 2, spot, :sequences) < left_at(was, region / 2, spot, :sequences)
  }
}

// A measure falls by at least as much as it does at any one pixel, if it rises at none.
pub proof fn falls(now: Sheet, was: Sheet, measure: Measure) {
  require now.is_like(was)
  require every number in 0..was.block_count, spot: Spot {
    left_at(now, number, spot, measure) <= left_at(was, number, spot, measure)
  }

  claim left(now, measure) <= left(was, measure)
  claim every number in 0..was.block_count, spot: Spot {
    left(was, measure) - left(now, measure)
      >= left_at(was, number, spot, measure) - left_at(now, number, spot, measure)
  } by {
    sums.sum_falls(
      spot_count,
      spot,
      it => left_at(now, number, it, measure),
      it => left_at(was, number, it, measure),
    )
    sums.sum_falls(
      was.block_count,
      number,
      it => left_in_block(now, it, measure),
      it => left_in_block(was, it, measure),
    )
  }

  prove every number in 0..was.block_count {
    left_in_block(now, number, measure) <= left_in_block(was, number, measure)
  }
}
