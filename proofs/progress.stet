// Why a panel that's left alone settles. This file is only here for proofs.
import ../region as regions { ghosts_in, is_due }
import ../sheet { Sheet }
import ../tile { Spot, spot_count }
import ./cell { Countdown }
import ./sums { over_spots }

spec fn left_in_block(sheet: Sheet, number: Int, countdown: Countdown) -> Int {
  opaque
  over_spots(spot => left_at(sheet, number, spot, countdown))
}

spec fn left_at(sheet: Sheet, number: Int, spot: Int, countdown: Countdown) -> Int {
  max(sheet.planes.cell(number, spot).left(countdown, sheet.ink.plain), 0)
}

// The sum of a countdown over all the pixels.
pub spec fn left(sheet: Sheet, countdown: Countdown) -> Int {
  opaque

  claim result >= 0

  range_list(0, sheet.block_count).sum(number => left_in_block(sheet, number, countdown))
}

pub spec fn has_less_left(now: Sheet, was: Sheet) -> Bool {
  left(now, :sequences) < left(was, :sequences)
    or (left(now, :sequences) == left(was, :sequences) and left(now, :ticks) < left(was, :ticks))
}

pub proof fn by_a_tick(now: Sheet, was: Sheet) {
  require now.is_like(was), now.has_stepped(was), not was.unsettled.is_empty()
  claim has_less_left(now, was)

  prove every number in 0..was.block_count, spot: Spot {
    left_at(now, number, spot, :sequences) <= left_at(was, number, spot, :sequences)
      and left_at(now, number, spot, :ticks) + Int(not was.planes.cell(number, spot).is_settled())
        <= left_at(was, number, spot, :ticks)
  } by {
    cell.a_tick_leaves_less(was.planes.cell(number, spot), was.ink.plain)
  }

  falls(now, was, :sequences)
  falls(now, was, :ticks)
}

pub proof fn by_choosing(now: Sheet, was: Sheet, chosen: SpecSet<Int>, region: Int) {
  require now.is_like(was), now.has_made_due(chosen, was), chosen.has(region)
  require 0 <= region < 2 * was.block_count
  require ghosts_in(was.planes, region) > 0 and not is_due(was.planes, region)
  claim left(now, :sequences) < left(was, :sequences)

  regions.some_pixel_has_a_ghost(was.planes, region)
  falls(now, was, :sequences)
  prove any spot: Spot {
    left_at(now, region / 2, spot, :sequences) < left_at(was, region / 2, spot, :sequences)
  }
}

// A countdown falls by at least as much as it does at any one pixel, if it rises at none.
pub proof fn falls(now: Sheet, was: Sheet, countdown: Countdown) {
  require now.is_like(was)
  require every number in 0..was.block_count, spot: Spot {
    left_at(now, number, spot, countdown) <= left_at(was, number, spot, countdown)
  }

  claim left(now, countdown) <= left(was, countdown)
  claim every number in 0..was.block_count, spot: Spot {
    left(was, countdown) - left(now, countdown)
      >= left_at(was, number, spot, countdown) - left_at(now, number, spot, countdown)
  } by {
    sums.sum_falls(
      spot_count,
      spot,
      it => left_at(now, number, it, countdown),
      it => left_at(was, number, it, countdown),
    )
    sums.sum_falls(
      was.block_count,
      number,
      it => left_in_block(now, it, countdown),
      it => left_in_block(was, it, countdown),
    )
  }

  prove every number in 0..was.block_count {
    left_in_block(now, number, countdown) <= left_in_block(was, number, countdown)
  }
}
