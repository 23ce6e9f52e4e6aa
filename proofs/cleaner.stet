// The lemma of cleaner.stet.
part of cleaner

// Once every pixel is settled, nothing stands in the way of any cleaning that's needed.
pub proof fn is_free_at_rest(cleaner: Cleaner, sheet: Sheet, unranked: WorkList) {
  require cleaner.block_count == sheet.block_count, cleaner.follows(sheet.planes, unranked)
  require sheet.unsettled.is_empty()
  claim cleaner.is_ready() == (cleaner.ticks_until_needed() == 0)
  claim (cleaner.ticks_until_needed() is none) == every region in 0..2 * sheet.block_count {
    ghosts_in(sheet.planes, region) <= cleaner.policy.lasting_tolerance()
  }

  prove every region in 0..2 * sheet.block_count { not is_due(sheet.planes, region) }

  prove cleaner.being_cleaned.is_empty()
}
