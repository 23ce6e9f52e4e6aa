// How time passes on a panel, which is the work behind `step`, `advance` and `settle`. No tick here
// paints the frame, so each of those calls ends with one `repaint`.
part of epaper

// Lets some ticks pass. Each stretch with no work in it is slept through in one go.
fn Panel.pass(edit self, ticks: Size) {
  claim @sheet.wants_the_same(old @sheet) and @totals.ticks == old @totals.ticks + ticks
  claim if (old self).turns_are_past() { @turns_are_past() }
  claim if ticks > 0 { @has_none_pending_at_rest() }

  var left = ticks
  while left > 0 {
    invariant @sheet.wants_the_same(old @sheet)
      and @totals.ticks + left == old @totals.ticks + ticks
    invariant if (old self).turns_are_past() { @turns_are_past() }

    // Only a tick decides an update, so this holds once the first has passed.
    invariant if left < ticks { @has_none_pending_at_rest() }

    asleep = min(@ticks_until_work() else left, left)
    if asleep > 0 { @sleep(asleep) } else { @tick() }
    left -= max(asleep, 1)
  }
}

// Lets ticks pass until there's no more work to come.
inline fn Panel.pass_until_settled(edit self) {
  claim @ticks_until_work() is none and @sheet.wants_the_same(old @sheet)
  claim if (old self).turns_are_past() { @turns_are_past() }
  claim if @totals.ticks > old @totals.ticks { @has_none_pending_at_rest() }

  while @ticks_until_work() is some(wait) {
    invariant @sheet.wants_the_same(old @sheet)
    invariant if (old self).turns_are_past() { @turns_are_past() }
    invariant if @totals.ticks > old @totals.ticks { @has_none_pending_at_rest() }
    decreases (
      progress.left(@sheet, :sequences),
      progress.left(@sheet, :ticks),
      @cleaner.ticks_until_quiet,
    )

    if wait > 0 { @sleep(wait) } else { @tick() }
  }
}

// None means that there will be no work until something is drawn.
fn Panel.ticks_until_work(self) -> Size? {
  if @sheet.unsettled.is_empty() { @cleaner.ticks_until_needed() } else { 0 }
}

// One whole tick. The cleaner chooses its regions first, since that may give the ink work to do.
fn Panel.tick(edit self) {
  claim (old @cleaner).should_choose(@cleaner.just_chosen, old @sheet.planes)
  claim @cleaner.has_given_turns(@cleaner.just_chosen, old @totals.ticks, old @cleaner)
  claim @sheet.has_ticked(@cleaner.just_chosen, old @sheet)
  claim @has_counted_a_tick(old self) and @has_powered_a_tick(old self)
  claim @has_recorded_a_tick(old self)

  // These two show that a panel that's left alone settles on what was asked of it.
  claim @sheet.wants_the_same(old @sheet)
  claim if (old self).ticks_until_work() == 0 { progress.has_less_left(@sheet, old @sheet) }

  // It gives no settled block to be painted.
  claim every number: u32 {
    if not (old @sheet).has_work(@cleaner.just_chosen, number) {
      @unpainted.has(number) == (old @unpainted).has(number)
    }
  }

  proof if @sheet.unsettled.is_empty() { cleaner.is_free_at_rest(@cleaner, @sheet, @unranked) }
  @cleaner.start_regions(@totals.ticks, edit @sheet, @unranked)
  spec middle = @sheet
  proof sheet.lists_its_work(old @sheet, @cleaner.just_chosen, middle)
  proof sheet.counts_by_region(old @sheet, @cleaner.just_chosen, middle)
  proof if @meter is some(it) {
    meter.follows_through_choosing(it.value, @cleaner.just_chosen, middle, old @sheet)
  }

  @sleep_or_work()
  proof sheet.counts_by_pixel(old @sheet, @cleaner.just_chosen, middle, @sheet)
}

// The rest of a tick, once its regions are chosen. It's apart from `tick`, whose proof takes
// several times as long if it has to follow both branches.
inline fn Panel.sleep_or_work(edit self) {
  proved require not @cleaner.is_ready()
  claim @has_stepped_once(old self)
  claim if @is_awake {
    progress.has_less_left(@sheet, old @sheet)
  } else {
    identical(@sheet, old @sheet)
  }

  if @sheet.unsettled.is_empty() {
    proof sweep.nothing_is_counted_at_rest(@sheet.planes, @sheet.block_count, @sheet.ink.plain)
    proof cleaner.is_free_at_rest(@cleaner, @sheet, @unranked)
    @sleep(1)
  } else {
    @work()
  }
}

// A tick with the supply on. It steps the blocks that aren't settled, and then brings the cleaner
// and the meter up to date.
fn Panel.work(edit self) {
  proved require not @sheet.unsettled.is_empty()
  claim @has_stepped_once(old self) and progress.has_less_left(@sheet, old @sheet)

  if not @is_awake { increase(edit @totals.wakeups, 1) }
  @is_awake = true
  increase(edit @totals.ticks, 1)
  increase(edit @totals.awake_ticks, 1)
  @cleaner.pass_time(1)

  earlier_changes = @totals.shade_changes
  @sheet.step(edit @totals, edit @unranked, edit @unpainted)
  proof progress.by_a_tick(@sheet, old @sheet)
  if @totals.shade_changes > earlier_changes { @cleaner.note_shade_change() }
  increase(edit @totals.regions_cleaned, @cleaner.catch_up(@sheet.planes, edit @unranked))
  if edit @meter is some(it) { it.value.note_tick(@sheet, proof_only(old @sheet)) }
}

// Some ticks with the supply off, in which no pixel changes.
fn Panel.sleep(edit self, ticks: Size) {
  // No sleep passes over a tick that has work in it.
  proved require 0 < ticks <= (@ticks_until_work() else ticks)
  claim @has_measured_a_tick(old self) and @has_none_pending_at_rest()

  @is_awake = false
  increase(edit @totals.ticks, ticks)
  @cleaner.pass_time(ticks)

  // Taking back a request can make an update with no work to do. The first of these ticks shows it.
  if edit @meter is some(it) { it.value.note_tick(@sheet, proof_only(old @sheet)) }
}

// Brings the frame up to date with the blocks that have changed since it was last painted.
inline fn Panel.repaint(edit self) {
  if not @unpainted.is_empty() { @paint_blocks() }
}

simd fn Panel.paint_blocks(edit self) {
  claim @unpainted.is_empty()

  simd512.enable()
  for left in reverse 0..@sheet.block_count {
    invariant @unpainted.size() <= left
    invariant frame.shows(@shown, @sheet, @unpainted)
    invariant every other: u32 {
      if @unpainted.has(other) { other < @sheet.block_count }
    }

    number = @unpainted.pop() else break
    frame.paint(edit @shown.grays, @sheet, number)
  }
}
