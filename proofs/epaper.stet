// The terms that a panel's claims are stated in.
part of epaper

// Whether every region's last turn was in a tick that's over.
spec fn Panel.turns_are_past(self) -> Bool {
  every number in 0..2 * @sheet.block_count { @cleaner.last_turn(number) < @totals.ticks }
}

// Whether some pixel has too much charge to be held to a limit.
spec fn Panel.has_a_pixel_that_needs_more(self, limit: Int) -> Bool {
  any number in 0..@sheet.block_count, spot: Spot {
    @sheet.planes.cell(number, spot).pixel(@sheet.ink.plain).least_limit(@sheet.ink.plain) > limit
  }
}

spec fn Panel.has_the_same_report(self, earlier: Panel) -> Bool {
  was = earlier.meter else return @meter is none
  @meter is some(now) and now.value.is_unchanged(was.value)
}

// Whether the report has gained just what a tick adds, if the panel is measured.
spec fn Panel.has_measured_a_tick(self, earlier: Panel) -> Bool {
  was = earlier.meter else return @meter is none
  @meter is some(now) and now.value.has_ticked(was.value, @sheet)
}

// Whether no update is pending, or else some pixel isn't settled.
spec fn Panel.has_none_pending_at_rest(self) -> Bool {
  now = @meter else return true
  now.value.report.has_none_pending() or not @sheet.unsettled.is_empty()
}

// Whether choosing the first region and not the other would be unfair to the other.
spec fn Panel.would_jump_the_queue(self, first: Int, other: Int) -> Bool {
  lead = region.ghosts_in(@sheet.planes, first) - region.ghosts_in(@sheet.planes, other)
  (turn, other_turn) = (@cleaner.last_turn(first), @cleaner.last_turn(other))
  has_waited_longer =
    turn != ranking.no_turn and (other_turn == ranking.no_turn or other_turn < turn)
  not region.is_due(@sheet.planes, other) and (lead < 0 or (lead == 0 and has_waited_longer))
}

// Whether the totals have gained one tick, and just the pulses and ghosts that the pixels had in
// it.
spec fn Panel.has_counted_a_tick(self, earlier: Panel) -> Bool {
  @totals.ticks == earlier.totals.ticks + 1 and every count: Count {
    count.of(@totals) == count.of(earlier.totals) + @sheet.count_since(earlier.sheet, count)
  }
}

// Whether just the regions that had work were counted, and the supply was on just if there were
// any.
spec fn Panel.has_powered_a_tick(self, earlier: Panel) -> Bool {
  chosen = @cleaner.just_chosen
  @totals.region_steps == earlier.totals.region_steps + earlier.sheet.busy_regions(chosen)
    and @is_awake == (any number: u32 { earlier.sheet.has_work(chosen, number) })
    and @has_counted_the_supply(earlier)
}

spec fn Panel.has_counted_the_supply(self, earlier: Panel) -> Bool {
  @totals.awake_ticks == earlier.totals.awake_ticks + Int(@is_awake)
    and @totals.wakeups == earlier.totals.wakeups + Int(@is_awake and not earlier.is_awake)
}

// Whether the wait for quiet began again if a shade changed, and otherwise went on for a tick.
spec fn Panel.has_timed_the_quiet(self, earlier: Panel) -> Bool {
  @cleaner.ticks_until_quiet
    == if @totals.shade_changes > earlier.totals.shade_changes {
      @cleaner.policy.quiet_ticks
    } else {
      max(earlier.cleaner.ticks_until_quiet - 1, 0)
    }
}

// What every tick has to record, whether it works or sleeps.
spec fn Panel.has_recorded_a_tick(self, earlier: Panel) -> Bool {
  @totals.ticks == earlier.totals.ticks + 1
    and @has_counted_the_supply(earlier)
    and @has_timed_the_quiet(earlier)
    and @has_measured_a_tick(earlier)
    and @has_none_pending_at_rest()
}

// What the rest of a tick does, once its regions are chosen. Every pixel has one step, which the
// totals account for, and only a block that wasn't settled keeps the supply on or needs painting.
spec fn Panel.has_stepped_once(self, earlier: Panel) -> Bool {
  @sheet.has_stepped(earlier.sheet)
    and earlier.sheet.accounts_for(earlier.totals, @totals)
    and @is_awake != earlier.sheet.unsettled.is_empty()
    and @unpainted.has_only_gained(earlier.sheet.unsettled, earlier.unpainted)
    and @has_recorded_a_tick(earlier)
}
