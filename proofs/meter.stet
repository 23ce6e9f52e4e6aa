// The lemmas of meter.stet, and the terms that only its proofs use.
part of meter

// What the listed blocks have yet to add.
spec fn Meter.left_to_add(self, entry: Entry, sheet: Sheet, listed: WorkList) -> Int {
  opaque
  range_list(0, @watches.size)
    .sum(number => if listed.has(number) { @adds_to(entry, sheet, number) } else { 0 })
}

// Whether it has ticked the watches that were busy earlier, apart from those that it still lists.
spec fn Meter.has_ticked_the_rest(
  self,
  earlier: Meter,
  sheet: Sheet,
  listed: WorkList,
  pending: WorkList,
) -> Bool {
  @window == earlier.window
    and (every number: u32 {
      if earlier.busy.has(number) and not listed.has(number) {
        @has_ticked_at(earlier, sheet, number)
          and pending.has(number) == any spot: Spot { @mark(number, spot).age > 0 }
      } else {
        identical(@watches.get(number), earlier.watches.get(number))
          and not pending.has(number)
          and listed.has(number) == earlier.busy.has(number)
      }
    })
    and every entry: Entry {
      @report.at(entry) + earlier.left_to_add(entry, sheet, listed)
        == earlier.report.at(entry) + earlier.left_to_add(entry, sheet, earlier.busy)
    }
}

spec fn Meter.has_room_to_age(self, sheet: Sheet, number: Int) -> Bool {
  every spot: Spot {
    @mark(number, spot).aged(@cell(sheet, number, spot).wanted).age <= report.max_delay
  }
}

proof fn none_is_pending(watches: [Watch]) {
  require every it in watches, spot: Spot { it.mark(spot).age == 0 }
  claim every shade: Shade { pending_in(watches, Int(shade)) == 0 } by {
    prove every number in 0..watches.size { pending_at(watches, number, Int(shade)) == 0 }
  }
}

proof fn stays_pending_through_a_drawing(meter: Meter, drawing: Drawing, now: Sheet, was: Sheet) {
  require meter.follows(was), now.is_like(was), now.has_drawn(drawing, was)
  claim meter.can_stay_pending(now)
}

pub proof fn follows_through_choosing(meter: Meter, chosen: SpecSet<Int>, now: Sheet, was: Sheet) {
  require meter.follows(was), now.is_like(was), now.has_made_due(chosen, was)
  claim meter.follows(now)

  prove meter.can_stay_pending(now)
  prove meter.lists_its_work(now)
}

pub proof fn follows_through_a_new_limit(meter: Meter, now: Sheet, was: Sheet) {
  require meter.follows(was), now.has_taken(now.ink.plain.imbalance_limit, was)
  claim meter.follows(now)

  prove meter.can_stay_pending(now)
  prove meter.lists_its_work(now)
}

proof fn is_ready_to_tick(meter: Meter, now: Sheet, was: Sheet) {
  require meter.follows(was), now.is_like(was), now.has_stepped(was)
  claim meter.lists_its_work(now)
  claim every number in 0..meter.watches.size { meter.has_room_to_age(now, number) }
  claim every number in 0..meter.watches.size, spot: Spot {
    next = meter.mark(number, spot).ticked(
      meter.cell(now, number, spot).wanted,
      meter.cell(now, number, spot).is_showing(now.ink.plain),
    )
    next.age == 0
      or meter.cell(now, number, spot).can_stay_pending(next.shade, next.age, now.ink.plain)
  }

  prove every number in 0..meter.watches.size, spot: Spot {
    stepped = meter.cell(now, number, spot)
    aged = meter.mark(number, spot).aged(stepped.wanted)
    aged.age == 0
      or (aged.age <= report.max_delay
        and (stepped.is_showing(now.ink.plain)
          or stepped.can_stay_pending(aged.shade, aged.age, now.ink.plain)))
  } by {
    aged = meter.mark(number, spot).aged(meter.cell(was, number, spot).wanted)
    if aged.age > 0 {
      cell.a_tick_shortens_the_delay(meter.cell(was, number, spot), aged.age - 1, now.ink.plain)
    }
  }
}

proof fn one_fewer(meter: Meter, sheet: Sheet, now: WorkList, was: WorkList, gone: u32) {
  require gone < meter.watches.size and was.has(gone)
  require every number: u32 { now.has(number) == (number != gone and was.has(number)) }
  claim every entry: Entry {
    meter.left_to_add(entry, sheet, was)
      == meter.left_to_add(entry, sheet, now) + meter.adds_to(entry, sheet, gone)
  } by {
    sum_differs_at(
      range_list(0, meter.watches.size),
      gone,
      number => if was.has(number) { meter.adds_to(entry, sheet, number) } else { 0 },
      number => if now.has(number) { meter.adds_to(entry, sheet, number) } else { 0 },
    )
  }
}

// The watches that weren't busy would have done nothing, so it's as if all had been ticked.
proof fn has_ticked_all(last: Meter, first: Meter, sheet: Sheet) {
  require first.lists_its_work(sheet), last.spare.is_empty()
  require last.has_ticked_the_rest(first, sheet, last.spare, last.busy)
  claim last.has_ticked(first, sheet)

  prove every number in 0..last.watches.size { last.has_ticked_at(first, sheet, number) }
  prove every entry: Entry { first.left_to_add(entry, sheet, last.spare) == 0 }
  prove every entry: Entry {
    first.left_to_add(entry, sheet, first.busy)
      == range_list(0, first.watches.size).sum(number => first.adds_to(entry, sheet, number))
  } by {
    prove every number in 0..first.watches.size {
      first.busy.has(number) or first.adds_to(entry, sheet, number) == 0
    }
  }
}

proof fn pending_changes_at(last: Meter, first: Meter, sheet: Sheet, number: Int, shade: Shade) {
  require last.window == first.window, 0 <= number < first.watches.size
  require last.has_ticked_at(first, sheet, number)

  spec entry = Entry { shade, kind: :pending }
  claim pending_at(last.watches, number, Int(shade))
    == pending_at(first.watches, number, Int(shade)) + first.adds_to(entry, sheet, number)

  sums.sums_add(
    spot => Int(last.mark(number, spot).is_pending(Int(shade))),
    spot => Int(first.mark(number, spot).is_pending(Int(shade))),
    spot => {
      now = first.cell(sheet, number, spot)
      first.mark(number, spot).adds_to(entry, now.wanted, now.is_showing(sheet.ink.plain))
    },
  )
}

proof fn still_counts_the_pending(last: Meter, first: Meter, sheet: Sheet) {
  require first.counts_the_pending(), last.has_ticked(first, sheet)
  claim last.counts_the_pending()

  prove every shade: Shade {
    pending_in(last.watches, Int(shade))
      == pending_in(first.watches, Int(shade)) + range_list(0, first.watches.size)
        .sum(number => first.adds_to(Entry { shade, kind: :pending }, sheet, number))
  } by {
    prove every number in 0..first.watches.size {
      pending_at(last.watches, number, Int(shade))
        == pending_at(first.watches, number, Int(shade))
          + first.adds_to(Entry { shade, kind: :pending }, sheet, number)
    } by {
      pending_changes_at(last, first, sheet, number, shade)
    }
  }
}

proof fn catches_up(last: Meter, first: Meter, now: Sheet, was: Sheet) {
  require first.follows(was), now.is_like(was), now.has_stepped(was)
  require last.has_ticked_the_rest(first, now, last.spare, last.busy), last.spare.is_empty()
  claim last.follows(now) and last.has_ticked(first, now)
  claim if now.unsettled.is_empty() { last.report.has_none_pending() }

  is_ready_to_tick(first, now, was)
  has_ticked_all(last, first, now)
  still_counts_the_pending(last, first, now)
  prove every number in 0..last.watches.size { last.has_ticked_at(first, now, number) }
  prove last.can_stay_pending(now)
  prove last.lists_its_work(now)
  if now.unsettled.is_empty() {
    prove every number in 0..last.watches.size, spot: Spot { last.mark(number, spot).age == 0 } by {
      prove not now.unsettled.has(last.window.block(number))
    }

    none_is_pending(last.watches)
  }
}
