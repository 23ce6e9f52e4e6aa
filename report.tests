import sim
import tasks

fn blacks(shown: [(Size, Delay)], missed: Size, pending: Size) -> Updates {
  var report = Report.empty()
  report.begin([missed + pending, 0, 0, 0])
  report.miss([missed, 0, 0, 0])
  for (amount, delay) in shown {
    report.begin([amount, 0, 0, 0])
    report.show([amount, 0, 0, 0], delay)
  }

  report.of(:black)
}

test "all the updates together are the four shades' added up" {
  var report = Report.empty()
  report.begin([10, 20, 30, 40])
  report.miss([1, 0, 2, 0])
  report.show([3, 4, 0, 0], 7)
  report.show([0, 5, 0, 6], max_delay)

  (dark, all) = (report.of(:dark), report.all())
  expect (dark.count, dark.shown, dark.missed, dark.pending) == (20, 9, 0, 11)
  expect (all.count, all.shown, all.missed, all.pending) == (100, 18, 3, 79)
  expect all.shown_with(7) == 7 and all.shown_with(max_delay) == 11
  expect report.of(:black).longest_delay() == 7 and all.longest_delay() == max_delay
  expect report.of(:light).longest_delay() is none
}

test "none was shown with a delay that no update can have" {
  delay = each(Int.min_value(), -1, 0, max_delay + 1, Int.max_value())
  expect blacks([(1, 1), (1, max_delay)], 0, 0).shown_with(delay) == 0
}

test "a share is of the shown and the missed, and isn't rounded" {
  updates = blacks([(1, 4), (1, 9)], 1, 50)
  expect updates.delay_for(33) == 4 and updates.delay_for(34) == 9
  expect updates.delay_for(66) == 9 and updates.delay_for(67) is none
}

test "there's no delay for any share until an update is shown" {
  expect blacks([], each(0, 1), each(0, 1)).delay_for(each(1, 100)) is none
}

test "a share of the most updates that can be counted is still exact" {
  var shown: List<(Size, Delay)> = [((1 << 56) - 2, 2), (1, 3)]
  shown.grow_by(127, (1 << 56, 2))
  updates = blacks(shown, 0, 0)
  expect updates.count == Int.max_value()
  expect updates.delay_for(99) == 2 and updates.delay_for(100) == 3
}

test "other percents are refused" {
  sim.allow_panics(1)
  (updates, percent) = (blacks([(1, 1)], 0, 0), each(-1, 0, 101))
  expect tasks.isolated(() => updates.delay_for(percent)) fails tasks.StopReport { .. }
}
