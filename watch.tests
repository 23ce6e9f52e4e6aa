import ./report { max_delay }

const black = repeated<2>(0)
const white = repeated<2>(3)

fn columns(bits: u32) -> Tile { Tile.full().in_columns(bits) }

test "every delay that a report can hold is exact" {
  delay = each(1..=max_delay)
  var watch = Watch.new(columns(0b101), white), found = Report.empty()
  for _ in 1..delay { expect watch.tick(black, Tile.empty(), edit found) }
  expect not watch.tick(black, Tile.full(), edit found) and not watch.has_work(black)
  expect found.of(:black).shown_with(delay) == 32 and found.all().count == 32
}

test "updates of many ages that show in one tick each get their own delay" {
  var watch = Watch.new(Tile.full(), white), found = Report.empty()
  for tick in 0..32 {
    wanted = select(columns(u32.max_value() >> (31 - tick)), black, white)
    _ = watch.tick(wanted, if tick == 31 { Tile.full() } else { Tile.empty() }, edit found)
  }

  for delay in 1..=32 { expect found.of(:black).shown_with(delay) == 16 }
}

test "a pending update is missed under its own shade, and the next starts afresh" {
  var watch = Watch.new(columns(0b11), white), found = Report.empty()
  _ = watch.tick(black, columns(0b01), edit found)
  expect watch.has_work(black)
  _ = watch.tick(white, Tile.full(), edit found)
  expect (found.of(:black).shown, found.of(:black).missed) == (16, 16)
  expect found.of(:white).shown_with(1) == 32 and found.all().pending == 0
}
