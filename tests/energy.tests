import epaper { Energy, Panel, Prices, Rect }

fn after_a_square(size: Int) -> Panel {
  var panel = Panel.new(size, size)
  panel.fill(Rect { x: 0, y: 0, width: 4, height: 4 }, :black)
  panel.advance(200)
  panel
}

test "a square and its cleaning cost what they come to by hand" {
  prices = Prices { pulse: 2, region_step: 3, awake_tick: 5, wakeup: 7, sleeping_tick: 11 }

  // Drawing takes 10 pulses, and cleaning takes 18 on white and 19 on black. A rest follows each.
  expect after_a_square(16).energy(prices) == Energy {
    drawing: 16 * 10 * 2,
    cleaning: (240 * 18 + 16 * 19) * 2,
    addressing: (11 + 20) * 3,
    supply: (11 + 20) * 5 + 2 * 7,
    sleep: (200 - 31) * 11,
  }
}

test "settled regions cost nothing, however many there are" {
  expect after_a_square(1024).totals == after_a_square(16).totals
}

test "the longest sleep at the highest price is still exact" {
  var panel = Panel.new(1, 1)
  panel.advance(1 << 56)
  expect panel.energy(Prices { sleeping_tick: 1 << 56 }).picojoules() == i128(1 << 56) * (1 << 56)
}

test "the total has every part" {
  parts = Energy {
    drawing: 1_000_000_000,
    cleaning: 200_000_000,
    addressing: 30_000_000,
    supply: 4_000_000,
    sleep: 500_000,
  }

  expect parts.millijoules() == 1.2345
}
