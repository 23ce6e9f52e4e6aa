const ink = Ink { ticks_per_shade: 2, imbalance_limit: 8 }

fn resting(shade: Shade, trapped: Int = 0) -> Pixel {
  position = ink.position_of(shade)
  Pixel { wanted: shade, goal: shade, position, imbalance: position - 6 + trapped }
}

// Spells out the voltages that a pixel gets until it settles, with 0 for a tick of rest.
fn voltages(start: Pixel) -> Text {
  var pixel = start, spelled = ""
  while not pixel.is_settled() {
    next = pixel.stepped(ink)
    spelled.push("-0+"[next.imbalance - pixel.imbalance + 1])
    pixel = next
  }

  spelled
}

fn change(from: Shade, to: Shade, trapped: Int) -> Text {
  voltages(Pixel { ..resting(from, trapped), wanted: to })
}

test change {
  :white, :white, 0 => ""
  :white, :light, 0 => "--0"
  :white, :black, 0 => "-------0"
  :black, :light, 0 => "++++0"
  :light, :white, 7 => "+++0"
  :dark, :black, -1 => "---0"
  // One more press would pass the limit, so these are cleaned instead.
  :light, :white, 8 => "------------++++++0"
  :dark, :black, -2 => "--++++++++------0"
}

fn cleaning(shade: Shade, trapped: Int) -> Text {
  voltages(Pixel { ..resting(shade, trapped), is_due: true })
}

test cleaning {
  :white, 0  => "------++++++0"
  :light, 1  => "-----++++++--0"
  :black, -2 => "++++++++------0"
}

test "a request that comes during a sequence waits for its end" {
  started = Pixel { ..Pixel.blank(ink), wanted: :black }.stepped(ink)
  expect voltages(Pixel { ..started, wanted: :dark }) == "------0++0"
}

test "a quick sequence leaves a ghost, until the ink can hold no more" {
  expect Pixel { ..resting(:white), wanted: :dark }.stepped(ink).ghosts == 1
  expect Pixel { ..resting(:white), wanted: :dark, ghosts: 15 }.stepped(ink).ghosts == 15
}

// The least limit for a resting pixel, some ticks after it's asked for another shade.
fn least_limit_after(from: Shade, to: Shade, trapped: Int, ticks: Int) -> Int {
  wide = Ink { ..ink, imbalance_limit: 20 }
  var now = Pixel { ..resting(from, trapped), wanted: to }
  for _ in 0..ticks { now = now.stepped(wide) }
  now.least_limit(wide)
}

test least_limit_after {
  :white, :white, 0, 0   => 6
  :white, :white, 15, 0  => 15
  :black, :black, 15, 0  => 9
  // Its imbalance is only -10, but a black flash would take it to -16.
  :white, :white, -10, 0 => 16
  // A request needs no room until its sequence begins.
  :black, :white, 15, 0  => 9
  :black, :white, 15, 1  => 16
  :black, :light, 15, 1  => 13
  :white, :black, -10, 1 => 17
  :white, :black, 15, 1  => 14
  // These are cleaning themselves, and need less as they pay their charge back.
  :light, :white, 20, 1  => 17
  :light, :white, 20, 20 => 6
  :dark, :black, -14, 1  => 20
  :dark, :black, -14, 5  => 17
}
