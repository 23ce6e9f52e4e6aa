import epaper { Rect }

// The share of its black updates that are shown, and the delay for 90% of all its updates.
table how_it_shows(game: Game) -> (Str, Int?) {
  :tiles  => ("100%", 6)
  :snake  => ("100%", 9)
  :pong   => ("40%", none)
  :runner => ("96%", 12)
}

test "each game ends on a spotless copy of its last screen, and has its known report" {
  set_time_limit(120s)
  game = each(Game.all)
  var fresh = Panel.new(screen_side, screen_side)
  fresh.draw(game.screen((play_ticks - 1) / game.ticks_per_move), 0, 0)
  _ = fresh.settle()

  session = play(game)
  expect session.frames.last() == fresh.frame()
  expect contact_sheet([session]).width == 5 * 134 + 6

  report = session.panel.report()
  black = report.of(:black)
  expect percent(black.shown, black.count) == how_it_shows(game).0
  expect report.all().delay_for(90) == how_it_shows(game).1
  if game == :pong {
    all = report.all()
    expect all.count == 118_331 and all.missed == 36_681 and all.longest_delay() == 35
  }
}

test "between pong's paddles, erasing shows and the ball hardly does" {
  set_time_limit(120s)
  var panel = Panel.new(screen_side, screen_side)
  panel.measure(Rect { x: 8, y: 0, width: 112, height: screen_side })
  for move in 0..play_ticks / Game.pong.ticks_per_move {
    panel.draw(Game.pong.screen(move), 0, 0)
    panel.advance(Game.pong.ticks_per_move)
  }

  _ = panel.settle()
  (black, white) = (panel.report().of(:black), panel.report().of(:white))
  expect (black.count, black.shown) == (41_186, 6_008)
  expect (white.count, white.shown) == (40_693, 40_270)
}
