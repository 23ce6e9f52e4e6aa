test "each game ends on a spotless copy of its last screen" {
  set_time_limit(120s)
  game = each(Game.all)
  var fresh = Panel.new(screen_side, screen_side)
  fresh.draw(game.screen((play_ticks - 1) / game.ticks_per_move), 0, 0)
  _ = fresh.settle()

  session = play(game)
  expect session.frames.last() == fresh.frame()
  expect contact_sheet([session]).width == 5 * 134 + 6
}
