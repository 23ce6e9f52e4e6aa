// Plays the start of each game of the power study on a panel and on the model.
import epaper { Cleaning, Ink, Panel }
import /bench/study/games { Game, Player, side }
import /model/model { Model }

test "the study's games look the same on the model" {
  set_time_limit(120s)
  game = each(Game.all)

  // Cleaning is brought forward, so that these few ticks have some.
  cleaning = Cleaning { play_tolerance: 60 }
  var panel = Panel.new(side, side, cleaning: cleaning), player = Player.new()
  var model = Model.new(side, side, Ink {}, cleaning)
  panel.measure(panel.bounds())
  model.measure((_, _) => true)
  for tick in 0..32 {
    if tick % game.ticks_per_move == 0 {
      player.draw_move(game, tick / game.ticks_per_move, edit panel)
      model.draw((x, y) => panel.pixel(x, y)?.wanted)
    }

    panel.step()
    model.step()
    expect panel.frame().grays == model.grays()
  }

  // The model was only told each move's outcome, so it missed the requests that merged within one.
  model.totals.merged_requests = panel.totals.merged_requests
  expect panel.totals == model.totals and panel.totals.regions_cleaned > 0

  (found, expected) = (panel.report().all(), model.report().all())
  expect (found.count, found.shown, found.missed)
    == (expected.count, expected.shown, expected.missed)
  expect found.count > 0 and found.delay_for(50) == expected.delay_for(50)
}
