// Plays random games on a panel and on the model, which fail if the two ever disagree.
import /model/games { Game }

test "the panel agrees with the model, and ends up showing what was drawn last" (seed: Int) {
  var game = Game.new(seed, 50, 35)
  expect game.play(200) succeeds
}

test "so does a long, thin one, with hundreds of regions" (seed: Int, is_upright: Bool) {
  var game = if is_upright { Game.new(seed, 2, 3000) } else { Game.new(seed, 5000, 1) }
  expect game.play(30) succeeds
}

test "so does one that's wider than its widest pictures" (seed: Int) {
  var game = Game.new(seed, 350, 20)
  expect game.play(25) succeeds
}

test "so does one with a wide limit, from the very ends of it" (seed: Int) {
  var game = Game.charged(seed, 40, 4)
  expect game.play(100) succeeds
}

test "so does one whose options change as it runs" (seed: Int) {
  var game = Game.new(seed, 50, 18)
  expect game.play(80, changes_options: true) succeeds
}

test "a panel that's given its options before its first tick runs as if made with them" (
  seed: Int,
) {
  var game = Game.new(seed, 40, 18)
  game.set_options_late()
  expect game.play(80) succeeds
}

test "limits are taken and kept as on the model, from the very ends of a wide one" (seed: Int) {
  var game = Game.charged(seed, 40, 2)
  expect game.play(100, changes_options: true) succeeds
}

// Changing the options soon widens the limit again, so the game is also played without that.
test "a limit that's lowered onto charged pixels is kept as on the model" (
  seed: Int,
  changes_options: Bool,
) {
  var game = Game.overcharged(seed, 40, 2)
  expect game.play(100, changes_options) succeeds
}
