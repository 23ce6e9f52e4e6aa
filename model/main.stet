// Plays random games against the model in a built program, where vector code runs as the
// processor's own instructions. test/optimized_games.sh runs it.
import ./games { Game }

fn play(seed: Int) {
  var small = Game.new(seed, 50, 35)
  small.play(200)

  var thin = if seed % 2 == 0 { Game.new(seed, 2, 3000) } else { Game.new(seed, 5000, 1) }
  thin.play(30)

  var wide = Game.new(seed, 350, 40)
  wide.play(40)

  var charged = Game.charged(seed, 50, 20)
  charged.play(100)

  var changing = Game.new(seed, 50, 35)
  changing.set_options_late()
  changing.play(100, changes_options: true)

  var overcharged = Game.overcharged(seed, 50, 20)
  overcharged.play(100, changes_options: seed % 2 == 0)
}

fn main() -> u8 {
  for seed in 0..200 {
    play(seed) catch problem {
      Console.print("seed {seed}: {problem}")
      return 1
    }
  }

  0
}
