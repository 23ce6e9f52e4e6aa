// Plays the power study's games for two minutes each. The answers are the slow model's, which
// slow/on_the_model.sh works out again.
import epaper { Panel }
import ./games { Game, Player, side }

table answers(game: Game) -> (Int, Int, u64) {
  :ball     => (163_713_470_000, 1_553_482, 0xa001_e873_aade_350a)
  :snake    => (162_040_110_000, 0, 0x739b_1764_3b2c_b380)
  :scroller => (384_840_796_000, 384_322, 0x5028_c731_0a08_e9bb)
  :puzzle   => (95_239_160_000, 0, 0x18a7_0285_5cef_e960)
}

// Returns the picojoules, the merged requests, and a hash of every seventh frame.
fn play(game: Game) -> (Int, Int, u64) {
  var panel = Panel.new(side, side), player = Player.new(), hash: u64 = 0
  for tick in 0..6000 {
    if tick % game.ticks_per_move == 0 {
      player.draw_move(game, tick / game.ticks_per_move, edit panel)
    }

    panel.step()
    if tick % 7 == 0 {
      for gray in panel.frame().grays { hash = (hash ^ gray) *% 0x100_0000_01b3 }
    }
  }

  _ = panel.settle()
  (Int(panel.energy().picojoules()), panel.totals.merged_requests, hash)
}

fn main() -> u8 {
  var wrong = 0
  for game in Game.all {
    found = play(game)
    if found != answers(game) {
      Console.print("{game.name} gave {found}, and should give {answers(game)}")
      wrong += 1
    }
  }

  if wrong == 0 { 0 } else { 1 }
}
