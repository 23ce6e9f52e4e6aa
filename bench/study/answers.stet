// Plays the power study's games for two minutes each. The answers are those of the package as it
// was before it was tuned, when it stepped one region at a time and rendered each frame afresh.
import epaper { Panel }
import ./games { Game, Player, side }

table answers(game: Game) -> (Int, Int, u64) {
  :ball     => (163_733_470_000, 1_553_482, 0xa001_e873_aade_350a)
  :snake    => (162_040_110_000, 0, 0x739b_1764_3b2c_b380)
  :scroller => (386_956_026_000, 384_972, 0x951c_8cc4_90fa_6cb3)
  :puzzle   => (95_279_120_000, 0, 0x44a8_5e43_e9d4_d5f0)
}

// Returns the picojoules, the merged requests, and a hash of every seventh frame.
fn play(game: Game) -> (Int, Int, u64) {
  var panel = Panel.new(side, side), player = Player.new(), hash: u64 = 0
  for tick in 0..6000 {
    if tick % game.ticks_per_move == 0 {
      player.draw_move(game, tick / game.ticks_per_move, edit panel)
    }

    panel.step()
    if tick % 7 == 0 {
      for gray in panel.frame().grays { hash = (hash ^ gray) *% 0x100_0000_01b3 }
    }
  }

  _ = panel.settle()
  (Int(panel.energy().picojoules()), panel.totals.merged_requests, hash)
}

fn main() -> u8 {
  var wrong = 0
  for game in Game.all {
    found = play(game)
    if found != answers(game) {
      Console.print("{game.name} gave {found}, and should give {answers(game)}")
      wrong += 1
    }
  }

  if wrong == 0 { 0 } else { 1 }
}
