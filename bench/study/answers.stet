// Plays the power study's games for two minutes each, both measured and not. The answers are the
// slow model's, which slow/on_the_model.sh works out again.
import epaper { Panel }
import ./games { Game, Player, side }

table answers(game: Game) -> (Int, Int, u64) {
  :ball     => (163_713_470_000, 1_553_482, 0xa001_e873_aade_350a)
  :snake    => (162_040_110_000, 0, 0x739b_1764_3b2c_b380)
  :scroller => (384_840_796_000, 384_322, 0x5028_c731_0a08_e9bb)
  :puzzle   => (95_239_160_000, 0, 0x18a7_0285_5cef_e960)
}

// The updates that were shown and missed, and the sum of the delays.
table updates(game: Game) -> (Int, Int, Int) {
  :ball     => (257_192, 131_244, 3_192_628)
  :snake    => (49_920, 0, 449_280)
  :scroller => (10_881_195, 953_646, 40_674_975)
  :puzzle   => (451_588, 0, 1_532_860)
}

// Returns the picojoules, the merged requests, and a hash of every seventh frame.
fn play(game: Game, edit panel: Panel) -> (Int, Int, u64) {
  var player = Player.new(), hash: u64 = 0
  for tick in 0..6000 {
    if tick % game.ticks_per_move == 0 {
      player.draw_move(game, tick / game.ticks_per_move, edit panel)
    }

    panel.step()
    if tick % 7 == 0 {
      for gray in panel.frame().grays { hash = (hash ^ gray) *% 0x100_0000_01b3 }
    }
  }

  _ = panel.settle()
  (Int(panel.energy().picojoules()), panel.totals.merged_requests, hash)
}

fn updates_on(panel: Panel) -> (Int, Int, Int) {
  all = panel.report().all()
  var delays = 0
  for delay in 1..=(all.longest_delay() else 0) { delays += delay * all.shown_with(delay) }
  (all.shown, all.missed, delays)
}

fn main() -> u8 {
  var wrong = 0
  for game in Game.all {
    for measures in [false, true] {
      var panel = Panel.new(side, side)
      if measures { panel.measure(panel.bounds()) }
      found = (play(game, edit panel), updates_on(panel))
      expected = (answers(game), if measures { updates(game) } else { (0, 0, 0) })
      if found != expected {
        Console.print("{game.name} gave {found}, and should give {expected}")
        wrong += 1
      }
    }
  }

  if wrong == 0 { 0 } else { 1 }
}
