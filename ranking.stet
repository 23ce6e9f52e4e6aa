// Keeps track of which region is next to be cleaned, so that no tick has to search for it.
part proofs/ranking

import ./grid { region_in }
import ./tile { BlockCount }

pub data Candidate { region: u32, ghosts: u16 }

// When a region was last chosen for cleaning, as the number of ticks that had passed by then.
pub type Turn = Int where it >= no_turn

// A region that has never been chosen has waited longer than any that has.
pub const no_turn = -1

// A knockout tournament, in which entry 1 of `keys` is the champion.
pub type Ranking {
  pub readonly block_count: BlockCount,
  keys: List<i128>,
  // What it was last told of each region.
  pub readonly ghosts: List<u16>,
  pub readonly turns: List<Turn>,
} where keys.size == 2 * block_count, ghosts.size == keys.size, turns.size == keys.size
  // The second half of the keys has the worse region of each block.
  claim every block in 0..@block_count {
    @keys[@block_count + block] == block_key(block, @ghosts, @turns)
  }
  claim every at in 1..@block_count { has_winner(@keys, at) }

spec fn has_winner(keys: [i128], at: Int) -> Bool {
  0 <= at and 2 * at + 1 < keys.size and keys[at] == max(keys[2 * at], keys[2 * at + 1])
}

// Every region starts with no ghosts, and has had no turn.
pub fn Ranking.new(block_count: BlockCount) -> Ranking {
  claim result.block_count == block_count
  claim every ghosts in result.ghosts { ghosts == 0 }
  claim every turn in result.turns { turn == no_turn }

  ghosts = List.filled(2 * Int(block_count), u16(0))
  turns = List.filled(2 * Int(block_count), Turn(no_turn))
  var keys = List.filled(2 * Int(block_count), i128(0))
  for block in 0..block_count {
    keys[Int(block_count) + block] = block_key(block, ghosts, turns)
  }

  for at in reverse 1..Int(block_count) {
    invariant every done in at..block_count { has_winner(keys, done) }

    keys[at] = max(keys[2 * at], keys[2 * at + 1])
  }

  Ranking { block_count, keys, ghosts, turns }
}

// Takes the ghosts of each of a block's regions.
pub inline fn Ranking.set(edit self, block: u32, ghosts: [u16; 2]) {
  require block < @block_count
  claim @ghosts
    == (old @ghosts).with_item_at(2 * block, ghosts[0]).with_item_at(2 * block + 1, ghosts[1])

  @ghosts[region_in(block, 0)] = ghosts[0]
  @ghosts[region_in(block, 1)] = ghosts[1]
  replay(edit @keys, Int(@block_count) + block, block_key(block, @ghosts, @turns))
}

// Notes that a region was chosen, and ranks it as having no ghosts until it's told otherwise.
pub inline fn Ranking.give_turn(edit self, region: u32, turn: Turn) {
  require region / 2 < @block_count
  claim @ghosts == (old @ghosts).with_item_at(region, 0)
  claim @turns == (old @turns).with_item_at(region, turn)

  @ghosts[region] = 0
  @turns[region] = turn
  replay(edit @keys, Int(@block_count) + region / 2, block_key(region / 2, @ghosts, @turns))
}

// Changes an entrant, and plays its matches again.
inline fn replay(edit keys: [i128], entrant: Size, new_key: i128) {
  require keys.size % 2 == 0, keys.size / 2 <= entrant < keys.size
  proved require every at in 1..keys.size / 2 { has_winner(keys, at) }
  claim every at in 1..keys.size / 2 { has_winner(keys, at) }
  claim every at in keys.size / 2..keys.size {
    keys[at] == if at == entrant { new_key } else { (old keys)[at] }
  }

  var at = entrant, winner = new_key

  // Once a match has the same winner as before, so have all the later ones.
  while at > 0 and keys[at] != winner {
    invariant at == entrant or 0 <= at < keys.size / 2
    invariant if at == entrant { winner == new_key } else { keys[entrant] == new_key }
    invariant if 0 < at < keys.size / 2 { winner == max(keys[2 * at], keys[2 * at + 1]) }
    invariant every other in 1..keys.size / 2 { other == at or has_winner(keys, other) }
    invariant every other in keys.size / 2..keys.size {
      other == entrant or keys[other] == (old keys)[other]
    }

    // The other side of the match is at `at ^ 1`.
    prove at ^ 1 == if at % 2 == 0 { at + 1 } else { at - 1 }
    keys[at] = winner
    winner = max(winner, keys[at ^ 1])
    at /= 2
  }
}

// Of regions with equally many ghosts, this has the earliest last turn, and then the lowest number.
pub fn Ranking.worst(self) -> Candidate {
  claim result.region < @ghosts.size and @ghosts[result.region] == result.ghosts
  claim every region, ghosts in @ghosts {
    ghosts < result.ghosts or (ghosts == result.ghosts and not @wins_a_tie(region, result.region))
  }

  spec block = champion_of(@keys, 1) - @block_count
  prove @keys[1] == block_key(u32(block), @ghosts, @turns)
  prove every region, ghosts in @ghosts {
    key(u32(region), ghosts, @turns[region]) <= @keys[1]
  } by {
    none_beats_the_champion(@keys, @block_count + region / 2)
  }

  Candidate { region: ~u32.wrap(@keys[1]), ghosts: u16.wrap(@keys[1] >> 96) }
}

spec fn Ranking.wins_a_tie(self, region: Int, other: Int) -> Bool {
  require 0 <= region < @turns.size, 0 <= other < @turns.size

  @turns[region] < @turns[other] or (@turns[region] == @turns[other] and region < other)
}

inline fn block_key(block: u32, ghosts: [u16], turns: [Turn]) -> i128 {
  require block < tile.max_blocks, 2 * block + 1 < ghosts.size, turns.size == ghosts.size

  (left, right) = (region_in(block, 0), region_in(block, 1))
  max(key(left, ghosts[left], turns[left]), key(right, ghosts[right], turns[right]))
}

// The highest key goes first. It has 64 bits for the turn, so no run is too long for it.
inline fn key(region: u32, ghosts: u16, turn: Turn) -> i128 {
  claim result == (Int(ghosts) << 96) + ((Int.max_value() - turn) << 32) + u32.max_value() - region

  earliness = i128(Int.max_value()) - turn
  (i128(ghosts) << 96) + (earliness << 32) + ~region
}
