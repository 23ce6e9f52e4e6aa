// Keeps track of which region has the most ghosts, so that no tick has to search for it.
import ./grid { region_in }

pub data Candidate { region: u32, ghosts: u16 }

// A knockout tournament. The second half of `keys` has the worse region of each block, and entry i
// of the first half is the winner of entries 2i and 2i + 1. So entry 1 is the champion.
pub type Ranking { keys: List<u64> }

// Every region starts with no ghosts.
pub fn Ranking.new(block_count: u32) -> Ranking {
  require block_count > 0

  var keys = List.filled(2 * Int(block_count), u64(0))
  for block in 0..block_count { keys[Int(block_count) + block] = key(region_in(block, 0), 0) }
  for at in reverse 1..Int(block_count) { keys[at] = max(keys[2 * at], keys[2 * at + 1]) }
  Ranking { keys }
}

// Takes the ghosts of each of a block's regions.
pub inline fn Ranking.set(edit self, block: u32, ghosts: [u16; 2]) {
  var at = @keys.size / 2 + block
  var winner = max(key(region_in(block, 0), ghosts[0]), key(region_in(block, 1), ghosts[1]))

  // Once a match has the same winner as before, so have all the later ones.
  while at > 0 and @keys[at] != winner {
    @keys[at] = winner
    winner = max(winner, @keys[at ^ 1])
    at /= 2
  }
}

// Of regions with equally many ghosts, this is the one with the lowest number.
pub fn Ranking.worst(self) -> Candidate {
  Candidate { region: ~u32.wrap(@keys[1]), ghosts: u16(@keys[1] >> 32) }
}

inline fn key(region: u32, ghosts: u16) -> u64 { (u64(ghosts) << 32) | u64(~region) }
