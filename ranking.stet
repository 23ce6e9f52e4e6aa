// Keeps track of which region has the most ghosts, so that no tick has to search for it.

pub data Candidate { region: u32, ghosts: u16 }

// A knockout tournament. The second half of `keys` has an entry for each region, and entry i of the
// first half is the winner of entries 2i and 2i + 1. So entry 1 is the champion.
pub type Ranking { keys: List<u64> }

// Every region starts with no ghosts.
pub fn Ranking.new(region_count: u32) -> Ranking {
  require region_count > 0

  var keys = List.filled(2 * Int(region_count), u64(0))
  for region in 0..region_count { keys[Int(region_count) + region] = key(u32(region), 0) }
  for at in reverse 1..Int(region_count) { keys[at] = max(keys[2 * at], keys[2 * at + 1]) }
  Ranking { keys }
}

pub inline fn Ranking.set(edit self, region: u32, ghosts: u16) {
  var at = @keys.size / 2 + region, winner = key(region, ghosts)

  // Once a match has the same winner as before, so have all the later ones.
  while at > 0 and @keys[at] != winner {
    @keys[at] = winner
    winner = max(winner, @keys[at ^ 1])
    at /= 2
  }
}

// Of regions with equally many ghosts, this is the one with the lowest number.
pub fn Ranking.worst(self) -> Candidate {
  Candidate { region: ~u32.wrap(@keys[1]), ghosts: u16(@keys[1] >> 32) }
}

inline fn key(region: u32, ghosts: u16) -> u64 { (u64(ghosts) << 32) | u64(~region) }
