// The lemmas of ranking.stet, which are about who wins the tournament.
part of ranking

// Where the entrant is that won a match.
spec fn champion_of(keys: [i128], at: Int) -> Int {
  require 1 <= at < keys.size, every other in 1..keys.size / 2 { has_winner(keys, other) }
  decreases keys.size - at
  claim keys.size / 2 <= result < keys.size and keys[result] == keys[at]

  if at >= keys.size / 2 { return at }
  champion_of(keys, if keys[2 * at] == keys[at] { 2 * at } else { 2 * at + 1 })
}

proof fn none_beats_the_champion(keys: [i128], at: Int) {
  require keys.size % 2 == 0, 1 <= at < keys.size
  require every other in 1..keys.size / 2 { has_winner(keys, other) }
  claim keys[at] <= keys[1]

  if at > 1 { none_beats_the_champion(keys, at / 2) }
}
