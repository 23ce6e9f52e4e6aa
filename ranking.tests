type Count = u32 where 1 <= it <= 13
type FewGhosts = u16 where it <= 3  // With so few values, there are many ties.

test "it finds the first of the most ghosted" (
  count: Count,
  changes: [(u32, FewGhosts, FewGhosts)],
) {
  var ranking = Ranking.new(count), model = List.filled(2 * count, u16(0))
  expect ranking.worst() == Candidate { region: 0, ghosts: 0 }
  for (pick, left, right) in changes {
    ranking.set(pick % count, [left, right])
    model[2 * (pick % count)] = left
    model[2 * (pick % count) + 1] = right
    worst = ranking.worst()
    expect model.max() == worst.ghosts and model.find(worst.ghosts) == Int(worst.region)
  }
}

// These are few enough to tie, and differ in the highest bits and in the lowest.
const some_turns: List<Turn> = [0, 1, 1 << 32, 1 << 62, Int.max_value() - 1, Int.max_value()]

test "of the most ghosted, it finds the one whose last turn was earliest" (
  count: Count,
  changes: [(u32, u8, FewGhosts, FewGhosts)],
) {
  var ranking = Ranking.new(count), ghosts = List.filled(2 * count, u16(0))
  var turns = List.filled(2 * count, no_turn)
  for (pick, when, left, right) in changes {
    region = pick % (2 * count)
    if some_turns.get(when % 12) is some(turn) {
      ranking.give_turn(region, turn)
      ghosts[region] = 0
      turns[region] = turn
    } else {
      ranking.set(region / 2, [left, right])
      ghosts[region / 2 * 2] = left
      ghosts[region / 2 * 2 + 1] = right
    }

    order = List.filled_by(ghosts.size, at => at).sorted_by(at => (-Int(ghosts[at]), turns[at]))
    expect ranking.worst() == Candidate { region: u32(order[0]), ghosts: ghosts[order[0]] }
  }
}
