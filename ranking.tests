type Count = u32 where 1 <= it <= 13
type FewGhosts = u16 where it <= 3  // With so few values, there are many ties.

test "it finds the first of the most ghosted" (
  count: Count,
  changes: [(u32, FewGhosts, FewGhosts)],
) {
  var ranking = Ranking.new(count), model = List.filled(2 * count, u16(0))
  expect ranking.worst() == Candidate { region: 0, ghosts: 0 }
  for (pick, left, right) in changes {
    ranking.set(pick % count, [left, right])
    model[2 * (pick % count)] = left
    model[2 * (pick % count) + 1] = right
    worst = ranking.worst()
    expect model.max() == worst.ghosts and model.find(worst.ghosts) == Int(worst.region)
  }
}
