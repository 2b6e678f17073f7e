test "all thirty dreams are worded differently, and each begins with its own chore" {
  all = Who.all.flat_map(who => Turn.all.map(turn => Dream { who, turn }))
  expect Set.of(all.map(dream => wording(dream))).size == 30
  for dream in all { expect wording(dream).starts_with("{dream.chore().name} ") }
}
