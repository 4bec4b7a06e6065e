import random

// With many names, lineups are often forgotten and come back. With few, they never are.
test "the last 100 rounds are remembered with their lineups, and no other lineup is kept" {
  names = each(1, 3, 60, 1000)
  var memory = Memory.new(), rng = random.new(1), history = List<(List<Text>, F64, F64)>()
  for round in 0..400 {
    lineup: List<Text> = ["a", "b{rng.below(names)}"]
    memory.remember(lineup, F64(round), F64(-round))
    history.push((lineup, F64(round), F64(-round)))

    latest = history.last_items(100)
    expect memory.rounds.size == latest.size
    for at, past in memory.rounds {
      expect (memory.lineups[past.lineup], past.blend, past.truth) == latest[at]
    }

    expect memory.lineups.size == Set.of(latest.map(((kept, _, _)) => copy kept)).size
  }
}
