fn max_after(values: [F64]) -> F64 {
  var recent = RecentMax.new(0.0)
  for value in values { recent.add(value) }
  recent.value
}

test "a recent maximum lasts for thirty rounds, and then gives way to the largest since" {
  (rounds, expected) = each((28, 9.0), (29, 5.0), (58, 5.0), (59, 1.0))
  expect max_after([9.0, 5.0] + List.filled(rounds, 1.0)) == expected
}

// Observes the same round many times, and returns the last one's hurdle.
fn hurdle_after(edit forms: Map<Text, Form>, rounds: Int, losses: [(Text, F64)]) -> F64? {
  var win: Win? = none
  for _ in 0..rounds {
    win = observe(edit forms, losses.map(pair => pair.0), losses.map(pair => pair.1), 100)
  }

  win?.hurdle
}

test "the hurdle goes by the winner's setback until a quiet spell would be over, and then its loss" {
  var forms = Map<Text, Form>()
  expect hurdle_after(edit forms, 30, [("a", 1.0), ("b", 9.0)]) == 100.0 * max_loss
  expect hurdle_after(edit forms, 1, [("a", 1.0), ("b", 9.0)]) == 5.0
  expect hurdle_after(edit forms, 30, [("a", 0.5), ("b", 0.25)]) == 800.0
  expect hurdle_after(edit forms, 1, [("a", 0.5), ("b", 0.25)]) == 1.25
}

test "a setback is scaled down beside a member that sat out the harder rounds" {
  var forms = Map<Text, Form>()
  _ = hurdle_after(edit forms, 30, [("a", 1.0), ("b", 2.0)])
  _ = hurdle_after(edit forms, 1, [("a", 4096.0), ("c", 1024.0)])
  expect hurdle_after(edit forms, 1, [("a", 1.0), ("b", 2.0)]) == 600.0
}

test "a win leaves penalties that are high enough, and keeps the losers apart if it raises them" {
  var penalties = [0.0, 5.0, 50.0]
  Win { margin: 5.0, hurdle: 100.0 }.enforce(edit penalties, [0.0, 5.0, 50.0], 100, :absolute)
  expect penalties == [0.0, 5.0, 50.0]
  Win { margin: 5.0, hurdle: 0.0 }.enforce(edit penalties, [0.0, 5.0, 50.0], 100, :absolute)
  expect penalties[0] == 0.0 and penalties[1] > 700.0
  expect penalties[2].is_near(penalties[1] + 45.0, 1e-9)
}
