fn peak_after(values: [F64]) -> F64 {
  var peak = Peak.new(0.0)
  for value in values { peak.add(value) }
  peak.value
}

test "a peak lasts for thirty rounds, and then gives way to the largest since" {
  (rounds, expected) = each((28, 9.0), (29, 5.0), (58, 5.0), (59, 1.0))
  expect peak_after([9.0, 5.0] + List.filled(rounds, 1.0)) == expected
}

// Observes the same round many times, and returns the last one's gap.
fn gap_after(edit forms: Map<Text, Form>, rounds: Int, losses: [(Text, F64)]) -> F64? {
  var win: Win? = none
  for _ in 0..rounds {
    win = observe(edit forms, losses.map(pair => pair.0), losses.map(pair => pair.1), 100)
  }

  win?.gap
}

test "the gap goes by the winner's setback until a quiet spell would be over, and then its loss" {
  var forms = Map<Text, Form>()
  expect gap_after(edit forms, 30, [("a", 1.0), ("b", 9.0)]) == 100.0 * max_loss
  expect gap_after(edit forms, 1, [("a", 1.0), ("b", 9.0)]) == 5.0
  expect gap_after(edit forms, 30, [("a", 0.5), ("b", 0.25)]) == 800.0
  expect gap_after(edit forms, 1, [("a", 0.5), ("b", 0.25)]) == 1.25
}

test "a setback is scaled down beside a member that sat out the harder rounds" {
  var forms = Map<Text, Form>()
  _ = gap_after(edit forms, 30, [("a", 1.0), ("b", 2.0)])
  _ = gap_after(edit forms, 1, [("a", 4096.0), ("c", 1024.0)])
  expect gap_after(edit forms, 1, [("a", 1.0), ("b", 2.0)]) == 600.0
}

test "a win leaves penalties that are high enough, and keeps the losers apart if it raises them" {
  var penalties = [0.0, 5.0, 50.0]
  Win { margin: 5.0, gap: 100.0 }.enforce(edit penalties, [0.0, 5.0, 50.0], 100, :absolute)
  expect penalties == [0.0, 5.0, 50.0]
  Win { margin: 5.0, gap: 0.0 }.enforce(edit penalties, [0.0, 5.0, 50.0], 100, :absolute)
  expect penalties[0] == 0.0 and penalties[1] > 700.0
  expect penalties[2].is_near(penalties[1] + 45.0, 1e-9)
}
