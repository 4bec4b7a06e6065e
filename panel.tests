import ./helpers { offer }

test "the first round is a plain average, and is recorded" {
  var panel = Panel.new()
  expect offer(edit panel, [("a", 10.0), ("b", 20.0)]) == Forecast { round: 1, blend: 15.0 }
  expect panel.recorded(1)?.predictions == Map.of_pairs([("a", 10.0), ("b", 20.0)])
  expect panel.recorded(1)?.blend == 15.0
}

test "a round with no predictions gives no answer, and opens nothing" {
  var panel = Panel.new()
  expect panel.open(Map()) is none
  expect panel.open_rounds() == []
  expect offer(edit panel, [("a", 1.0)]).round == 1
}

test "a prediction that isn't a usable number is refused by name" {
  bad = each(F64.nan(), F64.infinity(), -F64.infinity(), 1.1e100, -1.1e100)
  var panel = Panel.new()
  expect offer(edit panel, [("a", 1.0), ("b", bad)]) fails :bad_prediction("b")
  expect panel == Panel.new()
}

test "a discarded round is closed, and its number isn't used again" {
  var panel = Panel.new()
  for _ in 0..3 { _ = offer(edit panel, [("a", 1.0)]) }
  panel.discard(1)
  expect panel.open_rounds() == [2, 3]
  expect panel.discard(1) fails :already_closed(1)
  panel.discard(3)
  expect offer(edit panel, [("a", 1.0)]).round == 4
}

test "a round that was never opened is told apart from a closed one" {
  round = each(Int.min_value(), 0, 2, Int.max_value())
  var panel = Panel.new()
  _ = offer(edit panel, [("a", 1.0)])
  expect panel.discard(round) fails :never_opened(_)
}

test "a refusal says what was wrong" {
  expect "{Refusal.bad_prediction("b")}"
    == "the prediction from b isn't a number from -1e+100 to 1e+100"

  expect "{Refusal.never_opened(7)}" == "round 7 was never opened"
  expect "{Refusal.already_closed(7)}" == "round 7 was already scored or discarded"
}
