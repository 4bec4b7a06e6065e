import ./helpers { offer, play }

expect Panel.new() == Panel.new(:squared, horizon: 100)

test "the first round is a plain average, and is recorded" {
  var panel = Panel.new()
  expect offer(edit panel, [("a", 10.0), ("b", 20.0)]) == Forecast { round: 1, blend: 15.0 }
  expect panel.recorded(1)?.predictions == Map.of_pairs([("a", 10.0), ("b", 20.0)])
  expect panel.recorded(1)?.blend == 15.0
}

test "a round with no predictions gives no answer, and opens nothing" {
  var panel = Panel.new()
  expect panel.open(Map()) is none
  expect panel.open_rounds() == []
  expect offer(edit panel, [("a", 1.0)]).round == 1
}

test "a prediction that isn't a usable number is refused by name" {
  bad = each(F64.nan(), F64.infinity(), -F64.infinity(), 1.1e100, -1.1e100)
  var panel = Panel.new()
  expect offer(edit panel, [("a", 1.0), ("b", bad)]) fails :bad_prediction("b")
  expect panel == Panel.new()
}

test "a discarded round is closed, and its number isn't used again" {
  var panel = Panel.new()
  for _ in 0..3 { _ = offer(edit panel, [("a", 1.0)]) }
  panel.discard(1)
  expect panel.open_rounds() == [2, 3]
  expect panel.discard(1) fails :already_closed(1)
  panel.discard(3)
  expect offer(edit panel, [("a", 1.0)]).round == 4
}

test "a round that was never opened is told apart from a closed one" {
  round = each(Int.min_value(), 0, 2, Int.max_value())
  var panel = Panel.new()
  _ = offer(edit panel, [("a", 1.0)])
  expect panel.discard(round) fails :never_opened(_)
  expect panel.score(round, 1.0) fails :never_opened(_)
}

test "a refusal says what was wrong" {
  expect "{Refusal.bad_prediction("b")}"
    == "the prediction from b isn't a number from -1e+100 to 1e+100"

  expect "{Refusal.bad_truth}" == "the truth isn't a number from -1e+100 to 1e+100"
  expect "{Refusal.never_opened(7)}" == "round 7 was never opened"
  expect "{Refusal.already_closed(7)}" == "round 7 was already scored or discarded"
  expect "{Refusal.out_of_rounds}" == "every round number has been used"
  expect "{Refusal.bad_level(100)}" == "level 100 isn't from 1 to 99"
  expect "{Refusal.repeated_level(90)}" == "level 90 is given more than once"
  expect "{Refusal.not_a_member("b")}" == "b isn't a member"
}

test "a call with two things wrong is refused for its truth, or else for the first of them" {
  var panel = Panel.new()
  expect panel.score(7, F64.nan()) fails :bad_truth
  expect panel.set_levels([90, 90, 100]) fails :repeated_level(90)
  expect panel.set_levels([100, 90, 90]) fails :bad_level(100)
  expect offer(edit panel, [("z", F64.nan()), ("a", F64.infinity())]) fails :bad_prediction("z")
  expect offer(edit panel, [("a", 1.0)]).round == 1
}

test "scoring charges each predictor and the blend their loss" {
  (loss, a, b, blend) = each((Loss.squared, 4.0, 64.0, 9.0), (Loss.absolute, 2.0, 8.0, 3.0))
  var panel = Panel.new(loss)
  _ = play(edit panel, [("a", 10.0), ("b", 20.0)], 12.0)
  expect panel.tally("a") == Tally { rounds: 1, loss: a, blend_loss: blend }
  expect panel.tally("b") == Tally { rounds: 1, loss: b, blend_loss: blend }
  expect panel.tally("a").regret() == blend - a
}

test "the report compares each member with the blend on that member's own rounds" {
  var panel = Panel.new()
  _ = play(edit panel, [("a", 10.0), ("b", 20.0)], 12.0)
  _ = play(edit panel, [("c", 5.0), ("b", 7.0)], 5.0)
  report = panel.report()
  expect report.rounds_scored == 2 and report.blend_loss == 13.0
  expect report.members.map(member => (member.name, member.tally)) == [
    ("a", Tally { rounds: 1, loss: 4.0, blend_loss: 9.0 }),
    ("b", Tally { rounds: 2, loss: 68.0, blend_loss: 13.0 }),
    ("c", Tally { rounds: 1, loss: 0.0, blend_loss: 4.0 }),
  ]
}

test "a round is scored once" {
  var panel = Panel.new()
  round = offer(edit panel, [("a", 1.0)]).round
  panel.score(round, 2.0)
  before = panel
  expect panel.score(round, 3.0) fails :already_closed(1)
  expect panel.discard(round) fails :already_closed(1)
  expect panel == before
}

test "a discarded round can't be scored, and leaves no trace in the report" {
  var panel = Panel.new()
  panel.discard(offer(edit panel, [("a", 1.0)]).round)
  expect panel.score(1, 2.0) fails :already_closed(1)
  expect panel.report() == Panel.new().report()
}

test "a bad truth leaves the round open for a good one" {
  bad = each(F64.nan(), F64.infinity(), -1.1e100)
  var panel = Panel.new()
  round = offer(edit panel, [("a", 1.0)]).round
  expect panel.score(round, bad) fails :bad_truth
  panel.score(round, 3.0)
  expect panel.tally("a") == Tally { rounds: 1, loss: 4.0, blend_loss: 4.0 }
}

test "a late truth is scored against what was recorded when its round was opened" {
  var panel = Panel.new()
  var predictions = Map<Text, F64>.of_pairs([("a", 10.0), ("b", 20.0)])
  _ = panel.open(predictions)
  predictions["b"] = 10.0
  predictions["c"] = 10.0
  _ = panel.open(predictions)
  panel.score(2, 10.0)
  _ = play(edit panel, [("a", 0.0), ("c", 8.0)], 0.0)
  panel.score(1, 12.0)
  expect panel.tally("b") == Tally { rounds: 2, loss: 64.0, blend_loss: 9.0 }
  expect panel.tally("c").rounds == 2
}

test "levels are read back in order, and replace the earlier ones" {
  var panel = Panel.new()
  expect panel.levels() == [] and panel.scale() == :plain
  panel.set_levels([80, 20, 50], :relative)
  expect panel.levels() == [20, 50, 80] and panel.scale() == :relative
  panel.set_levels([99, 1])
  expect panel.levels() == [1, 99] and panel.scale() == :plain
  panel.set_levels([])
  expect panel == Panel.new()
}

test "a level that's repeated or out of range refuses the whole call" {
  var panel = Panel.new()
  panel.set_levels([50], :relative)
  before = panel
  expect panel.set_levels([0]) fails :bad_level(0)
  expect panel.set_levels([100]) fails :bad_level(100)
  expect panel.set_levels([10, -5]) fails :bad_level(-5)
  expect panel.set_levels([90, 90]) fails :repeated_level(90)
  expect panel.set_levels([90, 10, 90]) fails :repeated_level(90)
  expect panel == before
}
