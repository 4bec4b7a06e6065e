// Whether a retired member is forgotten, and nothing else is.
import json
import random
import ../helpers {
  after_four_rounds, level_rows, member_names, next_bounds, offer, play, restored, share_of, weight,
}
import ./old_copies { without_retiring }
import ../panel { Forecast, Loss, Panel, Report, Tally }

const trio: List<(Text, F64)> = [("a", 97.0), ("b", 103.0), ("c", 103.0)]

fn after_two_rounds() -> Panel {
  var panel = Panel.new()
  for _ in 0..2 { _ = play(edit panel, trio, 100.0) }
  panel
}

fn expect_member(panel: Panel, name: Str, share: F64, tally: Tally) {
  expect weight(panel, name).is_near(share, 1e-12)
  expect panel.tally(name).rounds == tally.rounds and panel.tally(name).loss == tally.loss
  expect panel.tally(name).blend_loss.is_near(tally.blend_loss, 1e-12)
}

test "a retired member leaves the report, even in an older copy, and the others make a whole" {
  var panel = each(after_two_rounds(), json.decode<Panel>(without_retiring))
  panel.retire("b")
  expect panel.report().rounds_scored == 2 and panel.report().blend_loss.is_near(2.0, 1e-12)
  expect member_names(panel) == ["a", "c"]
  expect_member(panel, each("a", "c"), 0.5, Tally { rounds: 2, loss: 18.0, blend_loss: 2.0 })
  expect panel.tally("b") == Tally { rounds: 0, loss: 0.0, blend_loss: 0.0 }
  expect offer(edit panel, [("a", 10.0), ("c", 20.0)]) == Forecast { round: 3, blend: 15.0 }
}

test "retiring a name that isn't a member is refused by name, and changes nothing" {
  var panel = after_two_rounds()
  panel.retire("b")
  round = offer(edit panel, [("a", 1.0), ("n", 2.0)]).round
  if each(true, false) { panel.discard(round) }
  before = panel
  name = each("b", "z", "A", "n", "")
  expect panel.retire(name) fails :not_a_member(name)
  expect panel == before
}

test "a retired name that's used again starts on trial, and joins the end of the report" {
  var panel = after_two_rounds()
  panel.retire("b")
  expect play(edit panel, trio, 100.0) == 100.0
  expect member_names(panel) == ["a", "c", "b"]
  expect_member(panel, each("a", "c"), 1.0 / 3.0, Tally { rounds: 3, loss: 27.0, blend_loss: 2.0 })
  expect_member(panel, "b", 1.0 / 3.0, Tally { rounds: 1, loss: 9.0, blend_loss: 0.0 })
}

test "retiring a leader that had all the weight leaves it to the others, in their order" {
  var panel = Panel.new()
  _ = play(edit panel, [("a", 100.0), ("b", 110.0), ("c", 110.0)], 100.0)
  expect weight(panel, "a") == 1.0
  panel.retire("a")
  expect member_names(panel) == ["b", "c"]
  expect weight(panel, "b") == 0.5 and weight(panel, "c") == 0.5
  expect offer(edit panel, [("b", 10.0), ("c", 20.0)]).blend == 15.0
}

test "retiring leaves the levels' tallies and the remembered lineups as they are" {
  var panel = Panel.new()
  panel.set_levels([50])
  for _ in 0..30 { _ = play(edit panel, [("a", 100.0), ("b", 100.0)], 101.0) }
  for _ in 0..19 { _ = play(edit panel, [("a", 100.0)], 130.0) }
  panel.retire("b")
  expect level_rows(panel) == [(50, 48, 29, 551.0, 0.0)]
  expect next_bounds(panel, [("a", 100.0)]) == [(50, 101.0)]
  _ = play(edit panel, [("a", 100.0)], 130.0)
  expect next_bounds(panel, [("a", 100.0)]) == [(50, 130.0)]
}

// README.md gives this as a limit.
test "a retired name that's used again gets its old lineup's bounds, and a new name doesn't" {
  var panel = Panel.new()
  panel.set_levels([90])
  for _ in 0..30 { _ = play(edit panel, [("b", 1100.0)], 100.0) }
  for _ in 0..60 { _ = play(edit panel, [("a", 100.0)], 100.0) }
  panel.retire("b")
  expect next_bounds(panel, [("b", 100.0)]) == [(90, -900.0)]
  expect next_bounds(panel, [("z", 100.0)]) == [(90, 100.0)]
}

test "a rebuilt predictor doesn't inherit its name's bad record, even through a save" {
  var panel = Panel.new()
  for _ in 0..10 { _ = play(edit panel, [("a", 101.0), ("b", 1100.0)], 100.0) }
  panel.retire("b")
  panel = restored(panel)
  expect member_names(panel) == ["a"]

  var twin = copy panel
  for (value, expected) in [(102.0, 101.0), (100.0, 100.960), (100.0, 100.881), (100.0, 100.713)] {
    blend = play(edit panel, [("a", 101.0), ("b", value)], 100.0)
    expect blend.is_near(expected, 0.0005)
    expect blend == play(edit twin, [("a", 101.0), ("z", value)], 100.0)
  }
}

test "a panel whose members are all retired keeps its totals, is saved, and carries on" {
  var panel = after_two_rounds()
  _ = play(edit panel, [("d", 105.0)], 100.0)
  before = panel.report()
  for name in ["d", "a", "b", "c"] {
    panel.retire(name)
    expect restored(panel) == panel
  }

  expect panel.report() == Report { ..before, members: [] }
  expect play(edit panel, [("c", 10.0), ("a", 20.0)], 15.0) == 15.0
  expect member_names(panel) == ["c", "a"]
}

test "a round that was open is scored against its recorded blend, and brings nobody back" {
  var panel = after_two_rounds()
  forecast = offer(edit panel, trio)
  panel.retire("b")
  if each(false, true) { panel = restored(panel) }
  expect panel.recorded(3)?.predictions == Map.of_pairs(trio)
  expect panel.recorded(3)?.blend == forecast.blend
  panel.score(3, 100.0)
  expect member_names(panel) == ["a", "c"] and panel.tally("b").rounds == 0
  expect_member(panel, each("a", "c"), 0.5, Tally { rounds: 3, loss: 27.0, blend_loss: 3.0 })
}

test "a name that's used again isn't charged for its old open round, whichever is scored first" {
  var panel = after_two_rounds()
  _ = offer(edit panel, [("a", 97.0), ("b", 1e6), ("c", 103.0)])
  panel.retire("b")
  _ = offer(edit panel, trio)
  for round in each([3, 4], [4, 3]) { panel.score(round, 100.0) }
  expect member_names(panel) == ["a", "c", "b"]
  expect_member(panel, "b", 1.0 / 3.0, Tally { rounds: 1, loss: 9.0, blend_loss: 0.0 })
}

test "a round whose predictors were all retired is still counted, judged and remembered" {
  var panel = after_four_rounds([20, 50, 80])
  _ = offer(edit panel, [("a", 200.0)])
  var twin = copy panel
  panel.retire("a")
  panel.score(5, 250.0)
  twin.score(5, 250.0)
  expect panel.report() == Report { ..twin.report(), members: [] }
  expect next_bounds(panel, [("z", 0.0)]) == next_bounds(twin, [("z", 0.0)])
  expect restored(panel) == panel
}

test "a newcomer that was on trial beside only a retired member starts as one beside none does" {
  var panel = after_two_rounds()
  _ = offer(edit panel, [("b", 101.0), ("n", 110.0)])
  panel.retire("b")
  panel.score(3, 100.0)
  expect_member(panel, "n", 1.0 / 3.0, Tally { rounds: 1, loss: 100.0, blend_loss: 1.0 })
}

test "a retired leader's late round leaves all the weight to one that was far behind" {
  var panel = Panel.new(:absolute, horizon: 1)
  _ = play(edit panel, [("c", 1.0), ("b", 0.0)], 0.0)
  _ = offer(edit panel, [("b", 0.0)])
  panel.retire("b")
  panel.score(2, 0.0)
  expect weight(panel, "c") == 1.0
}

// The twin is given a new name for each rebuilt predictor, and never sees a prediction whose member
// will be retired before its round is scored. It retires nobody until a round has only newcomers,
// whose start depends on who is a member.
test "weights go on exactly as if the retired had stopped, and new names had taken their place" (
  seed: u64,
  loss: Loss,
) {
  var rng = random.new(seed), panel = Panel.new(loss), twin = Panel.new(loss)
  var aliases = Map<Text, Text>.of(["a", "b", "c", "d"], name => (copy name, copy name))
  for _ in 0..60 {
    offers =
      aliases.keys().filter(_ => rng.chance(0.7)).map(name => (copy name, rng.normal().powi(5)))
    _ = panel.open(Map.of_pairs(offers))
    leaving = member_names(panel).filter(_ => rng.chance(0.05))
    for name in leaving {
      panel.retire(name)
      aliases[name].add("'")
    }

    staying = offers.filter(((name, _)) => not leaving.has(name))
    if not staying.is_empty() and staying.all(((name, _)) => panel.tally(name).rounds == 0) {
      for name in member_names(twin) {
        if not aliases.values().has(name) { twin.retire(name) }
      }
    }

    _ = twin.open(Map.of(staying, ((name, value)) => (copy aliases[name], value)))
    for round in panel.open_rounds() { panel.score(round, 0.0) }
    for round in twin.open_rounds() { twin.score(round, 0.0) }

    twins_names = member_names(panel).map(name => copy aliases[name])
    for member in panel.report().members {
      expect share_of(twin, aliases[member.name], twins_names) == member.weight
      expect twin.tally(aliases[member.name]).loss == member.tally.loss
    }
  }
}
