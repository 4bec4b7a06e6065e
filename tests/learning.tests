// How the weights move, as a user sees it.
import ../helpers { Span, offer, play, seasoned, share_of, weight }
import ../panel { Loss, Panel }

test "weight goes to the predictor that has been right" {
  var panel = Panel.new(each(Loss.all))
  for _ in 0..5 {
    _ = play(edit panel, [("right", 10.0), ("wrong", 20.0)], 10.0)
  }

  expect weight(panel, "right") > 0.99
  expect share_of(panel, "right", ["wrong"]) > 0.99
}

test "an abstainer keeps its weight and its tally" {
  var panel = seasoned()
  before = panel
  for _ in 0..200 { _ = play(edit panel, [("a", 1.0), ("b", 50.0)], 1.0) }
  expect panel.tally("c") == before.tally("c")
  expect weight(panel, "c").is_near(weight(before, "c"), 1e-12)
  expect weight(panel, "b") < weight(before, "b") / 100.0
}

test "a tie or a lone predictor moves no weight" {
  var panel = seasoned()
  before = panel.report().members.map(member => member.weight)
  _ = play(edit panel, [("a", 3.0), ("b", 7.0), ("c", 3.0)], 5.0)
  _ = play(edit panel, [("b", 1e9)], 5.0)
  expect panel.report().members.map(member => member.weight) == before
}

test "a miss that's too small to square is a tie only under squared loss" {
  (loss, share) = each((Loss.squared, 0.5), (Loss.absolute, 1.0))
  var panel = Panel.new(loss)
  _ = play(edit panel, [("a", 1e-170), ("b", 0.0)], 0.0)
  expect weight(panel, "b") == share and weight(panel, "a") == 1.0 - share
}

type WideMiss = Int where 0 <= it <= 1000
type WideExponent = Int where -90 <= it <= 90

// The worse predictor always misses by over twice as much as the better one, and `other` does as it
// likes. This holds at any rate, and however far both are behind.
test "of two predictors, the one that always lost more counts for less" (
  loss: Loss,
  horizon: Span,
  exponent: WideExponent,
  rounds: List<(WideMiss, WideMiss, WideMiss)>,
) {
  unit = 10.0.powi(exponent)
  var panel = Panel.new(loss, horizon)
  for (other, better, extra) in rounds {
    misses = [("other", other), ("better", better), ("worse", 2 * better + 1 + extra)]
    _ = play(edit panel, misses.map(((name, miss)) => (copy name, unit * F64(miss))), 0.0)

    // Once it counts for nothing in the whole panel, it counts for next to nothing in the pair.
    bound = if weight(panel, "worse") < 1e-12 { 0.001 } else { 0.5 }
    expect share_of(panel, "worse", ["better"]) < bound
  }
}

test "a truth that comes late teaches the same as one that comes at once" {
  var prompt = seasoned(), late = seasoned()
  for n in 0..20 {
    _ = play(edit prompt, [("a", F64(n)), ("b", 7.0)], F64(n % 9))
    _ = offer(edit late, [("a", F64(n)), ("b", 7.0)])
  }

  for n, round in late.open_rounds() { late.score(round, F64(n % 9)) }
  for name in ["a", "b", "c"] { expect weight(late, name) == weight(prompt, name) }
}

test "a former leader recovers, however long it was wrong" {
  var panel = Panel.new(each(Loss.all))
  for _ in 0..50 { _ = play(edit panel, [("a", 0.0), ("b", 1.0)], 0.0) }
  for _ in 0..each(50, 5000) { _ = play(edit panel, [("a", 0.0), ("b", 1.0)], 1.0) }
  expect weight(panel, "a") < 0.01
  for _ in 0..5 { _ = play(edit panel, [("a", 0.0), ("b", 1.0)], 0.0) }
  expect weight(panel, "a") > 0.99
}
