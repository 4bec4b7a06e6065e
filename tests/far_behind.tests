// Whether members that are far behind the leader stay in order when they meet without it.
import ../helpers { Exponent, Miss, Name, offer, play, share_of }
import ../panel { Loss, Panel }

test "members that are far behind an absent leader are still told apart" {
  var panel = Panel.new()
  for _ in 0..50 {
    _ = play(edit panel, [("leader", 0.0), ("a", 1e100), ("b", 1e100)], 0.0)
  }

  for _ in 0..300 { _ = play(edit panel, [("a", 1.0), ("b", 2.0)], 2.0) }
  expect share_of(panel, "b", ["a"]) > 0.99
}

test "a broken predictor stays out of the blend when the leader abstains" {
  var panel = Panel.new(each(Loss.all))
  for _ in 0..1000 {
    _ = play(edit panel, [("leader", 100.0), ("close", 101.0), ("broken", 1e6)], 100.0)
  }

  expect offer(edit panel, [("close", 101.0), ("broken", 1e6)]).blend == 101.0
}

test "members that fell far behind in different rounds are ranked by how much they lost" {
  var panel = Panel.new(each(Loss.all))

  // The rate is infinite in the first round, and finite once the lead has changed hands.
  _ = play(edit panel, [("a", 100.0), ("b", 102.0), ("survey", 101.0), ("broken", 1e6)], 100.0)
  for truth in [102.0, 100.0, 102.0, 100.0] {
    _ = play(edit panel, [("a", 100.0), ("b", 102.0), ("broken", 1e6)], truth)
  }

  expect offer(edit panel, [("survey", 101.0), ("broken", 1e6)]).blend == 101.0
}

test "losing a round that a wild predictor sat out doesn't put a sound one behind it" {
  (loss, leader) = each((Loss.squared, 100.1), (Loss.absolute, 100.001))
  var panel = Panel.new(loss)
  var offers: List<(Text, F64)> = [("a", leader), ("b", 105.0), ("w", 1100.0)]
  if each(true, false) { offers.push(("c", 110.0)) }
  for _ in 0..100 { _ = play(edit panel, offers, 100.0) }
  for _ in 0..each(1, 5) { _ = play(edit panel, [("b", 105.0), ("c", 110.0)], 100.0) }
  if each(false, true) {
    for name in ["a", "b"] { panel.retire(name) }
  }

  expect offer(edit panel, [("c", 110.0), ("w", 1100.0)]).blend < 111.0
}

type Closeness = Int where 0 <= it <= 3

// The leader is so close to the truth that the rate is high, or infinite. While it and the wild
// predictor are away, the others beat each other in any order.
test "a predictor that's always wild stays behind all the sound ones, whoever they lose to" (
  loss: Loss,
  exponent: Exponent,
  closeness: Closeness,
  first_misses: [Miss; 4],
  rounds: List<List<(Name, Miss)>>,
) {
  unit = 10.0.powi(exponent)
  var panel = Panel.new(loss)
  everyone = Name.all.map(name => (copy name.name, unit * F64(first_misses[Int(name)])))
    + [("leader", unit * [0.0, 1e-30, 1e-6, 0.01][closeness]), ("wild", unit * 1e4)]

  for _ in 0..10 { _ = play(edit panel, everyone, 0.0) }
  for round in rounds {
    if round.is_empty() { continue }
    _ = play(edit panel, round.map(((name, miss)) => (copy name.name, unit * F64(miss))), 0.0)
    for name in Name.all { expect share_of(panel, "wild", [copy name.name]) < 1e-6 }
  }
}

test "members that once lost by far more are still ranked by the rounds since" {
  var panel = Panel.new(each(Loss.all))
  far = each(1e3, 1e6, 1e12, 1e100)
  _ = play(edit panel, [("leader", 0.0), ("b", far), ("c", far), ("w", far)], 0.0)
  best = each(0.0, 0.001)
  for _ in 0..10 {
    _ = play(edit panel, [("b", best), ("c", 10.0), ("w", 1000.0)], 0.0)
  }

  expect offer(edit panel, [("c", 10.0), ("w", 1000.0)]).blend < 11.0
}
