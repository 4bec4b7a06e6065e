// Whether each round gets the bounds that it should, on examples that were worked by hand.
import random
import ../helpers { after_four_rounds, level_rows, next_bounds, offer, pairs, play }
import ../panel { Forecast, Panel, Scale }

test "a level gets a bound once there are enough misses for it" {
  var panel = Panel.new()
  panel.set_levels([80, 20, 50])
  expect offer(edit panel, [("a", 100.0)]).bounds == []
  panel.score(1, 103.0)
  for truth in [98.0, 110.0, 100.0] {
    forecast = offer(edit panel, [("a", 100.0)])
    expect pairs(forecast.bounds) == [(50, 103.0)]
    expect forecast.bound(50) == 103.0 and forecast.bound(80) is none
    panel.score(forecast.round, truth)
  }

  fifth = offer(edit panel, [("a", 200.0)])
  expect pairs(fifth.bounds) == [(20, 198.0), (50, 203.0), (80, 210.0)]
  expect panel.recorded(5)?.bounds == fifth.bounds
}

test "the report has each level's rounds, how many held, its shortfall and its spare" {
  var panel = after_four_rounds([80, 20, 50])
  _ = play(edit panel, [("a", 200.0)], 203.0)
  panel.discard(offer(edit panel, [("a", 200.0)]).round)
  expect panel.score(5, 0.0) fails :already_closed(5)
  expect level_rows(panel) == [(20, 1, 0, 5.0, 0.0), (50, 4, 3, 7.0, 8.0), (80, 1, 1, 0.0, 7.0)]
}

test "plain and relative bounds count together" {
  var panel = after_four_rounds([])
  for scale in Scale.all {
    panel.set_levels([80], scale)
    _ = play(edit panel, [("a", 200.0)], 200.0)
  }

  expect level_rows(panel) == [(80, 2, 2, 0.0, 30.0)]
}

test "misses are remembered with or without levels, and no levels give no bounds" {
  var panel = after_four_rounds([])
  panel.set_levels([49, 50])
  expect next_bounds(panel, [("a", 200.0)]) == [(49, 200.0), (50, 203.0)]
  panel.set_levels([])
  expect next_bounds(panel, [("a", 200.0)]) == []
}

test "a miss is forgotten after 100 more rounds are scored, and discarded ones don't count" {
  discards = each(0, 2)
  var panel = Panel.new()
  panel.set_levels([99])
  for scored in 1..=101 {
    _ = play(edit panel, [("a", 100.0)], if scored == 1 { 1100.0 } else { 101.0 })
    for _ in 0..discards { panel.discard(offer(edit panel, [("a", 100.0)]).round) }
    expect next_bounds(panel, [("a", 100.0)]) == match scored {
      99 | 100 => [(99, 1100.0)]
      101 => [(99, 101.0)]
      else => []
    }
  }
}

test "the first round to be forgotten is the first that was scored" {
  var panel = Panel.new()
  panel.set_levels([99])
  for _ in 0..101 { _ = offer(edit panel, [("a", 100.0)]) }
  panel.score(101, 1100.0)
  for round in 1..=100 { panel.score(round, 101.0) }
  expect next_bounds(panel, [("a", 100.0)]) == [(99, 101.0)]
}

test "a bound is held within the usable range" {
  edge = each(1e100, -1e100)
  var panel = Panel.new()
  panel.set_levels([50])
  _ = play(edit panel, [("a", -edge)], edge)
  expect next_bounds(panel, [("a", edge)]) == [(50, edge)]
}

// README.md gives these figures.
test "stock is ordered by level 90 from the tenth round" {
  var panel = Panel.new(), orders = List<F64?>()
  panel.set_levels([90])
  for sold in [103.0, 98.0, 110.0, 100.0, 95.0, 104.0, 99.0, 107.0, 101.0, 106.0] {
    forecast = offer(edit panel, [("trend", 100.0)])
    orders.push(forecast.bound(90))
    panel.score(forecast.round, sold)
  }

  expect orders[..9].all(order => order is none) and orders[9] == 110.0
}

test "when the misses suddenly grow, level 90 fails ten times before it catches up" {
  var panel = Panel.new()
  for _ in 0..100 { _ = play(edit panel, [("a", 100.0)], 101.0) }
  panel.set_levels([90])
  for _ in 0..11 { _ = play(edit panel, [("a", 100.0)], 150.0) }
  expect level_rows(panel) == [(90, 11, 1, 490.0, 0.0)]
}

fn at_100(names: [Text]) -> List<(Text, F64)> { names.map(name => (copy name, 100.0)) }

test "a lineup goes by its own misses once 20 are remembered" {
  var panel = Panel.new()
  panel.set_levels([4, 50, 96])
  for _ in 0..80 { _ = play(edit panel, at_100(["a", "b"]), 101.0) }
  for round in 1..20 {
    _ = play(edit panel, at_100(["b"]), if round == 1 { 500.0 } else { 130.0 })
  }

  twentieth = offer(edit panel, at_100(["b"]))
  expect pairs(twentieth.bounds) == [(4, 101.0), (50, 101.0), (96, 130.0)]
  panel.score(twentieth.round, 130.0)

  expect next_bounds(panel, each(at_100(["b"]), [("new", 1e6), ("b", 100.0)]))
    == [(4, 101.0), (50, 130.0), (96, 500.0)]

  expect next_bounds(panel, at_100(each(["b", "a"], ["a", "b"])))
    == [(4, 101.0), (50, 101.0), (96, 101.0)]
}

test "a level that a lineup has too few misses for goes by all of them, but not inside its own" {
  var panel = Panel.new()
  panel.set_levels([1, 4, 5, 96, 99])
  _ = play(edit panel, at_100(["b"]), 0.0)
  for _ in 1..20 { _ = play(edit panel, at_100(["b"]), 70.0) }
  expect next_bounds(panel, at_100(["b"])) == [(5, 0.0)]
  for _ in 0..80 { _ = play(edit panel, at_100(["a"]), 101.0) }
  expect next_bounds(panel, at_100(["b"]))
    == [(1, 0.0), (4, 0.0), (5, 0.0), (96, 101.0), (99, 101.0)]
}

test "a round's lineup is the one that it opened with, though a trial ends before it's scored" {
  var panel = Panel.new()
  panel.set_levels([50])
  for _ in 0..50 { _ = play(edit panel, at_100(["a", "b"]), 101.0) }
  for _ in 0..21 { _ = offer(edit panel, at_100(["b", "new"])) }
  for round in panel.open_rounds() { panel.score(round, 130.0) }
  expect next_bounds(panel, at_100(["b"])) == [(50, 130.0)]
  expect next_bounds(panel, at_100(["b", "new"])) == [(50, 101.0)]
}

test "relative bounds grow with the size of the blend, and a blend of 0 has none" {
  var panel = after_four_rounds([])
  panel.set_levels([20, 50, 80], :relative)
  (blend, values) = each((200.0, [196.0, 206.0, 220.0]), (-200.0, [-204.0, -194.0, -180.0]))
  bounds = next_bounds(panel, [("a", blend)])
  expect bounds.map(((level, _)) => level) == [20, 50, 80]
  for at, (_, value) in bounds { expect value.is_near(values[at], 1e-12) }
  expect offer(edit panel, [("a", 0.0)]) == Forecast { round: 5, blend: 0.0, bounds: [] }
}

test "relative bounds don't count a round with a blend of 0, toward a lineup's 20 or a rank" {
  var panel = Panel.new()
  for _ in 0..30 { _ = play(edit panel, at_100(["a"]), 150.0) }
  for _ in 0..19 { _ = play(edit panel, [("b", -100.0)], 0.0) }
  _ = play(edit panel, [("b", each(0.0, -0.0))], 7.0)
  panel.set_levels([50, 98, 99], :relative)
  expect next_bounds(panel, at_100(["b"])) == [(50, 150.0), (98, 200.0)]
  panel.set_levels([50, 98, 99], :plain)
  expect next_bounds(panel, at_100(["b"])) == [(50, 200.0), (98, 200.0)]
}

test "a bound holds when the same round keeps coming" {
  (prediction, truth, rounds) = each((0.2, 0.9, 200), (39.4, 15.9, 20))
  var panel = Panel.new()
  panel.set_levels([90], each(Scale.all))
  for round in 1..=rounds {
    forecast = offer(edit panel, [("a", prediction)])
    if round > 9 { expect forecast.bound(90) == truth }
    panel.score(round, truth)
  }

  expect level_rows(panel) == [(90, rounds - 9, rounds - 9, 0.0, 0.0)]
}

// README.md gives this as a limit.
test "the same miss from another blend can be a rounding error above its bound" {
  var panel = Panel.new()
  panel.set_levels([50])
  _ = play(edit panel, [("a", 0.1)], 0.3)
  forecast = offer(edit panel, [("a", 0.0)])
  expect forecast.bound(50) == 0.19999999999999998
  panel.score(forecast.round, 0.2)
  expect level_rows(panel) == [(50, 1, 0, 0.2 - 0.19999999999999998, 0.0)]
}

// A power of ten. These go down to nearly the smallest floats, since bounds don't square misses.
type Magnitude = Int where -300 <= it <= 90

// With 99 rounds remembered, level k takes the kth lowest miss. The rounds with another blend miss
// by far more or far less than the rest, so that no rounding can change their places.
test "a bound from a round with the same blend is exactly that round's truth" (
  seed: u64,
  scale: Scale,
  sizes: (Magnitude, Magnitude),
) {
  var panel = Panel.new(), rng = random.new(seed)
  blend = 10.0.powi(sizes.0) * rng.normal()
  truths = List.filled_by(97, _ => 10.0.powi(sizes.1) * rng.normal())
  for truth in truths { _ = play(edit panel, [("a", blend)], truth) }
  for truth in [-1e100, 1e100] { _ = play(edit panel, [("a", 2.0 * blend)], truth) }
  panel.set_levels(List.filled_by(97, at => at + 2), scale)
  expect offer(edit panel, [("a", blend)]).bounds.map(bound => bound.value) == truths.sorted()
}

// Returns how often the bound at level 90 held in the rounds of one kind, and in the others, over
// rounds 101 to 1000 of 50 runs. Each round is drawn from its number, and has offers and a truth.
fn shares_held(
  scale: Scale,
  draw: fn(Int, edit random.Rng) -> (List<(Text, F64)>, F64),
  is_of_kind: fn(Forecast) -> Bool,
) -> List<F64> {
  var rounds = [0.0, 0.0], held = [0.0, 0.0]
  for seed in 0..50 {
    var panel = Panel.new(), rng = random.new(u64(seed))
    panel.set_levels([90], scale)
    for round in 1..=1000 {
      (offers, truth) = draw(round, edit rng)
      forecast = offer(edit panel, offers)
      panel.score(round, truth)
      if round <= 100 { continue }
      kind = if is_of_kind(forecast) { 0 } else { 1 }
      rounds[kind] += 1.0
      if truth <= (forecast.bound(90) else panic("there's no bound")) { held[kind] += 1.0 }
    }
  }

  [held[0] / rounds[0], held[1] / rounds[1]]
}

// Returns how often the bound held on the best predictor's days off, and on the rest of the week.
fn shares_held_with_days_off(days: Int) -> List<F64> {
  shares_held(
    :plain,
    (round, edit rng) => {
      noises: List<F64> = if is_day_off(round, days) { [5.0, 10.0] } else { [1.0, 5.0, 10.0] }
      (noises.map(noise => ("noise {noise}", 100.0 + noise * rng.normal())), 100.0)
    },
    forecast => is_day_off(forecast.round, days),
  )
}

fn is_day_off(round: Int, days: Int) -> Bool { (round - 1) % 7 >= 7 - days }

test "a bound holds as often as it should, whether or not the best predictor is away" {
  for share in shares_held_with_days_off(2) { expect 0.88 <= share <= 0.94 }
}

// README.md gives this as a limit.
test "a bound holds too seldom for a poor lineup that never has 20 remembered rounds" {
  expect shares_held_with_days_off(1)[0].is_near(0.63, 0.02)
}

fn jobs_of_all_sizes(_round: Int, edit rng: random.Rng) -> (List<(Text, F64)>, F64) {
  truth = (4.0 + 1.5 * rng.normal()).exp()
  ([0.15, 0.3, 0.5].map(noise => ("noise {noise}", truth * (noise * rng.normal()).exp())), truth)
}

test "a relative bound holds as often as it should, for large jobs and for the others" {
  for share in shares_held(:relative, jobs_of_all_sizes, forecast => forecast.blend > 375.0) {
    expect 0.88 <= share <= 0.95
  }
}
