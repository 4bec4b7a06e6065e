import json
import random
import ./panel { Bound, Forecast, Loss, Panel, Refusal }

// With few names, generated rounds often overlap.
pub type Name = ann | bo | cy | di

// A horizon that's short enough for a test to outlast.
pub type Span = Int where 1 <= it <= 1000

// A miss is a number of units, and a unit is 10 to the power of an exponent.
pub type Miss = Int where 0 <= it <= 20
pub type Exponent = Int where -60 <= it <= 60

// Opens a round that has at least one prediction.
pub fn offer(edit panel: Panel, take predictions: List<(Text, F64)>) -> Forecast {
  panel.open(Map.of_pairs(predictions)) else panic("the round has no predictions")
}

// Opens a round and scores it at once. Returns its blend.
pub fn play(edit panel: Panel, take predictions: List<(Text, F64)>, truth: F64) -> F64 {
  forecast = offer(edit panel, predictions)
  panel.score(forecast.round, truth)
  forecast.blend
}

pub fn weight(panel: Panel, name: Str) -> F64 {
  panel.report().members.first_where(member => member.name == name)?.weight
    else panic("no such member")
}

// Returns a predictor's share of a round with these others, without opening it. That's the blend if
// it says 1 and they all say 0. It may be listed among them.
pub fn share_of(panel: Panel, name: Str, others: [Text]) -> F64 {
  var trial = copy panel
  var offers = others.map(other => (copy other, 0.0))
  offers.push((name, 1.0))
  offer(edit trial, offers).blend
}

pub fn names_in(offers: [(Text, F64)]) -> List<Text> { offers.map(((name, _)) => copy name) }

pub fn restored(panel: Panel) -> Panel { json.decode<Panel>(json.encode(panel)) }

// Makes one run for each seed, and returns the mean square of all the misses that they return.
pub fn mean_squared_error(seeds: Int, run: fn(edit random.Rng) -> List<F64> fails Refusal) -> F64 {
  var misses = List<F64>()
  for seed in 0..seeds {
    var rng = random.new(u64(seed))
    misses.append(run(edit rng))
  }

  misses.sum(miss => miss * miss) / F64(misses.size)
}

pub fn pairs(bounds: [Bound]) -> List<(Int, F64)> {
  bounds.map(bound => (Int(bound.level), bound.value))
}

// Returns the levels and bounds that a round would get, without opening it.
pub fn next_bounds(panel: Panel, take predictions: List<(Text, F64)>) -> List<(Int, F64)> {
  var trial = copy panel
  pairs(offer(edit trial, predictions).bounds)
}

// Three members that take turns at being right, so that the rate is finite and no weight is tiny.
pub fn seasoned(loss: Loss = :squared) -> Panel {
  var panel = Panel.new(loss)
  for round in 0..30 {
    _ = play(edit panel, [("a", 0.0), ("b", 4.0), ("c", 9.0)], [0.0, 9.0, 1.0, 5.0, 8.0][round % 5])
  }

  panel
}

// Returns a panel that has missed by 3, -2, 10 and 0, with these levels throughout.
pub fn after_four_rounds(levels: [Int]) -> Panel {
  var panel = Panel.new()
  panel.set_levels(levels)
  for truth in [103.0, 98.0, 110.0, 100.0] { _ = play(edit panel, [("a", 100.0)], truth) }
  panel
}

// Returns each level in the report, with its rounds, how many held, its shortfall and its spare.
pub fn level_rows(panel: Panel) -> List<(Int, Int, Int, F64, F64)> {
  panel.report().levels.map(row => {
    (Int(row.level), row.tally.rounds, row.tally.held, row.tally.shortfall, row.tally.spare)
  })
}

pub fn member_names(panel: Panel) -> List<Text> {
  panel.report().members.map(member => member.name)
}

// Returns predictions with these noises, for a truth of 0. The predictors are named by their
// places.
pub fn noisy(noises: [F64], edit rng: random.Rng) -> List<(Text, F64)> {
  List.filled_by(noises.size, at => ("m{at}", noises[at] * rng.normal()))
}

// The models' own version of `Loss.of`, so that a slip there can't change them too.
pub fn cost(loss: Loss, miss: F64) -> F64 {
  if loss == :squared { miss * miss } else { miss.abs() }
}
