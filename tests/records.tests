// Whether a bad record outlasts a lucky round, and no more than that.
import random
import ../helpers { Exponent, Miss, Span, mean_squared_error, offer, play, share_of, weight }
import ../panel { Loss, Panel }

fn play_trio(edit panel: Panel, wild: F64, rounds: Int) {
  for _ in 0..rounds {
    _ = play(edit panel, [("leader", 101.0), ("close", 105.0), ("wild", wild)], 100.0)
  }
}

test "one lucky round doesn't put a wild predictor ahead of the runner-up" {
  var panel = Panel.new(each(Loss.all))
  play_trio(edit panel, wild: 1100.0, rounds: 1000)
  play_trio(edit panel, wild: 104.0, rounds: 1)
  expect offer(edit panel, [("close", 105.0), ("wild", 1100.0)]).blend < 106.0
}

test "rounds in which everyone ties don't clear a bad record" {
  var panel = Panel.new(each(Loss.all))
  play_trio(edit panel, wild: 1100.0, rounds: 100)
  for _ in 0..20 {
    _ = play(edit panel, [("leader", 0.0), ("close", 0.0), ("wild", 0.0)], 0.0)
  }

  play_trio(edit panel, wild: 104.0, rounds: 1)
  expect offer(edit panel, [("close", 105.0), ("wild", 1100.0)]).blend < 106.0
}

test "a predictor that sat out some wrong truths doesn't get the blend for it" {
  var panel = Panel.new(each(Loss.all))
  play_trio(edit panel, wild: 1100.0, rounds: 100)
  for _ in 0..3 {
    _ = play(edit panel, [("leader", 101.0), ("close", 105.0)], 1e9)
  }

  for _ in 0..20 {
    expect play(edit panel, [("leader", 101.0), ("close", 105.0), ("wild", 1100.0)], 100.0) < 200.0
  }
}

test "a wild predictor that has mended leads within twenty rounds, however wild it was" {
  var panel = Panel.new(each(Loss.all))
  play_trio(edit panel, wild: each(1100.0, 1e9, 1e100), rounds: 1000)
  play_trio(edit panel, wild: 100.0, rounds: 20)
  expect weight(panel, "wild") > 0.5
}

test "the one that always lost more isn't believed sooner for having been doubted sooner" {
  var panel = Panel.new(horizon: 1)
  others = [3.0, 0.0, 3.0, 0.0, 0.0, 1.0, 0.0, 0.0, 0.0, 0.0]
  better = [0.0, 0.0, 1.0, 1.0, 4.0, 0.0, 4.0, 0.0, 0.0, 0.0]
  worse = [4.0, 4.0, 3.0, 3.0, 9.0, 1.0, 9.0, 1.0, 1.0, 1.0]
  for at, other in others {
    _ = play(edit panel, [("other", other), ("better", better[at]), ("worse", worse[at])], 0.0)
  }

  expect share_of(panel, "worse", ["better"]) < 0.001
}

// After n has made these predictions alone, returns the blend that follows its first win.
fn blend_after_lone_rounds(loss: Loss, predictions: [F64]) -> F64 {
  var panel = Panel.new(loss)
  for _ in 0..10 { _ = play(edit panel, [("a", 101.0), ("b", 105.0)], 100.0) }
  _ = play(edit panel, [("a", 101.0), ("b", 105.0), ("n", 100.0)], 100.0)
  for value in predictions { _ = play(edit panel, [("n", value)], 100.0) }
  offers: List<(Text, F64)> = [("a", 110.0), ("b", 120.0), ("n", 100.0)]
  _ = play(edit panel, offers, 100.0)
  offer(edit panel, offers).blend
}

test "one glitch in a round alone isn't a bad record" {
  predictions = List.filled_by(16, at => if at == 5 { 1100.0 } else { 100.0 })
  expect blend_after_lone_rounds(each(Loss.all), predictions) < 100.1
}

fn weekend_misses(edit rng: random.Rng) -> List<F64> {
  var panel = Panel.new(), misses = List<F64>()
  for round in 0..1400 {
    is_weekend = round % 7 >= 5
    var offers = [5.0, 1000.0].map(noise => ("noise {noise}", 100.0 + noise * rng.normal()))
    if not is_weekend { offers.push(("leader", 100.0 + rng.normal())) }
    miss = play(edit panel, offers, 100.0) - 100.0
    if round >= 100 and is_weekend { misses.push(miss) }
  }

  misses
}

// The second predictor's mean squared error is 25.
test "the runner-up has the weekends that the leader takes off" {
  expect mean_squared_error(50, weekend_misses) < 50.0
}

type Wildness = Int where 1 <= it <= 30
type Away = nobody | first | second

// Two sound predictors always miss by the same amounts, and a wild one by ten times as much or
// more.
data Trio { exponent: Exponent, first: Miss, second: Miss, wildness: Wildness }

fn Trio.wild_miss(self) -> F64 { F64(max(@first, @second) + 1) * 10.0.powi(@wildness) }

fn Trio.play(self, edit panel: Panel, away: Away, wild_miss: F64) {
  unit = 10.0.powi(@exponent)
  var offers: List<(Text, F64)> = [("wild", unit * wild_miss)]
  if away != :first { offers.push(("first", unit * F64(@first))) }
  if away != :second { offers.push(("second", unit * F64(@second))) }
  _ = play(edit panel, offers, 0.0)
}

// Returns the wild predictor's share of a round with just this rival.
fn wild_share(panel: Panel, rival: Away) -> F64 { share_of(panel, "wild", [copy rival.name]) }

test "no lucky round puts a far worse predictor ahead of another, whoever is away" (
  loss: Loss,
  horizon: Span,
  trio: Trio,
  history: List<Away>,
  away: Away,
  lucky_miss: Miss,
) {
  var panel = Panel.new(loss, horizon)
  for _ in 0..10 { trio.play(edit panel, :nobody, trio.wild_miss()) }
  expect wild_share(panel, :first) < 0.5 and wild_share(panel, :second) < 0.5
  for earlier in history { trio.play(edit panel, earlier, trio.wild_miss()) }

  var lucky = copy panel, unlucky = copy panel
  trio.play(edit lucky, away, F64(lucky_miss))
  trio.play(edit unlucky, away, trio.wild_miss() / 3.0)
  for rival in [Away.first, Away.second] {
    // A weight stands still while its owner is away, so once the rate has fallen, even a round of
    // wild misses can overtake it. Luck mustn't do more than such a round does.
    was_behind = wild_share(panel, rival) < 0.5
    if was_behind and (rival != away or wild_share(unlucky, rival) < 0.49) {
      expect wild_share(lucky, rival) < 0.5
    }
  }
}

test "no record is so bad that a predictor can't come back from it" (
  loss: Loss,
  horizon: Span,
  trio: Trio,
  history: List<Away>,
) {
  sound = Trio { ..trio, first: max(trio.first, 1), second: max(trio.second, 1) }
  var panel = Panel.new(loss, horizon)
  for earlier in List.filled(10, Away.nobody) + history {
    sound.play(edit panel, earlier, sound.wild_miss())
  }

  // Its rival may miss by little, and a rate that larger losses set takes some horizons to rise.
  var rounds = 0
  while weight(panel, "wild") <= 0.5 {
    sound.play(edit panel, :nobody, 0.0)
    rounds += 1
    expect rounds <= 200 + 2 * horizon
  }
}

type RoundCount = Int where 0 <= it <= 20

test "a glitch in a round alone makes no difference, however large and whenever it comes" (
  loss: Loss,
  wildness: Wildness,
  rounds_before: RoundCount,
  rounds_after: RoundCount,
) {
  sound = List.filled(rounds_before + 1 + rounds_after, 100.0)
  var glitchy = copy sound
  glitchy[rounds_before] += 10.0.powi(wildness)
  expect blend_after_lone_rounds(loss, glitchy) == blend_after_lone_rounds(loss, sound)
}

test "one lucky round doesn't outweigh a long run of wild ones alone" {
  expect blend_after_lone_rounds(each(Loss.all), List.filled(16, 1100.0)) >= 110.0
}
