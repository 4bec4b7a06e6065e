// Whether the best predictor leads when some rounds are far harder, and not everyone is in those.
import random
import ../helpers { play }
import ../panel { Loss, Panel }

// Returns the highest weekday blend from week 11 on.
fn worst_weekday(loss: Loss, weeks: Int, weekday: [(Text, F64)], weekend: [(Text, F64)]) -> F64 {
  var panel = Panel.new(loss), worst = 0.0
  for round in 0..7 * weeks {
    is_weekday = round % 7 < 5
    blend = play(edit panel, if is_weekday { weekday } else { weekend }, 100.0)
    if is_weekday and round >= 70 { worst = max(worst, blend) }
  }

  worst
}

test "weekends with only poor predictors don't spoil the weekdays" {
  poor: List<(Text, F64)> = [("x", 1e6), ("y", 2e6)]
  expect worst_weekday(each(Loss.all), 1000, poor + [("a", 101.0)], poor) < 101.5
}

test "nor do they if the poor ones never meet the good ones" {
  good: List<(Text, F64)> = [("a", 101.0), ("b", 110.0)]
  poor: List<(Text, F64)> = [("x", 1100.0), ("y", 2100.0)]
  expect worst_weekday(each(Loss.all), 200, good, poor) < 101.5
}

// The truth is 0. The predictors are named by their places.
fn noisy(noises: [F64], edit rng: random.Rng) -> List<(Text, F64)> {
  List.filled_by(noises.size, at => ("m{at}", noises[at] * rng.normal()))
}

test "nor do they if everyone is noisy" {
  var total = 0.0, days = 0.0
  for seed in 0..10 {
    var panel = Panel.new(), rng = random.new(u64(seed))
    for round in 0..1400 {
      is_weekday = round % 7 < 5
      noises: List<F64> = if is_weekday { [1000.0, 1000.0, 1.0] } else { [1000.0, 1000.0] }
      miss = play(edit panel, noisy(noises, edit rng), 0.0)
      if round < 100 or not is_weekday { continue }
      total += miss * miss
      days += 1.0
    }
  }

  expect total / days < 1.5
}

test "a far better predictor that comes once a week doesn't unsettle the other days" {
  visitor = each(0.3, 0.03, 0.0)
  var total = 0.0
  for seed in 0..50 {
    var panel = Panel.new(), rng = random.new(u64(seed))
    for round in 0..1400 {
      noises: List<F64> = if round % 7 == 0 { [2.0, 3.0, visitor] } else { [2.0, 3.0] }
      total += play(edit panel, noisy(noises, edit rng), 0.0).powi(2)
    }
  }

  expect total / (50.0 * 1400.0) < 3.4
}
