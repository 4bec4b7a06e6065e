// Whether learning resumes after a run of huge losses, when some predictors are broken too.
import random
import ../helpers { mean_squared_error, play, weight }
import ../panel { Loss, Panel }

// The truth is near 100. From round 101 it's reported 1000 times too large, for `wrong_rounds`.
data Mishap { wrong_rounds: Int, stuck_at: List<F64> }

const mishaps = [
  Mishap { wrong_rounds: 2, stuck_at: [] },
  Mishap { wrong_rounds: 2, stuck_at: [0.0] },
  Mishap { wrong_rounds: 10, stuck_at: [1e6] },
  Mishap { wrong_rounds: 10, stuck_at: [1e100] },
  // This one is right while the truth is wrong, so it takes the lead.
  Mishap { wrong_rounds: 10, stuck_at: [1e5] },
  // Most of the panel is broken, so a median of the losses is huge too.
  Mishap { wrong_rounds: 10, stuck_at: [0.0, 0.0, 0.0, -50.0, 1e3, 1e6] },
]

// Plays one round with five noisy predictors and the stuck ones, and returns the blend's miss. The
// predictor named by `leader` has a noise of 1.
fn miss_in(
  round: Int,
  mishap: Mishap,
  leader: Int,
  edit panel: Panel,
  edit rng: random.Rng,
) -> F64 {
  truth = 100.0 + 10.0 * rng.normal()
  var offers = List<(Text, F64)>()
  for rank, spread in [1.0, 2.0, 3.0, 5.0, 8.0] {
    offers.push(("m{(leader + rank) % 5}", truth + spread * rng.normal()))
  }

  for at, value in mishap.stuck_at { offers.push(("stuck {at}", value)) }
  is_wrong = 100 < round <= 100 + mishap.wrong_rounds
  play(edit panel, offers, if is_wrong { 1000.0 * truth } else { truth }) - truth
}

// Returns the blend's mean squared error over these rounds, in several runs.
fn error_between(mishap: Mishap, loss: Loss, first: Int, last: Int) -> F64 {
  mean_squared_error(5, (edit rng) => {
    var panel = Panel.new(loss), misses = List<F64>()
    for round in 1..=last {
      miss = miss_in(round, mishap, 0, edit panel, edit rng)
      if round >= first { misses.push(miss) }
    }

    misses
  })
}

// The best predictor's is 1, and a plain average of the five sound ones gets about 4.
test "the blend is as good as its best predictor again within a horizon" {
  expect error_between(mishaps[each(0..mishaps.size)], each(Loss.all), 201, 300) < 1.2
}

test "two wrong truths are forgotten in half a horizon, though a predictor is stuck at 0" {
  mishap = Mishap { wrong_rounds: 2, stuck_at: [0.0] }
  expect error_between(mishap, each(Loss.all), 151, 200) < 1.3
}

test "a predictor that became the best during the mishap takes the lead" {
  mishap = mishaps[each(0..mishaps.size)]
  var panel = Panel.new(each(Loss.all)), rng = random.new(1), lead = 0.0
  for round in 1..=300 {
    _ = miss_in(round, mishap, if round <= 100 { 0 } else { 1 }, edit panel, edit rng)
    if round > 250 { lead += weight(panel, "m1") / 50.0 }
  }

  expect lead > 0.8
}

// A quiet spell is waited out, but this one never ends.
test "learning resumes when the losses shrink for good" {
  var panel = Panel.new(each(Loss.all)), rng = random.new(1), lead = 0.0
  (shrunk, resumed) = each((1e-3, 400), (1e-30, 600))
  for round in 0..resumed + 100 {
    (scale, leader) = if round < 300 { (1.0, 0) } else { (shrunk, 1) }
    var offers = List<(Text, F64)>()
    for rank, spread in [1.0, 3.0, 5.0] {
      offers.push(("m{(leader + rank) % 3}", scale * spread * rng.normal()))
    }

    _ = play(edit panel, offers, 0.0)
    if round >= resumed { lead += weight(panel, "m1") / 100.0 }
  }

  expect lead > 0.8
}
