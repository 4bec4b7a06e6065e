// Whether the blend stays good on data that's flat for days and then jumps.
import random
import ../helpers { mean_squared_error, play }
import ../panel { Panel, Tally }

const runs = 50

// Returns the blend's mean squared error, over runs of 1000 rounds. Each round is drawn from the
// last one's truth, and has its offers and its own truth.
fn sales_error(
  first_truth: F64,
  draw: fn(F64, edit random.Rng) -> (List<(Text, F64)>, F64),
) -> F64 {
  mean_squared_error(runs, (edit rng) => {
    var panel = Panel.new(), misses = List<F64>(), last_truth = first_truth
    for _ in 0..1000 {
      (offers, truth) = draw(last_truth, edit rng)
      misses.push(play(edit panel, offers, truth) - truth)
      last_truth = truth
    }

    misses
  })
}

fn steady_sales(last_truth: F64, edit rng: random.Rng) -> (List<(Text, F64)>, F64) {
  truth = if rng.chance(0.1) { 10.0 + 5.0 * rng.normal() } else { 10.0 }
  ([("flat", 10.0), ("last", last_truth), ("noisy", truth + rng.normal())], truth)
}

fn rare_sales(_last_truth: F64, edit rng: random.Rng) -> (List<(Text, F64)>, F64) {
  truth = if rng.chance(0.1) { F64(1 + rng.below(10)) } else { 0.0 }
  ([("none", 0.0), ("noisy", max(truth + rng.normal(), 0.0))], truth)
}

test "sales that are mostly steady are forecast well" {
  expect sales_error(10.0, steady_sales) < 1.8
}

test "sales that are mostly nothing are forecast well" { expect sales_error(0.0, rare_sales) < 1.1 }

// The first `quiet` rounds of every `cycle` have `hush` times the usual noise.
data Rhythm { quiet: Int, cycle: Int, hush: F64 }

// Plays 1200 rounds with noises of 1, 2 and 3.
fn played(rhythm: Rhythm, seed: Int, first_spell: Int) -> Panel {
  var panel = Panel.new(), rng = random.new(u64(seed))
  for round in 0..1200 {
    is_quiet = round >= first_spell and (round - first_spell) % rhythm.cycle < rhythm.quiet
    scale = if is_quiet { rhythm.hush } else { 1.0 }
    offers = [1.0, 2.0, 3.0].map(noise => ("noise {noise}", 100.0 + scale * noise * rng.normal()))
    _ = play(edit panel, offers, 100.0)
  }

  panel
}

// Returns the blend's total loss as a multiple of the best predictor's.
fn loss_over_best(rhythm: Rhythm, seeds: Int, first_spell: Int) -> F64 {
  var tallies = List<Tally>()
  for seed in 0..seeds {
    tallies.push(played(rhythm, seed, first_spell).tally("noise 1"))
  }

  tallies.sum(tally => tally.blend_loss) / tallies.sum(tally => tally.loss)
}

test "quiet nights don't spoil the days" {
  expect loss_over_best(Rhythm { quiet: 10, cycle: 24, hush: 0.01 }, runs, first_spell: 0) < 1.5
}

// Without the spells, a plain average loses 1.56 times what the best does, and the blend about 1.
test "quiet spells of up to a month cost little, however quiet and however frequent" {
  quiet = each(5, 10, 20, 30)
  rhythm = Rhythm { quiet, cycle: quiet + each(5, 14, 60), hush: each(0.1, 0.01, 1e-6, 0.0) }
  expect loss_over_best(rhythm, seeds: 5, first_spell: 100) < 1.2
}
