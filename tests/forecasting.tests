// Whether the blend forecasts well, on data whose best predictor is known.
import random
import ../helpers { mean_squared_error, noisy, play, weight }
import ../panel { Loss, Panel }

type World =
  | steady
  | changing_leader
  | abstentions
  | late_newcomer
  | one_always_wild
  | leader_glitches
  | truth_spikes
  | scale_jumps

const spreads = [1.0, 2.0, 3.0, 5.0, 8.0]

// Runs five noisy predictors, and returns the blend's loss as a multiple of the loss of an oracle
// that always knows the least noisy one on offer. In the steady world, a plain average gets about
// 4 for squared loss, and 2 for absolute.
fn loss_over_oracle(world: World, loss: Loss, seed: u64, unit: F64 = 1.0) -> F64 {
  var panel = Panel.new(loss), rng = random.new(seed), blend_loss = 0.0, oracle_loss = 0.0
  for round in 0..1000 {
    scale = if world == :scale_jumps and round >= 300 { unit * 1e4 } else { unit }
    is_freak = round % 300 == 100
    truth = 100.0 + 10.0 * rng.normal()
    var offers = List<(Text, F64)>()
    for rank, spread in spreads {
      if world == :abstentions and rank < 4 and rng.chance(0.3) { continue }
      if world == :late_newcomer and rank == 0 and round < 500 { continue }
      member = if world == :changing_leader { (rank + round / 200) % 5 } else { rank }
      is_wild = (world == :one_always_wild and rank == 4)
        or (world == :leader_glitches and rank == 0 and is_freak)

      offers.push(("m{member}", scale * if is_wild { 1e9 } else { truth + spread * rng.normal() }))
    }

    reported = if world == :truth_spikes and is_freak { 1e9 } else { truth }
    blend = play(edit panel, offers, scale * reported)

    // Nothing could be known of the first round or a freak one. What matters is the rounds after.
    if round == 0 or is_freak { continue }
    blend_loss += loss.of(blend / scale, truth)
    oracle_loss += loss.of(offers[0].1 / scale, truth)
  }

  blend_loss / oracle_loss
}

// The margin pays for relearning after each change, and for sharing back, which blurs the order of
// the runners-up that an abstaining leader leaves behind.
test "the blend loses little more than an oracle does" {
  (loss, bound) = each((Loss.squared, 1.35), (Loss.absolute, 1.1))
  expect loss_over_oracle(each(World.all), loss, each(1, 2)) < bound
}

test "the unit of measurement makes no difference" {
  loss = each(Loss.all)
  scaled = loss_over_oracle(:changing_leader, loss, 1, unit: each(1e-140, 1e-60, 1e60, 1e97))
  expect scaled.is_near(loss_over_oracle(:changing_leader, loss, 1), 1e-6)
}

test "the blend beats both of two predictors that err on opposite sides" {
  var panel = Panel.new(each(Loss.all)), rng = random.new(1)
  for _ in 0..1000 {
    _ = play(edit panel, [("low", rng.normal() - 5.0), ("high", rng.normal() + 5.0)], 0.0)
  }

  expect panel.report().members.all(member => member.tally.regret() < 0.0)
}

fn average_of(offers: [(Text, F64)]) -> F64 { offers.sum(offer => offer.1) / F64(offers.size) }

// Plays these rounds on a new panel, and returns the blend's misses.
fn blend_misses(rounds: [List<(Text, F64)>], truth: F64) -> List<F64> {
  var panel = Panel.new(), misses = List<F64>()
  for offers in rounds { misses.push(play(edit panel, offers, truth) - truth) }
  misses
}

fn unequal_rounds(edit rng: random.Rng) -> List<List<(Text, F64)>> {
  List.filled_by(1000, _ => noisy([2.0, 3.0, 3.0, 4.0, 6.0], edit rng))
}

// README.md gives these figures.
test "a plain average beats the blend of independent predictors that differ a little" {
  blend = mean_squared_error(50, (edit rng) => blend_misses(unequal_rounds(edit rng), 0.0))
  average =
    mean_squared_error(50, (edit rng) => unequal_rounds(edit rng).map(offers => average_of(offers)))
  expect blend.is_near(3.7, 0.1) and average.is_near(3.0, 0.1)
}

fn rounds_with_average(edit rng: random.Rng) -> List<List<(Text, F64)>> {
  List.filled_by(1000, _ => {
    offers = List.filled_by(5, at => ("m{at}", 100.0 + 3.0 * rng.normal()))
    offers + [("average", average_of(offers))]
  })
}

// README.md gives this figure too.
test "offering the plain average as one more predictor nearly closes the gap to it" {
  error = mean_squared_error(50, (edit rng) => blend_misses(rounds_with_average(edit rng), 100.0))
  expect error < 2.0
}

test "predictors that take turns at winning don't lure the blend into chasing them" {
  var panel = Panel.new()
  for round in 0..1000 {
    _ = play(edit panel, [("a", 0.0), ("b", 1.0)], F64(round % 2))
  }

  // Each member loses 500, a plain average 250, and following the last winner 1000.
  expect panel.report().blend_loss < 400.0
}

test "learning resumes soon after a run of garbage" {
  var panel = Panel.new(each(Loss.all)), rng = random.new(1), lead = 0.0
  for round in 0..300 {
    // For ten rounds, everything is in the wrong unit.
    scale = if 100 <= round < 110 { 1e6 } else { 1.0 }
    offers = spreads.map(spread => ("spread {spread}", scale * spread * rng.normal()))
    _ = play(edit panel, offers, 0.0)
    if round >= 200 { lead += weight(panel, "spread 1") / 100.0 }
  }

  expect lead > 0.8
}
