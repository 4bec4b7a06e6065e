// What a panel learns from a round. `reweigh` has the five steps that README.md lists.
//
// All that's learned is in the weights and the records, and only this module's two calls change
// them. saving.stet says why a panel doesn't keep them in one field.

import ./doubting { Records }
import ./scoring { Loss, Tally }
import ./weighting { Weights }
import ./winning

// Moves weight among those who count in a round, and then makes members of any who were on trial.
// The tallies are from before the round, and stand in for records that an old copy lacks.
pub fn learn(
  edit weights: Weights,
  edit records: Records,
  tallies: Map<Text, Tally>,
  predictions: Map<Text, F64>,
  truth: F64,
  loss: Loss,
) {
  claim every name: Text {
    if predictions.has(name) {
      weights.logs.has(name)
    } else {
      identical(weights.logs.get(name), (old weights).logs.get(name))
    }
  }

  names = weights.counted(predictions)
  losses = names.map(name => loss.of(predictions[name], truth))
  var logs = weights.starting_logs(names)
  records.start_missing(names, tallies)

  // A tie, or a round alone, says nothing about who is better.
  if losses.all(other => other == losses[0]) {
    records.note_tie(names, losses)
  } else {
    logs = reweigh(edit weights, edit records, names, logs, losses, loss)
  }

  weights.set(names, logs)
  if names.size < predictions.size {
    weights.admit(trial_losses(weights, predictions, truth, loss), names, losses)
  }
}

// Returns the new weights for the members of a round that wasn't a tie. It also brings their
// records, their forms and the rate up to date.
fn reweigh(
  edit weights: Weights,
  edit records: Records,
  names: [Text],
  logs: [F64],
  real_losses: [F64],
  loss: Loss,
) -> List<F64> {
  require logs.size == names.size, real_losses.size == names.size

  horizon = weights.tuner.horizon

  // 1. Discount luck. This never makes a tie, since a doubted member ends up behind a rival.
  losses = records.review(names, real_losses, weighting.leaders(logs), loss)
  best = losses.min() else never
  excesses = losses.map(lost => lost - best)

  // 2. Share some weight back. If this came after the penalties, a predictor that's always off by
  // a million would keep a fixed part of every blend, and ruin it.
  shares = weighting.to_shares(logs)
  shared = weighting.share_back(shares, horizon)

  // 3. Tune the rate.
  // allow(slow-guard): the call goes through the same lists several times anyway
  weights.tuner.observe(shares, shared, excesses, best)

  // 4. Penalize each loss at that rate.
  total_log = weighting.log_of_total(logs)
  var penalties = weights.tuner.penalties(excesses, weighting.debt_of(total_log))

  // 5. Raise the losers' penalties, if the winner's form calls for it.
  win = winning.observe(edit weights.forms, names, losses, horizon)
  win.enforce(edit penalties, excesses, horizon, loss)

  weighting.shrink(shared, penalties, total_log)
}

// Returns the loss of each predictor that's on trial.
fn trial_losses(
  weights: Weights,
  predictions: Map<Text, F64>,
  truth: F64,
  loss: Loss,
) -> Map<Text, F64> {
  claim every name: Text {
    result.has(name) == (predictions.has(name) and not weights.logs.has(name))
  }

  var newcomers = Map<Text, F64>()
  for name, value in predictions {
    if not weights.logs.has(name) { newcomers[name] = loss.of(value, truth) }
  }

  newcomers
}

// Drops all that has been learned about one member.
pub fn forget(edit weights: Weights, edit records: Records, name: Str) {
  weights.forget(name)
  records.forget(name)
}
