// Keeps each member's weight, and has the arithmetic by which learning.stet moves weight.

import json { Json }
import math
import ./blending { Share }
import ./tuning { Horizon, Tuner }
import ./winning { Form }

// Weights are kept as logarithms. A round may have only members that have fallen far behind, and
// their plain weights would all have underflowed to 0.
type LogWeight = F64 where it.is_finite()

// Each of a panel's first members starts with a weight of 1. Debts are measured from here.
const first_log = 0.0

// Copies from earlier releases have no forms.
pub type Weights {
  pub tuner: Tuner,
  pub readonly logs: Map<Text, LogWeight>,
  pub forms: Map<Text, Form> = Map(),
}

pub Weights is Json

pub fn Weights.new(horizon: Horizon) -> Weights {
  Weights { tuner: Tuner.new(horizon), logs: Map() }
}

// Returns those who count in a round. Newcomers are on trial, so they only count if there's no
// member beside them.
pub fn Weights.counted(self, predictions: Map<Text, F64>) -> List<Text> {
  claim every name in result { predictions.has(name) }
  spec members = predictions.keys().filter(name => @logs.has(name))
  claim identical(result, if members.is_empty() { predictions.keys() } else { members })

  var names = predictions.keys()
  if names.any(name => @logs.has(name)) { names.retain(name => @logs.has(name)) }
  names
}

// Returns each predictor's share of a round in which just these count.
pub fn Weights.shares(self, names: [Text]) -> List<Share> {
  claim result.size == names.size

  to_shares(@logs_of(names))
}

// A round's shares depend on the weights of those who take part in it, and on nobody else's.
pub proof fn shares_ignore_others(a: Weights, b: Weights, names: [Text]) {
  require every name in names { identical(a.logs.get(name), b.logs.get(name)) }

  claim identical(a.shares(names), b.shares(names))

  prove identical(a.logs_of(names), b.logs_of(names))
}

// Newcomers have no weights, and only count beside each other, so any one value for them all gives
// a plain average. It isn't the weight that they start with, which `starting_logs` gives.
fn Weights.logs_of(self, names: [Text]) -> List<F64> { names.map(name => @logs.get(name) else 0.0) }

pub fn Weights.set(edit self, names: [Text], logs: [F64]) {
  require logs.size == names.size

  claim names.all(name => @logs.has(name))
  claim every name: Text {
    names.has(name) or identical(@logs.get(name), (old @logs).get(name))
  }

  for at, name in names { @logs[name] = logs[at] }
}

// Returns the weights that a round's members bring to its scoring. Newcomers beside no member each
// start with the mean weight of the panel's members, if it has any.
pub fn Weights.starting_logs(self, names: [Text]) -> List<F64> {
  if @logs.is_empty() { return List.filled(names.size, first_log) }
  if names.any(name => @logs.has(name)) { return @logs_of(names) }
  List.filled(names.size, log_of_mean(@logs.map((_, log) => F64(log))))
}

// Gives a weight to each newcomer that was on trial beside these members. That's their mean weight,
// shrunk if it lost more than their weighted mean loss.
pub fn Weights.admit(edit self, newcomers: Map<Text, F64>, members: [Text], losses: [F64]) {
  require members.size == losses.size, members.size > 0

  claim every name: Text {
    if newcomers.has(name) {
      @logs.has(name)
    } else {
      identical(@logs.get(name), (old @logs).get(name))
    }
  }

  logs = @logs_of(members)
  mean_log = log_of_mean(logs)

  // Starting from the best keeps rounding from putting this below a loss that they all share.
  best = losses.min() else never
  var par = best
  for at, share in to_shares(logs) { par += share * (losses[at] - best) }
  debt = debt_of(log_of_total(logs))
  for name, loss in newcomers {
    @logs[name] = mean_log - @tuner.trial_penalty(loss, par, members.size, debt)
  }
}

// Drops a member's weight and form. The others aren't scaled up, since rounding would change their
// blends.
pub fn Weights.forget(edit self, name: Str) {
  claim not (@logs.has(name) or @forms.has(name)) and @is_tuned_like(old self)
  claim every other: Text {
    if other != name {
      identical(@logs.get(other), (old @logs).get(other))
        and identical(@forms.get(other), (old @forms).get(other))
    }
  }

  @logs.swap_remove(name)
  @forms.swap_remove(name)
}

pub spec fn Weights.is_tuned_like(self, other: Weights) -> Bool { identical(@tuner, other.tuner) }

// Returns the penalty that a round's members all bear already, which is how far their total is
// below the first members' start. That only works since weights are never scaled to make a whole.
pub fn debt_of(total_log: F64) -> F64 { max(first_log - total_log, 0.0) }

// Returns whether each of these has the most weight among them.
pub fn leaders(logs: [F64]) -> List<Bool> {
  top = logs.max() else return []
  logs.map(log => log == top)
}

// Spreads one part in `horizon` of the weight evenly, so that nobody is ever too far behind.
pub fn share_back(shares: [Share], horizon: Horizon) -> List<F64> {
  part = 1.0 / F64(horizon)
  shares.map(share => (1.0 - part) * share + part / F64(shares.size))
}

// Divides each share by e to the power of its penalty, and returns weights with the given total. A
// round's members keep the total that they had, so an abstainer's part of the whole doesn't change.
pub fn shrink(shares: [F64], penalties: [F64], total_log: F64) -> List<F64> {
  require penalties.size == shares.size

  shrunk = List.filled_by(shares.size, at => shares[at].ln() - penalties[at])
  shift = total_log - log_of_total(shrunk)
  shrunk.map(log => log + shift)
}

pub fn to_shares(logs: [F64]) -> List<Share> {
  top = logs.max() else return []
  weights = logs.map(log => (log - top).exp())
  total = weights.sum()
  weights.map(weight => Share(weight / total))
}

pub fn log_of_total(logs: [F64]) -> F64 {
  top = logs.max() else panic("there are no weights to total")
  top + logs.sum(log => (log - top).exp()).ln()
}

// The sum is exact, so that the order in which retirements leave the weights makes no difference.
pub fn log_of_mean(logs: [F64]) -> F64 {
  top = logs.max() else panic("there are no weights to average")
  top + (math.exact_sum(logs.map(log => (log - top).exp())) / F64(logs.size)).ln()
}
