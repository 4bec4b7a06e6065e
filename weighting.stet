// Keeps each member's weight, and moves weight among those who take part in a round.

import json { Json }
import math
import ./blending { Share }
import ./scoring { Loss }
import ./tuning { Horizon, Tuner }
import ./winning { Form, Win }

// Weights are kept as logarithms. A round may have only members that have fallen far behind, and
// their plain weights would all have underflowed to 0.
type LogWeight = F64 where it.is_finite()

// Copies from earlier releases have no forms.
pub type Weights {
  tuner: Tuner,
  pub readonly logs: Map<Text, LogWeight>,
  pub readonly forms: Map<Text, Form> = Map(),
}

pub Weights is Json

pub fn Weights.new(horizon: Horizon) -> Weights {
  Weights { tuner: Tuner.new(horizon), logs: Map() }
}

// Returns those who count in a round. Newcomers are on trial, so they only count if there's no
// member beside them.
pub fn Weights.counted(self, predictions: Map<Text, F64>) -> List<Text> {
  claim every name in result { predictions.has(name) }
  spec members = predictions.keys().filter(name => @logs.has(name))
  claim identical(result, if members.is_empty() { predictions.keys() } else { members })

  var names = predictions.keys()
  if names.any(name => @logs.has(name)) { names.retain(name => @logs.has(name)) }
  names
}

// Returns each predictor's share of a round in which just these count.
pub fn Weights.shares(self, names: [Text]) -> List<Share> {
  claim result.size == names.size

  to_shares(@logs_of(names))
}

// Returns whether each of these has the most weight among them.
pub fn Weights.leaders(self, names: [Text]) -> List<Bool> {
  logs = @logs_of(names)
  top = logs.max() else return []
  logs.map(log => log == top)
}

// A round's shares depend on the weights of those who take part in it, and on nobody else's.
pub proof fn shares_ignore_others(a: Weights, b: Weights, names: [Text]) {
  require every name in names { identical(a.logs.get(name), b.logs.get(name)) }

  claim identical(a.shares(names), b.shares(names))

  prove identical(a.logs_of(names), b.logs_of(names))
}

// A predictor has no weight until one of its rounds is scored. Those who are beside no member start
// level.
fn Weights.logs_of(self, names: [Text]) -> List<F64> { names.map(name => @logs.get(name) else 0.0) }

// Shares a little weight back, and shrinks each predictor's by its loss. Those who took part keep
// the total that they had between them, so an abstainer's part of the whole doesn't change either.
// If none of them is a member yet, each starts with the mean weight of the panel's members.
pub fn Weights.learn(edit self, names: [Text], losses: [F64], loss: Loss) {
  require names.size == losses.size, names.size > 0

  claim names.all(name => @logs.has(name))
  claim every name: Text {
    names.has(name) or identical(@logs.get(name), (old @logs).get(name))
  }

  var logs = if @logs.is_empty() or names.any(name => @logs.has(name)) {
    @logs_of(names)
  } else {
    List.filled(names.size, log_of_mean(@logs.map((_, log) => F64(log))))
  }

  if winning.observe(edit @forms, names, losses, @tuner.horizon) is some(win) {
    logs = relearned(edit @tuner, logs, losses, win, loss)
  }

  for at, name in names { @logs[name] = logs[at] }
}

// Gives a weight to each newcomer that was on trial beside these members. That's their mean weight,
// shrunk if it lost more than their weighted mean loss.
pub fn Weights.admit(edit self, newcomers: Map<Text, F64>, members: [Text], losses: [F64]) {
  require members.size == losses.size, members.size > 0

  claim every name: Text {
    if newcomers.has(name) {
      @logs.has(name)
    } else {
      identical(@logs.get(name), (old @logs).get(name))
    }
  }

  logs = @logs_of(members)
  mean_log = log_of_mean(logs)

  // Starting from the best keeps rounding from putting this below a loss that they all share.
  best = losses.min() else never
  var par = best
  for at, share in to_shares(logs) { par += share * (losses[at] - best) }
  debt = debt_of(log_of_total(logs))
  for name, loss in newcomers {
    @logs[name] = mean_log - @tuner.trial_penalty(loss, par, members.size, debt)
  }
}

// Drops a member's weight and form. The others aren't scaled up, since rounding would change their
// blends.
pub fn Weights.forget(edit self, name: Str) {
  claim not (@logs.has(name) or @forms.has(name)) and @is_tuned_like(old self)
  claim every other: Text {
    if other != name {
      identical(@logs.get(other), (old @logs).get(other))
        and identical(@forms.get(other), (old @forms).get(other))
    }
  }

  @logs.swap_remove(name)
  @forms.swap_remove(name)
}

pub spec fn Weights.is_tuned_like(self, other: Weights) -> Bool { identical(@tuner, other.tuner) }

fn relearned(edit tuner: Tuner, logs: [F64], losses: [F64], win: Win, loss: Loss) -> List<F64> {
  require logs.size == losses.size, losses.size > 0

  best = losses.min() else never
  excesses = losses.map(lost => lost - best)

  // Sharing comes before shrinking. The other way around, a predictor that's always off by a
  // million would keep a fixed part of every blend, and ruin it.
  shares = to_shares(logs)
  shared = share_back(shares, tuner.horizon)

  // allow(slow-guard): the call goes through the same lists several times anyway
  tuner.observe(shares, shared, excesses, best)
  total_log = log_of_total(logs)
  var penalties = tuner.penalties(excesses, debt_of(total_log))
  win.enforce(edit penalties, excesses, tuner.horizon, loss)
  shrunk = List.filled_by(logs.size, at => shared[at].ln() - penalties[at])
  shift = total_log - log_of_total(shrunk)
  shrunk.map(log => log + shift)
}

// How far a round's members, taken together, are below the weight that the first ones started with.
fn debt_of(total_log: F64) -> F64 { max(-total_log, 0.0) }

// Spreads one part in `horizon` of the weight evenly, so that nobody is ever too far behind.
fn share_back(shares: [Share], horizon: Horizon) -> List<F64> {
  part = 1.0 / F64(horizon)
  shares.map(share => (1.0 - part) * share + part / F64(shares.size))
}

fn to_shares(logs: [F64]) -> List<Share> {
  top = logs.max() else return []
  weights = logs.map(log => (log - top).exp())
  total = weights.sum()
  weights.map(weight => Share(weight / total))
}

fn log_of_total(logs: [F64]) -> F64 {
  top = logs.max() else panic("there are no weights to total")
  top + logs.sum(log => (log - top).exp()).ln()
}

// The sum is exact, so that the order in which retirements leave the weights makes no difference.
fn log_of_mean(logs: [F64]) -> F64 {
  top = logs.max() else panic("there are no weights to average")
  top + (math.exact_sum(logs.map(log => (log - top).exp())) / F64(logs.size)).ln()
}
