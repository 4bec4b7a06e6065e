// Keeps each member's weight, and moves weight among those who take part in a round.

import json { Json }
import ./blending { Share }
import ./tuning { Horizon, Tuner }

// Weights are kept as logarithms. A round may have only members that have fallen far behind, and
// their plain weights would all have underflowed to 0.
type LogWeight = F64 where it.is_finite()

pub type Weights { tuner: Tuner, pub readonly logs: Map<Text, LogWeight> }

pub Weights is Json

pub fn Weights.new(horizon: Horizon) -> Weights {
  Weights { tuner: Tuner.new(horizon), logs: Map() }
}

// Returns each predictor's share of a round that just these take part in.
pub fn Weights.shares(self, names: [Text]) -> List<Share> {
  claim result.size == names.size

  to_shares(@logs_of(names))
}

// A round's shares depend on the weights of those who take part in it, and on nobody else's.
pub proof fn shares_ignore_others(a: Weights, b: Weights, names: [Text]) {
  require every name in names { identical(a.logs.get(name), b.logs.get(name)) }

  claim identical(a.shares(names), b.shares(names))

  prove identical(
    names.filter_map(name => a.logs.get(name)),
    names.filter_map(name => b.logs.get(name)),
  )
  prove identical(a.logs_of(names), b.logs_of(names))
}

// A newcomer has the mean weight of the members beside it, which gives it an equal share of the
// round however the weight lies between them and any abstainers.
fn Weights.logs_of(self, names: [Text]) -> List<F64> {
  known = names.filter_map(name => @logs.get(name))
  newcomer = if known.is_empty() { 0.0 } else { log_of_total(known) - F64(known.size).ln() }
  names.map(name => @logs.get(name) else newcomer)
}

// Shares a little weight back, and shrinks each predictor's by its loss. Those who took part keep
// the total that they had between them, so an abstainer's part of the whole doesn't change either.
pub fn Weights.learn(edit self, names: [Text], losses: [F64]) {
  require names.size == losses.size, names.size > 0

  claim names.all(name => @logs.has(name))
  claim every name: Text {
    names.has(name) or identical(@logs.get(name), (old @logs).get(name))
  }

  logs = relearned(edit @tuner, @logs_of(names), losses)
  for at, name in names { @logs[name] = logs[at] }
}

fn relearned(edit tuner: Tuner, logs: [F64], losses: [F64]) -> List<F64> {
  require logs.size == losses.size, losses.size > 0

  best = losses.min() else never
  excesses = losses.map(loss => loss - best)

  // A tie, or a lone predictor, says nothing about who is better.
  if excesses.all(excess => excess == 0.0) { return copy logs }

  // Sharing comes before shrinking. The other way around, a predictor that's always off by a
  // million would keep a fixed part of every blend, and ruin it.
  shares = to_shares(logs)
  shared = share_back(shares, tuner.horizon)

  // allow(slow-guard): the call goes through the same lists several times anyway
  tuner.observe(shares, shared, excesses, best)
  penalties = tuner.penalties(excesses)
  shrunk = List.filled_by(logs.size, at => shared[at].ln() - penalties[at])
  shift = log_of_total(logs) - log_of_total(shrunk)
  shrunk.map(log => log + shift)
}

// Spreads one part in `horizon` of the weight evenly, so that nobody is ever too far behind.
fn share_back(shares: [Share], horizon: Horizon) -> List<F64> {
  part = 1.0 / F64(horizon)
  shares.map(share => (1.0 - part) * share + part / F64(shares.size))
}

fn to_shares(logs: [F64]) -> List<Share> {
  top = logs.max() else return []
  weights = logs.map(log => (log - top).exp())
  total = weights.sum()
  weights.map(weight => Share(weight / total))
}

fn log_of_total(logs: [F64]) -> F64 {
  top = logs.max() else panic("there are no weights to total")
  top + logs.sum(log => (log - top).exp()).ln()
}
