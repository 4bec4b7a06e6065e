// Compares a Panel's blends with a plain version of README.md's "How it learns".
import random
import ../helpers { cost, play }
import ../panel { Loss, Panel }

// It shares no code with the package. The test's predictions never tie, so it leaves ties out.
data Plain { loss: Loss, tuner: PlainTuner, members: Map<Text, PlainMember> = Map() }

// A member's whole past, oldest first. Plain weights would underflow, so it has a logarithm.
data PlainMember {
  log: F64,
  lone_losses: List<F64> = [],
  record: List<F64> = [],       // Its losses in rounds with a rival.
  good_losses: List<F64> = [],  // Those in rounds where someone looked lucky.
  setbacks: List<F64> = [],     // How much more it lost than each round's best did.
  bests: List<F64> = [],        // How much that best lost.
}

// Returns a round's blend, and then learns from its truth.
fn Plain.play(edit self, offers: [(Text, F64)], truth: F64) -> F64 {
  if offers.all(((name, _)) => not @members.has(name)) {
    start = if @members.is_empty() { 0.0 } else { @mean_log(@members.keys()) }
    for (name, _) in offers { @members[name] = PlainMember { log: start } }
  }

  counted = Map.of_pairs(offers.filter(((name, _)) => @members.has(name)))
  blend = @weighted_mean(counted)
  losses = Map.of(counted.keys(), name => (copy name, cost(@loss, counted[name] - truth)))
  if losses.size > 1 {
    @learn(losses)
  } else {
    for name, lost in losses { @members[name].lone_losses.push(lost) }
  }

  for (name, value) in offers {
    if not counted.has(name) { @admit(name, cost(@loss, value - truth), losses) }
  }

  blend
}

// Returns the logarithm of these members' largest weight, and their total in units of that weight.
fn Plain.total_of(self, names: [Text]) -> (F64, F64) {
  unit = names.map(name => @members[name].log).max() else never
  (unit, names.sum(name => (@members[name].log - unit).exp()))
}

fn Plain.mean_log(self, names: [Text]) -> F64 {
  (unit, total) = @total_of(names)
  unit + (total / F64(names.size)).ln()
}

fn Plain.weighted_mean(self, values: Map<Text, F64>) -> F64 {
  (unit, total) = @total_of(values.keys())
  values.keys().sum(name => (@members[name].log - unit).exp() * values[name]) / total
}

// A newcomer starts with the members' mean weight, shrunk if it lost more than they did on average.
fn Plain.admit(edit self, name: Text, lost: F64, members_losses: Map<Text, F64>) {
  names = members_losses.keys()
  (unit, total) = @total_of(names)
  par = @weighted_mean(members_losses)
  rate = max(@tuner.rate(names.size + 1), 1.0 / par)
  log = @mean_log(names) - penalty(max(lost - par, 0.0), rate, debt: -unit - total.ln())
  @members[name] = PlainMember { log }
}

// A member of the round that's being scored, with its share before and after sharing back, and how
// much more it lost than the best did. The debt is minus the logarithm of the round's total weight.
data Entry { share: F64, shared: F64, excess: F64, debt: F64 }

fn Plain.learn(edit self, real_losses: Map<Text, F64>) {
  names = real_losses.keys()
  (unit, total) = @total_of(names)

  // 1. Luck is discounted.
  losses = @doubt(real_losses)
  best = losses.values().min() else never

  // 2. One part in `horizon` of the weight is shared out evenly.
  entries = names.map(name => {
    share = (@members[name].log - unit).exp() / total
    shared = share + (1.0 / F64(names.size) - share) / @tuner.horizon
    Entry { share, shared, excess: losses[name] - best, debt: -unit - total.ln() }
  })

  // 3. The rate is tuned.
  @tuner.tune(entries, best)

  // 4. Each weight is shrunk by its loss.
  shrunk = entries.map(entry => entry.shrunk_log(@tuner.rate(names.size)))

  // 5. The losers are shrunk further, if the winner's own rate calls for it.
  winners_rate = (F64(names.size) * @tuner.horizon).ln() / @hurdle(losses)
  logs = logs_after_win(entries, shrunk, winners_rate, @loss)

  // The members keep the total that they had, and remember how the round went.
  kept = logs.sum(log => log.exp())
  for at, name in names {
    edit member = @members[name]
    member.log = logs[at] + unit + (total / kept).ln()
    member.setbacks.push(entries[at].excess)
    member.bests.push(best)
  }
}

// Step 1. Returns the losses that the members learn from, and adds the real ones to their records.
fn Plain.doubt(edit self, losses: Map<Text, F64>) -> Map<Text, F64> {
  var usual = Map<Text, F64>()
  for name, lost in losses {
    edit member = @members[name]
    alone = usual_of(member.lone_losses)
    if member.record.is_empty() { member.record = [alone, alone, 0.0, 0.0, 0.0, 0.0] }
    usual[name] = usual_of(member.record)
    member.record.push(lost)
  }

  far = cost(@loss, 3.0)
  var taken = Map<Text, F64>(), sound = List<Text>(), has_luck = false
  for name, own in losses {
    expected = min(usual[name], @members[name].good_losses.sorted().get(4) else usual[name])
    is_behind = losses.any((rival, _) => @members[rival].log > @members[name].log)
    is_far_worse = losses.any((rival, lost) => expected > far * max(lost, usual[rival]))
    taken[name] = max(own, if is_behind and is_far_worse { expected / far } else { 0.0 })
    if losses.any((rival, lost) => own > far * max(lost, usual[rival])) {
      @members[name].good_losses = []
    } else {
      sound.push(name)
      if is_far_worse { has_luck = true }
    }
  }

  for name in sound {
    if has_luck { @members[name].good_losses.push(losses[name]) }
  }

  taken
}

// The second largest of the last six.
fn usual_of(losses: [F64]) -> F64 { (List.filled(6, 0.0) + losses).last_items(6).sorted()[4] }

// Step 3. README.md leaves its details to tuning.stet.
data PlainTuner {
  horizon: F64,
  gaps: F64 = 0.0,
  last_gap: F64 = 0.0,
  peak: F64 = 0.0,
  settled: F64 = 0.0,
  quiet_rounds: Int = 0,
}

fn PlainTuner.rate(self, count: Int) -> F64 { (F64(count) * @horizon).ln() / @gaps }

fn PlainTuner.tune(edit self, entries: [Entry], best: F64) {
  rate = @rate(entries.size)
  reach = if @gaps == 0.0 { @last_gap } else { 1.25 * @gaps }

  // The memory fades, and there's a limit on what one freak round counts for.
  capped = entries.map(entry => Entry { ..entry, excess: min(entry.excess, max(@gaps, @last_gap)) })
  @gaps += gap_of(capped, rate) - @gaps / @horizon
  if gap_of(entries, rate) > 0.0 { @last_gap = gap_of(entries, rate) }
  if @last_gap == 0.0 {
    @last_gap = entries.sum(entry => entry.excess) / F64(entries.size)
  }

  // The rate stays low enough that noise seldom overturns a leader.
  for entry in entries {
    @gaps = max(@gaps, min(5.0 * min(best, entry.excess), reach))
  }

  // The peak follows what has lately been at stake, even if some predictors are broken.
  mean_loss = capped.sum(entry => entry.share * (best + entry.excess))
  @peak /= 2.0
  for entry in capped { @peak = max(@peak, min(entry.excess, 3.0 * mean_loss)) }

  // Gaps from far larger losses are dropped, except that settled ones outlast 30 quiet rounds.
  @quiet_rounds = if @horizon * @peak < @settled { @quiet_rounds + 1 } else { 0 }
  @gaps = min(@gaps, if 1 <= @quiet_rounds <= 30 { @settled } else { @horizon * @peak })
  if @settled == 0.0 { @settled = @gaps }
  @settled = @gaps.clamp(@settled - @settled / @horizon, 1.05 * @settled)
}

// How far the weighted mean loss is above the mix loss, as in AdaHedge.
fn gap_of(entries: [Entry], rate: F64) -> F64 {
  mix = -entries.sum(entry => entry.shrunk_log(rate).exp()).ln() / rate
  max(entries.sum(entry => entry.share * entry.excess) - mix, 0.0)
}

// Step 4.
fn Entry.shrunk_log(self, rate: F64) -> F64 { @shared.ln() - penalty(@excess, rate, @debt) }

// From 1000 on, a penalty goes by the logarithm of the excess over 2^-1074, less the debt.
fn penalty(excess: F64, rate: F64, debt: F64) -> F64 {
  if excess == 0.0 { return 0.0 }
  if rate * excess < 1000.0 { return rate * excess }
  unpaid = excess.ln() + 1074.0 * 2.0.ln() - max(debt, 0.0) / 1000.0
  least = (1.0 + excess.ln() / (100.0 + excess.ln().abs())) / 2.0
  owed = if unpaid > 700.0 { unpaid } else { (unpaid.exp() + least.exp()).ln() }
  1000.0 + 1000.0 * owed
}

// Step 5. A win is measured against the winner's own loss and its worst recent defeat. That counts
// for less if this round's members have had easier rounds than the winner.
fn Plain.hurdle(self, losses: Map<Text, F64>) -> F64 {
  ranked = losses.keys().sorted_by(name => losses[name])
  (best, second) = (losses[ranked[0]], losses[ranked[1]])
  hardness = ranked.map(name => recent_max(@members[name].bests))
  easiest = hardness.min() else never
  setback = recent_max(@members[ranked[0]].setbacks) * min(max(easiest, second) / hardness[0], 1.0)
  max(@tuner.horizon * setback, 5.0 * best)
}

// A maximum stands until it's matched or 30 more values have come, and then their largest is next.
fn recent_max(past: [F64]) -> F64 {
  var largest = 4e200, start = 0
  for at, value in past {
    if value < largest and at - start < 29 { continue }
    largest = past[start..=at].max() else never
    start = at + 1
  }

  largest
}

// Every loser drops at least as far as the runner-up has to.
fn logs_after_win(entries: [Entry], shrunk: [F64], winners_rate: F64, loss: Loss) -> List<F64> {
  beaten = entries.map(entry => entry.beaten_log(winners_rate, loss))
  second = List.filled_by(entries.size, at => at).sorted_by(at => entries[at].excess)[1]
  drop = max(shrunk[second] - beaten[second], 0.0)
  List.filled_by(entries.size, at => {
    min(shrunk[at] - if entries[at].excess > 0.0 { drop } else { 0.0 }, beaten[at])
  })
}

fn Entry.beaten_log(self, rate: F64, loss: Loss) -> F64 {
  divisor = if loss == :squared {
    (1.0 + 2.0 * rate * @excess).sqrt()
  } else {
    1.0 + rate * @excess
  }

  (@shared / divisor).ln()
}

test "the blends agree with plain arithmetic" {
  loss = each(Loss.all)
  horizon = each(1, 10, 100, 5000)
  truth_spread = each(0.0, 10.0)
  has_retirements = each(false, true)
  var rng = random.new(each(1, 2, 3))
  var panel = Panel.new(loss, horizon)
  var plain = Plain { loss, tuner: PlainTuner { horizon: F64(horizon) } }
  for round in 0..300 {
    truth = truth_spread * rng.normal()
    is_quiet = 130 <= round < 150 or 210 <= round < 270
    var offers = List<(Text, F64)>()
    for member in 0..3 + round / 100 {
      spread = F64(1 + (member + round / 60) % 3) * if is_quiet { 0.01 } else { 1.0 }
      if rng.chance(0.8) { offers.push(("m{member}", truth + spread * rng.normal())) }
    }

    if offers.is_empty() { continue }
    expect play(edit panel, offers, truth).is_near(plain.play(offers, truth), 1e-6)
    if has_retirements and round % 25 == 24 {
      (name, _) = offers[rng.below(offers.size)]
      panel.retire(name)
      plain.members.swap_remove(name)
    }
  }
}
