// Compares a Panel's blends with a plain version of README.md's "How it learns".
import random
import ../helpers { cost, play }
import ../panel { Loss, Panel }

// The method as README.md gives it, in one piece. Plain weights would underflow between rounds, so
// it keeps their logarithms.
data Plain {
  horizon: F64,
  logs: Map<Text, F64> = Map(),
  gaps: F64 = 0.0,
  last_gap: F64 = 0.0,
  peak: F64 = 0.0,
  settled: F64 = 0.0,
  quiet: Int = 0,
  lone: Map<Text, List<F64>> = Map(),     // The losses from rounds with no rival.
  records: Map<Text, List<F64>> = Map(),  // Those from rounds with a rival.
  flukes: Map<Text, List<F64>> = Map(),
  setbacks: Map<Text, List<F64>> = Map(),
  bests: Map<Text, List<F64>> = Map(),
}

// A peak stands until it's matched or 30 more values have come, and then their largest is next.
fn peak_of(past: [F64]) -> F64 {
  var peak = 4e200, start = 0
  for at, value in past {
    if value < peak and at - start < 29 { continue }
    peak = past[start..=at].max() else never
    start = at + 1
  }

  peak
}

// Returns the total gap that a round's win is measured against, and then remembers the round.
fn Plain.winners_gap(edit self, losses: Map<Text, F64>) -> F64 {
  ranked = losses.keys().sorted_by(name => losses[name])
  (best, second) = (losses[ranked[0]], losses[ranked[1]])
  hardness = ranked.map(name => peak_of(@bests.get(name) else []))
  easiest = hardness.min() else never
  setback = peak_of(@setbacks.get(ranked[0]) else []) * min(max(easiest, second) / hardness[0], 1.0)
  for name, lost in losses {
    @setbacks.get_or_insert(name, []).push(lost - best)
    @bests.get_or_insert(name, []).push(best)
  }

  max(@horizon * setback, 5.0 * best)
}

fn Plain.play(edit self, offers: [(Text, F64)], truth: F64, loss: Loss) -> F64 {
  if offers.all(((name, _)) => not @logs.has(name)) {
    start = @mean_log()
    for (name, _) in offers { @logs[name] = start }
  }

  members = offers.filter(((name, _)) => @logs.has(name))
  blend = @play_members(members, truth, loss)
  (unit, total) = @total_of(members)
  par = members.sum(((name, value)) => (@logs[name] - unit).exp() * cost(loss, value - truth))
    / total
  count = F64(members.size)
  rate = max(((count + 1.0) * @horizon).ln() / @gaps, 1.0 / par)
  for (name, value) in offers {
    excess = max(cost(loss, value - truth) - par, 0.0)
    newcomer = Entry { share: 0.0, shared: total / count, excess, depth: -unit - total.ln() }
    _ = @logs.get_or_insert(name, unit + newcomer.shrunk_log(rate))
  }

  blend
}

fn Plain.mean_log(self) -> F64 {
  if @logs.is_empty() { return 0.0 }
  (unit, total) = @total_of(@logs.map((name, _) => (copy name, 0.0)))
  unit + (total / F64(@logs.size)).ln()
}

fn Plain.retire(edit self, name: Str) {
  @logs.swap_remove(name)
  @lone.swap_remove(name)
  @flukes.swap_remove(name)
  @setbacks.swap_remove(name)
  @bests.swap_remove(name)
  @records.swap_remove(name)
}

// Returns the logarithm of these members' largest weight, and their total in units of that weight.
fn Plain.total_of(self, offers: [(Text, F64)]) -> (F64, F64) {
  unit = offers.map(((name, _)) => @logs[name]).max() else never
  (unit, offers.sum(((name, _)) => (@logs[name] - unit).exp()))
}

// Returns the losses that these members learn from, and adds their real ones to their records.
fn Plain.doubt(edit self, offers: [(Text, F64)], truth: F64, loss: Loss) -> Map<Text, F64> {
  var losses = Map<Text, F64>(), usual = Map<Text, F64>()
  for (name, value) in offers {
    alone = (List.filled(6, 0.0) + (@lone.get(name) else [])).last_items(6).sorted()[4]
    edit record = @records.get_or_insert(name, [alone, alone, 0.0, 0.0, 0.0, 0.0])
    usual[name] = record.last_items(6).sorted()[4]
    losses[name] = cost(loss, value - truth)
    record.push(losses[name])
  }

  far = cost(loss, 3.0)
  var taken = Map<Text, F64>(), sound = List<Text>(), has_luck = false
  for name, own in losses {
    expected = min(usual[name], (@flukes.get(name) else []).sorted().get(4) else usual[name])
    is_behind = losses.any((rival, _) => @logs[rival] > @logs[name])
    is_far_worse = losses.any((rival, lost) => expected > far * max(lost, usual[rival]))
    taken[name] = max(own, if is_behind and is_far_worse { expected / far } else { 0.0 })
    if losses.any((rival, lost) => own > far * max(lost, usual[rival])) {
      @flukes.swap_remove(name)
    } else {
      sound.push(name)
      if is_far_worse { has_luck = true }
    }
  }

  for name in sound {
    if has_luck { @flukes.get_or_insert(name, []).push(losses[name]) }
  }

  taken
}

fn Plain.play_members(edit self, offers: [(Text, F64)], truth: F64, loss: Loss) -> F64 {
  (unit, total) = @total_of(offers)
  count = F64(offers.size)
  blend = offers.sum(((name, value)) => (@logs[name] - unit).exp() * value) / total
  if offers is [(name, value)] {
    @lone.get_or_insert(name, []).push(cost(loss, value - truth))
    return blend
  }

  losses = @doubt(offers, truth, loss)
  best = losses.values().min() else never
  entries = offers.map(((name, _)) => {
    share = (@logs[name] - unit).exp() / total
    shared = share + (1.0 / count - share) / @horizon
    Entry { share, shared, excess: losses[name] - best, depth: -unit - total.ln() }
  })

  var rate = (count * @horizon).ln() / @gaps
  capped = entries.map(entry => Entry { ..entry, excess: min(entry.excess, max(@gaps, @last_gap)) })
  reach = if @gaps == 0.0 { @last_gap } else { 1.25 * @gaps }
  @gaps += gap_of(capped, rate) - @gaps / @horizon
  for entry in entries {
    @gaps = max(@gaps, min(5.0 * min(best, entry.excess), reach))
  }

  if gap_of(entries, rate) > 0.0 { @last_gap = gap_of(entries, rate) }
  if @last_gap == 0.0 { @last_gap = entries.sum(entry => entry.excess) / count }
  mean_loss = capped.sum(entry => entry.share * (best + entry.excess))
  @peak /= 2.0
  for entry in capped { @peak = max(@peak, min(entry.excess, 3.0 * mean_loss)) }
  @quiet = if @horizon * @peak < @settled { @quiet + 1 } else { 0 }
  @gaps = min(@gaps, if 1 <= @quiet <= 30 { @settled } else { @horizon * @peak })
  if @settled == 0.0 { @settled = @gaps }
  @settled = @gaps.clamp(@settled - @settled / @horizon, 1.05 * @settled)

  rate = (count * @horizon).ln() / @gaps
  logs = logs_after_win(entries, rate, (count * @horizon).ln() / @winners_gap(losses), loss)
  kept = logs.sum(log => log.exp())
  for at, (name, _) in offers { @logs[name] = logs[at] + unit + (total / kept).ln() }
  blend
}

fn logs_after_win(entries: [Entry], rate: F64, winners_rate: F64, loss: Loss) -> List<F64> {
  second = entries.sorted_by(entry => entry.excess)[1]
  lift = max(second.shrunk_log(rate) - second.beaten_log(winners_rate, loss), 0.0)
  entries.map(entry => {
    lowered = entry.shrunk_log(rate) - if entry.excess > 0.0 { lift } else { 0.0 }
    min(lowered, entry.beaten_log(winners_rate, loss))
  })
}

// The depth is minus the logarithm of its round's total weight.
data Entry { share: F64, shared: F64, excess: F64, depth: F64 }

fn gap_of(entries: [Entry], rate: F64) -> F64 {
  mix = -entries.sum(entry => entry.shrunk_log(rate).exp()).ln() / rate
  max(entries.sum(entry => entry.share * entry.excess) - mix, 0.0)
}

fn Entry.beaten_log(self, rate: F64, loss: Loss) -> F64 {
  divisor = if loss == :squared {
    (1.0 + 2.0 * rate * @excess).sqrt()
  } else {
    1.0 + rate * @excess
  }

  (@shared / divisor).ln()
}

fn Entry.shrunk_log(self, rate: F64) -> F64 {
  if @excess == 0.0 { return @shared.ln() }
  if rate * @excess < 1000.0 { return @shared.ln() - rate * @excess }
  unpaid = @excess.ln() + 1074.0 * 2.0.ln() - max(@depth, 0.0) / 1000.0
  least = (1.0 + @excess.ln() / (100.0 + @excess.ln().abs())) / 2.0
  owed = if unpaid > 700.0 { unpaid } else { (unpaid.exp() + least.exp()).ln() }
  @shared.ln() - 1000.0 - 1000.0 * owed
}

test "the blends agree with plain arithmetic" {
  loss = each(Loss.all)
  horizon = each(1, 10, 100, 5000)
  truth_spread = each(0.0, 10.0)
  has_retirements = each(false, true)
  var rng = random.new(each(1, 2, 3))
  var panel = Panel.new(loss, horizon), plain = Plain { horizon: F64(horizon) }
  for round in 0..300 {
    truth = truth_spread * rng.normal()
    is_quiet = 130 <= round < 150 or 210 <= round < 270
    var offers = List<(Text, F64)>()
    for member in 0..3 + round / 100 {
      spread = F64(1 + (member + round / 60) % 3) * if is_quiet { 0.01 } else { 1.0 }
      if rng.chance(0.8) { offers.push(("m{member}", truth + spread * rng.normal())) }
    }

    if offers.is_empty() { continue }
    expect play(edit panel, offers, truth).is_near(plain.play(offers, truth, loss), 1e-6)
    if has_retirements and round % 25 == 24 {
      (name, _) = offers[rng.below(offers.size)]
      panel.retire(name)
      plain.retire(name)
    }
  }
}
