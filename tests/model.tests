// Compares a Panel with plain versions of its bookkeeping and of its arithmetic.
import random
import ../helpers { Name, play, restored, share_of, weight }
import ../panel { Horizon, Loss, Member, Panel, Tally }

// With few values, steps often tie. The last two values are refused.
type Pick = Int where 0 <= it <= 11
const values = [0.0, 1.0, 2.0, 0.1, -7.5, 1e9, 1e100, -1e100, 1e-160, 5e-324, 2e100, F64.nan()]

type Step = open(List<(Name, Pick)>) | score(Pick, Pick) | discard(Pick) | retire(Name)
data Opened { predictions: Map<Text, F64>, blend: F64, is_open: Bool = true, truth: F64? = none }

fn is_refused(value: F64) -> Bool { value.is_nan() or value.abs() > 1e100 }

fn cost(loss: Loss, miss: F64) -> F64 {
  if loss == :squared { miss * miss } else { miss.abs() }
}

// Adds up a member's history afresh, in the order that it was scored.
fn tally_of(name: Str, scored: [Opened], loss: Loss) -> Tally {
  var tally = Tally { rounds: 0, loss: 0.0, blend_loss: 0.0 }
  for round in scored {
    value = round.predictions.get(name) else continue
    truth = round.truth else never
    tally.rounds += 1
    tally.loss += cost(loss, value - truth)
    tally.blend_loss += cost(loss, round.blend - truth)
  }

  tally
}

test "any calls agree with a plain history" (loss: Loss, horizon: Horizon, steps: List<Step>) {
  var panel = Panel.new(loss, horizon), history = List<Opened>(), scored = List<Opened>()
  for step in steps {
    before = panel
    match step {
      :open(picks) => {
        predictions = Map<Text, F64>.of(picks, ((name, pick)) => (name.name, values[pick]))
        if predictions.any((_, value) => is_refused(value)) {
          expect panel.open(predictions) fails :bad_prediction(_)
          expect panel == before
        } else if panel.open(predictions) is some(forecast) {
          expect predictions.any((_, value) => value <= forecast.blend)
          expect predictions.any((_, value) => value >= forecast.blend)
          history.push(Opened { predictions, blend: forecast.blend })
          expect forecast.round == history.size
        } else {
          expect predictions.is_empty() and panel == before
        }
      }
      :score(pick, truth) => {
        round = pick % (history.size + 2)
        if history.get(round - 1)?.is_open == true and not is_refused(values[truth]) {
          panel.score(round, values[truth])
          history[round - 1].is_open = false
          scored.push(Opened { ..history[round - 1], truth: values[truth] })
          expect_abstainers_uncharged(before, panel, history[round - 1].predictions)
        } else {
          expect panel.score(round, values[truth]) fails _
          expect panel == before
        }
      }
      :discard(pick) => {
        round = pick % (history.size + 2)
        if history.get(round - 1)?.is_open == true {
          panel.discard(round)
          history[round - 1].is_open = false
          expect panel.report() == before.report()
        } else {
          expect panel.discard(round) fails _
          expect panel == before
        }
      }
      :retire(who) => if scored.any(round => round.predictions.has(who.name)) {
        panel.retire(who.name)
        strike_out(edit history, who.name)
        strike_out(edit scored, who.name)
        expect_others_alike(before, panel)
      } else {
        expect panel.retire(who.name) fails :not_a_member(_)
        expect panel == before
      }
    }

    expect restored(panel) == panel
    report = panel.report()
    expect report.rounds_scored == scored.size
    expect panel.open_rounds().size == history.count(round => round.is_open)
    expect scored.all(round => round.predictions.is_empty())
      or report.members.sum(member => member.weight).is_near(1.0, 1e-12)
    for member in report.members { expect member.tally == tally_of(member.name, scored, loss) }
    expect_weights_are_shares(panel, report.members)

    var first_scored = Set<Text>()
    for round in scored { first_scored.extend(round.predictions.keys()) }
    expect report.members.map(member => member.name) == first_scored.keys()
    for name in Name.all {
      expect panel.tally(name.name) == tally_of(name.name, scored, loss)
    }
  }
}

fn strike_out(edit rounds: List<Opened>, name: Str) {
  for edit round in rounds { round.predictions.retain((other, _) => other != name) }
}

// After a retirement, a member's weight is the share that it had of a round of those who remain.
fn expect_others_alike(before: Panel, after: Panel) {
  expect after.report().blend_loss == before.report().blend_loss
  expect_weights_are_shares(before, after.report().members)
}

// Each newcomer adds to the whole, so every abstainer's part of it shrinks by one factor. Beside no
// member, a newcomer adds the members' mean weight.
fn expect_abstainers_uncharged(before: Panel, after: Panel, predictions: Map<Text, F64>) {
  members = before.report().members
  if predictions.is_empty() {
    expect after.report().members == members
    return
  }

  factor = if members.any(member => predictions.has(member.name)) {
    members.sum(member => weight(after, member.name))
  } else {
    F64(members.size) / F64(members.size + predictions.size)
  }

  for member in members {
    if predictions.has(member.name) { continue }
    expected = member.weight * factor
    expect weight(after, member.name).is_near(expected, 1e-9 * expected + 1e-300)
  }
}

// A member's weight in the report is its share of a round in which everyone predicts.
fn expect_weights_are_shares(panel: Panel, members: [Member]) {
  names = members.map(member => member.name)
  for member in members { expect share_of(panel, member.name, names) == member.weight }
}

// The method as README.md gives it, in one piece. Plain weights would underflow between rounds, so
// it keeps their logarithms.
data Plain {
  horizon: F64,
  logs: Map<Text, F64> = Map(),
  gaps: F64 = 0.0,
  last_gap: F64 = 0.0,
  peak: F64 = 0.0,
  settled: F64 = 0.0,
  quiet: Int = 0,
  lone: Map<Text, List<F64>> = Map(),     // The losses from rounds with no rival.
  records: Map<Text, List<F64>> = Map(),  // Those from rounds with a rival.
  flukes: Map<Text, List<F64>> = Map(),
  setbacks: Map<Text, List<F64>> = Map(),
  bests: Map<Text, List<F64>> = Map(),
}

// A peak stands until it's matched or 30 more values have come, and then their largest is next.
fn peak_of(past: [F64]) -> F64 {
  var peak = 4e200, start = 0
  for at, value in past {
    if value < peak and at - start < 29 { continue }
    peak = past[start..=at].max() else never
    start = at + 1
  }

  peak
}

// Returns the total gap that a round's win is measured against, and then remembers the round.
fn Plain.winners_gap(edit self, losses: Map<Text, F64>) -> F64 {
  ranked = losses.keys().sorted_by(name => losses[name])
  (best, second) = (losses[ranked[0]], losses[ranked[1]])
  hardness = ranked.map(name => peak_of(@bests.get(name) else []))
  easiest = hardness.min() else never
  setback = peak_of(@setbacks.get(ranked[0]) else []) * min(max(easiest, second) / hardness[0], 1.0)
  for name, lost in losses {
    @setbacks.get_or_insert(name, []).push(lost - best)
    @bests.get_or_insert(name, []).push(best)
  }

  max(@horizon * setback, 5.0 * best)
}

fn Plain.play(edit self, offers: [(Text, F64)], truth: F64, loss: Loss) -> F64 {
  if offers.all(((name, _)) => not @logs.has(name)) {
    start = @mean_log()
    for (name, _) in offers { @logs[name] = start }
  }

  members = offers.filter(((name, _)) => @logs.has(name))
  blend = @play_members(members, truth, loss)
  (unit, total) = @total_of(members)
  par = members.sum(((name, value)) => (@logs[name] - unit).exp() * cost(loss, value - truth))
    / total
  count = F64(members.size)
  rate = max(((count + 1.0) * @horizon).ln() / @gaps, 1.0 / par)
  for (name, value) in offers {
    excess = max(cost(loss, value - truth) - par, 0.0)
    newcomer = Entry { share: 0.0, shared: total / count, excess, depth: -unit - total.ln() }
    _ = @logs.get_or_insert(name, unit + newcomer.shrunk_log(rate))
  }

  blend
}

fn Plain.mean_log(self) -> F64 {
  if @logs.is_empty() { return 0.0 }
  (unit, total) = @total_of(@logs.map((name, _) => (copy name, 0.0)))
  unit + (total / F64(@logs.size)).ln()
}

fn Plain.retire(edit self, name: Str) {
  @logs.swap_remove(name)
  @lone.swap_remove(name)
  @flukes.swap_remove(name)
  @setbacks.swap_remove(name)
  @bests.swap_remove(name)
  @records.swap_remove(name)
}

// Returns the logarithm of these members' largest weight, and their total in units of that weight.
fn Plain.total_of(self, offers: [(Text, F64)]) -> (F64, F64) {
  unit = offers.map(((name, _)) => @logs[name]).max() else never
  (unit, offers.sum(((name, _)) => (@logs[name] - unit).exp()))
}

// Returns the losses that these members learn from, and adds their real ones to their records.
fn Plain.doubt(edit self, offers: [(Text, F64)], truth: F64, loss: Loss) -> Map<Text, F64> {
  var losses = Map<Text, F64>(), usual = Map<Text, F64>()
  for (name, value) in offers {
    alone = (List.filled(6, 0.0) + (@lone.get(name) else [])).last_items(6).sorted()[4]
    edit record = @records.get_or_insert(name, [alone, alone, 0.0, 0.0, 0.0, 0.0])
    usual[name] = record.last_items(6).sorted()[4]
    losses[name] = cost(loss, value - truth)
    record.push(losses[name])
  }

  far = cost(loss, 3.0)
  var taken = Map<Text, F64>(), sound = List<Text>(), has_luck = false
  for name, own in losses {
    expected = min(usual[name], (@flukes.get(name) else []).sorted().get(4) else usual[name])
    is_behind = losses.any((rival, _) => @logs[rival] > @logs[name])
    is_far_worse = losses.any((rival, lost) => expected > far * max(lost, usual[rival]))
    taken[name] = max(own, if is_behind and is_far_worse { expected / far } else { 0.0 })
    if losses.any((rival, lost) => own > far * max(lost, usual[rival])) {
      @flukes.swap_remove(name)
    } else {
      sound.push(name)
      if is_far_worse { has_luck = true }
    }
  }

  for name in sound {
    if has_luck { @flukes.get_or_insert(name, []).push(losses[name]) }
  }

  taken
}

fn Plain.play_members(edit self, offers: [(Text, F64)], truth: F64, loss: Loss) -> F64 {
  (unit, total) = @total_of(offers)
  count = F64(offers.size)
  blend = offers.sum(((name, value)) => (@logs[name] - unit).exp() * value) / total
  if offers is [(name, value)] {
    @lone.get_or_insert(name, []).push(cost(loss, value - truth))
    return blend
  }

  losses = @doubt(offers, truth, loss)
  best = losses.values().min() else never
  entries = offers.map(((name, _)) => {
    share = (@logs[name] - unit).exp() / total
    shared = share + (1.0 / count - share) / @horizon
    Entry { share, shared, excess: losses[name] - best, depth: -unit - total.ln() }
  })

  var rate = (count * @horizon).ln() / @gaps
  capped = entries.map(entry => Entry { ..entry, excess: min(entry.excess, max(@gaps, @last_gap)) })
  reach = if @gaps == 0.0 { @last_gap } else { 1.25 * @gaps }
  @gaps += gap_of(capped, rate) - @gaps / @horizon
  for entry in entries {
    @gaps = max(@gaps, min(5.0 * min(best, entry.excess), reach))
  }

  if gap_of(entries, rate) > 0.0 { @last_gap = gap_of(entries, rate) }
  if @last_gap == 0.0 { @last_gap = entries.sum(entry => entry.excess) / count }
  mean_loss = capped.sum(entry => entry.share * (best + entry.excess))
  @peak /= 2.0
  for entry in capped { @peak = max(@peak, min(entry.excess, 3.0 * mean_loss)) }
  @quiet = if @horizon * @peak < @settled { @quiet + 1 } else { 0 }
  @gaps = min(@gaps, if 1 <= @quiet <= 30 { @settled } else { @horizon * @peak })
  if @settled == 0.0 { @settled = @gaps }
  @settled = @gaps.clamp(@settled - @settled / @horizon, 1.05 * @settled)

  rate = (count * @horizon).ln() / @gaps
  logs = logs_after_win(entries, rate, (count * @horizon).ln() / @winners_gap(losses), loss)
  kept = logs.sum(log => log.exp())
  for at, (name, _) in offers { @logs[name] = logs[at] + unit + (total / kept).ln() }
  blend
}

fn logs_after_win(entries: [Entry], rate: F64, winners_rate: F64, loss: Loss) -> List<F64> {
  second = entries.sorted_by(entry => entry.excess)[1]
  lift = max(second.shrunk_log(rate) - second.beaten_log(winners_rate, loss), 0.0)
  entries.map(entry => {
    lowered = entry.shrunk_log(rate) - if entry.excess > 0.0 { lift } else { 0.0 }
    min(lowered, entry.beaten_log(winners_rate, loss))
  })
}

// The depth is minus the logarithm of its round's total weight.
data Entry { share: F64, shared: F64, excess: F64, depth: F64 }

fn gap_of(entries: [Entry], rate: F64) -> F64 {
  mix = -entries.sum(entry => entry.shrunk_log(rate).exp()).ln() / rate
  max(entries.sum(entry => entry.share * entry.excess) - mix, 0.0)
}

fn Entry.beaten_log(self, rate: F64, loss: Loss) -> F64 {
  divisor = if loss == :squared {
    (1.0 + 2.0 * rate * @excess).sqrt()
  } else {
    1.0 + rate * @excess
  }

  (@shared / divisor).ln()
}

fn Entry.shrunk_log(self, rate: F64) -> F64 {
  if @excess == 0.0 { return @shared.ln() }
  if rate * @excess < 1000.0 { return @shared.ln() - rate * @excess }
  unpaid = @excess.ln() + 1074.0 * 2.0.ln() - max(@depth, 0.0) / 1000.0
  least = (1.0 + @excess.ln() / (100.0 + @excess.ln().abs())) / 2.0
  owed = if unpaid > 700.0 { unpaid } else { (unpaid.exp() + least.exp()).ln() }
  @shared.ln() - 1000.0 - 1000.0 * owed
}

test "the blends agree with plain arithmetic" {
  loss = each(Loss.all)
  horizon = each(1, 10, 100, 5000)
  truth_spread = each(0.0, 10.0)
  has_retirements = each(false, true)
  var rng = random.new(each(1, 2, 3))
  var panel = Panel.new(loss, horizon), plain = Plain { horizon: F64(horizon) }
  for round in 0..300 {
    truth = truth_spread * rng.normal()
    is_quiet = 130 <= round < 150 or 210 <= round < 270
    var offers = List<(Text, F64)>()
    for member in 0..3 + round / 100 {
      spread = F64(1 + (member + round / 60) % 3) * if is_quiet { 0.01 } else { 1.0 }
      if rng.chance(0.8) { offers.push(("m{member}", truth + spread * rng.normal())) }
    }

    if offers.is_empty() { continue }
    expect play(edit panel, offers, truth).is_near(plain.play(offers, truth, loss), 1e-6)
    if has_retirements and round % 25 == 24 {
      (name, _) = offers[rng.below(offers.size)]
      panel.retire(name)
      plain.retire(name)
    }
  }
}
