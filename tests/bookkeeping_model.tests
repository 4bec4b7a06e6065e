// Compares a Panel's rounds, refusals and report with a plain history of its calls.
import ../helpers { Name, cost, restored, share_of, weight }
import ../panel { Horizon, Loss, Member, Panel, Tally }

// With few values, steps often tie. The last two values are refused.
type Pick = Int where 0 <= it <= 11
const values = [0.0, 1.0, 2.0, 0.1, -7.5, 1e9, 1e100, -1e100, 1e-160, 5e-324, 2e100, F64.nan()]

type Step = open(List<(Name, Pick)>) | score(Pick, Pick) | discard(Pick) | retire(Name)
data Opened { predictions: Map<Text, F64>, blend: F64, is_open: Bool = true, truth: F64? = none }

fn is_refused(value: F64) -> Bool { value.is_nan() or value.abs() > 1e100 }

// Adds up a member's history afresh, in the order that it was scored.
fn tally_of(name: Str, scored: [Opened], loss: Loss) -> Tally {
  var tally = Tally { rounds: 0, loss: 0.0, blend_loss: 0.0 }
  for round in scored {
    value = round.predictions.get(name) else continue
    truth = round.truth else never
    tally.rounds += 1
    tally.loss += cost(loss, value - truth)
    tally.blend_loss += cost(loss, round.blend - truth)
  }

  tally
}

test "any calls agree with a plain history" (loss: Loss, horizon: Horizon, steps: List<Step>) {
  var panel = Panel.new(loss, horizon), history = List<Opened>(), scored = List<Opened>()
  for step in steps {
    before = panel
    match step {
      :open(picks) => {
        predictions = Map<Text, F64>.of(picks, ((name, pick)) => (name.name, values[pick]))
        if predictions.any((_, value) => is_refused(value)) {
          expect panel.open(predictions) fails :bad_prediction(_)
          expect panel == before
        } else if panel.open(predictions) is some(forecast) {
          expect predictions.any((_, value) => value <= forecast.blend)
          expect predictions.any((_, value) => value >= forecast.blend)
          history.push(Opened { predictions, blend: forecast.blend })
          expect forecast.round == history.size
        } else {
          expect predictions.is_empty() and panel == before
        }
      }
      :score(pick, truth) => {
        round = pick % (history.size + 2)
        if history.get(round - 1)?.is_open == true and not is_refused(values[truth]) {
          panel.score(round, values[truth])
          history[round - 1].is_open = false
          scored.push(Opened { ..history[round - 1], truth: values[truth] })
          expect_abstainers_uncharged(before, panel, history[round - 1].predictions)
        } else {
          expect panel.score(round, values[truth]) fails _
          expect panel == before
        }
      }
      :discard(pick) => {
        round = pick % (history.size + 2)
        if history.get(round - 1)?.is_open == true {
          panel.discard(round)
          history[round - 1].is_open = false
          expect panel.report() == before.report()
        } else {
          expect panel.discard(round) fails _
          expect panel == before
        }
      }
      :retire(who) => if scored.any(round => round.predictions.has(who.name)) {
        panel.retire(who.name)
        strike_out(edit history, who.name)
        strike_out(edit scored, who.name)
        expect_others_alike(before, panel)
      } else {
        expect panel.retire(who.name) fails :not_a_member(_)
        expect panel == before
      }
    }

    expect restored(panel) == panel
    report = panel.report()
    expect report.rounds_scored == scored.size
    expect panel.open_rounds().size == history.count(round => round.is_open)
    expect scored.all(round => round.predictions.is_empty())
      or report.members.sum(member => member.weight).is_near(1.0, 1e-12)
    for member in report.members { expect member.tally == tally_of(member.name, scored, loss) }
    expect_weights_are_shares(panel, report.members)

    var first_scored = Set<Text>()
    for round in scored { first_scored.extend(round.predictions.keys()) }
    expect report.members.map(member => member.name) == first_scored.keys()
    for name in Name.all {
      expect panel.tally(name.name) == tally_of(name.name, scored, loss)
    }
  }
}

fn strike_out(edit rounds: List<Opened>, name: Str) {
  for edit round in rounds { round.predictions.retain((other, _) => other != name) }
}

// After a retirement, a member's weight is the share that it had of a round of those who remain.
fn expect_others_alike(before: Panel, after: Panel) {
  expect after.report().blend_loss == before.report().blend_loss
  expect_weights_are_shares(before, after.report().members)
}

// Each newcomer adds to the whole, so every abstainer's part of it shrinks by one factor. Beside no
// member, a newcomer adds the members' mean weight.
fn expect_abstainers_uncharged(before: Panel, after: Panel, predictions: Map<Text, F64>) {
  members = before.report().members
  if predictions.is_empty() {
    expect after.report().members == members
    return
  }

  factor = if members.any(member => predictions.has(member.name)) {
    members.sum(member => weight(after, member.name))
  } else {
    F64(members.size) / F64(members.size + predictions.size)
  }

  for member in members {
    if predictions.has(member.name) { continue }
    expected = member.weight * factor
    expect weight(after, member.name).is_near(expected, 1e-9 * expected + 1e-300)
  }
}

// A member's weight in the report is its share of a round in which everyone predicts.
fn expect_weights_are_shares(panel: Panel, members: [Member]) {
  names = members.map(member => member.name)
  for member in members { expect share_of(panel, member.name, names) == member.weight }
}
