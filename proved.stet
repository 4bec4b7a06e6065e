// Rules about several calls. This file is only here for its proofs, and users can't import it.
import ./blending { is_usable }
import ./panel { Horizon, Level, Loss, Panel, Scale }
import ./weighting { shares_ignore_others }

pub type Call =
  | open(Map<Text, F64>)
  | score(Int, F64)
  | discard(Int)
  | set_levels(List<Int>, Scale)
  | retire(Text)

// Once a round is scored, scoring it again is refused, whatever calls come between.
pub fn is_scored_twice(edit panel: Panel, round: Int, truths: (F64, F64), calls: [Call]) -> Bool {
  claim not result

  panel.score(round, truths.0) catch _ { return false }
  for call in calls {
    invariant round <= panel.rounds_opened and panel.recorded(round) is none

    make(edit panel, call)
  }

  panel.score(round, truths.1) catch _ { return false }
  true
}

// What was recorded for a round stays the same until that round is scored or discarded.
pub fn keep_open(edit panel: Panel, round: Int, calls: [Call]) {
  require panel.recorded(round) is not none
  require calls.all(call => not closes(call, round))

  claim panel.recorded(round) is some(later)
    and (old panel).recorded(round) is some(earlier)
    and later.is_recorded_like(earlier)

  for call in calls { make(edit panel, call) }
}

// Predictors who sit a round out are blended with each other exactly as they would have been if it
// hadn't been scored, even if newcomers joined in it.
pub fn are_blended_alike(
  panel: Panel,
  round: Int,
  truth: F64,
  predictions: Map<Text, F64>,
) -> Bool {
  require panel.recorded(round) is some(recorded)
    and predictions.all((name, _) => not recorded.predictions.has(name))

  claim if succeeds { result }

  var unscored = copy panel, scored = copy panel
  scored.score(round, truth)
  spec before = unscored.stored_weights()
  spec after = scored.stored_weights()
  prove every name in predictions.keys() { identical(before.logs.get(name), after.logs.get(name)) }
  proof filter_same(predictions.keys(), name => before.logs.has(name), name => after.logs.has(name))
  proof shares_ignore_others(before, after, before.counted(predictions))
  unscored.open(predictions)?.blend == scored.open(predictions)?.blend
}

// Newcomers make no difference to the blend or the bounds of a round that has a member. A member is
// a predictor that has a tally.
pub fn are_newcomers_ignored(panel: Panel, predictions: Map<Text, F64>) -> Bool {
  require predictions.any((name, _) => panel.tally(name).rounds > 0)

  claim if succeeds { result }

  var tried = copy panel, untried = copy panel
  members = predictions.filter((name, _) => panel.tally(name).rounds > 0)
  spec names = panel.stored_weights().counted(predictions)
  prove identical(
    members.keys(),
    predictions.keys().filter(name => panel.stored_weights().logs.has(name)),
  )
  prove identical(names, members.keys())
  prove identical(names, panel.stored_weights().counted(members))
  prove identical(names.map(name => predictions[name]), names.map(name => members[name]))
  beside = tried.open(predictions) else return false
  alone = untried.open(members) else return false
  prove identical(beside.blend, alone.blend)
  prove identical(beside.bounds, alone.bounds)
  beside.blend == alone.blend and beside.bounds == alone.bounds
}

// A round without a retired member gets exactly the blend and the bounds that it would have got if
// that member hadn't been retired.
pub fn is_retirement_ignored(panel: Panel, name: Text, predictions: Map<Text, F64>) -> Bool {
  require not predictions.has(name)

  claim if succeeds { result }

  var whole = copy panel, reduced = copy panel
  reduced.retire(name)
  spec before = whole.stored_weights()
  spec after = reduced.stored_weights()

  proof filter_same(
    predictions.keys(),
    other => before.logs.has(other),
    other => after.logs.has(other),
  )
  proof shares_ignore_others(before, after, before.counted(predictions))
  whole.open(predictions) == reduced.open(predictions)
}

// A retired member stays out of the report until a round that offers its name again is scored,
// whatever becomes of the rounds that were open.
pub fn is_back_unasked(edit panel: Panel, name: Text, calls: [Call]) -> Bool {
  claim not result

  panel.retire(name) catch _ { return false }
  retired_after = panel.rounds_opened
  for call in calls {
    invariant panel.tally(name).rounds == 0 and retired_after <= panel.rounds_opened
    invariant every round: Int {
      if round <= retired_after and panel.recorded(round) is some(recorded) {
        not recorded.charges(name)
      }
    }

    if call is :score(round, truth)
        and is_usable(truth)
        and round > retired_after
        and panel.recorded(round) is some(recorded)
        and recorded.predictions.has(name) {
      return false
    }

    make(edit panel, call)
  }

  panel.report().members.any(member => member.name == name)
}

// Levels make no difference to any blend, weight or member's tally. A twin that gets every call
// apart from those that set levels stays like the panel.
pub fn leave_out_levels(edit panel: Panel, edit twin: Panel, calls: [Call]) {
  proved require panel.blends_like(twin)

  claim panel.blends_like(twin)

  for call in calls {
    invariant panel.blends_like(twin)

    match call {
      :open(predictions) => open_both(edit panel, edit twin, predictions)
      :score(round, truth) => score_both(edit panel, edit twin, round, truth)
      :retire(name) => retire_both(edit panel, edit twin, name)
      :discard(_) => {
        make(edit panel, call)
        make(edit twin, call)
      }
      :set_levels(_, _) => make(edit panel, call)
    }
  }
}

fn open_both(edit panel: Panel, edit twin: Panel, predictions: Map<Text, F64>) {
  proved require panel.blends_like(twin)

  claim panel.blends_like(twin)

  make(edit panel, :open(predictions))
  make(edit twin, :open(predictions))
}

fn score_both(edit panel: Panel, edit twin: Panel, round: Int, truth: F64) {
  proved require panel.blends_like(twin)

  claim panel.blends_like(twin)

  make(edit panel, :score(round, truth))
  make(edit twin, :score(round, truth))
  prove identical(panel.stored_weights(), twin.stored_weights())
}

fn retire_both(edit panel: Panel, edit twin: Panel, name: Text) {
  proved require panel.blends_like(twin)

  claim panel.blends_like(twin)

  make(edit panel, :retire(name))
  make(edit twin, :retire(name))
  prove identical(panel.stored_weights(), twin.stored_weights())
  prove every round: Int { panel.has_round_like(twin, round) }
}

// After any calls on a new panel, its report agrees with books that were kept beside it, both in
// all and for any one name. The books use none of the package's arithmetic. When the name is
// retired they start again, with the rounds that are opened from then on.
pub fn is_reported_right(loss: Loss, horizon: Horizon, calls: [Call], name: Text) -> Bool {
  claim result

  var panel = Panel.new(loss, horizon)
  var all_rounds = 0, all_blend_loss = 0.0
  var rounds = 0, own_loss = 0.0, blend_loss = 0.0
  var retired_after = 0
  for call in calls {
    invariant panel.has_totals(loss, all_rounds, all_blend_loss)
    invariant panel.tally(name).rounds == rounds
    invariant identical(panel.tally(name).loss, own_loss)
    invariant identical(panel.tally(name).blend_loss, blend_loss)
    invariant retired_after <= panel.rounds_opened
    invariant every round: Int {
      if panel.recorded(round) is some(recorded) {
        recorded.charges(name) == (round > retired_after and recorded.predictions.has(name))
      }
    }

    if call is :retire(leaving) and leaving == name and rounds > 0 {
      rounds = 0
      own_loss = 0.0
      blend_loss = 0.0
      retired_after = panel.rounds_opened
    }

    if call is :score(round, truth)
        and is_usable(truth)
        and panel.recorded(round) is some(recorded) {
      all_rounds += 1
      all_blend_loss += cost(loss, recorded.blend - truth)
      if round > retired_after and recorded.predictions.get(name) is some(value) {
        rounds += 1
        own_loss += cost(loss, value - truth)
        blend_loss += cost(loss, recorded.blend - truth)
      }
    }

    make(edit panel, call)
  }

  report = panel.report()
  if report.rounds_scored != all_rounds or report.blend_loss != all_blend_loss { return false }
  member = report.members.first_where(member => member.name == name) else return rounds == 0
  rounds > 0
    and member.tally.rounds == rounds
    and member.tally.loss == own_loss
    and member.tally.blend_loss == blend_loss
    and member.tally.regret() == blend_loss - own_loss
}

// The same goes for any one level, whose books use the bounds that were recorded with each round.
pub fn is_level_reported_right(loss: Loss, horizon: Horizon, calls: [Call], level: Level) -> Bool {
  claim result

  var panel = Panel.new(loss, horizon)
  var rounds = 0, held = 0, shortfall = 0.0, spare = 0.0
  for call in calls {
    invariant panel.level_tally(level).rounds == rounds and panel.level_tally(level).held == held
    invariant identical(panel.level_tally(level).shortfall, shortfall)
    invariant identical(panel.level_tally(level).spare, spare)

    if call is :score(round, truth)
        and is_usable(truth)
        and panel.recorded(round) is some(recorded)
        and recorded.bounds.first_where(bound => bound.level == level) is some(bound) {
      rounds += 1
      if truth <= bound.value {
        held += 1
        spare += bound.value - truth
      } else {
        shortfall += truth - bound.value
      }
    }

    make(edit panel, call)
  }

  report = panel.report()
  row = report.levels.first_where(row => row.level == level) else return rounds == 0
  rounds > 0
    and row.tally.rounds == rounds
    and row.tally.held == held
    and row.tally.shortfall == shortfall
    and row.tally.spare == spare
}

// This repeats `Loss.of` on purpose, so that a slip there can't change the books too.
fn cost(loss: Loss, miss: F64) -> F64 {
  if loss == :squared { miss.abs() * miss.abs() } else { miss.abs() }
}

fn closes(call: Call, round: Int) -> Bool {
  match call {
    :open(_) | :set_levels(_, _) | :retire(_) => false
    :score(other, _) | :discard(other) => other == round
  }
}

// Makes a call, and carries on if it's refused.
fn make(edit panel: Panel, call: Call) {
  match call {
    :open(predictions) => _ = panel.open(predictions) catch _ { return }
    :score(round, truth) => panel.score(round, truth) catch _ {}
    :discard(round) => panel.discard(round) catch _ {}
    :set_levels(levels, scale) => panel.set_levels(levels, scale) catch _ {}
    :retire(name) => panel.retire(name) catch _ {}
  }
}
