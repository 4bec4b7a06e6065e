// Blends several predictors, and shifts weight toward those that have been right.
//
// Open a round with the predictions that you have, use its blend, and score it when you learn the
// truth. Any number of rounds may be open at once.

pub module

part rounds, saving, terms

import json { Json }
import ./blending { is_usable, max_magnitude }
import ./bounding
import ./doubting { Records }
import ./learning
import ./planning { Planner }
import ./remembering { Lineup }
import ./scoring {
  RetiredTotals, check_total, is_accounted_for, is_charged, is_judged, is_total, no_bounds,
  no_rounds, nobody_retired,
}
import ./tallying
import ./tuning
import ./weighting { Weights }

pub type Bound = bounding.Bound
pub type Horizon = tuning.Horizon
pub type Level = bounding.Level
pub type LevelTally = scoring.LevelTally
pub type Loss = scoring.Loss
pub type Scale = bounding.Scale
pub type Tally = scoring.Tally

// What `open` gives back: the blend, its bounds, and the number by which to score its round. The
// lowest level is first, and a level that too few rounds are remembered for is left out.
pub data Forecast { round: Int, blend: F64, bounds: List<Bound> = [] }

// Returns the bound at one level, or none if this round has no bound there.
pub fn Forecast.bound(self, level: Int) -> F64? {
  @bounds.first_where(bound => bound.level == level)?.value
}

// How the blend has fared, in all and against each member. The members are in the order that they
// joined. The levels are those that have had a bound scored, lowest first.
pub data Report {
  rounds_scored: Int,
  blend_loss: F64,
  members: List<Member>,
  levels: List<ScoredLevel> = [],
}

// The weight is the share that the member would have of a round in which everyone predicted.
pub data Member { name: Text, weight: F64, tally: Tally }

pub data ScoredLevel { level: Level, tally: LevelTally }

// Why a call was refused. A call that's refused changes nothing.
pub type Refusal =
  | bad_prediction(Text)  // This holds the predictor's name.
  | bad_truth
  | never_opened(Int)
  | already_closed(Int)
  | out_of_rounds  // Only a damaged copy can have counted this far.
  | bad_level(Int)
  | repeated_level(Int)
  | not_a_member(Text)

pub Refusal is Shown {
  fn text(self) -> Text {
    range = "a number from {-max_magnitude} to {max_magnitude}"
    match self {
      :bad_prediction(name) => "the prediction from {name} isn't {range}"
      :bad_truth => "the truth isn't {range}"
      :never_opened(round) => "round {round} was never opened"
      :already_closed(round) => "round {round} was already scored or discarded"
      :out_of_rounds => "every round number has been used"
      :bad_level(level) => "level {level} isn't from 1 to 99"
      :repeated_level(level) => "level {level} is given more than once"
      :not_a_member(name) => "{name} isn't a member"
    }
  }
}

// Rounds are numbered from 1, and a number is never used again.
pub type Panel {
  loss: Loss,
  weights: Weights,
  pub readonly rounds_opened: Int,
  pending: Map<Int, Round>,
  rounds_scored: Int,
  blend_loss: F64,
  tallies: Map<Text, Tally>,
  records: Records,
  planner: Planner,
  retired_totals: RetiredTotals,
}
  // `Saved` repeats these fields and claims. Read why in saving.stet before you change them.
  claim @rounds_opened >= 0
  claim every round, _ in @pending { 1 <= round <= @rounds_opened }
  claim 0 <= @rounds_scored <= @rounds_opened - @pending.size
  claim is_total(@blend_loss)
  claim if @rounds_scored == 0 { @blend_loss == 0.0 }
  claim @retired_totals.fits(@rounds_scored, @blend_loss)
  claim (@tallies.is_empty() and @retired_totals.rounds == 0) == (@rounds_scored == 0)
  claim every _, tally in @tallies { tally.fits(@rounds_scored, @blend_loss) }
  claim @rounds_scored - @retired_totals.rounds <= @tallies.values().sum(tally => tally.rounds)
  claim every name, _ in @tallies { @weights.logs.has(name) }
  claim every name, _ in @weights.logs { @tallies.has(name) }
  claim @planner.fits(@rounds_scored)

// The horizon is about how many rounds you expect a predictor to stay the best. A shorter one
// follows a new leader sooner, and a longer one is steadier when the data is noisy.
pub fn Panel.new(loss: Loss = :squared, horizon: Horizon = 100) -> Panel {
  claim result.rounds_opened == 0 and result.has_totals(loss, 0, 0.0)

  Panel {
    loss,
    weights: Weights.new(horizon),
    rounds_opened: 0,
    pending: Map(),
    rounds_scored: 0,
    blend_loss: 0.0,
    tallies: Map(),
    records: Records.empty(),
    planner: Planner.new(),
    retired_totals: nobody_retired,
  }
}

// Chooses the levels that later rounds get bounds for, in place of any earlier ones. Each is a
// percent from 1 to 99, and they may be in any order. Rounds that are open keep their bounds.
pub fn Panel.set_levels(edit self, levels: [Int], scale: Scale = :plain) fails Refusal {
  claim fails
    == (levels.any(level => not (1 <= level <= 99)) or not levels.all_distinct(level => level))
  claim if fails { identical(self, old self) }
  claim if succeeds {
    @scale() == scale and every level: Int { @levels().has(level) == levels.has(level) }
  }

  claim identical(self, Panel { ..old self, planner: @planner })
  claim identical(@planner.memory, old @planner.memory)
    and identical(@planner.tallies, old @planner.tallies)

  var checked = List<Level>()
  for at, number in levels {
    invariant checked.size == at and every earlier in 0..at { checked[earlier] == levels[earlier] }

    level = Level.of(number) else fail Refusal.bad_level(number)
    if checked.has(level) { fail Refusal.repeated_level(level) }
    checked.push(level)
  }

  @planner.set_levels(checked, scale)
}

// Returns the levels, lowest first.
pub fn Panel.levels(self) -> List<Int> {
  claim every at in 1..result.size { result[at - 1] < result[at] }

  @planner.levels.map(level => Int(level))
}

pub fn Panel.scale(self) -> Scale { @planner.scale }

// Opens a round with a prediction from each predictor that has one, by name. A name that's left out
// abstains. A new name is on trial until one of its rounds is scored, and meanwhile has no share in
// a blend with members. With no predictions, it opens nothing and returns none.
pub fn Panel.open(edit self, take predictions: Map<Text, F64>) -> Forecast? fails Refusal {
  spec offered = old predictions
  spec has_no_number = old @rounds_opened == Int.max_value() and not offered.is_empty()

  claim fails == (offered.any((_, value) => not is_usable(value)) or has_no_number)
  claim if fails Refusal.bad_prediction(name) {
    offered.get(name) is some(value) and not is_usable(value)
  }

  claim if succeeds { (result is none) == offered.is_empty() }
  claim if fails or offered.is_empty() { identical(self, old self) }
  claim if succeeds and result is some(forecast) {
    offered.any((_, value) => value <= forecast.blend)
      and offered.any((_, value) => value >= forecast.blend)
  }

  claim if succeeds and result is some(forecast) {
    forecast.round == old @rounds_opened + 1
      and @rounds_opened == forecast.round
      and @recorded(forecast.round) is some(recorded)
      and identical(recorded.predictions, offered)
      and identical(recorded.blend, forecast.blend)
      and identical(recorded.bounds, forecast.bounds)
      and identical(recorded.retired, Set<Text>())
  }

  claim if succeeds and result is some(forecast) {
    identical(
      forecast.bounds,
      (old @planner).bounds(remembering.lineup_of((old @weights).counted(offered)), forecast.blend),
    )
  }

  // A higher level never has a lower bound.
  claim if succeeds and result is some(forecast) {
    every low in forecast.bounds {
      every high in forecast.bounds { low.level > high.level or low.value <= high.value }
    }
  }

  claim if succeeds and result is some(forecast) {
    identical(
      forecast.blend,
      blending.blend(
        (old @weights).counted(offered).map(name => offered[name]),
        (old @weights).shares((old @weights).counted(offered)),
      ),
    )
  }

  claim every other: Int {
    other == old @rounds_opened + 1 or identical(@recorded(other), (old self).recorded(other))
  }

  claim identical(self, Panel { ..old self, rounds_opened: @rounds_opened, pending: @pending })

  for name, value in predictions {
    if not is_usable(value) { fail Refusal.bad_prediction(name) }
  }

  if predictions.is_empty() { return none }
  if @rounds_opened == Int.max_value() { fail Refusal.out_of_rounds }
  names = @weights.counted(predictions)
  blend = blending.blend(names.map(name => predictions[name]), @weights.shares(names))
  lineup = remembering.lineup_of(names)
  bounds = @planner.bounds(lineup, blend)
  @rounds_opened += 1
  @pending[@rounds_opened] = Round { predictions, blend, bounds, lineup }
  Forecast { round: @rounds_opened, blend, bounds }
}

// Reports the truth for an open round, and closes it. Each predictor that took part is charged for
// what it predicted then, unless it has been retired since. Each bound that the round was given is
// judged.
pub fn Panel.score(edit self, round: Int, truth: F64) fails Refusal {
  spec before = old self

  claim fails == (before.recorded(round) is none or not is_usable(truth))
  claim if fails { identical(self, before) }
  claim (fails :bad_truth) == not is_usable(truth)
  claim if fails :never_opened(named) { named == round and not before.has_opened(round) }
  claim if fails :already_closed(named) { named == round and before.has_opened(round) }
  claim if succeeds {
    @recorded(round) is none and @rounds_scored == before.rounds_scored + 1
  }

  claim every other: Int {
    other == round or identical(@recorded(other), before.recorded(other))
  }

  claim @rounds_opened == before.rounds_opened and @loss == before.loss

  claim if succeeds and before.recorded(round) is some(recorded) {
    identical(@blend_loss, before.blend_loss + @loss.of(recorded.blend, truth))
  }

  claim if succeeds and before.recorded(round) is some(recorded) {
    every name: Text {
      if recorded.charges(name) and recorded.predictions.get(name) is some(value) {
        is_charged(
          before.tally(name),
          @tally(name),
          @loss.of(value, truth),
          @loss.of(recorded.blend, truth),
        )
      } else {
        identical(@tally(name), before.tally(name))
          and identical(@weights.logs.get(name), before.weights.logs.get(name))
      }
    }
  }

  claim if succeeds and before.recorded(round) is some(recorded) {
    every level: Level {
      if recorded.bounds.first_where(bound => bound.level == level) is some(bound) {
        is_judged(before.level_tally(level), @level_tally(level), bound.value, truth)
      } else {
        identical(@level_tally(level), before.level_tally(level))
      }
    }
  }

  if not is_usable(truth) { fail Refusal.bad_truth }
  Round { predictions, blend, bounds, lineup, retired } = @close(round)
  blend_loss = @loss.of(blend, truth)
  @rounds_scored += 1
  @blend_loss += blend_loss
  check_total(@blend_loss)
  prove @retired_totals.fits(@rounds_scored, @blend_loss) by {
    scoring.stays_within(before.blend_loss, before.blend_loss, blend_loss)
  }

  charged = without(predictions, retired)
  if charged.is_empty() {
    @retired_totals.add(Tally { rounds: 1, loss: 0.0, blend_loss }, @rounds_scored, @blend_loss)
  } else {
    learning.learn(edit @weights, edit @records, @tallies, charged, truth, @loss)
    tallying.charge(edit @tallies, charged, blend, truth, @loss)
  }

  prove @retired_totals.fits(@rounds_scored, @blend_loss) by { cases charged.is_empty() }
  prove not @tallies.is_empty() or @retired_totals.rounds > 0 by { cases charged.is_empty() }
  prove every name, tally in @tallies { tally.fits(@rounds_scored, @blend_loss) } by {
    scoring.stays_within(before.tally(name).blend_loss, before.blend_loss, blend_loss)
    cases charged.has(name)
  }

  @planner.judge(bounds, truth)
  prove every level, tally in @planner.tallies { tally.fits(@rounds_scored) } by {
    cases bounds.any(bound => bound.level == level)
  }

  if take lineup is some(names) { @planner.remember(names, blend, truth) }
}

// Closes a round whose truth will never be known, without charging anyone.
pub fn Panel.discard(edit self, round: Int) fails Refusal {
  claim fails == ((old self).recorded(round) is none)
  claim if fails { identical(self, old self) }
  claim if fails :never_opened(named) { named == round and not @has_opened(round) }
  claim if fails :already_closed(named) { named == round and @has_opened(round) }
  claim @recorded(round) is none
  claim every other: Int {
    other == round or identical(@recorded(other), (old self).recorded(other))
  }

  claim identical(self, Panel { ..old self, pending: @pending })

  _ = @close(round)
}

fn Panel.close(edit self, round: Int) -> Round {
  if not (1 <= round <= @rounds_opened) { fail Refusal.never_opened(round) }
  @pending.swap_remove(round) else fail Refusal.already_closed(round)
}

// Forgets a member's weight, tally and record. Rounds that are open keep its predictions, but will
// be scored without it. If its name is offered again, it's a newcomer.
pub fn Panel.retire(edit self, name: Str) fails Refusal {
  spec before = old self

  claim fails == (before.tally(name).rounds == 0)
  claim if fails { identical(self, before) }
  claim if fails { fails :not_a_member(named) and named == name }
  claim if succeeds {
    not (@tallies.has(name) or @weights.logs.has(name) or @records.value.has(name))
      and not @weights.forms.has(name)
  }

  // The other members keep their order, tallies, weights, forms and records.
  claim identical(@tallies.keys(), before.tallies.keys().filter(other => other != name))
  claim every other: Text {
    if other != name {
      identical(@tally(other), before.tally(other))
        and identical(@weights.logs.get(other), before.weights.logs.get(other))
        and identical(@weights.forms.get(other), before.weights.forms.get(other))
        and identical(@records.value.get(other), before.records.value.get(other))
    }
  }

  // The panel's own history stays as it is.
  claim @has_totals(before.loss, before.rounds_scored, before.blend_loss)
  claim @rounds_opened == before.rounds_opened and identical(@planner, before.planner)
  claim @weights.is_tuned_like(before.weights)

  claim every round: Int {
    if succeeds and before.recorded(round) is some(earlier) {
      @recorded(round) is some(later) and later.leaves_out(name, earlier)
    } else {
      identical(@recorded(round), before.recorded(round))
    }
  }

  tally = @tallies.get(name) else fail Refusal.not_a_member(name)
  @retired_totals.add(tally, @rounds_scored, @blend_loss)
  tallying.forget(edit @tallies, name)
  learning.forget(edit @weights, edit @records, name)
  for _, edit round in @pending {
    invariant every number: Int {
      if before.recorded(number) is some(earlier) and not _rest.has(number) {
        @pending.get(number) is some(later) and later.leaves_out(name, earlier)
      } else {
        identical(@pending.get(number), before.recorded(number))
      }
    }

    round = round.leaving_out(name)
  }
}

// Returns what was recorded for a round, or none if it isn't open.
pub fn Panel.recorded(self, round: Int) -> read Round? { @pending.get(round) }

// Returns the numbers of the rounds that are waiting for their truth, oldest first.
pub fn Panel.open_rounds(self) -> List<Int> {
  claim every round: Int { result.has(round) == (@recorded(round) is not none) }
  claim every at in 1..result.size { result[at - 1] < result[at] }

  @pending.keys().sorted()
}

// Returns a predictor's totals. They're all zero until one of its rounds is scored, and again once
// it's retired.
pub fn Panel.tally(self, name: Str) -> Tally {
  claim @tallies.has(name)
    or (result.rounds == 0 and result.loss == 0.0 and result.blend_loss == 0.0)

  @tallies.get(name) else no_rounds
}

pub fn Panel.report(self) -> Report {
  claim result.rounds_scored == @rounds_scored and identical(result.blend_loss, @blend_loss)

  // It lists each member once, with its own tally, and nobody else.
  claim every name: Text {
    result.members.any(member => member.name == name) == (@tally(name).rounds > 0)
  }

  claim every at, member in result.members {
    every earlier in 0..at { result.members[earlier].name != member.name }
  }

  claim every member in result.members { identical(member.tally, @tally(member.name)) }

  // No member's figures are impossible, or more than the whole panel's.
  claim every member in result.members {
    member.tally.fits(result.rounds_scored, result.blend_loss) and 0.0 <= member.weight <= 1.0
  }

  // It lists each level that has had a bound scored, lowest first, with its own tally.
  claim every level: Level {
    result.levels.any(row => row.level == level) == (@level_tally(level).rounds > 0)
  }

  claim every at in 1..result.levels.size { result.levels[at - 1].level < result.levels[at].level }
  claim every row in result.levels { identical(row.tally, @level_tally(row.level)) }

  names = @tallies.keys()
  shares = @weights.shares(names)
  members = List.filled_by(names.size, at => {
    Member { name: names[at], weight: shares[at], tally: @tallies.value_at(at) }
  })

  levels = @planner.tallies.keys()
    .sorted()
    .map(level => ScoredLevel { level, tally: @planner.tallies[level] })
  Report { rounds_scored: @rounds_scored, blend_loss: @blend_loss, members, levels }
}
