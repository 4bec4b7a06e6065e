// What a panel keeps of a round, from when it's opened until it's scored or discarded.

part of panel

// An open round, with what was recorded when it was opened.
pub type Round {
  pub readonly predictions: Map<Text, F64>,
  pub readonly blend: F64,
  pub readonly bounds: List<Bound> = [],

  // It can't be worked out later, when a trial may have ended. It's none if the round was opened by
  // a release that kept no lineups, and then the round isn't remembered.
  lineup: Lineup?,

  // Its predictors that have been retired since. Scoring leaves them out, even if a name has joined
  // again.
  retired: Set<Text> = Set(),
}
  claim not @predictions.is_empty()
  claim every _, value in @predictions { is_usable(value) }
  claim is_usable(@blend)
  claim @predictions.any((_, value) => value <= @blend)
  claim @predictions.any((_, value) => value >= @blend)
  claim every bound in @bounds { is_usable(bound.value) }
  claim every at in 1..@bounds.size {
    @bounds[at - 1].level < @bounds[at].level and @bounds[at - 1].value <= @bounds[at].value
  }
  claim if @lineup is some(names) { names.all(name => @predictions.has(name)) }
  claim @retired.all(name => @predictions.has(name))

// Returns the same round, except that it won't charge this one predictor.
fn Round.leaving_out(take self, name: Str) -> Round {
  claim result.is_recorded_like(old self)
  claim every other: Text {
    result.charges(other) == ((old self).charges(other) and other != name)
  }

  if @predictions.has(name) { @retired.add(name) }
  self
}

// Returns a round's predictions without those of its retired predictors.
fn without(take predictions: Map<Text, F64>, names: Set<Text>) -> Map<Text, F64> {
  claim every name: Text {
    identical(result.get(name), if names.has(name) { none } else { (old predictions).get(name) })
  }

  if names.is_empty() { predictions } else { predictions.filter((name, _) => not names.has(name)) }
}
