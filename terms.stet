// Terms for claims. They let proved.stet speak of a panel's private fields, and are never built.

part of panel

spec fn Panel.has_opened(self, round: Int) -> Bool { 1 <= round <= @rounds_opened }

internal spec fn Panel.stored_weights(self) -> Weights { @weights }

internal spec fn Panel.level_tally(self, level: Level) -> LevelTally {
  @planner.tallies.get(level) else no_bounds
}

internal spec fn Panel.has_totals(self, loss: Loss, rounds_scored: Int, blend_loss: F64) -> Bool {
  @loss == loss and @rounds_scored == rounds_scored and identical(@blend_loss, blend_loss)
}

// Whether two panels are the same in all but their levels and what follows from those.
internal spec fn Panel.blends_like(self, other: Panel) -> Bool {
  other.has_totals(@loss, @rounds_scored, @blend_loss)
    and @rounds_opened == other.rounds_opened
    and identical(@weights, other.weights)
    and identical(@tallies, other.tallies)
    and identical(@records, other.records)
    and every round: Int { @has_round_like(other, round) }
}

internal spec fn Panel.has_round_like(self, other: Panel, round: Int) -> Bool {
  identical(@recorded(round)?.predictions, other.recorded(round)?.predictions)
    and identical(@recorded(round)?.blend, other.recorded(round)?.blend)
    and identical(@recorded(round)?.retired, other.recorded(round)?.retired)
}

// Whether scoring this round would charge a predictor.
internal spec fn Round.charges(self, name: Text) -> Bool {
  @predictions.has(name) and not @retired.has(name)
}

internal spec fn Round.is_recorded_like(self, other: Round) -> Bool {
  identical(@predictions, other.predictions)
    and identical(@blend, other.blend)
    and identical(@bounds, other.bounds)
    and identical(@lineup, other.lineup)
}

spec fn Round.leaves_out(self, name: Str, earlier: Round) -> Bool {
  earlier.leaving_out(name) returns _ and identical(self, earlier.leaving_out(name))
}
