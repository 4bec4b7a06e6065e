// How a panel is saved as JSON, and which copies are refused.

part of panel

// A panel as it's saved. A copy is refused if it breaks one of these claims, which are Panel's and
// one more. The repetition is needed:
// - The last claim can't be on Panel, since the prover doesn't follow the rounding of such large
//   sums, and as a tested claim it would block proofs about any code that edits a panel. So there
//   are two types, and Panel needs the other claims for the proofs about its calls.
// - A refusal names the fields in the first claim that's broken. If the two types shared an inner
//   record, or one claim for all the rules, it would no longer say what it does now.
// The lists can't drift apart, since each conversion below has to prove one from the other.
//
// A program that imports this package records both types in its own saved/ folder. If Panel's
// fields are regrouped, that program stops building until its owner vouches for the change, even if
// the saved text is the same.
//
// Only the fields that earlier releases lacked have defaults, so that any other that's missing
// isn't quietly reset.
type Saved {
  loss: Loss,
  weights: Weights,
  rounds_opened: Int,
  pending: Map<Int, Round>,
  rounds_scored: Int,
  blend_loss: F64,
  tallies: Map<Text, Tally>,
  records: Records = Records.empty(),
  planner: Planner = Planner.new(),
  retired_totals: RetiredTotals = nobody_retired,
}
  claim @rounds_opened >= 0
  claim every round, _ in @pending { 1 <= round <= @rounds_opened }
  claim 0 <= @rounds_scored <= @rounds_opened - @pending.size
  claim is_total(@blend_loss)
  claim if @rounds_scored == 0 { @blend_loss == 0.0 }
  claim @retired_totals.fits(@rounds_scored, @blend_loss)
  claim (@tallies.is_empty() and @retired_totals.rounds == 0) == (@rounds_scored == 0)
  claim every _, tally in @tallies { tally.fits(@rounds_scored, @blend_loss) }
  claim @rounds_scored - @retired_totals.rounds <= @tallies.values().sum(tally => tally.rounds)
  claim every name, _ in @tallies { @weights.logs.has(name) }
  claim every name, _ in @weights.logs { @tallies.has(name) }
  claim @planner.fits(@rounds_scored)
  claim is_accounted_for(@blend_loss, @rounds_scored, @tallies.values(), @retired_totals)

pub Saved is Json
pub Round is Json
pub Panel is Json { is_saved = true }

pub Panel is StandIn {
  fn stand_in(self) -> Saved {
    if not is_accounted_for(@blend_loss, @rounds_scored, @tallies.values(), @retired_totals) {
      panic("the tallies don't account for the blend's loss")
    }

    Saved {
      loss: @loss,
      weights: @weights,
      rounds_opened: @rounds_opened,
      pending: @pending,
      rounds_scored: @rounds_scored,
      blend_loss: @blend_loss,
      tallies: @tallies,
      records: @records,
      planner: @planner,
      retired_totals: @retired_totals,
    }
  }

  fn from_stand_in(take saved: Saved) -> Panel? {
    Saved {
      loss,
      weights,
      rounds_opened,
      pending,
      rounds_scored,
      blend_loss,
      tallies,
      records,
      planner,
      retired_totals,
    } = take saved

    Panel {
      loss,
      weights,
      rounds_opened,
      pending,
      rounds_scored,
      blend_loss,
      tallies,
      records,
      planner,
      retired_totals,
    }
  }
}
