// Measures predictions against the truth, and keeps the totals.

import math
import ./blending { is_usable, max_magnitude }

// How much a miss costs. Squared loss punishes large misses most, and suits forecasts of a mean.
pub type Loss = squared | absolute

pub fn Loss.of(self, prediction: F64, truth: F64) -> F64 {
  // Nobody gains by a miss, or pays for being exactly right.
  claim if is_usable(prediction) and is_usable(truth) {
    result >= 0.0 and (prediction != truth or result == 0.0)
  }

  miss = (prediction - truth).abs()
  match self {
    :squared => miss * miss
    :absolute => miss
  }
}

pub const max_loss = (2.0 * max_magnitude) * (2.0 * max_magnitude)

pub type PastLoss = F64 where 0.0 <= it <= max_loss

// Whether a number could be a sum of losses.
pub fn is_total(sum: F64) -> Bool { sum >= 0.0 and sum.is_finite() }

// A loss is at most 4e200, so adding one to even the largest F64 leaves it finite. The prover
// doesn't follow numbers that large, so that's checked here.
pub fn check_total(sum: F64) {
  if not is_total(sum) { panic("a total loss overflowed") }
}

// Rounding never takes a part of a total above the whole, whether or not the part gets a new loss.
pub proof fn stays_within(part: F64, whole: F64, loss: F64) {
  require 0.0 <= part <= whole, loss >= 0.0, is_total(whole + loss)

  claim part <= part + loss <= whole + loss
}

// A member's total loss beside the blend's, both over just the rounds that the member predicted in.
pub data Tally { rounds: Int, loss: F64, blend_loss: F64 }

pub const no_rounds = Tally { rounds: 0, loss: 0.0, blend_loss: 0.0 }

// Whether this could be a member's tally in a panel that has these totals.
internal fn Tally.fits(self, rounds: Int, blend_loss: F64) -> Bool {
  1 <= @rounds <= rounds and is_total(@loss) and 0.0 <= @blend_loss <= blend_loss
}

// The most of a panel's rounds, and of its blend's loss, that retired members can account for. With
// the members' tallies, it lets a saved copy's totals be checked.
pub data RetiredTotals { rounds: Int, blend_loss: F64 }

pub const nobody_retired = RetiredTotals { rounds: 0, blend_loss: 0.0 }

// Whether these could be the retired totals in a panel that has these totals.
pub fn RetiredTotals.fits(self, rounds: Int, blend_loss: F64) -> Bool {
  0 <= @rounds <= rounds
    and 0.0 <= @blend_loss <= blend_loss
    and (@rounds > 0 or @blend_loss == 0.0)
}

// Adds a retired member's tally, in a panel that has these totals. Members share rounds, so their
// tallies can add up to more than there is to account for.
pub fn RetiredTotals.add(edit self, tally: Tally, rounds: Int, blend_loss: F64) {
  claim @rounds == min(old @rounds + tally.rounds, rounds)
  claim if (old self).fits(rounds, blend_loss)
      and tally.rounds > 0
      and rounds > 0
      and tally.blend_loss >= 0.0 {
    @fits(rounds, blend_loss)
  }

  @rounds += min(tally.rounds, rounds - @rounds)

  // This rounds up, so that no loss that was accounted for ever stops being so.
  @blend_loss = min((@blend_loss + tally.blend_loss) * (1.0 + F64.epsilon()), blend_loss)
}

// Whether these tallies account for the blend's total loss over so many rounds. Each round is in
// the total once, and in at least one tally or the retired totals. Its rounding can part them by an
// epsilon of the total, and the rest of the margin is for the rounding here.
pub fn is_accounted_for(
  blend_loss: F64,
  rounds: Int,
  tallies: [Tally],
  retired: RetiredTotals,
) -> Bool {
  parts = tallies.map(tally => tally.blend_loss) + [retired.blend_loss]
  unexplained = blend_loss - math.exact_sum(parts)
  unexplained <= 4.0 * F64.epsilon() * F64(rounds) * blend_loss
}

// Whether `after` is `before` with exactly one more round, that had these losses.
pub spec fn is_charged(before: Tally, after: Tally, loss: F64, blend_loss: F64) -> Bool {
  after.rounds == before.rounds + 1
    and identical(after.loss, before.loss + loss)
    and identical(after.blend_loss, before.blend_loss + blend_loss)
}

pub fn Tally.with_round(self, loss: F64, blend_loss: F64) -> Tally {
  claim is_charged(self, result, loss, blend_loss)

  Tally { rounds: @rounds + 1, loss: @loss + loss, blend_loss: @blend_loss + blend_loss }
}

// How much more the blend lost than the member did. It's negative if the blend did better.
pub fn Tally.regret(self) -> F64 {
  claim identical(result, @blend_loss - @loss)
  claim if is_total(@loss) and is_total(@blend_loss) {
    result.is_finite()
      and (result < 0.0) == (@blend_loss < @loss)
      and (result > 0.0) == (@blend_loss > @loss)
  }

  @blend_loss - @loss
}

// How a level's bounds have fared. A bound held if the truth was at or under it. The shortfall adds
// up how far truths were above their bounds, and the spare how far they were below.
pub data LevelTally { rounds: Int, held: Int, shortfall: F64, spare: F64 }

pub const no_bounds = LevelTally { rounds: 0, held: 0, shortfall: 0.0, spare: 0.0 }

// Whether this could be a level's tally in a panel that has scored so many rounds.
internal fn LevelTally.fits(self, rounds: Int) -> Bool {
  1 <= @rounds <= rounds and 0 <= @held <= @rounds and is_total(@shortfall) and is_total(@spare)
}

// Whether `after` is `before` with exactly one more round, that had this bound and this truth.
pub spec fn is_judged(before: LevelTally, after: LevelTally, bound: F64, truth: F64) -> Bool {
  after.rounds == before.rounds + 1
    and if truth <= bound {
      after.held == before.held + 1
        and identical(after.shortfall, before.shortfall)
        and identical(after.spare, before.spare + (bound - truth))
    } else {
      after.held == before.held
        and identical(after.shortfall, before.shortfall + (truth - bound))
        and identical(after.spare, before.spare)
    }
}

internal fn LevelTally.with_round(self, bound: F64, truth: F64) -> LevelTally {
  claim is_judged(self, result, bound, truth)

  if truth <= bound {
    LevelTally { ..self, rounds: @rounds + 1, held: @held + 1, spare: @spare + (bound - truth) }
  } else {
    LevelTally { ..self, rounds: @rounds + 1, shortfall: @shortfall + (truth - bound) }
  }
}
