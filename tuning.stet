// Chooses the learning rate from the losses, so that callers needn't know their size.
//
// This follows AdaHedge (de Rooij, van Erven, Grünwald and Koolen, 2014). A round's gap is how far
// the weighted mean of the losses was above their mix loss, a soft minimum that hardens as the rate
// rises. Gaps come from learning too fast, so the rate is inverse to their total. Unlike
// AdaHedge's, the total fades, or an old panel would be too slow to follow a new leader.

import json { Json }
import ./blending { Share }

// About how many rounds a predictor is expected to stay the best.
pub type Horizon = Int where it >= 1

// No run gets near this limit, since a loss is at most 4e200.
type Gap = F64 where 0.0 <= it <= 1e300

// Beside the round's best, a weight that's shrunk by e to the power of this counts for nothing in
// an F64.
const large_penalty = 1000.0

// The smallest F64 above 0.
const smallest_excess = 5e-324

// Logarithms within this of 0 are squashed into the middle half of the range. Any width would keep
// them in order, and this one spreads out those of excesses, which run from -745 to 462.
const squash_width = 100.0

// How many times the weighted mean loss a round's stake may be. In simulations, less than this made
// the blend jumpy on ordinary data, and more made it slow to recover from huge losses.
const max_stake_over_mean = 3.0

// A lead of up to this many times a round's smallest loss may be noise. In simulations, less than
// this let useless predictors in, and more made the blend slow to follow a new leader.
pub const noise_over_best = 5.0

// How fast the noise floor may raise the total gap, so that a few wrong truths don't pass for
// noise.
const max_floor_growth = 1.25

// How many rounds of small losses are taken for a quiet spell, and not for a lasting change.
pub const max_quiet_rounds = 30

type QuietRounds = Int where 0 <= it <= max_quiet_rounds

// How fast the settled gap may rise. In simulations, more than this slowed the recovery from a run
// of wrong truths.
const max_settled_growth = 1.05

// Copies from earlier releases lack the last two fields.
pub type Tuner {
  pub readonly horizon: Horizon,
  total_gap: Gap,
  last_gap: Gap,
  peak: Gap,  // The largest recent stake, which counts for half as much with each round.
  settled_gap: Gap = 0.0,  // This follows the total too slowly to be swayed by a mishap.
  quiet_rounds_left: QuietRounds = 0,
}

pub Tuner is Json

pub fn Tuner.new(horizon: Horizon) -> Tuner {
  Tuner { horizon, total_gap: 0.0, last_gap: 0.0, peak: 0.0 }
}

// Returns the penalty for each excess, which is how much more a predictor lost than the round's
// best did. There have to be at least two. The debt is the penalty that they all bear already.
pub fn Tuner.penalties(self, excesses: [F64], debt: F64 = 0.0) -> List<F64> {
  temperature = @temperature(excesses.size)
  excesses.map(excess => penalty_for(excess, temperature, debt))
}

// Returns the penalty for a newcomer's loss beside some members, whose own was `par`. One round is
// all that's known of it, so doing far worse than par costs it dearly even when the rate is low.
pub fn Tuner.trial_penalty(self, loss: F64, par: F64, members: Size, debt: F64) -> F64 {
  penalty_for(max(loss - par, 0.0), min(@temperature(members + 1), par), debt)
}

// A penalty is the learning rate times the excess, unless that's large.
fn penalty_for(excess: F64, temperature: F64, debt: F64) -> F64 {
  if excess == 0.0 { return 0.0 }
  penalty = excess / temperature
  if penalty < large_penalty { penalty } else { large_penalty_for(excess, debt) }
}

// A large penalty goes by the excess's logarithm, which keeps it small enough to go on learning
// with, even at an infinite rate. That's counted from the smallest excess, so it's never negative.
//
// Large penalties have to stay in order, whichever round they're from, since those who are far
// behind share the blend when the leader abstains. So it's the excesses that add up, and not their
// logarithms: a large penalty only takes a debt to about what this excess alone would cost.
fn large_penalty_for(excess: F64, debt: F64) -> F64 {
  log_excess = excess.ln()
  unpaid = log_excess - smallest_excess.ln() - debt / large_penalty

  // A debt from far larger losses leaves less than nothing unpaid. This smooth maximum then gives
  // the squashed logarithm, so that the penalties are still large and still in order.
  large_penalty * (1.0 + log_of_sum(unpaid, squashed(log_excess)))
}

// Maps any logarithm to between 0 and 1, in order. The fraction is between -1 and 1.
fn squashed(log: F64) -> F64 { (1.0 + log / (squash_width + log.abs())) / 2.0 }

// Returns ln(e^a + e^b), without overflow.
fn log_of_sum(a: F64, b: F64) -> F64 { max(a, b) + (1.0 + (-(a - b).abs()).exp()).ln() }

// The inverse of the learning rate. It's 0 until there have been gaps, and until then the panel
// follows the last round's winner. The logarithm is what it costs to move to a new leader.
pub fn temperature_for(total_gap: F64, predictors: Size, horizon: Horizon) -> F64 {
  total_gap / (F64(predictors) * F64(horizon)).ln()
}

fn Tuner.temperature(self, predictors: Size) -> F64 {
  temperature_for(@total_gap, predictors, @horizon)
}

// Adjusts the rate for a round, given its shares before and after weight was shared back, and its
// smallest loss. None of the shares after may be 0, or the mix loss could be infinite.
pub fn Tuner.observe(edit self, shares: [Share], shared: [F64], excesses: [F64], best: F64) {
  require excesses.size >= 2, shares.size == excesses.size, shared.size == excesses.size
  require shared.all(share => share > 0.0)

  // Counted in full, one wild prediction or truth would stop the learning for thousands of rounds.
  // So no excess counts for more than the total gap, unless the last gap was as large.
  limit = max(@total_gap, @last_gap)
  capped = excesses.map(excess => min(excess, limit))
  believed = @gap(shares, shared, capped)
  whole = @gap(shares, shared, excesses)
  @total_gap = max(@faded(@total_gap) + believed, @noise_floor(excesses, best))
  if whole > 0.0 { @last_gap = whole }

  // A lone member leaves no gap if its first rival failed its trial, and the noise floor needs one
  // to start from. This is the gap that they'd have left with even shares.
  if @last_gap == 0.0 { @last_gap = excesses.sum() / F64(excesses.size) }
  @peak = max(@peak / 2.0, stake(shares, capped, best))
  @forget_larger_losses()
  @settle()
}

// A gap is at most its round's stake. So a total above a horizon of peaks is left over from much
// larger losses, and would take many horizons to fade by itself. What a mishap added goes at once.
// The settled part outlasts a quiet spell, since losses that were usual are likely to come back.
fn Tuner.forget_larger_losses(edit self) {
  var most = @peak * F64(@horizon)
  if most >= @settled_gap {
    @quiet_rounds_left = max_quiet_rounds
  } else if @quiet_rounds_left > 0 {
    @quiet_rounds_left -= 1
    most = @settled_gap
  }

  @total_gap = min(@total_gap, most)
}

fn Tuner.settle(edit self) {
  most = if @settled_gap > 0.0 { max_settled_growth * @settled_gap } else { @total_gap }
  @settled_gap = max(@faded(@settled_gap), min(@total_gap, most))
}

fn Tuner.faded(self, gap: F64) -> F64 { gap * (1.0 - 1.0 / F64(@horizon)) }

// The least that the total gap may be after a round. It takes an excess of about the total to
// overturn a leader. One with no close rival leaves no gaps, so without this the total would fade
// until any predictor could overturn it by chance.
fn Tuner.noise_floor(self, excesses: [F64], best: F64) -> F64 {
  noise = min(best, excesses.max() else never)
  reach = if @total_gap > 0.0 { max_floor_growth * @total_gap } else { @last_gap }
  min(noise_over_best * noise, reach)
}

// How much was at stake in a round. That's its largest excess, unless the predictors that have the
// weight lost far less. Otherwise one that's broken, and rightly ignored, would set every stake.
fn stake(shares: [Share], excesses: [F64], best: F64) -> F64 {
  var mean_loss = best
  for at, excess in excesses { mean_loss += shares[at] * excess }
  min(excesses.max() else never, max_stake_over_mean * mean_loss)
}

fn Tuner.gap(self, shares: [Share], shared: [F64], excesses: [F64]) -> F64 {
  var mean = 0.0, kept = 0.0
  for at, penalty in @penalties(excesses) {
    mean += shares[at] * excesses[at]
    kept += shared[at] * (-penalty).exp()
  }

  mix = -@temperature(excesses.size) * kept.ln()

  // Sharing back can lift the mix loss above the mean, and that's no reason to learn faster.
  max(mean - mix, 0.0)
}
