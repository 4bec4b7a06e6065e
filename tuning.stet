// Chooses the learning rate from the losses, so that callers needn't know their scale.
//
// This follows AdaHedge (de Rooij, van Erven, Grünwald and Koolen, 2014). A round's gap is how far
// the blend's loss was above the mix loss, which is the loss that exponential weights can answer
// for. Gaps come from trusting the weights too much, so the rate is inverse to their total. Unlike
// AdaHedge's, the total fades, or an old panel would be too slow to follow a new leader.

// About how many rounds a predictor is expected to stay the best.
pub type Horizon = Int where it >= 1

// No run gets near this limit, since a loss is at most 4e200.
type Gap = F64 where 0.0 <= it <= 1e300

// A weight that's shrunk by e to the power of this counts for nothing in an F64. Stopping here
// keeps its logarithm small enough to go on learning with, even when the rate is infinite.
const max_penalty = 1000.0

pub type Tuner { pub readonly horizon: Horizon, total_gap: Gap = 0.0, last_gap: Gap = 0.0 }

pub fn Tuner.new(horizon: Horizon) -> Tuner { Tuner { horizon } }

// Returns the learning rate times each excess, which is how much more a predictor lost than the
// round's best did. There have to be at least two.
pub fn Tuner.penalties(self, excesses: [F64]) -> List<F64> {
  temperature = @temperature(excesses.size)
  excesses.map(excess => if excess == 0.0 { 0.0 } else { min(excess / temperature, max_penalty) })
}

// The inverse of the learning rate. It's 0 until there have been gaps, and until then the panel
// follows the last round's winner. The logarithm is what it costs to move to a new leader.
fn Tuner.temperature(self, predictors: Size) -> F64 {
  @total_gap / (F64(predictors) * F64(@horizon)).ln()
}

// Adjusts the rate for a round, given the shares that are about to be shrunk. None may be 0, or the
// mix loss could be infinite.
pub fn Tuner.observe(edit self, shares: [F64], excesses: [F64], blend_excess: F64) {
  require shares.size == excesses.size, shares.all(share => share > 0.0)

  var kept = 0.0
  for at, penalty in @penalties(excesses) { kept += shares[at] * (-penalty).exp() }
  mix_excess = -@temperature(excesses.size) * kept.ln()
  @add_gap(max(blend_excess - mix_excess, 0.0))
}

fn Tuner.add_gap(edit self, gap: Gap) {
  // Counted in full, one wild prediction or truth would stop the learning for thousands of rounds.
  // So a gap may at most double the total, unless the last one was as large.
  believed = min(gap, max(@total_gap, @last_gap))
  @total_gap = @total_gap * (1.0 - 1.0 / F64(@horizon)) + believed
  if gap > 0.0 { @last_gap = gap }
}
