// Measures predictions against the truth, and keeps the totals.

// How much a miss costs. Squared loss punishes large misses most, and suits forecasts of a mean.
pub type Loss = squared | absolute

pub fn Loss.of(self, prediction: F64, truth: F64) -> F64 {
  miss = (prediction - truth).abs()
  match self {
    :squared => miss * miss
    :absolute => miss
  }
}

// A member's total loss beside the blend's, both over just the rounds that the member predicted in.
pub data Tally { rounds: Int, loss: F64, blend_loss: F64 }

pub const no_rounds = Tally { rounds: 0, loss: 0.0, blend_loss: 0.0 }

pub fn Tally.with_round(self, loss: F64, blend_loss: F64) -> Tally {
  Tally { rounds: @rounds + 1, loss: @loss + loss, blend_loss: @blend_loss + blend_loss }
}

// How much more the blend lost than the member did. It's negative if the blend did better.
pub fn Tally.regret(self) -> F64 { @blend_loss - @loss }
