// Turns predictions and their shares into one number.

// The largest size of a prediction or a truth. Losses are squared and then summed over any number
// of rounds, and this keeps those sums far from overflowing.
pub const max_magnitude = 1e100

pub type Share = F64 where 0.0 <= it <= 1.0

// Whether a number may be a prediction or a truth. NaN and the infinities may not.
pub fn is_usable(value: F64) -> Bool { -max_magnitude <= value <= max_magnitude }

claim every value: F64 { is_usable(value) == (value.abs() <= 1e100) }

pub type Usable = F64 where is_usable(it)

// Returns the weighted mean of the values, given shares that add up to 1.
pub fn blend(values: [F64], shares: [Share]) -> F64 {
  require values.size == shares.size, values.size > 0
  proved require values.all(value => is_usable(value))

  claim values.any(value => value <= result) and values.any(value => value >= result)

  var mean = 0.0
  for at, value in values {
    invariant not mean.is_nan()

    mean += shares[at] * value
  }

  // Rounding can carry the sum just outside the values, even when they're all the same.
  mean.clamp(values.min() else never, values.max() else never)
}
