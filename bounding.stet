// Turns past misses into bounds: numbers that the truth should stay at or under.

import ./blending { Usable, max_magnitude }

// How often the truth should stay at or under a bound, as a percent.
pub type Level = Int where 1 <= it <= 99

// Whether a miss counts as it is, or as a part of its blend. The second suits jobs of very
// different sizes.
pub type Scale = plain | relative

// The truth should be at or under the value in `level` percent of rounds.
pub data Bound { level: Level, value: F64 }

// Returns what the truth would be if a new blend missed as a past one did. A larger miss never
// gives a lower outcome, so the kth outcome is that of the kth miss.
pub fn outcome(blend: Usable, past_blend: Usable, past_truth: Usable) -> Usable {
  (blend + (past_truth - past_blend)).clamp(-max_magnitude, max_magnitude)
}

// Returns a bound for each level that there are enough outcomes for.
pub fn bounds(levels: [Level], take all: List<Usable>) -> List<Bound> {
  all.sort()
  levels.filter_map(level => Bound { level, value: try pick(level, all) })
}

// The new truth is as likely to fall in any of the n + 1 gaps around n sorted outcomes. Rounding
// away from the middle errs toward a high bound that holds, and a low one that doesn't.
fn pick(level: Level, sorted: [Usable]) -> Usable? {
  hundredths = level * (sorted.size + 1)
  rank = if level < 50 { hundredths / 100 } else { hundredths.ceil_div(100) }
  sorted.get(rank - 1)
}
