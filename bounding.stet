// Turns past misses into bounds: numbers that the truth should stay at or under.

import ./blending { Usable, max_magnitude }

// A lineup's own misses are used once this many are remembered.
const enough_for_lineup = 20

// How often the truth should stay at or under a bound, as a percent.
pub type Level = Int where 1 <= it <= 99

// Whether a miss counts as it is, or as a part of its blend. The second suits jobs of very
// different sizes.
pub type Scale = plain | relative

// The truth should be at or under the value in `level` percent of rounds.
pub data Bound { level: Level, value: F64 }

// Returns what the truth would be if a new blend missed as a past one did, or none if the two can't
// be compared. A larger miss never gives a lower outcome, so the kth outcome is the kth miss's.
pub fn outcome(scale: Scale, blend: Usable, past_blend: Usable, past_truth: Usable) -> Usable? {
  miss = past_truth - past_blend
  scaled = match scale {
    :plain => miss
    :relative if blend == 0.0 or past_blend == 0.0 => return none
    :relative => miss / past_blend.abs() * blend.abs()
  }

  (blend + scaled).clamp(-max_magnitude, max_magnitude)
}

// Returns a bound for each level that there are enough outcomes for. `own` has those of `all`
// that had the new round's lineup.
pub fn bounds(levels: [Level], take all: List<Usable>, take own: List<Usable>) -> List<Bound> {
  all.sort()
  own.sort()
  levels.filter_map(level => Bound { level, value: try choose(level, all, own) })
}

fn choose(level: Level, all: [Usable], own: [Usable]) -> Usable? {
  if own.size < enough_for_lineup { return pick(level, all) }
  if pick(level, own) is some(value) { return value }

  // Without these limits, it could cross the bound of a level that the lineup has enough for.
  value = try pick(level, all)
  if level < 50 { min(value, own[0]) } else { max(value, own[own.size - 1]) }
}

// The new truth is as likely to fall in any of the n + 1 gaps around n sorted outcomes. Rounding
// away from the middle errs toward a high bound that holds, and a low one that doesn't.
fn pick(level: Level, sorted: [Usable]) -> Usable? {
  hundredths = level * (sorted.size + 1)
  rank = if level < 50 { hundredths / 100 } else { hundredths.ceil_div(100) }
  sorted.get(rank - 1)
}
