// Turns past misses into bounds: numbers that the truth should stay at or under.

import ./blending { Usable, is_usable, max_magnitude }

// A lineup's own misses are used once this many are remembered.
const enough_for_lineup = 20

// How often the truth should stay at or under a bound, as a percent.
pub type Level = Int where 1 <= it <= 99

// Whether a miss counts as it is, or as a part of its blend. The second suits jobs of very
// different sizes.
pub type Scale = plain | relative

// The truth should be at or under the value in `level` percent of rounds.
pub data Bound { level: Level, value: F64 }

// Returns what the truth would be if a new blend missed as a past one did, or none if the two can't
// be compared. Rounding aside, a larger miss gives a higher outcome, so the kth outcome is the kth
// miss's.
pub fn outcome(scale: Scale, blend: Usable, past_blend: Usable, past_truth: Usable) -> Usable? {
  miss = past_truth - past_blend
  scaled = match scale {
    :plain => miss
    :relative if blend == 0.0 or past_blend == 0.0 => return none
    :relative => miss / past_blend.abs() * blend.abs()
  }

  // Taking a blend off and adding it back can round to another number.
  if blend == past_blend { return past_truth }
  (blend + scaled).clamp(-max_magnitude, max_magnitude)
}

// Returns a bound for each level that there are enough outcomes for. `own` has those of `all`
// that had the new round's lineup.
pub fn bounds(levels: [Level], take all: List<Usable>, take own: List<Usable>) -> List<Bound> {
  proved require every at in 1..levels.size { levels[at - 1] < levels[at] }

  claim every bound in result { levels.has(bound.level) and is_usable(bound.value) }
  claim are_in_order(result)

  prove levels.strictly_sorted((a, b) => a < b)
  all.sort()
  own.sort()
  var chosen = List<Bound>()
  for at, level in levels {
    invariant every bound in chosen {
      levels[..at].has(bound.level)
        and identical(choose(bound.level, all, own), some(bound.value))
        and is_usable(bound.value)
    }

    value = choose(level, all, own) else continue
    prove every bound in chosen { bound.level < level and bound.value <= value } by {
      choices_rise(bound.level, level, all, own)
    }

    chosen.push(Bound { level, value })
  }

  chosen
}

// Whether the levels rise, and a higher one never has a lower bound.
pub spec fn are_in_order(given: [Bound]) -> Bool {
  every at, higher in given {
    every earlier in 0..at {
      given[earlier].level < higher.level and given[earlier].value <= higher.value
    }
  }
}

proof fn choices_rise(low: Level, high: Level, all: [Usable], own: [Usable]) {
  require low <= high, all.is_sorted(), own.is_sorted()

  claim if choose(low, all, own) is some(lower) and choose(high, all, own) is some(higher) {
    lower <= higher
  }

  prove rank(low, all.size) <= rank(high, all.size)
  prove rank(low, own.size) <= rank(high, own.size)
  prove if low < 50 { rank(low, own.size) <= own.size }
  prove if high >= 50 { rank(high, own.size) >= 1 }
  prove if low >= 50 { rank(low, own.size) >= 1 }
  prove if high < 50 { rank(high, own.size) <= own.size }
}

fn choose(level: Level, all: [Usable], own: [Usable]) -> Usable? {
  if own.size < enough_for_lineup { return pick(level, all) }
  if pick(level, own) is some(value) { return value }

  // Without these limits, it could cross the bound of a level that the lineup has enough for.
  value = try pick(level, all)
  if level < 50 { min(value, own[0]) } else { max(value, own[own.size - 1]) }
}

fn pick(level: Level, sorted: [Usable]) -> Usable? { sorted.get(rank(level, sorted.size) - 1) }

// The new truth is as likely to fall in any of the n + 1 spaces around n sorted outcomes. Rounding
// away from the middle errs toward a high bound that holds, and a low one that doesn't.
fn rank(level: Level, count: Size) -> Int {
  hundredths = level * (count + 1)
  if level < 50 { hundredths / 100 } else { hundredths.ceil_div(100) }
}
