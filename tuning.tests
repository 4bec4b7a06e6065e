// For two predictors, its rate is ln(8) / 8, so an excess of 8 keeps an eighth of its weight.
const warm = Tuner { horizon: 4, total_gap: 8.0, last_gap: 1.0, peak: 16.0 }

// Observes rounds in which two predictors have equal shares, and the second loses this much more.
fn after(start: Tuner, excesses: [F64]) -> Tuner {
  var tuner = start
  for excess in excesses { tuner.observe([0.5, 0.5], [0.5, 0.5], [0.0, excess], 0.0) }
  tuner
}

test "before any gap, all but the round's best get a large penalty" {
  penalties = Tuner.new(100).penalties([0.0, 5e-324, 5.0, 10.0])
  expect penalties[0] == 0.0 and penalties[1].is_near(1723.19, 0.01)
  expect penalties[2].is_near(747_049.51, 0.01)
  expect penalties[3].is_near(penalties[2] + 1000.0 * 2.0.ln(), 1e-6)
}

test "a penalty is the excess times a rate that's inverse to the total gap" {
  penalties = warm.penalties([0.0, 2.0, 3000.0])
  expect penalties[0] == 0.0
  expect penalties[1].is_near(2.0 * 12.0.ln() / 8.0, 1e-15)
  expect penalties[2].is_near(3000.0 * 12.0.ln() / 8.0, 1e-12)
}

test "a large penalty is the same at any rate" {
  excesses = [0.0, each(4000.0, 1e200)]
  expect warm.penalties(excesses) == Tuner.new(100).penalties(excesses)
}

test "a large penalty takes a debt to what its excess would cost, and is still large past that" {
  [_, small, huge] = warm.penalties([0.0, 1e4, 1e20]) else never
  expect (small + warm.penalties([0.0, 1e20], small)[1]).is_near(huge, 1e-6)
  expect 1000.0 < warm.penalties([0.0, 1e4], huge)[1] < 2000.0
}

test "old gaps fade" {
  expect after(warm, [0.0]).total_gap == 6.0
  expect after(warm, [0.0, 0.0]).total_gap == 4.5
}

test "a total from larger losses halves each round, unless it had settled" {
  unsettled = Tuner { ..warm, settled_gap: 0.001 }
  expect after(unsettled, List.filled(4, 1e-9)).total_gap.is_near(8.0 * 0.75.powi(4), 1e-6)
  expect after(unsettled, List.filled(10, 1e-9)).total_gap == 4.0 * 16.0 / 1024.0
}

test "a settled total only fades for thirty quiet rounds, and then goes" {
  settled = Tuner { ..warm, peak: 0.0, settled_gap: 8.0, quiet_rounds_left: 30 }
  expect after(settled, List.filled(30, 1e-9)).total_gap.is_near(8.0 * 0.75.powi(30), 1e-8)
  expect after(settled, List.filled(31, 1e-9)).total_gap == 4e-9
  expect after(settled, List.filled(20, 1e-9) + [1.0]).quiet_rounds_left == 30
}

test "the settled gap starts at the total, rises by a twentieth at most, and fades" {
  (start, settled) = each((0.0, 6.0), (1.0, 1.05), (7.0, 6.0), (100.0, 75.0))
  expect after(Tuner { ..warm, settled_gap: start }, [0.0]).settled_gap == settled
}

test "a round's stake is its largest excess, up to three times the weighted mean loss" {
  expect stake([0.5, 0.5], [0.0, 8.0], 0.0) == 8.0
  expect stake([1.0, 0.0], [0.0, 8.0], 5.0) == 8.0
  expect stake([0.75, 0.25, 0.0], [0.0, 8.0, 1e12], 5.0) == 21.0
}

test "noise holds the total up to five times the best loss, or the largest excess if that's less" {
  expect warm.noise_floor([0.0, 100.0], 1.5) == 7.5
  expect warm.noise_floor([0.0, 0.5, 1.5], 100.0) == 7.5
  expect warm.noise_floor([0.0, 100.0], 0.0) == 0.0
}

test "noise raises the total by a quarter at most, or from 0 to the last gap" {
  expect Tuner { ..warm, last_gap: 1e50 }.noise_floor([0.0, 1e50], 1e50) == 10.0
  expect Tuner { ..warm, total_gap: 0.0 }.noise_floor([0.0, 1e50], 1e50) == 1.0
}

test "one huge excess doesn't raise the peak above the total gap" {
  expect after(warm, [1e50]).peak == 8.0
}

test "one huge gap isn't believed, even as the first, but two are" {
  expect after(Tuner.new(4), [1e50, 16.0]).total_gap == 8.0
  expect after(warm, [1e50]).total_gap == after(warm, [8.0]).total_gap
  expect after(warm, [1e50, 0.0, 1e50]).total_gap.is_near(2.5e49, 1e35)
}

test "the gap is the mean loss above the mix loss, and is never negative" {
  mix = -(0.5 + 0.5 / 8.0).ln() * 8.0 / 8.0.ln()
  (share, gap) = each((0.5, 4.0 - mix), (0.75, 6.0 - mix), (0.125, 0.0), (0.0, 0.0))
  var tuner = warm
  tuner.observe([1.0 - share, share], [0.5, 0.5], [0.0, 8.0], 0.0)
  expect tuner.total_gap.is_near(6.0 + gap, 1e-12)
}

test "a first round that leaves no gap counts as one with even shares" {
  var tuner = Tuner.new(4)
  for excess in [8.0, 100.0] {
    tuner.observe([1.0, 0.0], [0.875, 0.125], [0.0, excess], 1.0)
  }

  expect tuner.last_gap == 4.0 and tuner.total_gap == 4.0
}

test "a newcomer's penalty goes by the rate, or by par if that's harsher" {
  expect warm.trial_penalty(each(0.0, 100.0), 100.0, 1, debt: 0.0) == 0.0
  expect warm.trial_penalty(108.0, 100.0, 1, debt: 0.0).is_near(8.0.ln(), 1e-12)
  expect warm.trial_penalty(5.0, 0.5, 1, debt: 0.0) == 9.0
}
