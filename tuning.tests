fn after_gaps(gaps: [F64]) -> Tuner {
  var tuner = Tuner.new(4)
  for gap in gaps { tuner.add_gap(gap) }
  tuner
}

test "before any gap, all but the round's best get the largest penalty" {
  expect Tuner.new(100).penalties([0.0, 1e-300, 5.0]) == [0.0, 1000.0, 1000.0]
}

test "a penalty is the excess times a rate that's inverse to the total gap" {
  penalties = after_gaps([8.0, 8.0]).penalties([0.0, 2.0, 1e200])
  expect penalties[0] == 0.0 and penalties[2] == 1000.0
  expect penalties[1].is_near(2.0 * 12.0.ln() / 8.0, 1e-15)
}

test "old gaps fade" {
  expect after_gaps([8.0, 8.0, 0.0]).total_gap == 6.0
  expect after_gaps([8.0, 8.0, 0.0, 1.0]).total_gap == 5.5
}

test "one huge gap isn't believed, even as the first, but two are" {
  expect after_gaps([1e50, 8.0]).total_gap == 8.0
  expect after_gaps([8.0, 8.0, 1e50]).total_gap == 14.0
  expect after_gaps([8.0, 8.0, 1e50, 0.0, 1e50]).total_gap == 1e50
}

test "the gap is the blend's loss above the mix loss, and is never negative" {
  // The rate is ln(8) / 8, so an excess of 8 keeps an eighth of its weight.
  mix_excess = -(0.5 + 0.5 / 8.0).ln() * 8.0 / 8.0.ln()
  (blend_excess, gap) = each((4.0, 4.0 - mix_excess), (1.0, 0.0), (-3.0, 0.0))
  var tuner = after_gaps([8.0, 8.0])
  tuner.observe([0.5, 0.5], [0.0, 8.0], blend_excess)
  expect tuner.total_gap.is_near(6.0 + gap, 1e-12)
}
