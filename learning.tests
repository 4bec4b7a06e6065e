import ./tuning { Tuner }

test "a tie or a round alone is no win, and leaves no trace in the forms or the rate" {
  var weights = Weights.new(100), records = Records.empty()
  var predictions = Map<Text, F64>.of_pairs([("a", 2.0)])
  if each(true, false) { predictions["b"] = -2.0 }
  learn(edit weights, edit records, Map(), predictions, 0.0, each(Loss.all))
  expect weights.forms.is_empty() and weights.tuner == Tuner.new(100)
}
