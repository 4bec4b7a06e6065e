import ./panel { Forecast, Panel }

// Opens a round that has at least one prediction.
pub fn offer(edit panel: Panel, take predictions: List<(Text, F64)>) -> Forecast {
  panel.open(Map.of_pairs(predictions)) else panic("the round has no predictions")
}

// Opens a round and scores it at once. Returns its blend.
pub fn play(edit panel: Panel, take predictions: List<(Text, F64)>, truth: F64) -> F64 {
  forecast = offer(edit panel, predictions)
  panel.score(forecast.round, truth)
  forecast.blend
}

pub fn weight(panel: Panel, name: Str) -> F64 {
  panel.report().members.first_where(member => member.name == name)?.weight
    else panic("no such member")
}
