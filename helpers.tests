import ./panel { Forecast, Panel }

// Opens a round that has at least one prediction.
pub fn offer(edit panel: Panel, take predictions: List<(Text, F64)>) -> Forecast {
  panel.open(Map.of_pairs(predictions)) else panic("the round has no predictions")
}
