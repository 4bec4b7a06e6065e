import ./panel { Bound, Forecast, Panel }

// With few names, generated rounds often overlap.
pub type Name = ann | bo | cy | di

// A horizon that's short enough for a test to outlast.
pub type Span = Int where 1 <= it <= 1000

// A miss is a number of units, and a unit is 10 to the power of an exponent.
pub type Miss = Int where 0 <= it <= 20
pub type Exponent = Int where -60 <= it <= 60

// Opens a round that has at least one prediction.
pub fn offer(edit panel: Panel, take predictions: List<(Text, F64)>) -> Forecast {
  panel.open(Map.of_pairs(predictions)) else panic("the round has no predictions")
}

// Opens a round and scores it at once. Returns its blend.
pub fn play(edit panel: Panel, take predictions: List<(Text, F64)>, truth: F64) -> F64 {
  forecast = offer(edit panel, predictions)
  panel.score(forecast.round, truth)
  forecast.blend
}

pub fn weight(panel: Panel, name: Str) -> F64 {
  panel.report().members.first_where(member => member.name == name)?.weight
    else panic("no such member")
}

pub fn pairs(bounds: [Bound]) -> List<(Int, F64)> {
  bounds.map(bound => (Int(bound.level), bound.value))
}

// Returns the levels and bounds that a round would get, without opening it.
pub fn next_bounds(panel: Panel, take predictions: List<(Text, F64)>) -> List<(Int, F64)> {
  var trial = copy panel
  pairs(offer(edit trial, predictions).bounds)
}

// Returns a panel that has missed by 3, -2, 10 and 0, with these levels throughout.
pub fn after_four_rounds(levels: [Int]) -> Panel {
  var panel = Panel.new()
  panel.set_levels(levels)
  for truth in [103.0, 98.0, 110.0, 100.0] { _ = play(edit panel, [("a", 100.0)], truth) }
  panel
}

// Returns each level in the report, with its rounds, how many held, its shortfall and its spare.
pub fn level_rows(panel: Panel) -> List<(Int, Int, Int, F64, F64)> {
  panel.report().levels.map(row => {
    (Int(row.level), row.tally.rounds, row.tally.held, row.tally.shortfall, row.tally.spare)
  })
}

pub fn member_names(panel: Panel) -> List<Text> {
  panel.report().members.map(member => member.name)
}
