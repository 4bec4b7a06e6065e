// Whether a saved copy keeps all that goes into bounds, and is refused if that's damaged.
import json
import ../helpers { after_four_rounds, level_rows, next_bounds, offer, pairs, play, restored }
import ../panel { Panel }

test "a copy keeps its levels, and is refused if they're bad" {
  var panel = Panel.new()
  panel.set_levels([80, 20], :relative)
  saved = json.encode(panel)
  expect json.decode<Panel>(saved) == panel
  damaged = saved.replace("[20,80]", each("[0,80]", "[20,100]", "[20,20]", "[80,20]", "[20.5]"))
  expect json.decode<Panel>(damaged) fails json.Error { .. }
}

test "a copy with an impossible memory or lineup is refused" {
  (sound, damaged) = each(
    (`"truth":7`, `"truth":1e101`),
    (`"lineup":0`, `"lineup":1`),
    (`"lineup":0`, `"lineup":-1`),
    (`"lineups":[["a"]]`, `"lineups":[[]]`),
    (`"lineups":[["a"]]`, `"lineups":[["a"],["a"]]`),
    (`"lineups":[["a"]]`, `"lineups":[["a"],["b"]]`),
    (`"lineup":["b","c"]`, `"lineup":["c","b"]`),
    (`"lineup":["b","c"]`, `"lineup":["b","d"]`),
    (`"memory":`, `"missing":`),
  )

  var panel = Panel.new()
  _ = play(edit panel, [("a", 1.0)], 7.0)
  _ = offer(edit panel, [("c", 1.0), ("b", 2.0)])
  saved = json.encode(panel)
  expect saved.contains(sound)
  expect json.decode<Panel>(saved.replace(sound, damaged)) fails json.Error { .. }
}

test "a copy that remembers more rounds than it scored, or than 100, is refused" {
  var panel = Panel.new()
  for _ in 0..each(1, 150) { _ = play(edit panel, [("a", 1.0)], 7.0) }
  damaged = json.encode(panel).replace(`"rounds":[`, `"rounds":[{"blend":1,"truth":7,"lineup":0},`)
  expect json.decode<Panel>(damaged) fails json.Error { .. }
}

test "a copy is refused if a round's bounds are out of order or out of range" {
  (sound, damaged) = each(
    (`"value":203`, `"value":197`),
    (`"value":203`, `"value":211`),
    (`"value":203`, `"value":"NaN"`),
    (`"value":210`, `"value":1e101`),
    (`"level":50`, `"level":20`),
    (`"level":50`, `"level":81`),
    (`"level":80`, `"level":100`),
  )

  var panel = after_four_rounds([20, 50, 80])
  _ = offer(edit panel, [("a", 200.0)])
  saved = json.encode(panel)
  expect saved.contains(sound) and json.decode<Panel>(saved) == panel
  expect json.decode<Panel>(saved.replace(sound, damaged)) fails json.Error { .. }
}

test "a miss that's too many times its blend for a float is saved, and gives the furthest bound" {
  edge = each(1e100, -1e100)
  var panel = Panel.new()
  panel.set_levels([50], :relative)
  expect panel.set_levels(each([0], [100], [90, 90])) fails _
  _ = play(edit panel, [("a", 1e-300)], edge)
  panel = restored(panel)
  expect next_bounds(panel, [("a", 5.0)]) == [(50, edge)]
  expect next_bounds(panel, [("a", 0.0)]) == []
  panel.set_levels([])
  expect next_bounds(panel, [("a", 5.0)]) == []
}

test "a round is judged by the bounds that it was given, after new levels and a restore" {
  var panel = after_four_rounds([80, 20, 50])
  for _ in 5..=6 { _ = offer(edit panel, [("a", 200.0)]) }
  panel.set_levels([60])
  panel = restored(panel)
  for round in 5..=6 {
    expect pairs((panel.recorded(round) else never).bounds)
      == [(20, 198.0), (50, 203.0), (80, 210.0)]
  }

  panel.score(6, 500.0)
  panel.score(5, 205.0)
  expect level_rows(panel)
    == [(20, 2, 0, 309.0, 0.0), (50, 5, 2, 306.0, 8.0), (80, 2, 1, 290.0, 5.0)]

  expect next_bounds(panel, [("a", 200.0)]) == [(60, 210.0)]
}

test "a copy is refused if a level's tally is impossible" {
  (sound, damaged) = each(
    (`"held":3`, `"held":5`),
    (`"held":3`, `"held":-1`),
    (`"rounds":4,"held"`, `"rounds":6,"held"`),
    (`"rounds":1,"held":0`, `"rounds":0,"held":0`),
    (`"shortfall":7`, `"shortfall":-7`),
    (`"spare":8`, `"spare":"Infinity"`),
    (`[80,{`, `[100,{`),
    (`[80,{`, `[50,{`),
  )

  var panel = after_four_rounds([80, 20, 50])
  _ = play(edit panel, [("a", 200.0)], 203.0)
  saved = json.encode(panel)
  expect saved.contains(sound) and json.decode<Panel>(saved) == panel
  expect json.decode<Panel>(saved.replace(sound, damaged)) fails json.Error { .. }
}
