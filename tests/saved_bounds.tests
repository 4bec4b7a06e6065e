// Whether a saved copy keeps all that goes into bounds, and is refused if that's damaged.
import json
import ../helpers { offer, play }
import ../panel { Panel }

test "a copy keeps its levels, and is refused if they're bad" {
  var panel = Panel.new()
  panel.set_levels([80, 20], :relative)
  saved = json.encode(panel)
  expect json.decode<Panel>(saved) == panel
  damaged = saved.replace("[20,80]", each("[0,80]", "[20,100]", "[20,20]", "[80,20]", "[20.5]"))
  expect json.decode<Panel>(damaged) fails json.Error { .. }
}

test "a copy with an impossible memory or lineup is refused" {
  (sound, damaged) = each(
    (`"truth":7`, `"truth":1e101`),
    (`"lineup":0`, `"lineup":1`),
    (`"lineup":0`, `"lineup":-1`),
    (`"lineups":[["a"]]`, `"lineups":[[]]`),
    (`"lineups":[["a"]]`, `"lineups":[["a"],["a"]]`),
    (`"lineup":["b","c"]`, `"lineup":["c","b"]`),
    (`"lineup":["b","c"]`, `"lineup":["b","d"]`),
    (`"memory":`, `"missing":`),
  )

  var panel = Panel.new()
  _ = play(edit panel, [("a", 1.0)], 7.0)
  _ = offer(edit panel, [("c", 1.0), ("b", 2.0)])
  saved = json.encode(panel)
  expect saved.contains(sound)
  expect json.decode<Panel>(saved.replace(sound, damaged)) fails json.Error { .. }
}

test "a copy that remembers more rounds than it scored, or than 100, is refused" {
  var panel = Panel.new()
  for _ in 0..each(1, 150) { _ = play(edit panel, [("a", 1.0)], 7.0) }
  damaged = json.encode(panel).replace(`"rounds":[`, `"rounds":[{"blend":1,"truth":7,"lineup":0},`)
  expect json.decode<Panel>(damaged) fails json.Error { .. }
}
