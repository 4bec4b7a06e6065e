import json
import ../helpers { offer, play }
import ../panel { Panel }

// Round 1 is still open, and rounds 2 to 21 are scored.
fn busy_panel() -> Panel {
  var panel = Panel.new(:absolute, horizon: 30)
  _ = offer(edit panel, [("a", 1.5), ("b", 2.5)])
  for n in 0..20 {
    _ = play(edit panel, [("a", 0.1), ("b", 4.0 / 3.0)], F64(n % 3))
  }

  panel
}

test "a restored panel carries on exactly as the original does" {
  var original = busy_panel()
  var restored = json.decode<Panel>(json.encode(original))
  expect restored.score(2, 0.0) fails :already_closed(2)
  original.score(1, 2.0)
  restored.score(1, 2.0)
  expect restored.report() == original.report()
  next: List<(Text, F64)> = [("a", 3.0), ("b", 9.0), ("c", 4.0)]
  expect offer(edit restored, next) == offer(edit original, next)
}

test "a damaged copy is refused" {
  (sound, damaged) = each(
    (`"rounds_opened":21,`, ""),
    (`"rounds_opened":21`, `"rounds_opened":0`),
    (`"horizon":30`, `"horizon":0`),
    (`"total_gap":`, `"total_gap":-`),
    (`"a":1.5`, `"a":1e200`),
    (`{"a":1.5,"b":2.5}`, `{}`),
  )

  saved = json.encode(busy_panel())
  expect saved.contains(sound)
  expect json.decode<Panel>(saved.replace(sound, damaged)) fails json.Error { .. }
}
