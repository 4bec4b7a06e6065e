// Whether a saved copy keeps all that goes into bounds, and is refused if that's damaged.
import json
import ../panel { Panel }

test "a copy keeps its levels, and is refused if they're bad" {
  var panel = Panel.new()
  panel.set_levels([80, 20], :relative)
  saved = json.encode(panel)
  expect json.decode<Panel>(saved) == panel
  damaged = saved.replace("[20,80]", each("[0,80]", "[20,100]", "[20,20]", "[80,20]", "[20.5]"))
  expect json.decode<Panel>(damaged) fails json.Error { .. }
}
