// Copies that earlier releases saved, oldest first, and whether each is restored and carries on.
import json
import ../helpers { level_rows, member_names, next_bounds, offer, play, restored, weight }
import ../panel { Panel, Tally }

// The first release wrote this, after scoring round 1 with a truth of 12 and opening round 2.
pub const first_release =
  `{"loss":"squared","weights":{"tuner":{"horizon":100,"total_gap":0,"last_gap":30,"peak":60},`
    + `"logs":{"a":0.6931471805599453,"b":-999.30685281944}},`
    + `"rounds_opened":2,"pending":[[2,{"predictions":{"a":1,"b":2},"blend":1}]],`
    + `"rounds_scored":1,"blend_loss":9,`
    + `"tallies":{"a":{"rounds":1,"loss":4,"blend_loss":9},"b":{"rounds":1,"loss":64,"blend_loss":9}}}`

test "a copy from the first release is restored" {
  var panel = json.decode<Panel>(first_release)
  expect panel.tally("b") == Tally { rounds: 1, loss: 64.0, blend_loss: 9.0 }
  panel.score(2, 4.0)
  expect panel.tally("b") == Tally { rounds: 2, loss: 68.0, blend_loss: 18.0 }
}

test "a member is retired from a round that an older release opened" {
  var panel = json.decode<Panel>(first_release)
  panel.retire("b")
  panel.score(2, 4.0)
  expect panel.tally("a").rounds == 2 and panel.tally("b").rounds == 0
}

// The last release without records wrote this, after 1000 rounds of 101, 105 and 1100 against 100.
const without_records =
  `{"loss":"squared","weights":{"tuner":{"horizon":100,"total_gap":5,"last_gap":333341,`
    + `"peak":3.000000000000311},"logs":{"leader":1.0986122886681056,"close":-31.976637076185774,`
    + `"wild":-759260.1799605428}},"rounds_opened":1000,"pending":[],"rounds_scored":1000,`
    + `"blend_loss":113447.4444444444,"tallies":{`
    + `"leader":{"rounds":1000,"loss":1000,"blend_loss":113447.4444444444},`
    + `"close":{"rounds":1000,"loss":25000,"blend_loss":113447.4444444444},`
    + `"wild":{"rounds":1000,"loss":1000000000,"blend_loss":113447.4444444444}}}`

test "a bad record outlasts an upgrade, and a later save" {
  var panel = json.decode<Panel>(without_records)
  for wild in List.filled(each(0, 1, 2, 10), 1100.0) + [104.0] {
    _ = play(edit panel, [("leader", 101.0), ("close", 105.0), ("wild", wild)], 100.0)
    panel = restored(panel)
  }

  expect offer(edit panel, [("close", 105.0), ("wild", 1100.0)]).blend < 106.0
}

// The last release without bounds wrote this, after the rounds of `after_four_rounds` and opening a
// fifth of a at 100.
const without_bounds =
  `{"loss":"squared","weights":{"tuner":{"horizon":100,"total_gap":0,"last_gap":0,"peak":0,`
    + `"settled_gap":0,"quiet_rounds_left":0},"logs":{"a":0}},"rounds_opened":5,`
    + `"pending":[[5,{"predictions":{"a":100},"blend":100}]],"rounds_scored":4,"blend_loss":113,`
    + `"tallies":{"a":{"rounds":4,"loss":113,"blend_loss":113}},"records":{}}`

test "an older copy has no levels or memory, and its open round is scored but not remembered" {
  var panel = json.decode<Panel>(without_bounds)
  expect panel.levels() == [] and panel.scale() == :plain
  panel.set_levels([50])
  if each(false, true) { panel = restored(panel) }
  panel.score(5, 150.0)
  expect panel.tally("a").rounds == 5 and panel.tally("a").loss == 2613.0
  expect offer(edit panel, [("a", 100.0)]).bounds == []
  panel.score(6, 104.0)
  expect next_bounds(panel, [("a", 100.0)]) == [(50, 104.0)]
}

// The last release without retiring wrote this, after two rounds of 97, 103 and 103 against 100.
// retiring.tests retires a member from it.
pub const without_retiring =
  `{"loss":"squared","weights":{"tuner":{"horizon":100,"total_gap":0,"last_gap":0,"peak":0,`
    + `"settled_gap":0,"quiet_rounds_left":0},"logs":{"a":0,"b":0,"c":0}},"rounds_opened":2,`
    + `"pending":[],"rounds_scored":2,"blend_loss":1.9999999999999432,"tallies":{`
    + `"a":{"rounds":2,"loss":18,"blend_loss":1.9999999999999432},`
    + `"b":{"rounds":2,"loss":18,"blend_loss":1.9999999999999432},`
    + `"c":{"rounds":2,"loss":18,"blend_loss":1.9999999999999432}},"records":{},`
    + `"planner":{"levels":[],"scale":"plain","memory":{"rounds":[`
    + `{"blend":100.99999999999999,"truth":100,"lineup":0},`
    + `{"blend":100.99999999999999,"truth":100,"lineup":0}],`
    + `"lineups":[["a","b","c"]]},"tallies":[]}}`

// The first release with retiring wrote this, after n had joined a and b and then glitched alone.
const after_lone_glitch =
  `{"loss":"squared","weights":{"tuner":{"horizon":100,"total_gap":5,"last_gap":12,"peak":3,`
    + `"settled_gap":5,"quiet_rounds_left":30},"logs":{"a":0.6931471805599,`
    + `"b":-30.032081003595167,"n":0}},"rounds_opened":3,"pending":[],"rounds_scored":3,`
    + `"blend_loss":1000010,"tallies":{"a":{"rounds":2,"loss":2,"blend_loss":10},`
    + `"b":{"rounds":2,"loss":50,"blend_loss":10},"n":{"rounds":2,"loss":1000000,`
    + `"blend_loss":1000001}},"records":{"a":{"losses":[0,0,0,0,1,1]},"b":{"losses":[0,0,0,0,25,`
    + `25]}},"planner":{"levels":[],"scale":"plain","memory":{"rounds":[{"blend":103,`
    + `"truth":100,"lineup":0},{"blend":101,"truth":100,"lineup":0},{"blend":1100,"truth":100,`
    + `"lineup":1}],"lineups":[["a","b"],["n"]]},"tallies":[]},"retired_totals":{"rounds":0,`
    + `"blend_loss":0}}`

test "a glitch in a round alone isn't a bad record after an upgrade either" {
  var panel = json.decode<Panel>(after_lone_glitch)
  offers: List<(Text, F64)> = [("a", 110.0), ("b", 120.0), ("n", 100.0)]
  _ = play(edit panel, offers, 100.0)
  expect offer(edit panel, offers).blend < 100.1
}

// The first release with forms wrote this, which has every field. Round 3 is open, and c has been
// retired from it.
pub const with_forms =
  `{"loss":"absolute","weights":{"tuner":{"horizon":100,"total_gap":0,"last_gap":1.5,`
    + `"peak":0,"settled_gap":0,"quiet_rounds_left":30},"logs":{"a":0.6931471805599452,`
    + `"b":-746825.6731353205,"n":-1.1102230246251565e-16},`
    + `"forms":{"a":{"setback":{"value":4e+200,"age":1,"largest_since":0},`
    + `"hardness":{"value":4e+200,"age":1,"largest_since":1}},"b":{"setback":{"value":4e+200,`
    + `"age":1,"largest_since":4},"hardness":{"value":4e+200,"age":1,"largest_since":1}}}},`
    + `"rounds_opened":3,"pending":[[3,{"predictions":{"a":102,"c":102},"blend":102,`
    + `"bounds":[{"level":50,"value":103}],"lineup":["a","c"],"retired":["c"]}]],`
    + `"rounds_scored":2,"blend_loss":3,"tallies":{"a":{"rounds":1,"loss":1,"blend_loss":2},`
    + `"b":{"rounds":1,"loss":5,"blend_loss":2},"n":{"rounds":1,"loss":1,"blend_loss":1}},`
    + `"records":{"a":{"losses":[0,0,0,0,0,1],"is_provisional":false,"flukes":[]},`
    + `"b":{"losses":[0,0,0,0,0,5],"is_provisional":false,"flukes":[]},"n":{"losses":[0,0,0,0,0,`
    + `1],"is_provisional":true,"flukes":[]}},"planner":{"levels":[50],"scale":"plain",`
    + `"memory":{"rounds":[{"blend":102,"truth":100,"lineup":0},{"blend":100,"truth":101,`
    + `"lineup":1}],"lineups":[["a","b","c","d"],["n"]]},"tallies":[[50,{"rounds":1,"held":0,`
    + `"shortfall":3,"spare":0}]]},"retired_totals":{"rounds":2,"blend_loss":3}}`

test "a copy that has every field is saved again as the same text, and carries on" {
  var panel = json.decode<Panel>(with_forms)
  expect json.encode(panel) == with_forms
  panel.score(3, 103.0)
  expect panel.report().rounds_scored == 3 and panel.report().blend_loss == 4.0
  expect member_names(panel) == ["a", "b", "n"]
  for (name, share) in [("a", 2.0 / 3.0), ("b", 0.0), ("n", 1.0 / 3.0)] {
    expect weight(panel, name).is_near(share, 1e-12)
  }

  expect panel.tally("a") == Tally { rounds: 2, loss: 2.0, blend_loss: 3.0 }
  expect level_rows(panel) == [(50, 2, 1, 3.0, 0.0)]
}
