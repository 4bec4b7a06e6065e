// Whether each round gets the bounds that it should, on examples that were worked by hand.
import ../helpers { after_four_rounds, next_bounds, offer, pairs, play }
import ../panel { Panel }

test "a level gets a bound once there are enough misses for it" {
  var panel = Panel.new()
  panel.set_levels([80, 20, 50])
  expect offer(edit panel, [("a", 100.0)]).bounds == []
  panel.score(1, 103.0)
  for truth in [98.0, 110.0, 100.0] {
    forecast = offer(edit panel, [("a", 100.0)])
    expect pairs(forecast.bounds) == [(50, 103.0)]
    expect forecast.bound(50) == 103.0 and forecast.bound(80) is none
    panel.score(forecast.round, truth)
  }

  fifth = offer(edit panel, [("a", 200.0)])
  expect pairs(fifth.bounds) == [(20, 198.0), (50, 203.0), (80, 210.0)]
  expect panel.recorded(5)?.bounds == fifth.bounds
}

test "misses are remembered with or without levels, and no levels give no bounds" {
  var panel = after_four_rounds([])
  panel.set_levels([49, 50])
  expect next_bounds(panel, [("a", 200.0)]) == [(49, 200.0), (50, 203.0)]
  panel.set_levels([])
  expect next_bounds(panel, [("a", 200.0)]) == []
}

test "a miss is forgotten after 100 more rounds are scored, and discarded ones don't count" {
  discards = each(0, 2)
  var panel = Panel.new()
  panel.set_levels([99])
  for scored in 1..=101 {
    _ = play(edit panel, [("a", 100.0)], if scored == 1 { 1100.0 } else { 101.0 })
    for _ in 0..discards { panel.discard(offer(edit panel, [("a", 100.0)]).round) }
    expect next_bounds(panel, [("a", 100.0)]) == match scored {
      99 | 100 => [(99, 1100.0)]
      101 => [(99, 101.0)]
      else => []
    }
  }
}

test "the first round to be forgotten is the first that was scored" {
  var panel = Panel.new()
  panel.set_levels([99])
  for _ in 0..101 { _ = offer(edit panel, [("a", 100.0)]) }
  panel.score(101, 1100.0)
  for round in 1..=100 { panel.score(round, 101.0) }
  expect next_bounds(panel, [("a", 100.0)]) == [(99, 101.0)]
}

test "a bound is held within the usable range" {
  edge = each(1e100, -1e100)
  var panel = Panel.new()
  panel.set_levels([50])
  _ = play(edit panel, [("a", -edge)], edge)
  expect next_bounds(panel, [("a", edge)]) == [(50, edge)]
}
