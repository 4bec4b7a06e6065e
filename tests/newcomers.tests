// Whether a newcomer can be tried out without upsetting the members.
import ../helpers { offer, play, weight }
import ../panel { Loss, Panel }

test "a wild newcomer spoils neither its first blend nor its second" {
  var panel = Panel.new(each(Loss.all))
  for _ in 0..100 { _ = play(edit panel, [("a", 99.0), ("b", 101.0)], 100.0) }
  offers: List<(Text, F64)> = [("a", 99.0), ("b", 101.0), ("new", 1e6)]
  expect play(edit panel, offers, 100.0) == 100.0
  expect panel.report().members.any(member => member.name == "new" and member.tally.rounds == 1)
  expect 99.0 <= offer(edit panel, offers).blend <= 101.0
}

test "newcomers beside no member are averaged" {
  var panel = Panel.new(each(Loss.all))
  expect offer(edit panel, [("a", 10.0), ("b", 20.0)]).blend == 15.0
}

test "beating newcomers gains a member nothing on one that's away" {
  var panel = Panel.new(each(Loss.all))
  _ = play(edit panel, [("a", 100.0), ("b", 100.0)], 100.0)
  for n in 0..10 {
    _ = play(edit panel, [("a", 100.0), ("new {n}", 110.0)], 100.0)
  }

  expect offer(edit panel, [("a", 0.0), ("b", 100.0)]).blend == 50.0
}

test "a good newcomer soon leads" {
  var panel = Panel.new(each(Loss.all))
  for round in 0..110 {
    var offers: List<(Text, F64)> = [("a", 90.0), ("b", 120.0)]
    if round >= 100 { offers.push(("new", 100.0)) }
    _ = play(edit panel, offers, 100.0)
  }

  expect weight(panel, "new") > 0.5
}
