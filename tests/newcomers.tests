// Whether a newcomer can be tried out without upsetting the members.
import ../helpers { Name, Span, names_in, offer, play, seasoned, share_of, weight }
import ../panel { Loss, Panel }

test "a wild newcomer spoils neither its first blend nor its second" {
  var panel = Panel.new(each(Loss.all))
  for _ in 0..100 { _ = play(edit panel, [("a", 99.0), ("b", 101.0)], 100.0) }
  offers: List<(Text, F64)> = [("a", 99.0), ("b", 101.0), ("new", 1e6)]
  expect play(edit panel, offers, 100.0) == 100.0
  expect panel.report().members.any(member => member.name == "new" and member.tally.rounds == 1)
  expect 99.0 <= offer(edit panel, offers).blend <= 101.0
}

test "newcomers beside no member are averaged" {
  var panel = Panel.new(each(Loss.all))
  expect offer(edit panel, [("a", 10.0), ("b", 20.0)]).blend == 15.0
}

test "newcomers beside no member start at the members' mean weight, and learn from their round" {
  var panel = Panel.new(each(Loss.all))
  _ = play(edit panel, [("a", 100.0), ("b", 100.0)], 100.0)
  expect play(edit panel, [("n", 100.0), ("m", 110.0)], 100.0) == 105.0
  for (name, share) in [("a", 0.25), ("b", 0.25), ("n", 0.5), ("m", 0.0)] {
    expect weight(panel, name).is_near(share, 1e-12)
  }
}

// README.md gives this as a limit.
test "a trial in which everyone ties gives even a wild newcomer a full share" {
  var panel = Panel.new(each(Loss.all))
  for _ in 0..100 { _ = play(edit panel, [("a", 99.0), ("b", 101.0)], 100.0) }
  _ = play(edit panel, [("a", 0.0), ("b", 0.0), ("n", 0.0)], 0.0)
  for name in ["a", "b", "n"] { expect weight(panel, name).is_near(1.0 / 3.0, 1e-12) }
  expect offer(edit panel, [("a", 99.0), ("b", 101.0), ("n", 1e6)]).blend.is_near(333_400.0, 1e-6)
}

test "a newcomer takes a part of an abstainer's weight only if it does well" {
  (truth, left) = each((0.0, 1.0 / 2.0), (5.0, 1.0 / 3.0), (10.0, 1.0 / 3.0))
  var panel = Panel.new()
  _ = play(edit panel, [("a", 1.0), ("b", 1.0)], 1.0)
  _ = play(edit panel, [("a", 0.0), ("new", 10.0)], truth)
  expect weight(panel, "b").is_near(left, 1e-12)
}

test "a newcomer has no share beside members, whoever abstains" {
  var panel = seasoned()
  for _ in 0..200 {
    _ = play(edit panel, [("a", 1.0), ("b", 50.0), ("c", 90.0)], 1.0)
  }

  expect offer(edit panel, [("a", 0.0), ("b", 0.0), ("new", 3.0)]).blend == 0.0
  expect offer(edit panel, [("b", 0.0), ("c", 0.0), ("new", 3.0)]).blend == 0.0
  expect offer(edit panel, [("new", 0.0), ("newer", 3.0)]).blend == 1.5
}

test "beating newcomers gains a member nothing on one that's away" {
  var panel = Panel.new(each(Loss.all))
  _ = play(edit panel, [("a", 100.0), ("b", 100.0)], 100.0)
  for n in 0..10 {
    _ = play(edit panel, [("a", 100.0), ("new {n}", 110.0)], 100.0)
  }

  expect offer(edit panel, [("a", 0.0), ("b", 100.0)]).blend == 50.0
}

test "a good newcomer soon leads" {
  var panel = Panel.new(each(Loss.all))
  for round in 0..110 {
    var offers: List<(Text, F64)> = [("a", 90.0), ("b", 120.0)]
    if round >= 100 { offers.push(("new", 100.0)) }
    _ = play(edit panel, offers, 100.0)
  }

  expect weight(panel, "new") > 0.5
}

fn led_by_a(loss: Loss) -> Panel {
  var panel = Panel.new(loss)
  for _ in 0..100 {
    _ = play(edit panel, [("a", 101.0), ("b", 105.0), ("c", 94.0)], 100.0)
  }

  panel
}

test "a newcomer that's scored alone doesn't take a retired leader's place" {
  var panel = led_by_a(each(Loss.all))
  before = share_of(panel, "c", ["b"])
  panel.retire("a")
  _ = play(edit panel, [("n", 130.0)], 100.0)
  expect weight(panel, "n").is_near(1.0 / 3.0, 1e-12)
  expect share_of(panel, "c", ["b"]) == before
  expect offer(edit panel, [("b", 105.0), ("c", 94.0), ("n", 130.0)]).blend < 113.4
}

test "nor does one that was on trial beside just that leader" {
  var panel = led_by_a(each(Loss.all))
  round = offer(edit panel, [("a", 101.0), ("n", 130.0)]).round
  panel.retire("a")
  panel.score(round, 100.0)
  expect weight(panel, "n").is_near(1.0 / 3.0, 1e-12)
}

test "nor do two that are scored together" {
  var panel = led_by_a(each(Loss.all))
  panel.retire("a")
  _ = play(edit panel, [("n", 130.0), ("m", 130.0)], 100.0)
  expect weight(panel, each("n", "m")).is_near(0.25, 1e-12)
}

const misses = [0.0, 0.1, -0.1, 1.0, -3.0, 20.0, 1e6, -1e100]
type MissIndex = Int where 0 <= it < misses.size

// A round's members, of whom there's at least one, and its newcomers. The truth is 0.
data Trial { first: (Name, MissIndex), others: List<(Name, MissIndex)>, newcomers: List<MissIndex> }

fn Trial.member_offers(self) -> List<(Text, F64)> {
  Map<Text, F64>
    .of([@first] + @others, ((name, index)) => (name.name, misses[index]))
    .map((name, value) => (copy name, value))
}

fn Trial.newcomer_offers(self, round: Int) -> List<(Text, F64)> {
  List.filled_by(@newcomers.size, at => ("new {round} {at}", misses[@newcomers[at]]))
}

fn level_members(loss: Loss, horizon: Span) -> Panel {
  var panel = Panel.new(loss, horizon)
  _ = play(edit panel, Name.all.map(name => (copy name.name, 0.0)), 0.0)
  panel
}

// No newcomer comes back, so anything that one left behind would show in a later blend.
test "the members go on exactly as they would have without the newcomers" (
  loss: Loss,
  horizon: Span,
  trials: List<Trial>,
) {
  var tried = level_members(loss, horizon), untried = level_members(loss, horizon)
  for round, trial in trials {
    members = trial.member_offers()
    expect play(edit tried, trial.newcomer_offers(round) + members, 0.0)
      == play(edit untried, members, 0.0)

    for one in Name.all {
      for other in Name.all {
        rival: List<Text> = [other.name]
        expect share_of(tried, one.name, rival) == share_of(untried, one.name, rival)
      }
    }
  }
}

test "a newcomer starts with the members' mean weight at most, and far less if it did far worse" (
  loss: Loss,
  horizon: Span,
  trials: List<Trial>,
) {
  var panel = level_members(loss, horizon)
  for round, trial in trials {
    members = trial.member_offers()
    _ = play(edit panel, members + trial.newcomer_offers(round), 0.0)
    sizes = members.map(((_, value)) => value.abs())
    for (name, value) in trial.newcomer_offers(round) {
      // This is its weight over the members' total, however far behind they all are.
      share = share_of(panel, name, names_in(members))
      over_mean = F64(members.size) * share / (1.0 - share)
      expect over_mean <= 1.0 + 1e-6
      if sizes.all(size => value.abs() <= size) { expect over_mean.is_near(1.0, 1e-6) }
      if sizes.all(size => value.abs() > 9.0 * size) { expect over_mean < 0.001 }
    }
  }
}

test "newcomers beside no member add the members' mean weight each, whoever has been retired" (
  loss: Loss,
  horizon: Span,
  trials: List<(Trial, Name?)>,
) {
  var panel = level_members(loss, horizon)
  for round, (trial, leaving) in trials {
    _ = play(edit panel, trial.member_offers(), 0.0)
    if leaving is some(who) and panel.tally(who.name).rounds > 0 { panel.retire(who.name) }
    newcomers = trial.newcomer_offers(round)
    if newcomers.is_empty() { continue }

    _ = play(edit panel, newcomers, 0.0)
    fair = F64(newcomers.size) / F64(panel.report().members.size)
    expect newcomers.sum(((name, _)) => weight(panel, name)).is_near(fair, 1e-9)
  }
}
