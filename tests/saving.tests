import json
import ../helpers { Name, after_four_rounds, offer, play, restored }
import ./old_copies { first_release, with_forms }
import ../panel { Loss, Panel, Scale }

// Round 1 is still open, and rounds 2 to 21 are scored.
fn busy_panel() -> Panel {
  var panel = Panel.new(:absolute, horizon: 30)
  _ = offer(edit panel, [("a", 1.5), ("b", 2.5)])
  for n in 0..20 {
    _ = play(edit panel, [("a", 0.1), ("b", 4.0 / 3.0)], F64(n % 3))
  }

  panel
}

test "a restored panel carries on exactly as the original does" {
  var original = busy_panel()
  var resumed = restored(original)
  expect resumed.score(2, 0.0) fails :already_closed(2)
  original.score(1, 2.0)
  resumed.score(1, 2.0)
  expect resumed.report() == original.report()
  next: List<(Text, F64)> = [("a", 3.0), ("b", 9.0), ("c", 4.0)]
  expect offer(edit resumed, next) == offer(edit original, next)
}

test "a damaged copy is refused" {
  (sound, damaged) = each(
    (`"rounds_opened":21,`, ""),
    (`"rounds_opened":21`, `"rounds_opened":0`),
    (`"horizon":30`, `"horizon":0`),
    (`"total_gap":`, `"total_gap":-`),
    (`"settled_gap":`, `"settled_gap":-`),
    (`"quiet_rounds_left":`, `"quiet_rounds_left":9`),
    (`"losses":[`, `"losses":[-`),
    (`"losses":[`, `"losses":[0,`),
    (`"a":1.5`, `"a":1e200`),
    (`{"a":1.5,"b":2.5}`, `{}`),
  )

  saved = json.encode(busy_panel())
  expect saved.contains(sound)
  expect json.decode<Panel>(saved.replace(sound, damaged)) fails json.Error { .. }
}

// Returns what a user is told about a copy with this damage.
fn refusal_of(sound: Str, damaged: Str) -> Text {
  _ = json.decode<Panel>(with_forms.replace(sound, damaged)) catch e { return "{e}" }
  "restored"
}

test refusal_of {
  `"peak":0`, `"peak":-1`      => `"weights.tuner.peak": must be 0.0 to 1e300`
  `"flukes":[]`, `"flukes":3`  => `"records.*.flukes": must be a list`
  `opened":3`, `opened":-3`    => `breaks a rule on "rounds_opened"`
  `opened":3`, `opened":2`     => `breaks a rule on "rounds_opened" and "pending"`
  `loss":3,`, `loss":-3,`      => `breaks a rule on "blend_loss"`
  `"logs":{`, `"logs":{"z":0,` => `breaks a rule on "weights" and "tallies"`
}

test "a copy that contradicts itself is refused" {
  (sound, damaged) = each(
    // The blend of round 2 is outside its predictions.
    (`"blend":1}`, `"blend":99}`),
    (`"blend":1}`, `"blend":0.5}`),

    // Of the two rounds, one is still open, and the other is in the tallies.
    (`"rounds_scored":1`, `"rounds_scored":-5`),
    (`"rounds_scored":1`, `"rounds_scored":0`),
    (`"rounds_scored":1`, `"rounds_scored":2`),
    (`"rounds_scored":1`, `"rounds_scored":9223372036854775807`),

    // A total is impossible, or is more than the panel's.
    (`"blend_loss":9,`, `"blend_loss":-9,`),
    (`"blend_loss":9,`, `"blend_loss":"Infinity",`),
    (`"a":{"rounds":1`, `"a":{"rounds":-1`),
    (`"a":{"rounds":1`, `"a":{"rounds":0`),
    (`"a":{"rounds":1`, `"a":{"rounds":2`),
    (`"loss":4,`, `"loss":-4,`),
    (`"loss":4,`, `"loss":"NaN",`),
    (`"loss":4,`, `"loss":"Infinity",`),
    (`"loss":4,"blend_loss":9`, `"loss":4,"blend_loss":-9`),
    (`"loss":4,"blend_loss":9`, `"loss":4,"blend_loss":10`),

    // A member has a tally and no weight, or a weight and no tally.
    (`,"b":-999.30685281944`, ""),
    (`"logs":{`, `"logs":{"c":0,`),
  )

  expect first_release.contains(sound)
  expect json.decode<Panel>(first_release.replace(sound, damaged)) fails json.Error { .. }
}

test "a copy with no scored rounds has no loss, and one with no members has no scored rounds" {
  var panel = Panel.new()
  panel.discard(offer(edit panel, [("a", 1.0)]).round)
  field = each("rounds_scored", "blend_loss")
  damaged = json.encode(panel).replace("\"{field}\":0", "\"{field}\":1")
  expect json.decode<Panel>(damaged) fails json.Error { .. }
}

const extremes: List<Text> = [
  "0",
  "1",
  "-1",
  "5e-324",
  "1e100",
  "1e300",
  "1.7976931348623157e308",
  "-1.7976931348623157e308",
  "9223372036854775806",
  "9223372036854775807",
  `"NaN"`,
]

// Replaces some of the numbers in a saved copy. Each edit has a number's position, and its new
// text.
fn with_numbers(saved: Str, edits: [(Int, Text)]) -> Text {
  var damaged = "", position = 0
  for at, piece in saved.split(':').list() {
    if at > 0 { damaged.add(":") }
    end = piece.find_in(ascii_set(",}")) else 0
    if piece[..end].to_float() is none {
      damaged.add(piece)
      continue
    }

    damaged.add((edits.first_where(((place, _)) => place == position)?.1 else piece[..end]))
    damaged.add(piece[end..])
    position += 1
  }

  damaged
}

// Plays rounds with large and small losses and then retires everyone, with a save after each.
fn expect_to_work(take panel: Panel) {
  for round in panel.open_rounds() { panel.score(round, 1e100) }
  for truth in [0.0, 1.0, -1e100, 1e100, 3.0] {
    if panel.rounds_opened == Int.max_value() {
      expect offer(edit panel, [("a", 1.0)]) fails :out_of_rounds
      return
    }

    blend = play(edit panel, [("a", 1.0), ("b", truth / 2.0), ("c", 2.0)], truth)
    expect min(truth / 2.0, 1.0) <= blend <= max(truth / 2.0, 2.0)
    expect panel.report().members.sum(member => member.weight).is_near(1.0, 1e-12)
    expect restored(panel) == panel
  }

  for member in panel.report().members {
    panel.retire(member.name)
    expect restored(panel) == panel
  }
}

// Whether `with_numbers` finds exactly this many numbers, so that a test can damage them all.
fn has_numbers(saved: Str, count: Int) -> Bool {
  with_numbers(saved, [(count - 1, "7")]) != saved and with_numbers(saved, [(count, "7")]) == saved
}

test "a copy with any one or two numbers damaged is refused, or works" {
  count = 18
  expect has_numbers(first_release, count)
  first = each(0..count)
  second = each(first..count)
  damaged = with_numbers(first_release, [(first, each(extremes)), (second, each(extremes))])
  if json.try_decode<Panel>(damaged) is some(panel) { expect_to_work(panel) }
}

test "a copy with records is refused or works, with any one number damaged or its records huge" {
  saved = json.encode(busy_panel())
  count = 94
  expect has_numbers(saved, count)
  damaged = with_numbers(saved, [(each(0..count), each(extremes))])
  (before, rest) = damaged.cut_text(`"losses":[`)
  (_, after) = (rest else never).cut(']')
  losses = List.filled(6, each(extremes)).join(",")
  for text in [copy damaged, "{before}\"losses\":[{losses}]{after else never}"] {
    if json.try_decode<Panel>(text) is some(panel) { expect_to_work(panel) }
  }
}

test "a copy with bounds is refused or works, with any one number damaged" {
  var panel = after_four_rounds([20, 50, 80])
  panel.set_levels([20, 50, 80], each(Scale.all))
  _ = offer(edit panel, [("a", 200.0)])
  saved = json.encode(panel)
  count = 39
  expect has_numbers(saved, count)
  damaged = with_numbers(saved, [(each(0..count), each(extremes))])
  if json.try_decode<Panel>(damaged) is some(accepted) { expect_to_work(accepted) }
}

test "a panel that has used every round number refuses to open another" {
  last = Int.max_value()
  var panel = json.decode<Panel>(first_release.replace(`opened":2`, "opened\":{last - 1}"))
  expect offer(edit panel, [("a", 1.0)]).round == last
  expect offer(edit panel, [("a", 1.0)]) fails :out_of_rounds
  expect panel.open(Map()) is none
  panel.score(last, 1.0)
}

fn with_totals(panel: Panel, rounds: Int, blend_loss: F64) -> Text {
  report = panel.report()
  saved = json.encode(panel)
  totals =
    "\"rounds_scored\":{report.rounds_scored},\"blend_loss\":{json.encode(report.blend_loss)},"
  expect saved.contains(totals)
  saved
    .replace(totals, "\"rounds_scored\":{rounds},\"blend_loss\":{json.encode(blend_loss)},")
    .replace("\"rounds_opened\":{panel.rounds_opened},", "\"rounds_opened\":{rounds},")
}

test "a copy whose totals are more than its tallies account for is refused" {
  var panel = Panel.new()
  _ = play(edit panel, [("a", 1.0), ("b", 3.0)], 0.0)
  expect json.decode<Panel>(with_totals(panel, 1, 4.0)) == panel
  (rounds, blend_loss) = each((1, 400.0), (50, 4.0))
  expect json.decode<Panel>(with_totals(panel, rounds, blend_loss)) fails json.Error { .. }
}

// These misses are so different that the sums of their losses round.
const sizes = [0.0, 0.1, 0.7, 3.0, 1e8, 1.3e16, 1e100, 1e-155, 5e-324]
type SizeIndex = Int where 0 <= it < sizes.size

test "a copy's totals may reach what its tallies add up to, and go no further" (
  loss: Loss,
  rounds: List<(Name, Name, SizeIndex)>,
) {
  var panel = Panel.new(loss)
  for (one, other, index) in rounds {
    _ = play(edit panel, [(copy one.name, sizes[index]), (copy other.name, sizes[index])], 0.0)
    expect restored(panel) == panel
    members = panel.report().members
    most_rounds = members.sum(member => member.tally.rounds)
    most_loss = members.sum(member => member.tally.blend_loss)
    expect json.try_decode<Panel>(with_totals(panel, most_rounds, most_loss)) is not none
    expect json.try_decode<Panel>(with_totals(panel, most_rounds + 1, most_loss)) is none
    too_much = most_loss * (1.0 + 1e-11) + 5e-324
    expect json.try_decode<Panel>(with_totals(panel, most_rounds, too_much)) is none
  }
}

// Each small loss is just over half of the total's last digit, so it always rounds up there.
test "a copy is restored though every round's rounding went the same way" {
  (first, small) = each((1.0, 1.2e-16), (1e100, 1e84))
  var panel = Panel.new(:absolute)
  _ = play(edit panel, [("a", first)], 0.0)
  for _ in 0..100_000 { _ = play(edit panel, [("b", small)], 0.0) }
  expect restored(panel) == panel
}

test "a copy's totals may reach what its members and the retired account for, and go no further" {
  var panel = Panel.new()
  _ = play(edit panel, [("a", 2.0)], 0.0)
  _ = play(edit panel, [("b", 3.0)], 0.0)
  panel.retire("b")
  expect json.decode<Panel>(with_totals(panel, 2, 13.0)) == panel
  (rounds, blend_loss) = each((2, 13.001), (3, 13.0))
  expect json.decode<Panel>(with_totals(panel, rounds, blend_loss)) fails json.Error { .. }
}

test "a copy is refused if its retired totals are impossible" {
  var panel = json.decode<Panel>(first_release)
  panel.retire("b")
  saved = json.encode(panel)
  sound = `{"rounds":1,"blend_loss":9}`
  damaged = each(
    `{"rounds":-1,"blend_loss":9}`,
    `{"rounds":0,"blend_loss":9}`,
    `{"rounds":2,"blend_loss":9}`,
    `{"rounds":1,"blend_loss":-9}`,
    `{"rounds":1,"blend_loss":10}`,
    `{"rounds":1,"blend_loss":"NaN"}`,
    `{"rounds":1}`,
  )

  expect saved.contains(sound)
  expect json.decode<Panel>(saved.replace(sound, damaged)) fails json.Error { .. }
}

// Each small loss is under half of the large one's last digit, so a plain sum would lose it.
test "a copy whose total loss is only just accounted for can still be saved after retirements" {
  var panel = Panel.new(:absolute)
  _ = play(edit panel, [("large", 1.0)], 0.0)
  for n in 0..4 {
    _ = play(edit panel, [("small {n}", F64.epsilon() / 4.0)], 0.0)
  }

  most = 1.0 + 21.0 * F64.epsilon()
  expect json.try_decode<Panel>(with_totals(panel, 5, most + F64.epsilon())) is none
  panel = json.decode<Panel>(with_totals(panel, 5, most))
  for member in panel.report().members { panel.retire(member.name) }
  expect restored(panel) == panel
}

test "a copy is refused if a round's retired predictor had no prediction in it" {
  var panel = json.decode<Panel>(first_release)
  panel.retire("b")
  damaged = json.encode(panel).replace(`"retired":["b"]`, `"retired":["c"]`)
  expect json.decode<Panel>(damaged) fails json.Error { .. }
}

// README.md gives this as a limit, with its remedy.
test "a damaged key passes for one that an old copy lacks, unless the copy is read strictly" {
  damaged = with_forms.replace(each(`"planner"`, `"retired"`), `"damaged"`)
  expect json.decode<Panel>(damaged) != json.decode_strict<Panel>(with_forms)
  expect json.decode_strict<Panel>(damaged) fails json.Error { .. }
  expect json.decode_strict<Panel>(first_release) == json.decode<Panel>(first_release)
}
