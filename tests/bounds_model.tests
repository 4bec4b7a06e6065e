// Compares a Panel's bounds with a plain version of their rules, over long runs of mixed calls.
import random
import ../helpers { level_rows, pairs, restored }
import ../panel { Loss, Panel, Report, Scale }

data Opened { lineup: Set<Text>, names: List<Text>, blend: F64, bounds: List<(Int, F64)> }
data Scored { round: Opened, truth: F64 }

// It's told each blend, and works out all else afresh from every round that it has seen.
data Plain {
  levels: Set<Int> = Set(),
  scale: Scale = :plain,
  members: Set<Text> = Set(),
  pending: Map<Int, Opened> = Map(),
  scored: List<Scored> = [],
}

fn kth(level: Int, sorted: [F64]) -> F64? {
  exact = F64(level * (sorted.size + 1)) / 100.0
  k = (if level < 50 { exact.floor() } else { exact.ceil() }).to_int() else never
  if 1 <= k <= sorted.size { sorted[k - 1] } else { none }
}

fn Plain.bounds(self, lineup: Set<Text>, blend: F64) -> List<(Int, F64)> {
  is_relative = @scale == :relative
  if is_relative and blend == 0.0 { return [] }
  var all = List<F64>(), own = List<F64>()
  for past in @scored.last_items(100) {
    if is_relative and past.round.blend == 0.0 { continue }
    miss = (past.truth - past.round.blend) / if is_relative { past.round.blend.abs() } else { 1.0 }
    moved = blend + miss * if is_relative { blend.abs() } else { 1.0 }
    value = if past.round.blend == blend { past.truth } else { moved }
    all.push(value)
    if past.round.lineup == lineup { own.push(value) }
  }

  all.sort()
  own.sort()
  var bounds = List<(Int, F64)>()
  for level in 1..=99 {
    if not @levels.has(level) { continue }
    var value = kth(level, if own.size >= 20 { own } else { all })
    if value is none and own.size >= 20 and kth(level, all) is some(wider) {
      value = if level < 50 { (own + [wider]).min() } else { (own + [wider]).max() }
    }

    if value is some(chosen) { bounds.push((level, max(-1e100, min(chosen, 1e100)))) }
  }

  bounds
}

fn Plain.open(edit self, round: Int, names: [Text], blend: F64) {
  members = names.filter(name => @members.has(name))
  lineup = if members.is_empty() { Set.of(names) } else { Set.of(members) }
  @pending[round] = Opened { lineup, names, blend, bounds: @bounds(lineup, blend) }
}

fn Plain.score(edit self, number: Int, truth: F64) {
  round = @pending.swap_remove(number) else never
  @members.extend(round.names)
  @scored.push(Scored { round, truth })
}

fn Plain.retire(edit self, name: Str) {
  @members.swap_remove(name)
  for _, edit round in @pending { round.names.retain(other => other != name) }
}

fn Plain.level_rows(self) -> List<(Int, Int, Int, F64, F64)> {
  var excesses = Map<Int, List<F64>>()
  for past in @scored {
    for (level, bound) in past.round.bounds {
      excesses.get_or_insert(level, []).push(past.truth - bound)
    }
  }

  excesses.keys().sorted().map(level => {
    all = excesses[level]
    held = all.count(excess => excess <= 0.0)
    (
      level,
      all.size,
      held,
      all.sum(excess => max(excess, 0.0)),
      all.sum(excess => max(-excess, 0.0)),
    )
  })
}

const odd_values = [0.0, -0.0, 1.0, 1.0, -3.0, 1e100, -1e100, 1e-300, 5e-324]

fn draw_value(odd_share: F64, edit rng: random.Rng) -> F64 {
  if rng.chance(odd_share) { odd_values[rng.below(odd_values.size)] } else { 9.0 * rng.normal() }
}

// Some lineups are common enough to reach 20 rounds, and others are rare or have a newcomer.
fn draw_predictions(step: Int, odd_share: F64, edit rng: random.Rng) -> Map<Text, F64> {
  var names = List<Text>()
  for (name, chance) in [("a", 0.6), ("b", 0.9), ("new {step / 8}", 0.15)] {
    if rng.chance(chance) { names.push(name) }
  }

  rng.shuffle(edit names)
  Map.of(names, name => (copy name, draw_value(odd_share, edit rng)))
}

// A twin gets the same calls but never any levels, and has to blend and weigh just the same.
test "bounds and their report agree with plain rules, and change nothing else" (
  seed: u64,
  loss: Loss,
  is_mostly_odd: Bool,
  has_retirements: Bool,
) {
  var rng = random.new(seed), panel = Panel.new(loss), twin = Panel.new(loss), plain = Plain {}
  odd_share = if is_mostly_odd { 0.8 } else { 0.02 }
  for step in 0..250 {
    if rng.chance(0.1) {
      density = rng.float()
      plain.levels = Set.of(List.filled_by(99, at => 99 - at).filter(_ => rng.chance(density)))
      plain.scale = if rng.chance(0.5) { :plain } else { :relative }
      panel.set_levels(plain.levels.keys(), plain.scale)
    }

    predictions = draw_predictions(step, odd_share, edit rng)
    if panel.open(predictions) is some(forecast) {
      expect twin.open(predictions)?.blend == forecast.blend
      plain.open(forecast.round, predictions.keys(), forecast.blend)
      expect pairs(forecast.bounds) == plain.pending[forecast.round].bounds
      expect forecast.bounds.map(bound => bound.value).is_sorted()
    }

    if has_retirements and rng.chance(0.1) and rng.choice(plain.members.keys()) is some(name) {
      panel.retire(name)
      twin.retire(name)
      plain.retire(name)
    }

    if rng.chance(0.02) {
      resumed = restored(panel)
      expect resumed == panel
      panel = resumed
    }

    while rng.chance(0.5) and rng.choice(panel.open_rounds()) is some(round) {
      expect pairs((panel.recorded(round) else never).bounds) == plain.pending[round].bounds
      if rng.chance(0.1) {
        panel.discard(round)
        twin.discard(round)
      } else {
        truth = draw_value(odd_share, edit rng)
        panel.score(round, truth)
        twin.score(round, truth)
        plain.score(round, truth)
      }
    }
  }

  expect plain.scored.size > 100
  expect level_rows(panel) == plain.level_rows()
  expect Report { ..panel.report(), levels: [] } == twin.report()
}
