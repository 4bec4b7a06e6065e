// Whether the best predictor leads when some rounds are far harder, and not everyone is in those.
import random
import ../helpers { mean_squared_error, names_in, noisy, play, share_of }
import ../panel { Loss, Panel }

// Returns the highest weekday blend from week 11 on.
fn worst_weekday(loss: Loss, weeks: Int, weekday: [(Text, F64)], weekend: [(Text, F64)]) -> F64 {
  var panel = Panel.new(loss), worst = 0.0
  for round in 0..7 * weeks {
    is_weekday = round % 7 < 5
    blend = play(edit panel, if is_weekday { weekday } else { weekend }, 100.0)
    if is_weekday and round >= 70 { worst = max(worst, blend) }
  }

  worst
}

test "weekends with only poor predictors don't spoil the weekdays" {
  poor: List<(Text, F64)> = [("x", 1e6), ("y", 2e6)]
  expect worst_weekday(each(Loss.all), 1000, poor + [("a", 101.0)], poor) < 101.5
}

test "nor do they if the poor ones never meet the good ones" {
  good: List<(Text, F64)> = [("a", 101.0), ("b", 110.0)]
  poor: List<(Text, F64)> = [("x", 1100.0), ("y", 2100.0)]
  expect worst_weekday(each(Loss.all), 200, good, poor) < 101.5
}

fn noisy_weekday_misses(edit rng: random.Rng) -> List<F64> {
  var panel = Panel.new(), misses = List<F64>()
  for round in 0..1400 {
    is_weekday = round % 7 < 5
    noises: List<F64> = if is_weekday { [1000.0, 1000.0, 1.0] } else { [1000.0, 1000.0] }
    miss = play(edit panel, noisy(noises, edit rng), 0.0)
    if round >= 100 and is_weekday { misses.push(miss) }
  }

  misses
}

test "nor do they if everyone is noisy" {
  expect mean_squared_error(10, noisy_weekday_misses) < 1.5
}

test "a far better predictor that comes once a week doesn't unsettle the other days" {
  visitor = each(0.3, 0.03, 0.0)
  error = mean_squared_error(50, (edit rng) => {
    var panel = Panel.new(), misses = List<F64>()
    for round in 0..1400 {
      noises: List<F64> = if round % 7 == 0 { [2.0, 3.0, visitor] } else { [2.0, 3.0] }
      misses.push(play(edit panel, noisy(noises, edit rng), 0.0))
    }

    misses
  })

  expect error < 3.4
}

test "the best predictor leads the small jobs, though it also takes large ones" {
  var panel = Panel.new(each(Loss.all))
  for _ in 0..20 { _ = play(edit panel, [("s", 12.0), ("c", 13.0)], 10.0) }
  for job in 1..=2000 {
    _ = play(edit panel, [("a", 1010.0), ("c", 1300.0)], 1000.0)
    blend = play(edit panel, [("a", 10.1), ("s", 12.0), ("c", 13.0)], 10.0)
    if job >= 50 { expect blend < 10.5 }
  }
}

test "the best predictor leads in the end, though one that it never meets has all the weight" {
  var panel = Panel.new(:absolute)
  for turn in 0..1000 {
    _ = play(edit panel, [("holder", 4.0), ("rival", 500.0)], 0.0)
    if turn < 5 { continue }
    blend = play(edit panel, [("rival", 5.0), ("best", 1.0)], 0.0)
    if turn >= 300 { expect blend < 1.5 }
  }
}

type Rival = bo | cy | di
type Hardness = Int where -20 <= it <= 20
type Wildness = Int where 0 <= it <= 9
type Best = away | close | exact

// A kind of round. The best predictor misses by up to one unit, and a rival by three or far more.
data Job { hardness: Hardness, best: Best, first: Rival, others: List<Rival>, wildness: Wildness }

fn Job.unit(self) -> F64 { 10.0.powi(@hardness) }

fn Job.rivals(self) -> List<Rival> {
  Rival.all.filter(rival => rival == @first or @others.has(rival))
}

fn Job.offers(self) -> List<(Text, F64)> {
  misses = [3.0, 4.0, 5.0 * 10.0.powi(@wildness)]
  rivals = @rivals().map(rival => (copy rival.name, @unit() * misses[Int(rival)]))
  match @best {
    :away => rivals
    :close => rivals + [("best", @unit())]
    :exact => rivals + [("best", 0.0)]
  }
}

// The jobs take turns. In the last 50 of 200, the best predictor has to have most of each blend.
fn expect_best_to_lead(loss: Loss, jobs: [Job]) {
  // A member that it never meets keeps sharing weight back to its rivals.
  met = jobs.filter(job => job.best != :away).flat_map(job => job.rivals())
  meets_all = jobs.all(job => job.rivals().all(rival => met.has(rival)))
  var panel = Panel.new(loss)

  // Everyone starts level, and then the rivals have a head start.
  _ = play(edit panel, Rival.all.map(rival => (copy rival.name, 0.0)) + [("best", 0.0)], 0.0)
  for _ in 0..5 {
    for job in jobs {
      _ = play(edit panel, Job { ..job, best: :away }.offers(), 0.0)
    }
  }

  for turn in 0..200 {
    for job in jobs {
      if turn >= 150 and job.best != :away {
        expect share_of(panel, "best", names_in(job.offers())) > if meets_all { 0.9 } else { 0.5 }
      }

      _ = play(edit panel, job.offers(), 0.0)
    }
  }
}

test "a predictor that always wins leads, however hard the rounds that it sits out" (
  loss: Loss,
  own: Job,
  others: [Job; 2],
) {
  expect_best_to_lead(loss, [own] + others.map(job => Job { ..job, best: :away }))
}

test "the weekday blend is close to the best predictor, however poor the others are" (
  loss: Loss,
  wildness: [Wildness; 3],
  weekend: (Rival, Rival, Rival),
) {
  rivals = Rival.all.map(rival => {
    (copy rival.name, 100.0 + F64(3 + Int(rival)) * 1000.0.powi(wildness[Int(rival)]))
  })

  poor = [weekend.0, weekend.1, weekend.2].map(rival => rivals[Int(rival)])
  expect worst_weekday(loss, 100, rivals + [("best", 101.0)], poor) < 101.5
}

type Run = Int where 1 <= it <= 8

test "a predictor that always wins leads, however hard the rounds that its rivals sit out" (
  loss: Loss,
  runs: [(Job, Run); 3],
) {
  expect_best_to_lead(loss, runs.flat_map(((job, count)) => List.filled(count, job)))
}

test "rivals that pass weight to each other don't hold on to it" {
  hard = Job { hardness: 1, best: :away, first: :di, others: [:bo], wildness: 1 }
  pair = Job { hardness: 0, best: :close, first: :di, others: [], wildness: 0 }
  expect_best_to_lead(:absolute, [hard, Job { ..pair, others: [:bo, :cy] }, pair, pair, pair])
}

test "winning any number of harder rounds doesn't let a wild predictor's lucky round count" (
  loss: Loss,
  wins: Run,
  wildness: Wildness,
) {
  miss = 50.0 * 10.0.powi(wildness)
  var panel = Panel.new(loss)
  sound: List<(Text, F64)> = [("leader", 1.0), ("close", 5.0)]
  for _ in 0..50 { _ = play(edit panel, sound + [("wild", 100.0 * miss)], 0.0) }
  for _ in 0..5 * wins {
    _ = play(edit panel, [("wild", miss), ("wilder", 2.0 * miss)], 0.0)
  }

  _ = play(edit panel, sound + [("wild", 0.0)], 0.0)
  expect share_of(panel, "wild", ["close"]) < 0.5
}
