// Keeps all that a panel needs in order to give bounds. None of it affects a blend.

import json { Json }
import ./blending { Usable }
import ./bounding { Bound, Level, Scale }
import ./remembering { Lineup, Memory }
import ./scoring { LevelTally, check_total, is_judged, is_total, no_bounds }

// A level keeps its tally after it's dropped.
pub type Planner {
  pub readonly levels: List<Level>,
  pub readonly scale: Scale,
  pub readonly memory: Memory,
  pub readonly tallies: Map<Level, LevelTally>,
}
  claim every at in 1..@levels.size { @levels[at - 1] < @levels[at] }

pub Planner is Json

pub fn Planner.new() -> Planner {
  Planner { levels: [], scale: :plain, memory: Memory.new(), tallies: Map() }
}

pub fn Planner.set_levels(edit self, levels: [Level], scale: Scale) {
  proved require levels.all_distinct(level => level)

  @levels = levels.sorted()
  @scale = scale
}

// Whether this could be the planner of a panel that has scored so many rounds.
pub fn Planner.fits(self, rounds_scored: Int) -> Bool {
  @memory.rounds.size <= rounds_scored and @tallies.all((_, tally) => tally.fits(rounds_scored))
}

// Returns the bounds for a new round, lowest level first.
pub fn Planner.bounds(self, lineup: Lineup, blend: Usable) -> List<Bound> {
  if @levels.is_empty() { return [] }
  position = @memory.lineups.find(lineup)
  var all = List<Usable>(), own = List<Usable>()
  for past in @memory.rounds {
    outcome = bounding.outcome(@scale, blend, past.blend, past.truth) else continue
    all.push(outcome)
    if past.lineup == position { own.push(outcome) }
  }

  bounding.bounds(@levels, all, own)
}

// Adds a round to the tally of each level that it was given a bound for.
pub fn Planner.judge(edit self, given: [Bound], truth: Usable) {
  proved require given.all_distinct(bound => bound.level)

  claim identical(self, Planner { ..old self, tallies: @tallies })
  claim every bound in given { @has_judged(old self, bound, truth) }
  claim every level: Level {
    given.any(bound => bound.level == level)
      or identical(@tallies.get(level), (old @tallies).get(level))
  }

  for at, bound in given {
    invariant every done in given[..at] { @has_judged(old self, done, truth) }
    invariant every level: Level {
      given[..at].any(done => done.level == level)
        or identical(@tallies.get(level), (old @tallies).get(level))
    }

    edit tally = @tallies.get_or_insert(bound.level, no_bounds)
    tally = tally.with_round(bound.value, truth)
    check_total(tally.shortfall)
    check_total(tally.spare)
  }
}

pub spec fn Planner.has_judged(self, before: Planner, bound: Bound, truth: F64) -> Bool {
  @tallies.get(bound.level) is some(tally)
    and is_total(tally.shortfall)
    and is_total(tally.spare)
    and is_judged(before.tallies.get(bound.level) else no_bounds, tally, bound.value, truth)
}

pub fn Planner.remember(edit self, take lineup: Lineup, blend: Usable, truth: Usable) {
  claim identical(self, Planner { ..old self, memory: @memory })
  claim @memory.rounds.size <= old @memory.rounds.size + 1

  @memory.remember(lineup, blend, truth)
}
