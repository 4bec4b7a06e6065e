// Keeps all that a panel needs in order to give bounds. None of it affects a blend.

import json { Json }
import ./blending { Usable }
import ./bounding { Bound, Level, Scale }
import ./remembering { Lineup, Memory }

pub type Planner { pub readonly levels: List<Level>, pub readonly scale: Scale, memory: Memory }
  claim every at in 1..@levels.size { @levels[at - 1] < @levels[at] }

pub Planner is Json

pub fn Planner.new() -> Planner { Planner { levels: [], scale: :plain, memory: Memory.new() } }

pub fn Planner.set_levels(edit self, levels: [Level], scale: Scale) {
  proved require levels.all_distinct(level => level)

  @levels = levels.sorted()
  @scale = scale
}

// Whether this could be the planner of a panel that has scored so many rounds.
pub fn Planner.fits(self, rounds_scored: Int) -> Bool { @memory.rounds.size <= rounds_scored }

// Returns the bounds for a new round, lowest level first.
pub fn Planner.bounds(self, lineup: Lineup, blend: Usable) -> List<Bound> {
  if @levels.is_empty() { return [] }
  position = @memory.lineups.find(lineup)
  var all = List<Usable>(), own = List<Usable>()
  for past in @memory.rounds {
    outcome = bounding.outcome(@scale, blend, past.blend, past.truth) else continue
    all.push(outcome)
    if past.lineup == position { own.push(outcome) }
  }

  bounding.bounds(@levels, all, own)
}

pub fn Planner.remember(edit self, take lineup: Lineup, blend: Usable, truth: Usable) {
  @memory.remember(lineup, blend, truth)
}
