// Remembers the last rounds that were scored, and who counted in each.

import json { Json }
import ./blending { Usable }

const memory_size = 100

// Those who counted in a blend. They're sorted, so that the same names make an equal lineup.
pub type Lineup = List<Text>
  where not it.is_empty() and every at in 1..it.size { it[at - 1] < it[at] }

pub fn lineup_of(take names: List<Text>) -> Lineup {
  claim every name in result { (old names).has(name) }

  var sorted = names
  sorted.sort()
  sorted
}

// A scored round. Its lineup is a position in its memory's list of them.
pub data Past { blend: Usable, truth: Usable, lineup: Size }

// The rounds are in the order of scoring. Each lineup is kept once, or a wide panel would hold and
// save a hundred copies of its names.
pub type Memory { pub readonly rounds: List<Past>, pub readonly lineups: List<Lineup> }
  claim @rounds.size <= memory_size
  claim every past in @rounds { past.lineup < @lineups.size }

  // allow(slow-guard): there are at most 100 rounds, and it stops at a lineup that none of them had
  claim every at in 0..@lineups.size { @rounds.any(past => past.lineup == at) }

  // allow(slow-guard): the claims above leave at most 100 lineups
  claim every at, lineup in @lineups {
    every earlier in 0..at { @lineups[earlier] != lineup }
  }

pub Memory is Json

pub fn Memory.new() -> Memory { Memory { rounds: [], lineups: [] } }

// Adds a round, and forgets the oldest if there's no room.
pub fn Memory.remember(edit self, take lineup: Lineup, blend: Usable, truth: Usable) {
  spec before = old self
  spec dropped = if before.rounds.size == 100 { 1 } else { 0 }

  claim @rounds.size == before.rounds.size + 1 - dropped
  claim @has_round(@rounds.size - 1, old lineup, blend, truth)
  claim every at in 0..@rounds.size - 1 {
    past = before.rounds[at + dropped]
    @has_round(at, before.lineups[past.lineup], past.blend, past.truth)
  }

  position = @lineups.find(lineup) else @lineups.size
  if position == @lineups.size { @lineups.push(lineup) }
  @rounds.push(Past { blend, truth, lineup: position })
  prove every at in 0..@lineups.size { @rounds.any(past => past.lineup == at) }
  if @rounds.size <= memory_size { return }

  forgotten = @rounds.remove(0).lineup
  if @rounds.any(past => past.lineup == forgotten) { return }
  @lineups.remove(forgotten)
  @rounds = @rounds.map(past => if past.lineup > forgotten {
    Past { ..past, lineup: past.lineup - 1 }
  } else {
    past
  })

  prove every at in 0..@lineups.size { @rounds.any(past => past.lineup == at) }
}

spec fn Memory.has_round(self, at: Int, lineup: Lineup, blend: F64, truth: F64) -> Bool {
  @rounds.get(at) is some(past)
    and @lineups.get(past.lineup) == lineup
    and identical(past.blend, blend)
    and identical(past.truth, truth)
}
