// Remembers the last rounds that were scored, and who counted in each.

import json { Json }
import ./blending { Usable }

const memory_size = 100

// Those who counted in a blend. They're sorted, so that the same names make an equal lineup.
pub type Lineup = List<Text>
  where not it.is_empty() and every at in 1..it.size { it[at - 1] < it[at] }

// A scored round. Its lineup is a position in its memory's list of them.
pub data Past { blend: Usable, truth: Usable, lineup: Size }

// The rounds are in the order of scoring. Each lineup is kept once, or a wide panel would hold and
// save a hundred copies of its names.
pub type Memory { pub readonly rounds: List<Past>, pub readonly lineups: List<Lineup> }
  claim @rounds.size <= memory_size
  claim every past in @rounds { past.lineup < @lineups.size }

  // allow(slow-guard): there are at most 100 rounds, and it stops at a lineup that none of them had
  claim every at in 0..@lineups.size { @rounds.any(past => past.lineup == at) }

  // allow(slow-guard): the claims above leave at most 100 lineups
  claim every at, lineup in @lineups {
    every earlier in 0..at { @lineups[earlier] != lineup }
  }

pub Memory is Json

pub fn Memory.new() -> Memory { Memory { rounds: [], lineups: [] } }

// Adds a round, and forgets the oldest if there's no room.
pub fn Memory.remember(edit self, take lineup: Lineup, blend: Usable, truth: Usable) {
  at = @lineups.find(lineup) else @lineups.size
  if at == @lineups.size { @lineups.push(lineup) }
  @rounds.push(Past { blend, truth, lineup: at })
  if @rounds.size <= memory_size { return }

  forgotten = @rounds.remove(0).lineup
  if @rounds.any(past => past.lineup == forgotten) { return }
  @lineups.remove(forgotten)
  for edit past in @rounds {
    if past.lineup > forgotten { past.lineup -= 1 }
  }
}
