// Keeps all that a panel needs in order to give bounds. None of it affects a blend.

import json { Json }
import ./bounding { Level, Scale }

pub type Planner { pub readonly levels: List<Level>, pub readonly scale: Scale }
  claim every at in 1..@levels.size { @levels[at - 1] < @levels[at] }

pub Planner is Json

pub fn Planner.new() -> Planner { Planner { levels: [], scale: :plain } }

pub fn Planner.set_levels(edit self, levels: [Level], scale: Scale) {
  proved require levels.all_distinct(level => level)

  @levels = levels.sorted()
  @scale = scale
}
