// Rules about several calls. This file is only here for its proofs, and users can't import it.
import ./panel { Panel }

pub type Call = open(Map<Text, F64>) | score(Int, F64) | discard(Int)

// Once a round is scored, scoring it again is refused, whatever calls come between.
pub fn is_scored_twice(edit panel: Panel, round: Int, truths: (F64, F64), calls: [Call]) -> Bool {
  claim not result

  panel.score(round, truths.0) catch _ { return false }
  for call in calls {
    invariant round <= panel.rounds_opened and panel.recorded(round) is none

    make(edit panel, call)
  }

  panel.score(round, truths.1) catch _ { return false }
  true
}

// What was recorded for a round stays the same until that round is scored or discarded.
pub fn keep_open(edit panel: Panel, round: Int, calls: [Call]) {
  require panel.recorded(round) is not none
  require calls.all(call => not closes(call, round))

  claim identical(panel.recorded(round), (old panel).recorded(round))

  for call in calls { make(edit panel, call) }
}

fn closes(call: Call, round: Int) -> Bool {
  match call {
    :open(_) => false
    :score(other, _) | :discard(other) => other == round
  }
}

// Makes a call, and carries on if it's refused.
fn make(edit panel: Panel, call: Call) {
  match call {
    :open(predictions) => _ = panel.open(predictions) catch _ { return }
    :score(round, truth) => panel.score(round, truth) catch _ {}
    :discard(round) => panel.discard(round) catch _ {}
  }
}
