// Blends several predictors, and shifts weight toward those that have been right.
//
// Open a round with the predictions that you have, use its blend, and score it when you learn the
// truth. Any number of rounds may be open at once.

pub module

import ./blending { Share, is_usable, max_magnitude }

// What `open` gives back: the blend, and the number by which to score its round.
pub data Forecast { round: Int, blend: F64 }

// A round as it was when it was opened.
pub type Round { pub readonly predictions: Map<Text, F64>, pub readonly blend: F64 }
  claim not @predictions.is_empty()
  claim every _, value in @predictions { is_usable(value) }
  claim is_usable(@blend)

// Why a call was refused. A call that's refused changes nothing.
pub type Refusal =
  | bad_prediction(Text)  // This holds the predictor's name.
  | never_opened(Int)
  | already_closed(Int)

pub Refusal is Shown {
  fn text(self) -> Text {
    range = "a number from {-max_magnitude} to {max_magnitude}"
    match self {
      :bad_prediction(name) => "the prediction from {name} isn't {range}"
      :never_opened(round) => "round {round} was never opened"
      :already_closed(round) => "round {round} was already scored or discarded"
    }
  }
}

// Rounds are numbered from 1, and a number is never used again.
pub type Panel { rounds_opened: Int, pending: Map<Int, Round> }
  claim @rounds_opened >= 0
  claim every round, _ in @pending { 1 <= round <= @rounds_opened }

pub fn Panel.new() -> Panel { Panel { rounds_opened: 0, pending: Map() } }

// Opens a round with a prediction from each predictor that has one, by name. A name that's left out
// abstains, and a new name joins the panel. With no predictions, it opens nothing and returns none.
pub fn Panel.open(edit self, take predictions: Map<Text, F64>) -> Forecast? fails Refusal {
  spec offered = old predictions

  claim fails == offered.any((_, value) => not is_usable(value))
  claim if succeeds { (result is none) == offered.is_empty() }
  claim if fails or offered.is_empty() { identical(self, old self) }
  claim if succeeds and result is some(forecast) {
    offered.any((_, value) => value <= forecast.blend)
      and offered.any((_, value) => value >= forecast.blend)
  }

  claim if succeeds and result is some(forecast) {
    forecast.round == old @rounds_opened + 1
      and @recorded(forecast.round) is some(recorded)
      and identical(recorded.predictions, offered)
      and identical(recorded.blend, forecast.blend)
  }

  claim every other: Int {
    other == old @rounds_opened + 1 or identical(@recorded(other), (old self).recorded(other))
  }

  claim identical(self, Panel { ..old self, rounds_opened: @rounds_opened, pending: @pending })

  for name, value in predictions {
    if not is_usable(value) { fail Refusal.bad_prediction(name) }
  }

  if predictions.is_empty() { return none }
  shares = List<Share>.filled(predictions.size, 1.0 / F64(predictions.size))
  blend = blending.blend(predictions.values(), shares)
  @rounds_opened += 1
  @pending[@rounds_opened] = Round { predictions, blend }
  Forecast { round: @rounds_opened, blend }
}

// Closes a round whose truth will never be known, without charging anyone.
pub fn Panel.discard(edit self, round: Int) fails Refusal {
  claim fails == ((old self).recorded(round) is none)
  claim if fails { identical(self, old self) }
  claim @recorded(round) is none
  claim every other: Int {
    other == round or identical(@recorded(other), (old self).recorded(other))
  }

  claim identical(self, Panel { ..old self, pending: @pending })

  _ = @close(round)
}

fn Panel.close(edit self, round: Int) -> Round {
  if not (1 <= round <= @rounds_opened) { fail Refusal.never_opened(round) }
  @pending.swap_remove(round) else fail Refusal.already_closed(round)
}

// Returns what was recorded for a round, or none if it isn't open.
pub fn Panel.recorded(self, round: Int) -> read Round? { @pending.get(round) }

// Returns the numbers of the rounds that are waiting for their truth, oldest first.
pub fn Panel.open_rounds(self) -> List<Int> { @pending.keys().sorted() }
