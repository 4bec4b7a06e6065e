// Keeps the members' tallies, in the order that they joined.

import ./scoring { Loss, Tally, check_total, is_charged, is_total, no_rounds }

// Adds a round to the tally of each predictor that took part in it.
pub fn charge(
  edit tallies: Map<Text, Tally>,
  predictions: Map<Text, F64>,
  blend: F64,
  truth: F64,
  loss: Loss,
) {
  proved require not predictions.is_empty()

  claim every name: Text {
    if predictions.get(name) is some(value) {
      tallies.get(name) is some(tally)
        and is_total(tally.loss)
        and is_charged(
          (old tallies).get(name) else no_rounds,
          tally,
          loss.of(value, truth),
          loss.of(blend, truth),
        )
    } else {
      identical(tallies.get(name), (old tallies).get(name))
    }
  }

  claim not tallies.is_empty()
  claim tallies.values().sum(tally => tally.rounds)
    > (old tallies).values().sum(tally => tally.rounds)

  blend_loss = loss.of(blend, truth)
  for name, value in predictions {
    invariant every other: Text {
      if not _rest.has(other) and predictions.get(other) is some(predicted) {
        tallies.get(other) is some(tally)
          and is_total(tally.loss)
          and is_charged(
            (old tallies).get(other) else no_rounds,
            tally,
            loss.of(predicted, truth),
            blend_loss,
          )
      } else {
        identical(tallies.get(other), (old tallies).get(other))
      }
    }

    invariant tallies.values().sum(tally => tally.rounds) + _rest.size()
      == (old tallies).values().sum(tally => tally.rounds) + predictions.size

    edit tally = tallies.get_or_insert(name, no_rounds)
    tally = tally.with_round(loss.of(value, truth), blend_loss)
    check_total(tally.loss)
  }
}

// The other tallies keep their order, since the report goes by it.
pub fn forget(edit tallies: Map<Text, Tally>, name: Str) {
  claim identical(tallies.keys(), (old tallies).keys().filter(other => other != name))
  claim not tallies.has(name)
  claim every other: Text {
    other == name or identical(tallies.get(other), (old tallies).get(other))
  }

  claim tallies.values().sum(tally => tally.rounds)
      + ((old tallies).get(name) else no_rounds).rounds
    == (old tallies).values().sum(tally => tally.rounds)

  tallies.retain((other, _) => other != name)
}
