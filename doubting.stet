// Remembers each member's last few losses, so that one lucky round can't wipe out a bad record.
//
// The weights can't do that. Sharing back lifts everyone who is far behind to the same level, and
// then only the latest round tells them apart.

import json { Json }
import ./scoring { Loss, PastLoss, Tally, max_loss, no_rounds }

// A longer record would keep a mended predictor waiting, and a shorter one would let a few lucky
// rounds clear it.
const record_size = 6

// One miss is far worse than another if it's over this many times as large.
const far_worse = 3.0

// This many good rounds would clear a record, if no harder ones came between.
const enough_flukes = record_size - 1

type Flukes = List<PastLoss> where it.size <= enough_flukes

pub type Record {
  // The oldest loss is first. A round from before the record began counts as 0.
  losses: [PastLoss; record_size],

  // Until its member first wins or loses a round, a record has its ties and its rounds alone.
  is_provisional: Bool = false,

  // Its smallest losses, in order, in rounds where someone looked lucky. They only go back to when
  // it last did far worse than a rival.
  flukes: Flukes = [],
}

// The members' records, by name.
pub type Records = distinct Map<Text, Record>

pub Record is Json
pub Records is Json

pub fn Records.empty() -> Records { Records(Map()) }

// Starts a record. In a copy from an earlier release, a member may have a past and no record. What
// it lost beyond the blend then stands in, which leaves out its rounds alone.
fn Record.new(past: Tally) -> Record {
  beyond_blend = past.loss - past.blend_loss
  if past.rounds <= 1 or beyond_blend <= 0.0 {
    return Record { losses: [0.0; record_size], is_provisional: true }
  }

  // Rounding, or damage to a saved tally, can make a mean that's more than any loss.
  Record.assuming(min(beyond_blend / F64(past.rounds), max_loss))
}

// Returns a record that has this usual loss, but only until there are losses to go by.
fn Record.assuming(usual: F64) -> Record { Record { losses: [usual, usual, 0.0, 0.0, 0.0, 0.0] } }

fn Record.add(edit self, loss: F64) {
  for at in 1..record_size { @losses[at - 1] = @losses[at] }
  @losses[record_size - 1] = loss
}

// The usual loss is the second largest, so that one glitch isn't a bad record.
fn Record.usual(self) -> F64 {
  var largest = 0.0, second = 0.0
  for loss in @losses {
    second = max(second, min(loss, largest))
    largest = max(largest, loss)
  }

  second
}

// Returns a loss that the member has kept to too often for luck, if there is one.
fn Record.repeated(self) -> F64? { @flukes.get(enough_flukes - 1) }

fn Record.add_fluke(edit self, loss: PastLoss) {
  if @repeated() is some(largest) {
    if loss >= largest { return }
    _ = @flukes.pop()
  }

  @flukes.insert(@flukes.count(earlier => earlier < loss), loss)
}

// Gives a record to each of these that has none.
pub fn Records.start_missing(edit self, names: [Text], tallies: Map<Text, Tally>) {
  for name in names {
    if not @value.has(name) { @value[name] = Record.new(tallies.get(name) else no_rounds) }
  }
}

// A tie only goes in provisional records, so that a run of flat days doesn't clear a bad one.
pub fn Records.note_tie(edit self, names: [Text], losses: [F64]) {
  require losses.size == names.size

  for at, name in names {
    edit record = @value[name]
    if record.is_provisional { record.add(losses[at]) }
  }
}

// Adds a round that wasn't a tie to its members' records, and returns the losses that the weights
// should learn from.
pub fn Records.review(
  edit self,
  names: [Text],
  losses: [F64],
  leaders: [Bool],
  loss: Loss,
) -> List<F64> {
  require losses.size == names.size, leaders.size == names.size

  var showings = List<Showing>()
  for at, name in names {
    edit record = @value[name]
    if record.is_provisional { record = Record.assuming(record.usual()) }
    showings.push(Showing {
      loss: losses[at],
      usual: record.usual(),
      is_leading: leaders[at],
      repeated: record.repeated(),
    })

    record.add(losses[at])
  }

  @note_luck(names, showings, loss)
  doubted_losses(showings, loss)
}

// A round that looks like luck counts for everyone who did well in it. Otherwise a member could be
// believed sooner than a better one, just for having been doubted sooner.
fn Records.note_luck(edit self, names: [Text], showings: [Showing], loss: Loss) {
  require showings.size == names.size

  bar = proven(showings) * loss.of(far_worse, 0.0)
  has_luck = showings.any(showing => showing.loss <= bar < showing.expected())
  for at, showing in showings {
    if showing.loss > bar {
      @value[names[at]].flukes.clear()
    } else if has_luck {
      @value[names[at]].add_fluke(showing.loss)
    }
  }
}

pub fn Records.forget(edit self, name: Str) {
  claim not @value.has(name)
  claim every other: Text {
    other == name or identical(@value.get(other), (old @value).get(other))
  }

  @value.swap_remove(name)
}

// A member of a round that's being scored. It leads if nobody in the round has more weight.
data Showing { loss: F64, usual: F64, is_leading: Bool, repeated: F64? = none }

// A usual loss may be from harder rounds than this one. If so, the member keeps doing far better.
fn Showing.expected(self) -> F64 { min(@usual, @repeated else @usual) }

// The smallest loss that some member keeps to, both usually and in this round.
fn proven(showings: [Showing]) -> F64 {
  var least = F64.infinity()
  for showing in showings { least = min(least, max(showing.loss, showing.usual)) }
  least
}

// A member is doubted if its usual miss is far worse than both what some rival usually misses by
// and what that rival just did. A round that's far better than its usual one is put down to luck.
//
// A leader is never doubted, or an old mishap could hand its weight to someone who sat that out.
fn doubted_losses(showings: [Showing], loss: Loss) -> List<F64> {
  rival = proven(showings)
  showings.map(showing => {
    credible = showing.expected() / loss.of(far_worse, 0.0)
    is_doubted = not showing.is_leading and credible > rival
    if is_doubted { max(showing.loss, credible) } else { showing.loss }
  })
}
