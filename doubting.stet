// Remembers each member's last few losses, so that one lucky round can't wipe out a bad record.
//
// The weights can't do that. Sharing back lifts everyone who is far behind to the same level, and
// then only the latest round tells them apart.

import json { Json }
import ./scoring { Loss, PastLoss, Tally, max_loss, no_rounds }

// A longer record would keep a mended predictor waiting, and a shorter one would let a few lucky
// rounds clear it.
const record_size = 6

// One miss is far worse than another if it's over this many times as large.
const far_worse = 3.0

// A loss is believed once a member has kept to it this often. That many good rounds would clear its
// record, if no harder ones came between.
const rounds_to_believe = record_size - 1

type GoodLosses = List<PastLoss> where it.size <= rounds_to_believe

pub type Record {
  // The oldest loss is first. A round from before the record began counts as 0.
  losses: [PastLoss; record_size],

  // Until its member first wins or loses a round, a record has its ties and its rounds alone.
  is_provisional: Bool = false,

  // Its smallest losses, in order, in rounds where someone looked lucky. Enough of them show that
  // it really is that good. They only go back to when it last did far worse than a rival.
  good_losses: GoodLosses = [],
}

pub Record is Json { good_losses as "flukes" }

fn Record.new() -> Record { Record { losses: [0.0; record_size], is_provisional: true } }

// Returns a record that has this usual loss, but only until there are losses to go by. It's there
// twice because the usual loss is the second largest, and in the oldest places so as to leave
// first.
fn Record.assuming(usual: F64) -> Record { Record { losses: [usual, usual, 0.0, 0.0, 0.0, 0.0] } }

// In a copy from an earlier release, a member may have a past and no record. What it lost beyond
// the blend then stands in, which leaves out its rounds alone. Returns none if there's no such
// past, as for a newcomer, whose tally has at most its trial.
fn Record.from_old_copy(past: Tally) -> Record? {
  beyond_blend = past.loss - past.blend_loss
  if past.rounds <= 1 or beyond_blend <= 0.0 { return none }

  // Rounding, or damage to a saved tally, can make a mean that's more than any loss.
  Record.assuming(min(beyond_blend / F64(past.rounds), max_loss))
}

// A tie only goes in a provisional record, so that a run of flat days doesn't clear a bad one.
fn Record.add_tie(edit self, loss: F64) {
  if @is_provisional { @add(loss) }
}

// Adds a round that its member won or lost, and returns how that compares with its past.
fn Record.add_contest(edit self, loss: F64, is_leading: Bool) -> Showing {
  if @is_provisional { self = Record.assuming(@usual()) }
  showing = Showing { loss, usual: @usual(), is_leading, repeated: @repeated() }
  @add(loss)
  showing
}

fn Record.add(edit self, loss: F64) {
  for at in 1..record_size { @losses[at - 1] = @losses[at] }
  @losses[record_size - 1] = loss
}

// The usual loss is the second largest, so that one glitch isn't a bad record.
fn Record.usual(self) -> F64 {
  var largest = 0.0, second = 0.0
  for loss in @losses {
    second = max(second, min(loss, largest))
    largest = max(largest, loss)
  }

  second
}

// Returns a loss that the member has kept to too often for luck, if there is one.
fn Record.repeated(self) -> F64? { @good_losses.get(rounds_to_believe - 1) }

fn Record.add_good_loss(edit self, loss: PastLoss) {
  if @repeated() is some(largest) {
    if loss >= largest { return }
    _ = @good_losses.pop()
  }

  @good_losses.insert(@good_losses.count(earlier => earlier < loss), loss)
}

// The members' records, by name.
pub type Records = distinct Map<Text, Record>

pub Records is Json

pub fn Records.empty() -> Records { Records(Map()) }

// Gives a record to each of these that has none, as `note_tie` and `review` need.
pub fn Records.start_missing(edit self, names: [Text], tallies: Map<Text, Tally>) {
  for name in names {
    _ = @value.get_or_insert_by(name, () => {
      Record.from_old_copy(tallies.get(name) else no_rounds) else Record.new()
    })
  }
}

pub fn Records.note_tie(edit self, names: [Text], losses: [F64]) {
  require losses.size == names.size

  for at, name in names { @value[name].add_tie(losses[at]) }
}

// Adds a round that wasn't a tie to its members' records, and returns the losses that the weights
// should learn from.
pub fn Records.review(
  edit self,
  names: [Text],
  losses: [F64],
  leaders: [Bool],
  loss: Loss,
) -> List<F64> {
  require losses.size == names.size, leaders.size == names.size

  var showings = List<Showing>()
  for at, name in names {
    showings.push(@value[name].add_contest(losses[at], leaders[at]))
  }

  @note_luck(names, showings, loss)
  doubted_losses(showings, loss)
}

// A round that looks like luck counts for everyone who did well in it. Otherwise a member could be
// believed sooner than a better one, just for having been doubted sooner.
fn Records.note_luck(edit self, names: [Text], showings: [Showing], loss: Loss) {
  require showings.size == names.size

  bar = proven(showings) * loss.of(far_worse, 0.0)
  has_luck = showings.any(showing => showing.loss <= bar < showing.expected())
  for at, showing in showings {
    if showing.loss > bar {
      @value[names[at]].good_losses.clear()
    } else if has_luck {
      @value[names[at]].add_good_loss(showing.loss)
    }
  }
}

pub fn Records.forget(edit self, name: Str) {
  claim not @value.has(name)
  claim every other: Text {
    other == name or identical(@value.get(other), (old @value).get(other))
  }

  @value.swap_remove(name)
}

// A member of a round that's being scored. It leads if nobody in the round has more weight.
data Showing { loss: F64, usual: F64, is_leading: Bool, repeated: F64? }

// A usual loss may be from harder rounds than this one. If so, the member keeps doing far better.
fn Showing.expected(self) -> F64 { min(@usual, @repeated else @usual) }

// The smallest loss that some member keeps to, both usually and in this round.
fn proven(showings: [Showing]) -> F64 {
  var least = F64.infinity()
  for showing in showings { least = min(least, max(showing.loss, showing.usual)) }
  least
}

// A member is doubted if its usual miss is far worse than both what some rival usually misses by
// and what that rival just did. A round that's far better than its usual one is put down to luck.
//
// A leader is never doubted, or an old mishap could hand its weight to someone who sat that out.
fn doubted_losses(showings: [Showing], loss: Loss) -> List<F64> {
  rival = proven(showings)
  showings.map(showing => {
    credible = showing.expected() / loss.of(far_worse, 0.0)
    is_doubted = not showing.is_leading and credible > rival
    if is_doubted { max(showing.loss, credible) } else { showing.loss }
  })
}
