// Makes sure that a member that keeps winning takes the lead, however low the rate is.
//
// The rate is set by the hardest rounds, so that whoever wins the quiet ones and loses the rest
// can't take over. But then an easy round takes back less weight than is shared out. So each win is
// also measured against the winner's own recent defeats, which harder rounds only affect if it lost
// them.

import json { Json }
import ./scoring { Loss, PastLoss, max_loss }
import ./tuning { Horizon, noise_over_best, max_quiet_rounds }

type Age = Int where 0 <= it < max_quiet_rounds

// The largest recent value. Once it has outlasted a quiet spell, the largest since takes its place.
type RecentMax { value: PastLoss, age: Age, largest_since: PastLoss }

pub RecentMax is Json

fn RecentMax.new(value: PastLoss) -> RecentMax { RecentMax { value, age: 0, largest_since: 0.0 } }

fn RecentMax.add(edit self, value: F64) {
  @largest_since = max(@largest_since, value)
  if value >= @value or @age == max_quiet_rounds - 1 {
    self = RecentMax.new(@largest_since)
  } else {
    @age += 1
  }
}

// How a member's recent rounds went.
pub type Form {
  setback: RecentMax,   // How much more it lost than its round's best did.
  hardness: RecentMax,  // How much that best lost.
}

pub Form is Json

// A new member may have joined in a quiet spell, so the worst is assumed until that would be over.
const unknown = Form { setback: RecentMax.new(max_loss), hardness: RecentMax.new(max_loss) }

// Returns the setback, scaled down to rounds that are only this hard.
fn Form.setback_at(self, hardness: F64) -> F64 {
  if hardness < @hardness.value {
    @setback.value * (hardness / @hardness.value)
  } else {
    @setback.value
  }
}

// A round's winner lost `margin` less than the runner-up did. The hurdle is about the lead that it
// takes for this win to be believed. It sets the win's rate, as the total gap sets the tuner's.
pub type Win { margin: F64, hurdle: F64 }

// Adds a round that wasn't a tie to its members' forms, and returns its win.
pub fn observe(edit forms: Map<Text, Form>, names: [Text], losses: [F64], horizon: Horizon) -> Win {
  require names.size == losses.size, losses.size >= 2

  best = losses.min() else never
  runner_up = losses.filter(loss => loss > best).min() else panic("a tie has no winner")
  var winners = List<Form>(), easiest = max_loss
  for at, name in names {
    edit form = forms.get_or_insert(name, unknown)
    if losses[at] == best { winners.push(form) }
    easiest = min(easiest, form.hardness.value)
    form.setback.add(losses[at] - best)
    form.hardness.add(best)
  }

  // A member that has had only easy rounds must have sat out the winner's harder ones.
  setback = winners.map(form => form.setback_at(max(easiest, runner_up))).min() else never

  // Being exactly right once doesn't show that there's no noise.
  noise = if best > 0.0 {
    noise_over_best * best
  } else {
    min(noise_over_best * easiest, runner_up)
  }

  // The hurdle is the most that the total gap could be if the setback came in every round.
  Win { margin: runner_up - best, hurdle: max(F64(horizon) * setback, noise) }
}

// Raises the rate's penalties to what this win has earned. If the runner-up's rises, so do those
// behind it, or they'd be less well told apart.
pub fn Win.enforce(self, edit penalties: [F64], excesses: [F64], horizon: Horizon, loss: Loss) {
  require penalties.size == excesses.size

  temperature = tuning.temperature_for(@hurdle, excesses.size, horizon)
  runner_up = excesses.find(@margin) else panic("the win is from another round")
  lift = max(earned(@margin, temperature, loss) - penalties[runner_up], 0.0)
  for at, excess in excesses {
    if excess > 0.0 {
      penalties[at] = max(penalties[at] + lift, earned(excess, temperature, loss))
    }
  }
}

// For a small excess, this is the usual penalty. A large one only leaves a weight that's inverse to
// its miss. That keeps any miss out of the blend, and more would rank the losers by this one round.
fn earned(excess: F64, temperature: F64, loss: Loss) -> F64 {
  power = if loss == :squared { 2.0 } else { 1.0 }
  min(1.0 + power * (excess / temperature), F64.max_value()).ln() / power
}
