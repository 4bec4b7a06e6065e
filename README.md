# panel
This Stet package is for a program that has several ways to forecast a number, such as demand or duration, and doesn't know which to trust. It blends their predictions, and shifts weight toward whoever has been right lately. Predictors may skip rounds, join or be retired at any time, and there's no learning rate to choose. It can also give bounds to plan by, such as a number that the truth should stay at or under 90% of the time.

## A first use
Add it with `stet add DIR forecast/panel`, where DIR is this folder. Then open a round with each predictor's number, use the blend, and score the round when you learn the truth.

```stet
import forecast/panel { Panel }

fn main() {
  var demand = Panel.new()
  for (trend, seasonal, sold) in [(100.0, 120.0, 118.0), (105.0, 125.0, 126.0)] {
    predictions = Map<Text, F64>.of_pairs([("trend", trend), ("seasonal", seasonal)])
    forecast = demand.open(predictions) else continue  // It's none if nobody predicted.
    Console.print("expect {forecast.blend}")
    demand.score(forecast.round, sold)
  }

  for member in demand.report().members {
    Console.print("{member.name}: weight {member.weight.to_fixed(2)}, loss {member.tally.loss}")
  }
}
```
It prints:
```text
expect 110
expect 125
trend: weight 0.00, loss 765
seasonal: weight 1.00, loss 5
```
A predictor that you leave out of a round *abstains*, and is charged nothing. A new name is a *newcomer*, which is on trial until one of its rounds is scored, and is then a *member*. Newcomers have no share in a blend beside members. If a round has only newcomers, they're averaged.

demo/main.stet is a longer example, which you can run with `stet run demo/main.stet`.

| Call | What it does |
|-|-|
| `Panel.new(loss, horizon)` | Makes a panel. `loss` is what a miss costs, `:squared` (the default) or `:absolute`. `horizon` is about how many rounds a predictor stays the best (100). A shorter one follows a new leader sooner, and a longer one is steadier. |
| `open(predictions)` | Records a round, and returns its number, its blend and its bounds, or none if there are no predictions. |
| `score(round, truth)` | Closes a round, charges its predictors, moves their weights and judges its bounds. Open rounds may be scored in any order. |
| `discard(round)` | Closes a round without scoring it. |
| `retire(name)` | Forgets a member, even in the rounds that are open. The panel's totals, learning rate and remembered rounds stay. If the name is offered again, it's a newcomer. |
| `set_levels(levels, scale)` | Chooses the levels that later rounds get bounds for, in place of any earlier ones. They're percents from 1 to 99, in any order. `scale` is `:plain` (the default) or `:relative`. `levels()` and `scale()` read them back. |
| `report()` | Gives the rounds scored, the blend's total loss, each member's weight and tally, and each level's tally. |
| `tally(name)` | Gives a member's loss and the blend's, over the rounds that it predicted in. Its `regret()` is negative if the blend did better. |
| `open_rounds()`, `recorded(round)` | List the open rounds, and give one's predictions, blend and bounds. |

A call fails with a `Refusal` if its round isn't open, a number is NaN or beyond ±1e100, a level is repeated or out of range, or a name to retire isn't a member. `open` also fails if a damaged saved copy has used up the round numbers.

To save a panel, call `json.encode(demand)`, and to restore it, `json.decode<Panel>(saved)`.

## Bounds to plan by
A blend is too low about half the time. To have enough stock on nine days in ten, order by the bound at level 90:

```stet
import forecast/panel { Panel }

fn main() {
  var demand = Panel.new()
  demand.set_levels([90])
  for sold in [103.0, 98.0, 110.0, 100.0, 95.0, 104.0, 99.0, 107.0, 101.0, 106.0] {
    forecast = demand.open(Map<Text, F64>.of_pairs([("trend", 100.0)])) else continue

    // Level 90 has no bound until nine rounds are scored, so until then add a margin of your own.
    stock = forecast.bound(90) else (1.25 * forecast.blend)
    Console.print("order {stock.ceil()}")  // 125 nine times, and then 110
    demand.score(forecast.round, sold)
  }

  for row in demand.report().levels {
    Console.print("level {row.level} held in {row.tally.held} of {row.tally.rounds} rounds")
  }
}
```
`forecast.bounds` lists all of a round's bounds, lowest level first. If your jobs are of very different sizes, choose the `:relative` scale.

The report has each level that has had a bound scored, even one that you've dropped. Its tally has the `rounds`, how many `held` (the truth was at or under the bound), and how far truths were above their bounds (`shortfall`) and below them (`spare`), in all.

## What's proved
These rules are about the calls in the table. Nothing is proved about saving, about how good the blend is, or about who gains weight in a round.

Rounds
- The blend lies between the lowest and highest predictions offered. The mean is held to that range against rounding, and that it's the right mean is only tested.
- A round with no predictions gives no answer, and one with usable predictions gives one, unless the round numbers have run out.
- A round that has a member gets exactly the blend and the bounds that it would without its newcomers.
- A round records its predictions, blend and bounds, and no call alters them while it's open. `open_rounds()` lists exactly the open ones, oldest first.
- An open round can be scored with any usable truth. Scoring it again is refused, whatever calls come between.
- Scoring leaves an abstainer's tally and stored weight as they were, so those who sat a round out are blended with each other just as they would have been. The report shows that weight as a part of the whole, which changes as members come and go.
- A refused call changes nothing.

The report
- After any calls on a new panel, the report has the right count of scored rounds and the right total loss for the blend, and it lists each member once and nobody else.
- A member's tally adds up the losses of its recorded predictions, and of the recorded blends, over just its own rounds that were opened since the name was last retired. The sums are in floating point, in the order of scoring.
- Regret is the blend's loss less the member's, and is negative exactly when the blend lost less. No loss is negative, and an exact prediction loses nothing.

Retiring
- Retiring is refused exactly when the name isn't a member. Otherwise the member's weight, tally and record are gone, and it stays out of the report until a new round that offers its name is scored. A round that was open when it was retired changes neither that name's tally nor its stored weight.
- Retiring changes no other member's tally or stored weight, nor the panel's totals, learning rate, levels, levels' tallies or remembered rounds. If the next round is without that name, it gets exactly the blend and the bounds that it would have.

Levels
- Setting levels is refused exactly when one is repeated or out of range. Otherwise they're read back, lowest first.
- Within a round, a higher level never has a lower bound.
- After any calls on a new panel, the report lists just the levels that have had a bound scored, lowest first. Each one's tally counts each of its scored rounds once, against the recorded bound.
- Levels change no blend, weight or member's tally.

No run of calls leads to any of the contradictions under "Saved copies", with one exception. A total loss that's more than the tallies add up to is only checked for on every save, with a panic.

It isn't proved that a call never panics. Each call checks its own work, such as that weights and totals stay finite, and panics if it's wrong. Tests on extreme values set off none of those checks.

## What's only tested
- **How the weights move** is compared with a plain model. It's also tried on simulated and generated data, with changing leaders, abstentions, wild values, lucky guesses, quiet spells, wrong truths and mixes of easy and hard rounds. There's no proved bound on regret.
- **Which levels get a bound, and its value,** are compared with a plain model. On simulated data, level 90 holds in 88% to 94% of rounds whether or not the best predictor is away, **so long as 20 of the last 100 rounds had exactly the same members.** A relative bound holds in 88% to 95%, for large jobs and for the others.
- **A newcomer** starts with the weight that it should, and scoring its trial moves the members' weights just as it would without it.
- **After a retirement,** the others go on as if that member had stopped predicting, and a reused name is weighed as a new one. But the retired don't count in the mean weight that newcomers start with.
- **The report** lists members in the order that they joined, and their weights make a whole. An abstainer's part changes only when a member joins or is retired, and then by the same factor as any other abstainer's.
- **A restored panel** equals the original, and copies from earlier releases are restored. Sample copies with extreme numbers put in are either refused or carry on without a panic.

## Limits, and what to do about them
### The blend
- **A plain average can do better,** if your predictors err independently, since the blend aims to match the best one. With noises of 2, 3, 3, 4 and 6, the blend's mean squared error is 3.7, the average's 3.0 and the best predictor's 4. Offer the average as one more predictor, which nearly closes the gap. With five noises of 3, that takes the blend from 4.66 to 1.87, against the average's 1.80.
- **A wild number can't be told from real news.** A leader's sudden glitch goes straight into the blend, and one wrong truth can hand the next rounds to a broken predictor that it matches. Leave out predictions, and discard truths, that you know are impossible.
- **A near tie can clear a bad record,** though an exact one doesn't. A run of rounds in which everyone is almost right lets a wild predictor a little way back in. Discard rounds that test nobody, such as days when the shop is shut.
- **When the leader abstains,** others whose records are alike are weighed mostly by their last round. Have the leader predict whenever it can.
- **An abstainer's weight stands still.** If it was far behind and the rate has since fallen, a worse predictor can pass it. Score some rounds that have them both.
- **Members that are far behind are only roughly in order.** Each link in a chain of defeats among them can count for about five times its loss. If they all once lost by far more, to a leader that hasn't been back, two small defeats can outweigh a large one. Score them together, or retire those that you don't need.
- **Each member has one weight for all kinds of round.** One that's beaten in one kind has less in the others. One that's wild beside your best predictor brings along any weight that it got while the best was away, and from a member that the best never meets, that can keep coming for thousands of rounds. Give such kinds of round a panel each.
- **Far harder rounds can keep wild predictors in the easy ones' blend,** until the winner has had 30 rounds, not counting ties and rounds alone. The count starts again after a bad defeat, such as a glitch or a wrong truth, and when a copy from an earlier release is restored. A panel for each kind avoids the wait.

### Newcomers
- **A wild newcomer gets a full share if its trial tests nothing,** because it's beside no member or everyone ties. Try newcomers beside members, and discard a trial that's a tie.
- **Newcomers that stay past their trial can dilute a member that's away,** even if they're then retired. Ten in turn took one from half the weight to 0.13%. Try them when all your members predict, or retire each after its first round.

### Bounds
- **A rare lineup's bounds can hold far too seldom.** A round's *lineup* is the predictors that counted in its blend. Without 20 of the last 100 rounds, it goes by every lineup's misses. On a leader's one day off a week, level 90 held only 63% of the time. Predictors that come and go make each lineup rarer. Give such days a panel of their own.
- **Bounds lag when the misses suddenly grow.** If every miss is now above all the old ones, level 90 fails ten times in a row, and the old misses take 100 rounds to leave. Add a margin when you know that things have changed.
- **A level has no bound until there are enough misses,** and levels 1 and 99 need 99. Use a margin of your own until then.
- **Relative bounds can be absurdly large if some blends are near 0,** and a blend of 0 gets none. Use plain bounds for such data.
- **A reused name inherits its old bounds,** even on trial, since retiring keeps the remembered rounds. Give a rebuilt predictor a new name.
- **A truth that should equal its bound can be a rounding error above it,** if the same miss comes with different blends. It then counts as not held, so read `shortfall` beside `held`.

### Saving
- **A restored copy doesn't know what happened after it was saved.** It uses later round numbers again, and lets you score again a round that was scored since. Save before you hand out a round's number, and after you score.
- **There's no checksum,** so damage that leaves a possible value, such as a changed weight, isn't noticed. Keep a checksum beside the copy if that matters.
- **A damaged key can pass for a field that earlier releases lacked.** If it's `planner`, the levels and remembered rounds are lost, and if it's `retired`, a retired member can come back. Restore with `json.decode_strict<Panel>`, which refuses unknown keys.

### Time and memory
`open` and `score` take time roughly in proportion to the round's predictions: 3 to 4 µs together for ten, and 2 to 3 µs more with a few levels.
- **Some calls go through every member.** Scoring a round of only newcomers does, and so does `retire`, which also goes through the open rounds. In a very large panel, try newcomers beside a member, and start a new panel in place of retiring most of one.
- **A round is kept until it's closed.** Discard any whose truth will never come.
- **A wide panel whose lineup changes every round** holds and saves its names up to 100 times. Keep the names short.

## How it learns
The blend is the weighted mean of the members' predictions. Scoring moves weight only among the round's members, in five steps, which learning.stet follows.
1. **Luck is discounted.** A member's usual miss is the second largest of its last six. If that's over three times both a rival's usual miss and that rival's miss in this round, the member is taken to have missed by at least a third of it, unless it has the most weight in the round. So one that has mended is believed from its sixth good round. Harder rounds may come between: a smaller miss that it has kept to in five rounds where someone looked lucky counts as its usual one, until it next does far worse than a rival. Tallies always have the real loss.
2. **Some weight is shared back.** One part in `horizon` is spread evenly, so that a former leader can recover.
3. **The rate is tuned,** as in AdaHedge, with a fading memory and a limit on what one freak round counts for. It stays low enough that noise seldom overturns a leader, and it recovers from a run of huge losses even if some predictors are broken. It outlasts a quiet spell of up to 30 rounds, and takes a longer one for a lasting change. tuning.stet has the details.
4. **Each loss is penalized.** Each weight is multiplied by e^(−rate × loss), and they're scaled back to the total that they had. Where that factor is too small for a float, the weights are still kept in order of loss, and losing to a member that's far behind itself costs roughly what their two losses would together.
5. **A steady winner is helped.** The hardest rounds set the rate, which may be too low for easy ones to teach anything. So each win is also measured against the winner's own loss and its worst defeat in its last 30 to 60 rounds, and the others are shrunk further if that calls for it. winning.stet has the details.

A newcomer's trial is recorded and tallied, but the members are reweighed as if it weren't there. It then starts with their mean weight, shrunk if it lost more than their weighted mean loss. Newcomers beside no member each start with the mean weight of all the panel's members when their round is scored, and learn from that round as members do.

## How bounds are chosen
With or without levels, a panel remembers the last 100 rounds that it scored. A round's miss is its truth less its blend.
- Level p takes the kth lowest of the n misses, where k is p × (n + 1) / 100, rounded down if p is under 50, and otherwise up. If k isn't from 1 to n, there's no bound.
- The bound is the blend plus that miss, held within ±1e100, and may lie outside the predictions. If the miss is from a round with the same blend, the bound is exactly that round's truth.
- If at least 20 remembered rounds have the new round's lineup, only their misses are used. A level that they're too few for goes by all the misses, but takes no less than the lineup's highest, or, if it's under 50, no more than its lowest.
- For relative bounds, each miss is divided by the size of its own blend, and the chosen one is multiplied by that of the new blend. A round with a blend of 0 isn't counted.

## Saved copies
A copy has the whole panel, with its open rounds, levels and remembered rounds. It's refused if a field is missing or out of range, or if it has any of these contradictions. In the sums, the retired members count as one tally with no name.
- A blend is outside its round's predictions.
- A round's bounds are out of order.
- A lineup or a retired name doesn't fit its round.
- More rounds were scored than were closed, or than the tallies add up to.
- A tally is negative, or more than the panel's totals.
- The blend's total loss is more than the tallies add up to, by over 9e-16 of it for each round, which allows for rounding.
- A member lacks a weight or a tally.
- Levels are repeated or out of order.
- A level held more often than it was scored, or was scored in more rounds than the panel.
- More rounds are remembered than 100, or than were scored.

The fields that earlier releases lacked may be missing. They are `records`, `forms`, `settled_gap`, `quiet_rounds_left`, `planner`, `retired_totals`, a record's `is_provisional` and `flukes`, and a round's `bounds`, `lineup` and `retired`. A copy from before bounds has no levels and nothing remembered, and its open rounds are scored but not remembered.
