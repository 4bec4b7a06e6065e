# panel
A Stet package that blends several forecasts into one. Give it each predictor's number, use the blend, and report the truth when you learn it. Weight shifts toward whoever has been right lately. Predictors may skip rounds, join or be retired at any time, and there's no learning rate to choose. It also gives bounds to plan by, such as the number that the truth will stay at or under 90% of the time.

Add it with `stet add DIR forecast/panel`, where DIR is this folder.

```stet
import forecast/panel { Panel }

fn main() {
  var demand = Panel.new()
  for (trend, seasonal, sold) in [(100.0, 120.0, 118.0), (105.0, 125.0, 126.0)] {
    predictions = Map<Text, F64>.of_pairs([("trend", trend), ("seasonal", seasonal)])
    forecast = demand.open(predictions) else continue  // It's none if nobody predicted.
    Console.print("expect {forecast.blend}")  // 110, and then 125
    demand.score(forecast.round, sold)
  }

  for member in demand.report().members {
    Console.print("{member.name}: weight {member.weight}, regret {member.tally.regret()}")
  }
}
```
demo/main.stet is a longer example, with abstentions, a newcomer and a leader that comes back. Build it with `stet build demo/main.stet -o tmp/demo`.

| Call | What it does |
|-|-|
| `Panel.new(loss, horizon)` | `loss` is `:squared` (the default) or `:absolute`. `horizon` is about how many rounds a predictor stays the best (100). A shorter one follows a new leader sooner, and a longer one is steadier. |
| `set_levels(levels, scale)` | Chooses the levels that later rounds get bounds for, in place of any earlier ones. They're percents from 1 to 99, in any order. `scale` is `:plain` (the default) or `:relative`. `levels()` and `scale()` read them back. |
| `open(predictions)` | Records a round, and returns its number, its blend and its bounds, or none if there are no predictions. A name that's left out abstains, and a new name is on trial. |
| `score(round, truth)` | Closes the round, charges those who predicted in it, moves their weights, and judges its bounds. Open rounds may be scored in any order. |
| `discard(round)` | Closes a round whose truth will never come. A round is kept until it's scored or discarded. |
| `retire(name)` | Forgets a member's weight, tally and record of recent misses. It leaves the report, and the others' weights grow to make a whole again. If the name is offered again, it's a newcomer. |
| `report()` | Gives the rounds scored, the blend's total loss, each member's weight and tally, and each level's tally. |
| `tally(name)` | Gives a member's loss and the blend's, over the rounds that it predicted in. `regret()` is negative if the blend did better. |
| `open_rounds()`, `recorded(round)` | List the open rounds, and give one's predictions, blend and bounds. |

A call fails with a `Refusal` if its round isn't open, or if a number isn't usable: NaN, or beyond ±1e100, where sums of squared losses could overflow. `set_levels` fails if a level is repeated or out of range, and `retire` if the name isn't a member. `open` also fails if the round numbers have run out, which only a damaged saved copy can bring about. `open` and `score` take time roughly in proportion to the round's predictions, 3 to 4 µs together for ten, and 2 to 3 µs more with a few levels. Scoring a round that has only newcomers also takes time in proportion to the members. `retire` takes time in proportion to the members and the open rounds.

Retiring leaves the panel's own history as it is: the rounds scored, the blend's total loss, the learning rate, the levels and the remembered rounds. A round that's open keeps what it recorded, and scoring it neither charges the retired member nor brings it back.

`json.encode(demand)` saves a panel with its open rounds, levels and remembered rounds, and `json.decode<Panel>(saved)` restores it. Save before you hand out a round's number, since an older copy would use that number again.

A copy is refused if a field is missing or out of range, or if it contradicts itself: a blend outside its round's predictions, more rounds scored than were closed, a tally that's negative or more than the panel's totals, more rounds scored than the tallies add up to, a total loss for the blend that's more than theirs add up to (by over 9e-16 of it for each round, which allows for rounding), a member that lacks a weight or a tally, levels that are repeated or out of order, a round's bounds out of order, a level that held more often than it was scored or was scored in more rounds than the panel, more rounds remembered than 100 or than were scored, or a lineup or a retired name that doesn't fit its round. For those sums, the retired members count as one tally with no name. Copies from earlier releases are restored, so the fields that they lack (`records`, `forms`, `settled_gap`, `quiet_rounds_left`, `planner`, `retired_totals`, a record's `is_provisional` and `flukes`, and a round's `bounds`, `lineup` and `retired`) may be missing. A copy from before bounds has no levels and nothing remembered, and its open rounds are scored but not remembered. There's no checksum, so damage that leaves a possible value, such as a changed weight, isn't noticed.

## Bounds to plan by
A blend is too low about half the time. To have enough stock on nine days in ten, order by the bound at level 90:

```stet
import forecast/panel { Panel }

fn main() {
  var demand = Panel.new()
  demand.set_levels([90])
  for sold in [103.0, 98.0, 110.0, 100.0, 95.0, 104.0, 99.0, 107.0, 101.0, 106.0] {
    forecast = demand.open(Map<Text, F64>.of_pairs([("trend", 100.0)])) else continue

    // Level 90 has no bound until nine rounds are scored, so until then add a margin of your own.
    stock = forecast.bound(90) else (1.25 * forecast.blend)
    Console.print("order {stock.ceil()}")  // 125 nine times, and then 110
    demand.score(forecast.round, sold)
  }

  for row in demand.report().levels {
    Console.print("level {row.level} held in {row.tally.held} of {row.tally.rounds} rounds")
  }
}
```
`forecast.bounds` lists all of a round's bounds, lowest level first. The report has each level that has had a bound scored, even one that you've dropped. Its tally has the `rounds`, how many `held` (the truth was at or under the bound), and how far truths were above their bounds (`shortfall`) and below them (`spare`), in all.

With or without levels, a panel remembers the last 100 rounds that it scored. A round's miss is its truth less its blend, and its lineup is the predictors that counted in that blend. Each different lineup is kept once, so a wide panel whose lineup changes every round holds and saves its names up to 100 times.
- Level p takes the kth lowest of the n misses, where k is p × (n + 1) / 100, rounded down if p is under 50, and otherwise up. The bound is the blend plus that miss, held within ±1e100, and may lie outside the predictions. If that miss is from a round with the same blend, the bound is exactly that round's truth. If k isn't from 1 to n, there's no bound, so levels 1 and 99 need 99 misses.
- If at least 20 remembered rounds have the new round's lineup, only their misses are used, since misses are larger when your best predictor is away. A level that they're too few for goes by all the misses, but takes no less than the lineup's highest, or, if it's under 50, no more than its lowest.
- Relative bounds suit jobs of very different sizes. Each miss is divided by the size of its own blend, and the chosen one is multiplied by that of the new blend. A round with a blend of 0 isn't counted, and gets no bounds.

**Bounds lag when the misses suddenly grow,** since they only know the past. If every miss is now above all the old ones, the bound at level 90 fails ten times in a row before it catches up, and the old misses take 100 rounds to leave. And if the same miss keeps coming with different blends, a truth that should equal its bound can be a rounding error above it, and then counts as not held.

## How it learns
The blend is the weighted mean of the members' predictions. Scoring moves weight only among the round's members, in five steps:
1. Luck is discounted. A member's usual miss is the second largest of its last six. If that's over three times both a rival's usual miss and that rival's miss in this round, the member is taken to have missed by at least a third of it, unless it has the most weight in the round. So one that has mended is believed from its sixth good round. So is one whose usual miss comes from harder rounds, however many of those come between: a smaller miss that it has kept to in five rounds where someone looked lucky counts as its usual one, until it next does far worse than a rival. Tallies always have the real loss.
2. One part in `horizon` of their weight is shared out evenly, so that a former leader can recover.
3. The rate is tuned as in AdaHedge, with a fading memory and a limit on what one freak round counts for. It stays low enough that a useless predictor seldom gains much by luck, and it recovers from a run of huge losses even if some predictors are broken. It outlasts a quiet spell of up to 30 rounds, and takes a longer one for a change of scale. tuning.stet has the details.
4. Each weight is multiplied by e^(−rate × loss), and they're scaled back to the total that they had. Where that factor is too small for a float, the weights are still kept in order of loss, and losing to a member that's far behind itself costs roughly what their two losses would together.
5. The rate is set by the hardest rounds, and may be too low for easy ones to teach anything. So each win is also measured against the winner's own loss and its worst defeat in its last 30 to 60 rounds, and the others are shrunk further if that calls for it. One that keeps clearly winning then leads, however much harder the rounds are that it or its rivals sit out. winning.stet has the details.

A newcomer is on trial until one of its rounds is scored. Its prediction is checked, recorded and tallied, but the members are blended and reweighed as if it weren't there. It then starts with the mean weight of the members beside it, shrunk if it lost more than their weighted mean loss. Newcomers beside no member are averaged. Each starts with the mean weight of the members that the panel has when their round is scored, and they learn from that round as members do. **Such a newcomer may still be wild, so it's best tried beside members.**

The blend aims to do about as well as the best predictor of the moment. If yours err independently and are about as good as each other, a plain average does better, and they needn't be equally good for that. With noise of 2, 3, 3, 4 and 6, over 1000 rounds, the blend's mean squared error is 3.7, the plain average's is 3.0 and the best predictor's is 4.

The panel mostly remembers the last few rounds, so it can't protect you from every wild number. A leader's sudden glitch goes straight into the blend, and one wrong truth can hand the next rounds to a broken predictor that it happens to match. Neither can be told from real news. When the leader abstains, others whose records are alike are weighed mostly by their last round. And an abstainer's weight stands still, so if it was far behind and the rate has since fallen, a worse predictor can pass it while it's away. Leave out predictions and discard truths that you know are impossible.

When predictors cover different rounds, there are three more limits:
- Step 5 needs 30 of the winner's own rounds, not counting ties and rounds alone. They start again after a bad defeat, such as a glitch or a wrong truth, and when a copy from an earlier release is restored. Meanwhile, far harder rounds can keep wild predictors in its blend.
- Each member has one weight for all kinds of round. One that's beaten in one kind has that much less in the others. And one that's wild beside your best predictor still brings along any weight that it won, or that was shared back to it, while the best was away. If that comes from a member that the best never meets, it can keep coming for thousands of rounds. Give such kinds of round a panel each.
- Members that are far behind are only roughly in order. Each link in a chain of defeats among them can count for about five times its loss. If they all once lost by far more, to a leader that hasn't been back, two small defeats in a chain can outweigh a large one, until those members are scored together.

## What's proved
These rules are about the calls in the table above. Saving and restoring is only tested, and a restored copy doesn't know which rounds were scored after it was saved, so it lets you score them again. Nothing is proved about how good the blend is, or about who gains weight in a round.

- The blend lies between the lowest and highest predictions offered. (The mean is held to that range, against rounding. That it's the right mean is only tested.)
- A round with no predictions gives no answer, and one with usable predictions gives one, unless the round numbers have run out.
- A round that has a member gets exactly the blend and the bounds that it would without its newcomers. That scoring it moves the members' weights as it would without them is only tested.
- Scoring a round leaves an abstainer's tally and stored weight exactly as they were. (The report shows each stored weight as a part of the whole, which changes as members come and go.) Those who sat it out are blended with each other just as they would have been, even if newcomers joined in it.
- An open round can be scored with any usable truth. After that, scoring it again is refused, whatever calls come between.
- A round records the predictions that were offered and the blend and bounds that were returned, and no call alters them while it's open. `open_rounds()` lists exactly the open ones, oldest first.
- After any calls on a new panel, the report has the right count of scored rounds and the right total loss for the blend. It lists each member once, and nobody else. A member's tally adds up the squared or absolute misses of its recorded predictions, and of the recorded blends, over just its own rounds. If its name was used before, only the rounds opened since it was last retired count. The sums are in floating point, in the order of scoring.
- Retiring is refused exactly when the name isn't a member, and the refusal gives that name. Otherwise the member's weight, tally and record are gone, and it stays out of the report until its name is offered in a new round and that round is scored. Scoring a round that was open when it was retired changes neither that name's tally nor its stored weight. That a reused name gets the same weights as a new one is only tested.
- Retiring changes no other member's tally or stored weight, nor the rounds scored, the blend's total loss, the learning rate, the levels and their tallies, or the remembered rounds. If the next round is without the retired name, it gets exactly the blend and the bounds that it would have.
- Setting levels is refused exactly when one is repeated or out of range. Otherwise those levels are read back, lowest first.
- Within a round, a higher level never has a lower bound.
- After any calls on a new panel, the report lists just the levels that have had a bound scored, lowest first. Each one's tally counts each of its scored rounds once, against the bound that was recorded with that round.
- Levels change no blend, weight or member's tally, whenever they're set.
- Regret is the blend's loss less the member's, and is negative exactly when the blend lost less. No loss is negative, and an exact prediction loses nothing.
- A refused call changes nothing.
- No run of calls leads to a contradiction for which a saved copy is refused, with one exception. A total loss that's more than the tallies add up to is only checked for on every save, with a panic.

It isn't proved that a call never panics. Each call checks that weights and totals stay finite, that shares of the weight are from 0 to 1, that no bound is NaN and that a lineup's names are in order, and it panics if they aren't. Tests on extreme values set off none of those checks.

## What's only tested
- **How the weights move.** They're compared with a plain model, and tried on simulated data with changing leaders, abstentions, newcomers, wild values, lucky guesses and quiet spells, and with runs of wrong truths while some predictors are stuck. Of two predictors, the one that always missed by over twice as much counts for less, on generated histories. On others, one that missed by ten times as much isn't put ahead of anyone in its round by luck, gains no more on those who are away than a miss of a third of its usual size would, and leads once it has mended. On drawn mixes of easy and hard rounds, one that always wins comes to have over half of its blends, and over 90% if it meets every other member. One that's always wild stays behind the sound ones, whoever they lose to, and one glitch in a round alone makes no difference. There's no proved bound on regret.
- **Which levels get a bound, and its value.** They're compared with a plain model, which covers what's remembered, lineups and both scales. How often a bound holds is tried on simulated data: at level 90, it's 88% to 94% of rounds whether or not the best predictor is away, and 88% to 95% for a relative bound on large jobs and on the others.
- **Scoring a newcomer's trial.** On generated histories, the members go on to exactly the blends that they'd have given without it, and it starts where it should, beside members or not.
- **Weights after a retirement.** On generated histories, the others' weights in the report are the shares that they had among themselves, and they keep their order. Later weights are exactly what they'd be if the retired member had stopped predicting, and if a name that's used again were a new one, except that the retired don't count in the mean that newcomers beside no member start with.
- **The weights in the report,** and the order of its members. The weights are parts of a whole. An abstainer's stays the same, apart from rounding, unless a member is retired or a newcomer joins. A newcomer shrinks every abstainer's by the same factor. With a and b at a half each, scoring a round of a and a newcomer leaves b at a third if the newcomer did as well as a, and near a half if it did far worse.
- **Saving.** A restored panel equals the original, and rounding never takes a sound copy's total loss too far above its tallies'. A sample copy, with any one or two of its named numbers replaced by extreme ones, is either refused or carries on without a panic. So does one with bounds, with any one replaced.
