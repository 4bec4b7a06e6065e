# Reviews

## 2027-01-07, of 59033c5
Two bugs, both in how the weights move. Every case starts from `Panel.new()`, and the truth is 100 unless it's given.

### What was tried
- 10,000 random runs of 600 calls, with extreme numbers, odd names, ties, horizons from 1 to 2^63 − 1, rounds scored out of order, retirements and levels, each beside a twin that kept being saved and restored. Nothing panicked, the twins agreed, and every copy that was cut short was refused.
- 1,500 copies saved by five earlier releases. All were restored, and carried on while their members were retired.
- Data with a known best predictor: changing leaders, abstentions, late truths, wrong truths from the first round on, and 300 members. Scaling the data, shifting it or reversing the names left the blend's error as it was.
- README.md's two examples, from another project, and large panels.

### Bug 1. A predictor that has always been wild gets the whole blend
- **Input.** For 100 rounds, a says 100.1, b 105, c 110 and w 1100. In one more, a and w are away, and b and c say the same again. Then open a round of c at 110 and w at 1100.
- **Right answer.** About 110, which is what that round gets without the round of b and c. c has never missed by more than 10, and w has missed by 1000 in every one of its rounds. By step 4 of "How it learns", c's one further loss of 100 is nothing beside w's losses of a million, and even tiny weights are "kept in order of loss". Rule 7 says that the blend follows whoever has been right. README.md's limit about abstainers doesn't cover this, since here it's the worse predictor that was away.
- **What it did.** The blend is 1100, with no warning. If a and b are retired instead of opening that round, the report gives w a weight of 1 and c a weight of 0. It comes right once a round of c and w is scored.
- **Also seen** if a is retired after the 100 rounds, if c first appears as a newcomer in the round with b, and under absolute loss with a at 100.001. With 101, 140, 160 and 1e6, the blend is 1e6. With noises of 0.1, 5, 10 and 1000 for 200 rounds, it happened in 9 runs of 200. It didn't happen with 101, 105, 110 and 1e6, or when all four were often away at random.

### Bug 2. One glitch in a round alone is held against a member as a bad record
- **Input.** For ten rounds, a says 101 and b 105. In one more, a newcomer n says 100 beside them. Then n predicts alone for 16 rounds, and says 100 in all but the sixth, where it says 1100. It has a third of the weight. Now score a round of a at 110, b at 120 and n at 100, and open another like it.
- **Right answer.** n has nearly all the weight, and the blend is 100, just as they are without the glitch. NOTES.md says that a round with one member "moves no weight among them, and doesn't go in their records". README.md says that a usual miss is the second largest of the last six, and n's last ten are all 0.
- **What it did.** n was exactly right, and its weight fell from a third to 0. The next blend is 110, and the one after it 104.97.

### Known gaps that could hurt, for the owner to decide
Each follows a rule or a limit that README.md or NOTES.md gives. The worst is first.
1. **After a leader is retired, a wild newcomer can take the whole blend** (NOTES.md's open question). For 100 rounds, a says 101, b 105 and c 94. Retire a, and score a round of n alone at 1e6. A round of b, c and n then blends to 1e6, or to 250,076 beside a if it wasn't retired. The order of two calls can do it too. Open a round of a and n, with n at 1e6. If it's scored and then a is retired, b, c and n blend to 105. If a is retired first, they blend to 1e6.
2. **Relative bounds can be absurd when blends are near 0.** Sales are 0 on nine days in ten, and otherwise 1 to 10. One predictor always says 0, and the other says the truth with a noise of 1, or 0 if that's negative. At level 95, 332 of 10,516 bounds were over 1000, and the highest was 5e76.
3. **A rebuilt predictor inherits its old name's bounds.** The level is 90. b alone says 1100 for 30 rounds, a alone says 100 for 60, and b is retired. A round of b alone at 100 has a bound of −900, even while it's on trial. Under a new name the bound is 100.
4. **A bound that should equal the truth may never hold.** If a always says 0.2 and the truth is always 0.9, level 90 is reported to have held in 0 of 191 rounds, with a shortfall of 2e-14 in all.
5. **Retiring many members is slow.** Retiring 200,000 one after another took 187 s, where 40,000 took 5 s and 10,000 took 0.3 s.

The limits that the owner has already accepted are as README.md describes them: a leader's glitch, a wrong truth that matches a broken predictor, an abstainer that's passed while it's away, bounds that lag, and a changed weight in a saved copy.

## 2027-01-07, a second look, of 085c630
The code is the same as in the review above, whose bugs and gaps are still open. Here are two more bugs. Both show when some rounds are much harder than others, and neither comes right with time. Every case starts from `Panel.new()`, and the truth is 100 unless it's given.

### What was tried
- Rounds of unlike difficulty, over long runs: large and small jobs, predictors that cover only some jobs, weekends with only poor predictors, and near ties. Also many newcomers that are tried and retired. Most of what's below came from these.
- 174,752 rounds' bounds against a model written afresh from their ticket, with ties, both scales, late truths, retirements and restoring. All matched exactly.
- Horizons from 1 to 2^63 − 1, truths up to 200 rounds late or scored in reverse, 300 copies of one predictor, and the demo. Nothing was wrong.
- Time: small rounds in a panel of 200,000, retiring 1,000 members from 2,000 open rounds, and restoring a copy of 191 MB. None was slow.
- Saved copies that were doubled, had a key repeated or misspelled, or went through Python's and JavaScript's JSON. Sorting their keys changes the order of the report's members, and none of its figures.

### Bug 3. Weekends with only poor predictors spoil the weekdays for good
- **Input.** Each week has five rounds in which a says 101, x says 1e6 and y says 2e6, and then two of just x and y, who say the same.
- **Right answer.** About 101 on weekdays, which is what every one after the first gets if the weekend rounds are discarded. a misses by 1 in every round that it's in, and the others always miss by a million or more. Rule 7 says that the blend follows whoever has been right. README.md's limits don't cover this, since there's no glitch or wrong truth, and a keeps its lead.
- **What it did.** After the first round, the weekday blend is 101 for over a year, and it passes 110 in week 67. From week 100 to week 1000, where the run ended, it's always from 1584 to 1695. There's no warning, and the report gives a 99.85% of the weight. Under absolute loss it passes 110 in week 32, and settles between 1945 and 2389.
- **Also seen** with noises of 1, 1000 and 1000. Over rounds 101 to 1400, the weekdays' mean squared error was 43 to 68 in ten runs, and about 1 without the weekends.
- **Also seen when the poor ones never meet the good ones.** On weekdays a says 101 and b 110, and at weekends x says 1100 and y 2100. After 200 weeks a has beaten b in all 1000 of their rounds, yet their weights are 0.251 and 0.249, and the blend is 105.48. Without the weekends it's 101.

### Bug 4. The best predictor never gets the lead, if it also takes large jobs that the leader skips
- **Input.** For 20 small jobs with a truth of 10, s says 12 and c says 13. Then large and small jobs take turns, starting with a large one. A large one has a truth of 1000, a says 1010, c says 1300, and s is away. A small one has a truth of 10, a says 10.1, s says 12 and c says 13.
- **Right answer.** a soon leads, and a small job blends to about 10.1, as it does by the tenth if the large jobs are left out. a is always 1% off, s 20% and c 30%, so a wins every round that it's in. Rule 7 says that the blend follows whoever has been right lately, and that no predictor is written off for good. Step 1 of "How it learns" lets a larger usual miss count against a member, but README.md says that's to discount luck, and it offers the panel for "jobs of very different sizes".
- **What it did.** After 20,000 small jobs, the blend is still 11.93. s has 96% of the weight, though a has beaten it in all 20,000 of their rounds. It's the same if a is exactly right on every small job, and under absolute loss (11.96).
- **Also seen** with noises of 2%, 10% and 30% for a, s and c, and sizes drawn at random. In 12 runs of 20, under either loss, the blend's squared error on small jobs was 16 to 27 times a's. It didn't happen when the large jobs were only ten times the size, or when a predicted them alone.

### More known gaps that could hurt, for the owner to decide
Each follows a rule or a limit that README.md or NOTES.md gives. They're numbered on from those above, and the worst is first.

6. **Level 90 holds only 63% of the time on the leader's one day off a week.** The noises are 1, 5 and 10, and the first is away for one round in seven, so that lineup never has 20 of the last 100 rounds. With two days off it holds 92% of the time, but only 70% if a fourth predictor comes and goes at random. README.md's "88% to 94% of rounds whether or not the best predictor is away" doesn't say that it depends on that.
7. **A trial on a day when everyone ties lets a wild newcomer in.** For 100 rounds, a says 99 and b 101. On a day when the shop is shut, they and a newcomer all say 0, and the truth is 0. The next round, with the newcomer at 1e6, blends to 333,400.
8. **Trying out newcomers for more than one round still dilutes a member that's away.** a and b are level. While b is away, a says 101 beside each of ten newcomers in turn, which says 101, then 110, and is retired. b is left with 0.13% of the weight, where it keeps half if each is retired after its first round.
9. **A near tie clears a bad record, though an exact one doesn't.** For 200 rounds, a says 101, b 105 and w 1100. For 30 more, the truth is 0, a and b say 0, and w says 1e-9. w has lost every round, but now has 7% of the weight, and the next ordinary round blends to 175. If w says exactly 0, it's 101.
10. **A damaged key can be taken for an older release's copy.** Retire b while one of its rounds is open, and save. If one letter of the key `retired` is changed, the copy is restored, and scoring that round brings b back. If it's `planner`, the levels, their tallies and the remembered rounds are gone, with no warning.
