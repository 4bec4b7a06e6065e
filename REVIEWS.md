# Reviews

## 2027-01-07, of 59033c5
Two bugs, both in how the weights move. Every case starts from `Panel.new()`, and the truth is 100 unless it's given.

### What was tried
- 10,000 random runs of 600 calls, with extreme numbers, odd names, ties, horizons from 1 to 2^63 − 1, rounds scored out of order, retirements and levels, each beside a twin that kept being saved and restored. Nothing panicked, the twins agreed, and every copy that was cut short was refused.
- 1,500 copies saved by five earlier releases. All were restored, and carried on while their members were retired.
- Data with a known best predictor: changing leaders, abstentions, late truths, wrong truths from the first round on, and 300 members. Scaling the data, shifting it or reversing the names left the blend's error as it was.
- README.md's two examples, from another project, and large panels.

### Bug 1. A predictor that has always been wild gets the whole blend
- **Input.** For 100 rounds, a says 100.1, b 105, c 110 and w 1100. In one more, a and w are away, and b and c say the same again. Then open a round of c at 110 and w at 1100.
- **Right answer.** About 110, which is what that round gets without the round of b and c. c has never missed by more than 10, and w has missed by 1000 in every one of its rounds. By step 4 of "How it learns", c's one further loss of 100 is nothing beside w's losses of a million, and even tiny weights are "kept in order of loss". Rule 7 says that the blend follows whoever has been right. README.md's limit about abstainers doesn't cover this, since here it's the worse predictor that was away.
- **What it did.** The blend is 1100, with no warning. If a and b are retired instead of opening that round, the report gives w a weight of 1 and c a weight of 0. It comes right once a round of c and w is scored.
- **Also seen** if a is retired after the 100 rounds, if c first appears as a newcomer in the round with b, and under absolute loss with a at 100.001. With 101, 140, 160 and 1e6, the blend is 1e6. With noises of 0.1, 5, 10 and 1000 for 200 rounds, it happened in 9 runs of 200. It didn't happen with 101, 105, 110 and 1e6, or when all four were often away at random.

### Bug 2. One glitch in a round alone is held against a member as a bad record
- **Input.** For ten rounds, a says 101 and b 105. In one more, a newcomer n says 100 beside them. Then n predicts alone for 16 rounds, and says 100 in all but the sixth, where it says 1100. It has a third of the weight. Now score a round of a at 110, b at 120 and n at 100, and open another like it.
- **Right answer.** n has nearly all the weight, and the blend is 100, just as they are without the glitch. NOTES.md says that a round with one member "moves no weight among them, and doesn't go in their records". README.md says that a usual miss is the second largest of the last six, and n's last ten are all 0.
- **What it did.** n was exactly right, and its weight fell from a third to 0. The next blend is 110, and the one after it 104.97.

### Known gaps that could hurt, for the owner to decide
Each follows a rule or a limit that README.md or NOTES.md gives. The worst is first.
1. **After a leader is retired, a wild newcomer can take the whole blend** (NOTES.md's open question). For 100 rounds, a says 101, b 105 and c 94. Retire a, and score a round of n alone at 1e6. A round of b, c and n then blends to 1e6, or to 250,076 beside a if it wasn't retired. The order of two calls can do it too. Open a round of a and n, with n at 1e6. If it's scored and then a is retired, b, c and n blend to 105. If a is retired first, they blend to 1e6.
2. **Relative bounds can be absurd when blends are near 0.** Sales are 0 on nine days in ten, and otherwise 1 to 10. One predictor always says 0, and the other says the truth with a noise of 1, or 0 if that's negative. At level 95, 332 of 10,516 bounds were over 1000, and the highest was 5e76.
3. **A rebuilt predictor inherits its old name's bounds.** The level is 90. b alone says 1100 for 30 rounds, a alone says 100 for 60, and b is retired. A round of b alone at 100 has a bound of −900, even while it's on trial. Under a new name the bound is 100.
4. **A bound that should equal the truth may never hold.** If a always says 0.2 and the truth is always 0.9, level 90 is reported to have held in 0 of 191 rounds, with a shortfall of 2e-14 in all.
5. **Retiring many members is slow.** Retiring 200,000 one after another took 187 s, where 40,000 took 5 s and 10,000 took 0.3 s.

The limits that the owner has already accepted are as README.md describes them: a leader's glitch, a wrong truth that matches a broken predictor, an abstainer that's passed while it's away, bounds that lag, and a changed weight in a saved copy.
