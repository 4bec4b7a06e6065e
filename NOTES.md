# Notes

## Rules that must always hold
1. The blend is never below the lowest prediction that I offered, or above the highest.
2. A round with no predictions gives no answer, and any round with usable ones gives one, while there's a round number left. Only a damaged saved copy can have used all 2^63 − 1.
3. A predictor that sits a round out is charged nothing, and its weight doesn't move. The report gives that weight as a part of the whole, which only a newcomer or a retirement changes. A newcomer shrinks every abstainer's part by the same factor, which may depend on how it did, and a retirement grows every remaining part by the same factor.
4. A round is scored at most once, against the predictions, the blend and the bounds from when I opened it, whatever has happened since.
5. A call that's refused changes nothing.
6. The blend follows whoever has been right lately. A predictor that keeps clearly beating the others in its rounds comes to lead their blend, and keeps that lead, however much harder the rounds are that it or they sit out. One lucky round doesn't outweigh a long, far worse record, and still no predictor is written off for good.
7. The report gives each member's loss and the blend's, over exactly the scored rounds that the member predicted in.
8. Every copy that a panel saved, in this version or an earlier one, can be restored, and one with any of the contradictions that README.md lists is refused.
9. Trying out a newcomer beside my members changes neither that round's blend and bounds, nor how the members stand to each other after it.
10. Within a round, a higher level never has a lower bound.
11. Levels change no blend, weight or member's tally.
12. A retired member stays out of the report until I offer its name again and that round is scored. It's then a new member, and nothing from its past counts in its weight or its tally.
13. Retiring a member changes no other member's tally, and neither the rounds scored nor the blend's total loss. The next round of just the remaining members gets exactly the blend and the bounds that it would have got if I hadn't retired anyone.

## Other rules
Rounds
- Rounds are numbered from 1, and a panel never uses a number twice.
- Names are compared byte for byte.
- One bad prediction refuses its whole round. It isn't taken as an abstention.
- A call with two things wrong is refused for the first bad prediction or level, and for a bad truth before a round that isn't open.
- Under squared loss, a miss below about 1e-162 rounds to a loss of 0.

Newcomers and retirement
- A newcomer is in the report once one of its rounds is scored, and leaves only if it's retired. A discarded round doesn't end its trial.
- Once one of a newcomer's rounds is scored, it's a member in its other open rounds too, and wins or loses weight in them. Their recorded blends and lineups still leave it out.
- If a member is retired while one of its rounds is open, scoring that round charges and weighs the others as if the member had sat it out, even if the name has joined again since. So a newcomer that was on trial beside only that member is then beside none. The round counts in the rounds scored, the blend's total loss and the levels' tallies, and is remembered, even if all its predictors were retired.
- The last member may be retired too. The report then has the panel's totals and no members.

Learning
- Weights learn in the order that rounds are scored, and not the order that they were opened in.
- A record is "far worse" (rule 6) as step 1 in README.md has it, so two glitches in six rounds make one.
- Rule 6 protects from luck only those who predicted in the lucky round, since an abstainer's weight can't move (rule 3). At a low rate, a predictor that's ten times worse can pass one that's away and far behind, and a lucky round can help it to.
- A round with one member, or in which all of them lose the same, is tallied but moves no weight among them, and doesn't go in their records. Nor does a round on trial. Until a member first wins or loses a round, its usual miss is taken from its last six ties and rounds alone.
- In a copy from an earlier release, a member that has no record is first judged by how much more than the blend it lost, on average.
- For the first few rounds, before there's a rate to go by, nearly all the weight goes to the last round's winner. That happens again after a spell of over 30 rounds in which the leader loses next to nothing.
- Only a rate that has settled outlasts a quiet spell. When the losses grow for good, that takes about 50 rounds for each factor of 10.
- Under the defaults, a few truths that are 1000 times too large are forgotten in 50 to 100 rounds, whether or not some predictors are broken. It takes about three rounds more for each further factor of 10 in the losses, and longer under a longer horizon.

Bounds
- Setting levels without choosing a scale makes the bounds plain, even if they were relative before.
- A level that all the remembered misses are too few for has no bound, even if its round's lineup has 20 of them.
- A remembered round with a blend of 0 still takes one of the 100 places when the bounds are relative.
- A miss that's over about 1e308 times its blend counts as infinite for relative bounds, and so gives a bound of ±1e100.
