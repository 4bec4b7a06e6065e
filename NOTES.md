# Notes

## Open questions
- **Which loss?** The spec doesn't say. It's the squared error, unless the caller chooses the absolute error.
- **Does "charged no loss" cover the weight that's shared back?** It's taken to. Weight moves only among those who predicted in a round, so an abstainer neither pays nor collects.
- **May several rounds be open at once?** It's taken that they may, since the truth comes later. They can be scored in any order.

## Rules that must always hold
1. The blend is never below the lowest prediction that I offered, or above the highest.
2. A round with no predictions gives no answer, and any round with usable ones gives one, while there's a round number left. Only a damaged saved copy can have used all 2^63 − 1.
3. A predictor that sits a round out is charged nothing, and its weight doesn't move. The report gives that weight as a part of the whole, which only a newcomer changes. Then every abstainer's part shrinks by the same factor, whatever was predicted and whatever the truth was.
4. No round is scored twice.
5. A round is scored against the predictions and the blend from when I opened it, whatever has happened since.
6. A call that's refused changes nothing.
7. The blend follows whoever has been right lately, and no predictor is written off for good.
8. The report gives each member's loss and the blend's, over exactly the scored rounds that the member predicted in.
9. A copy that a panel saved can be restored, and one that contradicts itself is refused.

## Other rules
- Rounds are numbered from 1, and a panel never uses a number twice.
- One bad prediction refuses its whole round. It isn't taken as an abstention.
- A newcomer has an equal share of each round that it's in, until one of them is scored. It's in the report from then on, and never leaves.
- If none of a scored round's predictors is a member yet, they start with the weight that the first members started with.
- A round with one predictor, or in which all lose the same, is tallied but moves no weight.
- For the first few rounds, before there's a rate to go by, nearly all the weight goes to the last round's winner.
- Under the defaults, a few truths that are 1000 times too large are forgotten in 50 to 100 rounds, whether or not some predictors are broken. It takes about three rounds more for each further factor of 10 in the losses, and longer under a longer horizon.
- Weights learn in the order that rounds are scored, and not the order that they were opened in.
- Names are compared byte for byte.
- Under squared loss, a miss below about 1e-162 rounds to a loss of 0.
