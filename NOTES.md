# Notes

## Open questions
- **Which loss?** The spec doesn't say. It's the squared error, unless the caller chooses the absolute error.
- **Does "charged no loss" cover the weight that's shared back?** It's taken to. Weight moves only among those who predicted in a round, so an abstainer neither pays nor collects.
- **May several rounds be open at once?** It's taken that they may, since the truth comes later. They can be scored in any order.

## Rules that must always hold
1. The blend is never below the lowest prediction that I offered, or above the highest.
2. A round with no predictions gives no answer, and any round with usable ones gives one.
3. A predictor that sits a round out is charged nothing, and its weight doesn't move.
4. No round is scored twice.
5. A round is scored against the predictions and the blend from when I opened it, whatever has happened since.
6. A call that's refused changes nothing.
7. The blend follows whoever has been right lately, and no predictor is written off for good.
