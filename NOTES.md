# Notes

## Open questions
The spec leaves these open. Each says what the program does until the owner decides.

- **May the portions weigh more than their sample?** No. The spec allows a loss and not a gain, so even 1 mg too much means no grade.
- **Whose is the weight that was lost within the allowance?** It counts as part of the rest, never as a defect. A finding is divided by the sample's starting weight, so an inspector's spill can't downgrade a lot.
- **Is a finding rounded before it meets a limit?** No. 2.001% breaks a limit of 2.00%, and is printed as 2.01%. A depot that rounds first would pass it.
- **How do several moisture readings combine?** By their plain mean, however far apart they are.
- **Do stones and chaff hold as much water as grain?** The forecasts take it so: cleaning leaves the moisture as it was, and drying leaves each defect's share as it was.

## Rules that must always hold
1. My lot gets the best grade whose limits it meets in full, and never one with a limit that it breaks.
2. No grade is issued unless the portions of every sample account for its weight in milligrams, within the allowed loss.
3. What is picked from a small sample counts against my lot for just the share that the sample stands for.
4. If my lot is downgraded, I'm told the next better grade, and every limit that kept it out of that grade, each on its own basis. The printed figures bear that out.
5. Drying never changes the amount of dry matter, and never adds weight.
6. Cleaning takes out only what the cleaner is said to remove, and never adds weight. I'm told that it would leave nothing only when that's so.
7. A defect that's missing from a sample's record is an error, and is never taken as 0.
8. A consistent standard and a complete record are never turned away as bad input.

## Other rules
- The allowed loss is a percentage of each sample's own weight, rounded down to a whole milligram.
- A sample may be all of the rest before it. Every stage needs a sample of at least 1 mg, so a lot with nothing left for a later stage gets no grade.
- An unknown field or defect is an error.
- Names must match exactly, including their case. No factor may be named "moisture".
- A factor can't count a defect that's picked out before its basis.
- A grade's limits needn't be looser than those of the grade above it. Each grade is tried by itself.
- When several factors keep a lot out of the next better grade, all are named, with moisture first and then in the standard's order.
- Percentages that were found are printed rounded up, and weights to the nearest gram.
- A lot that's already at or below the drying target is left as it is, and the report says so in place of a forecast.
- Cleaning can lower a grade, since it concentrates the defects that it leaves. The forecast shows that as it is.
- If cleaning would leave nothing, no grade is forecast for it. If it empties only a factor's basis, that factor counts as 0%.
