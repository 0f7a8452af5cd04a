# Notes

## Open questions
The spec leaves these open. Each says what the program does until the owner decides.

- **May the portions weigh more than their sample?** No. The spec allows a loss and not a gain, so even 1 mg too much means no grade.
- **Whose is the weight that was lost within the allowance?** It counts as part of the rest, never as a defect. A finding is divided by the sample's starting weight, so spilling some of the rest changes nothing. But spilling a defect can move the grade either way. Under the example standard, 2,200 mg of stones in 500 g is Grade II, and with 1,000 mg of them lost it's Grade I. Lost chaff counts as grain, which can take broken kernels from 2.00% of the whole lot to 2.01%. The alternative is to issue no grade when the loss could decide it.
- **Is a finding rounded before it meets a limit?** No. 2.001% breaks a limit of 2.00%, and is printed as 2.01%. A depot that rounds first would pass it.
- **Do stones and chaff hold as much water as grain?** The forecasts take it so: cleaning leaves the moisture as it was, and drying leaves each defect's share as it was.
- **May a stage pick out a defect that no factor counts?** Yes, and it's only reported. So if a standard leaves out its factors for damaged grain, even a lot that's all damaged can be Grade I. The alternative is to refuse that standard.
- **What's a factor's share if cleaning empties its basis?** 0%. So a cleaner that loses all the sound grain can leave only stones and chaff, and if no factor counts those, the forecast can be Grade I. The alternative is no forecast.

## Rules that must always hold
1. My lot gets the best grade whose limits it meets in full, and never one with a limit that it breaks.
2. No grade is issued unless the portions of every sample account for its weight in milligrams, within the allowed loss.
3. What is picked from a small sample counts against my lot for just the share that the sample stands for.
4. If my lot is downgraded, I'm told the next better grade, and every limit that kept it out of that grade, each on its own basis. The printed figures bear that out.
5. Drying never changes the amount of dry matter, and never adds weight.
6. Cleaning takes out only what the cleaner is said to remove, and never adds weight. I'm told that it would leave nothing only when that's so.
7. A defect that's missing from a sample's record is an error, and is never taken as 0.
8. A consistent standard and a complete record are never turned away as bad input. If the record adds up and its readings are close enough, it always gets a report, even when nothing is left for a later stage.
9. Every figure in a report belongs to the lot and the standard that it names.
10. No grade is issued, by the command or the library, from readings further apart than the standard allows, or from a sample heavier than what it came from.

## Other rules
- The allowed loss is a percentage of each sample's own weight, rounded down to a whole milligram.
- The first sample may be all of the delivery, and a later one all of the rest before it.
- A sample may weigh 0 mg just when the one before it has a rest of 0 mg. Any other sample of 0 mg is bad input. It still lists its defects, and its portions must add up, so all are 0.
- The defects of a sample of 0 mg count as 0%, and so does a factor with that stage as its basis.
- Bad input is reported before any refusal. Then come the samples in order, each compared with its source before its portions are added, and last the readings.
- An unknown field or defect is an error.
- Names must match exactly, including their case. No factor may be named "moisture".
- A factor can't count a defect that's picked out before its basis.
- A grade's limits needn't be looser than those of the grade above it. Each grade is tried by itself.
- When several factors keep a lot out of the next better grade, all are named, with moisture first and then in the standard's order.
- Percentages that were found are printed rounded up, and weights to the nearest gram.
- Under "Delivered", the report gives the number of readings, and the lowest and the highest even if they're equal. A single reading is given alone.
- Drying goes only to the standard's target, or to `--dry-to`, and doesn't aim at the next better grade.
- A lot that's already at or below the drying target is left as it is. In place of a forecast, the report says that drying would change nothing, and gives the lot's moisture.
- Cleaning can lower a grade, since it concentrates the defects that it leaves. The forecast shows that as it is.
- If cleaning would leave nothing, no grade is forecast for it.
- The direction marks U+200E, U+200F and U+061C, as a pasted Urdu name may have, are left out of every line of the report. They still count when names are matched. A control character, a line or paragraph separator, or a direction override, embedding or isolate is printed as �.
