# Notes

## Open questions
None.

## Rules that must always hold
1. My lot gets the best grade whose limits it meets in full, and never one with a limit that it breaks. What is picked from a small sample counts against it for just the share that the sample stands for.
2. No grade and no advice is issued, by the command or in the library's reports, assessments and advice, apart from the two bypasses that README.md gives:
   - under a standard whose better grade allows more than a worse one;
   - from a record that leaves out a defect, which is an error and is never taken as 0;
   - from a sample whose portions don't account for its weight in milligrams, within the allowed loss;
   - from a sample that's heavier than what it came from, or below its least weight when more was there to take;
   - from readings that are further apart than the standard allows.
3. A consistent standard, a complete record and a price sheet that keeps its rules are never turned away as bad input. Unless rule 2 forbids it, the lot gets a report, even when nothing is left for a later stage.
4. If my lot is downgraded, I'm told the next better grade, and every limit that kept it out of that grade, each on its own basis. The printed figures bear that out. I'm also told of every defect that was found and not graded, and of every limit that my lot must newly meet to get the advised grade.
5. No treatment adds weight. Drying never changes the amount of dry matter, and cleaning takes out only what the cleaner is said to remove. I'm told that it would leave nothing only when that's so.
6. Every figure in a report belongs to the lot and the standard that it names, and to the price sheet that it was given.
7. No allowed plan nets me more than the one advised, so the advice never leaves me worse off than no treatment.
8. Each plan shown gets just the grade and weight shown, and a grade is called out of reach only if no allowed plan meets its limits.
9. Prices never change a grade. A price sheet adds its section to the report, and changes nothing else in it. If it has no price for screenings, they change no net and no advice, and aren't shown.
10. I'm paid once for what the cleaner takes out, and never for what the dryer does. Before any drying, the screenings and the cleaned grain add up to my delivery, to the gram.

## Other rules
These are the ones that neither SPEC.md nor README.md gives.

**Input and errors**
- An unknown field is an error. Names must match exactly, including their case, and no factor may be named "moisture".
- A factor can't count a defect that's picked out before its basis.
- An error begins with the command's name, and then `standard: `, `lot: ` or `prices: ` for the file at fault.
- Only the first fault is named. Once the files are read, bad input comes before any refusal: the standard, then the sheet, and then the record. In the standard, limits that are out of order come last, taking moisture and then the factors in order. Refusals take the samples in order, each compared with its source and then with its least weight before its portions are added, and last the readings.
- The refusal of a light sample gives the least weight, or all that there was if that's less.

**Grading**
- The allowed loss is a percentage of each sample's own weight, rounded down to a whole milligram.
- A finding isn't rounded before it meets a limit, and is printed rounded up. So 2.001% breaks a limit of 2.00%, and is printed as 2.01%.
- A factor whose basis is empty is 0%, as after a sample of 0 mg, or when cleaning leaves only stones and chaff.

**Forecasts and plans**
- Stones and chaff are taken to be as wet as grain, so cleaning leaves the moisture as it was.
- Cleaning can lower a grade, since it concentrates the defects that it leaves. The forecast shows that as it is.
- A lot that's already at or below the drying target is left as it is. In place of a forecast, the report says that drying would change nothing, and gives the lot's moisture.
- A plan's drying may stop at any hundredth of a percent, and the result is graded from exact figures.
- Worth, the sale of screenings and the sum of the charges are each rounded once, with half a paisa going up. A net may be negative.
- The remark on a grade that's out of reach names each of its limits that the fullest plan still breaks. If no treatment is possible, that plan is "no treatment".
- A grade that plans meet only by getting a better one has neither row nor remark.

**Printing**
- Limits are listed with moisture first, and then in the standard's order. Ungraded defects are in its order too, each with its "Of lot" figure.
- The heading gives the number of readings, and the lowest and the highest even if they're equal. A single reading is given alone.
- Weights are printed to the nearest gram, and money with two decimals and no separators.
- The direction marks U+200E, U+200F and U+061C, as a pasted Urdu name may have, are left out of every line of the report, but still count when names are matched. A control character, a line or paragraph separator, or a direction override, embedding or isolate is printed as �.
