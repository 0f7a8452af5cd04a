# Notes

## Open questions
None.

## Rules that must always hold
1. My lot gets the best grade whose limits it meets in full, and never one with a limit that it breaks.
2. No grade is issued unless the portions of every sample account for its weight in milligrams, within the allowed loss.
3. What is picked from a small sample counts against my lot for just the share that the sample stands for.
4. If my lot is downgraded, I'm told the next better grade, and every limit that kept it out of that grade, each on its own basis. The printed figures bear that out.
5. Drying never changes the amount of dry matter, and never adds weight.
6. Cleaning takes out only what the cleaner is said to remove, and never adds weight. I'm told that it would leave nothing only when that's so.
7. A defect that's missing from a sample's record is an error, and is never taken as 0.
8. A consistent standard, a complete record and a price sheet that keeps its rules are never turned away as bad input. If the record adds up, its samples are heavy enough and its readings are close enough, it always gets a report, even when nothing is left for a later stage.
9. Every figure in a report belongs to the lot and the standard that it names, and to the price sheet that it was given.
10. No grade is issued, by the command or in the library's reports, assessments and advice, from readings further apart than the standard allows, from a sample heavier than what it came from, or from one below its least weight when more was there to take. A lot that gets no grade gets no advice. This doesn't cover the two bypasses that README.md gives.
11. No allowed plan nets me more than the one advised, so the advice never leaves me worse off than no treatment.
12. Each plan shown gets just the grade and weight shown, and a grade is called out of reach only if no allowed plan meets its limits.
13. Prices never change a grade. A price sheet adds its section to the report, and changes nothing else in it.
14. I'm paid once for what the cleaner takes out, and never for what the dryer does. Before any drying, the screenings and the cleaned grain add up to my delivery, to the gram.
15. With a sheet that has no price for screenings, they count for nothing: they change no net and no advice, and the report doesn't show them.
16. No grade is issued under a standard whose better grade allows more than a worse one. This has the same reach as rule 10.
17. I'm told of every limit that my lot must newly meet to get the advised grade.
18. I'm told of every defect that was found and not graded.

## Other rules
- The allowed loss is a percentage of each sample's own weight, rounded down to a whole milligram.
- Portions may not weigh more than their sample. Even 1 mg too much means no grade.
- A loss within the allowance counts as part of the rest, never as a defect, and the lot is graded.
- The first sample may be all of the delivery, and a later one all of the rest before it.
- A sample may equal its stage's least weight. A lighter one means no grade, unless it's all of what it came from. The refusal gives the least weight, or all that there was if that's less.
- A sample may weigh 0 mg just when the one before it has a rest of 0 mg. Any other sample of 0 mg is bad input. It still lists its defects, and its portions must add up, so all are 0.
- The defects of a sample of 0 mg count as 0%, and so does a factor with that stage as its basis.
- Bad input, a bad price sheet included, is reported before any refusal. Then come the samples in order, each compared with its source and then with its least weight, before its portions are added, and last the readings.
- A slip in a lone moisture reading, or under a standard with no limit on the spread, isn't caught.
- An unknown field or defect is an error.
- Names must match exactly, including their case. No factor may be named "moisture".
- A factor can't count a defect that's picked out before its basis.
- A stage may pick out a defect that no factor counts. If more than 0 mg of it was picked, the "Result" paragraph ends with a line that names it, with its "Of lot" figure, whatever the grade. Several are named in the standard's order.
- A factor whose basis is empty is 0%, as when cleaning leaves only stones and chaff.
- A finding isn't rounded before it meets a limit. 2.001% breaks a limit of 2.00%, and is printed as 2.01%.
- A standard is bad input if, for moisture or any factor, a grade's limit is stricter than that of the grade above it. Equal is allowed, and `null` is looser than any number. Any other mistake in the standard is named first, and then the first such pair, taking moisture and then the factors in order.
- When several factors keep a lot out of the next better grade, all are named, with moisture first and then in the standard's order.
- Percentages that were found are printed rounded up, and weights to the nearest gram.
- Under "Delivered", the report gives the number of readings, and the lowest and the highest even if they're equal. A single reading is given alone.
- Stones and chaff are taken to be as wet as grain. So cleaning leaves the moisture as it was, and drying leaves each defect's share as it was.
- Under "What to expect", drying goes only to the standard's target, or to `--dry-to`, and doesn't aim at the next better grade.
- A lot that's already at or below the drying target is left as it is. In place of a forecast, the report says that drying would change nothing, and gives the lot's moisture.
- Cleaning can lower a grade, since it concentrates the defects that it leaves. The forecast shows that as it is.
- If cleaning would leave nothing, no grade is forecast for it.
- A price sheet's error begins `prices: `, after the command's name, as those of the other two files do. Once the files are read, the standard is checked first, then the sheet, and then the record.
- A plan cleans from 0 to `max_cleanings` times, each time on what the last cleaning left, and then may dry. If cleaning would leave nothing, no plan cleans.
- A plan's drying may stop at any hundredth of a percent that's below the lot's exact moisture and not below the drying target. The result is graded from exact figures.
- Worth is the weight as printed, to the gram, times its grade's price. Charges are worked out from exact weights and moisture, and added. Each of the two is rounded once, to the nearest paisa, with a half going up. Net is worth, plus what the screenings sell for, less charges, and may be negative.
- A plan's screenings are all that its cleanings take out, stones and sound grain included. They weigh the delivery's weight less the weight after the last cleaning, before any drying, with both taken to the nearest gram. They sell for that weight times their price, rounded once to the nearest paisa, with a half going up.
- The price of screenings may be higher than that of any grade, and `null` is the same as leaving it out. With a price, even of 0, "What pays" has the columns "Screenings" and "Sold for". Without one, a library caller still gets their weight, and they sell for 0.
- The best plan has the highest net. A tie goes to fewer cleanings, and then to less drying.
- "What pays" has a row for each better grade that some plan ends in, best first, with the best plan that ends in just that grade, even if it loses money. The lot as delivered is the last row.
- The advice is the row with the best plan. If a plan that ends in the lot's own grade, or a worse one, nets more than all of those rows, the best such plan gets a row too, just above the last, and is advised. One that only ties with the best row gets none, even if it has fewer cleanings.
- Advice that gains no grade says that its gain is from the screenings, and that the lot is still in its grade or falls from it.
- When the advised plan gains a grade, the advice is followed by each limit of that grade that the delivered lot is over, with moisture first and then in the standard's order. Each has its figure after the plan, and "(no margin)" if that's printed the same as the limit. A limit that the delivered lot already meets isn't listed, even if cleaning brings it close.
- A better grade whose limits no plan meets gets a remark. It names the fullest plan, which has all the cleanings and drying that are possible, and each of that grade's limits that it still breaks. If nothing is possible, that plan is "no treatment".
- A grade that plans meet only by getting a better one has neither row nor remark.
- Money is printed with two decimals and no separators.
- The direction marks U+200E, U+200F and U+061C, as a pasted Urdu name may have, are left out of every line of the report. They still count when names are matched, but a name that's nothing but white space and those marks is blank, and so is bad input. A control character, a line or paragraph separator, or a direction override, embedding or isolate is printed as �.
