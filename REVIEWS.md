# Reviews

## 2027-01-09, at 631cad3: no bug found

### What was tried
- 6,000 random standards, lots and sheets through the built command, against a new model in exact fractions that tries every plan. They had up to five stages and five grades, limits out of order, emptied samples, and prices of a few paise for ties. The grade, the forecasts and "What pays" all agreed. In 583 of them, a plan was advised for its screenings alone.
- The ticket's six cases. With the price left out or `null`, 1,000 random inputs gave the same bytes as the program before the ticket.
- Odd numbers (exponents, quoted, too precise, too large), repeated and misspelled fields, the edges of `--dry-to`, and Hindi, Urdu and forged names.
- Files cut short, swapped, linked, piped, in UTF-16 or with a byte order mark, the report piped back in, and a full disk.
- The library from another project: plans with and without drying or a price, plans that aren't allowed, and round trips through JSON.
- 800 grades, which took 0.14 s with the price and 0.10 s without, and test/large.py, which took 4 s.

### For the owner to decide
Each follows the rules as they're written, but could hurt someone. The inputs are the example files with `screenings_per_quintal` of 900, changed as stated.

1. **Should cleaning be advised for feed alone?** This is the open question in NOTES.md, and it arises at the ticket's own price. With `below_grade_per_quintal` of 800, and 60000 mg broken with a rest of 40000, it prints `Advice: 2 cleanings, for below every grade and Rs 1223.32 more.` The ticket's rows alone would give no treatment. The advice can also cost a lot its grade. With a price of 15000, 5000 mg broken (rest 95000) and 1150 mg damaged (rest 18760), a Grade III lot is told to clean 3 times and end below every grade.
2. **Should a slipped decimal point be caught when there's nothing to compare it with?** A lot with no stones or chaff, 1% broken and the one reading 13.4 is Grade III. Typed as 1.34, it's Grade I. With no `max_moisture_spread_percent`, typing 1.32 for the example's 13.2 gives `Advice: 1 cleaning, for Grade I and Rs 5430.44 more`, which the real lot, at 13.40%, wouldn't get. The report shows the readings, but gives no warning.
3. **Should lost weight always count as good grain?** As README.md says, losing 1,000 of 2,200 mg of stones lifts a lot from Grade II to Grade I. It reaches the advice too. Take a lot that's all broken (99900 mg picked, a rest of 0 and an empty last sample), a cleaner that removes all broken kernels, and 800 below every grade. It's advised `3 cleanings, drying to 13.00%, for Grade II`, on 5.838 kg whose only sound grain is what the 100 lost mg stand for.
4. **Should a sample have a least weight?** A last sample of 1 mg with nothing picked is accepted, and puts the whole lot's damaged grain at 0.00%.
5. **Does rule 10 promise too much of the library?** A caller can still get a grade from the readings 1.32, 13.6 and 13.4, which the example standard forbids. One way is `Verdict.of`, as README.md says. The other is easier to do by accident: `json.decode`, unlike the command's `json.decode_strict`, ignores a misspelled `max_moisture_spread_percent`, and `assess` then gives Grade III.
