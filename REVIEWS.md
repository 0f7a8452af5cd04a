# Reviews

The owner has since decided all eight of the cases below. NOTES.md has the rules that came of them.

## 2027-01-09, at 631cad3: no bug found

### What was tried
- 6,000 random standards, lots and sheets through the built command, against a new model in exact fractions that tries every plan. They had up to five stages and five grades, limits out of order, emptied samples, and prices of a few paise for ties. The grade, the forecasts and "What pays" all agreed. In 583 of them, a plan was advised for its screenings alone.
- The ticket's six cases. With the price left out or `null`, 1,000 random inputs gave the same bytes as the program before the ticket.
- Odd numbers (exponents, quoted, too precise, too large), repeated and misspelled fields, the edges of `--dry-to`, and Hindi, Urdu and forged names.
- Files cut short, swapped, linked, piped, in UTF-16 or with a byte order mark, the report piped back in, and a full disk.
- The library from another project: plans with and without drying or a price, plans that aren't allowed, and round trips through JSON.
- 800 grades, which took 0.14 s with the price and 0.10 s without, and test/large.py, which took 4 s.

### For the owner to decide
Each follows the rules as they're written, but could hurt someone. The inputs are the example files with `screenings_per_quintal` of 900, changed as stated.

1. **Should cleaning be advised for feed alone?** This is the open question in NOTES.md, and it arises at the ticket's own price. With `below_grade_per_quintal` of 800, and 60000 mg broken with a rest of 40000, it prints `Advice: 2 cleanings, for below every grade and Rs 1223.32 more.` The ticket's rows alone would give no treatment. The advice can also cost a lot its grade. With a price of 15000, 5000 mg broken (rest 95000) and 1150 mg damaged (rest 18760), a Grade III lot is told to clean 3 times and end below every grade.
2. **Should a slipped decimal point be caught when there's nothing to compare it with?** A lot with no stones or chaff, 1% broken and the one reading 13.4 is Grade III. Typed as 1.34, it's Grade I. With no `max_moisture_spread_percent`, typing 1.32 for the example's 13.2 gives `Advice: 1 cleaning, for Grade I and Rs 5430.44 more`, which the real lot, at 13.40%, wouldn't get. The report shows the readings, but gives no warning.
3. **Should lost weight always count as good grain?** As README.md says, losing 1,000 of 2,200 mg of stones lifts a lot from Grade II to Grade I. It reaches the advice too. Take a lot that's all broken (99900 mg picked, a rest of 0 and an empty last sample), a cleaner that removes all broken kernels, and 800 below every grade. It's advised `3 cleanings, drying to 13.00%, for Grade II`, on 5.838 kg whose only sound grain is what the 100 lost mg stand for.
4. **Should a sample have a least weight?** A last sample of 1 mg with nothing picked is accepted, and puts the whole lot's damaged grain at 0.00%.
5. **Does rule 10 promise too much of the library?** A caller can still get a grade from the readings 1.32, 13.6 and 13.4, which the example standard forbids. One way is `Verdict.of`, as README.md says. The other is easier to do by accident: `json.decode`, unlike the command's `json.decode_strict`, ignores a misspelled `max_moisture_spread_percent`, and `assess` then gives Grade III.

## 2027-01-09, at 167fb7d: no bug found

This second review looked where the one above didn't.

### What was tried
- README.md's first steps in a fresh clone: `stet release`, and then the released command. The tests and scripts pass there too.
- The rest of the report, on 2,500 random inputs of up to six stages and six grades. The deciding factors and the tables of limits, defects and samples agreed with exact fractions. The printed weights and money added up, "Loss" and "Rs … more" included.
- The same inputs with one thing changed. Reordering the readings or fields, or splitting a line of bags, changed no byte. Splitting a stage in two changed no grade, forecast or advice. More cleanings, a lower drying target or dearer screenings never lowered the best net, and dearer cleaning never raised it. 580 lots that were dried as a row said, and delivered again, got that row's grade.
- Each value in the three files deleted, repeated or replaced by another kind (3,458 runs), and 6,000 slips of one byte. Nothing crashed, no broken JSON was accepted, and only the two optional fields could be left out.
- The command line: missing, repeated and misspelled options, folders, odd file names, closed streams, two lots in one input, and input that stalls for 40 s.
- Tamil, Kannada and Bengali names, two spellings of one Hindi name, CR LF, a number of a million digits, and a million open brackets.
- The library: 500 tasks sharing one `Planner`, and changing its inputs after it's made.
- 400 stages took 0.2 s, 4,000 factors 0.05 s, and 6,000 defects 2 s, each with five cleanings allowed.

### For the owner to decide
As above, each follows the written rules, and the inputs are the example files with `screenings_per_quintal` of 900, changed as stated.

6. **Should the advice leave a margin, or say that it has none?** Drying is advised to exactly the grade's limit. The example is told to dry to 13.00% for Rs 3169.19 more. If the dryer stops at 13.01%, the lot stays in Grade III and nets 130982.04, which is Rs 3982.34 less than no treatment. Cleaning can be as close, since each is taken to work as well as the first. With 14000 mg broken (rest 86000), 2 cleanings are advised for Grade II. If they remove 49% of the broken kernels in place of 50%, it misses that grade, at 4.08%. The report gives no sign of either risk.
7. **Should a standard get a warning when a better grade has the looser limit?** With `max_moisture_percent` mistyped as `[21, 13, 14]`, a lot with the one reading 20 is told `Advice: 1 cleaning, for Grade I and Rs 27677.32 more`, with no drying, though it's too wet for Grades II and III. And if the grades and their limits are listed worst first, the example is told that as Grade III it "meets every limit of the best grade", and is valued at Grade I's price: 143863.13 in place of 134964.38.
8. **Should a defect that no factor counts get a warning?** Leave "weevilled" out of the two factors that list it, and enter 10000 mg of it in the last sample (0 damaged, rest 10000). The lot is 47.97% weevilled, but it's Grade III, and is advised a treatment for Grade II. Only its row under "Defects" shows the weevils. The example standard puts that lot below every grade.
