# Grain lot grading

This program tells a farmer at a grain depot what grade a delivery gets, and why. The inspector weighs the bags, reads the moisture, and picks stones, broken kernels and damaged grain out of smaller and smaller samples. The program holds those findings against the depot's limits, names the ones that decided the grade, and says what to expect after drying, cleaning or both. Given the depot's prices, it also says which treatment pays. It's a library with a small command, and all of its arithmetic is exact.

## Grade a lot
First build the command, from this folder. This proves the claims, runs the tests and writes out/grain-grade.

```sh
stet release
```

The command reads two JSON files. The *standard* has the depot's grades and their limits, and the *lot* is the inspector's record of one delivery. This grades the example lot under the example standard:

```sh
out/grain-grade examples/wheat.json examples/lot.json
```

The report begins as below, and [the rest](examples/report.txt) shows every limit, finding and sample weight.

```text
Lot:       WH-0117, Asha Devi
Standard:  Example wheat standard
Delivered: 119 bags, 5932.500 kg
Moisture:  3 readings, from 13.20% to 13.60%

Result: Grade III
It missed Grade II because of:
  moisture: 13.40% of wet weight, where the limit is 13.00%
  stones: 0.62% of whole lot, where the limit is 0.50%

What to expect
  After             Grade      Limited by            Weight        Loss
  drying to 12.00%  Grade III  stones 0.62%     5838.119 kg   94.381 kg
  cleaning          Grade III  moisture 13.40%  5763.423 kg  169.077 kg
  both              Grade I    nothing          5671.732 kg  260.768 kg
```

So this lot is too wet and too stony for Grade II. Neither drying nor cleaning would be enough alone, but together they would make it Grade I.

If a sample is too light or its weights don't add up, or the moisture readings are too far apart, the command issues no grade and says why.

## Get advice
To learn whether a treatment is worth its cost, add a *price sheet*, which has what the depot pays for each grade and what it charges for cleaning and drying:

```sh
out/grain-grade examples/wheat.json examples/lot.json --prices examples/prices.json
```

The report then has one more section:

```text
What pays, in rupees
  Grade      After                              Weight      Worth  Charges        Net
  Grade I    1 cleaning, drying to 12.00%  5671.732 kg  137539.50  1535.38  136004.12
  Grade II   1 cleaning, drying to 13.00%  5736.924 kg  137686.18  1074.30  136611.88
  Grade III  no treatment                  5932.500 kg  134964.38     0.00  134964.38
  Advice: 1 cleaning, drying to 13.00%, for Grade II and Rs 1647.50 more.
  To get Grade II, check after treating:
    moisture: expect 13.00%, where the limit is 13.00% (no margin)
    stones: expect 0.04%, where the limit is 0.50%
```

Each row is the best plan for a better grade, even if it loses money, and the last is the lot as delivered. The advice is the plan that nets the most. Here that's the one for Grade II, since Grade I's higher price doesn't make up for the extra drying and the weight that it takes off.

## What's proved and what's only tested
These are proved of the library's answers, for every input:
- A lot gets the best grade whose limits it meets in full, and a downgraded lot is told just the limits that kept it out of the next better grade.
- No grade is issued unless every sample's portions account for its weight, within the allowed loss.
- Drying never changes the amount of dry matter, and no forecast is heavier than the delivery.
- No plan that the depot allows nets more than the one advised.

Reading the files, the text of the report, the wording of errors and the exit codes are only tested. [The last section](#the-proofs-and-tests-in-full) has both lists in full.

## What it can't catch
- **A tiny early sample excuses tiny later ones.** A sample may be below its least weight if it's all that the one before it left. So a standard should set a least weight at every stage. Without the example's first one, a lot whose samples all weigh 1 mg is graded.
- **A spill can move the grade, either way.** Weight that's lost within the allowance counts as rest, and the lot is graded. Under the example standard, 2,200 mg of stones in 500 g is Grade II, and with 1,000 mg of them lost it's Grade I. Lost chaff counts as grain, which can take broken kernels from 2.00% of the whole lot to 2.01%.
- **A wrong moisture reading is caught only by differing from the others.** It gets through if it's the only one, if they're all wrong alike, or if the standard sets no limit on their spread.
- **The advice leaves no margin.** Each cleaning is taken to work as well as the first, and drying stops right at a grade's limit. In the example, a dryer that stops at 13.01% leaves the lot in Grade III, with the charges still to pay. The checklist leaves out a limit that the lot already meets, even if cleaning brings it close.
- **A library caller can bypass the checks in two ways.** Using the steps of `assess` by themselves, such as `Verdict.of`, skips the checks on the standard, the samples and the readings. And `json.decode` ignores a misspelled optional field, which silently drops a sample's least weight, the limit on readings or the price of screenings. Use `json.decode_strict`, as the command does.

## The command's answers
The command exits with 0 after a report, even for a lot below every grade. It exits with 1 if no grade is issued, 2 if the input is wrong, and 3 if the report couldn't be written. To read the lot from standard input, give `-` in place of its file.

**Defects that aren't graded.** If a defect was found that none of the standard's factors counts, the "Result" paragraph ends by saying so:

    Not graded, since no factor counts it: weevilled, 47.97% of the lot

**Plans.** A plan cleans the lot up to `max_cleanings` times, each time working on what the last one left, and then may dry it as far as the drying target. Its net is its worth, plus what its screenings sell for, less its charges. A better grade whose limits no plan meets is said to be out of reach.

**The checklist.** Advice that gains a grade is followed by each limit of that grade that the lot is over as delivered, and the figure to expect after the plan. "(no margin)" marks a figure that's printed the same as its limit.

**Screenings.** These are all that the cleaner takes out, stones and sound grain included, and never the water that the dryer does. They count for nothing unless the sheet has a price for them. With `"screenings_per_quintal": 900` added to the example, the table is:

    What pays, in rupees
      Grade      After                              Weight      Worth  Screenings  Sold for  Charges        Net
      Grade I    1 cleaning, drying to 12.00%  5671.732 kg  137539.50  169.077 kg   1521.69  1535.38  137525.81
      Grade II   1 cleaning, drying to 13.00%  5736.924 kg  137686.18  169.077 kg   1521.69  1074.30  138133.57
      Grade III  no treatment                  5932.500 kg  134964.38    0.000 kg      0.00     0.00  134964.38

Where screenings fetch more than the grain, cleaning can pay with no better grade, or even with a worse one. If such a plan nets more than every row, it gets a row too, just above the last, and is advised. The advice then says what becomes of the grade:

    Advice: 1 cleaning, for Rs 335.92 more from the screenings. The lot is still Grade III.
    Advice: 3 cleanings, for Rs 24393.73 more from the screenings. The lot falls from Grade III to below every grade.

## The input
The files are JSON. A name can't be blank, or only white space and direction marks. Every field is required except `min_sample_mg`, `max_moisture_spread_percent` and `screenings_per_quintal`, and a percentage has at most two decimal places.

**The standard** ([example](examples/wheat.json), whose limits are made up):

| Field | Meaning |
|-|-|
| `name`, `grades` | Its name, and those of its grades, best first. |
| `stages` | Each division of the sample: its `name`, the `defects` that are picked out, and its `allowed_loss_percent`. The next sample is taken from the rest. |
| `min_sample_mg`, in a stage | The least that its sample may weigh, as a whole number from 0. A lighter sample means no grade, unless it's all of what it came from: the delivery, or the rest before it. If it's left out or `null`, there's no least weight, and even 1 mg is graded. |
| `max_moisture_percent` | One limit for each grade, or `null` where a grade sets none. No limit may be stricter than that of the grade above it, so only `null` can follow `null`. |
| `max_moisture_spread_percent` | The most that a lot's highest reading may be above its lowest. If it's left out or `null`, there's no limit. |
| `factors` | Each has a `name`, one or more `defects` to add together, a `basis`, and `max_percent` for each grade, as above. The basis names a stage, and means all that's left once the earlier stages' defects are out. |
| `dry_to_percent` | The drying target: the moisture that the forecasts dry to, and the lowest that a plan may. The option `--dry-to 13` replaces it with 13%. |
| `cleaning` | `removes_percent` for each defect that the cleaner takes out, and the `sound_loss_percent` of good grain that goes too. |

**The lot** ([example](examples/lot.json)):

| Field | Meaning |
|-|-|
| `name` | Whatever identifies the delivery. |
| `bags` | For each size of bag, the `count` and the `net_kg` in one, to the gram. |
| `moisture_percent` | One or more readings, as a share of the wet weight. The lot's moisture is their plain mean. |
| `samples` | For each stage, the sample's `weight_mg`, the `picked_mg` of each of its defects, and the `rest_mg`. If a rest is 0, as in a lot that's all broken, enter 0 for every weight of the later samples. No other sample may weigh 0 mg. |

In the example, 2.6% of the second sample is broken. That's 2.6% of the clean grain, but 2.561% of the whole lot, since stones and chaff were 1.5% of the first sample.

**The price sheet** ([example](examples/prices.json), whose prices are made up) is given with `--prices`. Money is in rupees, from 0 to 1,000,000, with at most two decimals. A quintal is 100 kg.

| Field | Meaning |
|-|-|
| `per_quintal` | A price for each grade, best first. |
| `below_grade_per_quintal` | The price below every grade. No price may be higher than the one before it, with this one last. |
| `cleaning_per_quintal` | Charged at each cleaning, on the weight that goes into it. |
| `drying_per_quintal_point` | Charged on the weight that goes into the dryer, for each point of moisture taken out, fractions included. |
| `max_cleanings` | The most times that a plan may clean, from 0 to 5. |
| `screenings_per_quintal` | What the screenings sell for. They weigh the delivery less the grain after its last cleaning, before any drying, with both taken to the nearest gram. Any price, even 0, adds their two columns. If it's left out or `null`, they aren't counted or shown. |

## The library
The library does no input or output. Add it to your project with `stet add THIS_FOLDER depot/grain_grade`. Build a `Standard` and a `Lot`, or decode them from JSON, and call `assess`. Show its answer's `ungraded` with any grade, since those defects were found but count for nothing. `report`, in `depot/grain_grade/report`, takes the same two, and returns the answer in words.

For advice, make a `Planner` from those two and a `Prices`, and pass it to `advise`. The answer holds each `Plan` that the report shows, with its treatment, grade and weight, its `screenings_grams`, and its `worth`, `sold_for`, `charges` and `net` in paise. If the sheet has no price for screenings, they're still weighed, and `sold_for` is 0. The answer's `checks` are the limits that the lot must newly meet, each with its `name`, its `limit`, the `expected` figure and `has_margin()`. `planner.plan(treatment)` works out any other, and requires `planner.allows(treatment)`. `report_with_advice` takes the same three as a `Planner`, and returns the report with its section on what pays.

```stet
import big { Integer }
import depot/grain_grade { assess }
import depot/grain_grade/advice { advise }
import depot/grain_grade/lot { Lot }
import depot/grain_grade/planning { Planner }
import depot/grain_grade/prices { Prices }
import depot/grain_grade/standard { Standard }

// Fails with a `sampling.Refusal` if a sample is too light or doesn't add up, or the readings
// don't agree.
pub fn grade_once_dried(standard: Standard, lot: Lot) -> Text? {
  grade = try assess(standard, lot).delivered.dried.verdict.grade
  standard.grades[grade]
}

// Fails in the same way, or with a `prices.PricesError` if the sheet breaks its rules.
pub fn paise_to_gain(standard: Standard, lot: Lot, prices: Prices) -> Integer {
  advice = advise(Planner(standard, lot, prices))
  advice.best.net.sub(advice.untreated.net)
}
```

## The code
| Where | What |
|-|-|
| standard.stet, lot.stet, prices.stet | The three inputs. |
| grain_grade.stet | `assess`, which checks a record with sampling.stet and grades it with outcome.stet and grading.stet. |
| fraction.stet, composition.stet, grain.stet | Exact shares and weights, and what drying and cleaning do to them. |
| planning.stet, advice.stet | What each plan fetches and costs, and the choice among them. |
| report.stet, what_pays.stet | The report's text. |
| proofs/ | The longer proofs. |
| src/grain-grade/ | The command, with a file of tests for each subject. |
| examples.tests, model.tests | What the tests share: the example files with ways to change them, and an independent model. |
| test/ | Scripts that try the built command, this page's examples, and the library from another project. |

`stet test --scripts` runs the tests, and `stet prove` proves the claims. [NOTES.md](NOTES.md) has the rules that must always hold, and the smaller ones that this page leaves out.

## The proofs and tests in full
These are proved of the answers of `assess`, for every input:
- A lot gets the best grade whose limits it meets in full, as delivered and in each forecast. Under the same limits, a lot that's no worse in any factor never gets a lower grade.
- No lot is assessed under a standard whose better grade allows more than a worse one. Grain that gets a grade meets the limits of every worse grade too.
- A lot is assessed just when its standard is consistent, its record is complete, the samples add up and are heavy enough, and no two readings are further apart than the standard allows. Otherwise the failure blames one of those four that's really at fault, and the readings only if all else is in order.
- In a complete record, each sample lists exactly its stage's defects, and weighs 0 mg only if the rest before it does.
- To add up, each sample's portions must come to its weight, less at most the allowed loss, and it can't be heavier than what it came from: all the bags together for the first, and the rest before it for the others. So no sample outweighs the delivery. To be heavy enough, it must weigh at least its stage's least weight, if there is one, or be all of what it came from. The figures given for each sample, or for a refusal, are true to the record.
- Each defect is the same share of what reached its stage as it was of that stage's sample, or none of it if the sample weighed 0 mg. Each factor is the sum of all its defects over its basis, and carries that basis's name. The weight is that of the bags, and the moisture is the mean of the readings.
- The defects listed as ungraded are exactly those that had more than 0 mg picked and are in no factor, each with its share of the whole lot.
- The limiting factors are exactly those over the next better grade's limits, and a downgraded lot always has one. A percentage that's rounded for the report is over a limit just when the exact one is.
- Drying never changes the amount of dry matter or the defects' shares, stops at its target, and never adds weight.
- Cleaning takes out just the stated share of each defect and of the sound grain. It has no forecast just when it would take everything.
- No forecast is heavier than the delivery.

These are proved of `Planner` and `advise`, for every input:
- A `Planner` is made just when the lot would be assessed and the sheet has one price for each grade. No price may be higher than the one before it, down to the price below every grade. A bad sheet is reported before any refusal.
- The plans allowed are those that clean from 0 to `max_cleanings` times, or not at all if cleaning would leave nothing, and whose drying, if any, stops below the lot's moisture and not below the target.
- Each plan has just the weight that its cleanings and drying leave, and the best grade whose limits that grain meets, whatever the prices.
- A plan's net is its worth, plus what its screenings sell for, less its charges. Each of those three follows the sheet, to the nearest paisa. The first two go by weights to the nearest gram, and the charges by exact ones. If the sheet has no price for screenings, they sell for 0.
- Before any drying, a plan's screenings and its cleaned grain add up to the delivery, to the gram. Drying adds nothing to the screenings, and a plan that doesn't clean has none.
- No allowed plan nets more than the one advised. Cleaning or drying is advised only if it nets more than no treatment.
- If treatments tie for the highest net, one that gains a better grade comes first. Then the tie goes to fewer cleanings, and then to less drying.
- A treatment that gains no better grade is advised only if screenings have a price above 0. It may even lower the grade.
- The advice has a check for each limit of the advised grade that the delivered lot is over, and for no other, with that limit and the exact figure after the plan. There are checks just when the plan gains a grade.
- The answer lists each better grade that some plan ends in, once and best first, with the plan that nets the most in that grade.
- A better grade is called out of reach just when no allowed plan meets its limits. The plan that's given to show why has all the cleanings and drying that are allowed.

It's also proved that `report` succeeds just when `assess` does, and `report_with_advice` just when a `Planner` can be made. `assess`, `advise`, `report` and `report_with_advice` always end and never crash, unless they run out of memory, or of stack in the big-number arithmetic.

The proofs start from a `Standard`, a `Lot` and any `Prices` that have been read, and rely on the claims of Stet's own libraries. They're about the library's answers, and not the report's text.

These are only tested:
- Reading the files and `--dry-to`. The range of each number, and that a name isn't blank and a lot has bags and readings, are checked at run time as the value is read or built.
- Which mistake an error about the standard, the record or the sheet names, which one a refusal names if the samples have several, the wording of `--help` and of every error, and the exit codes.
- The report's text. Every line is compared with an independent model, on generated lots and standards of up to four grades, with three stages, five defects, three factors and three readings. For "What pays", the model tries every allowed plan, and the rest of the report must be the same as without a sheet. Its spacing is compared on the example. So it's only tested that the columns for screenings are shown just when the sheet has their price, that the plan advised always has a row, that the checks and the ungraded defects come once each and in order, that "(no margin)" is where it's due, and that the "Loss" column and the advice's "Rs … more" and its words on the grade are right.
