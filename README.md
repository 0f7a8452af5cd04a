# Grain lot grading

A library, and a small command, that grade a delivery of grain from its moisture and its successively divided samples. The report gives the grade, the factors that decided it, and the grade and weight to expect after drying, cleaning or both. All arithmetic is exact.

    stet release
    out/grain-grade examples/wheat.json examples/lot.json
    out/grain-grade examples/wheat.json - --dry-to 13 < examples/lot.json

This is from the first report. [The rest](examples/report.txt) shows every limit, finding and sample weight.

    Result: Grade III
    It missed Grade II because of:
      moisture: 13.40% of wet weight, where the limit is 13.00%
      stones: 0.62% of whole lot, where the limit is 0.50%

    What to expect
      After             Grade      Limited by            Weight        Loss
      drying to 12.00%  Grade III  stones 0.62%     5838.119 kg   94.381 kg
      cleaning          Grade III  moisture 13.40%  5763.423 kg  169.077 kg
      both              Grade I    nothing          5671.732 kg  260.768 kg

It exits with 0 after a report, even for a lot below every grade. 1 means that no grade is issued, because the samples don't add up or the moisture readings are too far apart. 2 means that the input is wrong, and 3 that the report couldn't be written.

## The input
Both files are JSON. Every field is required except `max_moisture_spread_percent`, and a percentage has at most two decimal places.

**The standard** ([example](examples/wheat.json), whose limits are made up):

| Field | Meaning |
|-|-|
| `name`, `grades` | Its name, and those of its grades, best first. |
| `stages` | Each division of the sample: its `name`, the `defects` that are picked out, and its `allowed_loss_percent`. The next sample is taken from the rest. |
| `max_moisture_percent` | One limit for each grade, or `null` where a grade sets none. |
| `max_moisture_spread_percent` | The most that a lot's highest reading may be above its lowest. If it's left out or `null`, there's no limit. It can't catch readings that are all wrong alike, or a wrong one that's the only reading. |
| `factors` | Each has a `name`, one or more `defects` to add together, a `basis`, and `max_percent` for each grade, as above. The basis names a stage, and means all that's left once the earlier stages' defects are out. |
| `dry_to_percent` | The moisture that drying stops at. `--dry-to` replaces it. |
| `cleaning` | `removes_percent` for each defect that the cleaner takes out, and the `sound_loss_percent` of good grain that goes too. |

**The lot** ([example](examples/lot.json)):

| Field | Meaning |
|-|-|
| `name` | Whatever identifies the delivery. |
| `bags` | For each size of bag, the `count` and the `net_kg` in one, to the gram. |
| `moisture_percent` | One or more readings, as a share of the wet weight. The lot's moisture is their plain mean. |
| `samples` | For each stage, the sample's `weight_mg`, the `picked_mg` of each of its defects, and the `rest_mg`. If a rest is 0, as in a lot that's all broken, enter 0 for every weight of the later samples. No other sample may weigh 0 mg. |

In the example, 2.6% of the second sample is broken. That's 2.6% of the clean grain, but 2.561% of the whole lot, since stones and chaff were 1.5% of the first sample.

Weight that's lost within the allowance counts as rest, and the lot is graded. So spilling a defect can move the grade, either way. Under the example standard, 2,200 mg of stones in 500 g is Grade II, and with 1,000 mg of them lost it's Grade I. Lost chaff counts as grain, which can take broken kernels from 2.00% of the whole lot to 2.01%.

## The library
The modules in this folder are the library, which does no input or output, and the command is in src/grain-grade. Add the library to your project with `stet add THIS_FOLDER depot/grain_grade`. Build a `Standard` and a `Lot`, or decode them from JSON, and call `assess`. `report`, in `depot/grain_grade/report`, takes the same two, and returns the answer in words.

```stet
import depot/grain_grade { assess }
import depot/grain_grade/lot { Lot }
import depot/grain_grade/standard { Standard }

// Fails with a `sampling.Refusal` if the samples don't add up or the readings don't agree.
pub fn grade_once_dried(standard: Standard, lot: Lot) -> Text? {
  grade = try assess(standard, lot).delivered.dried.verdict.grade
  standard.grades[grade]
}
```

## What's proved and what's tested
These are proved of the answers of `assess`, for every input:
- A lot gets the best grade whose limits it meets in full, as delivered and in each forecast. Under the same limits, a lot that's no worse in any factor never gets a lower grade.
- A lot is assessed just when its standard is consistent, its record is complete, the samples add up, and no two readings are further apart than the standard allows. Otherwise the failure blames one of those four that's really at fault, and the readings only if all else is in order.
- In a complete record, each sample lists exactly its stage's defects, and weighs 0 mg only if the rest before it does.
- To add up, each sample's portions must come to its weight, less at most the allowed loss, and it can't be heavier than what it came from: all the bags together for the first, and the rest before it for the others. So no sample outweighs the delivery. The figures given for each sample, or for a refusal, are true to the record.
- Each defect is the same share of what reached its stage as it was of that stage's sample, or none of it if the sample weighed 0 mg. Each factor is the sum of all its defects over its basis, and carries that basis's name. The weight is that of the bags, and the moisture is the mean of the readings.
- The limiting factors are exactly those over the next better grade's limits, and a downgraded lot always has one. A percentage that's rounded for the report is over a limit just when the exact one is.
- Drying never changes the amount of dry matter or the defects' shares, stops at its target, and never adds weight.
- Cleaning takes out just the stated share of each defect and of the sound grain. It has no forecast just when it would take everything.
- No forecast is heavier than the delivery.

It's also proved that `report` succeeds just when `assess` does, and that both always end and never crash. That leaves out running out of memory, or of stack in the big-number arithmetic.

The proofs start from a `Standard` and a `Lot` that have been read, and rely on the claims of Stet's own libraries. They don't say what the report's text is. A caller who uses the steps of `assess` by themselves, such as `Verdict.of`, skips the checks that the samples add up and the readings agree. These are only tested:
- Reading the files and `--dry-to`. The range of each number, and that a name isn't blank and a lot has bags and readings, are checked at run time as the value is read or built.
- Which mistake an error about the standard or the record names, which one a refusal names if the samples have several, the wording of `--help` and of every error, and the exit codes.
- The report's text. Every line is compared with an independent model, on generated lots and standards of up to four grades, with three stages, five defects, three factors and three readings. Its spacing is compared on the example.

[NOTES.md](NOTES.md) has the rules that were settled where the spec is silent.
