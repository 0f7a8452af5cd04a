// When the command issues no grade, since the record can't be trusted.
import server/scenarios { CommandResult }
import ../../examples { lot_file, wheat, wheat_file }
import ./main { advise, all_broken, failure, grade, with_broken, with_last_sample, with_readings }

fn refusal(reason: Str) -> CommandResult { failure(1, "no grade issued: {reason}") }

// Weights that don't add up

test "no grade is printed if the weights don't add up" with scenarios {
  weighed = `the "clean grain" sample weighed 100000 mg, but `
  expect grade(lot: lot_file.set("samples[1].rest_mg", "97199"))
    == refusal(weighed + "its portions are 201 mg short, and only 200 mg may be lost")
  expect grade(lot: lot_file.set("samples[1].rest_mg", "97401"))
    == refusal(weighed + "its portions add up to 100001 mg")

  mostly_chaff =
    lot_file.set("samples[0].picked_mg.chaff", "406900").set("samples[0].rest_mg", "90000")
  expect grade(lot: mostly_chaff) == refusal(weighed + "the sample before it left only 90000 mg")
}

test "a sample of 0 mg must add up" with scenarios {
  expect grade(lot: all_broken(100_000).set("samples[2].picked_mg.damaged", "1"))
    == refusal(`the "whole kernels" sample weighed 0 mg, but its portions add up to 1 mg`)
}

test "no grade is printed if the first sample outweighs the delivery" with scenarios {
  just_enough = lot_file.set("bags", `[{"count": 1, "net_kg": 0.5}]`)
  expect grade(lot: just_enough).stdout.contains("Result: Grade III\n")

  too_little = just_enough
    .set("bags[0].net_kg", "0.499")
    .set("moisture_percent", each("[13.2, 13.6, 13.4]", "[15.2, 15.6, 1.54]"))
  expect grade(lot: too_little) == refusal(
    `the "whole lot" sample weighed 500000 mg, but the whole delivery weighed only 499000 mg`
  )
}

// Least weights

fn too_light(weight_mg: Int, least_mg: Int) -> CommandResult {
  refusal(
    "the \"whole kernels\" sample weighed {weight_mg} mg, but must weigh at least {least_mg} mg"
  )
}

test "no grade is printed from a sample that's below its least weight" with scenarios {
  expect grade(lot: with_last_sample(10_000)).stdout.contains("\nResult: Grade III\n")

  weight_mg = each(1, 9999)
  lot = with_last_sample(weight_mg)
  expect each(grade(lot: lot), advise(lot: lot)) == too_light(weight_mg, 10_000)
}

test "a stage with no least weight takes any sample" with scenarios {
  field = "stages[2].min_sample_mg"
  standard =
    each(wheat_file.remove(field), wheat_file.set(field, "null"), wheat_file.set(field, "0"))
  expect grade(standard, with_last_sample(1)).stdout.contains("\nResult: Grade III\n")
}

test "a light sample is graded if it's all that was left" with scenarios {
  expect grade(lot: with_broken(97_000, with_last_sample(3000))).stdout
    .contains("\nResult: below every grade\n")
  expect grade(lot: with_broken(97_000, with_last_sample(2999))) == too_light(2999, 3000)
}

test "a tiny first sample excuses the later ones, if its stage sets no least weight"
    with scenarios {
  var tiny = lot_file
  for at, stage in wheat().stages {
    tiny = tiny.set("samples[{at}].weight_mg", "1").set("samples[{at}].rest_mg", "1")
    for defect in stage.defects { tiny = tiny.set("samples[{at}].picked_mg.{defect}", "0") }
  }

  expect grade(lot: tiny)
    == refusal(`the "whole lot" sample weighed 1 mg, but must weigh at least 250000 mg`)
  expect grade(wheat_file.remove("stages[0].min_sample_mg"), tiny).stdout.contains(
    "\nResult: Grade III\nIt missed Grade II because of:\n"
      + "  moisture: 13.40% of wet weight, where the limit is 13.00%\n\n"
  )
}

// Readings that don't agree

test "no grade is printed if a reading's decimal point has slipped" with scenarios {
  expect grade(lot: with_readings("[15.2, 15.6, 1.54]"))
    == refusal("the moisture readings run from 1.54% to 15.60%, but may differ by only 2.00 points")
}

test "a standard that sets no spread takes any readings" with scenarios {
  field = "max_moisture_spread_percent"
  standard = each(wheat_file.remove(field), wheat_file.set(field, "null"))
  ended = grade(standard, with_readings("[15.2, 15.6, 1.54]"))
  expect ended.exit_code == 0
  expect ended.stdout.contains(
    "\nMoisture:  3 readings, from 1.54% to 15.60%\n\nResult: Grade III\n"
  )
}

test "a lot that gets no grade gets no advice" with scenarios {
  expect advise(lot: with_readings("[12, 14.01]")) == refusal(
    "the moisture readings run from 12.00% to 14.01%, but may differ by only 2.00 points"
  )
}

// Several faults

test "the first sample that's at fault is named, before the readings" with scenarios {
  light = with_last_sample(9999).set("moisture_percent", "[12, 14.01]")
  expect each(grade(lot: light), advise(lot: light)) == too_light(9999, 10_000)

  short = light.set("samples[0].rest_mg", "490000")
  expect each(grade(lot: short), advise(lot: short)) == refusal(
    `the "whole lot" sample weighed 500000 mg, `
      + "but its portions are 2500 mg short, and only 1000 mg may be lost"
  )
}
