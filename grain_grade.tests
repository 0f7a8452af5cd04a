import ./examples { example_lot, wheat }

fn assess_changed(change: fn(edit Lot)) -> Assessment {
  var changed = example_lot()
  change(edit changed)
  assess(wheat(), changed)
}

fn blamed(graded: Outcome) -> Text {
  graded.verdict.limiting().map(finding => finding.name).join(", ")
}

test "the example lot is held to Grade III by moisture and stones" {
  delivered = assess(wheat(), example_lot()).delivered.undried
  expect delivered.verdict.grade == 2
  expect blamed(delivered) == "moisture, stones"

  // Damaged is 1.75% of 97.4%, and the total is 1.5% + 98.5% of (2.6% + 1.7045%).
  expect delivered.verdict.findings.map(finding => finding.share.shown_percent())
    == [1340, 62, 150, 260, 171, 574].map(n => nat(n))
}

test "a combined limit can downgrade a lot that meets every single one" {
  delivered = assess_changed(lot => {
    lot.moisture_percent = [12]
    lot.samples[0].picked_mg["stones"] = 1000
    lot.samples[0].picked_mg["chaff"] = 2500
    lot.samples[0].rest_mg = 496_500
    lot.samples[1].picked_mg["broken"] = 2000
    lot.samples[1].rest_mg = 98_000
  }).delivered.undried

  expect delivered.verdict.grade == 1
  expect blamed(delivered) == "total defects"
}

test "no grade is issued if any one sample is short" {
  at = each(0..3)
  expect assess_changed(lot => lot.samples[at].rest_mg -= 1000) fails :bad_sample(_, _, _)
}

test "readings may differ by just the standard's spread, in either order" {
  delivered = assess_changed(lot => lot.moisture_percent = [12, 14]).delivered.undried
  expect delivered.verdict.grade == 2
  expect blamed(delivered) == "stones"

  expect assess_changed(lot => lot.moisture_percent = [12, 14.01]) fails :scattered_readings(
    12,
    14.01,
    2,
  )
  expect assess_changed(lot => lot.moisture_percent = [13, 14.01, 12]) fails :scattered_readings(
    12,
    14.01,
    2,
  )
}

test "a spread of 0 is a limit too" {
  strict = Standard { ..wheat(), max_moisture_spread_percent: 0 }
  expect assess(strict, Lot { ..example_lot(), moisture_percent: [13, 13] }) succeeds
  expect assess(strict, example_lot()) fails :scattered_readings(13.2, 13.6, 0)
}

test "the standard and the record are checked first" {
  expect assess(Standard { ..wheat(), grades: [] }, example_lot()) fails :no_grades
  expect assess_changed(lot => lot.samples.clear()) fails :wrong_sample_count(0, 3)
}

test "bad input is reported before any refusal" {
  expect assess_changed(lot => {
    lot.bags.truncate(1)
    lot.bags[0].net_kg = 0.001
    lot.moisture_percent = [15.2, 1.54]
    lot.samples[2].picked_mg.clear()
  }) fails :missing_defect("whole kernels", "damaged")
}

test "the example lot needs both cleaning and drying to gain a grade" {
  assessed = assess(wheat(), example_lot())
  cleaned = assessed.cleaned else panic("most of it is left")
  expect blamed(assessed.delivered.dried) == "stones"
  expect blamed(cleaned.undried) == "moisture"
  expect cleaned.dried.verdict.grade == 0
}

test "a defect that's left out is an error, even if the sample lists others" {
  (at, stage, defect) = each(
    (0, "whole lot", "stones"),
    (0, "whole lot", "chaff"),
    (1, "clean grain", "broken"),
    (2, "whole kernels", "damaged"),
    (2, "whole kernels", "weevilled"),
  )

  // Its weight goes to the rest, so that the sample still adds up.
  expect assess_changed(lot => {
    edit sample = lot.samples[at]
    sample.rest_mg += sample.picked_mg.swap_remove(defect) else panic("the example lists it")
  }) fails sampling.RecordError(problem) and problem == :missing_defect(stage, defect)
}

test "a sample that's said to come from a rest of 0 mg gets no grade" {
  expect assess_changed(lot => {
    lot.samples[1].picked_mg["broken"] = 100_000
    lot.samples[1].rest_mg = 0
  }) fails :bad_sample("whole kernels", _, :larger_than_source(0))
}

test "a forecast shows it when cleaning would lower the grade" {
  var wasteful = wheat()
  wasteful.cleaning.removes_percent.clear()
  wasteful.cleaning.sound_loss_percent = 50

  cleaned = assess(wasteful, example_lot()).cleaned else panic("half of it is left")
  expect cleaned.undried.verdict.grade is none
  expect blamed(cleaned.undried) == "stones, foreign matter"
}
