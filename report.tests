// Compares printed reports, line by line, with those that the model in model.tests leads to.
import ./examples { example_lot, wheat }
import ./model {
  Pile, Scene, all_parts, kg, loss_one_in, plain_scene, rounded_up, stage_of, step_percent,
}

fn Scene.heading(self) -> List<Text> {
  bags = @full_bags + @part_bags()
  sorted = @readings.sorted()
  [
    "Lot: the lot",
    "Standard: the standard",
    "Delivered: {bags.with_noun("bag", "bags")}, {kg(@grams())}",
    "Moisture: 3 readings, from {step_percent(sorted[0])}% to {step_percent(sorted[2])}%",
  ]
}

fn Scene.decision(self) -> List<Text> {
  (grade, above) = @judge(@delivered())
  missed = above else return ["Result: {grade}", "It meets every limit of the best grade."]

  var lines: List<Text> = ["Result: {grade}", "It missed G{missed} because of:"]
  for fault in @faults(@delivered(), missed) {
    limit = fault.limit(missed)
    lines.push("{fault.name}: {fault.found()} of {fault.basis}, where the limit is {limit}")
  }

  lines
}

// Whatever was picked out of a sample is either in some factor, or named here.
fn Scene.ungraded(self) -> List<Text> {
  pile = @delivered()
  var lines = List<Text>()
  for d, mg in @picked() {
    if mg == 0 or @rules.any(rule => rule.defects().has(d)) { continue }
    of_lot = rounded_up(pile.defects[d], pile.total(0))
    lines.push("Not graded, since no factor counts it: d{d}, {of_lot} of the lot")
  }

  lines
}

fn Scene.forecast(self, treatment: Str, pile: Pile) -> Text {
  start = @delivered()
  top = @grams() * pile.total(0) * (all_parts - start.water)
  bottom = start.total(0) * (all_parts - pile.water)
  grams = Int((2 * top + bottom) / (2 * bottom))

  (grade, above) = @judge(pile)
  limited_by = match above {
    some(missed) => @faults(pile, missed).map(fault => "{fault.name} {fault.found()}").join(", ")
    none => "nothing"
  }

  "{treatment} {grade} {limited_by} {kg(grams)} {kg(@grams() - grams)}"
}

fn Scene.forecasts(self) -> List<Text> {
  pile = @delivered()
  drying = "drying to {step_percent(@dry_to)}%"
  cleaned = @clean(pile)
  (is_wet, is_any_left) = (@dry(pile) != pile, cleaned.total(0) > 0)

  var lines: List<Text> = ["What to expect", "After Grade Limited by Weight Loss"]
  if is_wet { lines.push(@forecast(drying, @dry(pile))) }
  if is_any_left { lines.push(@forecast("cleaning", cleaned)) }
  if is_wet and is_any_left { lines.push(@forecast("both", @dry(cleaned))) }
  if not is_wet {
    (target, found) = (step_percent(@dry_to), rounded_up(pile.water, all_parts))
    lines.push("Drying to {target}% would change nothing, since the lot is at {found}.")
  }

  if not is_any_left { lines.push("Cleaning would leave nothing.") }
  lines
}

fn Scene.limits(self) -> List<Text> {
  var lines: List<Text> = [
    "Limits (* marks each one that the lot is over)",
    "Factor Basis Found " + ["G0", "G1", "G2", "G3"][..@grade_count].join(" "),
  ]

  for measure in @measures(@delivered()) {
    var row = "{measure.name} {measure.basis} {measure.found()}"
    for grade in 0..@grade_count {
      if measure.is_over(grade) { row.add(" *") }
      row.add(" {measure.limit(grade)}")
    }

    lines.push(row)
  }

  lines
}

fn Scene.defects(self) -> List<Text> {
  pile = @delivered()
  var lines: List<Text> = ["Defects", "Defect Sample Picked mg Of sample Of lot"]
  for d, mg in @picked() {
    of_sample = rounded_up(mg, @sample_mg(stage_of[d]))
    lines.push("d{d} s{stage_of[d]} {mg} {of_sample} {rounded_up(pile.defects[d], pile.total(0))}")
  }

  lines
}

fn Scene.balances(self) -> List<Text> {
  var lines: List<Text> = ["Samples, in mg", "Sample Weight Picked Rest Lost Allowed loss"]
  for stage in 0..3 {
    (weight, rest, lost) = (@sample_mg(stage), @sample(stage).rest_mg, @lost(stage))
    allowed = weight / loss_one_in[stage]
    lines.push("s{stage} {weight} {weight - rest - lost} {rest} {lost} {allowed}")
  }

  lines
}

// Returns the lines of each of the report's sections, with single spaces between their words.
fn sections_of(printed: Str) -> List<List<Text>> {
  printed.split_text("\n\n").map(text => text.lines().map(row => row.words().list().join(" ")))
}

fn expect_agreement(scene: Scene) {
  standard = scene.standard()
  lot = scene.lot()
  if scene.refusal() is some(expected) {
    _ = report(standard, lot) catch Refusal(refusal) {
      expect refusal == expected
      return
    }

    panic("a grade was issued")
  }

  sections = sections_of(report(standard, lot))
  expect sections.size == 6
  expect sections[0] == scene.heading()
  expect sections[1] == scene.decision() + scene.ungraded()
  expect sections[2] == scene.forecasts()
  expect sections[3] == scene.limits()
  expect sections[4] == scene.defects()
  expect sections[5] == scene.balances()
}

test "a standard is bad input just when a limit is stricter than the one above it" (scene: Scene) {
  if scene.mistake() is some(expected) {
    expect report(scene.standard(), scene.lot()) fails StandardError(error) and error == expected
  } else {
    scene.standard().validate()
  }
}

test "the report agrees with a plain model" (drawn: Scene) {
  scene = drawn.with_limits_in_order()
  expect_agreement(scene)

  // A scene that's refused only for a light sample or its readings still has a report to compare.
  if scene.refusal() is some(:bad_sample(_, _, :too_light(_)) | :scattered_readings(_, _, _)) {
    expect_agreement(Scene { ..scene, least_extra_mg: [none; 3] })
    expect_agreement(Scene { ..scene, least_extra_mg: [none; 3], max_spread: none })
  }
}

test "the report agrees with the model for each grade, decided by each factor" {
  var scene = Scene { ..plain_scene(), grade_count: each(1..=4) }
  (grades_missed, deciding) = (each(0..=scene.grade_count), each(0..3))
  for at in 0..3 {
    for grade in 0..4 {
      scene.rules[at].limits[grade] = if at == deciding and grade < grades_missed { 1 } else { 3 }
    }
  }

  expect scene.judge(scene.delivered()).1 == Size.of(grades_missed - 1)
  expect_agreement(scene)
}

test "the report agrees with the model when the factors leave out several defects" {
  var scene = Scene { ..plain_scene(), lists_defects_backward: each(false, true) }
  scene.rules[0].counts = [false; 5]
  scene.rules[each(0..3)].counts[3] = each(false, true)
  expect scene.ungraded().size >= 2
  expect_agreement(scene)
}

test "the report agrees with the model when the cleaner leaves little or nothing" {
  var scene = Scene { ..plain_scene(), removed: [10; 5], spilled: each(39, 40), dry_to: each(4, 5) }
  scene.removed[each(0..5)] = each(none, 9, 10)
  expect_agreement(scene)
}

test "the report agrees with the model when the first sample is about all of the delivery" {
  expect_agreement(Scene {
    ..plain_scene(),
    full_bags: 0,
    extra_mg: [each(4, 5, 6), 0, 0],
    least_extra_mg: [each(none, 4, 5, 6), 0, 0],
  })
}

test "the report agrees with the model when any stage leaves nothing for the next" {
  scene = Scene {
    ..plain_scene(),
    emptied: each(0..3),
    lost_mg: [each(0, 1); 3],
    removed: [each(5, 10); 5],
  }

  expect scene.refusal() is none
  expect_agreement(scene)
}

test "a report's weights are those of the drying target that it names" {
  var standard = wheat()
  standard.dry_to_percent = 13

  expect report(standard, example_lot())
    .contains("drying to 13.00%  Grade III  stones 0.62%     5905.224 kg")
}

test "a report's grade is one of the standard that it names" {
  var standard = wheat()
  _ = standard.grades.pop()
  _ = standard.max_moisture_percent.pop()
  for edit factor in standard.factors { _ = factor.max_percent.pop() }

  expect report(standard, example_lot()).contains("Result: below every grade\n")
}
