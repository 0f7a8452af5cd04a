// Compares printed reports with a plain model, which shares no arithmetic with the library. The
// model takes the lot apart as a pile of tiny grains, so many that every division comes out even.
import ./assessment { assess }
import ./fraction { Percent }
import ./lot { Bags, Milligrams, Sample }
import ./sampling { Reason, Refusal }
import ./standard { Cleaning, Factor, Limits, Name, Stage }

// The numbers are small and coarse, so that findings often land exactly on a limit.
type Step = Int where 0 <= it <= 10
type StageIndex = Int where 0 <= it <= 2

data Rule { counts: [Bool; 5], basis: StageIndex, limits: [Step?; 3] }

data Scene {
  extra_mg: [Step; 3],
  picked_mg: [Step; 5],
  lost_mg: [StageIndex; 3],
  readings: [Step; 3],
  moisture_limits: [Step?; 3],
  rules: [Rule; 3],
  dry_to: Step,
  removed: [Step; 5],
  spilled: Step,
}

const stage_of = [0, 0, 1, 2, 2]
const lot_grams = 150_375

fn Scene.sample_mg(self, stage: Int) -> Int { [200, 100, 40][stage] + 5 * @extra_mg[stage] }

// A step is 2.5% of a limit or a reading, and 10% of what the cleaner removes.
fn step_percent(step: Step) -> Percent { Percent.units(250 * step) }

fn limits_of(steps: [Step?]) -> Limits { steps.map(step => step.map(n => step_percent(n))) }

// The last defect is always counted, so that no factor is empty.
fn Rule.defects(self) -> List<Int> {
  [0, 1, 2, 3, 4].filter(d => d == 4 or (@counts[d] and stage_of[d] >= @basis))
}

fn Scene.standard(self) -> Standard {
  var removes_percent = Map<Text, Percent>()
  for d, step in @removed { removes_percent["d{d}"] = Percent.units(1000 * step) }

  Standard {
    name: "the standard",
    grades: ["G0", "G1", "G2"],
    stages: List.filled_by(3, at => Stage {
      name: "s{at}",
      allowed_loss_percent: 2.5,
      defects: [0, 1, 2, 3, 4].filter(d => stage_of[d] == at).map(d => Name("d{d}")),
    }),
    max_moisture_percent: limits_of(@moisture_limits),
    factors: List.filled_by(3, at => Factor {
      name: "f{at}",
      defects: @rules[at].defects().map(d => Name("d{d}")),
      basis: "s{@rules[at].basis}",
      max_percent: limits_of(@rules[at].limits),
    }),
    dry_to_percent: step_percent(@dry_to),
    cleaning: Cleaning { removes_percent, sound_loss_percent: step_percent(@spilled) },
  }
}

fn Scene.sample(self, stage: Int) -> Sample {
  var picked_mg = Map<Text, Milligrams>(), rest_mg = @sample_mg(stage) - @lost_mg[stage]
  for d, mg in @picked_mg {
    if stage_of[d] != stage { continue }
    picked_mg["d{d}"] = mg
    rest_mg -= mg
  }

  Sample { weight_mg: @sample_mg(stage), picked_mg, rest_mg }
}

fn Scene.lot(self) -> Lot {
  Lot {
    name: "the lot",
    bags: [Bags { count: 3, net_kg: 50.125 }],
    moisture_percent: [
      step_percent(@readings[0]),
      step_percent(@readings[1]),
      step_percent(@readings[2]),
    ],
    samples: List.filled_by(3, stage => @sample(stage)),
  }
}

// Returns what's wrong with the first sample that doesn't add up.
fn Scene.refusal(self) -> Refusal? {
  for stage in 0..3 {
    sample_mg = @sample_mg(stage)
    reason: Reason = if stage > 0 and sample_mg > @sample(stage - 1).rest_mg {
      :larger_than_source(@sample(stage - 1).rest_mg)
    } else if 40 * @lost_mg[stage] > sample_mg {
      :too_much_lost(@lost_mg[stage], sample_mg / 40)
    } else {
      continue
    }

    return Refusal { stage: "s{stage}", sample_mg, reason }
  }

  none
}

// `water` is how many of every 120 parts of the weight are water: a reading's step is 3 such parts.
data Pile { defects: List<i128>, sound: i128, water: Int }

fn Pile.total(self, from_stage: Int) -> i128 {
  var total = @sound
  for d, grains in @defects {
    if stage_of[d] >= from_stage { total += grains }
  }

  total
}

fn Scene.delivered(self) -> Pile {
  var pile = Pile {
    defects: [],
    sound: i128(40 * @sample_mg(0) * @sample_mg(1) * @sample_mg(2)),
    water: @readings.sum(),
  }

  for stage in 0..3 {
    sampled = pile.sound
    for d, mg in @picked_mg {
      if stage_of[d] != stage { continue }
      pile.defects.push(sampled * mg / @sample_mg(stage))
      pile.sound -= pile.defects[d]
    }
  }

  pile
}

fn Scene.clean(self, pile: Pile) -> Pile {
  Pile {
    defects: List.filled_by(5, d => pile.defects[d] * (10 - @removed[d]) / 10),
    sound: pile.sound * (40 - @spilled) / 40,
    water: pile.water,
  }
}

fn Scene.dry(self, pile: Pile) -> Pile { Pile { ..pile, water: min(pile.water, 3 * @dry_to) } }

// A factor of some pile: `part` in every `whole` of its basis.
data Measure { name: Text, basis: Text, part: i128, whole: i128, limits: [Step?; 3] }

fn Measure.found(self) -> Text { rounded_up(@part, @whole) }

fn Measure.is_over(self, grade: Int) -> Bool {
  @limits[grade] is some(limit) and 40 * @part > limit * @whole
}

fn Measure.limit(self, grade: Int) -> Text {
  if @limits[grade] is some(limit) { "{step_percent(limit)}%" } else { "no limit" }
}

fn Scene.measures(self, pile: Pile) -> List<Measure> {
  moisture = Measure {
    name: "moisture",
    basis: "wet weight",
    part: pile.water,
    whole: 120,
    limits: @moisture_limits,
  }

  [moisture] + List.filled_by(3, at => Measure {
    name: "f{at}",
    basis: "s{@rules[at].basis}",
    part: @rules[at].defects().sum(d => pile.defects[d]),
    whole: pile.total(@rules[at].basis),
    limits: @rules[at].limits,
  })
}

fn Scene.faults(self, pile: Pile, grade: Int) -> List<Measure> {
  @measures(pile).filter(measure => measure.is_over(grade))
}

// Returns the grade's name, and the grade above it if there is one.
fn Scene.judge(self, pile: Pile) -> (Text, Size?) {
  for grade in 0..3 {
    if @faults(pile, grade).is_empty() { return ("G{grade}", Size.of(grade - 1)) }
  }

  ("below every grade", 2)
}

fn rounded_up(part: i128, whole: i128) -> Text {
  "{Percent.units(Int((part * 10_000 + whole - 1) / whole))}%"
}

fn kg(grams: Int) -> Text { "{grams / 1000}.{(grams % 1000).zero_pad(3)} kg" }

fn Scene.heading(self) -> List<Text> {
  ["Lot: the lot", "Standard: the standard", "Delivered: 3 bags, {kg(lot_grams)}"]
}

fn Scene.decision(self) -> List<Text> {
  (grade, above) = @judge(@delivered())
  missed = above else return ["Result: {grade}", "It meets every limit of the best grade."]

  var lines: List<Text> = ["Result: {grade}", "It missed G{missed} because of:"]
  for fault in @faults(@delivered(), missed) {
    limit = fault.limit(missed)
    lines.push("{fault.name}: {fault.found()} of {fault.basis}, where the limit is {limit}")
  }

  lines
}

fn Scene.forecast(self, treatment: Str, pile: Pile) -> Text {
  start = @delivered()
  top = lot_grams * pile.total(0) * (120 - start.water)
  bottom = start.total(0) * (120 - pile.water)
  grams = Int((2 * top + bottom) / (2 * bottom))

  (grade, above) = @judge(pile)
  limited_by = match above {
    some(missed) => @faults(pile, missed).map(fault => "{fault.name} {fault.found()}").join(", ")
    none => "nothing"
  }

  "{treatment} {grade} {limited_by} {kg(grams)} {kg(lot_grams - grams)}"
}

fn Scene.forecasts(self) -> List<Text> {
  pile = @delivered()
  drying = "drying to {step_percent(@dry_to)}%"
  cleaning = @forecast("cleaning", @clean(pile))
  rows: List<Text> = if @dry(pile) == pile {
    [cleaning, "The lot is dry enough that {drying} would change nothing."]
  } else {
    [@forecast(drying, @dry(pile)), cleaning, @forecast("both", @dry(@clean(pile)))]
  }

  ["What to expect", "After Grade Limited by Weight Loss"] + rows
}

fn Scene.limits(self) -> List<Text> {
  var lines: List<Text> = [
    "Limits (* marks each one that the lot is over)",
    "Factor Basis Found G0 G1 G2",
  ]

  for measure in @measures(@delivered()) {
    var row = "{measure.name} {measure.basis} {measure.found()}"
    for grade in 0..3 {
      if measure.is_over(grade) { row.add(" *") }
      row.add(" {measure.limit(grade)}")
    }

    lines.push(row)
  }

  lines
}

fn Scene.defects(self) -> List<Text> {
  pile = @delivered()
  var lines: List<Text> = ["Defects", "Defect Sample Picked mg Of sample Of lot"]
  for d, mg in @picked_mg {
    of_sample = rounded_up(mg, @sample_mg(stage_of[d]))
    lines.push("d{d} s{stage_of[d]} {mg} {of_sample} {rounded_up(pile.defects[d], pile.total(0))}")
  }

  lines
}

fn Scene.balances(self) -> List<Text> {
  var lines: List<Text> = ["Samples, in mg", "Sample Weight Picked Rest Lost Allowed loss"]
  for stage, lost in @lost_mg {
    (weight, rest) = (@sample_mg(stage), @sample(stage).rest_mg)
    lines.push("s{stage} {weight} {weight - rest - lost} {rest} {lost} {weight / 40}")
  }

  lines
}

// Returns the lines of each of the report's sections, with single spaces between their words.
fn sections_of(printed: Str) -> List<List<Text>> {
  printed.split_text("\n\n").map(text => text.lines().map(row => row.words().list().join(" ")))
}

test "the report agrees with a plain model" (scene: Scene) {
  standard = scene.standard()
  lot = scene.lot()
  if scene.refusal() is some(expected) {
    _ = assess(standard, lot) catch Refusal(refusal) {
      expect refusal == expected
      return
    }

    panic("a grade was issued")
  }

  sections = sections_of(report(standard, lot, assess(standard, lot)))
  expect sections.size == 6
  expect sections[0] == scene.heading()
  expect sections[1] == scene.decision()
  expect sections[2] == scene.forecasts()
  expect sections[3] == scene.limits()
  expect sections[4] == scene.defects()
  expect sections[5] == scene.balances()
}
