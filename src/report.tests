// Compares printed reports with a plain model, which shares no arithmetic with the library. The
// model takes the lot apart as a pile of tiny grains, so many that every division comes out even.
import ./assessment { assess }
import ./fraction { Percent }
import ./lot { Bags, Milligrams, Sample }
import ./sampling { Reason, Refusal }
import ./standard { Cleaning, Factor, Limits, Name, Stage }

// The numbers are small and coarse, so that findings often land exactly on a limit.
type Step = Int where 0 <= it <= 10
type StageIndex = Int where 0 <= it <= 2

data Rule { counts: [Bool; 5], basis: StageIndex, limits: [Step?; 3] }

data Scene {
  extra_mg: [Step; 3],
  picked_mg: [Step; 5],
  lost_mg: [StageIndex; 3],
  readings: [Step; 3],
  moisture_limits: [Step?; 3],
  rules: [Rule; 3],
  dry_to: Step,
  removed: [Step; 5],
  spilled: Step,
}

const stage_of = [0, 0, 1, 2, 2]
const lot_grams = 150_375

fn Scene.sample_mg(self, stage: Int) -> Int { [200, 100, 40][stage] + 5 * @extra_mg[stage] }

// A step is 2.5% of a limit or a reading, and 10% of what the cleaner removes.
fn step_percent(step: Step) -> Percent { Percent.units(250 * step) }

fn limits_of(steps: [Step?]) -> Limits { steps.map(step => step.map(n => step_percent(n))) }

// The last defect is always counted, so that no factor is empty.
fn Rule.defects(self) -> List<Int> {
  [0, 1, 2, 3, 4].filter(d => d == 4 or (@counts[d] and stage_of[d] >= @basis))
}

fn Scene.standard(self) -> Standard {
  var removes_percent = Map<Text, Percent>()
  for d, step in @removed { removes_percent["d{d}"] = Percent.units(1000 * step) }

  Standard {
    name: "model",
    grades: ["G0", "G1", "G2"],
    stages: List.filled_by(3, at => Stage {
      name: "s{at}",
      allowed_loss_percent: 2.5,
      defects: [0, 1, 2, 3, 4].filter(d => stage_of[d] == at).map(d => Name("d{d}")),
    }),
    max_moisture_percent: limits_of(@moisture_limits),
    factors: List.filled_by(3, at => Factor {
      name: "f{at}",
      defects: @rules[at].defects().map(d => Name("d{d}")),
      basis: "s{@rules[at].basis}",
      max_percent: limits_of(@rules[at].limits),
    }),
    dry_to_percent: step_percent(@dry_to),
    cleaning: Cleaning { removes_percent, sound_loss_percent: step_percent(@spilled) },
  }
}

fn Scene.sample(self, stage: Int) -> Sample {
  var picked_mg = Map<Text, Milligrams>(), rest_mg = @sample_mg(stage) - @lost_mg[stage]
  for d, mg in @picked_mg {
    if stage_of[d] != stage { continue }
    picked_mg["d{d}"] = mg
    rest_mg -= mg
  }

  Sample { weight_mg: @sample_mg(stage), picked_mg, rest_mg }
}

fn Scene.lot(self) -> Lot {
  Lot {
    name: "model",
    bags: [Bags { count: 3, net_kg: 50.125 }],
    moisture_percent: [
      step_percent(@readings[0]),
      step_percent(@readings[1]),
      step_percent(@readings[2]),
    ],
    samples: List.filled_by(3, stage => @sample(stage)),
  }
}

// Returns what's wrong with the first sample that doesn't add up.
fn Scene.refusal(self) -> Refusal? {
  for stage in 0..3 {
    sample_mg = @sample_mg(stage)
    reason: Reason = if stage > 0 and sample_mg > @sample(stage - 1).rest_mg {
      :larger_than_source(@sample(stage - 1).rest_mg)
    } else if 40 * @lost_mg[stage] > sample_mg {
      :too_much_lost(@lost_mg[stage], sample_mg / 40)
    } else {
      continue
    }

    return Refusal { stage: "s{stage}", sample_mg, reason }
  }

  none
}

// `water` is how many of every 120 parts of the weight are water: a reading's step is 3 such parts.
data Pile { defects: List<i128>, sound: i128, water: Int }

fn Pile.total(self, from_stage: Int) -> i128 {
  var total = @sound
  for d, grains in @defects {
    if stage_of[d] >= from_stage { total += grains }
  }

  total
}

fn Scene.delivered(self) -> Pile {
  var pile = Pile {
    defects: [],
    sound: i128(40 * @sample_mg(0) * @sample_mg(1) * @sample_mg(2)),
    water: @readings.sum(),
  }

  for stage in 0..3 {
    sampled = pile.sound
    for d, mg in @picked_mg {
      if stage_of[d] != stage { continue }
      pile.defects.push(sampled * mg / @sample_mg(stage))
      pile.sound -= pile.defects[d]
    }
  }

  pile
}

fn Scene.clean(self, pile: Pile) -> Pile {
  Pile {
    defects: List.filled_by(5, d => pile.defects[d] * (10 - @removed[d]) / 10),
    sound: pile.sound * (40 - @spilled) / 40,
    water: pile.water,
  }
}

fn Scene.dry(self, pile: Pile) -> Pile { Pile { ..pile, water: min(pile.water, 3 * @dry_to) } }

// Names each factor that's over this grade's limit, with its percentage rounded up.
fn Scene.faults(self, pile: Pile, grade: Int) -> List<Text> {
  var faults = List<Text>()
  if @moisture_limits[grade] is some(limit) and pile.water > 3 * limit {
    faults.push("moisture {rounded_up(pile.water, 120)}")
  }

  for at, rule in @rules {
    grains = rule.defects().sum(d => pile.defects[d])
    if rule.limits[grade] is some(limit) and 40 * grains > limit * pile.total(rule.basis) {
      faults.push("f{at} {rounded_up(grains, pile.total(rule.basis))}")
    }
  }

  faults
}

fn rounded_up(part: i128, whole: i128) -> Text {
  "{Percent.units(Int((part * 10_000 + whole - 1) / whole))}%"
}

// Returns the grade's name, and the faults against the grade above it.
fn Scene.judge(self, pile: Pile) -> (Text, List<Text>) {
  for grade in 0..3 {
    if @faults(pile, grade).is_empty() {
      return ("G{grade}", if grade == 0 { [] } else { @faults(pile, grade - 1) })
    }
  }

  ("below every grade", @faults(pile, 2))
}

fn Scene.row(self, treatment: Str, pile: Pile) -> Text {
  start = @delivered()
  top = lot_grams * pile.total(0) * (120 - start.water)
  bottom = start.total(0) * (120 - pile.water)
  grams = Int((2 * top + bottom) / (2 * bottom))

  (grade, faults) = @judge(pile)
  limited_by = if faults.is_empty() { "nothing" } else { faults.join(", ") }
  "{treatment} {grade} {limited_by} {kg(grams)} {kg(lot_grams - grams)}"
}

fn kg(grams: Int) -> Text { "{grams / 1000}.{(grams % 1000).zero_pad(3)} kg" }

// Returns the lines of one of the report's sections, with single spaces between their words.
fn section_lines(printed: Str, index: Int) -> List<Text> {
  text = printed.split_text("\n\n").get(index) else panic("the report has that section")
  text.lines().map(row => row.words().list().join(" "))
}

test "the report agrees with a plain model" (scene: Scene) {
  standard = scene.standard()
  lot = scene.lot()
  if scene.refusal() is some(expected) {
    _ = assess(standard, lot) catch Refusal(refusal) {
      expect refusal == expected
      return
    }

    panic("a grade was issued")
  }

  printed = report(standard, lot, assess(standard, lot))
  pile = scene.delivered()
  (grade, faults) = scene.judge(pile)
  decided = section_lines(printed, 1)
  expect decided[0] == "Result: {grade}"
  expect decided[2..].map(row => row.cut_text(" of ").0.replace(":", "")) == faults

  drying = "drying to {step_percent(scene.dry_to)}%"
  cleaning = scene.row("cleaning", scene.clean(pile))
  expected: List<Text> = if scene.dry(pile) == pile {
    [cleaning, "The lot is dry enough that {drying} would change nothing."]
  } else {
    [scene.row(drying, scene.dry(pile)), cleaning, scene.row("both", scene.dry(scene.clean(pile)))]
  }

  expect section_lines(printed, 2)[2..] == expected
}
