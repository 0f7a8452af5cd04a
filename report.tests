// Compares printed reports with a plain model, which shares no arithmetic with the library. The
// model takes the lot apart as a pile of tiny grains, so many that every division comes out even.
import ./examples { example_lot, wheat }
import ./fraction { Hundredths, Percent }
import ./lot { Bags, Milligrams, Sample }
import ./prices { Cleanings, Rupees }
import ./sampling { Reason, Refusal }
import ./standard { Cleaning, Factor, Limits, Name, Stage }

// The numbers are small and coarse, so that findings often land exactly on a limit.
type Step = Int where 0 <= it <= 10
type StageIndex = Int where 0 <= it <= 2
type GradeCount = Int where 1 <= it <= 4
type Few = Int where 0 <= it <= 3
type Spill = Int where 0 <= it <= 40  // These steps go all the way to 100%.

data Rule { counts: [Bool; 5], basis: StageIndex, limits: [Step?; 4] }

data Scene {
  grade_count: GradeCount,
  full_bags: Few,  // With none, there's only the part bag, and the first sample is about all of it.
  has_part_bag: Bool,
  extra_mg: [Step; 3],
  least_extra_mg: [Step?; 3],  // None is a stage that sets no least weight.
  picked_mg: [Step; 5],
  lost_mg: [StageIndex; 3],
  emptied: StageIndex?,  // This stage's last defect takes all that would have been its rest.
  lists_defects_backward: Bool,
  readings: [Step; 3],
  max_spread: Step?,
  moisture_limits: [Step?; 4],
  rules: [Rule; 3],
  dry_to: Step,
  removed: [Step?; 5],  // None is a defect that the cleaner doesn't list.
  spilled: Spill,
}

const stage_of = [0, 0, 1, 2, 2]

// Each stage may lose one milligram in this many.
const loss_one_in = [100, 50, 40]

fn Scene.part_bags(self) -> Int {
  if @has_part_bag or @full_bags == 0 { 1 } else { 0 }
}

fn Scene.grams(self) -> Int { 50_125 * @full_bags + 7 * @part_bags() }

fn Scene.reaches(self, stage: Int) -> Bool { stage <= (@emptied else 2) }

fn Scene.weight_at(self, stage: Int, extra: Step) -> Int {
  base = if stage == 0 and @full_bags == 0 { 6975 } else { [200, 100, 40][stage] }
  base + 5 * extra
}

fn Scene.sample_mg(self, stage: Int) -> Int {
  if @reaches(stage) { @weight_at(stage, @extra_mg[stage]) } else { 0 }
}

fn Scene.least_mg(self, stage: Int) -> Milligrams? { @weight_at(stage, try @least_extra_mg[stage]) }

fn Scene.lost(self, stage: Int) -> Int {
  if @reaches(stage) { @lost_mg[stage] } else { 0 }
}

fn Scene.picked(self) -> List<Int> {
  var picked = List.filled_by(5, d => if @reaches(stage_of[d]) { Int(@picked_mg[d]) } else { 0 })
  if @emptied is some(stage) {
    defects = [0, 1, 2, 3, 4].filter(d => stage_of[d] == stage)
    rest = @sample_mg(stage) - @lost(stage) - defects.sum(d => picked[d])
    picked[defects[defects.size - 1]] += rest
  }

  picked
}

// A step is 2.5% of a limit or a reading, and 10% of what the cleaner removes.
fn step_percent(step: Spill) -> Percent { Percent.units(250 * step) }

fn Scene.limits_of(self, steps: [Step?]) -> Limits {
  steps[..@grade_count].map(step => step.map(n => step_percent(n)))
}

// The last defect is always counted, so that no factor is empty.
fn Rule.defects(self) -> List<Int> {
  [0, 1, 2, 3, 4].filter(d => d == 4 or (@counts[d] and stage_of[d] >= @basis))
}

fn Scene.standard(self) -> Standard {
  var removes_percent = Map<Text, Percent>()
  for d, removed in @removed {
    if removed is some(step) { removes_percent["d{d}"] = Percent.units(1000 * step) }
  }

  Standard {
    name: "the standard",
    grades: List.filled_by(@grade_count, grade => Name("G{grade}")),
    stages: List.filled_by(3, at => Stage {
      name: "s{at}",
      allowed_loss_percent: Percent.units(10_000 / loss_one_in[at]),
      min_sample_mg: @least_mg(at),
      defects: [0, 1, 2, 3, 4].filter(d => stage_of[d] == at).map(d => Name("d{d}")),
    }),
    max_moisture_percent: @limits_of(@moisture_limits),
    max_moisture_spread_percent: @max_spread.map(step => step_percent(step)),
    factors: List.filled_by(3, at => Factor {
      name: "f{at}",
      defects: @rules[at].defects().map(d => Name("d{d}")),
      basis: "s{@rules[at].basis}",
      max_percent: @limits_of(@rules[at].limits),
    }),
    dry_to_percent: step_percent(@dry_to),
    cleaning: Cleaning { removes_percent, sound_loss_percent: step_percent(@spilled) },
  }
}

fn Scene.sample(self, stage: Int) -> Sample {
  var picked_mg = Map<Text, Milligrams>(), rest_mg = @sample_mg(stage) - @lost(stage)
  for d in if @lists_defects_backward { [4, 3, 2, 1, 0] } else { [0, 1, 2, 3, 4] } {
    if stage_of[d] != stage { continue }
    picked_mg["d{d}"] = @picked()[d]
    rest_mg -= @picked()[d]
  }

  Sample { weight_mg: @sample_mg(stage), picked_mg, rest_mg }
}

fn Scene.lot(self) -> Lot {
  var bags = List<Bags>()
  if @full_bags > 0 { bags.push(Bags { count: @full_bags, net_kg: 50.125 }) }
  if @part_bags() > 0 { bags.push(Bags { count: 1, net_kg: 0.007 }) }

  Lot {
    name: "the lot",
    bags,
    moisture_percent: [
      step_percent(@readings[0]),
      step_percent(@readings[1]),
      step_percent(@readings[2]),
    ],
    samples: List.filled_by(3, stage => @sample(stage)),
  }
}

// No limit counts as a step that's above all the others.
fn looseness(limit: Step?) -> Int { limit else 11 }

// Returns the first limit that's stricter than the one above it.
fn Scene.mistake(self) -> StandardError? {
  for measure in @measures(@delivered()) {
    for grade in 1..@grade_count {
      (above, limit) = (measure.limits[grade - 1], measure.limits[grade])
      if limit is some(step) and step < looseness(above) {
        loose = above.map(n => step_percent(n))
        return :tightening_limit(
          measure.name,
          "G{grade - 1}",
          loose,
          "G{grade}",
          step_percent(step),
        )
      }
    }
  }

  none
}

fn Scene.with_limits_in_order(self) -> Scene {
  var scene = self
  scene.moisture_limits[..@grade_count].sort_by(limit => looseness(limit))
  for edit rule in scene.rules {
    rule.limits[..@grade_count].sort_by(limit => looseness(limit))
  }

  scene
}

// Returns what's wrong with the first sample that's at fault, or else with the readings.
fn Scene.refusal(self) -> Refusal? {
  for stage in 0..3 {
    sample_mg = @sample_mg(stage)
    source_mg = if stage == 0 { 1000 * @grams() } else { @sample(stage - 1).rest_mg }
    reason: Reason = if stage == 0 and sample_mg > source_mg {
      :larger_than_delivery(source_mg)
    } else if sample_mg > source_mg {
      :larger_than_source(source_mg)
    } else if @least_mg(stage) is some(least) and sample_mg < least and sample_mg != source_mg {
      :too_light(min(least, source_mg))
    } else if loss_one_in[stage] * @lost(stage) > sample_mg {
      :too_much_lost(@lost(stage), sample_mg / loss_one_in[stage])
    } else {
      continue
    }

    return :bad_sample("s{stage}", sample_mg, reason)
  }

  (sorted, spread) = (@readings.sorted(), try @max_spread)
  if sorted[2] <= sorted[0] + spread { return none }
  :scattered_readings(step_percent(sorted[0]), step_percent(sorted[2]), step_percent(spread))
}

// `water` is how many of every 120 parts of the weight are water: a reading's step is 3 such parts.
data Pile { defects: List<i128>, sound: i128, water: Int }

fn Pile.total(self, from_stage: Int) -> i128 {
  var total = @sound
  for d, grains in @defects {
    if stage_of[d] >= from_stage { total += grains }
  }

  total
}

fn Scene.delivered(self) -> Pile {
  var pile = Pile {
    defects: [],
    sound: i128(40 * @sample_mg(0) * max(@sample_mg(1), 1) * max(@sample_mg(2), 1)),
    water: @readings.sum(),
  }

  for stage in 0..3 {
    sampled = pile.sound
    for d, mg in @picked() {
      if stage_of[d] != stage { continue }
      pile.defects.push(if @reaches(stage) { sampled * mg / @sample_mg(stage) } else { 0 })
      pile.sound -= pile.defects[d]
    }
  }

  pile
}

fn Scene.clean(self, pile: Pile) -> Pile {
  Pile {
    defects: List.filled_by(5, d => pile.defects[d] * (10 - (@removed[d] else 0)) / 10),
    sound: pile.sound * (40 - @spilled) / 40,
    water: pile.water,
  }
}

fn Scene.dry(self, pile: Pile) -> Pile { Pile { ..pile, water: min(pile.water, 3 * @dry_to) } }

// A factor of some pile: `part` in every `whole` of its basis.
data Measure { name: Text, basis: Text, part: i128, whole: i128, limits: [Step?; 4] }

fn Measure.found(self) -> Text { rounded_up(@part, @whole) }

fn Measure.is_over(self, grade: Int) -> Bool {
  @limits[grade] is some(limit) and 40 * @part > limit * @whole
}

fn Measure.limit(self, grade: Int) -> Text {
  if @limits[grade] is some(limit) { "{step_percent(limit)}%" } else { "no limit" }
}

fn Scene.measures(self, pile: Pile) -> List<Measure> {
  moisture = Measure {
    name: "moisture",
    basis: "wet weight",
    part: pile.water,
    whole: 120,
    limits: @moisture_limits,
  }

  [moisture] + List.filled_by(3, at => Measure {
    name: "f{at}",
    basis: "s{@rules[at].basis}",
    part: @rules[at].defects().sum(d => pile.defects[d]),
    whole: pile.total(@rules[at].basis),
    limits: @rules[at].limits,
  })
}

fn Scene.faults(self, pile: Pile, grade: Int) -> List<Measure> {
  @measures(pile).filter(measure => measure.is_over(grade))
}

// Returns the grade's name, and the grade above it if there is one.
fn Scene.judge(self, pile: Pile) -> (Text, Size?) {
  for grade in 0..@grade_count {
    if @faults(pile, grade).is_empty() { return ("G{grade}", Size.of(grade - 1)) }
  }

  ("below every grade", @grade_count - 1)
}

fn rounded_up(part: i128, whole: i128) -> Text {
  if whole == 0 { return "0.00%" }
  "{Percent.units(Int((part * 10_000 + whole - 1) / whole))}%"
}

fn kg(grams: Int) -> Text { "{grams / 1000}.{(grams % 1000).zero_pad(3)} kg" }

fn Scene.heading(self) -> List<Text> {
  bags = @full_bags + @part_bags()
  sorted = @readings.sorted()
  [
    "Lot: the lot",
    "Standard: the standard",
    "Delivered: {bags.with_noun("bag", "bags")}, {kg(@grams())}",
    "Moisture: 3 readings, from {step_percent(sorted[0])}% to {step_percent(sorted[2])}%",
  ]
}

fn Scene.decision(self) -> List<Text> {
  (grade, above) = @judge(@delivered())
  missed = above else return ["Result: {grade}", "It meets every limit of the best grade."]

  var lines: List<Text> = ["Result: {grade}", "It missed G{missed} because of:"]
  for fault in @faults(@delivered(), missed) {
    limit = fault.limit(missed)
    lines.push("{fault.name}: {fault.found()} of {fault.basis}, where the limit is {limit}")
  }

  lines
}

// Whatever was picked out of a sample is either in some factor, or named here.
fn Scene.ungraded(self) -> List<Text> {
  pile = @delivered()
  var lines = List<Text>()
  for d, mg in @picked() {
    if mg == 0 or @rules.any(rule => rule.defects().has(d)) { continue }
    of_lot = rounded_up(pile.defects[d], pile.total(0))
    lines.push("Not graded, since no factor counts it: d{d}, {of_lot} of the lot")
  }

  lines
}

fn Scene.forecast(self, treatment: Str, pile: Pile) -> Text {
  start = @delivered()
  top = @grams() * pile.total(0) * (120 - start.water)
  bottom = start.total(0) * (120 - pile.water)
  grams = Int((2 * top + bottom) / (2 * bottom))

  (grade, above) = @judge(pile)
  limited_by = match above {
    some(missed) => @faults(pile, missed).map(fault => "{fault.name} {fault.found()}").join(", ")
    none => "nothing"
  }

  "{treatment} {grade} {limited_by} {kg(grams)} {kg(@grams() - grams)}"
}

fn Scene.forecasts(self) -> List<Text> {
  pile = @delivered()
  drying = "drying to {step_percent(@dry_to)}%"
  cleaned = @clean(pile)
  (is_wet, is_any_left) = (@dry(pile) != pile, cleaned.total(0) > 0)

  var lines: List<Text> = ["What to expect", "After Grade Limited by Weight Loss"]
  if is_wet { lines.push(@forecast(drying, @dry(pile))) }
  if is_any_left { lines.push(@forecast("cleaning", cleaned)) }
  if is_wet and is_any_left { lines.push(@forecast("both", @dry(cleaned))) }
  if not is_wet {
    (target, found) = (step_percent(@dry_to), rounded_up(pile.water, 120))
    lines.push("Drying to {target}% would change nothing, since the lot is at {found}.")
  }

  if not is_any_left { lines.push("Cleaning would leave nothing.") }
  lines
}

fn Scene.limits(self) -> List<Text> {
  var lines: List<Text> = [
    "Limits (* marks each one that the lot is over)",
    "Factor Basis Found " + ["G0", "G1", "G2", "G3"][..@grade_count].join(" "),
  ]

  for measure in @measures(@delivered()) {
    var row = "{measure.name} {measure.basis} {measure.found()}"
    for grade in 0..@grade_count {
      if measure.is_over(grade) { row.add(" *") }
      row.add(" {measure.limit(grade)}")
    }

    lines.push(row)
  }

  lines
}

fn Scene.defects(self) -> List<Text> {
  pile = @delivered()
  var lines: List<Text> = ["Defects", "Defect Sample Picked mg Of sample Of lot"]
  for d, mg in @picked() {
    of_sample = rounded_up(mg, @sample_mg(stage_of[d]))
    lines.push("d{d} s{stage_of[d]} {mg} {of_sample} {rounded_up(pile.defects[d], pile.total(0))}")
  }

  lines
}

fn Scene.balances(self) -> List<Text> {
  var lines: List<Text> = ["Samples, in mg", "Sample Weight Picked Rest Lost Allowed loss"]
  for stage in 0..3 {
    (weight, rest, lost) = (@sample_mg(stage), @sample(stage).rest_mg, @lost(stage))
    allowed = weight / loss_one_in[stage]
    lines.push("s{stage} {weight} {weight - rest - lost} {rest} {lost} {allowed}")
  }

  lines
}

// Returns the lines of each of the report's sections, with single spaces between their words.
fn sections_of(printed: Str) -> List<List<Text>> {
  printed.split_text("\n\n").map(text => text.lines().map(row => row.words().list().join(" ")))
}

fn expect_agreement(scene: Scene) {
  standard = scene.standard()
  lot = scene.lot()
  if scene.refusal() is some(expected) {
    _ = report(standard, lot) catch Refusal(refusal) {
      expect refusal == expected
      return
    }

    panic("a grade was issued")
  }

  sections = sections_of(report(standard, lot))
  expect sections.size == 6
  expect sections[0] == scene.heading()
  expect sections[1] == scene.decision() + scene.ungraded()
  expect sections[2] == scene.forecasts()
  expect sections[3] == scene.limits()
  expect sections[4] == scene.defects()
  expect sections[5] == scene.balances()
}

test "a standard is bad input just when a limit is stricter than the one above it" (scene: Scene) {
  if scene.mistake() is some(expected) {
    expect report(scene.standard(), scene.lot()) fails StandardError(error) and error == expected
  } else {
    scene.standard().validate()
  }
}

test "the report agrees with a plain model" (drawn: Scene) {
  scene = drawn.with_limits_in_order()
  expect_agreement(scene)

  // A scene that's refused only for a light sample or its readings still has a report to compare.
  if scene.refusal() is some(:bad_sample(_, _, :too_light(_)) | :scattered_readings(_, _, _)) {
    expect_agreement(Scene { ..scene, least_extra_mg: [none; 3] })
    expect_agreement(Scene { ..scene, least_extra_mg: [none; 3], max_spread: none })
  }
}

// The tests below start from this, to reach every time what generated scenes reach only by luck.
// Its factors come to 7.325% of s0, 5% of s1 and 5% of s2.
fn plain_scene() -> Scene {
  factor = Rule { counts: [false; 5], basis: 0, limits: [1, 2, 3, 4] }
  Scene {
    grade_count: 4,
    full_bags: 1,
    has_part_bag: false,
    extra_mg: [0; 3],
    least_extra_mg: [0; 3],
    picked_mg: [5, 2, 0, 1, 2],
    lost_mg: [2, 1, 0],
    emptied: none,
    lists_defects_backward: false,
    readings: [4, 5, 6],
    max_spread: 2,
    moisture_limits: [none; 4],
    rules: [
      Rule { ..factor, counts: [true, false, false, false, false] },
      Rule { ..factor, basis: 1 },
      Rule { ..factor, basis: 2 },
    ],
    dry_to: 4,
    removed: [9, none, 0, 5, 5],
    spilled: 1,
  }
}

test "the report agrees with the model for each grade, decided by each factor" {
  var scene = Scene { ..plain_scene(), grade_count: each(1..=4) }
  (grades_missed, deciding) = (each(0..=scene.grade_count), each(0..3))
  for at in 0..3 {
    for grade in 0..4 {
      scene.rules[at].limits[grade] = if at == deciding and grade < grades_missed { 1 } else { 3 }
    }
  }

  expect scene.judge(scene.delivered()).1 == Size.of(grades_missed - 1)
  expect_agreement(scene)
}

test "the report agrees with the model when the factors leave out several defects" {
  var scene = Scene { ..plain_scene(), lists_defects_backward: each(false, true) }
  scene.rules[0].counts = [false; 5]
  scene.rules[each(0..3)].counts[3] = each(false, true)
  expect scene.ungraded().size >= 2
  expect_agreement(scene)
}

test "the report agrees with the model when the cleaner leaves little or nothing" {
  var scene = Scene { ..plain_scene(), removed: [10; 5], spilled: each(39, 40), dry_to: each(4, 5) }
  scene.removed[each(0..5)] = each(none, 9, 10)
  expect_agreement(scene)
}

test "the report agrees with the model when the first sample is about all of the delivery" {
  expect_agreement(Scene {
    ..plain_scene(),
    full_bags: 0,
    extra_mg: [each(4, 5, 6), 0, 0],
    least_extra_mg: [each(none, 4, 5, 6), 0, 0],
  })
}

test "the report agrees with the model when any stage leaves nothing for the next" {
  scene = Scene {
    ..plain_scene(),
    emptied: each(0..3),
    lost_mg: [each(0, 1); 3],
    removed: [each(5, 10); 5],
  }

  expect scene.refusal() is none
  expect_agreement(scene)
}

type FeedSteps = Int where 0 <= it <= 100  // Screenings may fetch far more than any grade.

// Each price is some steps above the next. With steps of a paisa, plans often tie.
data Sheet {
  is_in_paise: Bool,
  price_steps: [Step; 5],
  cleaning_steps: Step,
  drying_steps: Step,
  max_cleanings: Cleanings,
  screenings_steps: FeedSteps?,
}

fn Sheet.price(self, rank: Int) -> Int {
  @price_steps[rank..].sum() * if @is_in_paise { 1 } else { 10_001 }
}

fn Sheet.screenings_price(self) -> Int? {
  @screenings_steps.map(steps => steps * if @is_in_paise { 1 } else { 10_001 })
}

fn Sheet.charge(self, steps: Step) -> Int {
  steps * if @is_in_paise { 1 } else { 103 }
}

fn Sheet.prices(self, grade_count: GradeCount) -> Prices {
  Prices {
    per_quintal: List.filled_by(grade_count, grade => Rupees.units(@price(grade))),
    below_grade_per_quintal: Rupees.units(@price(grade_count)),
    cleaning_per_quintal: Rupees.units(@charge(@cleaning_steps)),
    drying_per_quintal_point: Rupees.units(@charge(@drying_steps)),
    max_cleanings: @max_cleanings,
    screenings_per_quintal: @screenings_price().map(paise => Rupees.units(paise)),
  }
}

// One plan, worked out. Here moisture is in 300ths of a percent, so that every stop is whole.
data Trial {
  cleanings: Int,
  moisture: Int,
  rank: Int,
  grams: Int,
  worth: Int,
  screenings: Int,
  sold_for: Int,
  charges: Int,
}

fn Trial.net(self) -> Int { @worth + @sold_for - @charges }

fn nearest(top: i128, bottom: i128) -> Int { Int((2 * top + bottom) / (2 * bottom)) }

fn money(paise: Int) -> Text { "{Hundredths.units(paise)}" }

// The lot after each number of cleanings, in grains so tiny that five cleanings come out even.
fn Scene.piles(self, max_cleanings: Int) -> List<Pile> {
  (start, finer) = (@delivered(), 40.pow(4))
  var piles: List<Pile> = [
    Pile { ..start, defects: start.defects.map(n => n * finer), sound: start.sound * finer },
  ]
  if @clean(start).total(0) == 0 { return piles }

  for done in 0..max_cleanings { piles.push(@clean(piles[done])) }
  piles
}

// Tries every plan that's allowed, in the order that wins ties, and says which grades any meets.
fn Scene.trials(self, sheet: Sheet) -> (List<Trial>, [Bool; 4]) {
  piles = @piles(sheet.max_cleanings)
  (whole, wet) = (piles[0].total(0), 250 * piles[0].water)
  var moistures: List<Int> = [wet]
  for stop in reverse (250 * @dry_to)..10_000 {
    if 3 * stop < wet { moistures.push(3 * stop) }
  }

  var trials = List<Trial>(), is_met = [false; 4], fed: i128 = 0
  for cleanings, pile in piles {
    left = @grams() * pile.total(0)
    screenings = @grams() - nearest(left, whole)
    is_clean_enough =
      List.filled_by(@grade_count, grade => @faults(Pile { ..pile, water: 0 }, grade).is_empty())
    for moisture in moistures {
      var rank = Int(@grade_count)
      for grade in reverse 0..@grade_count {
        is_too_wet = @moisture_limits[grade] is some(limit) and moisture > 750 * limit
        if is_too_wet or not is_clean_enough[grade] { continue }
        is_met[grade] = true
        rank = grade
      }

      grams = nearest(left * (30_000 - wet), whole * (30_000 - moisture))
      cleaning = 300 * fed * sheet.charge(sheet.cleaning_steps)
      drying = left * (wet - moisture) * sheet.charge(sheet.drying_steps)
      trials.push(Trial {
        cleanings,
        moisture,
        rank,
        grams,
        worth: nearest(grams * sheet.price(rank), 100_000),
        screenings,
        sold_for: nearest(screenings * (sheet.screenings_price() else 0), 100_000),
        charges: nearest(cleaning + drying, 300 * whole * 100_000),
      })
    }

    fed += left
  }

  (trials, is_met)
}

fn first_best(trials: [Trial]) -> Trial? {
  highest = try trials.map(trial => trial.net()).max()
  trials.first_where(trial => trial.net() == highest)
}

fn Scene.plan_name(self, trial: Trial) -> Text {
  cleaning = if trial.cleanings == 1 { "1 cleaning" } else { "{trial.cleanings} cleanings" }
  drying = "drying to {Percent.units(trial.moisture / 3)}%"
  match (trial.cleanings > 0, trial.moisture < 250 * @readings.sum()) {
    (true, true) => "{cleaning}, {drying}"
    (true, false) => cleaning
    (false, true) => drying
    (false, false) => "no treatment"
  }
}

fn Scene.grade_of(self, trial: Trial) -> Text {
  if trial.rank < @grade_count { "G{trial.rank}" } else { "below every grade" }
}

fn Scene.plan_row(self, trial: Trial, sheet: Sheet) -> Text {
  sale = if sheet.screenings_steps is none {
    ""
  } else {
    " {kg(trial.screenings)} {money(trial.sold_for)}"
  }

  figures = "{money(trial.worth)}{sale} {money(trial.charges)} {money(trial.net())}"
  "{@grade_of(trial)} {@plan_name(trial)} {kg(trial.grams)} {figures}"
}

// The advice says whether the grade rises, stays or falls.
fn Scene.advice(self, advised: Trial, untreated: Trial) -> Text {
  if advised == untreated { return "Advice: no treatment." }

  (before, after) = (@grade_of(untreated), @grade_of(advised))
  gain = "Rs {money(advised.net() - untreated.net())} more"
  reason = match (advised.rank - untreated.rank).sign() {
    -1 => "{after} and {gain}"
    0 => "{gain} from the screenings. The lot is still {before}"
    else => "{gain} from the screenings. The lot falls from {before} to {after}"
  }

  "Advice: {@plan_name(advised)}, for {reason}."
}

// Whatever grade the advised plan ends in, the farmer is told each of its limits that the lot
// doesn't meet yet.
fn Scene.checks(self, advised: Trial) -> List<Text> {
  if advised.rank == @grade_count { return [] }

  var after = @measures(@piles(advised.cleanings)[advised.cleanings])
  after[0] = Measure { ..after[0], part: advised.moisture, whole: 30_000 }

  var lines = List<Text>()
  for at, before in @measures(@delivered()) {
    if not before.is_over(advised.rank) { continue }
    (found, limit) = (after[at].found(), before.limit(advised.rank))
    warning = if found == limit { " (no margin)" } else { "" }
    lines.push("{before.name}: expect {found}, where the limit is {limit}{warning}")
  }

  if not lines.is_empty() {
    lines.insert(0, "To get G{advised.rank}, check after treating:")
  }

  lines
}

fn Scene.what_pays(self, sheet: Sheet) -> List<Text> {
  (trials, is_met) = @trials(sheet)
  (untreated, fullest) = (trials[0], trials[trials.size - 1])

  var rows = List<Trial>()
  for grade in 0..untreated.rank {
    if first_best(trials.filter(trial => trial.rank == grade)) is some(trial) { rows.push(trial) }
  }

  rows.push(untreated)
  richest = first_best(trials) else panic("no treatment is a plan")
  if rows.all(row => row.net() < richest.net()) { rows.insert(rows.size - 1, richest) }

  sale = if sheet.screenings_steps is none { "" } else { " Screenings Sold for" }
  var lines: List<Text> = ["What pays, in rupees", "Grade After Weight Worth{sale} Charges Net"]
  for row in rows { lines.push(@plan_row(row, sheet)) }
  for grade in 0..untreated.rank {
    if is_met[grade] { continue }
    faults = @faults(@dry(@piles(sheet.max_cleanings)[fullest.cleanings]), grade)
    listed = faults.map(fault => "{fault.name} {fault.found()}").join(", ")
    lines.push("G{grade} is out of reach. After {@plan_name(fullest)}: {listed}")
  }

  best = first_best(trials.filter(trial => rows.has(trial))) else panic("there's always a row")
  if sheet.screenings_steps is none { expect best == richest }
  lines + [@advice(best, untreated)] + @checks(best)
}

fn expect_same_advice(scene: Scene, sheet: Sheet) {
  (standard, lot, prices) = (scene.standard(), scene.lot(), sheet.prices(scene.grade_count))
  if scene.refusal() is some(expected) {
    expect report_with_advice(standard, lot, prices) fails Refusal(refusal) and refusal == expected
    return
  }

  var sections = sections_of(report_with_advice(standard, lot, prices))
  expect sections.remove(3) == scene.what_pays(sheet)
  expect sections == sections_of(report(standard, lot))
}

test "the advice agrees with a model that tries every plan" (drawn: Scene, sheet: Sheet) {
  scene = drawn.with_limits_in_order()
  expect_same_advice(scene, sheet)

  // Many scenes are refused for their samples or their readings, and have advice without those.
  if scene.refusal() is not none {
    expect_same_advice(
      Scene { ..scene, least_extra_mg: [none; 3], lost_mg: [0; 3], max_spread: none },
      sheet,
    )
  }
}

test "the advice agrees with the model when each grade takes more treatment than the next" {
  var scene = Scene {
    ..plain_scene(),
    picked_mg: [10, 2, 5, 1, 10],
    readings: [5, 5, 6],
    moisture_limits: each([3, 4, 5, 5], [3, 4, 5, none]),
    dry_to: each(3, 4),
    removed: [5, none, 0, 5, each(3, 5)],
    spilled: each(0, 16),
  }

  for edit rule in scene.rules { rule.limits = [1, 3, 5, 8] }
  sheet = Sheet {
    is_in_paise: each(false, true),
    price_steps: [1, 2, 4, 1, 10],
    cleaning_steps: each(0, 10),
    drying_steps: 5,
    max_cleanings: each(2, 5),
    screenings_steps: each(none, 5, 30),
  }

  expect scene.refusal() is none
  expect_same_advice(scene, sheet)
}

test "the advice agrees with the model when cleaning for screenings costs the lot its grade" {
  // The cleaner leaves the defect that's counted.
  var scene = Scene {
    ..plain_scene(),
    moisture_limits: [5, 5, 5, 5],
    removed: [none; 5],
    spilled: 16,
  }

  for edit rule in scene.rules { rule.limits = [3, 5, 7, 10] }
  sheet = Sheet {
    is_in_paise: each(false, true),
    price_steps: [1, 1, 1, 1, 10],
    cleaning_steps: each(0, 10),
    drying_steps: each(0, 5),
    max_cleanings: each(1..=3),
    screenings_steps: each(13, 14, 15, 20),
  }

  expect scene.judge(scene.delivered()).0 == "G0"
  expect_same_advice(scene, sheet)
}

test "a report's weights are those of the drying target that it names" {
  var standard = wheat()
  standard.dry_to_percent = 13

  expect report(standard, example_lot())
    .contains("drying to 13.00%  Grade III  stones 0.62%     5905.224 kg")
}

test "a report's grade is one of the standard that it names" {
  var standard = wheat()
  _ = standard.grades.pop()
  _ = standard.max_moisture_percent.pop()
  for edit factor in standard.factors { _ = factor.max_percent.pop() }

  expect report(standard, example_lot()).contains("Result: below every grade\n")
}
