// Compares "What pays" with a model that tries every allowed plan, on the scenes of model.tests.
import ./fraction { Hundredths, Percent }
import ./model {
  GradeCount, Measure, Pile, Scene, Step, all_parts, kg, plain_scene, step_percent, water_at,
}
import ./prices { Cleanings, Rupees }

type FeedSteps = Int where 0 <= it <= 100  // Screenings may fetch far more than any grade.

// Each price is some steps above the next. With steps of a paisa, plans often tie.
data Sheet {
  is_in_paise: Bool,
  price_steps: [Step; 5],
  cleaning_steps: Step,
  drying_steps: Step,
  max_cleanings: Cleanings,
  screenings_steps: FeedSteps?,
}

// Unless a sheet is in paise, a step of a price is Rs 100.01 and one of a charge is Rs 1.03. Those
// are about a depot's size, and aren't round, so that worth and charges need rounding to the paisa.
const price_step_paise = 10_001
const charge_step_paise = 103

fn Sheet.paise(self, steps: Int, step_paise: Int) -> Int {
  if @is_in_paise { steps } else { steps * step_paise }
}

fn Sheet.price(self, rank: Int) -> Int { @paise(@price_steps[rank..].sum(), price_step_paise) }

fn Sheet.screenings_price(self) -> Int? {
  @screenings_steps.map(steps => @paise(steps, price_step_paise))
}

fn Sheet.charge(self, steps: Step) -> Int { @paise(steps, charge_step_paise) }

fn Sheet.prices(self, grade_count: GradeCount) -> Prices {
  Prices {
    per_quintal: List.filled_by(grade_count, grade => Rupees.units(@price(grade))),
    below_grade_per_quintal: Rupees.units(@price(grade_count)),
    cleaning_per_quintal: Rupees.units(@charge(@cleaning_steps)),
    drying_per_quintal_point: Rupees.units(@charge(@drying_steps)),
    max_cleanings: @max_cleanings,
    screenings_per_quintal: @screenings_price().map(paise => Rupees.units(paise)),
  }
}

fn nearest(top: i128, bottom: i128) -> Int { Int((2 * top + bottom) / (2 * bottom)) }

fn money(paise: Int) -> Text { "{Hundredths.units(paise)}" }

const quintal_grams = 100_000

// Trying every plan

// The lot after each number of cleanings. Each divides by 40, and the delivered pile has grains
// enough for only one, so they're made fine enough for four more.
fn Scene.piles(self, max_cleanings: Int) -> List<Pile> {
  (start, finer) = (@delivered(), 40.pow(4))
  var piles: List<Pile> = [
    Pile { ..start, defects: start.defects.map(n => n * finer), sound: start.sound * finer },
  ]
  if @clean(start).total(0) == 0 { return piles }

  for done in 0..max_cleanings { piles.push(@clean(piles[done])) }
  piles
}

// The lot once it's cleaned, and before any drying. Its weights are in grams times `scale`.
data Cleaned {
  cleanings: Int,
  scale: i128,
  left: i128,
  fed: i128,                    // This adds up what went into each cleaning.
  is_clean_enough: List<Bool>,  // Whether it meets each grade's limits, apart from moisture.
}

fn Scene.cleaned(self, piles: [Pile], cleanings: Int) -> Cleaned {
  bone_dry = Pile { ..piles[cleanings], water: 0 }
  Cleaned {
    cleanings,
    scale: piles[0].total(0),
    left: @grams() * piles[cleanings].total(0),
    fed: piles[..cleanings].sum(pile => @grams() * pile.total(0)),
    is_clean_enough: List.filled_by(@grade_count, grade => @faults(bone_dry, grade).is_empty()),
  }
}

// The lot's own moisture, and then each that the dryer may stop at, wettest first.
fn Scene.moistures(self) -> List<Int> {
  var moistures: List<Int> = [@water()]
  for hundredths in reverse 0..10_000 {
    stop = water_at(Percent.units(hundredths))
    if @target_water() <= stop < moistures[0] { moistures.push(stop) }
  }

  moistures
}

// Returns the grades whose limits the lot meets at this moisture, best first.
fn Scene.grades_met(self, cleaned: Cleaned, water: Int) -> List<Int> {
  var grades = List<Int>()
  for grade in 0..@grade_count {
    is_too_wet = @moisture_limits[grade] is some(limit) and water > water_at(step_percent(limit))
    if cleaned.is_clean_enough[grade] and not is_too_wet { grades.push(grade) }
  }

  grades
}

fn Scene.grams_at(self, cleaned: Cleaned, water: Int) -> Int {
  nearest(cleaned.left * (all_parts - @water()), cleaned.scale * (all_parts - water))
}

fn Scene.charges(self, cleaned: Cleaned, water: Int, sheet: Sheet) -> Int {
  parts_per_point = water_at(1)
  cleaning = parts_per_point * cleaned.fed * sheet.charge(sheet.cleaning_steps)
  drying = cleaned.left * (@water() - water) * sheet.charge(sheet.drying_steps)
  nearest(cleaning + drying, parts_per_point * cleaned.scale * quintal_grams)
}

// One plan, worked out.
data Trial {
  cleanings: Int,
  water: Int,
  grades_met: List<Int>,
  rank: Int,
  grams: Int,
  worth: Int,
  screenings: Int,
  sold_for: Int,
  charges: Int,
}

fn Trial.net(self) -> Int { @worth + @sold_for - @charges }

fn Scene.trial(self, cleaned: Cleaned, water: Int, sheet: Sheet) -> Trial {
  grades_met = @grades_met(cleaned, water)
  rank = grades_met.first() else Int(@grade_count)
  grams = @grams_at(cleaned, water)
  screenings = @grams() - nearest(cleaned.left, cleaned.scale)
  Trial {
    cleanings: cleaned.cleanings,
    water,
    grades_met,
    rank,
    grams,
    worth: nearest(grams * sheet.price(rank), quintal_grams),
    screenings,
    sold_for: nearest(screenings * (sheet.screenings_price() else 0), quintal_grams),
    charges: @charges(cleaned, water, sheet),
  }
}

// Returns every plan that's allowed, in the order that wins ties.
fn Scene.trials(self, sheet: Sheet) -> List<Trial> {
  (piles, moistures) = (@piles(sheet.max_cleanings), @moistures())
  var trials = List<Trial>()
  for cleanings in 0..piles.size {
    cleaned = @cleaned(piles, cleanings)
    for water in moistures { trials.push(@trial(cleaned, water, sheet)) }
  }

  trials
}

fn first_best(trials: [Trial]) -> Trial? {
  highest = try trials.map(trial => trial.net()).max()
  trials.first_where(trial => trial.net() == highest)
}

// Wording the section

fn Scene.plan_name(self, trial: Trial) -> Text {
  cleaning = if trial.cleanings == 1 { "1 cleaning" } else { "{trial.cleanings} cleanings" }
  drying = "drying to {Percent.units(trial.water / 3)}%"
  match (trial.cleanings > 0, trial.water < @water()) {
    (true, true) => "{cleaning}, {drying}"
    (true, false) => cleaning
    (false, true) => drying
    (false, false) => "no treatment"
  }
}

fn Scene.grade_of(self, trial: Trial) -> Text {
  if trial.rank < @grade_count { "G{trial.rank}" } else { "below every grade" }
}

fn Scene.plan_row(self, trial: Trial, sheet: Sheet) -> Text {
  sale = if sheet.screenings_steps is none {
    ""
  } else {
    " {kg(trial.screenings)} {money(trial.sold_for)}"
  }

  figures = "{money(trial.worth)}{sale} {money(trial.charges)} {money(trial.net())}"
  "{@grade_of(trial)} {@plan_name(trial)} {kg(trial.grams)} {figures}"
}

// The advice says whether the grade rises, stays or falls.
fn Scene.advice(self, advised: Trial, untreated: Trial) -> Text {
  if advised == untreated { return "Advice: no treatment." }

  (before, after) = (@grade_of(untreated), @grade_of(advised))
  gain = "Rs {money(advised.net() - untreated.net())} more"
  reason = match (advised.rank - untreated.rank).sign() {
    -1 => "{after} and {gain}"
    0 => "{gain} from the screenings. The lot is still {before}"
    else => "{gain} from the screenings. The lot falls from {before} to {after}"
  }

  "Advice: {@plan_name(advised)}, for {reason}."
}

// Whatever grade the advised plan ends in, the farmer is told each of its limits that the lot
// doesn't meet yet.
fn Scene.checks(self, advised: Trial) -> List<Text> {
  if advised.rank == @grade_count { return [] }

  var after = @measures(@piles(advised.cleanings)[advised.cleanings])
  after[0] = Measure { ..after[0], part: advised.water }

  var lines = List<Text>()
  for at, before in @measures(@delivered()) {
    if not before.is_over(advised.rank) { continue }
    (found, limit) = (after[at].found(), before.limit(advised.rank))
    warning = if found == limit { " (no margin)" } else { "" }
    lines.push("{before.name}: expect {found}, where the limit is {limit}{warning}")
  }

  if not lines.is_empty() {
    lines.insert(0, "To get G{advised.rank}, check after treating:")
  }

  lines
}

fn Scene.what_pays(self, sheet: Sheet) -> List<Text> {
  trials = @trials(sheet)
  (untreated, fullest) = (trials[0], trials[trials.size - 1])

  var rows = List<Trial>()
  for grade in 0..untreated.rank {
    if first_best(trials.filter(trial => trial.rank == grade)) is some(trial) { rows.push(trial) }
  }

  rows.push(untreated)
  richest = first_best(trials) else panic("no treatment is a plan")
  if rows.all(row => row.net() < richest.net()) { rows.insert(rows.size - 1, richest) }

  sale = if sheet.screenings_steps is none { "" } else { " Screenings Sold for" }
  var lines: List<Text> = ["What pays, in rupees", "Grade After Weight Worth{sale} Charges Net"]
  for row in rows { lines.push(@plan_row(row, sheet)) }
  for grade in 0..untreated.rank {
    if trials.any(trial => trial.grades_met.has(grade)) { continue }
    faults = @faults(@dry(@piles(sheet.max_cleanings)[fullest.cleanings]), grade)
    listed = faults.map(fault => "{fault.name} {fault.found()}").join(", ")
    lines.push("G{grade} is out of reach. After {@plan_name(fullest)}: {listed}")
  }

  best = first_best(trials.filter(trial => rows.has(trial))) else panic("there's always a row")
  if sheet.screenings_steps is none { expect best == richest }
  lines + [@advice(best, untreated)] + @checks(best)
}

// Comparing it with the report

fn expect_same_advice(scene: Scene, sheet: Sheet) {
  (standard, lot, prices) = (scene.standard(), scene.lot(), sheet.prices(scene.grade_count))
  if scene.refusal() is some(expected) {
    expect report_with_advice(standard, lot, prices) fails Refusal(refusal) and refusal == expected
    return
  }

  var sections = sections_of(report_with_advice(standard, lot, prices))
  expect sections.remove(3) == scene.what_pays(sheet)
  expect sections == sections_of(report(standard, lot))
}

test "the advice agrees with a model that tries every plan" (drawn: Scene, sheet: Sheet) {
  scene = drawn.with_limits_in_order()
  expect_same_advice(scene, sheet)

  // Many scenes are refused for their samples or their readings, and have advice without those.
  if scene.refusal() is not none {
    expect_same_advice(
      Scene { ..scene, least_extra_mg: [none; 3], lost_mg: [0; 3], max_spread: none },
      sheet,
    )
  }
}

test "the advice agrees with the model when each grade takes more treatment than the next" {
  var scene = Scene {
    ..plain_scene(),
    picked_mg: [10, 2, 5, 1, 10],
    readings: [5, 5, 6],
    moisture_limits: each([3, 4, 5, 5], [3, 4, 5, none]),
    dry_to: each(3, 4),
    removed: [5, none, 0, 5, each(3, 5)],
    spilled: each(0, 16),
  }

  for edit rule in scene.rules { rule.limits = [1, 3, 5, 8] }
  sheet = Sheet {
    is_in_paise: each(false, true),
    price_steps: [1, 2, 4, 1, 10],
    cleaning_steps: each(0, 10),
    drying_steps: 5,
    max_cleanings: each(2, 5),
    screenings_steps: each(none, 5, 30),
  }

  expect scene.refusal() is none
  expect_same_advice(scene, sheet)
}

test "the advice agrees with the model when cleaning for screenings costs the lot its grade" {
  // The cleaner leaves the defect that's counted.
  var scene = Scene {
    ..plain_scene(),
    moisture_limits: [5, 5, 5, 5],
    removed: [none; 5],
    spilled: 16,
  }

  for edit rule in scene.rules { rule.limits = [3, 5, 7, 10] }
  sheet = Sheet {
    is_in_paise: each(false, true),
    price_steps: [1, 1, 1, 1, 10],
    cleaning_steps: each(0, 10),
    drying_steps: each(0, 5),
    max_cleanings: each(1..=3),
    screenings_steps: each(13, 14, 15, 20),
  }

  expect scene.judge(scene.delivered()).0 == "G0"
  expect_same_advice(scene, sheet)
}
