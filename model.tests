// Generates standards and lots, and grades them by a plain model that shares no arithmetic with the
// library. It takes the lot apart as a pile of tiny grains, so many that every division comes out
// even. report.tests and what_pays.tests compare the report's text with it.
import ./fraction { Percent }
import ./lot { Bags, Kilograms, Lot, Milligrams, Sample }
import ./sampling { Reason, Refusal }
import ./standard { Cleaning, Factor, Limits, Name, Stage, Standard, StandardError }

// The numbers are small and coarse, so that findings often land exactly on a limit.
pub type Step = Int where 0 <= it <= 10
type StageIndex = Int where 0 <= it <= 2
pub type GradeCount = Int where 1 <= it <= 4
type Few = Int where 0 <= it <= 3
type Spill = Int where 0 <= it <= 40  // These steps go all the way to 100%.

pub data Rule { counts: [Bool; 5], basis: StageIndex, limits: [Step?; 4] }

pub data Scene {
  grade_count: GradeCount,
  full_bags: Few,  // With none, there's only the part bag, and the first sample is about all of it.
  has_part_bag: Bool,
  extra_mg: [Step; 3],
  least_extra_mg: [Step?; 3],  // None is a stage that sets no least weight.
  picked_mg: [Step; 5],
  lost_mg: [StageIndex; 3],
  emptied: StageIndex?,  // This stage's last defect takes all that would have been its rest.
  lists_defects_backward: Bool,
  readings: [Step; 3],
  max_spread: Step?,
  moisture_limits: [Step?; 4],
  rules: [Rule; 3],
  dry_to: Step,
  removed: [Step?; 5],  // None is a defect that the cleaner doesn't list.
  spilled: Spill,
}

pub const stage_of = [0, 0, 1, 2, 2]

// Each stage may lose one milligram in this many.
pub const loss_one_in = [100, 50, 40]

// A full bag has an odd few grams, so that weights need rounding. The part bag is small enough for
// a sample to be all of it.
const full_bag_grams = 50_125
const part_bag_grams = 7

// Each stage's sample weighs its base and some steps more.
const base_mg = [200, 100, 40]
const step_mg = 5

pub fn Scene.part_bags(self) -> Int {
  if @has_part_bag or @full_bags == 0 { 1 } else { 0 }
}

pub fn Scene.grams(self) -> Int { full_bag_grams * @full_bags + part_bag_grams * @part_bags() }

fn Scene.reaches(self, stage: Int) -> Bool { stage <= (@emptied else 2) }

fn Scene.weight_at(self, stage: Int, extra: Step) -> Int {
  // A lone part bag's sample is all of it at the middle step, and less or more at the others.
  if stage == 0 and @full_bags == 0 { return 1000 * part_bag_grams + step_mg * (extra - 5) }
  base_mg[stage] + step_mg * extra
}

pub fn Scene.sample_mg(self, stage: Int) -> Int {
  if @reaches(stage) { @weight_at(stage, @extra_mg[stage]) } else { 0 }
}

fn Scene.least_mg(self, stage: Int) -> Milligrams? { @weight_at(stage, try @least_extra_mg[stage]) }

pub fn Scene.lost(self, stage: Int) -> Int {
  if @reaches(stage) { @lost_mg[stage] } else { 0 }
}

pub fn Scene.picked(self) -> List<Int> {
  var picked = List.filled_by(5, d => if @reaches(stage_of[d]) { Int(@picked_mg[d]) } else { 0 })
  if @emptied is some(stage) {
    defects = [0, 1, 2, 3, 4].filter(d => stage_of[d] == stage)
    rest = @sample_mg(stage) - @lost(stage) - defects.sum(d => picked[d])
    picked[defects[defects.size - 1]] += rest
  }

  picked
}

// A step is 2.5% of a limit or a reading, and 10% of what the cleaner removes.
pub fn step_percent(step: Spill) -> Percent { Percent.units(250 * step) }

fn Scene.limits_of(self, steps: [Step?]) -> Limits {
  steps[..@grade_count].map(step => step.map(n => step_percent(n)))
}

// The last defect is always counted, so that no factor is empty.
pub fn Rule.defects(self) -> List<Int> {
  [0, 1, 2, 3, 4].filter(d => d == 4 or (@counts[d] and stage_of[d] >= @basis))
}

pub fn Scene.standard(self) -> Standard {
  var removes_percent = Map<Text, Percent>()
  for d, removed in @removed {
    if removed is some(step) { removes_percent["d{d}"] = Percent.units(1000 * step) }
  }

  Standard {
    name: "the standard",
    grades: List.filled_by(@grade_count, grade => Name("G{grade}")),
    stages: List.filled_by(3, at => Stage {
      name: "s{at}",
      allowed_loss_percent: Percent.units(10_000 / loss_one_in[at]),
      min_sample_mg: @least_mg(at),
      defects: [0, 1, 2, 3, 4].filter(d => stage_of[d] == at).map(d => Name("d{d}")),
    }),
    max_moisture_percent: @limits_of(@moisture_limits),
    max_moisture_spread_percent: @max_spread.map(step => step_percent(step)),
    factors: List.filled_by(3, at => Factor {
      name: "f{at}",
      defects: @rules[at].defects().map(d => Name("d{d}")),
      basis: "s{@rules[at].basis}",
      max_percent: @limits_of(@rules[at].limits),
    }),
    dry_to_percent: step_percent(@dry_to),
    cleaning: Cleaning { removes_percent, sound_loss_percent: step_percent(@spilled) },
  }
}

pub fn Scene.sample(self, stage: Int) -> Sample {
  var picked_mg = Map<Text, Milligrams>(), rest_mg = @sample_mg(stage) - @lost(stage)
  for d in if @lists_defects_backward { [4, 3, 2, 1, 0] } else { [0, 1, 2, 3, 4] } {
    if stage_of[d] != stage { continue }
    picked_mg["d{d}"] = @picked()[d]
    rest_mg -= @picked()[d]
  }

  Sample { weight_mg: @sample_mg(stage), picked_mg, rest_mg }
}

pub fn Scene.lot(self) -> Lot {
  var bags = List<Bags>()
  if @full_bags > 0 {
    bags.push(Bags { count: @full_bags, net_kg: Kilograms.units(full_bag_grams) })
  }

  if @part_bags() > 0 {
    bags.push(Bags { count: 1, net_kg: Kilograms.units(part_bag_grams) })
  }

  Lot {
    name: "the lot",
    bags,
    moisture_percent: [
      step_percent(@readings[0]),
      step_percent(@readings[1]),
      step_percent(@readings[2]),
    ],
    samples: List.filled_by(3, stage => @sample(stage)),
  }
}

// Hand-made tests start from this, to reach every time what generated scenes reach only by luck.
// Its factors come to 7.325% of s0, 5% of s1 and 5% of s2.
pub fn plain_scene() -> Scene {
  factor = Rule { counts: [false; 5], basis: 0, limits: [1, 2, 3, 4] }
  Scene {
    grade_count: 4,
    full_bags: 1,
    has_part_bag: false,
    extra_mg: [0; 3],
    least_extra_mg: [0; 3],
    picked_mg: [5, 2, 0, 1, 2],
    lost_mg: [2, 1, 0],
    emptied: none,
    lists_defects_backward: false,
    readings: [4, 5, 6],
    max_spread: 2,
    moisture_limits: [none; 4],
    rules: [
      Rule { ..factor, counts: [true, false, false, false, false] },
      Rule { ..factor, basis: 1 },
      Rule { ..factor, basis: 2 },
    ],
    dry_to: 4,
    removed: [9, none, 0, 5, 5],
    spilled: 1,
  }
}

// No limit counts as a step that's above all the others.
fn looseness(limit: Step?) -> Int { limit else 11 }

// Returns the first limit that's stricter than the one above it.
pub fn Scene.mistake(self) -> StandardError? {
  for measure in @measures(@delivered()) {
    for grade in 1..@grade_count {
      (above, limit) = (measure.limits[grade - 1], measure.limits[grade])
      if limit is some(step) and step < looseness(above) {
        loose = above.map(n => step_percent(n))
        return :tightening_limit(
          measure.name,
          "G{grade - 1}",
          loose,
          "G{grade}",
          step_percent(step),
        )
      }
    }
  }

  none
}

pub fn Scene.with_limits_in_order(self) -> Scene {
  var scene = self
  scene.moisture_limits[..@grade_count].sort_by(limit => looseness(limit))
  for edit rule in scene.rules {
    rule.limits[..@grade_count].sort_by(limit => looseness(limit))
  }

  scene
}

// Returns what's wrong with the first sample that's at fault, or else with the readings.
pub fn Scene.refusal(self) -> Refusal? {
  for stage in 0..3 {
    sample_mg = @sample_mg(stage)
    source_mg = if stage == 0 { 1000 * @grams() } else { @sample(stage - 1).rest_mg }
    reason: Reason = if stage == 0 and sample_mg > source_mg {
      :larger_than_delivery(source_mg)
    } else if sample_mg > source_mg {
      :larger_than_source(source_mg)
    } else if @least_mg(stage) is some(least) and sample_mg < least and sample_mg != source_mg {
      :too_light(min(least, source_mg))
    } else if loss_one_in[stage] * @lost(stage) > sample_mg {
      :too_much_lost(@lost(stage), sample_mg / loss_one_in[stage])
    } else {
      continue
    }

    return :bad_sample("s{stage}", sample_mg, reason)
  }

  (sorted, spread) = (@readings.sorted(), try @max_spread)
  if sorted[2] <= sorted[0] + spread { return none }
  :scattered_readings(step_percent(sorted[0]), step_percent(sorted[2]), step_percent(spread))
}

// Moisture is always in parts of water to this many of the weight. A part is a third of 0.01%, so
// the mean of three readings is whole, and so is every stop of the dryer.
pub const all_parts = 30_000

pub fn water_at(percent: Percent) -> Int { 3 * percent.units }

pub fn Scene.water(self) -> Int { @readings.sum(step => water_at(step_percent(step))) / 3 }

pub fn Scene.target_water(self) -> Int { water_at(step_percent(@dry_to)) }

pub data Pile { defects: List<i128>, sound: i128, water: Int }

pub fn Pile.total(self, from_stage: Int) -> i128 {
  var total = @sound
  for d, grains in @defects {
    if stage_of[d] >= from_stage { total += grains }
  }

  total
}

// There are grains enough for each sample to divide them, and for a cleaning to spill a 40th.
pub fn Scene.delivered(self) -> Pile {
  var pile = Pile {
    defects: [],
    sound: i128(40 * @sample_mg(0) * max(@sample_mg(1), 1) * max(@sample_mg(2), 1)),
    water: @water(),
  }

  for stage in 0..3 {
    sampled = pile.sound
    for d, mg in @picked() {
      if stage_of[d] != stage { continue }
      pile.defects.push(if @reaches(stage) { sampled * mg / @sample_mg(stage) } else { 0 })
      pile.sound -= pile.defects[d]
    }
  }

  pile
}

pub fn Scene.clean(self, pile: Pile) -> Pile {
  Pile {
    defects: List.filled_by(5, d => pile.defects[d] * (10 - (@removed[d] else 0)) / 10),
    sound: pile.sound * (40 - @spilled) / 40,
    water: pile.water,
  }
}

pub fn Scene.dry(self, pile: Pile) -> Pile {
  Pile { ..pile, water: min(pile.water, @target_water()) }
}

// A factor of some pile: `part` in every `whole` of its basis.
pub data Measure { name: Text, basis: Text, part: i128, whole: i128, limits: [Step?; 4] }

pub fn Measure.found(self) -> Text { rounded_up(@part, @whole) }

pub fn Measure.is_over(self, grade: Int) -> Bool {
  @limits[grade] is some(limit) and 40 * @part > limit * @whole
}

pub fn Measure.limit(self, grade: Int) -> Text {
  if @limits[grade] is some(limit) { "{step_percent(limit)}%" } else { "no limit" }
}

pub fn Scene.measures(self, pile: Pile) -> List<Measure> {
  moisture = Measure {
    name: "moisture",
    basis: "wet weight",
    part: pile.water,
    whole: all_parts,
    limits: @moisture_limits,
  }

  [moisture] + List.filled_by(3, at => Measure {
    name: "f{at}",
    basis: "s{@rules[at].basis}",
    part: @rules[at].defects().sum(d => pile.defects[d]),
    whole: pile.total(@rules[at].basis),
    limits: @rules[at].limits,
  })
}

pub fn Scene.faults(self, pile: Pile, grade: Int) -> List<Measure> {
  @measures(pile).filter(measure => measure.is_over(grade))
}

// Returns the grade's name, and the grade above it if there is one.
pub fn Scene.judge(self, pile: Pile) -> (Text, Size?) {
  for grade in 0..@grade_count {
    if @faults(pile, grade).is_empty() { return ("G{grade}", Size.of(grade - 1)) }
  }

  ("below every grade", @grade_count - 1)
}

pub fn rounded_up(part: i128, whole: i128) -> Text {
  if whole == 0 { return "0.00%" }
  "{Percent.units(Int((part * 10_000 + whole - 1) / whole))}%"
}

pub fn kg(grams: Int) -> Text { "{grams / 1000}.{(grams % 1000).zero_pad(3)} kg" }
