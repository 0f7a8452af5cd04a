// A depot's grading standard: how its samples are divided, the limits of each grade, and what its
// treatments do.
pub module

import json { Json }
import ./fraction { Moisture, Percent }
import ./lot { Milligrams }

pub type Name = Text where not without_marks(it).is_blank(), "can't be blank"

// Leaves out the invisible direction marks that a pasted Urdu name may have. The report never
// prints them, so they can't be all there is to a name.
internal fn without_marks(text: Str) -> Text {
  text.replace("\u{200e}", "").replace("\u{200f}", "").replace("\u{61c}", "")
}

// The most that each grade allows, in the order of the grades. None means that it sets no limit.
pub type Limits = List<Percent?>

// One division of the sample. These defects are picked out, and the next stage's sample is taken
// from the rest.
pub data Stage {
  name: Name,
  allowed_loss_percent: Percent,
  min_sample_mg: Milligrams? = none,  // The least that the sample may weigh, if there's that much.
  defects: List<Name>,
}

// One defect, or several added together, as a share of the material that the stage named by
// `basis` starts with.
pub data Factor { name: Name, defects: List<Name>, basis: Name, max_percent: Limits }

// How much of each defect the depot's cleaner takes out, and how much sound grain goes with them.
// It leaves any defect that isn't listed.
pub data Cleaning { removes_percent: Map<Text, Percent>, sound_loss_percent: Percent }

pub data Standard {
  name: Name,
  grades: List<Name>,  // The best grade is first.
  stages: List<Stage>,
  max_moisture_percent: Limits,
  max_moisture_spread_percent: Percent? = none,  // How far a lot's readings may differ, if limited.
  factors: List<Factor>,
  dry_to_percent: Moisture,
  cleaning: Cleaning,
}

pub Standard is Json

// Moisture is graded beside the factors, under this name.
pub const moisture_name = "moisture"

pub type StandardError =
  | no_grades
  | no_stages
  | repeated_name(kind: Text, name: Text)
  | wrong_limit_count(factor: Text, limits: Int, grades: Int)
  | no_defects(factor: Text)
  | unknown_basis(factor: Text, basis: Text)
  | unknown_defect(user: Text, defect: Text)
  | outside_basis(factor: Text, defect: Text)
  | tightening_limit(factor: Text, better: Text, loose: Percent?, worse: Text, strict: Percent)

pub StandardError is Shown {
  fn text(self) -> Text {
    match self {
      :no_grades => "there are no grades"
      :no_stages => "there are no stages"
      :repeated_name(kind, name) => "the {kind} \"{name}\" is listed twice"
      :wrong_limit_count(factor, limits, grades) =>
        "\"{factor}\" needs one limit for each grade, which is {grades}, but has {limits}"
      :no_defects(factor) => "\"{factor}\" counts no defects"
      :unknown_basis(factor, basis) =>
        "the basis of \"{factor}\" is \"{basis}\", which isn't a stage"
      :unknown_defect(user, defect) => "\"{user}\" names \"{defect}\", which no stage picks out"
      :outside_basis(factor, defect) =>
        "\"{factor}\" counts \"{defect}\", which is picked out before its basis"
      :tightening_limit(factor, better, some(loose), worse, strict) =>
        "\"{factor}\" allows {loose}% for {better}, but only {strict}% for {worse}"
      :tightening_limit(factor, better, none, worse, strict) =>
        "\"{factor}\" has no limit for {better}, but allows only {strict}% for {worse}"
    }
  }
}

pub fn Standard.find_stage(self, name: Str) -> Size? {
  @stages.find_where(stage => stage.name == name)
}

pub spec fn is_in_a_factor(defect: Str, standard: Standard) -> Bool {
  any factor in standard.factors {
    any name in factor.defects { name == defect }
  }
}

pub fn Standard.counts(self, defect: Str) -> Bool {
  claim result == is_in_a_factor(defect, self)

  @factors.any(factor => factor.defects.any(name => name == defect))
}

spec fn are_distinct(names: [Name]) -> Bool {
  every later in 0..names.size {
    every earlier in 0..later { names[earlier] != names[later] }
  }
}

pub spec fn picks_out(stage: Stage, defect: Str) -> Bool {
  any name in stage.defects { name == defect }
}

// Some stage picks out this defect, and none before `first` does.
pub spec fn is_picked_from(stages: [Stage], first: Int, defect: Str) -> Bool {
  stages.find_where(stage => picks_out(stage, defect)) is some(at) and at >= first
}

spec fn is_valid_factor(factor: Factor, standard: Standard) -> Bool {
  factor.max_percent.size == standard.grades.size
    and factor.defects.size > 0
    and are_distinct(factor.defects)
    and standard.stages.find_where(stage => stage.name == factor.basis) is some(basis)
    and every defect in factor.defects { is_picked_from(standard.stages, basis, defect) }
}

// No grade allows more than any that's below it. A grade with no limit allows any amount.
pub spec fn never_tighten(limits: [Percent?]) -> Bool {
  every worse in 0..limits.size {
    every better in 0..worse {
      if limits[worse] is some(loose) { limits[better] is some(strict) and strict <= loose }
    }
  }
}

pub spec fn has_limits_in_order(standard: Standard) -> Bool {
  never_tighten(standard.max_moisture_percent)
    and every factor in standard.factors { never_tighten(factor.max_percent) }
}

pub spec fn is_valid(standard: Standard) -> Bool {
  standard.grades.size > 0
    and standard.stages.size > 0
    and are_distinct(standard.grades)
    and are_distinct(standard.stages.map(stage => stage.name))
    and are_distinct(standard.stages.flat_map(stage => stage.defects))
    and are_distinct(standard.factors.map(factor => factor.name) + ["moisture"])
    and standard.max_moisture_percent.size == standard.grades.size
    and (every factor in standard.factors { is_valid_factor(factor, standard) })
    and has_limits_in_order(standard)
    and every defect, _ in standard.cleaning.removes_percent {
      is_picked_from(standard.stages, 0, defect)
    }
}

// Fails if the standard contradicts itself. A misspelled defect, for one, would otherwise count as
// 0% and pass every lot.
pub fn Standard.validate(self) fails StandardError {
  claim succeeds == is_valid(self)

  if @grades.is_empty() { fail StandardError.no_grades }
  if @stages.is_empty() { fail StandardError.no_stages }

  check_distinct("grade", @grades)
  check_distinct("stage", @stages.map(stage => stage.name))
  check_distinct("defect", @stages.flat_map(stage => stage.defects))
  check_distinct("factor", @factors.map(factor => factor.name) + [moisture_name])

  @check_limits(moisture_name, @max_moisture_percent)
  for factor in @factors { @check_factor(factor) }
  for defect, _ in @cleaning.removes_percent {
    if @find_defect(defect) is none { fail StandardError.unknown_defect("cleaning", defect) }
  }

  // These come last, since the order of limits means little in a standard with any other mistake.
  @check_order(moisture_name, @max_moisture_percent)
  for factor in @factors { @check_order(factor.name, factor.max_percent) }
}

fn Standard.check_factor(self, factor: Factor) {
  claim succeeds == is_valid_factor(factor, self)

  @check_limits(factor.name, factor.max_percent)
  if factor.defects.is_empty() { fail StandardError.no_defects(factor.name) }
  check_distinct("defect", factor.defects)

  basis = @find_stage(factor.basis) else fail StandardError.unknown_basis(factor.name, factor.basis)
  for defect in factor.defects {
    stage = @find_defect(defect) else fail StandardError.unknown_defect(factor.name, defect)
    if stage < basis { fail StandardError.outside_basis(factor.name, defect) }
  }
}

// Returns the stage that picks out this defect.
fn Standard.find_defect(self, defect: Str) -> Size? {
  @stages.find_where(stage => stage.defects.any(name => name == defect))
}

fn Standard.check_limits(self, factor: Str, limits: Limits) {
  if limits.size != @grades.size {
    fail StandardError.wrong_limit_count(factor, limits.size, @grades.size)
  }
}

fn Standard.check_order(self, factor: Str, limits: Limits) {
  require limits.size == @grades.size
  claim succeeds == never_tighten(limits)

  for worse in 1..limits.size {
    strict = limits[worse] else continue
    above = limits[worse - 1]
    if above is some(limit) and limit <= strict { continue }
    fail StandardError.tightening_limit(factor, @grades[worse - 1], above, @grades[worse], strict)
  }
}

fn check_distinct(kind: Str, names: [Name]) {
  claim succeeds == are_distinct(names)

  var seen = Set<Text>()
  for name in names {
    if not seen.add(name) { fail StandardError.repeated_name(kind, name) }
  }
}
