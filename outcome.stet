// Grades some grain under a standard, whether it's as delivered, in a forecast or after a plan.
pub module

import ./composition { Composition, is_share }
import ./grading { Finding, Verdict, is_fit_for_worse_grades }
import ./grain { Grain }
import ./standard { Factor, Standard, is_valid, moisture_name }

// Some grain, and its grade. The verdict's first finding is moisture, and the standard's factors
// follow in order.
pub data Outcome { grain: Grain, verdict: Verdict }

// The verdict weighs every limit of the standard, each against this grain's own figure.
pub spec fn is_graded_by(outcome: Outcome, standard: Standard) -> Bool {
  findings = outcome.verdict.findings
  outcome.verdict.grade_count == standard.grades.size
    and findings.size == standard.factors.size + 1
    and findings[0].name == "moisture"
    and findings[0].basis == "wet weight"
    and findings[0].share == outcome.grain.moisture
    and findings[0].max_percent == standard.max_moisture_percent
    and every i, factor in standard.factors {
      measures(findings[i + 1], factor, standard, outcome.grain.mix)
    }
}

spec fn measures(finding: Finding, factor: Factor, standard: Standard, mix: Composition) -> Bool {
  finding.name == factor.name
    and finding.basis == factor.basis
    and finding.max_percent == factor.max_percent
    and standard.stages.find_where(stage => stage.name == factor.basis) is some(basis)
    and is_share(finding.share, mix, factor.defects, basis)
}

// Grain meets the limits of every grade below its own, since a valid standard's never tighten.
internal proof fn graded_grain_fits_worse_grades(outcome: Outcome, standard: Standard) {
  require is_valid(standard) and is_graded_by(outcome, standard)
  claim is_fit_for_worse_grades(outcome.verdict)
}

internal fn grade(standard: Standard, take grain: Grain) -> Outcome {
  proved require is_valid(standard) and grain.mix.stages.size == standard.stages.size
  claim result.grain == old grain and is_graded_by(result, standard)

  // Every grade is given here, forecasts and plans included. None goes to grain that a worse grade
  // would turn away.
  claim is_fit_for_worse_grades(result.verdict)
  claim never panics except ["deep recursion"]

  moisture = Finding {
    name: moisture_name,
    basis: "wet weight",
    share: grain.moisture,
    max_percent: standard.max_moisture_percent,
  }

  findings = [moisture] + standard.factors.map(factor => measure(factor, standard, grain.mix))
  outcome = Outcome { grain, verdict: Verdict.of(findings, standard.grades.size) }
  proof graded_grain_fits_worse_grades(outcome, standard)
  outcome
}

fn measure(factor: Factor, standard: Standard, mix: Composition) -> Finding {
  claim measures(result, factor, standard, mix)

  basis = standard.find_stage(factor.basis) else panic("the standard was validated")
  Finding {
    name: factor.name,
    basis: factor.basis,
    share: mix.share(factor.defects, basis),
    max_percent: factor.max_percent,
  }
}
