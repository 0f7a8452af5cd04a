// Words an assessment for the farmer.
pub module

part what_pays

import big { Nat }
import printf
import unicode
import ./advice { advise }
import ./composition { Composition }
import ./fraction { Fraction, nat, rounding_keeps_order }
import ./grading { Finding, Verdict }
import ./grain_grade { Assessment, Ungraded, assess, is_assessment_of, is_credible, is_good_input }
import ./lot { Lot }
import ./outcome { Outcome }
import ./planning { Planner }
import ./prices { Prices, PricesError, is_valid_sheet }
import ./sampling { Balance, RecordError, Refusal }
import ./standard { Standard, StandardError, without_marks }

// Assesses the lot and words the answer, or fails as `assess` does. It doesn't take an Assessment,
// since one that was made for another lot or standard would be printed under the wrong names.
pub fn report(standard: Standard, lot: Lot) -> Text fails StandardError | RecordError | Refusal {
  // Whoever calls this, no grade is printed for a lot that mustn't have one.
  claim succeeds == (is_good_input(standard, lot) and is_credible(standard, lot))
  claim never panics except ["deep recursion"]
  claim terminates

  assessment = assess(standard, lot)
  [results(standard, lot, assessment), evidence(standard, lot, assessment)].join("\n")
}

// The same report, with a section on which treatment pays. It fails as `Planner.new` does.
pub fn report_with_advice(standard: Standard, lot: Lot, prices: Prices) -> Text
    fails StandardError | PricesError | RecordError | Refusal {
  claim succeeds
    == (is_good_input(standard, lot)
      and is_valid_sheet(prices, standard.grades.size)
      and is_credible(standard, lot))
  claim never panics except ["deep recursion"]
  claim terminates

  planner = Planner(standard, lot, prices)
  [
    results(standard, lot, planner.assessment),
    what_pays(standard, prices, advise(planner)),
    evidence(standard, lot, planner.assessment),
  ].join("\n")
}

// The sections that give the grade and the forecasts. Neither they nor the evidence see a price.
fn results(standard: Standard, lot: Lot, assessment: Assessment) -> Text {
  proved require is_assessment_of(assessment, standard, lot)
  claim never panics except ["deep recursion"]

  delivered = assessment.delivered.undried
  [
    heading(standard, lot, delivered.grain.grams),
    decision(standard, delivered.verdict) + ungraded_remarks(assessment.ungraded),
    forecasts_table(standard, assessment),
  ].join("\n")
}

// The sections that show how the grade was worked out.
fn evidence(standard: Standard, lot: Lot, assessment: Assessment) -> Text {
  proved require is_assessment_of(assessment, standard, lot)
  claim never panics except ["deep recursion"]

  delivered = assessment.delivered.undried
  [
    limits_table(standard, delivered.verdict),
    defects_table(standard, lot, delivered.grain.mix),
    balances_table(assessment.balances),
  ].join("\n")
}

fn heading(standard: Standard, lot: Lot, grams: Fraction) -> Text {
  bags = lot.bags.sum(bags => i128(bags.count))
  noun = if bags == 1 { "bag" } else { "bags" }
  line("Lot:       {lot.name}")
    + line("Standard:  {standard.name}")
    + line("Delivered: {bags} {noun}, {kilograms(grams.rounded())}")
    + line("Moisture:  {readings_summary(lot)}")
}

// The grade goes by the mean alone, which would hide a reading that's far from the others.
fn readings_summary(lot: Lot) -> Text {
  (lowest, highest) = lot.moisture_range()
  count = lot.moisture_percent.size
  if count == 1 { "1 reading, {lowest}%" } else { "{count} readings, from {lowest}% to {highest}%" }
}

fn decision(standard: Standard, verdict: Verdict) -> Text {
  var text = line("Result: {grade_name(standard, verdict)}")
  better = verdict.next_better() else return text + line("It meets every limit of the best grade.")

  text.add(line("It missed {standard.grades[better]} because of:"))
  for finding in verdict.limiting() {
    limit = finding.broken_limit(better) else panic("a limiting finding breaks its limit")
    found = "{percent(finding.share)} of {finding.basis}"
    text.add(line("  {finding.name}: {found}, where the limit is {limit}%"))
  }

  text
}

fn ungraded_remarks(ungraded: [Ungraded]) -> Text {
  var text = ""
  for entry in ungraded {
    found = "{entry.defect}, {percent(entry.of_lot)} of the lot"
    text.add(line("Not graded, since no factor counts it: {found}"))
  }

  text
}

fn forecasts_table(standard: Standard, assessment: Assessment) -> Text {
  delivered = assessment.delivered.undried
  needs_drying = not delivered.grain.moisture.is_within(standard.dry_to_percent)
  target = "{standard.dry_to_percent}%"

  var rows: List<List<Text>> = [["After", "Grade", "Limited by", "Weight", "Loss"]]
  var remarks = ""
  if needs_drying {
    rows.push(forecast_row("drying to {target}", assessment.delivered.dried, delivered, standard))
  } else {
    moisture = percent(delivered.grain.moisture)
    remarks.add(line("  Drying to {target} would change nothing, since the lot is at {moisture}."))
  }

  if assessment.cleaned is some(cleaned) {
    rows.push(forecast_row("cleaning", cleaned.undried, delivered, standard))
    if needs_drying {
      rows.push(forecast_row("both", cleaned.dried, delivered, standard))
    }
  } else {
    remarks.add(line("  Cleaning would leave nothing."))
  }

  section("What to expect", rows, text_columns: 3) + remarks
}

// This and `defects_table` are inline so that their callers' proofs can rule out their panics from
// what's known of the assessment.
inline fn forecast_row(
  treatment: Str,
  after: Outcome,
  before: Outcome,
  standard: Standard,
) -> List<Text> {
  proof rounding_keeps_order(after.grain.grams, before.grain.grams)
  grams = after.grain.grams.rounded()
  loss = before.grain.grams.rounded().checked_sub(grams) else panic("no treatment adds weight")
  limiting = after.verdict.limiting()
  limited_by = if limiting.is_empty() { "nothing" } else { findings_list(limiting) }
  [treatment, grade_name(standard, after.verdict), limited_by, kilograms(grams), kilograms(loss)]
}

fn findings_list(findings: [Finding]) -> Text {
  findings.map(finding => "{finding.name} {percent(finding.share)}").join(", ")
}

fn limits_table(standard: Standard, verdict: Verdict) -> Text {
  var rows: List<List<Text>> = [["Factor", "Basis", "Found"]]
  for grade in standard.grades { rows[0].push(grade) }
  for finding in verdict.findings {
    var row: List<Text> = [finding.name, finding.basis, percent(finding.share)]
    for grade in 0..verdict.grade_count { row.push(limit_cell(finding, grade)) }
    rows.push(row)
  }

  section("Limits (* marks each one that the lot is over)", rows, text_columns: 2)
}

fn limit_cell(finding: Finding, grade: Size) -> Text {
  limit = finding.max_percent[grade] else return "no limit"
  if finding.broken_limit(grade) is none { "{limit}%" } else { "* {limit}%" }
}

// Shows each finding before and after its conversion, so that the farmer can follow the sums.
inline fn defects_table(standard: Standard, lot: Lot, mix: Composition) -> Text {
  var rows: List<List<Text>> = [["Defect", "Sample", "Picked mg", "Of sample", "Of lot"]]
  for at, stage in standard.stages {
    for defect in stage.defects {
      mg = lot.samples[at].picked_mg.get(defect) else panic("the record was checked")
      of_sample = Fraction { top: nat(mg), bottom: nat(lot.samples[at].divisor()) }
      rows.push([defect, stage.name, "{mg}", percent(of_sample), percent(mix.share([defect], 0))])
    }
  }

  section("Defects", rows, text_columns: 2)
}

fn balances_table(balances: [Balance]) -> Text {
  var rows: List<List<Text>> = [["Sample", "Weight", "Picked", "Rest", "Lost", "Allowed loss"]]
  for balance in balances {
    weights = [balance.sample, balance.picked, balance.rest, balance.lost, balance.allowed_loss]
    rows.push([balance.stage] + weights.map(mg => "{mg}"))
  }

  section("Samples, in mg", rows, text_columns: 1)
}

// A table under a title. Its first columns are text, and the others are numbers.
fn section(title: Str, rows: [List<Text>], text_columns: Size) -> Text {
  alignments = List.filled_by(rows[0].size, column => if column < text_columns {
    unicode.Align.left
  } else {
    unicode.Align.right
  })

  var text = line(title)
  for row in unicode.format_table(rows, alignments).lines() { text.add("  {row}\n") }
  text
}

fn grade_name(standard: Standard, verdict: Verdict) -> Text {
  if verdict.grade is some(grade) { standard.grades[grade] } else { "below every grade" }
}

// Names come from the input, so one with a line break could otherwise forge a line of the report.
// Direction marks are left out, as `format_table` does.
fn line(text: Str) -> Text { printf.replace_control_chars(without_marks(text)) + "\n" }

fn percent(share: Fraction) -> Text { "{with_point(share.shown_percent(), 2)}%" }

fn kilograms(grams: Nat) -> Text { "{with_point(grams, 3)} kg" }

fn with_point(units: Nat, places: Size) -> Text {
  digits = units.decimal().pad_start(places + 1, '0')
  point = digits.size - places
  "{digits[..point]}.{digits[point..]}"
}
