// Words an assessment for the farmer.
import big { Nat }
import printf
import ./assessment { Assessment }
import ./fraction { Fraction }
import ./grading { Verdict }
import ./lot { Lot }
import ./standard { Standard }

// `assessment` has to be the one for this standard and lot.
pub fn report(standard: Standard, lot: Lot, assessment: Assessment) -> Text {
  delivered = assessment.delivered
  sections = [heading(standard, lot, delivered.grain.grams), decision(standard, delivered.verdict)]

  sections.join("\n")
}

fn heading(standard: Standard, lot: Lot, grams: Fraction) -> Text {
  bags = lot.bags.sum(bags => i128(bags.count))
  noun = if bags == 1 { "bag" } else { "bags" }
  line("Lot:       {lot.name}")
    + line("Standard:  {standard.name}")
    + line("Delivered: {bags} {noun}, {kilograms(grams.rounded())}")
}

fn decision(standard: Standard, verdict: Verdict) -> Text {
  var text = line("Result: {grade_name(standard, verdict)}")
  better = verdict.next_better() else return text + line("It meets every limit of the best grade.")

  text.add(line("It missed {standard.grades[better]} because of:"))
  for finding in verdict.limiting() {
    limit = finding.broken_limit(better) else panic("a limiting finding breaks its limit")
    found = "{percent(finding.share)} of {finding.basis}"
    text.add(line("  {finding.name}: {found}, where the limit is {limit}%"))
  }

  text
}

fn grade_name(standard: Standard, verdict: Verdict) -> Text {
  if verdict.grade is some(grade) { standard.grades[grade] } else { "below every grade" }
}

// Names come from the input, so one with a line break could otherwise forge a line of the report.
fn line(text: Str) -> Text { printf.replace_control_chars(text) + "\n" }

fn percent(share: Fraction) -> Text { "{with_point(share.shown_percent(), 2)}%" }

fn kilograms(grams: Nat) -> Text { "{with_point(grams, 3)} kg" }

fn with_point(units: Nat, places: Size) -> Text {
  digits = units.decimal().pad_start(places + 1, '0')
  point = digits.size - places
  "{digits[..point]}.{digits[point..]}"
}
