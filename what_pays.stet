// Words the advice, as the report's section on what pays.
part of report

import big { Integer }
import ./advice { Advice }
import ./planning { Plan, Treatment, no_treatment }

// What the advised plan does to the lot's grade. One that gains none is advised for its screenings.
type GradeChange = untreated | rises | stays | falls

fn grade_change(advice: Advice) -> GradeChange {
  if advice.best.treatment == no_treatment { return :untreated }

  (before, after) = (advice.untreated.rank(), advice.best.rank())
  if after < before { :rises } else if after == before { :stays } else { :falls }
}

// Each grade that the advice speaks of is one of this standard's.
spec fn is_advice_under(advice: Advice, standard: Standard) -> Bool {
  count = standard.grades.size
  (every plan in advice.upgrades { plan.outcome.verdict.grade_count == count })
    and advice.untreated.outcome.verdict.grade_count == count
    and advice.fullest.outcome.verdict.grade_count == count
    and advice.best.outcome.verdict.grade_count == count
    and every grade in advice.out_of_reach { grade < count }
}

fn what_pays(standard: Standard, prices: Prices, advice: Advice) -> Text {
  proved require is_advice_under(advice, standard)
  claim never panics except ["deep recursion"]

  change = grade_change(advice)
  plans_table(standard, prices, advice, change)
    + out_of_reach_remarks(standard, advice)
    + line("  Advice: {recommendation(standard, advice, change)}.")
    + checklist(standard, advice)
}

table Column | title: Str   | is_for_screenings: Bool {
  grade      | "Grade"      | false
  treatment  | "After"      | false
  weight     | "Weight"     | false
  worth      | "Worth"      | false
  screenings | "Screenings" | true
  sold_for   | "Sold for"   | true
  charges    | "Charges"    | false
  net        | "Net"        | false
}

fn Column.is_shown(self, prices: Prices) -> Bool {
  not @is_for_screenings or prices.screenings_per_quintal is not none
}

fn Column.cell(self, standard: Standard, plan: Plan) -> Text {
  match self {
    :grade => grade_name(standard, plan.outcome.verdict)
    :treatment => treatment_name(plan.treatment)
    :weight => kilograms(plan.outcome.grain.grams.rounded())
    :worth => rupees(plan.worth.to_integer())
    :screenings => kilograms(plan.screenings_grams)
    :sold_for => rupees(plan.sold_for.to_integer())
    :charges => rupees(plan.charges.to_integer())
    :net => rupees(plan.net)
  }
}

fn plans_table(standard: Standard, prices: Prices, advice: Advice, change: GradeChange) -> Text {
  columns = Column.all.filter(column => column.is_shown(prices))
  var rows: List<List<Text>> = [columns.map(column => Text(column.title))]
  for plan in advice.upgrades { rows.push(plan_row(standard, plan, columns)) }

  // A treatment that's advised for its screenings alone isn't among the upgrades.
  if change is :stays | :falls { rows.push(plan_row(standard, advice.best, columns)) }
  rows.push(plan_row(standard, advice.untreated, columns))

  section("What pays, in rupees", rows, text_columns: 2)
}

fn plan_row(standard: Standard, plan: Plan, columns: [Column]) -> List<Text> {
  columns.map(column => column.cell(standard, plan))
}

fn out_of_reach_remarks(standard: Standard, advice: Advice) -> Text {
  fullest = treatment_name(advice.fullest.treatment)
  var text = ""
  for grade in advice.out_of_reach {
    faults = findings_list(advice.fullest.outcome.verdict.faults(grade))
    text.add(line("  {standard.grades[grade]} is out of reach. After {fullest}: {faults}"))
  }

  text
}

fn recommendation(standard: Standard, advice: Advice, change: GradeChange) -> Text {
  name = treatment_name(advice.best.treatment)
  gain = "Rs {rupees(advice.best.net.sub(advice.untreated.net))} more"
  before = grade_name(standard, advice.untreated.outcome.verdict)
  after = grade_name(standard, advice.best.outcome.verdict)
  match change {
    :untreated => name
    :rises => "{name}, for {after} and {gain}"
    :stays => "{name}, for {gain} from the screenings. The lot is still {before}"
    :falls => "{name}, for {gain} from the screenings. The lot falls from {before} to {after}"
  }
}

fn checklist(standard: Standard, advice: Advice) -> Text {
  if advice.checks.is_empty() { return "" }

  grade = grade_name(standard, advice.best.outcome.verdict)
  var text = line("  To get {grade}, check after treating:")
  for check in advice.checks {
    figures = "expect {percent(check.expected)}, where the limit is {check.limit}%"
    warning = if check.has_margin() { "" } else { " (no margin)" }
    text.add(line("    {check.name}: {figures}{warning}"))
  }

  text
}

fn treatment_name(treatment: Treatment) -> Text {
  var steps = List<Text>()
  if treatment.cleanings > 0 {
    steps.push(treatment.cleanings.with_noun("cleaning", "cleanings"))
  }

  if treatment.dry_to is some(stop) { steps.push("drying to {stop}%") }
  if steps.is_empty() { "no treatment" } else { steps.join(", ") }
}

fn rupees(paise: Integer) -> Text {
  sign = if paise.negative { "-" } else { "" }
  "{sign}{with_point(paise.magnitude, 2)}"
}
