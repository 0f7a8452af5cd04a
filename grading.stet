// Chooses a grade from findings that are already on their proper basis.
pub module

import ./fraction { Fraction, Percent, at_most }
import ./standard { Limits }

// How much of one factor a lot has, and how much each grade allows.
pub data Finding { name: Text, basis: Text, share: Fraction, max_percent: Limits }

pub spec fn meets(finding: Finding, grade: Int) -> Bool {
  0 <= grade < finding.max_percent.size and match finding.max_percent[grade] {
    some(limit) => at_most(finding.share, limit)
    none => true
  }
}

pub spec fn meets_in_full(findings: [Finding], grade: Int) -> Bool {
  every finding in findings { meets(finding, grade) }
}

// Returns the grade's limit if this finding is over it.
pub fn Finding.broken_limit(self, grade: Size) -> Percent? {
  require grade < @max_percent.size
  claim (result is none) == meets(self, grade)
  claim result is none or result == @max_percent[grade]

  limit = try @max_percent[grade]
  if @share.is_within(limit) { none } else { limit }
}

// Grades are counted from 0, which is the best. A rank is a grade, or one more than the worst for a
// lot that's below them all. So it's how many grades are better than the lot's.
pub type Rank = Size

pub type Verdict {
  pub readonly findings: List<Finding>,
  pub readonly grade_count: Size,
  pub readonly grade: Size?,  // This is none if the lot is below every grade.
}
  claim every finding in @findings { finding.max_percent.size == @grade_count }
  claim if @grade is some(grade) { grade < @grade_count and meets_in_full(@findings, grade) }
  claim every better in 0..rank_of(self) { not meets_in_full(@findings, better) }

pub spec fn rank_of(verdict: Verdict) -> Int {
  if verdict.grade is some(grade) { grade } else { verdict.grade_count }
}

// Each grade is tried by itself, so the findings needn't come from a standard that was validated.
pub fn Verdict.of(take findings: List<Finding>, grade_count: Size) -> Verdict {
  require findings.all(finding => finding.max_percent.size == grade_count)
  claim result.findings == old findings and result.grade_count == grade_count

  for grade in 0..grade_count {
    if findings.all(finding => finding.broken_limit(grade) is none) {
      return Verdict { findings, grade_count, grade }
    }
  }

  Verdict { findings, grade_count, grade: none }
}

pub fn Verdict.rank(self) -> Rank {
  claim result == rank_of(self)

  @grade else @grade_count
}

// Returns the grade just above the lot's, or none if it has the best.
pub fn Verdict.next_better(self) -> Size? {
  claim (result else -1) == rank_of(self) - 1

  Size.of(@rank() - 1)
}

// The lot meets the limits of its own grade, and those of every grade below it.
pub spec fn is_fit_for_worse_grades(verdict: Verdict) -> Bool {
  every worse in rank_of(verdict)..verdict.grade_count { meets_in_full(verdict.findings, worse) }
}

// Returns the findings that are over this grade's limits.
pub fn Verdict.faults(self, grade: Size) -> List<Finding> {
  require grade < @grade_count
  claim result == @findings.filter(finding => not meets(finding, grade))
  claim result.is_empty() == meets_in_full(@findings, grade)

  @findings.filter(finding => finding.broken_limit(grade) is not none)
}

// Returns the findings that keep the lot out of the next better grade.
pub fn Verdict.limiting(self) -> List<Finding> {
  claim if @next_better() is some(better) {
    result == @findings.filter(finding => not meets(finding, better))
  }

  // Nobody is downgraded without a reason, and a lot of the best grade is blamed for nothing.
  claim result.is_empty() == (rank_of(self) == 0)

  better = @next_better() else return []
  @faults(better)
}

spec fn is_no_worse(a: Finding, b: Finding) -> Bool {
  a.max_percent == b.max_percent
    and a.share.top.value() * b.share.bottom.value() <= b.share.top.value() * a.share.bottom.value()
}

// A farmer whose lot is no worse than a neighbor's in any factor never gets a lower grade.
pub proof fn better_grain_never_grades_lower(mine: Verdict, theirs: Verdict) {
  require mine.grade_count == theirs.grade_count and mine.findings.size == theirs.findings.size
  require every i in 0..mine.findings.size { is_no_worse(mine.findings[i], theirs.findings[i]) }
  claim if theirs.grade is some(other) { mine.grade is some(grade) and grade <= other }

  if theirs.grade is some(other) {
    prove every i in 0..mine.findings.size { meets(mine.findings[i], other) } by {
      less_meets_too(mine.findings[i], theirs.findings[i], other)
    }
  }
}

proof fn less_meets_too(less: Finding, more: Finding, grade: Int) {
  require is_no_worse(less, more) and meets(more, grade)
  claim meets(less, grade)
}
