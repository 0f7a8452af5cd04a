// Chooses among the plans for one lot: the best for each better grade, and the best of all.
//
// There may be 60,000 plans, but few need to be tried. No treatment adds weight, and no grade
// fetches more than a better one, so a plan can pay only by ending in a better grade or by selling
// its screenings. And drying past its grade's moisture limit only loses weight and adds charges.
pub module

part proofs/advice

import ./fraction { Fraction, Moisture, Percent, at_most, nat }
import ./grading { Finding, Rank, is_fit_for_worse_grades, meets, meets_in_full }
import ./planning { Plan, Planner, Treatment, is_allowed, is_plan_of, no_treatment, rank_of }
import ./prices { screenings_price }

pub data Advice {
  upgrades: List<Plan>,  // The best plan for each better grade that some plan ends in, best first.
  untreated: Plan,
  out_of_reach: List<Size>,  // The better grades whose limits no plan meets, best first.
  fullest: Plan,  // This has all the cleanings and all the drying that are possible.
  best: Plan,  // It's an upgrade or `untreated`, unless screenings make another plan net more.
  checks: List<Check>,  // The limits of `best`'s grade that the delivered lot is over, in order.
}

// A limit that the lot must newly meet, and the figure to expect once it's treated.
pub data Check { name: Text, expected: Fraction, limit: Percent }

// There's no margin if the figure is printed the same as its limit.
pub fn Check.has_margin(self) -> Bool { @expected.shown_percent().compare(nat(@limit.units)) < 0 }

spec fn meets_limits(plan: Plan, grade: Int) -> Bool {
  meets_in_full(plan.outcome.verdict.findings, grade)
}

// Where drying stops, in hundredths of a percent. No drying counts as higher than any stop.
spec fn wetness(dry_to: Moisture?) -> Int {
  if dry_to is some(stop) { stop.units } else { 10_000 }
}

spec fn is_better(a: Plan, b: Plan) -> Bool {
  if a.net.value() != b.net.value() { return a.net.value() > b.net.value() }
  if a.treatment.cleanings != b.treatment.cleanings {
    return a.treatment.cleanings < b.treatment.cleanings
  }

  wetness(a.treatment.dry_to) > wetness(b.treatment.dry_to)
}

// It's an allowed plan, and no other that ends at the same rank is better.
spec fn is_best_of_its_rank(plan: Plan, planner: Planner) -> Bool {
  is_plan_of(plan, planner) and every other: Plan {
    if is_plan_of(other, planner) and rank_of(other) == rank_of(plan) { not is_better(other, plan) }
  }
}

// Each rank in this range that some plan ends at has its best plan, once and in order.
spec fn are_best_of_each_rank(plans: [Plan], planner: Planner, from: Int, end: Int) -> Bool {
  (every plan in plans {
    from <= rank_of(plan) < end and is_best_of_its_rank(plan, planner)
  })
    and (every at in 1..plans.size { rank_of(plans[at - 1]) < rank_of(plans[at]) })
    and every other: Plan {
      if is_plan_of(other, planner) and from <= rank_of(other) < end {
        any plan in plans { rank_of(plan) == rank_of(other) }
      }
    }
}

spec fn is_reached(grade: Int, planner: Planner) -> Bool {
  any plan: Plan { is_plan_of(plan, planner) and meets_limits(plan, grade) }
}

spec fn is_fullest(treatment: Treatment, planner: Planner) -> Bool {
  every other: Treatment {
    if is_allowed(other, planner) {
      other.cleanings <= treatment.cleanings and wetness(other.dry_to) >= wetness(treatment.dry_to)
    }
  }
}

spec fn is_check_of(check: Check, before: Finding, after: Finding, grade: Int) -> Bool {
  not meets(before, grade)
    and check.name == before.name
    and before.max_percent.get(grade) is some(some(limit))
    and check.limit == limit
    and check.expected == after.share
}

// There's a check for each limit of the plan's grade that the untreated lot is over, and no other.
spec fn are_checks_for(checks: [Check], plan: Plan, untreated: Plan) -> Bool {
  (before, after) = (untreated.outcome.verdict.findings, plan.outcome.verdict.findings)
  grade = plan.outcome.verdict.grade else return checks.is_empty()
  before.size == after.size
    and (every at in 0..before.size {
      meets(before[at], grade)
        or any check in checks { is_check_of(check, before[at], after[at], grade) }
    })
    and every check in checks {
      any at in 0..before.size { is_check_of(check, before[at], after[at], grade) }
    }
}

pub fn advise(planner: Planner) -> Advice {
  claim is_plan_of(result.untreated, planner) and result.untreated.treatment == no_treatment
  claim is_plan_of(result.fullest, planner) and is_fullest(result.fullest.treatment, planner)

  // The advice nets the most of all the plans that are allowed, and not just of those that were
  // tried.
  claim is_plan_of(result.best, planner)
  claim every other: Plan {
    if is_plan_of(other, planner) { other.net.value() <= result.best.net.value() }
  }

  // It wins its ties too, except that an upgrade is preferred to a plan that gains no grade and
  // nets as much by its screenings.
  claim every other: Plan {
    if is_plan_of(other, planner) and is_better(other, result.best) {
      screenings_price(planner.prices) > 0
        and result.upgrades.has(result.best)
        and rank_of(other) >= rank_of(result.untreated)
    }
  }

  // A farmer is never told to pay for a treatment that doesn't gain money. It gains a grade too,
  // unless its screenings make it net more than any that does.
  claim result.best == result.untreated or result.best.net.value() > result.untreated.net.value()
  claim result.best == result.untreated
    or result.upgrades.has(result.best)
    or (screenings_price(planner.prices) > 0
      and rank_of(result.best) >= rank_of(result.untreated)
      and every plan in result.upgrades { plan.net.value() < result.best.net.value() })

  // Each better grade that some plan ends in has its best plan, once and in order.
  claim are_best_of_each_rank(result.upgrades, planner, 0, rank_of(result.untreated))

  // A better grade is called out of reach just when no allowed plan meets its limits.
  claim every grade in result.out_of_reach { grade < rank_of(result.untreated) }
  claim every grade in 0..rank_of(result.untreated) {
    result.out_of_reach.has(grade) == not is_reached(grade, planner)
  }

  // The farmer is told every limit that the lot must newly meet, and a plan that gains no grade
  // asks for none.
  claim are_checks_for(result.checks, result.best, result.untreated)
  claim result.checks.is_empty() == (rank_of(result.best) >= rank_of(result.untreated))

  claim never panics except ["deep recursion"]
  claim terminates

  untreated = planner.plan(no_treatment)
  upgrades = best_of_each_rank(planner, 0, untreated.rank())
  var best = best_of(untreated, upgrades)

  // A plan that gains no grade has to net more to be advised, and doesn't win a tie.
  rival = best_without_upgrade(planner, untreated)
  if rival.net.compare(best.net) > 0 { best = rival }

  // Whichever won is this lot's plan, so its findings pair up with the untreated lot's.
  prove is_plan_of(best, planner)

  out_of_reach = grades_out_of_reach(planner, upgrades, untreated)
  checks = checks_for(best, untreated)
  Advice { upgrades, untreated, out_of_reach, fullest: fullest_plan(planner), best, checks }
}

// Grain that gets a grade meets the limits of every worse one too. So the grades that no plan meets
// are those above the best that any ends in.
fn grades_out_of_reach(planner: Planner, upgrades: [Plan], untreated: Plan) -> List<Size> {
  proved require is_plan_of(untreated, planner)
  proved require are_best_of_each_rank(upgrades, planner, 0, rank_of(untreated))
  claim every grade in result { grade < rank_of(untreated) }
  claim every grade in 0..rank_of(untreated) { result.has(grade) == not is_reached(grade, planner) }

  best_rank = if upgrades.first() is some(plan) { plan.rank() } else { untreated.rank() }
  prove every grade in 0..rank_of(untreated) {
    is_reached(grade, planner) == (grade >= best_rank)
  } by {
    reached_from_first_upgrade(planner, upgrades, rank_of(untreated), grade)
  }

  List.filled_by(best_rank, grade => grade)
}

fn checks_for(plan: Plan, untreated: Plan) -> List<Check> {
  proved require plan.outcome.verdict.findings.size == untreated.outcome.verdict.findings.size
  proved require plan.outcome.verdict.grade_count == untreated.outcome.verdict.grade_count
  proved require is_fit_for_worse_grades(untreated.outcome.verdict)
  claim are_checks_for(result, plan, untreated)
  claim result.is_empty() == (rank_of(plan) >= rank_of(untreated))

  grade = plan.outcome.verdict.grade else return []
  var checks = List<Check>()
  for at, before in untreated.outcome.verdict.findings {
    limit = before.broken_limit(grade) else continue
    checks.push(Check {
      name: before.name,
      expected: plan.outcome.verdict.findings[at].share,
      limit,
    })
  }

  checks
}

// Returns the best plan that ends in the lot's own grade or a worse one, as cleaning may.
fn best_without_upgrade(planner: Planner, untreated: Plan) -> Plan {
  proved require is_plan_of(untreated, planner) and untreated.treatment == no_treatment
  claim is_plan_of(result, planner) and rank_of(result) >= rank_of(untreated)
  claim if screenings_price(planner.prices) == 0 { result == untreated }
  claim every other: Plan {
    if is_plan_of(other, planner) and rank_of(other) >= rank_of(untreated) {
      not is_better(other, result)
    }
  }

  if (planner.prices.screenings_per_quintal else 0) == 0 {
    prove every other: Plan {
      if is_plan_of(other, planner) and rank_of(other) >= rank_of(untreated) {
        not is_better(other, untreated)
      }
    } by {
      only_a_better_grade_pays(planner, other, untreated)
    }

    return untreated
  }

  best_of(untreated, best_of_each_rank(planner, untreated.rank(), planner.standard.grades.size + 1))
}

fn best_of_each_rank(planner: Planner, from: Rank, end: Int) -> List<Plan> {
  require end <= planner.standard.grades.size + 1
  claim are_best_of_each_rank(result, planner, from, end)

  var found = List<Plan>()
  for rank in from..end {
    invariant are_best_of_each_rank(found, planner, from, rank)

    plans = plans_aimed_at(planner, rank)
    plan = best_ending_at(plans, rank) else continue
    proof best_tried_is_best(planner, plans, plan)
    found.push(plan)
  }

  found
}

// Every number of cleanings is tried, since cleaning can make a factor worse as well as better.
fn plans_aimed_at(planner: Planner, rank: Rank) -> List<Plan> {
  require rank <= planner.standard.grades.size
  claim result.size == planner.batches.size and every plan in result { is_plan_of(plan, planner) }
  claim every other: Plan {
    if is_plan_of(other, planner) {
      stands_in_for(result[other.treatment.cleanings], other, rank)
    }
  }

  dry_to = stop_for(planner, rank)
  plans =
    List.filled_by(planner.batches.size, cleanings => planner.plan(Treatment { cleanings, dry_to }))
  prove every other: Plan {
    if is_plan_of(other, planner) { stands_in_for(plans[other.treatment.cleanings], other, rank) }
  } by {
    least_drying_is_enough(planner, plans[other.treatment.cleanings], other, rank)
  }

  plans
}

// Returns the rank's moisture limit, or none if drying to it isn't needed or isn't allowed.
fn stop_for(planner: Planner, rank: Rank) -> Moisture? {
  require rank <= planner.standard.grades.size
  claim is_aimed_at(result, rank, planner)

  if rank == planner.standard.grades.size { return none }  // Below every grade there's no limit.
  limit = try planner.standard.max_moisture_percent[rank]
  stop = try Moisture.of(limit)  // Every lot is within a limit of 100%.
  if planner.can_dry_to(stop) { stop } else { none }
}

fn best_ending_at(plans: [Plan], rank: Rank) -> Plan? {
  claim (result is none) == plans.all(plan => rank_of(plan) != rank)
  claim if result is some(found) {
    plans.has(found)
      and rank_of(found) == rank
      and every plan in plans { rank_of(plan) != rank or not is_better(plan, found) }
  }

  var best: Plan? = none
  for plan in plans {
    if plan.rank() != rank { continue }
    if best is some(leader) and not beats(plan, leader) { continue }
    best = plan
  }

  best
}

fn best_of(first: Plan, others: [Plan]) -> Plan {
  claim result == first or (others.has(result) and is_better(result, first))
  claim every plan in others { not is_better(plan, result) }

  var best = first
  for plan in others {
    if beats(plan, best) { best = plan }
  }

  best
}

// The higher net wins. A tie goes to fewer cleanings, and then to less drying.
fn beats(plan: Plan, other: Plan) -> Bool {
  claim result == is_better(plan, other)

  (mine, theirs) = (plan.treatment, other.treatment)
  order = plan.net.compare(other.net)
  if order != 0 { return order > 0 }
  if mine.cleanings != theirs.cleanings { return mine.cleanings < theirs.cleanings }

  their_stop = theirs.dry_to else return false
  my_stop = mine.dry_to else return true
  my_stop > their_stop
}

fn fullest_plan(planner: Planner) -> Plan {
  claim is_plan_of(result, planner) and is_fullest(result.treatment, planner)

  target = planner.standard.dry_to_percent
  planner.plan(Treatment {
    cleanings: planner.batches.size - 1,
    dry_to: if planner.can_dry_to(target) { target } else { none },
  })
}
