// Chooses among the plans for one lot: the best for each better grade, and the best of all.
//
// There may be 60,000 plans, but few need to be tried. No treatment adds weight, and no grade
// fetches more than a better one, so a plan can pay only by ending in a better grade. And drying
// past that grade's moisture limit only loses weight and adds charges.
pub module

import ./fraction { Moisture }
import ./planning { Plan, Planner, Treatment, no_treatment }

pub data Advice {
  upgrades: List<Plan>,  // The best plan for each better grade that some plan ends in, best first.
  untreated: Plan,
  out_of_reach: List<Size>,  // The better grades whose limits no plan meets, best first.
  fullest: Plan,             // This has all the cleanings and all the drying that are possible.
  best: Plan,
}

pub fn advise(planner: Planner) -> Advice {
  untreated = planner.plan(no_treatment)
  var upgrades = List<Plan>(), out_of_reach = List<Size>(), best = untreated
  for grade in 0..untreated.rank() {
    plans = plans_aimed_at(planner, grade)
    if plans.all(plan => not plan.outcome.verdict.faults(grade).is_empty()) {
      out_of_reach.push(grade)
    } else if best_ending_in(plans, grade) is some(plan) {
      if beats(plan, best) { best = plan }
      upgrades.push(plan)
    }
  }

  Advice { upgrades, untreated, out_of_reach, fullest: fullest_plan(planner), best }
}

// Every number of cleanings is tried, since cleaning can make a factor worse as well as better.
fn plans_aimed_at(planner: Planner, grade: Size) -> List<Plan> {
  dry_to = stop_for(planner, grade)
  List.filled_by(planner.batches.size, cleanings => planner.plan(Treatment { cleanings, dry_to }))
}

// Returns the grade's moisture limit, or none if drying to it isn't needed or isn't allowed.
fn stop_for(planner: Planner, grade: Size) -> Moisture? {
  limit = try planner.standard.max_moisture_percent[grade]
  stop = try Moisture.of(limit)  // Every lot is within a limit of 100%.
  if planner.can_dry_to(stop) { stop } else { none }
}

fn best_ending_in(plans: [Plan], grade: Size) -> Plan? {
  var best: Plan? = none
  for plan in plans {
    if plan.rank() != grade { continue }
    if best is some(leader) and not beats(plan, leader) { continue }
    best = plan
  }

  best
}

// The higher net wins. A tie goes to fewer cleanings, and then to less drying.
fn beats(plan: Plan, other: Plan) -> Bool {
  (mine, theirs) = (plan.treatment, other.treatment)
  order = plan.net.compare(other.net)
  if order != 0 { return order > 0 }
  if mine.cleanings != theirs.cleanings { return mine.cleanings < theirs.cleanings }

  their_stop = theirs.dry_to else return false
  my_stop = mine.dry_to else return true
  my_stop > their_stop
}

fn fullest_plan(planner: Planner) -> Plan {
  target = planner.standard.dry_to_percent
  planner.plan(Treatment {
    cleanings: planner.batches.size - 1,
    dry_to: if planner.can_dry_to(target) { target } else { none },
  })
}
