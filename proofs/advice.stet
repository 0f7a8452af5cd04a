// Why the few plans that `advise` tries are enough.
part of advice

import ../fraction { rounding_keeps_order }
import ../grain { Grain, is_no_heavier, same_dry_matter }
import ../outcome { graded_grain_fits_worse_grades }
import ../planning { Batch, exact_charges, exact_worth, is_treated_from, points_top }
import ../prices { Prices, is_valid_sheet, price_at }

// The drying stops at the rank's moisture limit if it can, and otherwise there's none.
spec fn is_aimed_at(dry_to: Moisture?, rank: Int, planner: Planner) -> Bool {
  require 0 <= rank <= planner.standard.max_moisture_percent.size

  if rank == planner.standard.max_moisture_percent.size { return dry_to is none }
  limit = planner.standard.max_moisture_percent[rank] else return dry_to is none
  if limit.units < planner.standard.dry_to_percent.units
      or at_most(planner.batches[0].grain.moisture, limit) {
    dry_to is none
  } else {
    wetness(dry_to) == limit.units and dry_to is not none
  }
}

// Whatever `other` achieves toward this rank, `tried` does too, and it pays no worse.
spec fn stands_in_for(tried: Plan, other: Plan, rank: Int) -> Bool {
  (if meets_limits(other, rank) { meets_limits(tried, rank) })
    and if rank_of(other) == rank { rank_of(tried) == rank and not is_better(other, tried) }
}

proof fn best_tried_is_best(planner: Planner, tried: [Plan], best: Plan) {
  require tried.size == planner.batches.size, is_plan_of(best, planner)
  require every other: Plan {
    if is_plan_of(other, planner) {
      stands_in_for(tried[other.treatment.cleanings], other, rank_of(best))
    }
  }

  require every plan in tried { rank_of(plan) != rank_of(best) or not is_better(plan, best) }
  claim is_best_of_its_rank(best, planner)
}

proof fn reached_from_first_upgrade(planner: Planner, upgrades: [Plan], end: Int, grade: Int) {
  require are_best_of_each_rank(upgrades, planner, 0, end)
  require 0 <= grade < end <= planner.standard.grades.size
  claim is_reached(grade, planner) == (upgrades.size > 0 and rank_of(upgrades[0]) <= grade)

  if upgrades.size > 0 and rank_of(upgrades[0]) <= grade {
    graded_grain_fits_worse_grades(upgrades[0].outcome, planner.standard)
  } else {
    prove every plan in upgrades { rank_of(plan) > grade }
  }
}

proof fn least_drying_is_enough(planner: Planner, tried: Plan, other: Plan, rank: Int) {
  require is_plan_of(tried, planner), is_plan_of(other, planner)
  require 0 <= rank <= planner.standard.grades.size
  require tried.treatment.cleanings == other.treatment.cleanings
  require is_aimed_at(tried.treatment.dry_to, rank, planner)
  claim stands_in_for(tried, other, rank)

  if rank == planner.standard.grades.size {
    prove not meets(other.outcome.verdict.findings[0], rank)
    if rank_of(other) == rank {
      // If the undried plan got any grade, so would the other.
      if rank_of(tried) < rank { drier_meets_too(planner, tried, other, rank_of(tried)) }
      less_drying_pays_more(planner, tried, other)
    }
  } else if meets_limits(other, rank) {
    // The tried plan is dry enough for the grade, and no drier than the other.
    aim_is_wettest(planner, tried, other, rank)
    only_moisture_differs(planner, tried, other, rank)

    if rank_of(other) == rank {
      // If the tried plan got a better grade, so would the other, which is at least as dry.
      drier_meets_too(planner, tried, other, rank_of(tried))

      // The two have the same screenings, so they differ only in worth and charges.
      less_drying_pays_more(planner, tried, other)
    }
  }
}

// The plan has the moisture that it stops at, or else the lot's own.
proof fn moisture_is_as_planned(planner: Planner, plan: Plan) {
  require is_plan_of(plan, planner)
  claim plan.outcome.verdict.findings.size > 0
  claim plan.outcome.verdict.findings[0].max_percent == planner.standard.max_moisture_percent
  claim match plan.treatment.dry_to {
    some(stop) => plan.outcome.verdict.findings[0].share.top.value() == stop.units
      and plan.outcome.verdict.findings[0].share.bottom.value() == 10_000
    none => plan.outcome.verdict.findings[0].share == planner.batches[0].grain.moisture
  }
}

proof fn aim_is_wettest(planner: Planner, tried: Plan, other: Plan, grade: Int) {
  require is_plan_of(tried, planner), is_plan_of(other, planner)
  require 0 <= grade < planner.standard.grades.size
  require is_aimed_at(tried.treatment.dry_to, grade, planner)
  require meets(other.outcome.verdict.findings[0], grade)
  claim meets(tried.outcome.verdict.findings[0], grade)
  claim wetness(tried.treatment.dry_to) >= wetness(other.treatment.dry_to)
}

proof fn only_moisture_differs(planner: Planner, a: Plan, b: Plan, grade: Int) {
  require is_plan_of(a, planner), is_plan_of(b, planner)
  require a.treatment.cleanings == b.treatment.cleanings
  require meets_limits(b, grade), meets(a.outcome.verdict.findings[0], grade)
  claim meets_limits(a, grade)

  (mine, theirs) = (a.outcome.verdict.findings, b.outcome.verdict.findings)
  prove a.outcome.grain.mix == b.outcome.grain.mix
  prove every at in 0..planner.standard.factors.size { meets(mine[at + 1], grade) } by {
    prove meets(theirs[at + 1], grade)
    prove mine[at + 1].share.top.value() == theirs[at + 1].share.top.value()
    prove mine[at + 1].share.bottom.value() == theirs[at + 1].share.bottom.value()
  }

  prove every at in 1..mine.size { meets(mine[at], grade) } by {
    prove meets(mine[(at - 1) + 1], grade)
  }
}

proof fn drier_meets_too(planner: Planner, wetter: Plan, drier: Plan, grade: Int) {
  require is_plan_of(wetter, planner), is_plan_of(drier, planner)
  require wetter.treatment.cleanings == drier.treatment.cleanings
  require wetness(wetter.treatment.dry_to) >= wetness(drier.treatment.dry_to)
  require meets_limits(wetter, grade)
  claim meets_limits(drier, grade)

  moisture_is_as_planned(planner, wetter)
  moisture_is_as_planned(planner, drier)
  prove meets(wetter.outcome.verdict.findings[0], grade)
  only_moisture_differs(planner, drier, wetter, grade)
}

proof fn less_drying_pays_more(planner: Planner, wetter: Plan, drier: Plan) {
  require is_plan_of(wetter, planner), is_plan_of(drier, planner)
  require wetter.treatment.cleanings == drier.treatment.cleanings
  require wetness(wetter.treatment.dry_to) >= wetness(drier.treatment.dry_to)
  require rank_of(wetter) == rank_of(drier)
  claim wetter.net.value() >= drier.net.value()

  batch = planner.batches[wetter.treatment.cleanings]
  (less, more) = (wetter.treatment.dry_to, drier.treatment.dry_to)
  price = price_at(planner.prices, rank_of(drier))
  drier_is_lighter(batch.grain, wetter.outcome.grain, less, drier.outcome.grain, more)
  lighter_is_worth_less(drier.outcome.grain, price, wetter.outcome.grain, price)
  drier_costs_more(batch, less, more, planner.prices)
}

proof fn only_a_better_grade_pays(planner: Planner, plan: Plan, untreated: Plan) {
  require is_plan_of(plan, planner), is_plan_of(untreated, planner)
  require untreated.treatment == no_treatment, rank_of(plan) >= rank_of(untreated)
  require screenings_price(planner.prices) == 0
  claim not is_better(plan, untreated)

  (prices, batch) = (planner.prices, planner.batches[plan.treatment.cleanings])
  drier_is_lighter(batch.grain, batch.grain, none, plan.outcome.grain, plan.treatment.dry_to)
  lighter_than_lighter(plan.outcome.grain, batch.grain, untreated.outcome.grain)
  worse_never_fetches_more(prices, rank_of(untreated), rank_of(plan))
  lighter_is_worth_less(
    plan.outcome.grain,
    price_at(prices, rank_of(plan)),
    untreated.outcome.grain,
    price_at(prices, rank_of(untreated)),
  )
  no_treatment_is_free(planner.batches[0], prices)
}

proof fn no_treatment_is_free(batch: Batch, prices: Prices) {
  require batch.fed_grams.top.value() == 0
  claim exact_charges(batch, none, prices) == 0
}

proof fn worse_never_fetches_more(prices: Prices, better: Int, worse: Int) {
  require is_valid_sheet(prices, prices.per_quintal.size)
  require 0 <= better <= worse <= prices.per_quintal.size
  decreases worse
  claim price_at(prices, worse) <= price_at(prices, better)

  if better < worse { worse_never_fetches_more(prices, better, worse - 1) }
}

spec fn is_needed(dry_to: Moisture?, moisture: Fraction) -> Bool {
  if dry_to is some(stop) { not at_most(moisture, stop) }
}

proof fn drier_is_lighter(
  before: Grain,
  wetter: Grain,
  less: Moisture?,
  drier: Grain,
  more: Moisture?,
) {
  require is_treated_from(wetter, before, less), is_treated_from(drier, before, more)
  require is_needed(less, before.moisture), is_needed(more, before.moisture)
  require wetness(less) >= wetness(more)
  claim is_no_heavier(drier, wetter)

  dry_matter_carries_over(drier, before, wetter)
  less_water_weighs_less(drier, wetter)
}

proof fn dry_matter_carries_over(a: Grain, b: Grain, c: Grain) {
  require same_dry_matter(a, b), same_dry_matter(c, b)
  claim same_dry_matter(a, c)
}

proof fn less_water_weighs_less(a: Grain, b: Grain) {
  require same_dry_matter(a, b)
  require a.moisture.top.value() * b.moisture.bottom.value()
    <= b.moisture.top.value() * a.moisture.bottom.value()
  claim is_no_heavier(a, b)

  a_dry = (a.moisture.bottom.value() - a.moisture.top.value()) * b.moisture.bottom.value()
  b_dry = (b.moisture.bottom.value() - b.moisture.top.value()) * a.moisture.bottom.value()
  a_weight = a.grams.top.value() * b.grams.bottom.value()
  b_weight = b.grams.top.value() * a.grams.bottom.value()
  prove a_dry >= b_dry > 0
  prove a_weight * a_dry == b_weight * b_dry
  mul_monotonic(b_dry, a_dry, a_weight)
}

proof fn lighter_than_lighter(a: Grain, b: Grain, c: Grain) {
  require is_no_heavier(a, b), is_no_heavier(b, c)
  claim is_no_heavier(a, c)
}

proof fn lighter_is_worth_less(light: Grain, low: Int, heavy: Grain, high: Int) {
  require is_no_heavier(light, heavy), 0 <= low <= high
  claim exact_worth(light.grams, low) <= exact_worth(heavy.grams, high)

  rounding_keeps_order(light.grams, heavy.grams)
}

proof fn drier_costs_more(batch: Batch, less: Moisture?, more: Moisture?, prices: Prices) {
  require is_needed(less, batch.grain.moisture), is_needed(more, batch.grain.moisture)
  require wetness(less) >= wetness(more)
  claim exact_charges(batch, less, prices) <= exact_charges(batch, more, prices)

  (fed, grams, moisture) = (batch.fed_grams, batch.grain.grams, batch.grain.moisture)
  prove 0 <= points_top(moisture, less) <= points_top(moisture, more)
  drying_bottom = grams.bottom.value() * (100 * moisture.bottom.value())
  cleaning = fed.top.value() * prices.cleaning_per_quintal.units * drying_bottom
  per_point = grams.top.value() * prices.drying_per_quintal_point.units
  low = cleaning + per_point * points_top(moisture, less) * fed.bottom.value()
  high = cleaning + per_point * points_top(moisture, more) * fed.bottom.value()
  prove 0 <= low <= high
}
