// The treatments that a depot allows for one lot, and what each would leave, fetch and cost.
pub module

import big { Integer, Nat }
import ./composition { leaves_nothing, something_is_left_again }
import ./fraction {
  Fraction, Moisture, at_most, is_sum, nat, nearest, rounding_keeps_order, whole_percent,
}
import ./grading { Rank, is_fit_for_worse_grades }
import ./grain { Grain, is_cleaned_from, is_dried_from, is_no_heavier }
import ./grain_grade {
  Assessment, assess_under_valid, is_as_recorded, is_assessment_of, is_credible, is_good_input,
}
import ./lot { Lot }
import ./outcome { Outcome, grade, is_graded_by }
import ./prices {
  Cleanings, Prices, PricesError, Rupees, is_valid_sheet, price_at, screenings_price,
}
import ./sampling { RecordError, Refusal }
import ./standard { Cleaning, Standard, StandardError, is_valid }

// The lot is cleaned this many times, and then dried if there's a moisture to stop at.
pub data Treatment { cleanings: Cleanings, dry_to: Moisture? }

pub const no_treatment: Treatment = Treatment { cleanings: 0, dry_to: none }

// A treatment and what comes of it. Money is in paise.
pub data Plan {
  treatment: Treatment,
  outcome: Outcome,
  worth: Nat,
  screenings_grams: Nat,  // All that the cleanings take out.
  sold_for: Nat,  // What the screenings fetch, which is 0 if the sheet has no price for them.
  charges: Nat,
  net: Integer,
}

pub spec fn rank_of(plan: Plan) -> Int { grading.rank_of(plan.outcome.verdict) }

pub fn Plan.rank(self) -> Rank { @outcome.verdict.rank() }

// The lot after some cleanings. `fed_grams` adds up the weight that went into each of them.
pub data Batch { grain: Grain, fed_grams: Fraction }

// Each batch is what one more cleaning leaves. They go as far as is allowed, unless the first
// cleaning would leave nothing.
spec fn are_all_batches(batches: [Batch], cleaning: Cleaning, max_cleanings: Int) -> Bool {
  batches.size > 0
    and batches.size - 1
      == (if leaves_nothing(batches[0].grain.mix, cleaning) { 0 } else { max_cleanings })
    and batches[0].fed_grams.top.value() == 0
    and every at in 1..batches.size { follows(batches[at], batches[at - 1], cleaning) }
}

spec fn follows(after: Batch, before: Batch, cleaning: Cleaning) -> Bool {
  is_cleaned_from(after.grain, before.grain, cleaning)
    and is_sum(after.fed_grams, before.fed_grams, before.grain.grams)
}

// What's still true of the grain after any number of cleanings.
spec fn is_part_of(grain: Grain, delivered: Grain) -> Bool {
  is_no_heavier(grain, delivered)
    and grain.moisture == delivered.moisture
    and grain.mix.stages.size == delivered.mix.stages.size
}

pub type Planner {
  pub readonly standard: Standard,
  pub readonly prices: Prices,
  pub readonly batches: List<Batch>,  // The lot as delivered, and after each possible cleaning.
  internal readonly assessment: Assessment,  // It's kept so that a report needn't assess again.
}
  claim is_valid(@standard) and is_valid_sheet(@prices, @standard.grades.size)
  claim are_all_batches(@batches, @standard.cleaning, @prices.max_cleanings)
  claim @batches.size > 0 and @batches[0].grain.mix.stages.size == @standard.stages.size
  claim every batch in @batches { is_part_of(batch.grain, @batches[0].grain) }

// Fails as `assess` does, or with a PricesError, which comes before any refusal.
pub fn Planner.new(standard: Standard, lot: Lot, prices: Prices) -> Planner
    fails StandardError | PricesError | RecordError | Refusal {
  claim succeeds
    == (is_good_input(standard, lot)
      and is_valid_sheet(prices, standard.grades.size)
      and is_credible(standard, lot))
  claim (fails PricesError(_))
    == (is_valid(standard) and not is_valid_sheet(prices, standard.grades.size))
  claim if fails Refusal(_) { is_valid_sheet(prices, standard.grades.size) }
  claim if succeeds {
    identical(result.standard, standard)
      and result.prices == prices
      and is_as_recorded(result.batches[0].grain, lot)
  }

  claim if succeeds { is_assessment_of(result.assessment, standard, lot) }

  // The sheet isn't blamed for the number of grades in a standard that's itself at fault.
  standard.validate()
  prices.validate(standard.grades.size)

  assessment = assess_under_valid(standard, lot)
  delivered = assessment.delivered.undried.grain
  batches = clean_repeatedly(delivered, standard.cleaning, prices.max_cleanings)
  Planner { standard, prices, batches, assessment }
}

fn clean_repeatedly(delivered: Grain, cleaning: Cleaning, times: Cleanings) -> List<Batch> {
  claim are_all_batches(result, cleaning, times) and result[0].grain == delivered
  claim every batch in result { is_part_of(batch.grain, delivered) }

  var batches: List<Batch> = [Batch { grain: delivered, fed_grams: Fraction.of_whole(nat(0)) }]
  for done in 0..times {
    invariant every at in 1..batches.size { follows(batches[at], batches[at - 1], cleaning) }
    invariant every batch in batches { is_part_of(batch.grain, delivered) }
    invariant done == 0 or not leaves_nothing(delivered.mix, cleaning)
    invariant done == 0 or not leaves_nothing(batches[done].grain.mix, cleaning)

    last = batches[done]
    grain = last.grain.cleaned(cleaning) else break
    proof something_is_left_again(grain.mix, last.grain.mix, cleaning)
    batches.push(Batch { grain, fed_grams: last.fed_grams.plus(last.grain.grams) })
  }

  batches
}

// Drying may stop anywhere that's below the lot's moisture and not below the standard's target.
pub fn Planner.can_dry_to(self, stop: Moisture) -> Bool {
  stop >= @standard.dry_to_percent and not @batches[0].grain.moisture.is_within(stop)
}

pub spec fn is_allowed(treatment: Treatment, planner: Planner) -> Bool {
  treatment.cleanings < planner.batches.size
    and if treatment.dry_to is some(stop) {
      planner.standard.dry_to_percent <= stop
        and not at_most(planner.batches[0].grain.moisture, stop)
    }
}

pub fn Planner.allows(self, treatment: Treatment) -> Bool {
  claim result == is_allowed(treatment, self)

  if treatment.dry_to is some(stop) and not @can_dry_to(stop) { return false }
  treatment.cleanings < @batches.size
}

// The plan is allowed, and its grain, grade and money are those of its treatment.
pub spec fn is_plan_of(plan: Plan, planner: Planner) -> Bool {
  if not is_allowed(plan.treatment, planner) { return false }

  batch = planner.batches[plan.treatment.cleanings]
  price = price_at(planner.prices, rank_of(plan))
  is_treated_from(plan.outcome.grain, batch.grain, plan.treatment.dry_to)
    and is_graded_by(plan.outcome, planner.standard)
    and plan.worth.value() == exact_worth(plan.outcome.grain.grams, price)
    and plan.screenings_grams.value()
      == whole_grams(planner.batches[0].grain) - whole_grams(batch.grain)
    and plan.sold_for.value()
      == nearest(plan.screenings_grams.value() * screenings_price(planner.prices), 100_000)
    and plan.charges.value() == exact_charges(batch, plan.treatment.dry_to, planner.prices)
    and plan.net.value() == plan.worth.value() + plan.sold_for.value() - plan.charges.value()
}

pub spec fn whole_grams(grain: Grain) -> Int {
  nearest(grain.grams.top.value(), grain.grams.bottom.value())
}

pub spec fn is_treated_from(after: Grain, before: Grain, dry_to: Moisture?) -> Bool {
  if dry_to is some(stop) { is_dried_from(after, before, stop) } else { after == before }
}

pub spec fn exact_worth(grams: Fraction, price: Int) -> Int {
  nearest(nearest(grams.top.value(), grams.bottom.value()) * price, 100_000)
}

// The weight that's fed to the cleaner times its rate, plus the weight that's fed to the dryer
// times its rate and the points taken out. They're added over one denominator, and then rounded.
pub spec fn exact_charges(batch: Batch, dry_to: Moisture?, prices: Prices) -> Int {
  (fed, grams, moisture) = (batch.fed_grams, batch.grain.grams, batch.grain.moisture)
  cleaning = fed.top.value() * prices.cleaning_per_quintal.units
  drying = grams.top.value() * prices.drying_per_quintal_point.units * points_top(moisture, dry_to)
  drying_bottom = grams.bottom.value() * (100 * moisture.bottom.value())
  nearest(
    cleaning * drying_bottom + drying * fed.bottom.value(),
    fed.bottom.value() * drying_bottom * 100_000,
  )
}

// The points taken out, times 100 and the moisture's denominator.
pub spec fn points_top(moisture: Fraction, dry_to: Moisture?) -> Int {
  stop = dry_to else return 0
  10_000 * moisture.top.value() - stop.units * moisture.bottom.value()
}

pub fn Planner.plan(self, treatment: Treatment) -> Plan {
  require @allows(treatment)
  claim result.treatment == treatment and is_plan_of(result, self)
  claim is_fit_for_worse_grades(result.outcome.verdict)

  // No gram is paid for twice, none goes missing before the dryer, and water is never sold as feed.
  spec delivered = @batches[0].grain.grams.rounded().value()
  spec paid_for = result.screenings_grams.value() + result.outcome.grain.grams.rounded().value()
  claim paid_for <= delivered
  claim if treatment.dry_to is none { paid_for == delivered }
  claim if treatment.cleanings == 0 {
    result.screenings_grams.is_zero() and result.sold_for.is_zero()
  }

  claim never panics except ["deep recursion"]
  claim terminates

  batch = @batches[treatment.cleanings]
  grain = if treatment.dry_to is some(stop) { batch.grain.dried(stop) } else { batch.grain }
  proof rounding_keeps_order(grain.grams, batch.grain.grams)
  outcome = grade(@standard, grain)

  worth = worth_of(outcome.grain.grams, @prices.at_rank(outcome.verdict.rank()))
  screenings_grams = screenings_of(@batches[0].grain, batch.grain)
  price = @prices.screenings_per_quintal else 0
  sold_for = worth_of(Fraction.of_whole(screenings_grams), price)
  charges = charges_for(batch, treatment.dry_to, @prices)
  net = worth.add(sold_for).to_integer().sub(charges.to_integer())
  Plan { treatment, outcome, worth, screenings_grams, sold_for, charges, net }
}

// Both weights are rounded first, so that the screenings and the grain add up as they're printed.
fn screenings_of(delivered: Grain, cleaned: Grain) -> Nat {
  proved require is_no_heavier(cleaned, delivered)
  claim result.value() == whole_grams(delivered) - whole_grams(cleaned)

  proof rounding_keeps_order(cleaned.grams, delivered.grams)
  delivered.grams.rounded().checked_sub(cleaned.grams.rounded())
    else panic("cleaning never adds weight")
}

// Worth goes by the weight as it's printed, so that the farmer can check it.
fn worth_of(grams: Fraction, price: Rupees) -> Nat {
  claim result.value() == exact_worth(grams, price.units)

  Fraction.of_whole(grams.rounded()).times(paise(price)).times(quintals_per_gram()).rounded()
}

fn charges_for(batch: Batch, dry_to: Moisture?, prices: Prices) -> Nat {
  proved require points_top(batch.grain.moisture, dry_to) >= 0
  claim result.value() == exact_charges(batch, dry_to, prices)

  points = points_taken_out(batch.grain.moisture, dry_to)
  cleaning = batch.fed_grams.times(paise(prices.cleaning_per_quintal))
  drying = batch.grain.grams.times(paise(prices.drying_per_quintal_point)).times(points)
  cleaning.plus(drying).times(quintals_per_gram()).rounded()
}

fn paise(money: Rupees) -> Fraction { Fraction.of_whole(nat(money.units)) }

fn quintals_per_gram() -> Fraction { Fraction { top: nat(1), bottom: nat(100_000) } }

// Drying from 13.4% to 12% takes out 1.4 points.
fn points_taken_out(moisture: Fraction, dry_to: Moisture?) -> Fraction {
  proved require points_top(moisture, dry_to) >= 0
  claim result.top.value() == points_top(moisture, dry_to)
  claim result.bottom.value() == 100 * moisture.bottom.value()

  bottom = moisture.bottom.mul(nat(100))
  stop = dry_to else return Fraction { top: nat(0), bottom }
  top = moisture.top.mul(nat(whole_percent)).checked_sub(moisture.bottom.mul(nat(stop.units)))
    else panic("drying stops below the lot's moisture")
  Fraction { top, bottom }
}
