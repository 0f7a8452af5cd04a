// The treatments that a depot allows for one lot, and what each would leave, fetch and cost.
pub module

import big { Integer, Nat }
import ./fraction { Fraction, Moisture, nat, whole_percent }
import ./grain { Grain }
import ./grain_grade { Outcome, assess }
import ./lot { Lot }
import ./prices { Cleanings, Prices, PricesError, Rupees }
import ./sampling { RecordError, Refusal }
import ./standard { Cleaning, Standard, StandardError }

const grams_per_quintal = 100_000

// The lot is cleaned this many times, and then dried if there's a moisture to stop at.
pub data Treatment { cleanings: Cleanings, dry_to: Moisture? }

pub const no_treatment: Treatment = Treatment { cleanings: 0, dry_to: none }

// A treatment and what comes of it. Money is in paise.
pub data Plan { treatment: Treatment, outcome: Outcome, worth: Nat, charges: Nat, net: Integer }

pub fn Plan.rank(self) -> Size { @outcome.verdict.rank() }

// The lot after some cleanings. `fed_grams` adds up the weight that went into each of them.
pub data Batch { grain: Grain, fed_grams: Fraction }

pub type Planner {
  pub readonly standard: Standard,
  pub readonly prices: Prices,
  pub readonly batches: List<Batch>,  // The lot as delivered, and after each possible cleaning.
}

// Fails as `assess` does, or with a PricesError, which comes before any refusal.
pub fn Planner.new(standard: Standard, lot: Lot, prices: Prices) -> Planner
    fails StandardError | PricesError | RecordError | Refusal {
  // The sheet isn't blamed for the number of grades in a standard that's itself at fault.
  standard.validate()
  prices.validate(standard.grades.size)

  delivered = assess(standard, lot).delivered.undried.grain
  batches = clean_repeatedly(delivered, standard.cleaning, prices.max_cleanings)
  Planner { standard, prices, batches }
}

fn clean_repeatedly(delivered: Grain, cleaning: Cleaning, times: Cleanings) -> List<Batch> {
  var batches: List<Batch> = [Batch { grain: delivered, fed_grams: Fraction.of_whole(nat(0)) }]
  for done in 0..times {
    last = batches[done]
    grain = last.grain.cleaned(cleaning) else break
    batches.push(Batch { grain, fed_grams: last.fed_grams.plus(last.grain.grams) })
  }

  batches
}

// Drying may stop anywhere that's below the lot's moisture and not below the standard's target.
pub fn Planner.can_dry_to(self, stop: Moisture) -> Bool {
  stop >= @standard.dry_to_percent and not @batches[0].grain.moisture.is_within(stop)
}

pub fn Planner.allows(self, treatment: Treatment) -> Bool {
  if treatment.dry_to is some(stop) and not @can_dry_to(stop) { return false }
  treatment.cleanings < @batches.size
}

pub fn Planner.plan(self, treatment: Treatment) -> Plan {
  require @allows(treatment)

  batch = @batches[treatment.cleanings]
  grain = if treatment.dry_to is some(stop) { batch.grain.dried(stop) } else { batch.grain }
  outcome = grain_grade.grade(@standard, grain)

  worth = worth_of(outcome.grain.grams, @prices.at_rank(outcome.verdict.rank()))
  charges = charges_for(batch, treatment.dry_to, @prices)
  Plan { treatment, outcome, worth, charges, net: worth.to_integer().sub(charges.to_integer()) }
}

// Worth goes by the weight as it's printed, so that the farmer can check it.
fn worth_of(grams: Fraction, price: Rupees) -> Nat {
  paise_for(Fraction.of_whole(grams.rounded()), price).rounded()
}

fn charges_for(batch: Batch, dry_to: Moisture?, prices: Prices) -> Nat {
  cleaning = paise_for(batch.fed_grams, prices.cleaning_per_quintal)
  per_point = paise_for(batch.grain.grams, prices.drying_per_quintal_point)
  cleaning.plus(per_point.times(points_taken_out(batch.grain.moisture, dry_to))).rounded()
}

fn paise_for(grams: Fraction, per_quintal: Rupees) -> Fraction {
  grams.times(Fraction { top: nat(per_quintal.units), bottom: nat(grams_per_quintal) })
}

// Drying from 13.4% to 12% takes out 1.4 points.
fn points_taken_out(moisture: Fraction, dry_to: Moisture?) -> Fraction {
  bottom = moisture.bottom.mul(nat(100))
  stop = dry_to else return Fraction { top: nat(0), bottom }
  top = moisture.top.mul(nat(whole_percent)).checked_sub(moisture.bottom.mul(nat(stop.units)))
    else panic("drying stops below the lot's moisture")
  Fraction { top, bottom }
}
