// The library's entry point: `assess` grades one lot against one standard.
pub module

part proofs/grain_grade

import ./composition { Composition, agrees_with, is_share, leaves_nothing }
import ./fraction { Fraction, nat }
import ./grain { Grain, is_cleaned_from, is_dried_from, is_no_heavier }
import ./lot { Lot, Sample, delivered_mg }
import ./outcome { grade, is_graded_by }
import ./sampling {
  Balance, are_balances_of, are_heavy_enough, are_samples_in_order, is_complete_record,
  is_true_of_readings, is_true_of_samples, readings_agree,
}
import ./standard {
  Factor, Name, Standard, StandardError, has_limits_in_order, is_in_a_factor, is_valid,
}

// Callers can import this from here, with the rest of an assessment's types.
pub type Outcome = outcome.Outcome

// Some grain as it is, and as it would be after drying.
pub data Prospect { undried: Outcome, dried: Outcome }

// A defect that was found but that no factor counts, and its share of the delivered lot.
pub data Ungraded { defect: Name, of_lot: Fraction }

pub data Assessment {
  balances: List<Balance>,
  delivered: Prospect,
  cleaned: Prospect?,        // This is none if cleaning would leave nothing.
  ungraded: List<Ungraded>,  // These are in the standard's order.
}

// Fails with a `standard.StandardError` or a `sampling.RecordError` if the input itself is at
// fault, and otherwise with a `sampling.Refusal` if a sample is too light or doesn't add up, or the
// readings don't agree.
pub fn assess(standard: Standard, lot: Lot) -> Assessment
    fails StandardError | sampling.RecordError | sampling.Refusal {
  claim succeeds == (is_good_input(standard, lot) and is_credible(standard, lot))

  // A failure blames what's really at fault.
  claim (fails StandardError(_)) == not is_valid(standard)
  claim if fails sampling.RecordError(_) { not is_complete_record(standard.stages, lot.samples) }
  claim if fails sampling.Refusal(refusal) {
    is_good_input(standard, lot)
      and not is_credible(standard, lot)
      and is_true_refusal(refusal, standard, lot)
  }

  claim if succeeds {
    are_balances_of(result.balances, standard.stages, lot.samples)
  }

  claim if succeeds { is_as_recorded(result.delivered.undried.grain, lot) }
  claim if succeeds { is_prospect_under(result.delivered, standard) }
  claim if succeeds {
    (result.cleaned is none)
      == leaves_nothing(result.delivered.undried.grain.mix, standard.cleaning)
  }

  claim if succeeds and result.cleaned is some(cleaned) {
    is_cleaned_from(cleaned.undried.grain, result.delivered.undried.grain, standard.cleaning)
      and is_prospect_under(cleaned, standard)
  }

  // No grade comes from a standard whose better grade allows more than a worse one.
  claim if succeeds { has_limits_in_order(standard) }

  // Nothing that a factor counts is left out of it, to pass as 0%.
  claim if succeeds {
    every factor in standard.factors {
      drops_no_defect(result.delivered.undried.grain.mix, factor, standard)
    }
  }

  // Whatever was found is either graded or named.
  claim if succeeds {
    (every sample in lot.samples { is_all_graded_or_named(sample, standard, result.ungraded) })
      and every entry in result.ungraded {
        is_ungraded(entry, standard, lot, result.delivered.undried.grain.mix)
      }
  }

  // No lot is graded from more grain than was delivered, at any stage.
  claim if succeeds {
    every sample in lot.samples { sample.weight_mg <= delivered_mg(lot) }
  }

  // Nor is one graded from too small a sample.
  claim if succeeds { are_heavy_enough(standard.stages, lot) }

  // No forecast promises more grain than was delivered.
  claim if succeeds { has_no_heavier_forecast(result) }

  // Big numbers are multiplied by halving them recursively, which a proof can't show has the stack.
  claim never panics except ["deep recursion"]
  claim terminates

  standard.validate()
  assess_under_valid(standard, lot)
}

// The rest of `assess`, for a caller that has already validated the standard.
internal fn assess_under_valid(standard: Standard, lot: Lot) -> Assessment {
  proved require is_valid(standard)
  claim if succeeds { is_assessment_of(result, standard, lot) }

  sampling.check_record(standard.stages, lot.samples)
  balances = sampling.balance_all(standard.stages, lot)
  sampling.check_readings(lot, standard.max_moisture_spread_percent)

  grain = as_recorded(lot)
  prove every factor in standard.factors { drops_no_defect(grain.mix, factor, standard) } by {
    no_defect_is_dropped(standard, lot, grain.mix, factor)
  }

  Assessment {
    balances,
    delivered: prospect(standard, grain),
    cleaned: grain.cleaned(standard.cleaning).map(cleaned => prospect(standard, cleaned)),
    ungraded: ungraded_defects(standard, lot, grain.mix),
  }
}

pub spec fn is_good_input(standard: Standard, lot: Lot) -> Bool {
  is_valid(standard) and is_complete_record(standard.stages, lot.samples)
}

// The record can be trusted: its samples are in order, and its readings agree.
pub spec fn is_credible(standard: Standard, lot: Lot) -> Bool {
  are_samples_in_order(standard.stages, lot)
    and readings_agree(lot.moisture_percent, standard.max_moisture_spread_percent)
}

// The assessment is of this lot under this standard, as far as a plan or a report relies on that.
internal spec fn is_assessment_of(assessment: Assessment, standard: Standard, lot: Lot) -> Bool {
  is_complete_record(standard.stages, lot.samples)
    and is_as_recorded(assessment.delivered.undried.grain, lot)
    and is_prospect_under(assessment.delivered, standard)
    and (if assessment.cleaned is some(cleaned) { is_prospect_under(cleaned, standard) })
    and has_no_heavier_forecast(assessment)
}

spec fn has_no_heavier_forecast(assessment: Assessment) -> Bool {
  delivered = assessment.delivered.undried.grain
  is_no_heavier(assessment.delivered.dried.grain, delivered)
    and if assessment.cleaned is some(cleaned) {
      is_no_heavier(cleaned.undried.grain, delivered)
        and is_no_heavier(cleaned.dried.grain, delivered)
    }
}

// The readings are blamed only if the samples are in order.
spec fn is_true_refusal(refusal: sampling.Refusal, standard: Standard, lot: Lot) -> Bool {
  if are_samples_in_order(standard.stages, lot) {
    is_true_of_readings(refusal, lot.moisture_percent, standard.max_moisture_spread_percent)
  } else {
    is_true_of_samples(refusal, standard.stages, lot)
  }
}

// The defect is among those that `is_share` adds up on this basis.
spec fn is_within_basis(defect: Name, mix: Composition, basis: Size) -> Bool {
  any at in basis..mix.stages.size {
    any part in mix.stages[at] { part.defect == defect }
  }
}

// Each of the factor's defects goes into its share, so that none passes as 0% by being left out.
spec fn drops_no_defect(mix: Composition, factor: Factor, standard: Standard) -> Bool {
  standard.stages.find_where(stage => stage.name == factor.basis) is some(basis)
    and every defect in factor.defects { is_within_basis(defect, mix, basis) }
}

// Each defect that had some weight picked from this sample is in a factor, or else is listed.
spec fn is_all_graded_or_named(sample: Sample, standard: Standard, listed: [Ungraded]) -> Bool {
  every defect, mg in sample.picked_mg {
    mg == 0 or is_in_a_factor(defect, standard) or any entry in listed { entry.defect == defect }
  }
}

spec fn is_ungraded(entry: Ungraded, standard: Standard, lot: Lot, mix: Composition) -> Bool {
  not is_in_a_factor(entry.defect, standard)
    and is_share(entry.of_lot, mix, [entry.defect], 0)
    and any sample in lot.samples { sample.picked_mg.get(entry.defect) is some(mg) and mg > 0 }
}

fn ungraded_defects(standard: Standard, lot: Lot, mix: Composition) -> List<Ungraded> {
  proved require is_complete_record(standard.stages, lot.samples)
  claim every sample in lot.samples { is_all_graded_or_named(sample, standard, result) }
  claim every entry in result { is_ungraded(entry, standard, lot, mix) }

  var ungraded = List<Ungraded>()
  for at, stage in standard.stages {
    invariant every done in 0..at {
      is_all_graded_or_named(lot.samples[done], standard, ungraded)
    }

    picked = lot.samples[at].picked_mg
    found = stage.defects.filter(defect => picked.get(defect) != 0 and not standard.counts(defect))
    ungraded.append(found.map(defect => Ungraded { defect, of_lot: mix.share([defect], 0) }))
  }

  ungraded
}

spec fn is_prospect_under(both: Prospect, standard: Standard) -> Bool {
  is_dried_from(both.dried.grain, both.undried.grain, standard.dry_to_percent)
    and is_graded_by(both.undried, standard)
    and is_graded_by(both.dried, standard)
}

fn prospect(standard: Standard, grain: Grain) -> Prospect {
  proved require is_valid(standard) and grain.mix.stages.size == standard.stages.size
  claim result.undried.grain == grain and is_prospect_under(result, standard)
  claim is_no_heavier(result.dried.grain, grain)

  Prospect {
    undried: grade(standard, grain),
    dried: grade(standard, grain.dried(standard.dry_to_percent)),
  }
}

pub spec fn is_as_recorded(grain: Grain, lot: Lot) -> Bool {
  grain.grams.top.value() == lot.bags.sum(bags => bags.count * bags.net_kg.units)
    and grain.grams.bottom.value() == 1
    and grain.moisture.top.value() == lot.moisture_percent.sum(reading => reading.units)
    and grain.moisture.bottom.value() == lot.moisture_percent.size * 10_000
    and agrees_with(grain.mix, lot.samples)
}

fn as_recorded(lot: Lot) -> Grain {
  claim is_as_recorded(result, lot)

  Grain {
    grams: Fraction { top: lot.grams(), bottom: nat(1) },
    moisture: lot.moisture(),
    mix: Composition.of_samples(lot.samples),
  }
}
