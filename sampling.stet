// Decides whether a lot's record can be trusted: that each sample was sorted as the standard says,
// that its portions account for its weight, that it's heavy enough but no heavier than what it came
// from, and that the moisture readings agree.
pub module

import ./fraction { Moisture, Percent, nat, whole_percent }
import ./lot { Lot, Sample, delivered_mg }
import ./standard { Stage }

// The record doesn't follow the standard's stages.
pub type RecordError =
  | wrong_sample_count(samples: Int, stages: Int)
  | missing_defect(stage: Text, defect: Text)
  | unexpected_defect(stage: Text, defect: Text)
  | empty_sample(stage: Text)

pub RecordError is Shown {
  fn text(self) -> Text {
    match self {
      :wrong_sample_count(samples, stages) =>
        "there must be one sample for each stage, which is {stages}, but the lot has {samples}"
      :missing_defect(stage, defect) =>
        "the \"{stage}\" sample has no weight for \"{defect}\" (enter 0 if there was none)"
      :unexpected_defect(stage, defect) => "\"{defect}\" isn't picked from the \"{stage}\" sample"
      :empty_sample(stage) =>
        "the \"{stage}\" sample weighs 0 mg, though there was grain to take it from"
    }
  }
}

// The record can't be trusted, so no grade is issued.
pub type Refusal =
  | bad_sample(stage: Text, sample_mg: Int, reason: Reason)
  | scattered_readings(lowest: Moisture, highest: Moisture, max_spread: Percent)

pub Refusal is Shown {
  fn text(self) -> Text {
    match self {
      :bad_sample(stage, mg, reason) => "the \"{stage}\" sample weighed {mg} mg, but {reason}"
      :scattered_readings(lowest, highest, max_spread) =>
        "the moisture readings run from {lowest}% to {highest}%, "
          + "but may differ by only {max_spread} points"
    }
  }
}

// What's wrong with a sample's weight.
pub type Reason =
  | too_much_lost(lost_mg: Int, allowed_mg: Int)
  | weight_gained(portions_mg: i128)
  | larger_than_delivery(delivery_mg: Int)
  | larger_than_source(source_mg: Int)
  // That's the stage's least weight, or all that there was if it's less.
  | too_light(least_mg: Int)

pub Reason is Shown {
  fn text(self) -> Text {
    match self {
      :too_much_lost(lost, allowed) =>
        "its portions are {lost} mg short, and only {allowed} mg may be lost"
      :weight_gained(portions) => "its portions add up to {portions} mg"
      :larger_than_delivery(delivery) => "the whole delivery weighed only {delivery} mg"
      :larger_than_source(source) => "the sample before it left only {source} mg"
      :too_light(least) => "must weigh at least {least} mg"
    }
  }
}

// The sample has a weight for each defect of its stage, and for no other.
pub spec fn is_sorted_as(sample: Sample, stage: Stage) -> Bool {
  (every defect in stage.defects { sample.picked_mg.has(defect) })
    and every defect, _ in sample.picked_mg {
      any name in stage.defects { name == defect }
    }
}

// Each stage has its sample, which may be empty only if the one before it left nothing.
pub spec fn is_complete_record(stages: [Stage], samples: [Sample]) -> Bool {
  samples.size == stages.size and every at, stage in stages {
    is_sorted_as(samples[at], stage)
      and (samples[at].weight_mg > 0 or (at > 0 and samples[at - 1].rest_mg == 0))
  }
}

// A defect that's left out isn't taken as 0, since the inspector may have forgotten to look for it.
pub fn check_record(stages: [Stage], samples: [Sample]) fails RecordError {
  claim succeeds == is_complete_record(stages, samples)

  if samples.size != stages.size {
    fail RecordError.wrong_sample_count(samples.size, stages.size)
  }

  for at, stage in stages {
    has_source = at == 0 or samples[at - 1].rest_mg > 0
    if has_source and samples[at].weight_mg == 0 { fail RecordError.empty_sample(stage.name) }

    picked = samples[at].picked_mg
    for defect, _ in picked {
      if not stage.defects.any(name => name == defect) {
        fail RecordError.unexpected_defect(stage.name, defect)
      }
    }

    for defect in stage.defects {
      if not picked.has(defect) { fail RecordError.missing_defect(stage.name, defect) }
    }
  }
}

pub spec fn is_accounted_for(sample: Sample, allowed_loss: Percent) -> Bool {
  lost = sample.weight_mg - sample.picked_mg.values().sum() - sample.rest_mg
  0 <= lost and lost * 10_000 <= sample.weight_mg * allowed_loss.units
}

// The weight of what this sample was taken from.
spec fn source_mg(lot: Lot, at: Int) -> Int {
  require 0 <= at < lot.samples.size

  if at == 0 { delivered_mg(lot) } else { lot.samples[at - 1].rest_mg }
}

// Nothing is wrong with any sample's weight.
pub spec fn are_samples_in_order(stages: [Stage], lot: Lot) -> Bool {
  all_add_up(stages, lot) and none_outweighs_its_source(lot) and are_heavy_enough(stages, lot)
}

spec fn all_add_up(stages: [Stage], lot: Lot) -> Bool {
  lot.samples.size == stages.size and every at, sample in lot.samples {
    is_accounted_for(sample, stages[at].allowed_loss_percent)
  }
}

spec fn none_outweighs_its_source(lot: Lot) -> Bool {
  every at, sample in lot.samples { sample.weight_mg <= source_mg(lot, at) }
}

// No sample is below its stage's least weight while there was more to take.
pub spec fn are_heavy_enough(stages: [Stage], lot: Lot) -> Bool {
  lot.samples.size == stages.size and every at, stage in stages { is_heavy_enough(stage, lot, at) }
}

spec fn is_heavy_enough(stage: Stage, lot: Lot, at: Int) -> Bool {
  require 0 <= at < lot.samples.size

  mg = lot.samples[at].weight_mg
  if stage.min_sample_mg is some(least) { mg >= least or mg == source_mg(lot, at) }
}

// Where a sample's weight went, in milligrams.
pub data Balance { stage: Text, sample: Int, picked: Int, rest: Int, lost: Int, allowed_loss: Int }

// The figures are the record's own, every milligram is somewhere, and the allowed loss is the
// stage's share of this sample, rounded down.
spec fn is_balance_of(balance: Balance, stage: Stage, sample: Sample) -> Bool {
  balance.stage == stage.name
    and balance.sample == sample.weight_mg
    and balance.picked == sample.picked_mg.values().sum()
    and balance.rest == sample.rest_mg
    and balance.picked + balance.rest + balance.lost == sample.weight_mg
    and balance.allowed_loss == allowance(stage, sample)
    and 0 <= balance.lost <= balance.allowed_loss
}

spec fn allowance(stage: Stage, sample: Sample) -> Int {
  sample.weight_mg * stage.allowed_loss_percent.units / 10_000
}

pub spec fn are_balances_of(balances: [Balance], stages: [Stage], samples: [Sample]) -> Bool {
  balances.size == stages.size
    and balances.size == samples.size
    and every at, balance in balances { is_balance_of(balance, stages[at], samples[at]) }
}

// The refusal names this sample, and its reason and figures are true of it.
spec fn is_true_of(refusal: Refusal, stage: Stage, lot: Lot, at: Int) -> Bool {
  require 0 <= at < lot.samples.size

  sample = lot.samples[at]
  portions = sample.picked_mg.values().sum() + sample.rest_mg
  :bad_sample(name, mg, reason) = refusal else return false
  name == stage.name and mg == sample.weight_mg and match reason {
    :too_much_lost(lost, allowed) =>
      lost == sample.weight_mg - portions and allowed == allowance(stage, sample) and lost > allowed
    :weight_gained(total) => total == portions and total > sample.weight_mg
    :larger_than_delivery(whole) => at == 0 and whole == source_mg(lot, at) and whole < mg
    :larger_than_source(left) => at > 0 and left == source_mg(lot, at) and left < mg
    :too_light(needed) => stage.min_sample_mg is some(least)
      and needed == min(least, source_mg(lot, at))
      and mg < needed
  }
}

pub spec fn is_true_of_samples(refusal: Refusal, stages: [Stage], lot: Lot) -> Bool {
  lot.samples.size == stages.size
    and any at in 0..stages.size { is_true_of(refusal, stages[at], lot, at) }
}

// Returns each sample's balance, or fails with a Refusal for the first that's at fault.
pub fn balance_all(stages: [Stage], lot: Lot) -> List<Balance> fails Refusal {
  require lot.samples.size == stages.size
  claim succeeds == are_samples_in_order(stages, lot)
  claim if succeeds { are_balances_of(result, stages, lot.samples) }
  claim if succeeds {
    every sample in lot.samples { sample.weight_mg <= delivered_mg(lot) }
  }

  claim if fails Refusal(refusal) { is_true_of_samples(refusal, stages, lot) }

  var balances = List<Balance>()
  for at, stage in stages {
    check_weight(stage, lot, at)
    balances.push(balance(stage, lot, at))
  }

  balances
}

fn check_weight(stage: Stage, lot: Lot, at: Size) {
  require at < lot.samples.size
  claim succeeds
    == (lot.samples[at].weight_mg <= source_mg(lot, at) and is_heavy_enough(stage, lot, at))
  claim if fails Refusal(refusal) { is_true_of(refusal, stage, lot, at) }

  // This is none for a delivery that's too heavy for an Int, and so outweighs any sample.
  source: Int? = if at == 0 {
    lot.grams().mul(nat(1000)).to_integer().to_int()
  } else {
    lot.samples[at - 1].rest_mg
  }

  sample = lot.samples[at]
  if source is some(mg) and sample.weight_mg > mg {
    refuse(stage, sample, if at == 0 { :larger_than_delivery(mg) } else { :larger_than_source(mg) })
  }

  least = stage.min_sample_mg else return
  needed = if source is some(mg) { min(least, mg) } else { least }
  if sample.weight_mg < needed { refuse(stage, sample, :too_light(needed)) }
}

fn balance(stage: Stage, lot: Lot, at: Size) -> Balance {
  require at < lot.samples.size
  claim succeeds == is_accounted_for(lot.samples[at], stage.allowed_loss_percent)
  claim if succeeds { is_balance_of(result, stage, lot.samples[at]) }
  claim if fails Refusal(refusal) { is_true_of(refusal, stage, lot, at) }

  sample = lot.samples[at]
  picked = sample.picked_total()
  portions = picked + sample.rest_mg
  if portions > sample.weight_mg { refuse(stage, sample, :weight_gained(portions)) }

  lost = Int(sample.weight_mg - portions)
  allowed_loss =
    sample.weight_mg.mul_div(stage.allowed_loss_percent.units, whole_percent, :floor) else never
  if lost > allowed_loss { refuse(stage, sample, :too_much_lost(lost, allowed_loss)) }

  Balance {
    stage: stage.name,
    sample: sample.weight_mg,
    picked: Int(picked),
    rest: sample.rest_mg,
    lost,
    allowed_loss,
  }
}

fn refuse(stage: Stage, sample: Sample, reason: Reason) -> never {
  fail Refusal.bad_sample(stage.name, sample.weight_mg, reason)
}

// No reading is further from any other than the limit, if there is one.
pub spec fn readings_agree(readings: [Moisture], max_spread: Percent?) -> Bool {
  if max_spread is some(limit) {
    every a in readings {
      every b in readings { a.units - b.units <= limit.units }
    }
  }
}

// The refusal gives the lowest reading, the highest, and the limit that they break.
pub spec fn is_true_of_readings(
  refusal: Refusal,
  readings: [Moisture],
  max_spread: Percent?,
) -> Bool {
  refusal is :scattered_readings(lowest, highest, limit)
    and max_spread == limit
    and highest.units - lowest.units > limit.units
    and readings.has(lowest)
    and readings.has(highest)
    and every reading in readings { lowest <= reading <= highest }
}

pub fn check_readings(lot: Lot, max_spread: Percent?) fails Refusal {
  claim succeeds == readings_agree(lot.moisture_percent, max_spread)
  claim if fails Refusal(refusal) {
    is_true_of_readings(refusal, lot.moisture_percent, max_spread)
  }

  (lowest, highest) = lot.moisture_range()
  if max_spread is some(limit) and highest - lowest > limit {
    fail Refusal.scattered_readings(lowest, highest, limit)
  }
}
