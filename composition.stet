// What a lot is made of, with the findings from all of its samples on one scale.
//
// Each sample stands only for what the stages before it left. If stones were 2% of the first
// sample, then broken kernels that were 5% of the second are 5% of 98% of the lot.
pub module

import big { Nat }
import ./fraction { Fraction, Percent, nat, whole_percent }
import ./lot { Sample }
import ./standard { Cleaning, Name }

pub data Part { defect: Text, amount: Nat }

// The amounts have no unit, and only their ratios matter. `stages` has the defects that each stage
// picks out, and `sound` is the grain that passes them all.
pub data Composition { stages: List<List<Part>>, sound: Nat }

pub spec fn amount_of(parts: [Part]) -> Int { parts.sum(part => part.amount.value()) }

// All that's left once the defects of the stages before this one are out.
pub spec fn material_at(mix: Composition, stage: Int) -> Int {
  require 0 <= stage <= mix.stages.size

  mix.stages[stage..].sum(parts => amount_of(parts)) + mix.sound.value()
}

// The parts are the sample's defects, and each is the same share of `material` as of the sample.
// A sample of 0 mg stands for none of them.
pub spec fn stand_for(parts: [Part], material: Int, sample: Sample) -> Bool {
  picked = sample.picked_mg.entry_list()
  parts.size == picked.size and every i in 0..parts.size {
    parts[i].defect == picked[i].key
      and parts[i].amount.value() * sample.weight_mg == material * picked[i].value
      and if sample.weight_mg == 0 { parts[i].amount.value() == 0 }
  }
}

pub spec fn agrees_with(mix: Composition, samples: [Sample]) -> Bool {
  mix.stages.size == samples.size
    and material_at(mix, 0) > 0
    and every at in 0..samples.size { stand_for(mix.stages[at], material_at(mix, at), samples[at]) }
}

spec fn left_of(sample: Sample) -> Int { sample.divisor() - sample.picked_mg.values().sum() }

// A milligram of one sample is worth the product of what the earlier samples left and what the
// later ones weighed, which keeps every amount a whole number. What was lost counts as left.
pub fn Composition.of_samples(samples: [Sample]) -> Composition {
  require samples.all(sample => sample.picked_total() <= sample.weight_mg)
  claim agrees_with(result, samples)

  var left_before: List<Nat> = [nat(1)]
  for at, sample in samples {
    invariant left_before.size == at + 1 and left_before[0].value() == 1
    invariant every i in 0..at {
      left_before[i + 1].value() == left_before[i].value() * left_of(samples[i])
    }

    left = Int(sample.divisor() - sample.picked_total())
    left_before.push(left_before[at].mul(nat(left)))
  }

  var mix = Composition { stages: [], sound: left_before[samples.size] }, later_weights = nat(1)
  for at, sample in reverse samples {
    invariant mix.stages.size == samples.size - at and later_weights.value() > 0
    invariant material_at(mix, 0) == left_before[at].value() * later_weights.value()
    invariant every i in 0..mix.stages.size {
      stand_for(mix.stages[i], material_at(mix, i), samples[at + i])
    }

    milligram = left_before[at].mul(later_weights)
    spec later = mix
    prove material_at(later, 0) == milligram.value() * left_of(sample)
    mix.stages.insert(0, scaled_parts(sample, milligram))
    later_weights = later_weights.mul(nat(sample.divisor()))

    prove material_at(mix, 0) == amount_of(mix.stages[0]) + material_at(later, 0)
    prove material_at(mix, 0) == milligram.value() * sample.divisor()
  }

  mix
}

fn scaled_parts(sample: Sample, milligram: Nat) -> List<Part> {
  require sample.picked_total() <= sample.weight_mg
  claim amount_of(result) == milligram.value() * sample.picked_mg.values().sum()
  claim stand_for(result, milligram.value() * sample.divisor(), sample)

  sample.picked_mg.entry_list()
    .map(entry => Part { defect: entry.key, amount: milligram.mul(nat(entry.value)) })
}

pub fn Composition.material(self, stage: Size) -> Nat {
  require stage <= @stages.size
  claim result.value() == material_at(self, stage)

  var total = copy @sound
  for parts in @stages[stage..] {
    for part in parts { total = total.add(part.amount) }
  }

  total
}

pub spec fn counted_in(parts: [Part], defects: [Name]) -> Int {
  parts.sum(part => if defects.any(name => name == part.defect) { part.amount.value() } else { 0 })
}

pub spec fn is_share(share: Fraction, mix: Composition, defects: [Name], basis: Int) -> Bool {
  0 <= basis <= mix.stages.size
    and share.top.value() == mix.stages[basis..].sum(parts => counted_in(parts, defects))
    and share.bottom.value() == max(material_at(mix, basis), 1)
}

// Returns these defects together, as a share of the material that the stage `basis` starts with.
// If there's no such material, there's none of them either, and the share is 0.
pub fn Composition.share(self, defects: [Name], basis: Size) -> Fraction {
  require basis <= @stages.size
  claim is_share(result, self, defects, basis)

  var top = Nat.zero()
  for parts in @stages[basis..] {
    for part in parts {
      if defects.any(name => name == part.defect) { top = top.add(part.amount) }
    }
  }

  material = @material(basis)
  Fraction { top, bottom: if material.is_zero() { nat(1) } else { material } }
}

// What the cleaner lets through of this defect, in hundredths of a percent.
spec fn passes(cleaning: Cleaning, defect: Text) -> Int {
  if cleaning.removes_percent.get(defect) is some(removed) {
    10_000 - removed.units
  } else {
    10_000
  }
}

spec fn is_passed_from(after: [Part], before: [Part], cleaning: Cleaning) -> Bool {
  after.size == before.size and every i, part in before {
    after[i].defect == part.defect
      and after[i].amount.value() == part.amount.value() * passes(cleaning, part.defect)
  }
}

// `after` has just what the cleaner lets through, on a scale that's 10,000 times finer.
pub spec fn is_left_by(after: Composition, before: Composition, cleaning: Cleaning) -> Bool {
  after.sound.value() == before.sound.value() * (10_000 - cleaning.sound_loss_percent.units)
    and after.stages.size == before.stages.size
    and every at, parts in before.stages { is_passed_from(after.stages[at], parts, cleaning) }
}

spec fn are_all_removed(parts: [Part], cleaning: Cleaning) -> Bool {
  every part in parts {
    part.amount.value() == 0 or cleaning.removes_percent.get(part.defect) == 100
  }
}

// The cleaner takes all of the sound grain that there is, and all of each defect.
pub spec fn leaves_nothing(mix: Composition, cleaning: Cleaning) -> Bool {
  (mix.sound.value() == 0 or cleaning.sound_loss_percent == 100)
    and every parts in mix.stages { are_all_removed(parts, cleaning) }
}

// Whatever gets through the cleaner once can get through it again.
pub proof fn something_is_left_again(after: Composition, before: Composition, cleaning: Cleaning) {
  require is_left_by(after, before, cleaning) and not leaves_nothing(before, cleaning)
  claim not leaves_nothing(after, cleaning)
}

// To keep the amounts whole, the result's scale is `whole_percent` times finer than this one's.
pub fn Composition.cleaned(self, cleaning: Cleaning) -> Composition {
  claim is_left_by(result, self, cleaning)
  claim material_at(result, 0) <= 10_000 * material_at(self, 0)
  claim (material_at(result, 0) == 0) == leaves_nothing(self, cleaning)

  Composition {
    stages: @stages.map(parts => cleaned_parts(parts, cleaning)),
    sound: remainder(@sound, cleaning.sound_loss_percent),
  }
}

fn cleaned_parts(parts: [Part], cleaning: Cleaning) -> List<Part> {
  claim is_passed_from(result, parts, cleaning)
  claim amount_of(result) <= 10_000 * amount_of(parts)
  claim (amount_of(result) == 0) == are_all_removed(parts, cleaning)

  parts.map(part => Part {
    defect: part.defect,
    amount: remainder(part.amount, cleaning.removes_percent.get(part.defect) else 0),
  })
}

fn remainder(amount: Nat, removed: Percent) -> Nat {
  amount.mul(nat(whole_percent - removed.units))
}
