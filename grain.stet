// A quantity of grain, and what treating it would leave.
pub module

import ./composition { Composition, is_left_by, leaves_nothing, material_at }
import ./fraction { Fraction, Moisture, at_most, nat, whole_percent }
import ./standard { Cleaning }

pub data Grain { grams: Fraction, moisture: Fraction, mix: Composition }
  where moisture.top.compare(moisture.bottom) < 0

// Dry matter is the weight times the share that isn't water. The two sides are cross-multiplied.
pub spec fn same_dry_matter(a: Grain, b: Grain) -> Bool {
  dry_top(a) * dry_bottom(b) == dry_top(b) * dry_bottom(a)
}

spec fn dry_top(grain: Grain) -> Int {
  grain.grams.top.value() * (grain.moisture.bottom.value() - grain.moisture.top.value())
}

spec fn dry_bottom(grain: Grain) -> Int {
  grain.grams.bottom.value() * grain.moisture.bottom.value()
}

pub spec fn is_no_heavier(a: Grain, b: Grain) -> Bool {
  a.grams.top.value() * b.grams.bottom.value() <= b.grams.top.value() * a.grams.bottom.value()
}

// Drying takes out water and nothing else. It stops at the target, and never adds water to reach
// it.
pub spec fn is_dried_from(after: Grain, before: Grain, target: Moisture) -> Bool {
  same_dry_matter(after, before)
    and after.mix == before.mix
    and if at_most(before.moisture, target) {
      after == before
    } else {
      after.moisture.top.value() == target.units and after.moisture.bottom.value() == 10_000
    }
}

pub fn Grain.dried(self, target: Moisture) -> Grain {
  claim is_dried_from(result, self, target)
  claim is_no_heavier(result, self)

  if @moisture.is_within(target) { return self }

  not_water = @moisture.bottom.checked_sub(@moisture.top) else never
  dry_matter = @grams.times(Fraction { top: not_water, bottom: @moisture.bottom })
  per_dry_gram = Fraction { top: nat(whole_percent), bottom: nat(whole_percent - target.units) }
  Grain { grams: dry_matter.times(per_dry_gram), moisture: Fraction.of_percent(target), mix: @mix }
}

// The weight falls by just the share of the material that the cleaner takes out.
pub spec fn is_cleaned_from(after: Grain, before: Grain, cleaning: Cleaning) -> Bool {
  is_left_by(after.mix, before.mix, cleaning)
    and after.moisture == before.moisture
    and after.grams.top.value() == before.grams.top.value() * material_at(after.mix, 0)
    and after.grams.bottom.value()
      == before.grams.bottom.value() * material_at(before.mix, 0) * 10_000
}

// Returns none if the cleaner would take everything, since an empty lot would meet every limit.
pub fn Grain.cleaned(self, cleaning: Cleaning) -> Grain? {
  claim if result is some(after) { is_cleaned_from(after, self, cleaning) }
  claim if result is some(after) { is_no_heavier(after, self) and material_at(after.mix, 0) > 0 }
  claim (result is none) == leaves_nothing(@mix, cleaning)

  mix = @mix.cleaned(cleaning)
  left = mix.material(0)
  if left.is_zero() { return none }

  kept = Fraction { top: left, bottom: @mix.material(0).mul(nat(whole_percent)) }
  Grain { grams: @grams.times(kept), moisture: @moisture, mix }
}
