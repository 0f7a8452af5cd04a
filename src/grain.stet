// A quantity of grain, and what treating it would leave.
import ./composition { Composition }
import ./fraction { Fraction, Moisture, at_most, nat, whole_percent }

pub data Grain { grams: Fraction, moisture: Fraction, mix: Composition }
  where moisture.top.compare(moisture.bottom) < 0

// Dry matter is the weight times the share that isn't water. The two sides are cross-multiplied.
pub spec fn same_dry_matter(a: Grain, b: Grain) -> Bool {
  dry_top(a) * dry_bottom(b) == dry_top(b) * dry_bottom(a)
}

spec fn dry_top(grain: Grain) -> Int {
  grain.grams.top.value() * (grain.moisture.bottom.value() - grain.moisture.top.value())
}

spec fn dry_bottom(grain: Grain) -> Int {
  grain.grams.bottom.value() * grain.moisture.bottom.value()
}

pub spec fn is_no_heavier(a: Grain, b: Grain) -> Bool {
  a.grams.top.value() * b.grams.bottom.value() <= b.grams.top.value() * a.grams.bottom.value()
}

// Drying takes out water and nothing else. It stops at the target, and never adds water to reach
// it.
pub spec fn is_dried_from(after: Grain, before: Grain, target: Moisture) -> Bool {
  same_dry_matter(after, before)
    and after.mix == before.mix
    and if at_most(before.moisture, target) {
      after == before
    } else {
      after.moisture.top.value() == target.units and after.moisture.bottom.value() == 10_000
    }
}

pub fn Grain.dried(self, target: Moisture) -> Grain {
  claim is_dried_from(result, self, target)
  claim is_no_heavier(result, self)

  if @moisture.is_within(target) { return self }

  not_water = @moisture.bottom.checked_sub(@moisture.top) else never
  dry_matter = @grams.times(Fraction { top: not_water, bottom: @moisture.bottom })
  per_dry_gram = Fraction { top: nat(whole_percent), bottom: nat(whole_percent - target.units) }
  Grain { grams: dry_matter.times(per_dry_gram), moisture: Fraction.of_percent(target), mix: @mix }
}
