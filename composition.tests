fn sample(weight_mg: Int, defect: Str, mg: Int) -> Sample {
  var picked_mg = Map<Text, lot.Milligrams>()
  picked_mg[defect] = mg
  Sample { weight_mg, picked_mg, rest_mg: weight_mg - mg }
}

fn is_exactly(share: Fraction, top: Int, bottom: Int) -> Bool {
  share.top.mul(nat(bottom)) == share.bottom.mul(nat(top))
}

// 2% stones, then 5% of the rest broken, and then 10% of what's left damaged.
fn three_samples() -> List<Sample> {
  [
    sample(500_000, "stones", 10_000),
    sample(100_000, "broken", 5000),
    sample(20_000, "damaged", 2000),
  ]
}

test "a finding is converted to each basis" {
  mix = Composition.of_samples(three_samples())
  expect is_exactly(mix.share(["stones"], 0), 2, 100)
  expect is_exactly(mix.share(["broken"], 0), 49, 1000)
  expect is_exactly(mix.share(["broken"], 1), 5, 100)
  expect is_exactly(mix.share(["damaged"], 0), 931, 10_000)
  expect is_exactly(mix.share(["damaged"], 1), 95, 1000)
  expect is_exactly(mix.share(["damaged"], 2), 10, 100)
}

test "combined defects are added on one basis, and not as each was measured" {
  mix = Composition.of_samples(three_samples())
  expect is_exactly(mix.share(["stones", "broken", "damaged"], 0), 1621, 10_000)
}

test "weight that was lost doesn't raise a defect's share" {
  var samples = three_samples()
  samples[0].rest_mg -= 900
  expect Composition.of_samples(samples) == Composition.of_samples(three_samples())
}

test "many divisions stay exact" {
  samples = List.filled_by(40, i => sample(1 << (50 - i), "defect {i}", 1 << (49 - i)))
  expect is_exactly(Composition.of_samples(samples).share(["defect 39"], 0), 1, 1 << 40)
}
