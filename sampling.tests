import ./examples { example_lot, wheat }

fn check_changed(change: fn(edit List<Sample>)) -> List<Balance> {
  var changed = example_lot()
  change(edit changed.samples)
  check_record(wheat().stages, changed.samples)
  balance_all(wheat().stages, changed)
}

test "a balance says where the weight went" {
  expect check_changed(_ => {})[0] == Balance {
    stage: "whole lot",
    sample: 500_000,
    picked: 7500,
    rest: 492_200,
    lost: 300,
    allowed_loss: 1000,
  }
}

test "the allowed loss is exact to the milligram" {
  expect check_changed(s => s[2].rest_mg = 19_550)[2].lost == 100
  expect check_changed(s => s[2].rest_mg = 19_549) fails :bad_sample(
    "whole kernels",
    20_000,
    :too_much_lost(101, 100),
  )
}

test "portions can't weigh more than their sample" {
  expect check_changed(s => s[0].rest_mg = 492_500)[0].lost == 0
  expect check_changed(s => s[0].rest_mg = 492_501) fails :bad_sample(_, _, :weight_gained(500_001))
}

test "huge portions are refused, and don't overflow" {
  expect check_changed(s => {
    s[0].picked_mg["stones"] = Int.max_value()
    s[0].picked_mg["chaff"] = Int.max_value()
  }) fails :bad_sample(_, _, :weight_gained(_))
}

test "a sample may be all of the rest before it, and no more" {
  sound: Map<Text, lot.Milligrams> = Map.of_pairs([("damaged", 0), ("weevilled", 0)])
  _ = check_changed(s => s[2] = Sample { weight_mg: 97_350, picked_mg: sound, rest_mg: 97_350 })
  expect check_changed(s => s[2] = Sample {
    weight_mg: 97_351,
    picked_mg: sound,
    rest_mg: 97_351,
  }) fails :bad_sample(_, _, :larger_than_source(97_350))
}

test "the first sample may be all that the bags hold together, and no more" {
  bags: List<lot.Bags> = [lot.Bags { count: 3, net_kg: 0.1 }, lot.Bags { count: 1, net_kg: 0.2 }]
  var small = Lot { ..example_lot(), bags }
  expect balance_all(wheat().stages, small) succeeds

  // At 600,000 mg its portions are short too, but its source is looked at first.
  small.samples[0].weight_mg = each(500_001, 600_000)
  expect balance_all(wheat().stages, small) fails :bad_sample(
    "whole lot",
    _,
    :larger_than_delivery(500_000),
  )
}

test "a huge delivery outweighs its sample, and doesn't overflow" {
  bags: List<lot.Bags> = [lot.Bags { count: each(10_000_000_000_000, Int.max_value()), net_kg: 1 }]
  expect balance_all(wheat().stages, Lot { ..example_lot(), bags }) succeeds
}

test "the first sample may be below its least weight only if it's all of the delivery" {
  var stages = wheat().stages
  stages[0].min_sample_mg = 600_000
  bags: List<lot.Bags> = [lot.Bags { count: 1, net_kg: 0.5 }]
  var small = Lot { ..example_lot(), bags }
  expect balance_all(stages, small) succeeds

  small.bags[0].net_kg = 0.501
  expect balance_all(stages, small) fails :bad_sample("whole lot", 500_000, :too_light(501_000))
}

test "a huge delivery still needs a sample of the least weight" {
  var stages = wheat().stages
  stages[0].min_sample_mg = Int.max_value()
  bags: List<lot.Bags> = [lot.Bags { count: each(10_000_000_000_000, Int.max_value()), net_kg: 1 }]
  expect balance_all(stages, Lot { ..example_lot(), bags }) fails :bad_sample(
    "whole lot",
    _,
    :too_light(least),
  ) and least == Int.max_value()
}

test "a sample's least weight is checked after its source, and before its portions" {
  expect check_changed(s => s[2].weight_mg = 9999) fails :bad_sample(_, 9999, :too_light(10_000))
  expect check_changed(s => {
    s[1].picked_mg["broken"] = 97_000
    s[1].rest_mg = 3000
    s[2].weight_mg = 3001
  }) fails :bad_sample(_, 3001, :larger_than_source(3000))
}

fn empty(sample: Sample) -> Sample {
  picked_mg: Map<Text, lot.Milligrams> = Map.of(sample.picked_mg.keys(), defect => (defect, 0))
  Sample { weight_mg: 0, picked_mg, rest_mg: 0 }
}

test "a sample of 0 mg is bad input if there was grain to take it from" {
  (at, stage) = each((0, "whole lot"), (1, "clean grain"), (2, "whole kernels"))
  expect check_changed(s => s[at] = empty(s[at])) fails RecordError(problem)
    and problem == :empty_sample(stage)
}

test "a sample of 0 mg needs the rest before it to be 0 mg, and not 1" {
  expect check_changed(s => {
    s[1].picked_mg["broken"] = 99_999
    s[1].rest_mg = 1
    s[2] = empty(s[2])
  }) fails :empty_sample("whole kernels")
}

test "a sample of 0 mg still lists its defects" {
  expect check_changed(s => {
    s[1].picked_mg["broken"] = 100_000
    s[1].rest_mg = 0
    s[2] = Sample { weight_mg: 0, picked_mg: Map(), rest_mg: 0 }
  }) fails :missing_defect("whole kernels", "damaged")
}

test "the record lists just the standard's stages and defects" {
  expect check_changed(s => s.truncate(2)) fails :wrong_sample_count(2, 3)
  expect check_changed(s => s[1].picked_mg.clear()) fails :missing_defect("clean grain", "broken")
  expect check_changed(s => s[1].picked_mg["stones"] = 0) fails :unexpected_defect(
    "clean grain",
    "stones",
  )
}
