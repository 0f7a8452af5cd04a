import ./fraction { Percent }

fn tonne(moisture: Percent) -> Grain {
  Grain {
    grams: Fraction { top: nat(1_000_000), bottom: nat(1) },
    moisture: Fraction.of_percent(moisture),
    mix: Composition { stages: [], sound: nat(1) },
  }
}

test "a tonne dried from 20% to 12% keeps its 800 kg of dry matter" {
  dried = tonne(20).dried(12)
  expect dried.grams.rounded() == nat(909_091)  // Taking off 8% would give 920 kg.
  expect dried.moisture.shown_percent() == nat(1200)
  expect dried.dried(0).grams.rounded() == nat(800_000)
}

test "grain that's dry enough is left as it is" {
  grain = tonne(each(0, 11.99, 12))
  expect grain.dried(12) == grain
}

test "drying in two steps leaves what one step does" (start: Moisture, a: Moisture, b: Moisture) {
  twice = tonne(start).dried(a).dried(b).grams
  once = tonne(start).dried(min(a, b)).grams
  expect twice.top.mul(once.bottom) == once.top.mul(twice.bottom)
}
