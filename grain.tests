import ./composition { Part }
import ./fraction { Percent }

fn tonne(moisture: Percent) -> Grain {
  Grain {
    grams: Fraction { top: nat(1_000_000), bottom: nat(1) },
    moisture: Fraction.of_percent(moisture),
    mix: Composition { stages: [], sound: nat(1) },
  }
}

test "a tonne dried from 20% to 12% keeps its 800 kg of dry matter" {
  dried = tonne(20).dried(12)
  expect dried.grams.rounded() == nat(909_091)  // Taking off 8% would give 920 kg.
  expect dried.moisture.shown_percent() == nat(1200)
  expect dried.dried(0).grams.rounded() == nat(800_000)
}

test "grain that's dry enough is left as it is" {
  grain = tonne(each(0, 11.99, 12))
  expect grain.dried(12) == grain
}

test "drying in two steps leaves what one step does" (start: Moisture, a: Moisture, b: Moisture) {
  twice = tonne(start).dried(a).dried(b).grams
  once = tonne(start).dried(min(a, b)).grams
  expect twice.top.mul(once.bottom) == once.top.mul(twice.bottom)
}

// A dry tonne with these percentages of stones and damaged grain.
fn tonne_with(stones: Size, damaged: Size) -> Grain {
  stages: List<List<Part>> = [
    [Part { defect: "stones", amount: nat(stones) }],
    [Part { defect: "damaged", amount: nat(damaged) }],
  ]

  Grain { ..tonne(10), mix: Composition { stages, sound: nat(100 - stones - damaged) } }
}

fn destoner(removes: Percent, sound_loss_percent: Percent = 0) -> Cleaning {
  var removes_percent = Map<Text, Percent>()
  removes_percent["stones"] = removes
  Cleaning { removes_percent, sound_loss_percent }
}

test "cleaning takes out its share of a defect, which concentrates the others" {
  cleaned = tonne_with(25, 4).cleaned(destoner(80)) else panic("most of it is left")
  expect cleaned.grams.rounded() == nat(800_000)
  expect cleaned.mix.share(["stones"], 0).shown_percent() == nat(625)
  expect cleaned.mix.share(["damaged"], 0).shown_percent() == nat(500)
}

test "sound grain that the cleaner spills is lost too" {
  cleaned = tonne_with(10, 10).cleaned(destoner(100, 1)) else panic("most of it is left")
  expect cleaned.grams.rounded() == nat(892_000)
}

test "a lot of nothing but stones cleans to nothing" {
  expect tonne_with(100, 0).cleaned(destoner(100)) is none
  expect tonne_with(100, 0).cleaned(destoner(99.99)) is not none
}

test "defects that get through are left, even if no sound grain is" {
  all_spilled = tonne_with(10, 4).cleaned(destoner(100, 100)) else panic("the damaged is left")
  expect all_spilled.grams.rounded() == nat(40_000)

  none_sound = tonne_with(96, 4).cleaned(destoner(100, 1)) else panic("the damaged is left")
  expect none_sound.grams.rounded() == nat(40_000)
}

test "a factor counts as 0% once cleaning has emptied its basis" {
  cleaned = tonne_with(10, 0).cleaned(destoner(50, 100)) else panic("some stones are left")
  expect cleaned.mix.share(["stones"], 0).shown_percent() == nat(10_000)
  expect cleaned.mix.share(["damaged"], 1).shown_percent() == nat(0)
}
