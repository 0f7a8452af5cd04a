import ./examples { example_lot, example_prices, selling_at, wheat, with_cleaner_taking }
import ./lot { Bags }

fn planner_for(lot: Lot, prices: Prices = example_prices()) -> Planner {
  Planner(wheat(), lot, prices)
}

// The grams, and then the worth, the charges and the net in paise.
fn Plan.figures(self) -> Text {
  "{@outcome.grain.grams.rounded()} {@worth} {@charges} {@net}"
}

fn one_quintal(readings: [Moisture]) -> Lot {
  Lot { ..example_lot(), bags: [Bags { count: 1, net_kg: 100 }], moisture_percent: readings }
}

test "a plan has its grade, its weight and its money" {
  planner = planner_for(example_lot())
  treated = planner.plan(Treatment { cleanings: 1, dry_to: 13 })
  expect treated.outcome.verdict.grade == 1
  expect treated.figures() == "5736924 13768618 107430 13661188"

  // 59.325 quintals at Rs 2275 is Rs 134964.375, and the half goes up.
  expect planner.plan(no_treatment).figures() == "5932500 13496438 0 13496438"
}

test "each cleaning works on, and is charged on, what the last one left" {
  var lot = example_lot()
  lot.samples[1].picked_mg["broken"] = 9000
  lot.samples[1].rest_mg = 91_000

  planner = planner_for(lot)
  expect planner.plan(no_treatment).figures() == "5932500 11271750 0 11271750"
  expect planner.plan(Treatment { cleanings: 3, dry_to: 12 }).figures()
    == "5266961 12772380 314021 12458359"
}

test "drying is charged from the exact mean of the readings" {
  // The mean is 13.00333…%, so a third of a hundredth of a point is taken out.
  prices = Prices { ..example_prices(), drying_per_quintal_point: 1_000_000 }
  plan =
    planner_for(one_quintal([13, 13, 13.01]), prices).plan(Treatment { cleanings: 0, dry_to: 13 })
  expect plan.figures() == "99996 227491 333333 -105842"
}

test "charges are added before they're rounded" {
  // The cleaning costs 0.4 paisa, and the drying 0.39.
  lot = Lot { ..one_quintal([13]), bags: [Bags { count: 1, net_kg: 40 }] }
  prices = Prices { ..example_prices(), cleaning_per_quintal: 0.01, drying_per_quintal_point: 0.01 }
  planner = planner_for(lot, prices)
  expect planner.plan(Treatment { cleanings: 1, dry_to: none }).charges == nat(0)
  expect planner.plan(Treatment { cleanings: 0, dry_to: 12 }).charges == nat(0)
  expect planner.plan(Treatment { cleanings: 1, dry_to: 12 }).charges == nat(1)
}

test "drying stops below the lot's moisture, and not below the target" {
  planner = planner_for(example_lot())
  expect planner.allows(Treatment { cleanings: 0, dry_to: each(12, 12.01, 13.39) })
  expect not planner.allows(Treatment { cleanings: 0, dry_to: each(11.99, 13.4, 14) })
  expect planner_for(one_quintal([13.4, 13.41])).allows(Treatment { cleanings: 0, dry_to: 13.4 })
}

test "a plan cleans no more often than the sheet allows" {
  (max_cleanings, cleanings) = (each(0..=5), each(0..=5))
  planner = planner_for(example_lot(), Prices { ..example_prices(), max_cleanings })
  expect planner.allows(Treatment { cleanings, dry_to: none }) == (cleanings <= max_cleanings)
}

test "no plan cleans if cleaning would leave nothing" {
  planner = Planner(with_cleaner_taking(100), example_lot(), example_prices())
  expect planner.allows(no_treatment)
  expect not planner.allows(Treatment { cleanings: 1, dry_to: none })
}

test "a bad sheet is reported after a bad standard, and before a refusal" {
  (scattered, bad) = (one_quintal([12, 14.01]), Prices { ..example_prices(), per_quintal: [] })
  expect planner_for(scattered) fails :scattered_readings(12, 14.01, 2)
  expect planner_for(scattered, bad) fails :wrong_price_count(0, 3)
  expect Planner(Standard { ..wheat(), grades: [] }, scattered, example_prices()) fails :no_grades
}

// The grams of screenings, and then what they sell for and the net in paise.
fn Plan.sale(self) -> Text { "{@screenings_grams} {@sold_for} {@net}" }

test "what the screenings sell for adds to the net, and not to the worth" {
  planner = planner_for(example_lot(), selling_at(900))
  treated = planner.plan(Treatment { cleanings: 1, dry_to: 13 })
  expect treated.figures() == "5736924 13768618 107430 13813357"
  expect treated.sale() == "169077 152169 13813357"
  expect planner.plan(no_treatment).sale() == "0 0 13496438"
}

test "screenings that have no price are weighed, but sell for nothing" {
  planner = planner_for(example_lot(), selling_at(each(none, 0)))
  expect planner.plan(Treatment { cleanings: 1, dry_to: 13 }).sale() == "169077 0 13661188"
}

test "the screenings and the cleaned grain add up to the delivery, however far it's then dried" {
  planner = planner_for(example_lot(), selling_at(900))
  cleanings = each(0..=3)
  cleaned = planner.plan(Treatment { cleanings, dry_to: none })
  expect cleaned.screenings_grams.add(cleaned.outcome.grain.grams.rounded()) == nat(5_932_500)

  dried = planner.plan(Treatment { cleanings, dry_to: each(12, 13.39) })
  expect dried.screenings_grams == cleaned.screenings_grams and dried.sold_for == cleaned.sold_for
}

test "half a gram that's rounded up for the grain isn't counted in the screenings too" {
  // The cleaner takes 2.85% of 1 kg, which is 28.5 g, and leaves 971.5 g.
  standard = with_cleaner_taking(2.85)
  lot = Lot { ..example_lot(), bags: [Bags { count: 1, net_kg: 1 }] }
  plan = Planner(standard, lot, selling_at(1000)).plan(Treatment { cleanings: 1, dry_to: none })
  expect plan.outcome.grain.grams.rounded() == nat(972)
  expect plan.screenings_grams == nat(28) and plan.sold_for == nat(28)
}
