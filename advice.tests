import ./examples { example_lot, example_prices, selling_at, wheat }
import ./lot { Lot }
import ./prices { Cleanings, Prices, Rupees }
import ./standard { Standard }

fn advice_for(
  standard: Standard = wheat(),
  lot: Lot = example_lot(),
  prices: Prices = example_prices(),
) -> Advice {
  advise(Planner(standard, lot, prices))
}

fn treatment(cleanings: Cleanings, dry_to: Moisture? = none) -> Treatment {
  Treatment { cleanings, dry_to }
}

fn Advice.rows(self) -> List<(Size, Treatment)> {
  @upgrades.map(plan => (plan.rank(), plan.treatment))
}

// Its grades differ only in their moisture limits.
fn by_moisture(max_moisture_percent: [Moisture?]) -> Standard {
  var standard = Standard { ..wheat(), factors: [] }
  for grade, limit in max_moisture_percent {
    standard.max_moisture_percent[grade] = if limit is some(percent) { percent } else { none }
  }

  standard
}

test "the best grade needn't be the one that pays" {
  advice = advice_for()
  expect advice.rows() == [(0, treatment(1, 12)), (1, treatment(1, 13))]
  expect advice.untreated.rank() == 2
  expect advice.out_of_reach.is_empty()
  expect advice.fullest.treatment == treatment(3, 12)
  expect advice.best == advice.upgrades[1]
}

test "a figure has no margin if it's printed as its limit, even if it's a little under" {
  // One cleaning leaves 0.0319% of stones, which is printed as 0.04%.
  (limit, has_margin): (Percent, Bool) = each((0.04, false), (0.05, true))
  var standard = wheat()
  standard.factors[0].max_percent = [0, limit, 1]

  checks = advice_for(standard).checks
  expect checks.map(check => check.name) == ["moisture", "stones"]
  expect checks.map(check => check.limit) == [13, limit]
  expect checks.map(check => check.has_margin()) == [false, has_margin]
}

test "a grade that needs more drying than the target allows is out of reach" {
  advice = advice_for(Standard { ..wheat(), dry_to_percent: 12.01 })
  expect advice.rows() == [(1, treatment(1, 13))]
  expect advice.out_of_reach == [0]
  expect advice.fullest.treatment == treatment(3, 12.01)
}

test "a grade that's met only by getting a better one is neither shown nor out of reach" {
  advice = advice_for(by_moisture([13, 13, 14]))
  expect advice.rows() == [(0, treatment(0, 13))]
  expect advice.out_of_reach.is_empty()
}

test "there's no advice if a worse grade needs more drying than a better one" {
  expect advice_for(by_moisture([13, each(11, 12.5), 14])) fails :tightening_limit(_, _, _, _, _)
}

test "a grade with no real moisture limit needs no drying" {
  var standard = wheat()
  standard.max_moisture_percent = [12, each(none, 13.4, 99.99, 100), none]
  expect advice_for(standard).rows() == [(0, treatment(1, 12)), (1, treatment(1))]
}

test "a grade isn't out of reach just because the fullest plan misses it" {
  // Each cleaning spills so much sound grain that the damaged kernels grow as a share of the rest.
  var wasteful = wheat()
  wasteful.cleaning.sound_loss_percent = 30

  advice = advice_for(wasteful)
  expect advice.fullest.rank() == 2
  expect advice.rows() == [(1, treatment(1, 13))]
  expect advice.out_of_reach == [0]
}

test "a lot of the best grade is left alone" {
  advice = advice_for(by_moisture([none, none, none]))
  expect advice.upgrades.is_empty() and advice.out_of_reach.is_empty()
  expect advice.best.treatment == no_treatment
}

test "a tie goes to fewer cleanings, and then to less drying" {
  worthless = Prices {
    per_quintal: [0, 0, 0],
    below_grade_per_quintal: 0,
    cleaning_per_quintal: 0,
    drying_per_quintal_point: 0,
    max_cleanings: 5,
  }

  advice = advice_for(prices: worthless)
  expect advice.rows() == [(0, treatment(1, 12)), (1, treatment(1, 13))]
  expect advice.best.treatment == no_treatment

  planner = Planner(wheat(), example_lot(), worthless)
  order = [treatment(0), treatment(0, 13), treatment(0, 12), treatment(1), treatment(1, 13)]
  (a, b) = (each(0..5), each(0..5))
  expect beats(planner.plan(order[a]), planner.plan(order[b])) == (a < b)
}

test "screenings can make another cleaning pay, on the way to the same grade" {
  // A kilogram of screenings gains about Rs 26, and a cleaning costs about Rs 860. The second takes
  // out 56 kg, and the third only 31.
  advice = advice_for(prices: selling_at(5000))
  expect advice.rows() == [(0, treatment(2, 12)), (1, treatment(2, 13))]
  expect advice.best == advice.upgrades[1]
}

test "a lot of the best grade is cleaned if its screenings pay for that" {
  standard = by_moisture([none, none, none])
  expect advice_for(standard, prices: selling_at(900)).best.treatment == no_treatment

  advice = advice_for(standard, prices: selling_at(3000))
  expect advice.upgrades.is_empty()
  expect advice.best.treatment == treatment(1) and advice.best.rank() == 0
}

test "a lot that stays below every grade is cleaned if its screenings pay for that" {
  prices = Prices { ..selling_at(900), below_grade_per_quintal: 0, cleaning_per_quintal: 0 }
  advice = advice_for(by_moisture([9, 10, 11]), prices: prices)
  expect advice.out_of_reach == [0, 1, 2]
  expect advice.best.treatment == treatment(3) and advice.best.rank() == 3
}

test "screenings can pay for a worse grade" {
  // The lot is of the best grade until cleaning concentrates its damaged kernels.
  var wasteful = by_moisture([14, 14, 14])
  wasteful.factors = wheat().factors.filter(factor => factor.name == "damaged")
  wasteful.cleaning.sound_loss_percent = 30

  advice = advice_for(wasteful, prices: Prices { ..selling_at(5000), max_cleanings: 2 })
  expect advice.untreated.rank() == 0
  expect advice.best.treatment == treatment(2) and advice.best.rank() == 1
}

test "a plan that gains no grade is advised only if it nets more than every upgrade" {
  // Only the screenings fetch anything, so drying for a grade costs just its charge.
  (drying_per_quintal_point, dry_to): (Rupees, Moisture?) = each((0, 13), (0.01, none))
  prices = Prices {
    ..selling_at(900),
    per_quintal: [0, 0, 0],
    below_grade_per_quintal: 0,
    cleaning_per_quintal: 0,
    drying_per_quintal_point,
  }

  advice = advice_for(prices: prices)
  expect advice.rows() == [(0, treatment(3, 12)), (1, treatment(3, 13))]
  expect advice.best.treatment == treatment(3, dry_to)
}
