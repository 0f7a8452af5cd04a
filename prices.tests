import ./examples { example_prices, prices_file }

fn validate_with(per_quintal: [Rupees], below: Rupees = 1900) {
  Prices { ..example_prices(), per_quintal, below_grade_per_quintal: below }.validate(3)
}

test "a sheet has one price for each grade" {
  expect example_prices().validate(3) succeeds
  expect validate_with([]) fails :wrong_price_count(0, 3)
  expect validate_with([2425, 2400]) fails :wrong_price_count(2, 3)
  expect validate_with([2425, 2400, 2275, 2000]) fails :wrong_price_count(4, 3)
}

test "prices may be equal, but may not rise" {
  expect validate_with([2400, 2400, 2400], below: 2400) succeeds
  expect validate_with([2425, 2426, 2275]) fails :rising_price(2426, 2425)
  expect validate_with([2425, 2400, 2400.01]) fails :rising_price(2400.01, 2400)
  expect validate_with([2425, 2400, 2275], below: 2275.01) fails :rising_price(2275.01, 2275)
}

test "money is from 0 to a million rupees, with at most two places" {
  field: Str = each(
    "per_quintal[0]",
    "below_grade_per_quintal",
    "cleaning_per_quintal",
    "drying_per_quintal_point",
  )

  expect prices_file.set(field, each("0", "8.12", "1000000")).decode<Prices>() succeeds

  bad = prices_file.set(field, each("-0.01", "8.125", "1000000.01", "null"))
  expect bad.decode<Prices>() fails json.Error(e) and e.path == field
}

test "the price of screenings is any amount that a charge may be, or is left out" {
  expect example_prices().screenings_per_quintal is none

  (given, screenings_per_quintal): (Str, Rupees?) =
    each(("null", none), ("0", 0), ("900.12", 900.12), ("1000000", 1_000_000))
  prices = prices_file.add("screenings_per_quintal", given).decode<Prices>()
  expect prices == Prices { ..example_prices(), screenings_per_quintal }
  expect prices.validate(3) succeeds
}

test "a sheet allows from 0 to 5 cleanings" {
  expect prices_file.set("max_cleanings", each("0", "5")).decode<Prices>() succeeds

  bad = prices_file.set("max_cleanings", each("-1", "6", "1.5"))
  expect bad.decode<Prices>() fails json.Error { path: "max_cleanings", .. }
}

test "every field of the example sheet is required" {
  field: Str = each(
    "per_quintal",
    "below_grade_per_quintal",
    "cleaning_per_quintal",
    "drying_per_quintal_point",
    "max_cleanings",
  )

  expect prices_file.remove(field).decode<Prices>() fails json.Error { reason: "is needed", .. }
}
