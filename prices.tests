import ./examples { decode_without, example_prices, prices_json, with_screenings_at }

fn validate_with(per_quintal: [Rupees], below: Rupees = 1900) {
  Prices { ..example_prices(), per_quintal, below_grade_per_quintal: below }.validate(3)
}

test "a sheet has one price for each grade" {
  expect example_prices().validate(3) succeeds
  expect validate_with([]) fails :wrong_price_count(0, 3)
  expect validate_with([2425, 2400]) fails :wrong_price_count(2, 3)
  expect validate_with([2425, 2400, 2275, 2000]) fails :wrong_price_count(4, 3)
}

test "prices may be equal, but may not rise" {
  expect validate_with([2400, 2400, 2400], below: 2400) succeeds
  expect validate_with([2425, 2426, 2275]) fails :rising_price(2426, 2425)
  expect validate_with([2425, 2400, 2400.01]) fails :rising_price(2400.01, 2400)
  expect validate_with([2425, 2400, 2275], below: 2275.01) fails :rising_price(2275.01, 2275)
}

test "money is from 0 to a million rupees, with at most two places" {
  (given, field) = each(
    ("2425", "per_quintal[0]"),
    ("1900", "below_grade_per_quintal"),
    ("15", "cleaning_per_quintal"),
    ("8", "drying_per_quintal_point"),
  )

  good = prices_json.replace(given, each("0", "8.12", "1000000"))
  expect json.decode_strict<Prices>(good) succeeds

  bad = prices_json.replace(given, each("-0.01", "8.125", "1000000.01", "null"))
  expect json.decode_strict<Prices>(bad) fails json.Error(e) and e.path == field
}

test "the price of screenings is any amount that a charge may be, or is left out" {
  expect example_prices().screenings_per_quintal is none

  (given, screenings_per_quintal): (Str, Rupees?) =
    each(("null", none), ("0", 0), ("900.12", 900.12), ("1000000", 1_000_000))
  prices = json.decode_strict<Prices>(with_screenings_at(given))
  expect prices == Prices { ..example_prices(), screenings_per_quintal }
  expect prices.validate(3) succeeds
}

test "a sheet allows from 0 to 5 cleanings" {
  expect json.decode_strict<Prices>(prices_json.replace(": 3", each(": 0", ": 5"))) succeeds

  bad = prices_json.replace(": 3", each(": -1", ": 6", ": 1.5"))
  expect json.decode_strict<Prices>(bad) fails json.Error { path: "max_cleanings", .. }
}

test "every field of the example sheet is required" {
  field: Str = each(
    "per_quintal",
    "below_grade_per_quintal",
    "cleaning_per_quintal",
    "drying_per_quintal_point",
    "max_cleanings",
  )

  expect decode_without<Prices>(prices_json, field) fails json.Error { reason: "is needed", .. }
}
