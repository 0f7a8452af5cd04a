fn ratio(top: Int, bottom: Int) -> Fraction { Fraction { top: nat(top), bottom: nat(bottom) } }

test "a share at its limit is within it, and the least bit more isn't" {
  expect ratio(1, 50).is_within(2)
  expect not ratio(20_000_000_001, 1_000_000_000_000).is_within(2)
  expect ratio(0, 7).is_within(0)
}

test "a shown percentage is rounded up" {
  expect ratio(1, 50).shown_percent() == nat(200)
  expect ratio(2001, 100_000).shown_percent() == nat(201)
  expect ratio(0, 3).shown_percent() == nat(0)
}

test "a percentage is shown as it was given" (percent: Percent) {
  expect Fraction.of_percent(percent).shown_percent() == nat(percent.units)
}

test "rounding goes to the nearest whole number" {
  expect ratio(7, 3).rounded() == nat(2)
  expect ratio(5, 2).rounded() == nat(3)
  expect ratio(8, 3).rounded() == nat(3)
}
