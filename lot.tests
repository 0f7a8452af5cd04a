import ./examples { example_lot, lot_file, renamed }

test "a lot weighs what its bags hold" { expect example_lot().grams() == nat(5_932_500) }

test "the weight doesn't overflow" {
  lot = Lot { ..example_lot(), bags: [Bags { count: Int.max_value(), net_kg: 1000 }] }
  expect "{lot.grams()}" == "9223372036854775807000000"
}

test "the mean moisture isn't rounded" {
  expect example_lot().moisture().shown_percent() == nat(1340)

  lot = Lot { ..example_lot(), moisture_percent: [12, 12, 12.01] }
  expect not lot.moisture().is_within(12)
}

test "an impossible record is refused as it's read" {
  (field, bad) = each(
    ("bags[0].count", "0"),
    ("bags[0].net_kg", "0"),
    ("bags", "[]"),
    ("moisture_percent", "[]"),
    ("moisture_percent[0]", "100"),
    ("samples[0].weight_mg", "-1"),
    ("samples[0].picked_mg.stones", "-1"),
    ("samples[0].picked_mg.stones", "3100.5"),
  )

  expect lot_file.set(field, bad).decode<Lot>() fails json.Error { .. }
}

test "a sample that lists a defect twice is refused as it's read" {
  (_, stones_twice) = renamed(["chaff"], _ => "stones")
  expect stones_twice.decode<Lot>() fails json.Error { .. }
}

test "the extremes of a possible record are read" {
  (field, extreme) = each(
    ("bags[0].net_kg", "0.001"),
    ("moisture_percent", "[0]"),
    ("moisture_percent[0]", "99.99"),
    ("samples[0].weight_mg", "1"),
    ("samples[0].picked_mg.stones", "0"),
    ("samples[0].rest_mg", "0"),
  )

  expect lot_file.set(field, extreme).decode<Lot>() != example_lot()
}

test "every field of a record is required" {
  field: Str = each(
    "name",
    "bags",
    "bags[0].count",
    "bags[0].net_kg",
    "moisture_percent",
    "samples",
    "samples[0].weight_mg",
    "samples[0].picked_mg",
    "samples[0].rest_mg",
  )

  expect lot_file.remove(field).decode<Lot>() fails json.Error { reason: "is needed", .. }
}
