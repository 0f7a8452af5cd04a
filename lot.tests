import ./examples { decode_without, example_lot, lot_json }

test "a lot weighs what its bags hold" { expect example_lot().grams() == nat(5_932_500) }

test "the weight doesn't overflow" {
  lot = Lot { ..example_lot(), bags: [Bags { count: Int.max_value(), net_kg: 1000 }] }
  expect "{lot.grams()}" == "9223372036854775807000000"
}

test "the mean moisture isn't rounded" {
  expect example_lot().moisture().shown_percent() == nat(1340)

  lot = Lot { ..example_lot(), moisture_percent: [12, 12, 12.01] }
  expect not lot.moisture().is_within(12)
}

test "an impossible record is refused as it's read" {
  (good, bad) = each(
    (`"count": 118`, `"count": 0`),
    (`"net_kg": 50`, `"net_kg": 0`),
    (`{"count": 118, "net_kg": 50}, {"count": 1, "net_kg": 32.5}`, ""),
    ("13.2, 13.6, 13.4", ""),
    ("13.2", "100"),
    ("500000", "-1"),
    ("3100", "-1"),
    ("3100", "3100.5"),
    (`"chaff"`, `"stones"`),
  )

  expect json.decode_strict<Lot>(lot_json.replace(good, bad)) fails json.Error { .. }
}

test "the extremes of a possible record are read" {
  (usual, extreme) = each(
    (`"net_kg": 50`, `"net_kg": 0.001`),
    ("13.2, 13.6, 13.4", "0"),
    ("13.2", "99.99"),
    ("500000", "1"),
    ("3100", "0"),
    ("492200", "0"),
  )

  expect json.decode_strict<Lot>(lot_json.replace(usual, extreme)) != example_lot()
}

test "every field of a record is required" {
  field: Str = each(
    "name",
    "bags",
    "count",
    "net_kg",
    "moisture_percent",
    "samples",
    "weight_mg",
    "picked_mg",
    "rest_mg",
  )

  expect decode_without<Lot>(lot_json, field) fails json.Error { reason: "is needed", .. }
}
