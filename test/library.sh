#!/bin/sh
# Adds the library to a new project, as a depot's programmer would, and runs README.md's example.
set -eu

library=$(cd "$(dirname "$0")/.." && pwd)
scratch=$(mktemp -d)
trap 'rm -rf "$scratch"' EXIT

cd "$scratch"
stet new depot tool empty
cd depot
stet add "$library" depot/grain_grade

cp "$library"/examples/*.json src/
sed -n '/^```stet$/,/^```$/p' "$library/README.md" | grep -v '^```' > src/example.stet
cat > src/example.tests <<'END'
import json
import depot/grain_grade/report { report, report_with_advice }

const wheat_json: [u8] = embed "wheat.json"
const lot_json: [u8] = embed "lot.json"
const prices_json: [u8] = embed "prices.json"

test "another project can grade a lot and word its report" {
  standard = json.decode_strict<Standard>(wheat_json)
  lot = json.decode_strict<Lot>(lot_json)
  expect grade_once_dried(standard, lot) == "Grade III"
  expect report(standard, lot).contains("Result: Grade III\n")
}

test "another project can get advice, as values and in words" {
  standard = json.decode_strict<Standard>(wheat_json)
  lot = json.decode_strict<Lot>(lot_json)
  prices = json.decode_strict<Prices>(prices_json)
  expect paise_to_gain(standard, lot, prices).to_int() == 164_750
  expect report_with_advice(standard, lot, prices).contains("Rs 1647.50 more.\n")
}

test "another project gets each plan's screenings, and what they sell for" {
  standard = json.decode_strict<Standard>(wheat_json)
  lot = json.decode_strict<Lot>(lot_json)
  prices = Prices { ..json.decode_strict<Prices>(prices_json), screenings_per_quintal: 900 }
  best = advise(Planner(standard, lot, prices)).best
  expect "{best.screenings_grams} {best.sold_for} {best.net}" == "169077 152169 13813357"
}

test "another project gets the limits to check, and the defects that weren't graded" {
  var standard = json.decode_strict<Standard>(wheat_json)
  for edit factor in standard.factors { factor.defects.retain(defect => defect != "weevilled") }
  lot = json.decode_strict<Lot>(lot_json)
  expect assess(standard, lot).ungraded.map(entry => "{entry.defect} {entry.of_lot.shown_percent()}")
    == ["weevilled 44"]

  checks = advise(Planner(standard, lot, json.decode_strict<Prices>(prices_json))).checks
  expect checks.map(check => "{check.name} {check.limit} {check.has_margin()}")
    == ["moisture 13.00 false", "stones 0.50 true"]
}
END

stet test src/example.tests
