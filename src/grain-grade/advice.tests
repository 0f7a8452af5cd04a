// What the command says pays, given a price sheet.
import server/scenarios { CommandResult }
import ../../examples { JsonFile, lot_file, prices_file, wheat_file, with_cleaner_taking }
import ./main { advise, example_report, what_pays, with_broken, with_readings }

// The example's rows, as far as their worth. The later columns depend on the sheet's other prices.
const grade_1 = "Grade I | 1 cleaning, drying to 12.00% | 5671.732 kg | 137539.50"
const grade_2 = "Grade II | 1 cleaning, drying to 13.00% | 5736.924 kg | 137686.18"
const grade_3 = "Grade III | no treatment | 5932.500 kg | 134964.38"

// What follows the advice to dry for Grade II: for any lot, for the example, and with 9% broken.
const drying_checks: List<Text> = [
  "To get Grade II, check after treating:",
  "moisture: expect 13.00%, where the limit is 13.00% (no margin)",
]

const example_checks: List<Text> =
  drying_checks + ["stones: expect 0.04%, where the limit is 0.50%"]

const badly_broken_checks: List<Text> = drying_checks + [
  "stones: expect 0.01%, where the limit is 0.50%",
  "broken: expect 2.43%, where the limit is 4.00%",
  "total defects: expect 4.15%, where the limit is 7.00%",
]

fn badly_broken() -> JsonFile { with_broken(9000) }

// It's one bag, which drying alone takes to Grade II.
fn one_damp_quintal() -> JsonFile {
  with_readings("[13.87]")
    .set("bags", `[{"count": 1, "net_kg": 100}]`)
    .set("samples[0].picked_mg.stones", "1000")
    .set("samples[0].rest_mg", "494600")
}

fn screenings_at(price: Str) -> JsonFile { prices_file.add("screenings_per_quintal", price) }

fn example_report_with(section: Str) -> CommandResult {
  var sections = example_report.utf8_lossy().split_text("\n\n").map(text => Text(text))
  sections.insert(3, section)
  CommandResult { stdout: sections.join("\n\n") }
}

// Returns "What pays" from its advice on.
fn advice_in(ended: CommandResult) -> List<Text> {
  lines = what_pays(ended)
  copy lines[(lines.find_where(line => line.starts_with("Advice: ")) else panic("no advice"))..]
}

// Plans, and the advice

test "a price sheet adds what pays, and leaves the rest of the report as it was" with scenarios {
  section = """
    What pays, in rupees
      Grade      After                              Weight      Worth  Charges        Net
      Grade I    1 cleaning, drying to 12.00%  5671.732 kg  137539.50  1535.38  136004.12
      Grade II   1 cleaning, drying to 13.00%  5736.924 kg  137686.18  1074.30  136611.88
      Grade III  no treatment                  5932.500 kg  134964.38     0.00  134964.38
      Advice: 1 cleaning, drying to 13.00%, for Grade II and Rs 1647.50 more.
      To get Grade II, check after treating:
        moisture: expect 13.00%, where the limit is 13.00% (no margin)
        stones: expect 0.04%, where the limit is 0.50%
    """

  expect advise(prices: each(prices_file, screenings_at("null"))) == example_report_with(section)
}

test "a badly broken lot gains a grade with each cleaning" with scenarios {
  expect what_pays(advise(lot: badly_broken()))
    == [
      "Grade I | 3 cleanings, drying to 12.00% | 5266.961 kg | 127723.80 | 3140.21 | 124583.59",
      "Grade II | 2 cleanings, drying to 13.00% | 5403.852 kg | 129692.45 | 1900.17 | 127792.28",
      "Grade III | 1 cleaning | 5577.165 kg | 126880.50 | 889.88 | 125990.62",
      "below every grade | no treatment | 5932.500 kg | 112717.50 | 0.00 | 112717.50",
      "Advice: 2 cleanings, drying to 13.00%, for Grade II and Rs 15074.78 more.",
    ] + badly_broken_checks
}

test "a grade that cleaning skips over has neither row nor remark" with scenarios {
  expect what_pays(advise(lot: with_readings("[11.5]"))) == [
    "Grade I | 1 cleaning | 5763.423 kg | 139763.01 | 889.88 | 138873.13",
    "{grade_3} | 0.00 | 134964.38",
    "Advice: 1 cleaning, for Grade I and Rs 3908.75 more.",
    "To get Grade I, check after treating:",
    "stones: expect 0.04%, where the limit is 0.25%",
    "foreign matter: expect 0.13%, where the limit is 0.75%",
    "broken: expect 1.32%, where the limit is 2.00%",
    "total defects: expect 3.17%, where the limit is 4.00%",
  ]
}

test "a plan that loses money is shown, but isn't advised" with scenarios {
  expect what_pays(advise(prices: prices_file.set("cleaning_per_quintal", "2500"))) == [
    "{grade_1} | 148958.00 | -11418.50",
    "{grade_2} | 148496.93 | -10810.75",
    "{grade_3} | 0.00 | 134964.38",
    "Advice: no treatment.",
  ]
}

test "a tie goes to no treatment, and one paisa breaks it" with scenarios {
  (price, advice, checks): (Str, Str, List<Text>) = each(
    ("2369.04", "Advice: no treatment.", []),
    ("2369.03", "Advice: drying to 13.00%, for Grade II and Rs 0.01 more.", drying_checks),
  )

  prices = prices_file.set("max_cleanings", "0").set("per_quintal[2]", price)
  expect what_pays(advise(lot: one_damp_quintal(), prices: prices))
    == [
      "Grade II | drying to 13.00% | 99.000 kg | 2376.00 | 6.96 | 2369.04",
      "Grade III | no treatment | 100.000 kg | {price} | 0.00 | {price}",
      "Grade I is out of reach. After drying to 12.00%: "
        + "foreign matter 1.08%, broken 2.60%, total defects 5.34%",
      advice,
    ] + checks
}

test "one price for every grade is allowed, and then no treatment pays" with scenarios {
  expect advice_in(advise(prices: prices_file.set("per_quintal", "[2400, 2400, 2400]")))
    == ["Advice: no treatment."]
}

test "the advice is followed by each limit that the lot must newly meet" with scenarios {
  expect advice_in(advise(lot: with_broken(14_000), prices: screenings_at("900"))) == [
    "Advice: 2 cleanings, drying to 13.00%, for Grade II and Rs 16391.06 more.",
    "To get Grade II, check after treating:",
    "moisture: expect 13.00%, where the limit is 13.00% (no margin)",
    "stones: expect 0.01%, where the limit is 0.50%",
    "broken: expect 3.93%, where the limit is 4.00%",
    "total defects: expect 5.63%, where the limit is 7.00%",
  ]
}

test "a limit that the lot already meets isn't listed, even if cleaning brings it close"
    with scenarios {
  // The lot is 1.71% damaged, and 1.74% once it's cleaned.
  expect what_pays(advise(wheat_file.set("factors[3].max_percent", "[1.74, 1.74, 6]")))
    == what_pays(advise())
}

// Grades that are out of reach

test "a grade is out of reach if the cleaning that it needs breaks another limit" with scenarios {
  expect what_pays(advise(wheat_file.set("factors[3].max_percent", "[1.73, 1.73, 6]"))) == [
    "{grade_3} | 0.00 | 134964.38",
    "Grade I is out of reach. After 3 cleanings, drying to 12.00%: damaged 1.76%",
    "Grade II is out of reach. After 3 cleanings, drying to 12.00%: damaged 1.76%",
    "Advice: no treatment.",
  ]
}

test "--dry-to can put a grade out of reach" with scenarios {
  expect what_pays(advise(options: "--dry-to 12.5"))
    == [
      "{grade_2} | 1074.30 | 136611.88",
      "{grade_3} | 0.00 | 134964.38",
      "Grade I is out of reach. After 3 cleanings, drying to 12.50%: moisture 12.50%",
      "Advice: 1 cleaning, drying to 13.00%, for Grade II and Rs 1647.50 more.",
    ] + example_checks
}

test "no plan cleans if the sheet forbids it, or if it would leave nothing" with scenarios {
  (standard, prices) = each(
    (wheat_file, prices_file.set("max_cleanings", "0")),
    (JsonFile.of(with_cleaner_taking(100)), prices_file),
  )

  expect what_pays(advise(standard, prices: prices)) == [
    "{grade_3} | 0.00 | 134964.38",
    "Grade I is out of reach. After drying to 12.00%: "
      + "stones 0.62%, foreign matter 1.50%, broken 2.60%, total defects 5.74%",
    "Grade II is out of reach. After drying to 12.00%: stones 0.62%",
    "Advice: no treatment.",
  ]

  expect what_pays(advise(standard, prices: prices, options: "--dry-to 13.4"))[2]
    == "Grade II is out of reach. After no treatment: moisture 13.40%, stones 0.62%"
}

// Screenings

test "a price for screenings adds their weight and their sale to each row" with scenarios {
  section = """
    What pays, in rupees
      Grade      After                              Weight      Worth  Screenings  Sold for  Charges        Net
      Grade I    1 cleaning, drying to 12.00%  5671.732 kg  137539.50  169.077 kg   1521.69  1535.38  137525.81
      Grade II   1 cleaning, drying to 13.00%  5736.924 kg  137686.18  169.077 kg   1521.69  1074.30  138133.57
      Grade III  no treatment                  5932.500 kg  134964.38    0.000 kg      0.00     0.00  134964.38
      Advice: 1 cleaning, drying to 13.00%, for Grade II and Rs 3169.19 more.
      To get Grade II, check after treating:
        moisture: expect 13.00%, where the limit is 13.00% (no margin)
        stones: expect 0.04%, where the limit is 0.50%
    """

  expect advise(prices: screenings_at("900")) == example_report_with(section)
}

test "the screenings of all the cleanings are sold together, and half a paisa goes up"
    with scenarios {
  expect what_pays(advise(lot: badly_broken(), prices: screenings_at("900")))
    == [
      "Grade I | 3 cleanings, drying to 12.00% | 5266.961 kg | 127723.80 | "
        + "580.392 kg | 5223.53 | 3140.21 | 129807.12",
      "Grade II | 2 cleanings, drying to 13.00% | 5403.852 kg | 129692.45 | "
        + "503.688 kg | 4533.19 | 1900.17 | 132325.47",
      "Grade III | 1 cleaning | 5577.165 kg | 126880.50 | "
        + "355.335 kg | 3198.02 | 889.88 | 129188.64",
      "below every grade | no treatment | 5932.500 kg | 112717.50 | "
        + "0.000 kg | 0.00 | 0.00 | 112717.50",
      "Advice: 2 cleanings, drying to 13.00%, for Grade II and Rs 19607.97 more.",
    ] + badly_broken_checks
}

test "screenings can pay for a cleaning that would otherwise lose money" with scenarios {
  dear_cleaning = prices_file.set("cleaning_per_quintal", "50")
  expect advice_in(advise(prices: dear_cleaning)) == ["Advice: no treatment."]
  expect what_pays(advise(prices: dear_cleaning.add("screenings_per_quintal", "900")))
    == [
      "{grade_1} | 169.077 kg | 1521.69 | 3611.75 | 135449.44",
      "{grade_2} | 169.077 kg | 1521.69 | 3150.68 | 136057.19",
      "{grade_3} | 0.000 kg | 0.00 | 0.00 | 134964.38",
      "Advice: 1 cleaning, drying to 13.00%, for Grade II and Rs 1092.81 more.",
    ] + example_checks
}

test "what the dryer takes out isn't screenings" with scenarios {
  prices = screenings_at("900").set("max_cleanings", "0")
  expect what_pays(advise(lot: one_damp_quintal(), prices: prices))
    == [
      "Grade II | drying to 13.00% | 99.000 kg | 2376.00 | 0.000 kg | 0.00 | 6.96 | 2369.04",
      "Grade III | no treatment | 100.000 kg | 2275.00 | 0.000 kg | 0.00 | 0.00 | 2275.00",
      "Grade I is out of reach. After drying to 12.00%: "
        + "foreign matter 1.08%, broken 2.60%, total defects 5.34%",
      "Advice: drying to 13.00%, for Grade II and Rs 94.04 more.",
    ] + drying_checks
}

test "a price of 0 still shows the screenings" with scenarios {
  expect what_pays(advise(prices: screenings_at("0")))
    == [
      "{grade_1} | 169.077 kg | 0.00 | 1535.38 | 136004.12",
      "{grade_2} | 169.077 kg | 0.00 | 1074.30 | 136611.88",
      "{grade_3} | 0.000 kg | 0.00 | 0.00 | 134964.38",
      "Advice: 1 cleaning, drying to 13.00%, for Grade II and Rs 1647.50 more.",
    ] + example_checks
}

// Advice for the screenings alone

test "a plan that's advised for its screenings alone has a row, above the last" with scenarios {
  // The lot can't be dried for a better grade. Cleaning it leaves 57.63423 quintals at Rs 2275, and
  // 1.69077 at Rs 3000.
  expect what_pays(advise(prices: screenings_at("3000"), options: "--dry-to 13.4")) == [
    "Grade III | 1 cleaning | 5763.423 kg | 131117.87 | 169.077 kg | 5072.31 | 889.88 | 135300.30",
    "{grade_3} | 0.000 kg | 0.00 | 0.00 | 134964.38",
    "Grade I is out of reach. After 3 cleanings: moisture 13.40%",
    "Grade II is out of reach. After 3 cleanings: moisture 13.40%",
    "Advice: 1 cleaning, for Rs 335.92 more from the screenings. The lot is still Grade III.",
  ]
}

test "that row comes after the upgrades, and no checklist follows its advice" with scenarios {
  section = """
    What pays, in rupees
      Grade      After                              Weight      Worth  Screenings  Sold for   Charges        Net
      Grade I    1 cleaning, drying to 12.00%  5671.732 kg  137539.50  169.077 kg   5072.31  41233.83  101377.98
      Grade II   1 cleaning, drying to 13.00%  5736.924 kg  137686.18  169.077 kg   5072.31  12416.72  130341.77
      Grade III  1 cleaning                    5763.423 kg  131117.87  169.077 kg   5072.31    889.88  135300.30
      Grade III  no treatment                  5932.500 kg  134964.38    0.000 kg      0.00      0.00  134964.38
      Advice: 1 cleaning, for Rs 335.92 more from the screenings. The lot is still Grade III.
    """

  prices = screenings_at("3000").set("drying_per_quintal_point", "500")
  expect advise(prices: prices) == example_report_with(section)
}

test "advice for the screenings says that the lot is still below every grade" with scenarios {
  prices = screenings_at("900").set("below_grade_per_quintal", "800")
  expect advice_in(advise(lot: with_broken(60_000), prices: prices)) == [
    "Advice: 2 cleanings, for Rs 1223.32 more from the screenings. "
      + "The lot is still below every grade.",
  ]
}

test "advice for the screenings says when the lot loses its grade" with scenarios {
  lot = with_broken(5000)
    .set("samples[2].picked_mg.damaged", "1150")
    .set("samples[2].rest_mg", "18760")
  expect advice_in(advise(lot: lot, prices: screenings_at("15000"))) == [
    "Advice: 3 cleanings, for Rs 24393.73 more from the screenings. "
      + "The lot falls from Grade III to below every grade.",
  ]
}
