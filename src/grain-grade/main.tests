// Runs the real main on a simulated machine. This file has the helpers that the command's tests
// share, and the tests of its command line. Each other subject has a file beside it.
import server/scenarios { CommandResult, run_command, start_command, write_file }
import ../../examples {
  JsonFile, lot_file, lot_json, prices_file, prices_json, wheat, wheat_file, wheat_json,
  with_cleaner_taking, with_screenings_at,
}

pub const example_report: [u8] = embed "../../examples/report.txt"

// Runs the command on a machine that has these as wheat.json, lot.json and prices.json.
pub fn command(
  arguments: Str,
  standard: JsonFile = wheat_file,
  lot: JsonFile = lot_file,
  prices: JsonFile = prices_file,
  input: Str = "",
) -> CommandResult {
  var ended = CommandResult {}
  scenarios.run(main, autostart: false, () => {
    write_file("wheat.json", standard.text)
    write_file("lot.json", lot.text)
    write_file("prices.json", prices.text)
    ended = run_command(arguments, input)
  })

  ended
}

pub fn grade(
  standard: JsonFile = wheat_file,
  lot: JsonFile = lot_file,
  options: Str = "",
) -> CommandResult {
  command("wheat.json lot.json {options}", standard, lot)
}

pub fn advise(
  standard: JsonFile = wheat_file,
  lot: JsonFile = lot_file,
  prices: JsonFile = prices_file,
  options: Str = "",
) -> CommandResult {
  command("wheat.json lot.json --prices prices.json {options}", standard, lot, prices)
}

// The example lot, changed in ways that several subjects need

pub fn with_readings(readings: Str) -> JsonFile { lot_file.set("moisture_percent", readings) }

// This much of the second sample's 100,000 mg is broken, and nothing is lost.
pub fn with_broken(broken_mg: Int, lot: JsonFile = lot_file) -> JsonFile {
  lot
    .set("samples[1].picked_mg.broken", "{broken_mg}")
    .set("samples[1].rest_mg", "{100_000 - broken_mg}")
}

// Nothing in the last sample is damaged, and nothing is lost.
pub fn with_last_sample(weight_mg: Int, weevilled_mg: Int = 0) -> JsonFile {
  lot_file
    .set("samples[2].weight_mg", "{weight_mg}")
    .set("samples[2].picked_mg.damaged", "0")
    .set("samples[2].picked_mg.weevilled", "{weevilled_mg}")
    .set("samples[2].rest_mg", "{weight_mg - weevilled_mg}")
}

// The second sample has no rest, so whatever isn't broken was lost, and the last one is empty.
pub fn all_broken(broken_mg: Int) -> JsonFile {
  with_broken(broken_mg, with_last_sample(0)).set("samples[1].rest_mg", "0")
}

fn with_examples(scene: fn()) {
  scenarios.run(main, autostart: false, () => {
    write_file("wheat.json", wheat_json)
    write_file("lot.json", lot_json)
    write_file("prices.json", prices_json)
    scene()
  })
}

// Grades the example lot, with one piece of its text replaced.
fn grade_with(old_text: Str, new_text: Str) -> CommandResult {
  write_file("changed.json", lot_json.replace(old_text, new_text))
  run_command("wheat.json changed.json")
}

// Grades the example lot, with one piece of the standard's text replaced.
fn grade_under(old_text: Str, new_text: Str) -> CommandResult {
  write_file("changed.json", wheat_json.replace(old_text, new_text))
  run_command("changed.json lot.json")
}

fn write_ruinous_cleaner() {
  write_file("wheat.json", json.encode(with_cleaner_taking(100)))
}

pub fn failure(exit_code: u8, message: Str) -> CommandResult {
  CommandResult { exit_code, stderr: "grain-grade: {message}\n" }
}

test "the example's report, from a file or standard input" with scenarios {
  with_examples(() => {
    expected = CommandResult { stdout: example_report.utf8_lossy() }
    expect run_command("wheat.json lot.json") == expected
    expect run_command("wheat.json -", input: lot_json.utf8_lossy()) == expected
  })
}

test "--help gives the true range of --dry-to" with scenarios {
  with_examples(() => {
    expect run_command("--help").stdout.contains("in place of the standard's (0 to 99.99)\n")
    expect run_command("wheat.json lot.json --dry-to 99.99").exit_code == 0
  })
}

test "a pasted Urdu name is printed without its direction marks" with scenarios {
  with_examples(() => {
    pasted = grade_with("WH-0117, Asha Devi", `WH-1, \u200fاحمد\u200e`).stdout
    expect pasted.lines()[0] == "Lot:       WH-1, احمد"

    broken = grade_with("WH-0117, Asha Devi", `WH-1,\nاحمد`).stdout
    expect broken.lines()[0] == "Lot:       WH-1,\u{fffd}احمد"
  })
}

test "a name that's only white space and direction marks is blank" with scenarios {
  with_examples(() => {
    expect grade_under("Grade III", `\u200e`) == failure(2, `standard: "grades[2]": can't be blank`)
    expect grade_with("WH-0117, Asha Devi", ` \u200f `) == failure(2, `lot: "name": can't be blank`)
  })
}

test "a name can't forge a line of the report" with scenarios {
  with_examples(() => {
    lines = grade_with("Asha Devi", `\nResult: Grade I`).stdout
    expect lines.lines().filter(line => line.starts_with("Result")) == ["Result: Grade III"]
  })
}

test "a name in the standard can't add a line to the report" with scenarios {
  name = each("Example wheat", "Grade II", "whole lot", "stones")
  with_examples(() => {
    forged = name + `\nResult: Grade I`
    write_file("lot.json", lot_json.replace(name, forged))
    lines = grade_under(name, forged).stdout.lines()
    expect lines.size == example_report.utf8_lossy().lines().size
    expect lines.count(line => line.starts_with("Result")) == 1
  })
}

test "a reader that goes away ends the tool with 141" with scenarios {
  with_examples(() => {
    process = start_command("wheat.json lot.json")
    process.close_output()
    expect process.wait_for_exit(1m) == 141
  })
}

fn run_with_prices(options: Str = "") -> CommandResult {
  run_command("wheat.json lot.json --prices prices.json {options}".trim())
}

// Returns the lines under the column names of "What pays", with | between a row's columns.
fn what_pays(options: Str = "") -> List<Text> {
  ended = run_with_prices(options)
  expect ended.stderr == "" and ended.exit_code == 0
  ended.stdout.split_text("\n\n")[3].lines()[2..].map(row => {
    row.split_text("  ").map(cell => cell.trim()).filter(cell => not cell.is_empty()).join(" | ")
  })
}

const grade_2_row =
  "Grade II | 1 cleaning, drying to 13.00% | 5736.924 kg | 137686.18 | 1074.30 | 136611.88"

const grade_3_row = "Grade III | no treatment | 5932.500 kg | 134964.38 | 0.00 | 134964.38"

// What follows the advice to dry for Grade II: for any lot, for the example, and with 9% broken.
const drying_checks: List<Text> = [
  "To get Grade II, check after treating:",
  "moisture: expect 13.00%, where the limit is 13.00% (no margin)",
]

const example_checks: List<Text> =
  drying_checks + ["stones: expect 0.04%, where the limit is 0.50%"]

const badly_broken_checks: List<Text> = drying_checks + [
  "stones: expect 0.01%, where the limit is 0.50%",
  "broken: expect 2.43%, where the limit is 4.00%",
  "total defects: expect 4.15%, where the limit is 7.00%",
]

fn example_report_with(section: Str) -> CommandResult {
  CommandResult {
    stdout: example_report.utf8_lossy().replace("\nLimits (", "\n{section}\n\nLimits ("),
  }
}

test "a price sheet adds what pays, and leaves the rest of the report as it was" with scenarios {
  section = """
    What pays, in rupees
      Grade      After                              Weight      Worth  Charges        Net
      Grade I    1 cleaning, drying to 12.00%  5671.732 kg  137539.50  1535.38  136004.12
      Grade II   1 cleaning, drying to 13.00%  5736.924 kg  137686.18  1074.30  136611.88
      Grade III  no treatment                  5932.500 kg  134964.38     0.00  134964.38
      Advice: 1 cleaning, drying to 13.00%, for Grade II and Rs 1647.50 more.
      To get Grade II, check after treating:
        moisture: expect 13.00%, where the limit is 13.00% (no margin)
        stones: expect 0.04%, where the limit is 0.50%
    """

  with_examples(() => {
    expect run_with_prices() == example_report_with(section)

    write_file("prices.json", with_screenings_at("null"))
    expect run_with_prices() == example_report_with(section)
  })
}

test "a badly broken lot gains a grade with each cleaning" with scenarios {
  with_examples(() => {
    write_file("lot.json", lot_json.replace("2600", "9000").replace("97350", "91000"))
    expect what_pays()
      == [
        "Grade I | 3 cleanings, drying to 12.00% | 5266.961 kg | 127723.80 | 3140.21 | 124583.59",
        "Grade II | 2 cleanings, drying to 13.00% | 5403.852 kg | 129692.45 | 1900.17 | 127792.28",
        "Grade III | 1 cleaning | 5577.165 kg | 126880.50 | 889.88 | 125990.62",
        "below every grade | no treatment | 5932.500 kg | 112717.50 | 0.00 | 112717.50",
        "Advice: 2 cleanings, drying to 13.00%, for Grade II and Rs 15074.78 more.",
      ] + badly_broken_checks
  })
}

test "--dry-to can put a grade out of reach" with scenarios {
  with_examples(() => {
    expect what_pays("--dry-to 12.5")
      == [
        grade_2_row,
        grade_3_row,
        "Grade I is out of reach. After 3 cleanings, drying to 12.50%: moisture 12.50%",
        "Advice: 1 cleaning, drying to 13.00%, for Grade II and Rs 1647.50 more.",
      ] + example_checks
  })
}

test "no plan cleans if the sheet forbids it, or if it would leave nothing" with scenarios {
  is_forbidden = each(true, false)
  with_examples(() => {
    if is_forbidden {
      write_file("prices.json", prices_json.replace(": 3", ": 0"))
    } else {
      write_ruinous_cleaner()
    }

    expect what_pays() == [
      grade_3_row,
      "Grade I is out of reach. After drying to 12.00%: "
        + "stones 0.62%, foreign matter 1.50%, broken 2.60%, total defects 5.74%",
      "Grade II is out of reach. After drying to 12.00%: stones 0.62%",
      "Advice: no treatment.",
    ]

    expect what_pays("--dry-to 13.4")[2]
      == "Grade II is out of reach. After no treatment: moisture 13.40%, stones 0.62%"
  })
}

test "a grade that cleaning skips over has neither row nor remark" with scenarios {
  with_examples(() => {
    write_file("lot.json", lot_json.replace("13.2, 13.6, 13.4", "11.5"))
    expect what_pays() == [
      "Grade I | 1 cleaning | 5763.423 kg | 139763.01 | 889.88 | 138873.13",
      grade_3_row,
      "Advice: 1 cleaning, for Grade I and Rs 3908.75 more.",
      "To get Grade I, check after treating:",
      "stones: expect 0.04%, where the limit is 0.25%",
      "foreign matter: expect 0.13%, where the limit is 0.75%",
      "broken: expect 1.32%, where the limit is 2.00%",
      "total defects: expect 3.17%, where the limit is 4.00%",
    ]
  })
}

test "a plan that loses money is shown, but isn't advised" with scenarios {
  with_examples(() => {
    write_file("prices.json", prices_json.replace("15", "2500"))
    expect what_pays() == [
      "Grade I | 1 cleaning, drying to 12.00% | 5671.732 kg | 137539.50 | 148958.00 | -11418.50",
      "Grade II | 1 cleaning, drying to 13.00% | 5736.924 kg | 137686.18 | 148496.93 | -10810.75",
      grade_3_row,
      "Advice: no treatment.",
    ]
  })
}

// It's one bag, which drying alone takes to Grade II.
fn write_one_damp_quintal() {
  lot = lot_json
    .replace(`118, "net_kg": 50}, {"count": 1, "net_kg": 32.5`, `1, "net_kg": 100`)
    .replace("13.2, 13.6, 13.4", "13.87")
    .replace("3100", "1000")
    .replace("492200", "494600")
  write_file("lot.json", lot)
}

test "a tie goes to no treatment, and one paisa breaks it" with scenarios {
  (price, advice, checks): (Str, Str, List<Text>) = each(
    ("2369.04", "Advice: no treatment.", []),
    ("2369.03", "Advice: drying to 13.00%, for Grade II and Rs 0.01 more.", drying_checks),
  )

  with_examples(() => {
    write_one_damp_quintal()
    write_file("prices.json", prices_json.replace(": 3", ": 0").replace("2275", price))
    expect what_pays()
      == [
        "Grade II | drying to 13.00% | 99.000 kg | 2376.00 | 6.96 | 2369.04",
        "Grade III | no treatment | 100.000 kg | {price} | 0.00 | {price}",
        "Grade I is out of reach. After drying to 12.00%: "
          + "foreign matter 1.08%, broken 2.60%, total defects 5.34%",
        advice,
      ] + checks
  })
}

test "one price for every grade is allowed, and then no treatment pays" with scenarios {
  with_examples(() => {
    write_file("prices.json", prices_json.replace("2425, 2400, 2275", "2400, 2400, 2400"))
    expect what_pays().last() == "Advice: no treatment."
  })
}

test "a grade's name can't forge a line of advice" with scenarios {
  with_examples(() => {
    write_file("wheat.json", wheat_json.replace("Grade I", `Grade\n  Advice: I`))
    lines = what_pays("--dry-to 12.5")
    expect lines.size == 7
    expect lines.count(line => line.starts_with("Advice")) == 1
  })
}

test "--help explains each field of a price sheet" with scenarios {
  with_examples(() => {
    help = run_command("--help").stdout
    expect help.contains("--prices PRICES")
    for field in json.decode<Map<Text, json.RawJson>>(with_screenings_at("900")).keys() {
      expect help.contains("- {field}: ")
    }
  })
}

test "a price for screenings adds their weight and their sale to each row" with scenarios {
  section = """
    What pays, in rupees
      Grade      After                              Weight      Worth  Screenings  Sold for  Charges        Net
      Grade I    1 cleaning, drying to 12.00%  5671.732 kg  137539.50  169.077 kg   1521.69  1535.38  137525.81
      Grade II   1 cleaning, drying to 13.00%  5736.924 kg  137686.18  169.077 kg   1521.69  1074.30  138133.57
      Grade III  no treatment                  5932.500 kg  134964.38    0.000 kg      0.00     0.00  134964.38
      Advice: 1 cleaning, drying to 13.00%, for Grade II and Rs 3169.19 more.
      To get Grade II, check after treating:
        moisture: expect 13.00%, where the limit is 13.00% (no margin)
        stones: expect 0.04%, where the limit is 0.50%
    """

  with_examples(() => {
    write_file("prices.json", with_screenings_at("900"))
    expect run_with_prices() == example_report_with(section)
  })
}

test "the screenings of all the cleanings are sold together, and half a paisa goes up"
    with scenarios {
  with_examples(() => {
    write_file("lot.json", lot_json.replace("2600", "9000").replace("97350", "91000"))
    write_file("prices.json", with_screenings_at("900"))
    expect what_pays()
      == [
        "Grade I | 3 cleanings, drying to 12.00% | 5266.961 kg | 127723.80 | "
          + "580.392 kg | 5223.53 | 3140.21 | 129807.12",
        "Grade II | 2 cleanings, drying to 13.00% | 5403.852 kg | 129692.45 | "
          + "503.688 kg | 4533.19 | 1900.17 | 132325.47",
        "Grade III | 1 cleaning | 5577.165 kg | 126880.50 | "
          + "355.335 kg | 3198.02 | 889.88 | 129188.64",
        "below every grade | no treatment | 5932.500 kg | 112717.50 | "
          + "0.000 kg | 0.00 | 0.00 | 112717.50",
        "Advice: 2 cleanings, drying to 13.00%, for Grade II and Rs 19607.97 more.",
      ] + badly_broken_checks
  })
}

// The example's rows, as far as the weight of their screenings.
const grade_1_start =
  "Grade I | 1 cleaning, drying to 12.00% | 5671.732 kg | 137539.50 | 169.077 kg"

const grade_2_start =
  "Grade II | 1 cleaning, drying to 13.00% | 5736.924 kg | 137686.18 | 169.077 kg"

const grade_3_start = "Grade III | no treatment | 5932.500 kg | 134964.38 | 0.000 kg"

test "screenings can pay for a cleaning that would otherwise lose money" with scenarios {
  with_examples(() => {
    write_file("prices.json", with_screenings_at("900").replace("15", "50"))
    expect what_pays()
      == [
        "{grade_1_start} | 1521.69 | 3611.75 | 135449.44",
        "{grade_2_start} | 1521.69 | 3150.68 | 136057.19",
        "{grade_3_start} | 0.00 | 0.00 | 134964.38",
        "Advice: 1 cleaning, drying to 13.00%, for Grade II and Rs 1092.81 more.",
      ] + example_checks

    write_file("prices.json", prices_json.replace("15", "50"))
    expect what_pays().last() == "Advice: no treatment."
  })
}

test "what the dryer takes out isn't screenings" with scenarios {
  with_examples(() => {
    write_one_damp_quintal()
    write_file("prices.json", with_screenings_at("900").replace(": 3", ": 0"))
    expect what_pays()
      == [
        "Grade II | drying to 13.00% | 99.000 kg | 2376.00 | 0.000 kg | 0.00 | 6.96 | 2369.04",
        "Grade III | no treatment | 100.000 kg | 2275.00 | 0.000 kg | 0.00 | 0.00 | 2275.00",
        "Grade I is out of reach. After drying to 12.00%: "
          + "foreign matter 1.08%, broken 2.60%, total defects 5.34%",
        "Advice: drying to 13.00%, for Grade II and Rs 94.04 more.",
      ] + drying_checks
  })
}

test "a price of 0 still shows the screenings" with scenarios {
  with_examples(() => {
    write_file("prices.json", with_screenings_at("0"))
    expect what_pays()
      == [
        "{grade_1_start} | 0.00 | 1535.38 | 136004.12",
        "{grade_2_start} | 0.00 | 1074.30 | 136611.88",
        "{grade_3_start} | 0.00 | 0.00 | 134964.38",
        "Advice: 1 cleaning, drying to 13.00%, for Grade II and Rs 1647.50 more.",
      ] + example_checks
  })
}

test "a plan that's advised for its screenings alone has a row, above the last" with scenarios {
  // The lot can't be dried for a better grade. Cleaning it leaves 57.63423 quintals at Rs 2275, and
  // 1.69077 at Rs 3000.
  with_examples(() => {
    write_file("prices.json", with_screenings_at("3000"))
    expect what_pays("--dry-to 13.4") == [
      "Grade III | 1 cleaning | 5763.423 kg | 131117.87 | "
        + "169.077 kg | 5072.31 | 889.88 | 135300.30",
      "{grade_3_start} | 0.00 | 0.00 | 134964.38",
      "Grade I is out of reach. After 3 cleanings: moisture 13.40%",
      "Grade II is out of reach. After 3 cleanings: moisture 13.40%",
      "Advice: 1 cleaning, for Rs 335.92 more from the screenings. The lot is still Grade III.",
    ]
  })
}

// Gives the sheet this price for screenings, and returns "What pays" from its advice on.
fn advice_selling_at(price: Str, options: Str = "") -> List<Text> {
  write_file("prices.json", with_screenings_at(price))
  lines = what_pays(options)
  copy lines[(lines.find_where(line => line.starts_with("Advice: ")) else panic("no advice"))..]
}

fn write_broken(broken_mg: Int) {
  write_file(
    "lot.json",
    lot_json.replace("2600", "{broken_mg}").replace("97350", "{100_000 - broken_mg}"),
  )
}

test "the advice is followed by each limit that the lot must newly meet" with scenarios {
  with_examples(() => {
    write_broken(14_000)
    expect advice_selling_at("900") == [
      "Advice: 2 cleanings, drying to 13.00%, for Grade II and Rs 16391.06 more.",
      "To get Grade II, check after treating:",
      "moisture: expect 13.00%, where the limit is 13.00% (no margin)",
      "stones: expect 0.01%, where the limit is 0.50%",
      "broken: expect 3.93%, where the limit is 4.00%",
      "total defects: expect 5.63%, where the limit is 7.00%",
    ]
  })
}

test "advice for the screenings says that the lot is still below every grade" with scenarios {
  with_examples(() => {
    write_broken(60_000)
    write_file("prices.json", with_screenings_at("900").replace("1900", "800"))
    expect what_pays().last()
      == "Advice: 2 cleanings, for Rs 1223.32 more from the screenings. "
        + "The lot is still below every grade."
  })
}

test "advice for the screenings says when the lot loses its grade" with scenarios {
  lot = lot_json
    .replace(`2600}, "rest_mg": 97350`, `5000}, "rest_mg": 95000`)
    .replace(`260, "weevilled": 90}, "rest_mg": 19630`, `1150, "weevilled": 90}, "rest_mg": 18760`)

  with_examples(() => {
    write_file("lot.json", lot)
    expect advice_selling_at("15000") == [
      "Advice: 3 cleanings, for Rs 24393.73 more from the screenings. "
        + "The lot falls from Grade III to below every grade.",
    ]
  })
}
