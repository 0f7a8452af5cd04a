// Runs the real main on a simulated machine. This file has the helpers that the command's tests
// share, and the tests of its command line. Each other subject has a file beside it.
import server/scenarios { CommandResult, run_command, start_command, write_file }
import ../../examples { JsonFile, lot_file, prices_file, wheat_file }

pub const example_report: [u8] = embed "../../examples/report.txt"

// Running the command, and reading its answer

// Runs the command on a machine that has these as wheat.json, lot.json and prices.json.
pub fn command(
  arguments: Str,
  standard: JsonFile = wheat_file,
  lot: JsonFile = lot_file,
  prices: JsonFile = prices_file,
  input: Str = "",
) -> CommandResult {
  var ended = CommandResult {}
  scenarios.run(main, autostart: false, () => {
    write_file("wheat.json", standard.text)
    write_file("lot.json", lot.text)
    write_file("prices.json", prices.text)
    ended = run_command(arguments, input)
  })

  ended
}

pub fn grade(
  standard: JsonFile = wheat_file,
  lot: JsonFile = lot_file,
  options: Str = "",
) -> CommandResult {
  command("wheat.json lot.json {options}", standard, lot)
}

pub fn advise(
  standard: JsonFile = wheat_file,
  lot: JsonFile = lot_file,
  prices: JsonFile = prices_file,
  options: Str = "",
) -> CommandResult {
  command("wheat.json lot.json --prices prices.json {options}", standard, lot, prices)
}

pub fn failure(exit_code: u8, message: Str) -> CommandResult {
  CommandResult { exit_code, stderr: "grain-grade: {message}\n" }
}

// Returns the lines under the column names of "What pays", with | between a row's columns.
pub fn what_pays(ended: CommandResult) -> List<Text> {
  expect ended.stderr == "" and ended.exit_code == 0
  ended.stdout.split_text("\n\n")[3].lines()[2..].map(row => {
    row.split_text("  ").map(cell => cell.trim()).filter(cell => not cell.is_empty()).join(" | ")
  })
}

// The example lot, changed in ways that several subjects need

pub fn with_readings(readings: Str) -> JsonFile { lot_file.set("moisture_percent", readings) }

// This much of the second sample's 100,000 mg is broken, and nothing is lost.
pub fn with_broken(broken_mg: Int, lot: JsonFile = lot_file) -> JsonFile {
  lot
    .set("samples[1].picked_mg.broken", "{broken_mg}")
    .set("samples[1].rest_mg", "{100_000 - broken_mg}")
}

// Nothing in the last sample is damaged, and nothing is lost.
pub fn with_last_sample(weight_mg: Int, weevilled_mg: Int = 0) -> JsonFile {
  lot_file
    .set("samples[2].weight_mg", "{weight_mg}")
    .set("samples[2].picked_mg.damaged", "0")
    .set("samples[2].picked_mg.weevilled", "{weevilled_mg}")
    .set("samples[2].rest_mg", "{weight_mg - weevilled_mg}")
}

// The second sample has no rest, so whatever isn't broken was lost, and the last one is empty.
pub fn all_broken(broken_mg: Int) -> JsonFile {
  with_broken(broken_mg, with_last_sample(0)).set("samples[1].rest_mg", "0")
}

// The command line

test "the example's report, from a file or standard input" with scenarios {
  expected = CommandResult { stdout: example_report.utf8_lossy() }
  expect command("wheat.json lot.json") == expected
  expect command("wheat.json -", input: lot_file.text) == expected
}

test "--help gives the true range of --dry-to" with scenarios {
  expect command("--help").stdout.contains("in place of the standard's (0 to 99.99)\n")
  expect grade(options: "--dry-to 99.99").exit_code == 0
}

test "--help explains each field of a price sheet" with scenarios {
  help = command("--help").stdout
  expect help.contains("--prices PRICES")

  full_sheet = prices_file.add("screenings_per_quintal", "900")
  for field in full_sheet.decode<Map<Text, json.RawJson>>().keys() {
    expect help.contains("- {field}: ")
  }
}

test "a reader that goes away ends the tool with 141" with scenarios {
  scenarios.run(main, autostart: false, () => {
    write_file("wheat.json", wheat_file.text)
    write_file("lot.json", lot_file.text)
    process = start_command("wheat.json lot.json")
    process.close_output()
    expect process.wait_for_exit(1m) == 141
  })
}
