// Runs the real main on a simulated machine. This file has the helpers that the command's tests
// share, and the tests of its command line. Each other subject has a file beside it.
import server/scenarios { CommandResult, run_command, start_command, write_file }
import ../../examples {
  JsonFile, lot_file, lot_json, prices_file, prices_json, wheat, wheat_file, wheat_json,
  with_cleaner_taking, with_screenings_at,
}

pub const example_report: [u8] = embed "../../examples/report.txt"

// Runs the command on a machine that has these as wheat.json, lot.json and prices.json.
pub fn command(
  arguments: Str,
  standard: JsonFile = wheat_file,
  lot: JsonFile = lot_file,
  prices: JsonFile = prices_file,
  input: Str = "",
) -> CommandResult {
  var ended = CommandResult {}
  scenarios.run(main, autostart: false, () => {
    write_file("wheat.json", standard.text)
    write_file("lot.json", lot.text)
    write_file("prices.json", prices.text)
    ended = run_command(arguments, input)
  })

  ended
}

pub fn grade(
  standard: JsonFile = wheat_file,
  lot: JsonFile = lot_file,
  options: Str = "",
) -> CommandResult {
  command("wheat.json lot.json {options}", standard, lot)
}

pub fn advise(
  standard: JsonFile = wheat_file,
  lot: JsonFile = lot_file,
  prices: JsonFile = prices_file,
  options: Str = "",
) -> CommandResult {
  command("wheat.json lot.json --prices prices.json {options}", standard, lot, prices)
}

// Returns the lines under the column names of "What pays", with | between a row's columns.
pub fn what_pays(ended: CommandResult) -> List<Text> {
  expect ended.stderr == "" and ended.exit_code == 0
  ended.stdout.split_text("\n\n")[3].lines()[2..].map(row => {
    row.split_text("  ").map(cell => cell.trim()).filter(cell => not cell.is_empty()).join(" | ")
  })
}

// The example lot, changed in ways that several subjects need

pub fn with_readings(readings: Str) -> JsonFile { lot_file.set("moisture_percent", readings) }

// This much of the second sample's 100,000 mg is broken, and nothing is lost.
pub fn with_broken(broken_mg: Int, lot: JsonFile = lot_file) -> JsonFile {
  lot
    .set("samples[1].picked_mg.broken", "{broken_mg}")
    .set("samples[1].rest_mg", "{100_000 - broken_mg}")
}

// Nothing in the last sample is damaged, and nothing is lost.
pub fn with_last_sample(weight_mg: Int, weevilled_mg: Int = 0) -> JsonFile {
  lot_file
    .set("samples[2].weight_mg", "{weight_mg}")
    .set("samples[2].picked_mg.damaged", "0")
    .set("samples[2].picked_mg.weevilled", "{weevilled_mg}")
    .set("samples[2].rest_mg", "{weight_mg - weevilled_mg}")
}

// The second sample has no rest, so whatever isn't broken was lost, and the last one is empty.
pub fn all_broken(broken_mg: Int) -> JsonFile {
  with_broken(broken_mg, with_last_sample(0)).set("samples[1].rest_mg", "0")
}

fn with_examples(scene: fn()) {
  scenarios.run(main, autostart: false, () => {
    write_file("wheat.json", wheat_json)
    write_file("lot.json", lot_json)
    write_file("prices.json", prices_json)
    scene()
  })
}

// Grades the example lot, with one piece of its text replaced.
fn grade_with(old_text: Str, new_text: Str) -> CommandResult {
  write_file("changed.json", lot_json.replace(old_text, new_text))
  run_command("wheat.json changed.json")
}

// Grades the example lot, with one piece of the standard's text replaced.
fn grade_under(old_text: Str, new_text: Str) -> CommandResult {
  write_file("changed.json", wheat_json.replace(old_text, new_text))
  run_command("changed.json lot.json")
}

pub fn failure(exit_code: u8, message: Str) -> CommandResult {
  CommandResult { exit_code, stderr: "grain-grade: {message}\n" }
}

test "the example's report, from a file or standard input" with scenarios {
  with_examples(() => {
    expected = CommandResult { stdout: example_report.utf8_lossy() }
    expect run_command("wheat.json lot.json") == expected
    expect run_command("wheat.json -", input: lot_json.utf8_lossy()) == expected
  })
}

test "--help gives the true range of --dry-to" with scenarios {
  with_examples(() => {
    expect run_command("--help").stdout.contains("in place of the standard's (0 to 99.99)\n")
    expect run_command("wheat.json lot.json --dry-to 99.99").exit_code == 0
  })
}

test "a pasted Urdu name is printed without its direction marks" with scenarios {
  with_examples(() => {
    pasted = grade_with("WH-0117, Asha Devi", `WH-1, \u200fاحمد\u200e`).stdout
    expect pasted.lines()[0] == "Lot:       WH-1, احمد"

    broken = grade_with("WH-0117, Asha Devi", `WH-1,\nاحمد`).stdout
    expect broken.lines()[0] == "Lot:       WH-1,\u{fffd}احمد"
  })
}

test "a name that's only white space and direction marks is blank" with scenarios {
  with_examples(() => {
    expect grade_under("Grade III", `\u200e`) == failure(2, `standard: "grades[2]": can't be blank`)
    expect grade_with("WH-0117, Asha Devi", ` \u200f `) == failure(2, `lot: "name": can't be blank`)
  })
}

test "a name can't forge a line of the report" with scenarios {
  with_examples(() => {
    lines = grade_with("Asha Devi", `\nResult: Grade I`).stdout
    expect lines.lines().filter(line => line.starts_with("Result")) == ["Result: Grade III"]
  })
}

test "a name in the standard can't add a line to the report" with scenarios {
  name = each("Example wheat", "Grade II", "whole lot", "stones")
  with_examples(() => {
    forged = name + `\nResult: Grade I`
    write_file("lot.json", lot_json.replace(name, forged))
    lines = grade_under(name, forged).stdout.lines()
    expect lines.size == example_report.utf8_lossy().lines().size
    expect lines.count(line => line.starts_with("Result")) == 1
  })
}

test "a reader that goes away ends the tool with 141" with scenarios {
  with_examples(() => {
    process = start_command("wheat.json lot.json")
    process.close_output()
    expect process.wait_for_exit(1m) == 141
  })
}

test "a grade's name can't forge a line of advice" with scenarios {
  grades = `["Grade\n  Advice: I", "Grade\n  Advice: II", "Grade\n  Advice: III"]`
  lines = what_pays(advise(wheat_file.set("grades", grades), options: "--dry-to 12.5"))
  expect lines.size == 7
  expect lines.count(line => line.starts_with("Advice")) == 1
}

test "--help explains each field of a price sheet" with scenarios {
  with_examples(() => {
    help = run_command("--help").stdout
    expect help.contains("--prices PRICES")
    for field in json.decode<Map<Text, json.RawJson>>(with_screenings_at("900")).keys() {
      expect help.contains("- {field}: ")
    }
  })
}
