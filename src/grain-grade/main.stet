// The command that drives the library: it reads a standard and a lot, and prints the report.
import cli
import io
import json
import system
import grain_grade/fraction { Moisture }
import grain_grade/lot { Lot }
import grain_grade/prices { Prices, PricesError }
import grain_grade/report { report, report_with_advice }
import grain_grade/sampling { RecordError, Refusal }
import grain_grade/standard { Standard, StandardError }

// Grades a lot of grain, and says what decided its grade and what treating it could achieve.
//
// With a price sheet, it also says which treatment pays. Money is in rupees, from 0 to 1000000,
// with at most two decimals, and a quintal is 100 kg. A sheet needs all of these fields:
// - per_quintal: a price for each grade, best first, and none higher than the one before it
// - below_grade_per_quintal: the price below every grade, which is no higher than those
// - cleaning_per_quintal: charged at each cleaning, on the weight that goes into it
// - drying_per_quintal_point: charged on the weight into the dryer, for each point taken out
// - max_cleanings: how many times a lot may be cleaned, from 0 to 5
// It may also have this one, which adds what the cleaner takes out, and its sale, to each plan:
// - screenings_per_quintal: what the screenings sell for, or null if they aren't counted
// There's a sheet with made-up prices in examples/prices.json.
//
data Options {
  standard: cli.File,   // the grades and their limits, as JSON
  lot: cli.FileOrDash,  // the inspector's record, as JSON, or - for standard input
  dry_to: Moisture?,    // forecast drying to this moisture, in place of the standard's
  prices: cli.File?,    // the price sheet, as JSON, for advice on which treatment pays
}

Options is cli.Cli {
  standard as "STANDARD", lot as "LOT", dry_to as "--dry-to PERCENT", prices as "--prices PRICES"
}

table Ending  | exit_code: u8 {
  no_grade    | 1
  bad_input   | 2
  lost_output | 3
}

data Failure { ending: Ending, message: Text }

fn bad_input(file: Str, problem: Str) -> never {
  fail Failure { ending: :bad_input, message: "{file}: {problem}" }
}

// An unknown field is refused, so that a misspelled one can't go unnoticed.
fn read_json<T: json.Json + Owned>(path: Path?, role: Str) -> T {
  bytes = io.reader_or_stdin(path).read_all() catch e { bad_input(role, "{e}") }
  json.decode_strict<T>(bytes) catch e { bad_input(role, "{e}") }
}

fn run(options: Options) {
  var standard = read_json<Standard>(options.standard.path(), "standard")
  if options.dry_to is some(target) { standard.dry_to_percent = target }
  lot = read_json<Lot>(options.lot.path(), "lot")
  sheet = options.prices.map(file => read_json<Prices>(file.path(), "prices"))

  text = match sheet {
    some(prices) => report_with_advice(standard, lot, prices)
    none => report(standard, lot)
  } catch e {
    match e {
      StandardError(problem) => bad_input("standard", "{problem}")
      PricesError(problem) => bad_input("prices", "{problem}")
      RecordError(problem) => bad_input("lot", "{problem}")
      Refusal(refusal) => fail Failure { ending: :no_grade, message: "no grade issued: {refusal}" }
    }
  }

  io.with_stdout(add => add(text)) catch e {
    fail Failure { ending: :lost_output, message: "the report is incomplete: {e}" }
  }
}

fn main() -> u8 {
  options = cli.read<Options>("grain-grade") catch e { return cli.report(e) }
  run(options) catch failure {
    message = system.unquoted_line(failure.message)
    return io.report(failure.ending.exit_code, "grain-grade: {message}")
  }

  0
}
