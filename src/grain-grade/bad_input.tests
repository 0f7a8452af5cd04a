// What the command says of a file that's wrong.
import server/scenarios { CommandResult }
import ../../examples { JsonFile, lot_file, prices_file, renamed, wheat, wheat_file }
import ./main { advise, command, failure, grade, with_last_sample, with_readings }

fn bad_input(file: Str, problem: Str) -> CommandResult { failure(2, "{file}: {problem}") }

// What's said of the file's unknown field, "x", which is told by where it is.
fn unknown_x(file: JsonFile) -> Text {
  for at, line in file.text.lines() {
    column = line.find_bytes(`"x"`) else continue
    return "line {at + 1}: the name at column {column + 1} isn't allowed here"
  }

  panic("the file has no such field")
}

// Any file

test "bad input is named, with its file" with scenarios {
  expect command("x lot.json") == bad_input("standard", `"x": no such file or folder`)
  expect grade(lot: lot_file.set("moisture_percent[1]", "100"))
    == bad_input("lot", `"moisture_percent[1]": must be below 100`)

  (_, misspelled) = renamed(["weevilled"], _ => "weevils")
  expect grade(lot: misspelled)
    == bad_input("lot", `"weevils" isn't picked from the "whole kernels" sample`)
  expect grade(wheat_file.set("grades[2]", `"Grade II"`))
    == bad_input("standard", `the grade "Grade II" is listed twice`)
}

test "an unknown field is refused, in either file" with scenarios {
  (standard, lot) = (wheat_file.add("x", "0"), lot_file.add("samples[1].x", "0"))
  expect grade(standard) == bad_input("standard", unknown_x(standard))
  expect grade(lot: lot) == bad_input("lot", `"samples[1]": ` + unknown_x(lot))
}

test "a moisture that's out of range is told a bound that's true, wherever it's given"
    with scenarios {
  (value, bound) = each(
    ("-0.01", "must be at least 0"),
    ("100", "must be below 100"),
    ("100.01", "must be below 100"),
  )

  ended = each(
    grade(options: "--dry-to {value}"),
    grade(lot: lot_file.set("moisture_percent[1]", value)),
    grade(wheat_file.set("dry_to_percent", value)),
  )

  expect ended.exit_code == 2
  expect ended.stderr.contains(bound)
}

// The standard

test "a standard's fault is explained" with scenarios {
  (standard, problem) = each(
    (wheat_file.set("grades", "[]"), "there are no grades"),
    (wheat_file.set("grades[2]", `" "`), `"grades[2]": can't be blank`),
    (
      wheat_file.set("factors[4].max_percent", "[4, 7]"),
      `"total defects" needs one limit for each grade, which is 3, but has 2`,
    ),
    (wheat_file.set("factors[0].defects", "[]"), `"stones" counts no defects`),
    (
      wheat_file.set("factors[0].defects", `["Stones"]`),
      `"stones" names "Stones", which no stage picks out`,
    ),
    (
      wheat_file.set("factors[2].basis", `"Clean grain"`).set("factors[3].basis", `"Clean grain"`),
      `the basis of "broken" is "Clean grain", which isn't a stage`,
    ),
    (
      wheat_file.set("factors[2].basis", `"whole kernels"`),
      `"broken" counts "broken", which is picked out before its basis`,
    ),
    (wheat_file.remove("dry_to_percent"), `"dry_to_percent": is needed`),
    (wheat_file.remove("cleaning.sound_loss_percent"), `"cleaning.sound_loss_percent": is needed`),
  )

  expect grade(standard) == bad_input("standard", problem)
}

test "a least weight is a whole number from 0" with scenarios {
  (value, problem) = each(("-1", "must be at least 0"), ("0.5", "must be a whole number"))
  expect grade(wheat_file.set("stages[2].min_sample_mg", value))
    == bad_input("standard", `"stages[2].min_sample_mg": ` + problem)
}

test "a mistyped limit can't give wet grain the best grade" with scenarios {
  (standard, lot) = (wheat_file.set("max_moisture_percent", "[21, 13, 14]"), with_readings("[20]"))
  expect each(grade(standard, lot), advise(standard, lot))
    == bad_input("standard", `"moisture" allows 21.00% for Grade I, but only 13.00% for Grade II`)
}

test "grades that are listed worst first are bad input" with scenarios {
  var backward = wheat()
  backward.grades.reverse()
  backward.max_moisture_percent.reverse()
  for edit factor in backward.factors { factor.max_percent.reverse() }

  expect grade(JsonFile.of(backward))
    == bad_input("standard", `"moisture" allows 14.00% for Grade III, but only 13.00% for Grade II`)
}

test "no limit is looser than any number, and equal limits are allowed" with scenarios {
  expect grade(wheat_file.set("factors[4].max_percent", "[4, null, 7]")) == bad_input(
    "standard",
    `"total defects" has no limit for Grade II, but allows only 7.00% for Grade III`,
  )
  expect grade(wheat_file.set("max_moisture_percent", "[13, 13, 14]")).stdout
    .contains("\nResult: Grade III\n")
}

test "a misspelled least weight is refused, and the right spelling is offered" with scenarios {
  ended =
    grade(wheat_file.remove("stages[2].min_sample_mg").add("stages[2].min_sample_mgs", "10000"))
  expect ended.exit_code == 2 and ended.stdout == ""
  expect ended.stderr.starts_with("grain-grade: standard: ")
  expect ended.stderr.ends_with("min_sample_mgs isn't allowed here. Did you mean min_sample_mg?\n")
}

// The lot

test "a record that leaves something out gets no grade" with scenarios {
  no_chaff = lot_file.remove("samples[0].picked_mg.chaff").set("samples[0].rest_mg", "496600")
  expect grade(lot: no_chaff) == bad_input(
    "lot",
    `the "whole lot" sample has no weight for "chaff" (enter 0 if there was none)`,
  )

  expect grade(lot: lot_file.remove("samples[1]"))
    == bad_input("lot", "there must be one sample for each stage, which is 3, but the lot has 2")
  expect grade(lot: lot_file.remove("samples[1].rest_mg"))
    == bad_input("lot", `"samples[1].rest_mg": is needed`)
}

test "a sample of 0 mg must follow a rest of 0 mg" with scenarios {
  (lot, stage) = each(
    (with_last_sample(0), "whole kernels"),
    (lot_file.set("samples[0].weight_mg", "0"), "whole lot"),
  )

  expect grade(lot: lot) == bad_input(
    "lot",
    "the \"{stage}\" sample weighs 0 mg, though there was grain to take it from",
  )
}

// The price sheet

test "a bad sheet is explained, even if the lot would be refused" with scenarios {
  lot = each(lot_file, with_readings("[12, 14.01]"))
  with_x = prices_file.add("x", "0")
  (prices, problem) = each(
    (
      prices_file.remove("per_quintal[2]"),
      "there must be one price for each grade, which is 3, but the sheet has 2",
    ),
    (
      prices_file.set("per_quintal[1]", "2426"),
      "the price 2426.00 is higher than the one before it, which is 2425.00",
    ),
    (
      prices_file.set("below_grade_per_quintal", "2275.01"),
      "the price 2275.01 is higher than the one before it, which is 2275.00",
    ),
    (prices_file.set("max_cleanings", "6"), `"max_cleanings": must be 0 to 5`),
    (
      prices_file.set("drying_per_quintal_point", "8.125"),
      `"drying_per_quintal_point": must have at most 2 digits after the point`,
    ),
    (with_x, unknown_x(with_x)),
  )

  expect advise(lot: lot, prices: prices) == bad_input("prices", problem)
}

test "a bad price for screenings is a bad sheet" with scenarios {
  (price, problem) = each(
    ("-1", "must be 0 to 1000000"),
    ("900.125", "must have at most 2 digits after the point"),
    ("1000000.01", "must be 0 to 1000000"),
  )

  expect advise(prices: prices_file.add("screenings_per_quintal", price))
    == bad_input("prices", `"screenings_per_quintal": ` + problem)
}

test "a sheet that can't be read is bad input" with scenarios {
  expect grade(options: "--prices x") == bad_input("prices", `"x": no such file or folder`)
}

// Several files

test "a bad standard is named before a bad sheet, and that before a bad record" with scenarios {
  lot = lot_file.remove("samples[0].picked_mg.chaff")
  prices = prices_file.set("per_quintal[1]", "2426")
  expect advise(lot: lot, prices: prices)
    == bad_input("prices", "the price 2426.00 is higher than the one before it, which is 2425.00")
  expect advise(wheat_file.set("max_moisture_percent", "[21, 13, 14]"), lot, prices)
    == bad_input("standard", `"moisture" allows 21.00% for Grade I, but only 13.00% for Grade II`)
}
