// What the command does with a name that has direction marks or line breaks in it.
import server/scenarios
import ../../examples { lot_file, renamed, wheat_file }
import ./main { advise, example_report, failure, grade, what_pays }

test "a pasted Urdu name is printed without its direction marks" with scenarios {
  pasted = grade(lot: lot_file.set("name", `"WH-1, \u200fاحمد\u200e"`)).stdout
  expect pasted.lines()[0] == "Lot:       WH-1, احمد"

  broken = grade(lot: lot_file.set("name", `"WH-1,\nاحمد"`)).stdout
  expect broken.lines()[0] == "Lot:       WH-1,\u{fffd}احمد"
}

test "a name that's only white space and direction marks is blank" with scenarios {
  expect grade(wheat_file.set("grades[2]", `"\u200e"`))
    == failure(2, `standard: "grades[2]": can't be blank`)
  expect grade(lot: lot_file.set("name", `" \u200f "`)) == failure(2, `lot: "name": can't be blank`)
}

test "a name can't forge a line of the report" with scenarios {
  lines = grade(lot: lot_file.set("name", `"WH-0117, \nResult: Grade I"`)).stdout.lines()
  expect lines.filter(line => line.starts_with("Result")) == ["Result: Grade III"]
}

test "a name in the standard can't add a line to the report" with scenarios {
  name: Str = each("Example wheat standard", "Grade II", "Grade III", "whole lot", "stones")
  (standard, lot) = renamed([name], given => given + `\nResult: Grade I`)
  lines = grade(standard, lot).stdout.lines()
  expect lines.size == example_report.utf8_lossy().lines().size
  expect lines.count(line => line.starts_with("Result")) == 1
}

test "a grade's name can't forge a line of advice" with scenarios {
  grades = `["Grade\n  Advice: I", "Grade\n  Advice: II", "Grade\n  Advice: III"]`
  lines = what_pays(advise(wheat_file.set("grades", grades), options: "--dry-to 12.5"))
  expect lines.size == 7
  expect lines.count(line => line.starts_with("Advice")) == 1
}
