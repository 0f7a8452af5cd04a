// What the command's report says of a lot's grade, and of the grade to expect after treatment.
import server/scenarios
import ../../examples { JsonFile, lot_file, wheat, wheat_file, with_cleaner_taking }
import ../../standard { Standard }
import ./main { advise, all_broken, grade, with_last_sample, with_readings }

test "a lot below every grade still gets its report" with scenarios {
  ended = grade(lot: with_readings("[14, 14, 14.01]"))
  expect ended.exit_code == 0
  expect ended.stdout.contains("Result: below every grade\nIt missed Grade III because of:\n")
  expect ended.stdout.contains("  moisture: 14.01% of wet weight, where the limit is 14.00%\n")
}

test "an all-broken lot gets its report, and what was lost is no defect" with scenarios {
  (broken_mg, found, cleaned) =
    each((100_000, "100.00%", "2928.816 kg"), (99_950, "99.95%", "2930.271 kg"))
  ended = grade(lot: all_broken(broken_mg))
  expect ended.stderr == "" and ended.exit_code == 0
  expect ended.stdout.contains(
    "Result: below every grade\nIt missed Grade III because of:\n"
      + "  broken: {found} of clean grain, where the limit is 6.00%\n\n"
  )

  rows = ended.stdout.lines().map(row => row.words().list().join(" "))
  expect rows.has("damaged clean grain 0.00% 2.00% 4.00% 6.00%")
  expect rows.has("damaged whole kernels 0 0.00% 0.00%")
  expect rows.any(row => row.starts_with("cleaning ") and row.contains("% {cleaned} "))
}

test "a lot of the best grade is blamed for nothing" with scenarios {
  lenient = wheat_file
    .set("max_moisture_percent", "[14, 14, 14]")
    .set("factors[0].max_percent", "[1, 1, 1]")
    .set("factors[1].max_percent", "[2, 2, 2.5]")
    .set("factors[2].max_percent", "[4, 4, 6]")
    .set("factors[3].max_percent", "[4, 4, 6]")
    .set("factors[4].max_percent", "[7, 7, null]")
  expect grade(lenient).stdout
    .contains("Result: Grade I\nIt meets every limit of the best grade.\n")
}

test "one reading is shown alone, and equal ones as a range" with scenarios {
  expect grade(lot: with_readings("[13.4]")).stdout
    .contains("\nMoisture:  1 reading, 13.40%\n\nResult: Grade III\n")
  expect grade(lot: with_readings("[13.4, 13.4]")).stdout
    .contains("\nMoisture:  2 readings, from 13.40% to 13.40%\n")
}

// Defects that aren't graded

fn overlooking_weevils() -> Standard {
  var standard = wheat()
  for edit factor in standard.factors { factor.defects.retain(defect => defect != "weevilled") }
  standard
}

const weevil_remark = "Not graded, since no factor counts it: weevilled, 47.97% of the lot"

test "a defect that's found but not graded is named with the result" with scenarios {
  (weevilled_mg, remark) = each((10_000, "\n{weevil_remark}"), (0, ""))
  paragraph = """
    Result: Grade III
    It missed Grade II because of:
      moisture: 13.40% of wet weight, where the limit is 13.00%
      stones: 0.62% of whole lot, where the limit is 0.50%
    """

  (standard, lot) = (JsonFile.of(overlooking_weevils()), with_last_sample(20_000, weevilled_mg))
  ended = each(grade(standard, lot), advise(standard, lot))
  expect ended.stdout.split_text("\n\n")[1] == paragraph + remark
}

test "a lot of the best grade is told what wasn't graded too" with scenarios {
  var lenient = overlooking_weevils()
  lenient.max_moisture_percent = [14, 14, 14]
  for edit factor in lenient.factors { factor.max_percent = [7, 7, 7] }

  expect grade(JsonFile.of(lenient), with_last_sample(20_000, 10_000)).stdout.split_text("\n\n")[1]
    == "Result: Grade I\nIt meets every limit of the best grade.\n{weevil_remark}"
}

test "with no factors, moisture alone decides, and every defect is named" with scenarios {
  ended = advise(wheat_file.set("factors", "[]"))
  expect ended.stdout.contains("\n  Advice: drying to 13.00%, for Grade II and Rs 6571.16 more.\n")
  expect ended.stdout.split_text("\n\n")[1] == """
    Result: Grade III
    It missed Grade II because of:
      moisture: 13.40% of wet weight, where the limit is 13.00%
    Not graded, since no factor counts it: stones, 0.62% of the lot
    Not graded, since no factor counts it: chaff, 0.88% of the lot
    Not graded, since no factor counts it: broken, 2.57% of the lot
    Not graded, since no factor counts it: damaged, 1.25% of the lot
    Not graded, since no factor counts it: weevilled, 0.44% of the lot
    """
}

// Forecasts

test "--dry-to chooses how far to dry" with scenarios {
  expect grade(options: "--dry-to 13").stdout
    .contains("drying to 13.00%  Grade III  stones 0.62%     5905.224 kg")
  expect grade(options: "--dry-to 0").stdout
    .contains("drying to 0.00%  Grade III  stones 0.62%     5137.545 kg")
  expect grade(options: "--dry-to 13.4").stdout
    .contains("Drying to 13.40% would change nothing, since the lot is at 13.40%.")
  expect grade(options: "--dry-to 100").exit_code == 2
}

test "a lot that's downgraded for moisture isn't called dry enough" with scenarios {
  printed = grade(options: "--dry-to 14").stdout
  expect printed.contains("  moisture: 13.40% of wet weight, where the limit is 13.00%\n")
  expect printed.contains(
    "169.077 kg\n  Drying to 14.00% would change nothing, since the lot is at 13.40%.\n\n"
  )
}

test "a lot that cleans to nothing gets no forecast of a grade" with scenarios {
  printed = grade(JsonFile.of(with_cleaner_taking(100))).stdout
  expect printed.contains("  Cleaning would leave nothing.\n")
  expect not printed.contains("  cleaning  ")
}
