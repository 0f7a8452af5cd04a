// These tests run the real main on a simulated machine.
import server/scenarios { CommandResult, run_command, start_command, write_file }
import ./examples { lot_json, wheat, wheat_json }

const example_report: [u8] = embed "../examples/report.txt"

fn with_examples(scene: fn()) {
  scenarios.run(main, autostart: false, () => {
    write_file("wheat.json", wheat_json)
    write_file("lot.json", lot_json)
    scene()
  })
}

// Grades the example lot, with one piece of its text replaced.
fn grade_with(old_text: Str, new_text: Str) -> CommandResult {
  write_file("changed.json", lot_json.replace(old_text, new_text))
  run_command("wheat.json changed.json")
}

fn failure(exit_code: u8, message: Str) -> CommandResult {
  CommandResult { exit_code, stderr: "grain-grade: {message}\n" }
}

test "the example's report, from a file or standard input" with scenarios {
  with_examples(() => {
    expected = CommandResult { stdout: example_report.utf8_lossy() }
    expect run_command("wheat.json lot.json") == expected
    expect run_command("wheat.json -", input: lot_json.utf8_lossy()) == expected
  })
}

test "a lot below every grade still gets its report" with scenarios {
  with_examples(() => {
    ended = grade_with("13.2, 13.6, 13.4", "14, 14, 14.01")
    expect ended.exit_code == 0
    expect ended.stdout.contains("Result: below every grade\nIt missed Grade III because of:\n")
    expect ended.stdout.contains("  moisture: 14.01% of wet weight, where the limit is 14.00%\n")
  })
}

test "a lot of the best grade is blamed for nothing" with scenarios {
  with_examples(() => {
    write_file(
      "wheat.json",
      wheat_json
        .replace("[12,", "[14,")
        .replace("[0.25,", "[1,")
        .replace("[0.75,", "[2,")
        .replace("[2, 4,", "[4, 4,")
        .replace("[4, 7,", "[7, 7,"),
    )
    expect run_command("wheat.json lot.json").stdout
      .contains("Result: Grade I\nIt meets every limit of the best grade.\n")
  })
}

test "--dry-to chooses how far to dry" with scenarios {
  with_examples(() => {
    expect run_command("wheat.json lot.json --dry-to 13").stdout
      .contains("drying to 13.00%  Grade III  stones 0.62%     5905.224 kg")
    expect run_command("wheat.json lot.json --dry-to 13.4").stdout
      .contains("The lot is dry enough that drying to 13.40% would change nothing.")
    expect run_command("wheat.json lot.json --dry-to 100").exit_code == 2
  })
}

test "a lot that cleans to nothing gets no forecast of a grade" with scenarios {
  with_examples(() => {
    var ruinous = wheat()
    ruinous.cleaning.sound_loss_percent = 100
    for defect in ruinous.stages.flat_map(stage => stage.defects) {
      ruinous.cleaning.removes_percent[Text(defect)] = 100
    }

    write_file("wheat.json", json.encode(ruinous))
    printed = run_command("wheat.json lot.json").stdout
    expect printed.contains("  Cleaning would leave nothing.\n")
    expect not printed.contains("  cleaning  ")
  })
}

test "no grade is printed if the weights don't add up" with scenarios {
  with_examples(() => {
    refused = `no grade issued: the "clean grain" sample weighed 100000 mg, but `
    expect grade_with("97350", "97199")
      == failure(1, refused + "its portions are 201 mg short, and only 200 mg may be lost")
    expect grade_with("97350", "97401") == failure(1, refused + "its portions add up to 100001 mg")
    expect grade_with(`4400}, "rest_mg": 492200`, `406900}, "rest_mg": 90000`)
      == failure(1, refused + "the sample before it left only 90000 mg")
  })
}

test "bad input is named, with its file" with scenarios {
  with_examples(() => {
    expect run_command("x lot.json") == failure(2, `standard: "x": no such file or folder`)
    expect grade_with("13.6", "100") == failure(2, `lot: "moisture_percent[1]": must be below 100`)
    expect grade_with("weevilled", "weevils")
      == failure(2, `lot: "weevils" isn't picked from the "whole kernels" sample`)

    write_file("wheat.json", wheat_json.replace("Grade III", "Grade II"))
    expect run_command("wheat.json lot.json")
      == failure(2, `standard: the grade "Grade II" is listed twice`)
  })
}

test "a name can't forge a line of the report" with scenarios {
  with_examples(() => {
    lines = grade_with("Asha Devi", `\nResult: Grade I`).stdout
    expect lines.lines().filter(line => line.starts_with("Result")) == ["Result: Grade III"]
  })
}

test "a reader that goes away ends the tool with 141" with scenarios {
  with_examples(() => {
    process = start_command("wheat.json lot.json")
    process.close_output()
    expect process.wait_for_exit(1m) == 141
  })
}
