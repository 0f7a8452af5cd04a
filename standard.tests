import ./examples { wheat, wheat_file }

fn validate_changed(change: fn(edit Standard)) {
  var changed = wheat()
  change(edit changed)
  changed.validate()
}

test "the example is a valid standard, and null is no limit" {
  wheat().validate()
  expect wheat().factors[4].max_percent[2] is none
}

test "a standard needs grades and stages" {
  expect validate_changed(s => s.grades.clear()) fails :no_grades
  expect validate_changed(s => s.stages.clear()) fails :no_stages
  expect "{StandardError.no_stages}" == "there are no stages"
}

test "no name is used twice" {
  expect validate_changed(s => s.grades[2] = "Grade I") fails :repeated_name("grade", "Grade I")
  expect validate_changed(s => s.stages[1].name = "whole lot") fails :repeated_name("stage", _)
  expect validate_changed(s => s.stages[2].defects.push("chaff")) fails :repeated_name(_, "chaff")
  expect validate_changed(s => s.factors[0].name = "moisture") fails :repeated_name("factor", _)
  expect validate_changed(s => s.factors[0].defects.push("stones")) fails :repeated_name(
    _,
    "stones",
  )
}

test "every factor has one limit for each grade" {
  expect validate_changed(s => s.grades.push("Feed")) fails :wrong_limit_count("moisture", 3, 4)
  expect validate_changed(s => s.factors[2].max_percent.push(9)) fails :wrong_limit_count(
    "broken",
    4,
    3,
  )
}

test "a factor counts known defects that are part of its basis" {
  expect validate_changed(s => s.factors[0].defects.clear()) fails :no_defects("stones")
  expect validate_changed(s => s.factors[0].basis = "lot") fails :unknown_basis("stones", "lot")
  expect validate_changed(s => s.factors[0].defects[0] = "stone") fails :unknown_defect(
    "stones",
    "stone",
  )
  expect validate_changed(s => s.factors[4].basis = "clean grain") fails :outside_basis(
    "total defects",
    "stones",
  )
}

test "the cleaner removes only known defects" {
  defect: Text = each("stone", "")
  expect validate_changed(s => s.cleaning.removes_percent[defect] = 50) fails :unknown_defect(
    "cleaning",
    _,
  )
}

test "a limit may equal the one above it, and may not be stricter" {
  validate_changed(s => s.factors[2].max_percent = each([4, 4, 4], [0, 100, none], [none; 3]))
  expect validate_changed(s => s.factors[2].max_percent = [2, 4, 3.99]) fails :tightening_limit(
    "broken",
    "Grade II",
    some(4),
    "Grade III",
    3.99,
  )
  expect validate_changed(s => s.factors[2].max_percent = [
    none,
    none,
    100,
  ]) fails :tightening_limit("broken", "Grade II", none, "Grade III", 100)
}

test "any other mistake in a standard is named before its limits' order" {
  expect validate_changed(s => {
    s.max_moisture_percent[0] = 21
    s.factors[4].max_percent.clear()
  }) fails :wrong_limit_count("total defects", 0, 3)

  expect validate_changed(s => {
    s.max_moisture_percent[0] = 21
    s.cleaning.removes_percent["stone"] = 50
  }) fails :unknown_defect("cleaning", "stone")
}

test "a limit is a percentage with at most two places" {
  field = "factors[0].max_percent[0]"
  bad = wheat_file.set(field, each("0.255", "-1", "100.01"))
  expect bad.decode<Standard>() fails json.Error(e) and e.path == field
}

test "the spread is a percentage too" {
  field = "max_moisture_spread_percent"
  bad = wheat_file.set(field, each("2.005", "-1", "100.01"))
  expect bad.decode<Standard>() fails json.Error(e) and e.path == field
}

test "every other field of a standard is required" {
  field: Str = each(
    "name",
    "grades",
    "stages",
    "stages[0].name",
    "stages[0].allowed_loss_percent",
    "stages[0].defects",
    "max_moisture_percent",
    "factors",
    "factors[0].name",
    "factors[0].defects",
    "factors[0].basis",
    "factors[0].max_percent",
    "dry_to_percent",
    "cleaning",
    "cleaning.removes_percent",
    "cleaning.sound_loss_percent",
  )

  expect wheat_file.remove(field).decode<Standard>() fails json.Error { reason: "is needed", .. }
}
