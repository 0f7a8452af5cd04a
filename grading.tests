fn finding(name: Str, percent: Percent, max_percent: Limits) -> Finding {
  Finding { name, basis: "whole lot", share: Fraction.of_percent(percent), max_percent }
}

fn judge(stones: Percent, broken: Percent) -> Verdict {
  Verdict.of(
    [finding("stones", stones, [0.25, 0.5, 1]), finding("broken", broken, [2, 4, none])],
    3,
  )
}

fn Verdict.blamed(self) -> Text { @limiting().map(found => found.name).join(", ") }

test "a lot that's exactly at the limits has the grade" {
  expect judge(0.25, 2).grade == 0
  expect judge(0.25, 2).blamed() == ""
}

test "the worst factor decides, and only it is blamed" {
  expect judge(0.3, 4.01).grade == 2
  expect judge(0.3, 4.01).blamed() == "broken"
}

test "factors that tie are all blamed" { expect judge(0.26, 2.01).blamed() == "stones, broken" }

test "a grade with no limit on a factor takes any amount" { expect judge(0, 100).grade == 2 }

test "a lot can be below every grade" {
  expect judge(1.01, 50).grade is none
  expect judge(1.01, 50).blamed() == "stones"
}

test "a lot that fits one grade for each factor, but none for both, has no grade" {
  expect Verdict.of([finding("a", 2, [1, 3]), finding("b", 2, [3, 1])], 2).grade is none
}

test "the best grade wins even if a lower one is stricter" {
  expect Verdict.of([finding("a", 2, [3, 1, 5])], 3).grade == 0
}
