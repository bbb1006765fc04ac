// Tests that a check doesn't keep a riskier essay from being read, when a trade would allow both.
import ./plans { choices, make_plan }
import ./samples { add_essay, exam_with_staff }

// Zed's check needs Cy or Di. Ann's can stay with Cy, if Di passes Bo's on to Ed.
test "a check doesn't give way to a safer essay when a change of readers makes room" {
  staff = [("Ann", 0), ("Bo", 0), ("Zed", 0), ("Cy", 10), ("Di", 10), ("Ed", 10)]
  var exam = exam_with_staff(staff, checks_per_marker: 1)
  add_essay(edit exam, "Ann 59", "Ann", 59, teachers: ["Di", "Ed"])
  add_essay(edit exam, "Ann 10", "Ann", 10, teachers: ["Cy", "Di"])
  add_essay(edit exam, "Bo 59", "Bo", 59, teachers: ["Cy"])
  add_essay(edit exam, "Zed 59", "Zed", 59, teachers: ["Ed"])
  expect make_plan(exam).readings.keys() == ["Ann 59", "Bo 59", "Zed 59"]
}

// Cy can only read "Ann 10", which checks Ann, so Bo needn't.
test "a safe essay isn't kept as a check when another reading covers its band" {
  var exam = exam_with_staff([("Ann", 0), ("Bo", 20), ("Cy", 10)], checks_per_marker: 1)
  add_essay(edit exam, "Ann 20", "Ann", 20, teachers: ["Cy"])
  add_essay(edit exam, "Ann 10", "Ann", 10, teachers: ["Bo"])
  add_essay(edit exam, "Cy 59", "Cy", 59)
  add_essay(edit exam, "Cy 60", "Cy", 60)
  expect choices(make_plan(exam))
    == ["Ann 10: check 1/1", "Cy 59: check 1/1 grade_risk", "Cy 60: grade_risk"]
}

// Once "Cy 39" has replaced "Bo 30", Cy's check no longer needs "Cy 20", and "Bo 21" is riskier.
test "one trade can free an essay for another" {
  var exam = exam_with_staff([("Ann", 20), ("Bo", 10), ("Cy", 10)], checks_per_marker: 1)
  add_essay(edit exam, "Ann 37", "Ann", 37)
  add_essay(edit exam, "Bo 21", "Bo", 21)
  add_essay(edit exam, "Bo 28", "Bo", 28)
  add_essay(edit exam, "Bo 30", "Bo", 30, teachers: ["Ann"])
  add_essay(edit exam, "Cy 20", "Cy", 20)
  add_essay(edit exam, "Cy 39", "Cy", 39, teachers: ["Ann"])
  expect make_plan(exam).readings.keys() == ["Ann 37", "Bo 21", "Bo 28", "Cy 39"]
}
