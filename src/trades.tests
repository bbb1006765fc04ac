// Tests that a check doesn't keep a riskier essay from being read, when a trade would allow both.
import server/scenarios
import ./main { expect_report }
import ./plans { choices, make_plan }
import ./samples { add_essay, exam_with_staff, pass_or_fail_exam }

// Zed's check needs Cy or Di. Ann's can stay with Cy, if Di passes Bo's on to Ed.
test "a check doesn't give way to a safer essay when a change of readers makes room" {
  staff = [("Ann", 0), ("Bo", 0), ("Zed", 0), ("Cy", 10), ("Di", 10), ("Ed", 10)]
  var exam = exam_with_staff(staff, checks_per_marker: 1)
  add_essay(edit exam, "Ann 59", "Ann", 59, teachers: ["Di", "Ed"])
  add_essay(edit exam, "Ann 10", "Ann", 10, teachers: ["Cy", "Di"])
  add_essay(edit exam, "Bo 59", "Bo", 59, teachers: ["Cy"])
  add_essay(edit exam, "Zed 59", "Zed", 59, teachers: ["Ed"])
  expect make_plan(exam).readings.keys() == ["Ann 59", "Bo 59", "Zed 59"]
}

// Cy can only read "Ann 10", which checks Ann, so Bo needn't.
test "a safe essay isn't kept as a check when another reading covers its band" {
  var exam = exam_with_staff([("Ann", 0), ("Bo", 20), ("Cy", 10)], checks_per_marker: 1)
  add_essay(edit exam, "Ann 20", "Ann", 20, teachers: ["Cy"])
  add_essay(edit exam, "Ann 10", "Ann", 10, teachers: ["Bo"])
  add_essay(edit exam, "Cy 59", "Cy", 59)
  add_essay(edit exam, "Cy 60", "Cy", 60)
  expect choices(make_plan(exam))
    == ["Ann 10: check 1/1", "Cy 59: check 1/1 grade_risk", "Cy 60: grade_risk"]
}

test "a safer essay is the check, if that frees a reader for one that's at risk" with scenarios {
  var exam = pass_or_fail_exam([("Ann", 0), ("Bo", 20), ("Cy", 10)], 1, [])
  add_essay(edit exam, "E1", "Ann", 30, teachers: ["Cy"])
  add_essay(edit exam, "E2", "Ann", 20, teachers: ["Bo"])
  add_essay(edit exam, "E3", "Cy", 49)
  add_essay(edit exam, "E4", "Cy", 52)
  report = """
    3 of 4 essays will be read again.

    Readings
    Reader  Essay  Marker  Score  Why
    Bo      E3     Cy      49     check 1 of 1 (scores 49-52); 46% risk (+1 gains Pass)
    Bo      E4     Cy      52     31% risk (-3 loses Pass)
    Cy      E2     Ann     20     check 1 of 1 (scores 20-30)

    Minutes
    Reader  Assigned  Spare
    Ann     0         0
    Bo      20        20
    Cy      10        10

    """

  expect_report(exam, report)
}

// Once "Cy 39" has replaced "Bo 30", Cy's check no longer needs "Cy 20", and "Bo 21" is riskier.
test "one trade can free an essay for another" {
  var exam = exam_with_staff([("Ann", 20), ("Bo", 10), ("Cy", 10)], checks_per_marker: 1)
  add_essay(edit exam, "Ann 37", "Ann", 37)
  add_essay(edit exam, "Bo 21", "Bo", 21)
  add_essay(edit exam, "Bo 28", "Bo", 28)
  add_essay(edit exam, "Bo 30", "Bo", 30, teachers: ["Ann"])
  add_essay(edit exam, "Cy 20", "Cy", 20)
  add_essay(edit exam, "Cy 39", "Cy", 39, teachers: ["Ann"])
  expect make_plan(exam).readings.keys() == ["Ann 37", "Bo 21", "Bo 28", "Cy 39"]
}
