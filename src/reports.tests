import ./samples { add_essay, exam_with_staff, hand_out }

fn report_of(exam: Exam) -> Text { report(exam, plans.make_plan(exam)) }

test "a report puts what didn't fit first, and groups the readings by reader" {
  var exam = exam_with_staff([("Bo", 15), ("Ann", 10)], checks_per_marker: 2)
  add_essay(edit exam, "e1", "Ann", 59)
  add_essay(edit exam, "e2", "Ann", 30, teachers: ["Bo"])
  add_essay(edit exam, "e3", "Bo", 81)
  add_essay(edit exam, "e4", "Ann", 70)
  exam.appeals = ["e1", "e2", "e4"]
  expect report_of(exam) == """
    2 of 4 essays will be read again.

    Appeals that have no reader
    Essay  Why
    e2     everybody is the marker or a teacher of the student
    e4     nobody who may read it has time left

    Checks that have no reader
    Marker  Band                   Why
    Ann     1 of 2 (scores 30-30)  everybody is the marker or a teacher of the student

    Readings
    Reader  Essay  Marker  Score  Why
    Ann     e3     Bo      81     check 1 of 1 (scores 81-81); 38% risk (-2 loses A)
    Bo      e1     Ann     59     appeal; check 2 of 2 (scores 59-70); 46% risk (+1 gains B)

    Minutes
    Reader  Assigned  Spare
    Bo      10        15
    Ann     10        10

    """
}

test "empty sections are left out" {
  expect report_of(exam_with_staff([])) == "0 of 0 essays will be read again.\n"
}

test "a name can't add a line or control the terminal" {
  var exam = exam_with_staff([("Ann", 0), ("Bo\n\u{1b}[2J", 10)])
  add_essay(edit exam, "e1", "Ann", 59)
  text = report_of(exam)
  expect not text.contains("Bo\n") and not text.contains("\u{1b}")
}

test "both counts in the first line have commas" {
  var exam = exam_with_staff([("Ann", 0), ("Bo", 10_000)])
  for number in 0..1_001 { add_essay(edit exam, "e{number}", "Ann", 59) }
  expect report_of(exam).starts_with("1,000 of 1,001 essays")
}

test "second scores say what became of each grade" {
  var exam = exam_with_staff([("Ann", 0), ("Bo", 40)])
  for (first, second) in [(79, 80), (40, 39), (60, 79), (10, 39)] {
    add_essay(edit exam, "e{first}", "Ann", first)
    hand_out(edit exam, "e{first}", "Bo", second)
  }

  expect report_of(exam).contains("""
    Second scores
    Essay  Marker  Reader  First  Second  Grade
    e10    Ann     Bo      10     39      stays ungraded
    e40    Ann     Bo      40     39      C to ungraded
    e60    Ann     Bo      60     79      stays B
    e79    Ann     Bo      79     80      B to A

    Minutes
    """)
}

test "changes come between what didn't fit and the readings" {
  var exam = exam_with_staff([("Ann", 0), ("Bo", 0), ("Cy", 20)])
  for id in ["e4", "e3", "e2", "e1"] { add_essay(edit exam, id, "Ann", 50) }
  exam.appeals = ["e3", "e1", "e4"]
  hand_out(edit exam, "e3", "Bo")
  hand_out(edit exam, "e2", "Cy")
  expect report_of(exam).contains("""
    e4     nobody who may read it has time left

    Changes
    Essay  Change
    e1     give to Cy
    e2     take back from Cy
    e3     pass from Bo to Cy

    Readings
    """)
}

test "the withdrawn essays are listed under the first line, once each and in order of id as text" {
  var exam = exam_with_staff([("Ann", 0), ("Bo", 10)])
  for id in ["e9", "e2", "e10"] { add_essay(edit exam, id, "Ann", 59) }
  hand_out(edit exam, "e9", "Bo", 60)
  exam.withdrawn = ["e9", "e10", "e2", "e9"]
  expect report_of(exam) == """
    1 of 3 essays will be read again.
    Withdrawn: e10, e2, e9

    Readings
    Reader  Essay  Marker  Score  Why
    Bo      e9     Ann     59     read before it was withdrawn

    Second scores
    Essay  Marker  Reader  First  Second  Grade
    e9     Ann     Bo      59     60      C to B

    Minutes
    Reader  Assigned  Spare
    Ann     0         0
    Bo      10        10

    """
}

test "a withdrawn id can't add a line or control the terminal" {
  var exam = exam_with_staff([("Ann", 0)])
  add_essay(edit exam, "e1\n\u{1b}[2J", "Ann", 59)
  exam.withdrawn = exam.essays.keys()
  expect report_of(exam).lines()[1] == "Withdrawn: e1\u{fffd}\u{fffd}[2J"
}
