// Tests how a plan carries on once readings have been handed out: first the finished ones, and then
// the unfinished.
import server/scenarios
import ./main { expect_report }
import ./plans { WaitingAppeal, choices, make_plan }
import ./samples { exam_out_of_50, hand_out, history_exam, marked_by_ann }

test "a finished reading's time is gone, even for an appeal" {
  var exam = marked_by_ann([5, 59], readings: 1)
  exam.appeals = ["e59"]
  hand_out(edit exam, "e5", "Bo", 5)

  plan = make_plan(exam)
  expect choices(plan) == ["e5: grade_risk"]
  expect plan.waiting_appeals == [WaitingAppeal { essay: "e59", obstacle: :no_time }]
}

test "an earlier appeal waits when finished readings have taken the time" with scenarios {
  var exam = exam_out_of_50([("Ann", 0), ("Bo", 30)], 1, [("Ann", 24), ("Ann", 31), ("Ann", 36)])
  exam.appeals = ["E3", "E2"]
  hand_out(edit exam, "E1", "Bo", 22)
  hand_out(edit exam, "E2", "Bo", 31)
  report = """
    2 of 3 essays will be read again.

    Appeals that have no reader
    Essay  Why
    E3     nobody who may read it has time left

    Readings
    Reader  Essay  Marker  Score  Why
    Bo      E1     Ann     24     47% risk (-1 loses C)
    Bo      E2     Ann     31     appeal; check 1 of 1 (scores 24-36); 33% risk (+1 gains B)

    Second scores
    Essay  Marker  Reader  First  Second  Grade
    E1     Ann     Bo      24     22      C to ungraded
    E2     Ann     Bo      31     31      stays C

    Minutes
    Reader  Assigned  Spare
    Ann     0         0
    Bo      30        30

    """

  expect_report(exam, report, exit_code: 1)
}

test "a finished reading serves as a late appeal, and as its band's check" {
  var exam = marked_by_ann([5, 10, 59, 70], readings: 2)
  exam.checks_per_marker = 2
  hand_out(edit exam, "e5", "Bo", 5)
  expect choices(make_plan(exam)) == ["e5: check 1/2", "e59: check 2/2 grade_risk"]
  exam.appeals = ["e70", "e59", "e5"]
  expect choices(make_plan(exam)) == ["e5: appeal check 1/2", "e70: appeal check 2/2 grade_risk"]
}

test "a second score shows which way its marker errs" {
  var exam = marked_by_ann([20, 58, 61], readings: 2)
  hand_out(edit exam, "e20", "Bo", 26)
  expect make_plan(exam).readings.keys() == ["e20", "e58"]
  hand_out(edit exam, "e20", "Bo", 14)
  expect make_plan(exam).readings.keys() == ["e20", "e61"]
}

test "the time that's left goes by the new risks, and a safe reading stays" with scenarios {
  var exam = exam_out_of_50([("Ann", 0), ("Bo", 0), ("Cy", 60)], 0, [
    ("Ann", 25),
    ("Ann", 37),
    ("Bo", 38),
    ("Bo", 12),
    ("Ann", 33),
  ])
  hand_out(edit exam, "E1", "Cy", 31)
  hand_out(edit exam, "E5", "Cy", 39)
  hand_out(edit exam, "E4", "Cy")
  report = """
    4 of 5 essays will be read again.

    Changes
    Essay  Change
    E2     give to Cy

    Readings
    Reader  Essay  Marker  Score  Why
    Cy      E1     Ann     25     36% risk (-2 loses C)
    Cy      E2     Ann     37     50% risk (+3 gains A)
    Cy      E4     Bo      12     0% risk (+12 gains C)
    Cy      E5     Ann     33     36% risk (-2 loses B)

    Second scores
    Essay  Marker  Reader  First  Second  Grade
    E1     Ann     Cy      25     31      stays C
    E5     Ann     Cy      33     39      stays B

    Minutes
    Reader  Assigned  Spare
    Ann     0         0
    Bo      0         0
    Cy      60        60

    """

  expect_report(exam, report)
}

test "an unfinished reading stays, even if a riskier essay goes unread" {
  var exam = marked_by_ann([5, 59], readings: 1)
  exam.checks_per_marker = each(0, 1)
  hand_out(edit exam, "e5", "Bo")
  expect make_plan(exam).readings.keys() == ["e5"]
}

test "a plan that's handed out whole stays the same as scores come back" with scenarios {
  var exam = history_exam()
  hand_out(edit exam, "H01", "Cy", 19)
  hand_out(edit exam, "H04", "Cy", 42)
  hand_out(edit exam, "H06", "Ann", 40)
  hand_out(edit exam, "H07", "Bo", 24)
  hand_out(edit exam, "H08", "Ann")
  hand_out(edit exam, "H10", "Bo")
  report = """
    6 of 10 essays will be read again.

    Readings
    Reader  Essay  Marker  Score  Why
    Ann     H06    Bo      40     check 2 of 2 (scores 31-46); 39% risk (-1 loses A)
    Ann     H08    Bo      28     3% risk (+4 gains B)
    Bo      H07    Ann     22     check 1 of 2 (scores 12-22); 50% risk (+2 gains C)
    Bo      H10    Ann     30     50% risk (+2 gains B)
    Cy      H01    Bo      18     appeal; check 1 of 2 (scores 18-28)
    Cy      H04    Ann     39     appeal; check 2 of 2 (scores 30-39); 67% risk (+1 gains A)

    Second scores
    Essay  Marker  Reader  First  Second  Grade
    H01    Bo      Cy      18     19      stays ungraded
    H04    Ann     Cy      39     42      B to A
    H06    Bo      Ann     40     40      stays A
    H07    Ann     Bo      22     24      ungraded to C

    Minutes
    Reader  Assigned  Spare
    Ann     30        30
    Bo      30        30
    Cy      30        40

    """

  expect_report(exam, report)
}

test "an unfinished reading may check a different band from the one that would have been chosen" {
  var exam = marked_by_ann([5, 30, 59], readings: 2)
  exam.checks_per_marker = 3
  hand_out(edit exam, "e5", "Bo")
  expect choices(make_plan(exam)) == ["e5: check 1/3", "e59: check 3/3 grade_risk"]
}

test "a late appeal takes the time of the safest unfinished reading" {
  var exam = marked_by_ann([5, 30, 59], readings: 2)
  for id in ["e30", "e59"] { hand_out(edit exam, id, "Bo") }
  exam.appeals = ["e5"]
  expect make_plan(exam).readings.keys() == ["e5", "e59"]
}

test "a late appeal takes the place of the check that it makes needless" with scenarios {
  var exam = exam_out_of_50([("Ann", 0), ("Bo", 45)], 2, [
    ("Ann", 10),
    ("Ann", 15),
    ("Ann", 20),
    ("Ann", 30),
    ("Ann", 39),
    ("Ann", 47),
  ])
  exam.appeals = ["E6"]
  hand_out(edit exam, "E1", "Bo")
  hand_out(edit exam, "E4", "Bo")
  hand_out(edit exam, "E5", "Bo")
  report = """
    3 of 6 essays will be read again.

    Changes
    Essay  Change
    E4     take back from Bo
    E6     give to Bo

    Readings
    Reader  Essay  Marker  Score  Why
    Bo      E1     Ann     10     check 1 of 2 (scores 10-20)
    Bo      E5     Ann     39     42% risk (+1 gains A)
    Bo      E6     Ann     47     appeal; check 2 of 2 (scores 30-47)

    Minutes
    Reader  Assigned  Spare
    Ann     0         0
    Bo      45        45

    """

  expect_report(exam, report)
}

test "an unfinished appeal gives way to an earlier one" {
  var exam = marked_by_ann([5, 59], readings: 1)
  hand_out(edit exam, "e59", "Bo")
  exam.appeals = ["e5", "e59"]
  expect make_plan(exam).readings.keys() == ["e5"]
}

test "a late appeal goes to whoever has the most time left after the readings that stay" {
  var exam = marked_by_ann([5, 30, 59], readings: 3)
  exam.spare_minutes["Cy"] = 20
  for id in ["e30", "e59"] { hand_out(edit exam, id, "Bo") }
  exam.appeals = ["e5"]
  expect make_plan(exam).readings.map((_, reading) => reading.reader) == ["Bo", "Cy", "Bo"]
}

test "an appeal is passed on when its reader's time is cut" with scenarios {
  var exam = history_exam()
  exam.spare_minutes["Cy"] = 15
  exam.teachers["Ola"] = []
  hand_out(edit exam, "H01", "Cy")
  hand_out(edit exam, "H04", "Cy", 42)
  hand_out(edit exam, "H06", "Ann")
  hand_out(edit exam, "H07", "Bo")
  hand_out(edit exam, "H08", "Ann")
  hand_out(edit exam, "H10", "Bo")
  report = """
    5 of 10 essays will be read again.

    Changes
    Essay  Change
    H01    pass from Cy to Ann
    H08    take back from Ann

    Readings
    Reader  Essay  Marker  Score  Why
    Ann     H01    Bo      18     appeal; check 1 of 2 (scores 18-28)
    Ann     H06    Bo      40     check 2 of 2 (scores 31-46); 44% risk (-1 loses A)
    Bo      H07    Ann     22     check 1 of 2 (scores 12-22); 49% risk (+2 gains C)
    Bo      H10    Ann     30     49% risk (+2 gains B)
    Cy      H04    Ann     39     appeal; check 2 of 2 (scores 30-39); 64% risk (+1 gains A)

    Second scores
    Essay  Marker  Reader  First  Second  Grade
    H04    Ann     Cy      39     42      B to A

    Minutes
    Reader  Assigned  Spare
    Ann     30        30
    Bo      30        30
    Cy      15        15

    """

  expect_report(exam, report)
}
