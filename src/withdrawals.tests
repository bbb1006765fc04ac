// Tests what withdrawing an essay does to a plan: to its time, its appeal, its reading, the checks
// and the risks, in that order.
import server/scenarios
import ./exams { Exam }
import ./main { expect_report }
import ./plans { choices, make_plan }
import ./progress { Change }
import ./samples { add_essay, exam_out_of_50, hand_out, marked_by_ann, pass_or_fail_exam }

test "a withdrawn essay isn't read, even with time to spare" {
  var exam = marked_by_ann([5, 59], readings: 9)
  exam.checks_per_marker = each(0, 2)
  if each(false, true) { exam.appeals = ["e59"] }
  exam.withdrawn = ["e59"]
  expect make_plan(exam).readings.keys() == ["e5"]
}

test "withdrawn essays leave their time to safer ones" with scenarios {
  var exam = exam_out_of_50([("Ann", 0), ("Bo", 30)], 0, [
    ("Ann", 39),
    ("Ann", 12),
    ("Ann", 30),
    ("Ann", 40),
    ("Ann", 27),
  ])
  exam.withdrawn = ["E4", "E1", "E4"]
  report = """
    2 of 5 essays will be read again.
    Withdrawn: E1, E4

    Readings
    Reader  Essay  Marker  Score  Why
    Bo      E3     Ann     30     28% risk (+2 gains B)
    Bo      E5     Ann     27     12% risk (-4 loses C)

    Minutes
    Reader  Assigned  Spare
    Ann     0         0
    Bo      30        30

    """

  expect_report(exam, report)
}

test "a withdrawn essay's appeal lapses, and leaves its time to the next" {
  var exam = marked_by_ann([5, 10, 59], readings: 1)
  exam.appeals = ["e59", "e5", "e10", "e59"]
  exam.withdrawn = ["e59"]

  plan = make_plan(exam)
  expect choices(plan) == ["e5: appeal"]
  expect plan.waiting_appeals.map(appeal => appeal.essay) == ["e10"]
}

test "a withdrawn essay's appeal doesn't wait, or change the exit code" with scenarios {
  var exam = exam_out_of_50([("Ann", 0), ("Bo", 15)], 0, [("Ann", 39), ("Ann", 20), ("Ann", 30)])
  exam.appeals = ["E1", "E2"]
  exam.withdrawn = ["E1"]
  report = """
    1 of 3 essays will be read again.
    Withdrawn: E1

    Readings
    Reader  Essay  Marker  Score  Why
    Bo      E2     Ann     20     appeal

    Minutes
    Reader  Assigned  Spare
    Ann     0         0
    Bo      15        15

    """

  expect_report(exam, report)
}

test "a withdrawn essay's unfinished reading is taken back, even with time to spare" {
  var exam = marked_by_ann([59], readings: 9)
  if each(false, true) { exam.appeals = ["e59"] }
  hand_out(edit exam, "e59", "Bo")
  exam.withdrawn = ["e59"]

  plan = make_plan(exam)
  expect plan.readings.is_empty()
  expect plan.changes == [Change { essay: "e59", old_reader: "Bo", new_reader: none }]
}

test "a withdrawn essay is taken back from its reader" with scenarios {
  var exam = exam_out_of_50([("Ann", 0), ("Bo", 30)], 0, [
    ("Ann", 39),
    ("Ann", 31),
    ("Ann", 22),
    ("Ann", 12),
  ])
  hand_out(edit exam, "E1", "Bo")
  hand_out(edit exam, "E2", "Bo", 33)
  exam.withdrawn = ["E1"]
  report = """
    2 of 4 essays will be read again.
    Withdrawn: E1

    Changes
    Essay  Change
    E1     take back from Bo
    E3     give to Bo

    Readings
    Reader  Essay  Marker  Score  Why
    Bo      E2     Ann     31     48% risk (+1 gains B)
    Bo      E3     Ann     22     32% risk (+2 gains C)

    Second scores
    Essay  Marker  Reader  First  Second  Grade
    E2     Ann     Bo      31     33      C to B

    Minutes
    Reader  Assigned  Spare
    Ann     0         0
    Bo      30        30

    """

  expect_report(exam, report)
}

test "a withdrawn essay's finished reading stays and its time is gone, but it checks no band" {
  var exam = marked_by_ann([5, 59], readings: 1)
  exam.checks_per_marker = 1
  if each(false, true) { exam.appeals = ["e59"] }
  hand_out(edit exam, "e59", "Bo", 61)
  exam.withdrawn = ["e59"]

  plan = make_plan(exam)
  expect choices(plan) == ["e59: read_before_withdrawal"]
  expect plan.assigned_minutes["Bo"] == 10 and plan.changes.is_empty()
  expect plan.second_scores.map(entry => entry.essay) == ["e59"]
  expect plan.missed_checks.map(missed => (missed.band.lowest_score, missed.band.highest_score))
    == [(5, 59)]
}

test "the bands are cut as if nothing were withdrawn" with scenarios {
  var exam = exam_out_of_50([("Ann", 0), ("Bo", 30), ("Cy", 0)], 2, [
    ("Ann", 10),
    ("Ann", 14),
    ("Ann", 22),
    ("Ann", 31),
    ("Ann", 36),
    ("Ann", 46),
    ("Cy", 39),
  ])
  exam.withdrawn = ["E1", "E2", "E7"]
  report = """
    2 of 7 essays will be read again.
    Withdrawn: E1, E2, E7

    Readings
    Reader  Essay  Marker  Score  Why
    Bo      E3     Ann     22     check 1 of 2 (scores 10-22); 27% risk (+2 gains C)
    Bo      E4     Ann     31     check 2 of 2 (scores 31-46); 42% risk (+1 gains B)

    Minutes
    Reader  Assigned  Spare
    Ann     0         0
    Bo      30        30
    Cy      0         0

    """

  expect_report(exam, report)
}

test "withdrawn essays still count toward whose turn it is for a check" with scenarios {
  var exam = exam_out_of_50([("Ann", 0), ("Bo", 15), ("Cy", 0)], 1, [
    ("Ann", 39),
    ("Ann", 31),
    ("Ann", 22),
    ("Cy", 30),
    ("Cy", 12),
  ])
  exam.withdrawn = ["E2", "E3"]
  report = """
    1 of 5 essays will be read again.
    Withdrawn: E2, E3

    Checks that have no reader
    Marker  Band                   Why
    Cy      1 of 1 (scores 12-30)  nobody who may read it has time left

    Readings
    Reader  Essay  Marker  Score  Why
    Bo      E1     Ann     39     check 1 of 1 (scores 22-39); 42% risk (+1 gains A)

    Minutes
    Reader  Assigned  Spare
    Ann     0         0
    Bo      15        15
    Cy      0         0

    """

  expect_report(exam, report, exit_code: 1)
}

test "a band whose essays are all withdrawn has no check, and isn't missed" with scenarios {
  essays: List<(Str, Int)> = [("Zoe", 10), ("Zoe", 20), ("Zoe", 48), ("Zoe", 90)]
  var exam = pass_or_fail_exam([("Zoe", 0), ("Zoë", 10)], 2, essays)
  exam.withdrawn = ["E1", "E2"]
  report = """
    1 of 4 essays will be read again.
    Withdrawn: E1, E2

    Readings
    Reader  Essay  Marker  Score  Why
    Zoë     E3     Zoe     48     check 2 of 2 (scores 48-90); 38% risk (+2 gains Pass)

    Minutes
    Reader  Assigned  Spare
    Zoe     0         0
    Zoë     10        10

    """

  expect_report(exam, report)
}

test "a marker whose essays are all withdrawn has no checks, and misses none" {
  var exam = marked_by_ann([5, 59], readings: each(0, 2))
  exam.checks_per_marker = 2
  exam.withdrawn = ["e5", "e59"]

  plan = make_plan(exam)
  expect plan.readings.is_empty() and plan.missed_checks.is_empty()
}

test "why a band is missed goes by its remaining essays" {
  var exam = marked_by_ann([59], readings: 0)
  add_essay(edit exam, "by Bo's student", "Ann", 30, teachers: ["Bo"])
  exam.checks_per_marker = 1
  expect make_plan(exam).missed_checks.map(missed => missed.obstacle) == [:no_time]
  exam.withdrawn = ["e59"]
  expect make_plan(exam).missed_checks.map(missed => missed.obstacle) == [:no_impartial_reader]
}

// Bo has been handed both of Ann's checks.
fn exam_with_checks_handed_out() -> Exam {
  essays: List<(Str, Int)> = [("Ann", 10), ("Ann", 49), ("Ann", 50), ("Ann", 90)]
  var exam = pass_or_fail_exam([("Ann", 0), ("Bo", 20)], 2, essays)
  for id in ["E2", "E3"] { hand_out(edit exam, id, "Bo") }
  exam
}

test "withdrawing an unread essay leaves the checks that were handed out" with scenarios {
  var exam = exam_with_checks_handed_out()
  exam.withdrawn = ["E4"]
  report = """
    2 of 4 essays will be read again.
    Withdrawn: E4

    Readings
    Reader  Essay  Marker  Score  Why
    Bo      E2     Ann     49     check 1 of 2 (scores 10-49); 46% risk (+1 gains Pass)
    Bo      E3     Ann     50     check 2 of 2 (scores 50-90); 46% risk (-1 loses Pass)

    Minutes
    Reader  Assigned  Spare
    Ann     0         0
    Bo      20        20

    """

  expect_report(exam, report)
}

test "withdrawing an unread essay misses no check once the checks are finished" {
  var exam = exam_with_checks_handed_out()
  for id in ["E2", "E3"] { hand_out(edit exam, id, "Bo", 50) }
  exam.withdrawn = ["E4"]
  expect make_plan(exam).missed_checks == []
}

test "a withdrawn essay's second score doesn't show which way its marker errs" {
  var exam = marked_by_ann([20, 58, 61], readings: 2)
  exam.withdrawn = ["e20"]
  hand_out(edit exam, "e20", "Bo", each(14, 26))
  expect make_plan(exam).readings.keys() == ["e20", "e58"]
}

test "a withdrawn essay's zero doesn't take a borderline essay's reading" with scenarios {
  staff: List<(Str, Int)> = [("Ann", 0), ("Bo", 0), ("Cy", 20)]
  var exam = pass_or_fail_exam(staff, 0, [("Ann", 80), ("Ann", 65), ("Bo", 49)])
  hand_out(edit exam, "E1", "Cy", 0)
  exam.withdrawn = ["E1"]
  report = """
    2 of 3 essays will be read again.
    Withdrawn: E1

    Changes
    Essay  Change
    E3     give to Cy

    Readings
    Reader  Essay  Marker  Score  Why
    Cy      E1     Ann     80     read before it was withdrawn
    Cy      E3     Bo      49     46% risk (+1 gains Pass)

    Second scores
    Essay  Marker  Reader  First  Second  Grade
    E1     Ann     Cy      80     0       Pass to ungraded

    Minutes
    Reader  Assigned  Spare
    Ann     0         0
    Bo      0         0
    Cy      20        20

    """

  expect_report(exam, report)
}
