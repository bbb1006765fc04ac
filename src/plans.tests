// Tests a first plan: what comes before what, its reasons, and the order of the staff.
import server/scenarios
import ./main { expect_report }
import ./samples { add_essay, exam_with_staff, marked_by_ann, pass_or_fail_exam }

// Each reading's id and reasons, as in "e1: appeal grade_risk".
pub fn choices(plan: Plan) -> List<Text> {
  plan.readings.map((id, reading) => "{id}: {reading.reasons.map(r => label(r)).join(" ")}")
}

fn label(reason: Reason) -> Text {
  match reason {
    :appeal => "appeal"
    :marker_check(band) => "check {band.number}/{band.out_of}"
    :grade_risk(_) => "grade_risk"
    :read_before_withdrawal => "read_before_withdrawal"
  }
}

test "spare time goes to the essays that are nearest a boundary" {
  plan = make_plan(marked_by_ann([50, 59, 70, 81, 95], readings: 2))
  expect choices(plan) == ["e59: grade_risk", "e81: grade_risk"]
  expect plan.assigned_minutes == Map.of_pairs([("Ann", 0), ("Bo", 20)])
}

test "an appeal comes before an essay on a boundary" {
  var exam = marked_by_ann([5, 59], readings: 1)
  exam.appeals = ["e5"]
  expect choices(make_plan(exam)) == ["e5: appeal"]
}

test "an essay that's appealed twice and is on a boundary uses one reading" {
  var exam = marked_by_ann([5, 59, 62], readings: 2)
  exam.appeals = ["e59", "e59"]
  expect choices(make_plan(exam)) == ["e59: appeal grade_risk", "e62: grade_risk"]
}

test "when appeals don't all fit, the earliest win and the rest are listed once" {
  var exam = marked_by_ann([5, 10, 59], readings: 1)
  add_essay(edit exam, "by Bo's student", "Ann", 30, teachers: ["Bo"])
  exam.appeals = ["by Bo's student", "e5", "e59", "e10", "e59"]

  plan = make_plan(exam)
  expect choices(plan) == ["e5: appeal"]
  expect plan.waiting_appeals.map(appeal => (appeal.essay, appeal.obstacle))
    == [("by Bo's student", :no_impartial_reader), ("e59", :no_time), ("e10", :no_time)]
}

test "earlier appeals change readers to make room for a later one" with scenarios {
  var exam = pass_or_fail_exam([("Ann", 0), ("Bo", 10), ("Cy", 10), ("Di", 10)], 0, [])
  add_essay(edit exam, "E1", "Ann", 20, teachers: ["Di"])
  add_essay(edit exam, "E2", "Ann", 30, teachers: ["Bo"])
  add_essay(edit exam, "E3", "Ann", 40, teachers: ["Cy", "Di"])
  add_essay(edit exam, "E4", "Ann", 49)
  exam.appeals = ["E1", "E2", "E3", "E4", "E1"]
  report = """
    3 of 4 essays will be read again.

    Appeals that have no reader
    Essay  Why
    E4     nobody who may read it has time left

    Readings
    Reader  Essay  Marker  Score  Why
    Bo      E3     Ann     40     appeal; 3% risk (+10 gains Pass)
    Cy      E1     Ann     20     appeal
    Di      E2     Ann     30     appeal; 0% risk (+20 gains Pass)

    Minutes
    Reader  Assigned  Spare
    Ann     0         0
    Bo      10        10
    Cy      10        10
    Di      10        10

    """

  expect_report(exam, report, exit_code: 1)
}

test "time that no waiting appeal can use is still spent" {
  var exam = marked_by_ann([5], readings: 0)
  add_essay(edit exam, "Bo's", "Bo", 59)
  exam.appeals = ["e5"]
  expect choices(make_plan(exam)) == ["Bo's: grade_risk"]
}

test "an exam with no essays or no staff has an empty plan" {
  expect make_plan(marked_by_ann([], readings: 1)).readings.is_empty()
  expect make_plan(exam_with_staff([])).readings.is_empty()
}

test "a faulty exam gets no plan" {
  var exam = marked_by_ann([50], readings: 1)
  exam.appeals = ["e51"]
  expect make_plan(exam) fails :unknown_appeal("e51")
}

test "a marker's checks come before a second essay on a boundary" {
  var exam = marked_by_ann([5, 10, 59, 60], readings: 2)
  exam.checks_per_marker = 2
  expect choices(make_plan(exam)) == ["e10: check 1/2", "e59: check 2/2 grade_risk"]
}

test "one reading can be an appeal, a check and a grade at risk" {
  var exam = marked_by_ann([5, 59, 62], readings: 2)
  exam.checks_per_marker = 1
  exam.appeals = ["e59"]
  expect choices(make_plan(exam)) == ["e59: appeal check 1/1 grade_risk", "e62: grade_risk"]
}

test "appeals come before checks, and the checks that are missed are listed" {
  var exam = marked_by_ann([5, 10, 50, 59], readings: 2)
  add_essay(edit exam, "by Ann's student", "Bo", 30, teachers: ["Ann"])
  exam.checks_per_marker = 2
  exam.appeals = ["e5", "e10"]

  plan = make_plan(exam)
  expect choices(plan) == ["e10: appeal check 1/2", "e5: appeal"]
  expect plan.missed_checks.map(missed => (missed.band.marker, missed.band.number, missed.obstacle))
    == [("Ann", 2, :no_time), ("Bo", 1, :no_impartial_reader)]
}

test "an essay that nobody may read is listed as an appeal and as a check" with scenarios {
  var exam = pass_or_fail_exam([("Ann", 10), ("Bo", 20)], 2, [])
  add_essay(edit exam, "E1", "Ann", 20, teachers: ["Bo"])
  add_essay(edit exam, "E2", "Ann", 49)
  add_essay(edit exam, "E3", "Bo", 60)
  exam.appeals = ["E1"]
  report = """
    2 of 3 essays will be read again.

    Appeals that have no reader
    Essay  Why
    E1     everybody is the marker or a teacher of the student

    Checks that have no reader
    Marker  Band                   Why
    Ann     1 of 2 (scores 20-20)  everybody is the marker or a teacher of the student

    Readings
    Reader  Essay  Marker  Score  Why
    Ann     E3     Bo      60     check 1 of 1 (scores 60-60); 2% risk (-11 loses Pass)
    Bo      E2     Ann     49     check 2 of 2 (scores 49-49); 46% risk (+1 gains Pass)

    Minutes
    Reader  Assigned  Spare
    Ann     10        10
    Bo      10        20

    """

  expect_report(exam, report, exit_code: 1)
}

test "an appeal has its risk as a reason only if it ranks among as many essays as are read" {
  var exam = marked_by_ann([55, 57, 59], readings: 2)
  exam.appeals = ["e57"]
  expect choices(make_plan(exam)) == ["e57: appeal grade_risk", "e59: grade_risk"]
  exam.appeals = ["e55"]
  expect choices(make_plan(exam)) == ["e55: appeal", "e59: grade_risk"]
}

test "only the minutes follow the order of the staff" with scenarios {
  var exam = pass_or_fail_exam([("Cy", 10), ("Bo", 10), ("Ann", 10)], 1, [])
  add_essay(edit exam, "E1", "Bo", 48)
  add_essay(edit exam, "E2", "Ann", 90, teachers: ["Cy"])
  add_essay(edit exam, "E3", "Cy", 48, teachers: ["Bo"])
  add_essay(edit exam, "E4", "Cy", 48)
  add_essay(edit exam, "E5", "Ann", 49, teachers: ["Bo"])
  report = """
    3 of 5 essays will be read again.

    Readings
    Reader  Essay  Marker  Score  Why
    Ann     E1     Bo      48     check 1 of 1 (scores 48-48); 38% risk (+2 gains Pass)
    Bo      E4     Cy      48     check 1 of 1 (scores 48-48)
    Cy      E5     Ann     49     check 1 of 1 (scores 49-90); 46% risk (+1 gains Pass)

    Minutes
    Reader  Assigned  Spare
    Cy      10        10
    Bo      10        10
    Ann     10        10

    """

  expect_report(exam, report)
}

// Readers are asked to make room by name, so with any other order the 90 may be read and not
// the 49.
test "the staff's names are compared as text, whatever their order in the list" {
  (first, second, third) =
    each(("MCGEE", "McAdam", "de Wit"), ("Zoë", "Ève", "Émile"), ("T10", "T2", "T9"))
  var exam = exam_with_staff([(third, 10), (second, 10), (first, 10)], checks_per_marker: 1)
  exam.boundaries = Map.of_pairs([("Pass", 50)])
  add_essay(edit exam, "e1", second, 48)
  add_essay(edit exam, "e2", first, 90, teachers: [third])
  add_essay(edit exam, "e3", third, 48, teachers: [second])
  add_essay(edit exam, "e4", third, 48)
  add_essay(edit exam, "e5", first, 49, teachers: [second])
  expect make_plan(exam).readings.keys() == ["e1", "e4", "e5"]
}
