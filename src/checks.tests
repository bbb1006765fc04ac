// Tests how bands are cut, and which of their essays are chosen as checks.
import server/scenarios
import ./exams { Disagreement }
import ./main { expect_report }
import ./samples { add_essay, exam_with_staff, marked_by_ann_and_bo, pass_or_fail_exam }

// The essays that are read once the appeals and the checks are placed.
fn chosen(exam: Exam) -> List<EssayId> {
  var rota = Rota(exam)
  for id in exam.appeals { _ = rota.place(id) }
  Checks(exam, risks.rank_essays(exam), rota.withdrawn).place(edit rota)
  rota.reader_of.keys().sorted()
}

test "a marker's work is cut into bands by score, with no more bands than essays" {
  exam = marked_by_ann_and_bo([90, 10, 50, 30, 70, 20, 60], [44, 33], readings: 0)
  bands = Checks(exam, risks.rank_essays(exam), withdrawn: Set()).bands().map(((band, ids)) => {
    "{band.marker} {band.number}/{band.out_of}: {ids.size} in {band.lowest_score}-{band.highest_score}"
  })

  expect bands == [
    "Ann 1/3: 2 in 10-20",
    "Ann 2/3: 2 in 30-50",
    "Ann 3/3: 3 in 60-90",
    "Bo 1/2: 1 in 33-33",
    "Bo 2/2: 1 in 44-44",
  ]
}

test "each band is checked by its essay that's most at risk" {
  expect chosen(marked_by_ann_and_bo([10, 20, 41, 50, 79, 95], [], readings: 9))
    == ["Ann 20", "Ann 41", "Ann 79"]
}

test "a harsh marker's checks are the essays that may gain a grade" with scenarios {
  essays: List<(Str, Int)> = [12, 30, 47, 51, 66, 71, 95].map(score => ("Ann", score))
  var exam = pass_or_fail_exam([("Ann", 0), ("Bo", 45)], 3, essays)
  exam.boundaries = Map.of_pairs([("U", 0), ("Pass", 50), ("Merit", 70)])
  for (first_score, second_score) in [(40, 45), (55, 59), (62, 68), (30, 33)] {
    exam.disagreements.push(Disagreement { marker: "Ann", first_score, second_score })
  }

  report = """
    4 of 7 essays will be read again.

    Readings
    Reader  Essay  Marker  Score  Why
    Bo      E2     Ann     30     check 1 of 3 (scores 12-30)
    Bo      E3     Ann     47     check 2 of 3 (scores 47-51); 48% risk (+3 gains Pass)
    Bo      E4     Ann     51     18% risk (-2 loses Pass)
    Bo      E5     Ann     66     check 3 of 3 (scores 66-95); 38% risk (+4 gains Merit)

    Minutes
    Reader  Assigned  Spare
    Ann     0         0
    Bo      40        45

    """

  expect_report(exam, report)
}

test "every marker gets a check before anybody gets a second" {
  expect chosen(marked_by_ann_and_bo([39, 58, 82], [10], readings: 2)) == ["Ann 39", "Bo 10"]
}

test "a single check goes to the marker with more essays" {
  expect chosen(marked_by_ann_and_bo([39], [10, 20], readings: 1)) == ["Bo 20"]
}

test "an appeal is its band's check, and its marker's turn" {
  var exam = marked_by_ann_and_bo([10, 20, 41, 50, 79, 95], [10], readings: 2)
  exam.appeals = ["Ann 95"]
  expect chosen(exam) == ["Ann 95", "Bo 10"]

  exam.spare_minutes["Head"] = 90
  expect chosen(exam) == ["Ann 20", "Ann 41", "Ann 95", "Bo 10"]
}

test "one marker's check moves to another essay, if that lets a second marker be checked" {
  var exam = exam_with_staff([("Ann", 0), ("Bo", 10), ("Cy", 10)], checks_per_marker: each(1, 2))
  add_essay(edit exam, "Ann 59", "Ann", 59, teachers: ["Bo"])
  add_essay(edit exam, "Ann 10", "Ann", 10)
  add_essay(edit exam, "Bo 50", "Bo", 50)
  expect chosen(exam) == ["Ann 10", "Bo 50"]
}

test "any number of checks may be asked for" {
  var exam = marked_by_ann_and_bo([10, 20], [30], readings: 9)
  exam.checks_per_marker = 0
  expect chosen(exam).is_empty()
  exam.checks_per_marker = Int.max_value()
  expect chosen(exam) == ["Ann 10", "Ann 20", "Bo 30"]
}
