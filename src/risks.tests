import random
import server/scenarios
import ./exams { Disagreement }
import ./main { expect_report }
import ./plain_risks
import ./samples { add_essay, exam_with_staff, marked_by_ann_and_bo, pass_or_fail_exam }

fn add_record(edit exam: Exam, marker: Str, shifts: [Int]) {
  for shift in shifts {
    exam.disagreements.push(Disagreement { marker, first_score: 50, second_score: 50 + shift })
  }
}

test "with no record, essays are ranked by closeness to a boundary, and then by id" {
  risks = rank_essays(marked_by_ann_and_bo([50, 100, 62, 80], [79]))
  expect risks.map((id, risk) => (risk.rank, id))
    == [(1, "Bo 79"), (2, "Ann 80"), (3, "Ann 62"), (4, "Ann 50"), (5, "Ann 100")]

  // The lower id is listed last.
  var tied = marked_by_ann_and_bo([], [59])
  add_essay(edit tied, "Ann 60", "Ann", 60)
  expect rank_essays(tied).keys() == ["Ann 60", "Bo 59"]
}

test "a score on a boundary has that grade, and can only lose it" {
  (score, boundary, marks) = each((59, "B", 1), (60, "B", -1), (0, "C", 40), (100, "A", -21))
  var exam = marked_by_ann_and_bo([score], [])
  exam.boundaries["U"] = 0
  risk = rank_essays(exam)["Ann {score}"]
  expect risk.nearest_boundary == boundary and risk.marks_to_cross == marks
}

test "a tie goes to the lower id as text, and names the boundary above" with scenarios {
  essays: List<(Str, Int)> = [5, 54, 5, 5, 5, 5, 5, 5, 5, 54].map(score => ("Ann", score))
  var exam = pass_or_fail_exam([("Ann", 0), ("Bo", 10)], 0, essays)
  exam.boundaries["Merit"] = 59
  report = """
    1 of 10 essays will be read again.

    Readings
    Reader  Essay  Marker  Score  Why
    Bo      E10    Ann     54     37% risk (+5 gains Merit)

    Minutes
    Reader  Assigned  Spare
    Ann     0         0
    Bo      10        10

    """

  expect_report(exam, report)
}

test "a harsh marker's essays are most at risk below a boundary, and a generous one's above" {
  var exam = marked_by_ann_and_bo([57, 61], [58, 62])
  add_record(edit exam, "Ann", [3, 4, 5, 4, 4, 3])
  add_record(edit exam, "Bo", [-3, -4, -5, -4, -4, -4])
  expect rank_essays(exam).keys() == ["Bo 62", "Ann 57", "Ann 61", "Bo 58"]
}

test "an erratic marker's essay can outrank a closer one of a steady marker's" {
  var exam = marked_by_ann_and_bo([57], [56])
  add_record(edit exam, "Ann", [0, 0, 1, -1, 0, 0, 0, 0, 0, 0, 0, 0])
  add_record(edit exam, "Bo", [8, -8, 9, -9])
  expect rank_essays(exam).keys() == ["Bo 56", "Ann 57"]
}

test "closeness still decides when the chances are too small to tell apart" {
  var exam = marked_by_ann_and_bo([10, 20], [])
  add_record(edit exam, "Ann", List.filled(1000, 0))
  expect rank_essays(exam).map((id, risk) => (id, risk.chance))
    == [("Ann 20", 0.0), ("Ann 10", 0.0)]
}

// Both are 41/14 of a mark from changing grade, with the same spread.
test "rounding doesn't decide between equal risks that come from different records" {
  var exam = marked_by_ann_and_bo([26], [31])
  exam.max_score = 32
  exam.boundaries = Map.of_pairs([("Pass", 30)])
  add_record(edit exam, "Ann", [0, -1, 5])
  add_record(edit exam, "Bo", [5, 3, 2])
  exam.spare_minutes["Cy"] = 0
  add_record(edit exam, "Cy", List.filled(each(0..4), each(0..4)))

  risks = rank_essays(exam)
  expect risks["Ann 26"].chance == risks["Bo 31"].chance
  expect risks.keys() == ["Bo 31", "Ann 26"]
}

test "the order of a record makes no difference, even with huge scores" {
  var exam = marked_by_ann_and_bo([0], [0])
  exam.max_score = 1 << 54
  exam.boundaries = Map.of_pairs([("Pass", 1)])
  record = List.filled(1000, 1) + [1 << 53]
  add_record(edit exam, "Ann", record)
  add_record(edit exam, "Bo", record.reversed())

  risks = rank_essays(exam)
  expect risks["Ann 0"].chance == risks["Bo 0"].chance
}

// These figures come from Python's statistics.NormalDist.
test "the chances match an independent calculation" {
  var exam = marked_by_ann_and_bo([57], [50])
  expect rank_essays(exam).map((_, risk) => risk.chance.to_fixed(6)) == ["0.308770", "0.046581"]

  add_record(edit exam, "Ann", [2, 6, -1, 5])
  expect rank_essays(exam).map((_, risk) => risk.chance.to_fixed(6)) == ["0.402409", "0.029093"]
}

test "a chance is from 0 to 1, however large the scores" (
  score: Score,
  boundary: Score,
  record: List<(Score, Score)>,
) {
  var exam = marked_by_ann_and_bo([score], [])
  exam.max_score = Int.max_value()
  exam.boundaries["another"] = boundary
  for (first_score, second_score) in record {
    exam.disagreements.push(Disagreement { marker: "Ann", first_score, second_score })
  }

  expect 0.0 <= rank_essays(exam)["Ann {score}"].chance <= 1.0
}

// Any scale, with grades as narrow as one mark, listed in any order. The markers' records are short
// and their shifts small, so that essays often tie.
fn varied_exam(seed: Int) -> Exam {
  var rng = random.new(seed)
  staff: List<Str> = ["Ann", "Bo", "Cy"]
  var exam = exam_with_staff(staff.map(name => (name, 0)))
  exam.max_score = 1 + rng.below(40)
  var starts = Set.of([1 + rng.below(exam.max_score)])
  for _ in 0..rng.below(6) { starts.add(rng.below(exam.max_score + 1)) }
  exam.boundaries = Map.of(starts.keys(), start => ("from {start}", start))

  for _ in 0..12 {
    id = "e{rng.below(100)}"
    add_essay(edit exam, id, staff[rng.below(3)], rng.below(exam.max_score + 1))
  }

  widest_shift = 1 + rng.below(1 + rng.below(exam.max_score))
  for _ in 0..rng.below(12) {
    exam.disagreements.push(Disagreement {
      marker: staff[rng.below(3)],
      first_score: rng.below(widest_shift + 1),
      second_score: rng.below(widest_shift + 1),
    })
  }

  exam
}

fn expect_plain_risks(exam: Exam) {
  risks = rank_essays(exam)
  expect risks.keys() == plain_risks.order_of_risk(exam)
  for index, entry in risks.entry_list() {
    (id, risk) = (entry.key, entry.value)
    expect risk.rank == index + 1
    expect (risk.chance - plain_risks.chance(exam, id)).abs() <= risk.chance * 1e-10 + 1e-300
    expect risk.marks_to_cross == plain_risks.marks_to_cross(exam, id)

    score = exam.essays[id].score
    expect exam.boundaries[risk.nearest_boundary]
      == score + risk.marks_to_cross + if risk.marks_to_cross < 0 { 1 } else { 0 }
  }
}

test "the chances and their order match a plain calculation" {
  set_time_limit(120s)
  for seed in 0..2000 { expect_plain_risks(varied_exam(seed)) }
}

test "the chances and their order match a plain calculation, on new exams in each run" (seed: Int) {
  expect_plain_risks(varied_exam(seed))
}
