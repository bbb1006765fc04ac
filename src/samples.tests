// Builds the small exams that tests write out by hand.
import json
import ./exams { Essay, Exam, Handout }

const history_bytes: [u8] = embed "../examples/history.json"

// The README's first example.
pub fn history_exam() -> Exam { json.decode<Exam>(history_bytes) }

// An exam out of 100, with grades C, B and A from 40, 60 and 80, and no essays yet. A reading takes
// 10 minutes.
pub fn exam_with_staff(spare_minutes: [(Str, Int)], checks_per_marker: Int = 0) -> Exam {
  var exam = Exam {
    max_score: 100,
    boundaries: Map.of_pairs([("A", 80), ("B", 60), ("C", 40)]),
    minutes_per_reading: 10,
    checks_per_marker,
    spare_minutes: Map(),
    teachers: Map(),
    essays: Map(),
  }

  for (name, minutes) in spare_minutes { exam.spare_minutes[name] = minutes }
  exam
}

// Adds an essay by a new student.
pub fn add_essay(edit exam: Exam, id: Str, marker: Str, score: Int, teachers: [Str] = []) {
  student = "author of {id}"
  exam.teachers[student] = teachers.map(teacher => "{teacher}")
  exam.essays[id] = Essay { student, marker, score }
}

pub fn hand_out(edit exam: Exam, id: Str, reader: Str, second_score: Int? = none) {
  exam.handed_out[id] = Handout { reader, second_score }
}

// Ann marked an essay for each score, with an id such as "e59". Only Bo may reread them, and he has
// time for `readings`.
pub fn marked_by_ann(scores: [Int], readings: Int) -> Exam {
  var exam = exam_with_staff([("Ann", 60), ("Bo", readings * 10)])
  for score in scores { add_essay(edit exam, "e{score}", "Ann", score) }
  exam
}

// Each essay's id is its marker and score, as in "Ann 59". Only Head has time, for `readings`.
pub fn marked_by_ann_and_bo(ann: [Int], bo: [Int], readings: Int = 0) -> Exam {
  var exam = exam_with_staff([("Ann", 0), ("Bo", 0), ("Head", readings * 10)], checks_per_marker: 3)
  for score in ann { add_essay(edit exam, "Ann {score}", "Ann", score) }
  for score in bo { add_essay(edit exam, "Bo {score}", "Bo", score) }
  exam
}

// An exam out of 100, with a pass mark of 50. Its essays are E1, E2 and so on, each with a marker
// and a score.
pub fn pass_or_fail_exam(
  staff: [(Str, Int)],
  checks_per_marker: Int,
  essays: [(Str, Int)],
) -> Exam {
  var exam = exam_with_staff(staff, checks_per_marker)
  exam.boundaries = Map.of_pairs([("Pass", 50)])
  for index, (marker, score) in essays { add_essay(edit exam, "E{index + 1}", marker, score) }
  exam
}

// The same, but with the scale, the grades and the 15-minute readings of examples/history.json.
pub fn exam_out_of_50(staff: [(Str, Int)], checks_per_marker: Int, essays: [(Str, Int)]) -> Exam {
  Exam {
    ..pass_or_fail_exam(staff, checks_per_marker, essays),
    max_score: 50,
    boundaries: Map.of_pairs([("A", 40), ("B", 32), ("C", 24)]),
    minutes_per_reading: 15,
  }
}
