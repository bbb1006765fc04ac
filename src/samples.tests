// Builds small exams for the tests.
import ./exams { Essay, Exam, Handout }

// An exam out of 100, with grades C, B and A from 40, 60 and 80, and no essays yet. A reading takes
// 10 minutes.
pub fn exam_with_staff(spare_minutes: [(Str, Int)], checks_per_marker: Int = 0) -> Exam {
  var exam = Exam {
    max_score: 100,
    boundaries: Map.of_pairs([("A", 80), ("B", 60), ("C", 40)]),
    minutes_per_reading: 10,
    checks_per_marker,
    spare_minutes: Map(),
    teachers: Map(),
    essays: Map(),
  }

  for (name, minutes) in spare_minutes { exam.spare_minutes[name] = minutes }
  exam
}

// Adds an essay by a new student.
pub fn add_essay(edit exam: Exam, id: Str, marker: Str, score: Int, teachers: [Str] = []) {
  student = "author of {id}"
  exam.teachers[student] = teachers.map(teacher => "{teacher}")
  exam.essays[id] = Essay { student, marker, score }
}

pub fn hand_out(edit exam: Exam, id: Str, reader: Str, second_score: Int? = none) {
  exam.handed_out[id] = Handout { reader, second_score }
}
