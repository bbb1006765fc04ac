// Estimates how likely a second reading is to change an essay's grade.
//
// A second score is taken to differ from the first by a normally distributed shift, whose mean and
// spread come from the first marker's past disagreements. So an essay is at risk if it's close to
// a boundary, more so if its marker is erratic, and most of all on the side where they tend to err.
import json { Json }
import ./exams { Essay, EssayId, Exam, Name, Score }

// A short record says little, so each is blended with this many typical essays. For a marker, those
// come from the whole school's record.
const typical_essays = 4.0

// Until the school has a record, two scores typically differ by this share of the maximum.
const default_spread = 0.05

pub data Risk {
  rank: Int,               // 1 for the essay whose grade is likeliest to change.
  chance: F64,             // Of a change, from 0 to 1.
  nearest_boundary: Name,  // The grade that begins there.
  marks_to_cross: Int,     // The least shift that would cross it: negative if that's a fall.
}

pub Risk is Json

// How a marker's scores have moved when they were read again, in marks.
data Shift { mean: F64, spread: F64 }

// The least shift that would take a score over the boundary where `grade` begins.
data Crossing { grade: Name, marks: Int }

// Returns every essay's risk, in order of rank. Among equal chances, the essay that's closer to a
// boundary comes first, and then the lower id. The exam has to be valid.
pub fn rank_essays(exam: Exam) -> Map<EssayId, Risk> {
  shifts = shifts_by_marker(exam)
  var risks = exam.essays.map((id, essay) => (id, assess(exam, essay, shifts[essay.marker])))
  risks.sort_by(((id, risk)) => (-risk.chance, risk.marks_to_cross.abs(), id[..]))
  for index, edit entry in risks { entry.1.rank = index + 1 }
  Map.of_pairs(risks)
}

// Leaves the rank for the caller to fill in.
fn assess(exam: Exam, essay: Essay, shift: Shift) -> Risk {
  crossings = adjacent_crossings(exam.boundaries, essay.score)
  nearest = crossings.min_by(crossing => crossing.marks.abs())
    else panic("a valid exam has a boundary above 0")

  var chance = 0.0
  for crossing in crossings { chance += shift.chance_of(crossing.marks) }
  Risk { rank: 0, chance, nearest_boundary: nearest.grade, marks_to_cross: nearest.marks }
}

// The ways out of a score's grade: up to the next one, and down out of its own.
fn adjacent_crossings(boundaries: Map<Name, Score>, score: Score) -> List<Crossing> {
  // No score can fall below a boundary at 0.
  crossings = boundaries.filter((_, lowest) => lowest > 0).map((grade, lowest) => {
    Crossing { grade, marks: if score < lowest { lowest - score } else { lowest - 1 - score } }
  })

  rise = crossings.filter(crossing => crossing.marks > 0).sorted_by(crossing => crossing.marks)
  fall = crossings.filter(crossing => crossing.marks < 0).sorted_by(crossing => -crossing.marks)
  rise.first_items(1) + fall.first_items(1)
}

// The chance that a score moves by `marks` or further in that direction. Scores are whole, so a
// shift that's within half a mark of it counts.
fn Shift.chance_of(self, marks: Int) -> F64 {
  distance = F64(marks.abs()) - 0.5 - F64(marks.sign()) * @mean
  (distance / (@spread * F64(2).sqrt())).erfc() / 2.0
}

fn shifts_by_marker(exam: Exam) -> Map<Name, Shift> {
  var records = Map.of(exam.spare_minutes.keys(), name => (name, List<Int>()))
  for past in exam.disagreements {
    records[past.marker].push(past.second_score - past.first_score)
  }

  // One marker's harshness says nothing of another's, so the school's mean counts as spread.
  everyone = estimate(records.values().join([]), default_spread * F64(exam.max_score))
  school_spread = everyone.spread.hypot(everyone.mean)
  Map.of_pairs(records.map((name, record) => (name, estimate(record, school_spread))))
}

// Blends a record with `typical_essays` whose shifts have a mean of 0 and the given spread.
fn estimate(record: [Int], typical_spread: F64) -> Shift {
  // Rounding depends on the order of a sum, and mustn't make equal records differ.
  shifts = record.sorted().map(marks => F64(marks))
  weight = F64(shifts.size) + typical_essays

  var total = 0.0
  for shift in shifts { total += shift }
  mean = total / weight

  var squares = typical_essays * (typical_spread.powi(2) + mean.powi(2))
  for shift in shifts { squares += (shift - mean).powi(2) }
  Shift { mean, spread: (squares / weight).sqrt() }
}
