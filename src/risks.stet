// Estimates how likely a second reading is to change an essay's grade.
//
// A second score is taken to differ from the first by a normally distributed shift, whose mean and
// spread come from the first marker's past disagreements and finished readings. So an essay is at
// risk if it's close to a boundary, more so if its marker is erratic, and most of all on the side
// where they tend to err.
import json { Json }
import ./exams { Essay, EssayId, Exam, Name, Score }

// A short record says little, so each is blended with this many typical essays. For a marker, those
// come from the whole school's record.
const typical_essays = 4.0

// Until the school has a record, two scores typically differ by one mark in this many, which is 5%.
const marks_per_default_spread = 20.0

pub data Risk {
  rank: Int,               // 1 for the essay whose grade is likeliest to change.
  chance: F64,             // Of a change, from 0 to 1.
  nearest_boundary: Name,  // The grade that begins there.
  marks_to_cross: Int,     // The least shift that would cross it: negative if that's a fall.
}

pub Risk is Json

// A division that's put off. Whole numbers are exact as floats, up to 2^53, so a chance that's
// worked out with a single division is the same for equal risks, and rounding doesn't break their
// tie.
data Fraction { top: F64, bottom: F64 }

// How scores have moved when they were read again, in marks, over `count` essays.
data Shift { count: F64, total: F64, mean_square: Fraction }

// The least shift that would take a score over the boundary where `grade` begins.
data Crossing { grade: Name, marks: Int }

// The least shift that takes `score` to the other side of the boundary at `lowest`.
pub spec fn marks_across(lowest: Int, score: Int) -> Int {
  if score >= lowest { (lowest - 1) - score } else { lowest - score }
}

// The risk names a boundary that this score could cross, and how far off it is. None is nearer.
pub spec fn Risk.has_nearest_boundary(self, exam: Exam, score: Int) -> Bool {
  exam.boundaries.get(@nearest_boundary) is some(lowest)
    and lowest > 0
    and @marks_to_cross == marks_across(lowest, score)
    and every _, other in exam.boundaries {
      other == 0 or @marks_to_cross.abs() <= marks_across(other, score).abs()
    }
}

// The greater chance goes first, then the essay that's closer to a boundary, and then the lower id.
pub spec fn may_precede(id: Str, risk: Risk, later_id: Str, later: Risk) -> Bool {
  not (later.chance > risk.chance)
    and if later.chance == risk.chance {
      risk.marks_to_cross.abs() < later.marks_to_cross.abs()
        or (risk.marks_to_cross.abs() == later.marks_to_cross.abs() and id < later_id)
    }
}

pub spec fn ranks_all_of(ranking: Map<EssayId, Risk>, exam: Exam) -> Bool {
  every id: EssayId { ranking.has(id) == exam.is_in_play(id) }
    and every _, risk in ranking { risk.rank <= ranking.size }
}

// Returns the risk of every essay that isn't withdrawn, in order of rank.
pub fn rank_essays(exam: Exam) -> Map<EssayId, Risk> {
  proved require exam.is_sound()
  claim every id: EssayId { result.has(id) == exam.is_in_play(id) }
  claim every index, entry in result.entry_list() { entry.value.rank == index + 1 }
  claim every id, risk in result { risk.has_nearest_boundary(exam, exam.essays[id].score) }
  claim every id, risk in result {
    every later_id, later in result {
      if risk.rank < later.rank { may_precede(id, risk, later_id, later) }
    }
  }

  withdrawn = Set.of(exam.withdrawn)
  shifts = shifts_by_marker(exam, withdrawn)
  var risks = List<(EssayId, Risk)>()
  for id, essay in exam.essays {
    invariant every entry in risks {
      exam.is_in_play(entry.0)
        and not _rest.has(entry.0)
        and entry.1.has_nearest_boundary(exam, exam.essays[entry.0].score)
    }

    invariant every other, _ in exam.essays {
      _rest.has(other) or exam.withdrawn.has(other) or any entry in risks { entry.0 == other }
    }

    if withdrawn.has(id) { continue }
    risks.push((id, assess(exam, essay, shifts[essay.marker])))
  }

  risks.sort_by(((id, risk)) => (-risk.chance, risk.marks_to_cross.abs(), id[..]))
  spec sorted = risks
  prove sorted.all_distinct(entry => entry.0)
  prove every entry in sorted {
    exam.is_in_play(entry.0) and entry.1.has_nearest_boundary(exam, exam.essays[entry.0].score)
  }

  prove every id, _ in exam.essays {
    exam.withdrawn.has(id) or any entry in sorted { entry.0 == id }
  }

  prove every j in 0..sorted.size {
    every i in 0..j {
      may_precede(sorted[i].0, sorted[i].1, sorted[j].0, sorted[j].1)
    }
  }

  for index, edit entry in risks { entry.1.rank = index + 1 }
  prove risks.size == sorted.size
  prove every i, entry in risks {
    entry.0 == sorted[i].0 and identical(entry.1, Risk { ..sorted[i].1, rank: i + 1 })
  }

  prove risks.all_distinct(entry => entry.0)
  Map.of(risks, entry => entry)
}

// Leaves the rank for the caller to fill in.
fn assess(exam: Exam, essay: Essay, shift: Shift) -> Risk {
  proved require exam.has_sound_boundaries()
  claim result.has_nearest_boundary(exam, essay.score)

  crossings = adjacent_crossings(exam.boundaries, essay.score)
  nearest = crossings.min_by(crossing => crossing.marks.abs())
    else panic("a valid exam has a boundary above 0")

  var chance = 0.0
  for crossing in crossings { chance += shift.chance_of(crossing.marks) }
  Risk { rank: 0, chance, nearest_boundary: nearest.grade, marks_to_cross: nearest.marks }
}

// The ways out of a score's grade: up to the next one, and down out of its own.
fn adjacent_crossings(boundaries: Map<Name, Score>, score: Score) -> List<Crossing> {
  claim every crossing in result {
    boundaries.get(crossing.grade) is some(lowest)
      and lowest > 0
      and crossing.marks == marks_across(lowest, score)
  }

  claim every _, lowest in boundaries {
    lowest == 0
      or any crossing in result { crossing.marks.abs() <= marks_across(lowest, score).abs() }
  }

  // No score can fall below a boundary at 0.
  crossings = boundaries.filter((_, lowest) => lowest > 0).map((grade, lowest) => {
    Crossing { grade, marks: if score < lowest { lowest - score } else { lowest - 1 - score } }
  })

  prove every crossing in crossings {
    boundaries.get(crossing.grade) is some(lowest)
      and lowest > 0
      and crossing.marks == marks_across(lowest, score)
  }

  prove every _, lowest in boundaries {
    lowest == 0 or any crossing in crossings { crossing.marks == marks_across(lowest, score) }
  }

  rise = crossings.filter(crossing => crossing.marks > 0).sorted_by(crossing => crossing.marks)
  fall = crossings.filter(crossing => crossing.marks < 0).sorted_by(crossing => -crossing.marks)
  prove every crossing in fall { crossings.has(crossing) and crossing.marks < 0 }
  prove every crossing in crossings {
    if crossing.marks > 0 { rise.size > 0 and rise[0].marks <= crossing.marks }
  }

  prove every crossing in crossings {
    if crossing.marks < 0 { fall.size > 0 and fall[0].marks >= crossing.marks }
  }

  rise.first_items(1) + fall.first_items(1)
}

// The chance that a score moves by `marks` or further in that direction. Scores are whole, so a
// shift that's within half a mark of it counts.
fn Shift.chance_of(self, marks: Int) -> F64 {
  // These are `count` times the distance from the mean, and `count` squared times the variance.
  distance = @count * (F64(marks.abs()) - 0.5) - F64(marks.sign()) * @total
  variance = Fraction {
    top: @count.powi(2) * @mean_square.top - @total.powi(2) * @mean_square.bottom,
    bottom: @mean_square.bottom,
  }

  deviations_squared = distance.powi(2) * variance.bottom / variance.top
  (deviations_squared / 2.0).sqrt().copysign(distance).erfc() / 2.0
}

// A withdrawn essay is in no record, as its second score may be a penalty and not a judgment.
fn shifts_by_marker(exam: Exam, withdrawn: Set<EssayId>) -> Map<Name, Shift> {
  proved require exam.is_sound()
  claim every name, _ in exam.spare_minutes { result.has(name) }

  var records = Map.of(exam.spare_minutes.keys(), name => (name, List<Int>()))
  for past in exam.disagreements {
    invariant every name, _ in exam.spare_minutes { records.has(name) }

    records[past.marker].push(past.second_score - past.first_score)
  }

  for id, handout in exam.handed_out {
    invariant every name, _ in exam.spare_minutes { records.has(name) }

    if withdrawn.has(id) { continue }
    second_score = handout.second_score else continue
    essay = exam.essays[id]
    records[essay.marker].push(second_score - essay.score)
  }

  // One marker's harshness says nothing of another's, so the school's mean counts as spread.
  default_square = Fraction {
    top: F64(exam.max_score).powi(2),
    bottom: marks_per_default_spread.powi(2),
  }

  school_square = estimate(records.values().join([]), default_square).mean_square
  Map.of_pairs(records.map((name, record) => (name, estimate(record, school_square))))
}

// Blends a record with `typical_essays` whose shifts have a mean of 0 and the given mean square.
fn estimate(record: [Int], typical_square: Fraction) -> Shift {
  // With huge scores, rounding depends on the order of a sum, and mustn't make equal records
  // differ.
  var total = 0.0, squares = 0.0
  for marks in record.sorted() {
    total += F64(marks)
    squares += F64(marks).powi(2)
  }

  count = F64(record.size) + typical_essays
  mean_square = Fraction {
    top: squares * typical_square.bottom + typical_essays * typical_square.top,
    bottom: count * typical_square.bottom,
  }

  Shift { count, total, mean_square }
}
