// Says what has come of the readings that were handed out.
import json { Json }
import ./exams { EssayId, Exam, Name, Score }

// An essay whose reader isn't as handed out.
pub data Change { essay: EssayId, old_reader: Name?, new_reader: Name? }

pub Change is Json { writes_null = true }

// Every change is listed and nothing else is, each with the reader it had and the one that it has.
pub spec fn lists_changes(exam: Exam, listed: [Change], reader_of: fn(EssayId) -> Name?) -> Bool {
  if exam.handed_out.is_empty() { return listed.is_empty() }

  every change in listed {
    change.old_reader == exam.handed_out.get(change.essay)?.reader
      and change.new_reader == reader_of(change.essay)
      and change.old_reader != change.new_reader
  }
    and every id, _ in exam.essays {
      exam.handed_out.get(id)?.reader == reader_of(id)
        or any change in listed { change.essay == id }
    }
}

// How the readers in `reader_of` differ from those handed out, in order of id. A first plan has no
// changes.
pub fn changes(exam: Exam, reader_of: Map<EssayId, Name>) -> List<Change> {
  claim lists_changes(exam, result, id => reader_of.get(id))

  if exam.handed_out.is_empty() { return [] }

  var entries = List<Change>()
  for id in exam.essays.keys().sorted() {
    old_reader = exam.handed_out.get(id)?.reader
    new_reader = reader_of.get(id)
    if old_reader != new_reader { entries.push(Change { essay: id, old_reader, new_reader }) }
  }

  entries
}

// A finished reading. A score below every boundary has no grade.
pub data SecondScore {
  essay: EssayId,
  first_score: Score,
  second_score: Score,
  first_grade: Name?,
  second_grade: Name?,
}

pub SecondScore is Json { writes_null = true }

// The grade begins at or below the score, and no other begins between the two.
pub spec fn is_grade_of(exam: Exam, score: Int, grade: Name?) -> Bool {
  name = grade else return every _, lowest in exam.boundaries { score < lowest }
  exam.boundaries.get(name) is some(start)
    and start <= score
    and every _, lowest in exam.boundaries { lowest <= start or score < lowest }
}

// It has the two scores of a finished reading, and their grades.
pub spec fn SecondScore.is_of(self, exam: Exam) -> Bool {
  exam.essays.get(@essay)?.score == @first_score
    and exam.handed_out.get(@essay)?.second_score == @second_score
    and is_grade_of(exam, @first_score, @first_grade)
    and is_grade_of(exam, @second_score, @second_grade)
}

// The finished readings, in order of id.
pub fn second_scores(exam: Exam) -> List<SecondScore> {
  proved require exam.has_sound_handouts()
  claim every entry in result { entry.is_of(exam) }
  claim every id, _ in exam.handed_out {
    if exam.is_finished(id) {
      any entry in result { entry.essay == id }
    }
  }

  var entries = List<SecondScore>()
  ids = exam.handed_out.keys().sorted()
  for at, id in ids {
    invariant every other in ids[..at] {
      if exam.is_finished(other) {
        any entry in entries { entry.essay == other }
      }
    }

    second_score = exam.handed_out[id].second_score else continue
    first_score = exam.essays[id].score
    entries.push(SecondScore {
      essay: id,
      first_score,
      second_score,
      first_grade: grade_of(exam, first_score),
      second_grade: grade_of(exam, second_score),
    })
  }

  entries
}

fn grade_of(exam: Exam, score: Score) -> Name? {
  claim is_grade_of(exam, score, result)

  reached = exam.boundaries.entry_list().filter(boundary => boundary.value <= score)
  reached.max_by(boundary => boundary.value)?.key
}
