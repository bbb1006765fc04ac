// What the head of marking supplies, and who may reread what.
import json { Json }

// A person's or a grade's name, or an essay's id. They're compared exactly as they're written.
pub type Name = Text where not it.is_blank(), "can't be blank"
pub type EssayId = Name

pub type Score = Int where it >= 0
pub type Minutes = Int where it >= 0
pub type Count = Int where it >= 0
pub type Positive = Int where it >= 1

pub data Essay { student: Name, marker: Name, score: Score }

// An essay that was read twice in the past. Those where the two scores agreed belong here too.
pub data Disagreement { marker: Name, first_score: Score, second_score: Score }

pub data Exam {
  max_score: Positive,
  boundaries: Map<Name, Score>,  // The lowest score that earns each grade.
  minutes_per_reading: Positive,
  checks_per_marker: Count = 3,
  spare_minutes: Map<Name, Minutes>,  // All of the staff, even those with no time.
  teachers: Map<Name, List<Name>>,    // By student.
  essays: Map<EssayId, Essay>,
  appeals: List<EssayId> = [],  // Earliest first.
  disagreements: List<Disagreement> = [],
}

pub Exam is Json

pub type Problem =
  | no_boundaries
  | boundary_too_high(grade: Name)
  | shared_boundary(grade: Name, other: Name)
  | unknown_teacher(student: Name, teacher: Name)
  | unknown_marker(essay: EssayId, marker: Name)
  | unknown_student(essay: EssayId, student: Name)
  | score_too_high(essay: EssayId)
  | unknown_appeal(essay: EssayId)
  | unknown_past_marker(index: Int, marker: Name)
  | past_score_too_high(index: Int)

pub Problem is Shown {
  fn text(self) -> LogLine {
    match self {
      :no_boundaries => "no grade begins above 0, so no score could change a grade"
      :boundary_too_high(grade) => "grade {grade} begins above max_score"
      :shared_boundary(grade, other) => "grades {grade} and {other} begin at the same score"
      :unknown_teacher(student, teacher) =>
        "student {student}: teacher {teacher} isn't in spare_minutes"
      :unknown_marker(essay, marker) => "essay {essay}: marker {marker} isn't in spare_minutes"
      :unknown_student(essay, student) => "essay {essay}: student {student} isn't in teachers"
      :score_too_high(essay) => "essay {essay}: the score is above max_score"
      :unknown_appeal(essay) => "appeal {essay} isn't in essays"
      :unknown_past_marker(index, marker) =>
        "disagreements[{index}]: marker {marker} isn't in spare_minutes"
      :past_score_too_high(index) => "disagreements[{index}]: a score is above max_score"
    }
  }
}

// Every name is known, every score is on the scale, and the boundaries tell the grades apart.
pub spec fn Exam.is_sound(self) -> Bool {
  @has_sound_boundaries()
    and every _, teachers in @teachers {
      every teacher in teachers { @spare_minutes.has(teacher) }
    }
    and every _, essay in @essays {
      @spare_minutes.has(essay.marker)
        and @teachers.has(essay.student)
        and essay.score <= @max_score
    }
    and every id in @appeals { @essays.has(id) }
    and every past in @disagreements {
      @spare_minutes.has(past.marker)
        and past.first_score <= @max_score
        and past.second_score <= @max_score
    }
}

pub spec fn Exam.has_sound_boundaries(self) -> Bool {
  any _, lowest in @boundaries { lowest > 0 } and every grade, lowest in @boundaries {
    lowest <= @max_score and every other, start in @boundaries { other == grade or start != lowest }
  }
}

// The exam really has this fault, in the place that it names.
pub spec fn Exam.has_problem(self, problem: Problem) -> Bool {
  match problem {
    :no_boundaries => every _, lowest in @boundaries { lowest == 0 }
    :boundary_too_high(grade) => @boundaries.get(grade) is some(lowest) and lowest > @max_score
    :shared_boundary(grade, other) =>
      grade != other and @boundaries.has(grade) and @boundaries.get(grade) == @boundaries.get(other)
    :unknown_teacher(student, teacher) => @teachers.get(student) is some(teachers)
      and teachers.has(teacher)
      and not @spare_minutes.has(teacher)
    :unknown_marker(id, marker) =>
      @essays.get(id)?.marker == marker and not @spare_minutes.has(marker)
    :unknown_student(id, student) =>
      @essays.get(id)?.student == student and not @teachers.has(student)
    :score_too_high(id) => @essays.get(id) is some(essay) and essay.score > @max_score
    :unknown_appeal(id) => @appeals.has(id) and not @essays.has(id)
    :unknown_past_marker(index, marker) =>
      @disagreements.get(index)?.marker == marker and not @spare_minutes.has(marker)
    :past_score_too_high(index) => @disagreements.get(index) is some(past)
      and (past.first_score > @max_score or past.second_score > @max_score)
  }
}

// Every name has to be known, since a misspelled one would hide a conflict of interest.
pub fn Exam.validate(self) fails Problem {
  claim succeeds == @is_sound()
  claim if fails problem { @has_problem(problem) }

  @validate_boundaries()

  for student, teachers in @teachers {
    for teacher in teachers {
      if not @spare_minutes.has(teacher) { fail :unknown_teacher(student, teacher) }
    }
  }

  for id, essay in @essays {
    if not @spare_minutes.has(essay.marker) { fail :unknown_marker(id, essay.marker) }
    if not @teachers.has(essay.student) { fail :unknown_student(id, essay.student) }
    if essay.score > @max_score { fail :score_too_high(id) }
  }

  for id in @appeals {
    if not @essays.has(id) { fail :unknown_appeal(id) }
  }

  for index, past in @disagreements {
    if not @spare_minutes.has(past.marker) { fail :unknown_past_marker(index, past.marker) }
    if max(past.first_score, past.second_score) > @max_score { fail :past_score_too_high(index) }
  }
}

fn Exam.validate_boundaries(self) fails Problem {
  claim succeeds == @has_sound_boundaries()
  claim if fails problem { @has_problem(problem) }

  if not @boundaries.any((_, lowest) => lowest > 0) { fail :no_boundaries }

  var grade_at = Map<Int, Name>()
  for grade, lowest in @boundaries {
    invariant every start, other in grade_at {
      @boundaries.get(other) == start and not _rest.has(other)
    }

    invariant every other, start in @boundaries {
      _rest.has(other) or (start <= @max_score and grade_at.get(start) == other)
    }

    if lowest > @max_score { fail :boundary_too_high(grade) }
    if grade_at.put(lowest, grade) is some(earlier) { fail :shared_boundary(earlier, grade) }
  }
}

// The essay exists, and `reader` neither marked it nor teaches the student who wrote it.
pub spec fn Exam.is_impartial(self, reader: Str, id: Str) -> Bool {
  @essays.get(id) is some(essay)
    and essay.marker != reader
    and @teachers.get(essay.student) is some(teachers)
    and every teacher in teachers { teacher != reader }
}

pub fn Exam.may_reread(self, reader: Str, id: Str) -> Bool {
  claim result == @is_impartial(reader, id)

  essay = @essays.get(id) else return false
  teachers = @teachers.get(essay.student) else return false
  reader != essay.marker and not teachers.any(teacher => teacher == reader)
}
