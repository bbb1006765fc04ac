// What the head of marking supplies, and who may reread what.
import json { Json }
import ./names

// A person's or a grade's name, or an essay's id. They're compared exactly as they're written.
pub type Name = Text where not it.is_blank(), "can't be blank"
pub type EssayId = Name

pub type Score = Int where it >= 0
pub type Minutes = Int where it >= 0
pub type Count = Int where it >= 0
pub type Positive = Int where it >= 1

pub data Essay { student: Name, marker: Name, score: Score }

// An essay that was read twice in the past. Those where the two scores agreed belong here too.
pub data Disagreement { marker: Name, first_score: Score, second_score: Score }

// A reading that an earlier plan gave to somebody. It's finished once it has a second score.
pub data Handout { reader: Name, second_score: Score? = none }

pub fn Handout.is_finished(self) -> Bool { @second_score is not none }

pub data Exam {
  max_score: Positive,
  boundaries: Map<Name, Score>,  // The lowest score that earns each grade.
  minutes_per_reading: Positive,
  checks_per_marker: Count = 3,
  spare_minutes: Map<Name, Minutes>,  // All of the staff, even those with no time.
  teachers: Map<Name, List<Name>>,    // By student.
  essays: Map<EssayId, Essay>,
  appeals: List<EssayId> = [],  // Earliest first.
  disagreements: List<Disagreement> = [],
  handed_out: Map<EssayId, Handout> = Map(),
  withdrawn: List<EssayId> = [],  // In any order. They're still in `essays`.
}

pub Exam is Json

pub fn Exam.has_unfinished_reading(self) -> Bool {
  @handed_out.any((_, handout) => not handout.is_finished())
}

pub type Problem =
  | no_boundaries
  | boundary_too_high(grade: Name)
  | shared_boundary(grade: Name, other: Name)
  | listed_twice(name: Name, other: Name)
  | unknown_teacher(student: Name, teacher: Name)
  | unknown_marker(essay: EssayId, marker: Name)
  | unknown_student(essay: EssayId, student: Name)
  | score_too_high(essay: EssayId)
  | unknown_appeal(essay: EssayId)
  | unknown_withdrawal(essay: EssayId)
  | unknown_past_marker(index: Int, marker: Name)
  | past_score_too_high(index: Int)
  | unknown_handout(essay: EssayId)
  | unknown_reader(essay: EssayId, reader: Name)
  | conflict_of_interest(essay: EssayId, reader: Name)
  | second_score_too_high(essay: EssayId)
  | finished_too_many(reader: Name)

pub Problem is Shown {
  fn text(self) -> LogLine {
    match self {
      :no_boundaries => "no grade begins above 0, so no score could change a grade"
      :boundary_too_high(grade) => "grade {grade} begins above max_score"
      :shared_boundary(grade, other) => "grades {grade} and {other} begin at the same score"
      :listed_twice(name, other) => "spare_minutes: {name} and {other} look like the same person"
      :unknown_teacher(student, teacher) =>
        "student {student}: teacher {teacher} isn't in spare_minutes"
      :unknown_marker(essay, marker) => "essay {essay}: marker {marker} isn't in spare_minutes"
      :unknown_student(essay, student) => "essay {essay}: student {student} isn't in teachers"
      :score_too_high(essay) => "essay {essay}: the score is above max_score"
      :unknown_appeal(essay) => "appeal {essay} isn't in essays"
      :unknown_withdrawal(essay) => "withdrawn: essay {essay} isn't in essays"
      :unknown_past_marker(index, marker) =>
        "disagreements[{index}]: marker {marker} isn't in spare_minutes"
      :past_score_too_high(index) => "disagreements[{index}]: a score is above max_score"
      :unknown_handout(essay) => "handed_out: essay {essay} isn't in essays"
      :unknown_reader(essay, reader) => "essay {essay}: reader {reader} isn't in spare_minutes"
      :conflict_of_interest(essay, reader) =>
        "essay {essay}: reader {reader} marked it or teaches its student"
      :second_score_too_high(essay) => "essay {essay}: the second score is above max_score"
      :finished_too_many(reader) =>
        "reader {reader}: the finished readings take more than their spare_minutes"
    }
  }
}

// Every name is known, nobody is listed twice, every score is on the scale, the boundaries tell the
// grades apart, and a plan could have what's been handed out and finished.
pub spec fn Exam.is_sound(self) -> Bool {
  @has_sound_boundaries()
    and @has_distinct_staff()
    and every _, teachers in @teachers {
      every teacher in teachers { @spare_minutes.has(teacher) }
    }
    and every _, essay in @essays {
      @spare_minutes.has(essay.marker)
        and @teachers.has(essay.student)
        and essay.score <= @max_score
    }
    and every id in @appeals { @essays.has(id) }
    and every id in @withdrawn { @essays.has(id) }
    and every past in @disagreements {
      @spare_minutes.has(past.marker)
        and past.first_score <= @max_score
        and past.second_score <= @max_score
    }
    and @has_sound_handouts()
}

pub spec fn Exam.has_distinct_staff(self) -> Bool {
  opaque

  every name, _ in @spare_minutes {
    every other, _ in @spare_minutes { other == name or not names.look_alike(name, other) }
  }
}

pub spec fn Exam.has_sound_handouts(self) -> Bool {
  opaque

  every id, handout in @handed_out {
    @spare_minutes.has(handout.reader)
      and @is_impartial(handout.reader, id)
      and (handout.second_score else 0) <= @max_score
  }
    and every name, minutes in @spare_minutes {
      @finished_count(name) * @minutes_per_reading <= minutes
    }
}

pub spec fn Exam.is_finished(self, id: Str) -> Bool {
  @handed_out.get(id) is some(handout) and handout.second_score is not none
}

// It's one of the exam's essays, and hasn't been withdrawn.
pub spec fn Exam.is_in_play(self, id: Str) -> Bool { @essays.has(id) and not @withdrawn.has(id) }

// These are just the withdrawn essays. Code that asks about many essays makes a set of them first,
// as the list is slow to search.
pub spec fn Exam.withdraws_exactly(self, ids: Set<EssayId>) -> Bool {
  every id: EssayId { ids.has(id) == @withdrawn.has(id) }
}

// It has an appeal that hasn't lapsed.
pub spec fn Exam.has_appeal(self, id: Str) -> Bool { @appeals.has(id) and not @withdrawn.has(id) }

// A withdrawn essay may be among the readings only if it's been read already.
pub spec fn Exam.may_have_reading(self, id: Str) -> Bool {
  not @withdrawn.has(id) or @is_finished(id)
}

pub spec fn Exam.finished_count(self, reader: Str) -> Int {
  @handed_out.values()
    .count(handout => handout.reader == reader and handout.second_score is not none)
}

pub spec fn Exam.has_sound_boundaries(self) -> Bool {
  any _, lowest in @boundaries { lowest > 0 } and every grade, lowest in @boundaries {
    lowest <= @max_score and every other, start in @boundaries { other == grade or start != lowest }
  }
}

// The exam really has this fault, in the place that it names.
pub spec fn Exam.has_problem(self, problem: Problem) -> Bool {
  match problem {
    :no_boundaries => every _, lowest in @boundaries { lowest == 0 }
    :boundary_too_high(grade) => @boundaries.get(grade) is some(lowest) and lowest > @max_score
    :shared_boundary(grade, other) =>
      grade != other and @boundaries.has(grade) and @boundaries.get(grade) == @boundaries.get(other)
    :listed_twice(name, other) => name != other
      and @spare_minutes.has(name)
      and @spare_minutes.has(other)
      and names.look_alike(name, other)
    :unknown_teacher(student, teacher) => @teachers.get(student) is some(teachers)
      and teachers.has(teacher)
      and not @spare_minutes.has(teacher)
    :unknown_marker(id, marker) =>
      @essays.get(id)?.marker == marker and not @spare_minutes.has(marker)
    :unknown_student(id, student) =>
      @essays.get(id)?.student == student and not @teachers.has(student)
    :score_too_high(id) => @essays.get(id) is some(essay) and essay.score > @max_score
    :unknown_appeal(id) => @appeals.has(id) and not @essays.has(id)
    :unknown_withdrawal(id) => @withdrawn.has(id) and not @essays.has(id)
    :unknown_past_marker(index, marker) =>
      @disagreements.get(index)?.marker == marker and not @spare_minutes.has(marker)
    :past_score_too_high(index) => @disagreements.get(index) is some(past)
      and (past.first_score > @max_score or past.second_score > @max_score)
    :unknown_handout(id) => @handed_out.has(id) and not @essays.has(id)
    :unknown_reader(id, reader) =>
      @handed_out.get(id)?.reader == reader and not @spare_minutes.has(reader)
    :conflict_of_interest(id, reader) =>
      @handed_out.get(id)?.reader == reader and @essays.has(id) and not @is_impartial(reader, id)
    :second_score_too_high(id) =>
      @handed_out.get(id)?.second_score is some(score) and score > @max_score
    :finished_too_many(reader) => @spare_minutes.get(reader) is some(minutes)
      and @finished_count(reader) * @minutes_per_reading > minutes
  }
}

// Every name has to be known, and nobody may have two, since a misspelled one would hide a conflict
// of interest.
pub fn Exam.validate(self) fails Problem {
  claim succeeds == @is_sound()
  claim if fails problem { @has_problem(problem) }

  @validate_boundaries()
  @validate_staff()

  for student, teachers in @teachers {
    for teacher in teachers {
      if not @spare_minutes.has(teacher) { fail :unknown_teacher(student, teacher) }
    }
  }

  for id, essay in @essays {
    if not @spare_minutes.has(essay.marker) { fail :unknown_marker(id, essay.marker) }
    if not @teachers.has(essay.student) { fail :unknown_student(id, essay.student) }
    if essay.score > @max_score { fail :score_too_high(id) }
  }

  for id in @appeals {
    if not @essays.has(id) { fail :unknown_appeal(id) }
  }

  // It names the lowest id, so that the list's order makes no difference.
  unknown = @withdrawn.filter(id => not @essays.has(id))
  if unknown.min() is some(id) { fail :unknown_withdrawal(id) }

  for index, past in @disagreements {
    if not @spare_minutes.has(past.marker) { fail :unknown_past_marker(index, past.marker) }
    if max(past.first_score, past.second_score) > @max_score { fail :past_score_too_high(index) }
  }

  prove @is_sound() == @has_sound_handouts()
  @validate_handouts()
}

fn Exam.validate_staff(self) fails Problem {
  claim succeeds == @has_distinct_staff()
  claim if fails problem { @has_problem(problem) }

  var name_with = Map<names.NameKey, Name>()
  for name, _ in @spare_minutes {
    invariant every key, other in name_with {
      @spare_minutes.has(other) and not _rest.has(other) and names.keys_of(other).has(key)
    }

    invariant every other, _ in @spare_minutes {
      _rest.has(other) or every key in names.keys_of(other) { name_with.get(key) == other }
    }

    keys = names.keys_of(name)
    for key in keys {
      if name_with.get(key) is some(earlier) {
        prove earlier != name and names.look_alike(earlier, name)
        fail :listed_twice(earlier, name)
      }
    }

    name_with[keys[0]] = name
    name_with[keys[1]] = name
  }
}

fn Exam.validate_handouts(self) fails Problem {
  claim succeeds == @has_sound_handouts()
  claim if fails problem { @has_problem(problem) }

  for id, handout in @handed_out {
    if not @essays.has(id) { fail :unknown_handout(id) }
    if not @spare_minutes.has(handout.reader) { fail :unknown_reader(id, handout.reader) }
    if not @may_reread(handout.reader, id) { fail :conflict_of_interest(id, handout.reader) }
    if handout.second_score is some(score) and score > @max_score {
      fail :second_score_too_high(id)
    }
  }

  // Unfinished readings may exceed somebody's time, as they do when a reader falls ill.
  var finished = Map<Name, Int>()
  handouts = @handed_out.values()
  for at, handout in handouts {
    invariant every name: Name {
      (finished.get(name) else 0)
        == handouts[..at].count(other => other.reader == name and other.second_score is not none)
    }

    if handout.is_finished() { finished.increment(handout.reader) }
  }

  for name, minutes in @spare_minutes {
    if (finished.get(name) else 0) > minutes / @minutes_per_reading {
      fail :finished_too_many(name)
    }
  }
}

fn Exam.validate_boundaries(self) fails Problem {
  claim succeeds == @has_sound_boundaries()
  claim if fails problem { @has_problem(problem) }

  if not @boundaries.any((_, lowest) => lowest > 0) { fail :no_boundaries }

  var grade_at = Map<Int, Name>()
  for grade, lowest in @boundaries {
    invariant every start, other in grade_at {
      @boundaries.get(other) == start and not _rest.has(other)
    }

    invariant every other, start in @boundaries {
      _rest.has(other) or (start <= @max_score and grade_at.get(start) == other)
    }

    if lowest > @max_score { fail :boundary_too_high(grade) }
    if grade_at.put(lowest, grade) is some(earlier) { fail :shared_boundary(earlier, grade) }
  }
}

// The essay exists, and `reader` neither marked it nor teaches the student who wrote it.
pub spec fn Exam.is_impartial(self, reader: Str, id: Str) -> Bool {
  @essays.get(id) is some(essay)
    and essay.marker != reader
    and @teachers.get(essay.student) is some(teachers)
    and every teacher in teachers { teacher != reader }
}

pub fn Exam.may_reread(self, reader: Str, id: Str) -> Bool {
  claim result == @is_impartial(reader, id)

  essay = @essays.get(id) else return false
  teachers = @teachers.get(essay.student) else return false
  reader != essay.marker and not teachers.any(teacher => teacher == reader)
}
