import ./samples { add_essay, exam_with_staff, hand_out }

fn valid_exam() -> Exam {
  var exam = exam_with_staff([("Ann", 10), ("Bo", 10), ("Cy", 0), ("Di", 0)])
  add_essay(edit exam, "e1", "Ann", 100, teachers: ["Bo", "Di"])
  exam.appeals = ["e1"]
  exam.disagreements = [Disagreement { marker: "Cy", first_score: 0, second_score: 100 }]
  exam
}

fn validate_after(change: fn(edit Exam)) {
  var exam = valid_exam()
  change(edit exam)
  exam.validate()
}

test "neither the marker nor any of the student's teachers may reread an essay" {
  exam = valid_exam()
  expect exam.spare_minutes.keys().filter(name => exam.may_reread(name, "e1")) == ["Cy"]
  expect not exam.may_reread("Cy", "no such essay")
}

test "an exam may use the whole range of scores" {
  validate_after(exam => {
    exam.boundaries["U"] = 0
    exam.boundaries["A*"] = 100
  })
}

test "a misspelled name is refused" {
  expect validate_after(exam => add_essay(edit exam, "e2", "ann", 50)) fails :unknown_marker(
    "e2",
    "ann",
  )
  expect validate_after(exam => add_essay(edit exam, "e2", "Ann", 50, teachers: [
    "Bo ",
  ])) fails :unknown_teacher("author of e2", "Bo ")
  expect validate_after(exam => exam.essays["e1"].student = "Sam") fails :unknown_student(
    "e1",
    "Sam",
  )
  expect validate_after(exam => exam.appeals.push("E1")) fails :unknown_appeal("E1")
  expect validate_after(exam => exam.disagreements[0].marker = "Ed") fails :unknown_past_marker(
    0,
    "Ed",
  )
}

test "only the staff have to look different" {
  validate_after(exam => {
    add_essay(edit exam, "E1", "Ann", 50)
    exam.boundaries["a"] = 90
  })

  expect validate_after(exam => exam.spare_minutes["bo "] = 0) fails :listed_twice("Bo", "bo ")
}

test "a score above the maximum is refused" {
  expect validate_after(exam => exam.essays["e1"].score = 101) fails :score_too_high("e1")
  expect validate_after(exam => exam.disagreements[0].first_score = 101) fails :past_score_too_high(
    0
  )
  expect validate_after(
    exam => exam.disagreements[0].second_score = 101
  ) fails :past_score_too_high(0)
}

test "boundaries that can't tell grades apart are refused" {
  expect validate_after(exam => exam.boundaries.clear()) fails :no_boundaries
  expect validate_after(exam => exam.boundaries = Map.of_pairs([("U", 0)])) fails :no_boundaries
  expect validate_after(exam => exam.boundaries["A"] = 101) fails :boundary_too_high("A")
  expect validate_after(exam => exam.boundaries["C"] = 60) fails :shared_boundary("B", "C")
}

test "a reading that nobody could have been given is refused, finished or not" {
  score: Int? = each(none, 50)
  expect validate_after(exam => hand_out(edit exam, "e2", "Cy", score)) fails :unknown_handout("e2")
  expect validate_after(exam => hand_out(edit exam, "e1", "Ed", score)) fails :unknown_reader(
    "e1",
    "Ed",
  )

  reader = each("Ann", "Bo", "Di")
  expect validate_after(
    exam => hand_out(edit exam, "e1", reader, score)
  ) fails :conflict_of_interest("e1", reader)
}

test "a second score may be the maximum, but no more" {
  var exam = valid_exam()
  exam.spare_minutes["Cy"] = 10
  hand_out(edit exam, "e1", "Cy", 100)
  exam.validate()
  hand_out(edit exam, "e1", "Cy", 101)
  expect exam.validate() fails :second_score_too_high("e1")
}

test "only finished readings have to fit in their reader's minutes" {
  var exam = exam_with_staff([("Ann", 0), ("Bo", 19)])
  for id in ["e1", "e2"] { add_essay(edit exam, id, "Ann", 50) }
  hand_out(edit exam, "e1", "Bo", 0)
  hand_out(edit exam, "e2", "Bo")
  exam.validate()

  hand_out(edit exam, "e2", "Bo", 0)
  expect exam.validate() fails :finished_too_many("Bo")
  exam.spare_minutes["Bo"] = 20
  exam.validate()

  exam.minutes_per_reading = Int.max_value()
  exam.spare_minutes["Bo"] = Int.max_value()
  expect exam.validate() fails :finished_too_many("Bo")
}

test "an unknown withdrawn essay is refused, by the same id whatever the order" {
  validate_after(exam => exam.withdrawn = ["e1", "e1"])
  ids: List<EssayId> = each(["e2"], ["e1", "e2", "e3"], ["e3", "e2", "e1", "e3"])
  expect validate_after(exam => exam.withdrawn = ids) fails :unknown_withdrawal("e2")
}

test "a withdrawn essay is checked for faults like any other" {
  var exam = valid_exam()
  exam.withdrawn = ["e1"]
  hand_out(edit exam, "e1", "Bo")
  expect exam.validate() fails :conflict_of_interest("e1", "Bo")
  hand_out(edit exam, "e1", "Cy", 50)
  expect exam.validate() fails :finished_too_many("Cy")
  exam.essays["e1"].score = 101
  expect exam.validate() fails :score_too_high("e1")
}

fn message_of(problem: Problem) -> Text { "{problem}" }

test message_of {
  :no_boundaries                    => "no grade begins above 0, so no score could change a grade"
  :boundary_too_high("A")           => "grade A begins above max_score"
  :shared_boundary("B", "C")        => "grades B and C begin at the same score"
  :listed_twice("Ann", "ANN")       => "spare_minutes: Ann and ANN look like the same person"
  :unknown_teacher("Sam", "Ed")     => "student Sam: teacher Ed isn't in spare_minutes"
  :unknown_marker("e1", "Ed")       => "essay e1: marker Ed isn't in spare_minutes"
  :unknown_student("e1", "Sam")     => "essay e1: student Sam isn't in teachers"
  :score_too_high("e1")             => "essay e1: the score is above max_score"
  :unknown_appeal("e1")             => "appeal e1 isn't in essays"
  :unknown_withdrawal("e1")         => "withdrawn: essay e1 isn't in essays"
  :unknown_past_marker(2, "Ed")     => "disagreements[2]: marker Ed isn't in spare_minutes"
  :past_score_too_high(2)           => "disagreements[2]: a score is above max_score"
  :unknown_handout("e1")            => "handed_out: essay e1 isn't in essays"
  :unknown_reader("e1", "Ed")       => "essay e1: reader Ed isn't in spare_minutes"
  :conflict_of_interest("e1", "Bo") => "essay e1: reader Bo marked it or teaches its student"
  :second_score_too_high("e1")      => "essay e1: the second score is above max_score"
  :finished_too_many("Bo")          => "reader Bo: the finished readings take more than their spare_minutes"
}
