import ./samples { add_essay, exam_with_staff, hand_out }

fn grade_at(score: Int) -> Text {
  var exam = exam_with_staff([])
  exam.boundaries = Map.of_pairs([("B", 60), ("C", 40), ("A", 80)])
  grade_of(exam, score) else "none"
}

test grade_at {
  0   => "none"
  39  => "none"
  40  => "C"
  59  => "C"
  60  => "B"
  100 => "A"
}

test "a grade may begin at 0" {
  var exam = exam_with_staff([])
  exam.boundaries["U"] = 0
  expect grade_of(exam, 0) == "U"
}

test "second scores are those of the finished readings, in order of id as text" {
  var exam = exam_with_staff([("Ann", 0), ("Bo", 20)])
  for id in ["e9", "e2", "e10"] { add_essay(edit exam, id, "Ann", 40) }
  hand_out(edit exam, "e9", "Bo", 0)
  hand_out(edit exam, "e2", "Bo")
  hand_out(edit exam, "e10", "Bo", 60)
  expect json.encode(second_scores(exam))
    == `[{"essay":"e10","first_score":40,"second_score":60,`
      + `"first_grade":"C","second_grade":"B"},{"essay":"e9","first_score":40,"second_score":0,`
      + `"first_grade":"C","second_grade":null}]`
}
