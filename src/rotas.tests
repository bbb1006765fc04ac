import ./samples { add_essay, exam_with_staff }

test "an essay isn't given to its marker or its student's teacher, however much time they have" {
  var exam = exam_with_staff([("Ann", 900), ("Bo", 900), ("Cy", 10)])
  for id in ["e1", "e2"] { add_essay(edit exam, id, "Ann", 50, teachers: ["Bo"]) }

  var rota = Rota(exam)
  expect rota.place("e1") and not rota.place("e2")
  expect rota.reader_of == Map.of_pairs([("e1", "Cy")])
}

test "only whole readings fit in somebody's spare time" {
  minutes = each(0, 9, 10, 19, 20, 29)
  var exam = exam_with_staff([("Ann", 0), ("Bo", minutes)])
  for id in ["e1", "e2", "e3"] { add_essay(edit exam, id, "Ann", 50) }

  var rota = Rota(exam)
  for id, _ in exam.essays { _ = rota.place(id) }
  expect rota.reader_of.size == minutes / 10
}

test "placing an essay again takes no more time" {
  var exam = exam_with_staff([("Ann", 0), ("Bo", 20)])
  for id in ["e1", "e2"] { add_essay(edit exam, id, "Ann", 50) }

  var rota = Rota(exam)
  expect rota.place("e1") and rota.place("e1") and rota.place("e2")
}

test "the reader with the most time left goes first, and ties go by name" {
  var exam = exam_with_staff([("Ann", 0), ("Di", 20), ("Cy", 10), ("Bo", 10)])
  for id in ["e1", "e2", "e3", "e4"] { add_essay(edit exam, id, "Ann", 50) }

  var rota = Rota(exam)
  for id, _ in exam.essays { expect rota.place(id) }
  expect exam.essays.map((id, _) => rota.reader_of[id]) == ["Di", "Bo", "Cy", "Di"]
}

test "essays are passed along a chain of readers to make room" {
  var exam = exam_with_staff([("Ann", 0), ("Bo", 10), ("Cy", 10), ("Di", 10)])
  add_essay(edit exam, "Bo or Cy", "Ann", 50, teachers: ["Di"])
  add_essay(edit exam, "Cy or Di", "Ann", 50, teachers: ["Bo"])
  add_essay(edit exam, "only Bo", "Ann", 50, teachers: ["Cy", "Di"])

  var rota = Rota(exam)
  for id, _ in exam.essays { expect rota.place(id) }
  expect exam.essays.map((id, _) => rota.reader_of[id]) == ["Cy", "Di", "Bo"]
}

test "an essay that doesn't fit displaces nothing, and doesn't stop others from fitting" {
  var exam = exam_with_staff([("Ann", 0), ("Bo", 10), ("Cy", 10), ("Di", 10)])
  for id in ["e1", "e2"] { add_essay(edit exam, id, "Ann", 50, teachers: ["Cy", "Di"]) }
  add_essay(edit exam, "e3", "Ann", 50)
  add_essay(edit exam, "e4", "Ann", 50, teachers: ["Di"])

  var rota = Rota(exam)
  expect exam.essays.map((id, _) => rota.place(id)) == [true, false, true, true]
  expect rota.reader_of == Map.of_pairs([("e1", "Bo"), ("e3", "Di"), ("e4", "Cy")])
}

test "of several choices, only the first that fits is read" {
  var exam = exam_with_staff([("Ann", 0), ("Bo", 30)])
  add_essay(edit exam, "e1", "Ann", 50, teachers: ["Bo"])
  for id in ["e2", "e3"] { add_essay(edit exam, id, "Ann", 50) }

  var rota = Rota(exam)
  expect rota.place_one_of(["e1", "e2", "e3"], no_substitutes)
  expect rota.reader_of.keys() == ["e2"]
}

test "an essay gives way to a substitute, unless it's appealed" {
  is_appealed = each(false, true)
  var exam = exam_with_staff([("Ann", 0), ("Bo", 10), ("Cy", 10)])
  for id in ["first", "later"] { add_essay(edit exam, id, "Ann", 50, teachers: ["Cy"]) }
  add_essay(edit exam, "substitute", "Ann", 50, teachers: ["Bo"])
  if is_appealed { exam.appeals = ["first"] }

  var rota = Rota(exam)
  expect rota.place("first")
  expect rota.place_one_of(["later"], (_, _, _) => ["substitute"]) == not is_appealed
  expected = if is_appealed { "first" } else { "later substitute" }
  expect rota.reader_of.keys().sorted().join(" ") == expected
}

test "a reading is traded for the first choice that fits, even through a reader who was ruled out" {
  var exam = exam_with_staff([("Ann", 0), ("Bo", 10), ("Cy", 10)])
  add_essay(edit exam, "Bo or Cy", "Ann", 50)
  add_essay(edit exam, "only Cy", "Ann", 50, teachers: ["Bo"])
  add_essay(edit exam, "only Bo", "Ann", 50, teachers: ["Cy"])
  add_essay(edit exam, "nobody", "Ann", 50, teachers: ["Bo", "Cy"])

  var rota = Rota(exam)
  readers = copy rota.flexible
  expect exam.essays.map((id, _) => rota.place(id)) == [true, true, false, false]
  expect not rota.trade("only Cy", ["nobody"], readers)
  expect rota.reader_of == Map.of_pairs([("Bo or Cy", "Bo"), ("only Cy", "Cy")])
  expect rota.trade("only Cy", ["nobody", "only Bo"], readers)
  expect rota.reader_of == Map.of_pairs([("Bo or Cy", "Cy"), ("only Bo", "Bo")])
}
