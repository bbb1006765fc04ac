// Draws exams that are small enough to search through. A seed always gives the same exam.
import random
import ./exams { Disagreement, Exam }
import ./plain_plans { has_conflict }
import ./samples { add_essay, exam_with_staff, hand_out }

// Time is short and conflicts are common, so that the choice of readers matters.
pub fn small_exam(seed: Int) -> Exam {
  var rng = random.new(seed)
  staff: List<Str> = ["Ann", "Bo", "Cy", "Di", "Ed"]
  var exam = exam_with_staff(staff.map(name => (name, rng.below(28))), rng.below(4))
  marker_count = 1 + rng.below(4)
  conflict_chance = rng.float() * 0.8
  appeal_chance = rng.float() * 0.7
  for number in 0..3 + rng.below(6) {
    teachers = staff.filter(_ => rng.chance(conflict_chance))
    add_essay(edit exam, "e{number}", staff[rng.below(marker_count)], 35 + rng.below(30), teachers)
    if rng.chance(appeal_chance) { exam.appeals.push("e{number}") }
  }

  rng.shuffle(edit exam.appeals)
  for _ in 0..rng.below(4) {
    marker = staff[rng.below(marker_count)]
    exam.disagreements.push(Disagreement { marker, first_score: 9, second_score: rng.below(19) })
  }

  if exam.appeals.size > 0 and rng.chance(0.3) {
    repeated = exam.appeals[rng.below(exam.appeals.size)]
    exam.appeals.insert(rng.below(exam.appeals.size + 1), repeated)
  }

  exam
}

// Most essays have only one or two possible readers, and there's little more time than the checks
// need, so that the choice of a check decides what else can be read.
pub fn crowded_exam(seed: Int) -> Exam {
  var rng = random.new(seed)
  staff: List<Str> = ["Ann", "Bo", "Cy", "Di"]
  var exam = exam_with_staff(staff.map(name => (name, 10 + rng.below(14))), 1 + rng.below(2))
  marker_count = 2 + rng.below(3)
  for number in 0..6 + rng.below(4) {
    teachers = staff.filter(_ => rng.chance(0.5))
    add_essay(edit exam, "e{number}", staff[rng.below(marker_count)], 35 + rng.below(30), teachers)
    if rng.chance(0.05) { exam.appeals.push("e{number}") }
  }

  exam
}

// One of those two, with nothing handed out or withdrawn.
pub fn fresh_exam(seed: Int) -> Exam {
  if seed % 2 == 0 { small_exam(seed) } else { crowded_exam(seed) }
}

// Hands out some of an exam's essays, with no regard to its plan.
pub fn under_way(take exam: Exam, seed: Int) -> Exam {
  var rng = random.new(seed)
  handout_chance = rng.float()
  finished_chance = rng.float().powi(2)
  var ids = exam.essays.keys(), minutes_left = copy exam.spare_minutes
  rng.shuffle(edit ids)
  for id in ids {
    readers = exam.spare_minutes.keys().filter(name => not has_conflict(exam, name, id))
    if readers.is_empty() or not rng.chance(handout_chance) { continue }

    reader = readers[rng.below(readers.size)]
    hand_out(edit exam, id, reader)
    if rng.chance(finished_chance) and minutes_left[reader] >= exam.minutes_per_reading {
      minutes_left[reader] -= exam.minutes_per_reading
      hand_out(edit exam, id, reader, exam.essays[id].score - 9 + rng.below(19))
    }
  }

  exam
}

// Withdraws some of an exam's essays, in any order, and now and then twice.
pub fn with_withdrawals(take exam: Exam, seed: Int) -> Exam {
  var rng = random.new(seed)
  ids = exam.essays.keys()
  for _ in 0..1 + rng.below(1 + rng.below(ids.size)) {
    exam.withdrawn.push(ids[rng.below(ids.size)])
  }

  exam
}

pub fn exam_under_way_with_withdrawals(seed: Int) -> Exam {
  with_withdrawals(under_way(fresh_exam(seed), seed + 1), seed + 2)
}

// Any of the kinds above: fresh or under way, and with or without withdrawals.
pub fn any_exam(seed: Int) -> Exam {
  var rng = random.new(seed), exam = fresh_exam(seed + 1)
  if rng.chance(0.5) { exam = under_way(exam, seed + 2) }
  if rng.chance(0.5) { exam = with_withdrawals(exam, seed + 3) }
  exam
}
