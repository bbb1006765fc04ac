// Compares one plan with another, to show what makes no difference to a plan.
import random
import ./drawn_exams {
  any_exam, exam_under_way_with_withdrawals, fresh_exam, under_way, with_withdrawals,
}
import ./exams { Exam }
import ./plain_plans { finished_readings, standing_appeals }
import ./plans { Plan }
import ./samples { hand_out }

// Hands out all of the exam's plan and nothing else. What was finished still is, some more is too,
// and every second score is new.
fn hand_out_whole(edit exam: Exam, plan: Plan, edit rng: random.Rng) {
  finished = finished_readings(exam)
  finished_chance = rng.float()
  exam.handed_out.clear()
  for id, reading in plan.readings {
    is_finished = finished.has(id) or rng.chance(finished_chance)
    hand_out(edit exam, id, reading.reader, if is_finished { rng.below(101) } else { none })
  }
}

fn expect_same_readers(first: Plan, again: Plan) {
  expect again.readings.map((id, reading) => (id, reading.reader))
    == first.readings.map((id, reading) => (id, reading.reader))
  expect again.changes.is_empty()
}

test "a plan that's handed out whole stays the same, whatever second scores come back" {
  set_time_limit(120s)
  has_withdrawals = each(false, true)
  for seed in 0..2000 {
    var exam = fresh_exam(seed), rng = random.new(seed + 1)
    if has_withdrawals { exam = with_withdrawals(exam, seed + 3) }
    exam = under_way(exam, seed + 2)
    first = plans.make_plan(exam)
    hand_out_whole(edit exam, first, edit rng)

    again = plans.make_plan(exam)
    expect_same_readers(first, again)
    expect again.waiting_appeals == first.waiting_appeals
    expect again.missed_checks == first.missed_checks
  }
}

test "once a plan is handed out, withdrawing unread essays changes no reading and misses no check" {
  set_time_limit(120s)
  for seed in 0..4000 {
    var exam = any_exam(seed), rng = random.new(seed + 4)
    first = plans.make_plan(exam)
    hand_out_whole(edit exam, first, edit rng)

    withdrawal_chance = rng.float()
    unread = exam.essays.keys().filter(id => not first.readings.has(id))
    exam.withdrawn += unread.filter(_ => rng.chance(withdrawal_chance))

    again = plans.make_plan(exam)
    expect_same_readers(first, again)
    for missed in again.missed_checks {
      expect first.missed_checks.any(earlier => earlier.band == missed.band)
    }
  }
}

// Deleting an essay would cut the bands again, and withdrawing it doesn't.
test "with no checks, withdrawing an essay that's unread gives the plan that deleting it would" {
  set_time_limit(120s)
  for seed in 0..2000 {
    var exam = exam_under_way_with_withdrawals(seed)
    finished = finished_readings(exam)
    exam.withdrawn.retain(id => not finished.has(id))
    exam.checks_per_marker = 0
    deleted = Exam {
      ..exam,
      essays: exam.essays.filter((id, _) => not exam.withdrawn.has(id)),
      appeals: standing_appeals(exam),
      handed_out: exam.handed_out.filter((id, _) => not exam.withdrawn.has(id)),
      withdrawn: [],
    }

    expect Plan { ..plans.make_plan(exam), changes: [] }
      == Plan { ..plans.make_plan(deleted), changes: [] }
  }
}

test "a withdrawn essay's second score affects nothing but the list of second scores" {
  set_time_limit(120s)
  for seed in 0..2000 {
    var rng = random.new(seed)
    var exam = exam_under_way_with_withdrawals(seed)
    first = plans.make_plan(exam)
    for id, reader in finished_readings(exam) {
      if exam.withdrawn.has(id) { hand_out(edit exam, id, reader, rng.below(101)) }
    }

    expect Plan { ..plans.make_plan(exam), second_scores: [] }
      == Plan { ..first, second_scores: [] }
  }
}

test "the order of the staff affects nothing but the order of their minutes" {
  set_time_limit(120s)
  for seed in 0..10_000 {
    var exam = any_exam(seed), rng = random.new(seed + 4)
    expect exam.spare_minutes.keys().is_sorted()
    by_name = plans.make_plan(exam)

    var staff = exam.spare_minutes.map((name, minutes) => (name, minutes))
    rng.shuffle(edit staff)
    exam.spare_minutes = Map.of_pairs(staff)
    plan = plans.make_plan(exam)

    // Comparing two Maps ignores their order.
    expect plan == by_name and plan.readings.keys() == by_name.readings.keys()
    expect plan.assigned_minutes.keys() == exam.spare_minutes.keys()
  }
}
