// Compares the plans for drawn exams with the slow models in plain_plans and plain_risks.
import ./checks { Band }
import ./drawn_exams {
  crowded_exam, exam_under_way_with_withdrawals, small_exam, under_way, with_withdrawals,
}
import ./exams { Exam }
import ./plain_plans {
  Pins, add_greedily, alternatives, checks_in_turn, fair_turns, finished_readings, fits,
  has_conflict, is_at_least, markers_in_turn, obstacle_to, required_essays, standing_appeals,
  staying_readings, whole_bands_of,
}
import ./plain_risks
import ./plans { MissedCheck, Plan }

fn expect_rules(exam: Exam, plan: Plan) {
  for id, reading in plan.readings {
    expect exam.spare_minutes.has(reading.reader) and not has_conflict(exam, reading.reader, id)
    expect not reading.reasons.is_empty()
    expect reading.reasons.has(:appeal) == standing_appeals(exam).has(id)
    expect reading.reasons.has(:read_before_withdrawal) == exam.withdrawn.has(id)
    if exam.withdrawn.has(id) {
      expect finished_readings(exam).has(id) and reading.reasons.size == 1
    }
  }

  for name, spare in exam.spare_minutes {
    minutes = plan.readings.count((_, reading) => reading.reader == name) * exam.minutes_per_reading
    expect plan.assigned_minutes[name] == minutes and minutes <= spare
  }
}

fn expect_best_choices(exam: Exam, pins: Pins, plan: Plan) {
  appeals = required_essays(exam).filter(id => standing_appeals(exam).has(id))
  expect plan.waiting_appeals.map(appeal => appeal.essay)
    == Set.of(standing_appeals(exam)).keys().filter(id => not appeals.has(id))

  reserved = plan.readings
    .filter((_, reading) => reading.reasons.any(reason => reason is :appeal | :marker_check(_)))
    .keys()
  checked = checks_in_turn(exam, reserved)
  for chosen in alternatives(exam) {
    // With the fewest checks first, the greater list is the fairer one.
    rival = checks_in_turn(exam, chosen)
    expect checked.sorted() >= rival.sorted() and checked.sum() >= rival.sum()
  }

  // No reading is reserved beyond those that check another band.
  expect reserved.size == appeals.size + checked.sum() - checks_in_turn(exam, appeals).sum()
  expect plan.missed_checks.size == checks_in_turn(exam, exam.essays.keys()).sum() - checked.sum()
  settled = reserved + pins.keys().filter(id => not reserved.has(id))
  expect plan.readings.keys()
    == add_greedily(exam, pins, settled, plain_risks.order_of_risk(exam)).sorted()
}

// No essay goes unread for the sake of a safer one, unless that's an appeal or is pinned, or its
// marker would have fewer bands checked without it. This takes none of the plan's reasons on trust.
fn expect_no_better_trade(exam: Exam, pins: Pins, plan: Plan) {
  order = plain_risks.order_of_risk(exam)
  chosen = plan.readings.keys()
  checked = checks_in_turn(exam, chosen)
  for index, safer in order {
    if not chosen.has(safer) or exam.appeals.has(safer) or pins.has(safer) { continue }
    for riskier in order[..index].filter(id => not chosen.has(id)) {
      traded = chosen.filter(id => id != safer) + [riskier]
      expect not (is_at_least(checks_in_turn(exam, traded), checked) and fits(exam, pins, traded))
    }
  }
}

// Each band that has essays remaining is either the reason for just one of them, or is listed as
// missed.
fn expect_true_checks(exam: Exam, plan: Plan) {
  order = plain_risks.order_of_risk(exam)
  var missed = List<MissedCheck>(), made_count = 0
  for marker in markers_in_turn(exam) {
    bands = whole_bands_of(exam, marker)
    for index, whole in bands {
      ids = whole.filter(id => not exam.withdrawn.has(id))
      if ids.is_empty() { continue }

      band = Band {
        marker,
        number: index + 1,
        out_of: bands.size,
        lowest_score: exam.essays[whole[0]].score,
        highest_score: exam.essays[whole[whole.size - 1]].score,
      }

      given = plan.readings.filter((_, reading) => reading.reasons.has(:marker_check(band))).keys()
      read = order.filter(id => ids.has(id) and plan.readings.has(id))
      if read.is_empty() {
        missed.push(MissedCheck { band, obstacle: obstacle_to(exam, ids) })
        continue
      }

      made_count += 1
      expect given == [read.first_where(id => exam.appeals.has(id)) else read[0]]
    }
  }

  expect plan.missed_checks == missed
  expect plan.readings.values().sum(reading => reading.reasons.count(r => r is :marker_check(_)))
    == made_count
}

fn expect_true_risks(exam: Exam, plan: Plan) {
  for index, id in plain_risks.order_of_risk(exam) {
    reading = plan.readings.get(id) else continue
    given = reading.reasons.filter_map(r => if r is :grade_risk(risk) { risk } else { none })
    is_chosen_anyway = given.size < reading.reasons.size
    expect given.size == if is_chosen_anyway and index >= plan.readings.size { 0 } else { 1 }
    for risk in given {
      expect risk.rank == index + 1 and risk.marks_to_cross == plain_risks.marks_to_cross(exam, id)
      expect (risk.chance - plain_risks.chance(exam, id)).abs() <= risk.chance * 1e-10
    }
  }
}

// Making the changes turns what was handed out into the plan, and none of them is idle.
fn expect_true_changes(exam: Exam, plan: Plan) {
  if exam.handed_out.is_empty() {
    expect plan.changes.is_empty()
    return
  }

  var reader_of = Map.of_pairs(exam.handed_out.map((id, handout) => (id, handout.reader)))
  for change in plan.changes {
    expect reader_of.swap_remove(change.essay) == change.old_reader
    expect change.new_reader != change.old_reader
    if change.new_reader is some(reader) { reader_of[change.essay] = reader }
  }

  expect reader_of == Map.of_pairs(plan.readings.map((id, reading) => (id, reading.reader)))
  ids = plan.changes.map(change => change.essay)
  expect ids == Set.of(ids).keys().sorted()
}

// The plan keeps the rules and gives true reasons, and no other choice is better.
fn expect_right_plan(exam: Exam) {
  plan = plans.make_plan(exam)
  expect_rules(exam, plan)
  pins = staying_readings(exam)
  for id, reader in pins { expect plan.readings.get(id)?.reader == reader }
  expect_best_choices(exam, pins, plan)
  expect checks_in_turn(exam, plan.readings.keys()) == fair_turns(exam)
  expect_no_better_trade(exam, pins, plan)
  expect_true_checks(exam, plan)
  expect_true_risks(exam, plan)
  expect_true_changes(exam, plan)
  expect plan.second_scores.map(entry => entry.essay) == finished_readings(exam).keys().sorted()
  for appeal in plan.waiting_appeals { expect appeal.obstacle == obstacle_to(exam, [appeal.essay]) }
}

test "a first plan agrees with the slow model" {
  set_time_limit(120s)
  for seed in 0..3000 { expect_right_plan(small_exam(seed)) }
}

test "a first plan agrees with the slow model when checks compete for a few readers" {
  set_time_limit(120s)
  for seed in 0..1000 { expect_right_plan(crowded_exam(seed)) }
}

test "a plan that's under way agrees with the slow model" {
  set_time_limit(120s)
  for seed in 0..2000 { expect_right_plan(under_way(small_exam(seed), seed + 1)) }
}

test "a plan that's under way agrees with the slow model when its readings compete with the checks" {
  set_time_limit(120s)
  for seed in 0..2000 { expect_right_plan(under_way(crowded_exam(seed), seed + 1)) }
}

test "a plan with withdrawn essays agrees with the slow model" {
  set_time_limit(120s)
  for seed in 0..2000 { expect_right_plan(exam_under_way_with_withdrawals(seed)) }
}

test "a first plan agrees with the slow model, on new exams in each run" (seed: Int) {
  expect_right_plan(small_exam(seed))
  expect_right_plan(crowded_exam(seed))
}

test "a plan that's under way agrees with the slow model, on new exams in each run" (
  seed: Int,
  handout_seed: Int,
) {
  expect_right_plan(under_way(small_exam(seed), handout_seed))
  expect_right_plan(under_way(crowded_exam(seed), handout_seed))
}

test "a plan with withdrawn essays agrees with the slow model, on new exams in each run" (
  seed: Int,
  handout_seed: Int,
  withdrawal_seed: Int,
) {
  expect_right_plan(with_withdrawals(under_way(small_exam(seed), handout_seed), withdrawal_seed))
  expect_right_plan(with_withdrawals(crowded_exam(seed), withdrawal_seed))
}
