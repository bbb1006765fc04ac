// Shares out the second readings. `make_plan` is the library's entry point.
part proofs/plans

import json { Json }
import ./checks { Band, Checks }
import ./exams { EssayId, Exam, Name }
import ./handouts
import ./progress { Change, SecondScore }
import ./risks { Risk }
import ./rotas { Rota }
import ./trades

pub type Reason =
  | appeal
  | marker_check(Band)
  | grade_risk(Risk)
  | read_before_withdrawal  // The reading is finished, so it stays though nothing calls for it.

pub Reason is Json { tag = :member("type") }

pub data Reading { reader: Name, reasons: List<Reason> }

// Why a reading that was called for couldn't be made.
pub type Obstacle = no_impartial_reader | no_time

pub data WaitingAppeal { essay: EssayId, obstacle: Obstacle }
pub data MissedCheck { band: Band, obstacle: Obstacle }

pub data Plan {
  readings: Map<EssayId, Reading>,       // In order of id.
  assigned_minutes: Map<Name, Int>,      // For all of the staff.
  waiting_appeals: List<WaitingAppeal>,  // Earliest first.
  missed_checks: List<MissedCheck>,
  changes: List<Change>,             // In order of id.
  second_scores: List<SecondScore>,  // In order of id.
}

pub Plan is Json

// The minutes of reading that somebody has been given.
pub spec fn minutes_given(exam: Exam, readings: Map<EssayId, Reading>, name: Str) -> Int {
  readings.values().count(reading => reading.reader == name) * exam.minutes_per_reading
}

// Somebody has no time for another reading.
pub spec fn is_full(exam: Exam, readings: Map<EssayId, Reading>, name: Str) -> Bool {
  minutes_given(exam, readings, name) + exam.minutes_per_reading
    > (exam.spare_minutes.get(name) else 0)
}

// All of their time goes on appeals, or has gone on finished readings.
pub spec fn is_full_of_appeals_or_finished(
  exam: Exam,
  readings: Map<EssayId, Reading>,
  name: Str,
) -> Bool {
  is_full(exam, readings, name) and every id, reading in readings {
    if reading.reader == name { exam.has_appeal(id) or exam.is_finished(id) }
  }
}

// The reasons give this risk and no other. They leave it out only if the essay was chosen anyway,
// and doesn't rank among the first `reading_count`.
pub spec fn records_risk(reasons: [Reason], risk: Risk, reading_count: Int) -> Bool {
  is_chosen_anyway = reasons.any(reason => reason is :appeal | :marker_check(_))
  reasons.any(reason => reason is :grade_risk(_))
      == (risk.rank <= reading_count or not is_chosen_anyway)
    and every reason in reasons {
      if reason is :grade_risk(given) { identical(given, risk) }
    }
}

// Any band that the reasons give is one of the exam's, and has this essay in it.
pub spec fn records_own_band(exam: Exam, id: Str, reasons: [Reason]) -> Bool {
  every reason in reasons {
    if reason is :marker_check(band) { band.is_of(exam) and band.has_remaining(exam, id) }
  }
}

pub spec fn records_withdrawal(exam: Exam, id: Str, reasons: [Reason]) -> Bool {
  every reason in reasons {
    (reason is :read_before_withdrawal) == exam.withdrawn.has(id)
  }
}

// Somebody on the staff may reread the essay, whether or not they have time to.
pub spec fn has_impartial_reader(exam: Exam, id: Str) -> Bool {
  any name, _ in exam.spare_minutes { exam.is_impartial(name, id) }
}

// Time is blamed exactly when more of it would have helped.
pub spec fn WaitingAppeal.has_true_obstacle(self, exam: Exam) -> Bool {
  (@obstacle == :no_time) == has_impartial_reader(exam, @essay)
}

pub spec fn MissedCheck.has_true_obstacle(self, exam: Exam) -> Bool {
  (@obstacle == :no_time) == any id, _ in exam.essays {
    @band.has_remaining(exam, id) and has_impartial_reader(exam, id)
  }
}

// One of the readings is given as the check of this essay's band.
pub spec fn has_check_for(exam: Exam, readings: Map<EssayId, Reading>, id: Str) -> Bool {
  any _, reading in readings {
    any reason in reading.reasons {
      reason is :marker_check(band) and band.has_remaining(exam, id)
    }
  }
}

// Makes a plan in these steps, and then gives each reading its reasons.
// 1. Start from the finished readings, and decide which of the unfinished ones stay.
// 2. Place the appeals around those, earliest first.
// 3. Place the checks on each marker.
// 4. Spend the time that's left on the essays whose grades are likeliest to change.
// 5. Trade safer essays for riskier ones, wherever the appeals and the checks allow it.
pub fn make_plan(exam: Exam) -> Plan fails exams.Problem {
  // A sound exam is never refused, and a faulty one always is, for a fault that it really has.
  claim succeeds == exam.is_sound()
  claim if fails problem { exam.has_problem(problem) }

  // It comes to one of those two ends.
  claim terminates
  claim never panics except ["deep recursion"]

  // Nobody rereads an essay that they marked, or that their own student wrote.
  claim if succeeds {
    every id, reading in result.readings { exam.is_impartial(reading.reader, id) }
  }

  // Nobody is asked to read a withdrawn essay: one that's in the plan has been read already, and no
  // change gives one to anybody.
  claim if succeeds {
    every id in exam.withdrawn {
      (exam.is_finished(id) or not result.readings.has(id)) and every change in result.changes {
        if change.essay == id { change.new_reader is none }
      }
    }
  }

  // Nobody is given more minutes than they have.
  claim if succeeds {
    every name: Name {
      minutes_given(exam, result.readings, name) <= (exam.spare_minutes.get(name) else 0)
    }
  }

  // The totals that are reported are those minutes, for all of the staff and nobody else.
  claim if succeeds {
    every name: Name {
      result.assigned_minutes.has(name) == exam.spare_minutes.has(name)
    }
      and every name, minutes in result.assigned_minutes {
        minutes == minutes_given(exam, result.readings, name)
      }
  }

  // Every reading has a reason, and an appeal is always given as one.
  claim if succeeds {
    every id, reading in result.readings {
      reading.reasons.size > 0 and reading.reasons.has(:appeal) == exam.has_appeal(id)
    }
  }

  // That it was read before it was withdrawn is a withdrawn essay's one reason, and no other's.
  claim if succeeds {
    every id, reading in result.readings { records_withdrawal(exam, id, reading.reasons) }
  }

  // The risk beside an essay is its own, and is given exactly when it's a reason.
  claim if succeeds {
    every id, reading in result.readings {
      exam.withdrawn.has(id)
        or records_risk(reading.reasons, risks.rank_essays(exam)[id], result.readings.size)
    }
  }

  // A check's band is the essay's own.
  claim if succeeds {
    every id, reading in result.readings { records_own_band(exam, id, reading.reasons) }
  }

  // An appeal waits only if everybody who could read it is fully taken up with other appeals, and
  // with readings that they've finished.
  claim if succeeds {
    every id in exam.appeals {
      exam.withdrawn.has(id) or result.readings.has(id) or every name: Name {
        if exam.is_impartial(name, id) {
          is_full_of_appeals_or_finished(exam, result.readings, name)
        }
      }
    }
  }

  // No other way to hand out the essays, with the finished readings as they are, reads more
  // appeals.
  claim if succeeds {
    every rival: Map<EssayId, Name> {
      if rotas.is_allowed(exam, rival) {
        rotas.appeals_read(exam, id => rival.has(id))
          <= rotas.appeals_read(exam, id => result.readings.has(id))
      }
    }
  }

  // No time goes unused that an unread essay could have had.
  claim if succeeds {
    every id, _ in exam.essays {
      exam.withdrawn.has(id) or result.readings.has(id) or every name: Name {
        if exam.is_impartial(name, id) { is_full(exam, result.readings, name) }
      }
    }
  }

  // No appeal is dropped without a word.
  claim if succeeds {
    every id in exam.appeals {
      result.waiting_appeals.any(waiting => waiting.essay == id)
        == (exam.has_appeal(id) and not result.readings.has(id))
    }
  }

  // Only appeals that are unread are listed, each with its true obstacle.
  claim if succeeds {
    every waiting in result.waiting_appeals {
      exam.has_appeal(waiting.essay) and waiting.has_true_obstacle(exam)
    }
  }

  // No check is dropped without a word: every essay's band has one, or is listed as missed.
  claim if succeeds and exam.checks_per_marker > 0 {
    every id, _ in exam.essays {
      exam.withdrawn.has(id)
        or has_check_for(exam, result.readings, id)
        or any missed in result.missed_checks { missed.band.has_remaining(exam, id) }
    }
  }

  // Only bands that have essays remaining, and none of those read, are listed, each with its true
  // obstacle.
  claim if succeeds {
    every missed in result.missed_checks {
      missed.band.is_of(exam)
        and any id, _ in exam.essays { missed.band.has_remaining(exam, id) }
        and missed.has_true_obstacle(exam)
        and every id, _ in result.readings { not missed.band.has_remaining(exam, id) }
    }
  }

  // A finished reading is never moved or dropped.
  claim if succeeds {
    every id, handout in exam.handed_out {
      if exam.is_finished(id) { result.readings.get(id)?.reader == handout.reader }
    }
  }

  // The changes are exactly the differences from what was handed out.
  claim if succeeds {
    progress.lists_changes(exam, result.changes, id => result.readings.get(id)?.reader)
  }

  // The second scores are exactly the finished readings, each with its true scores and grades.
  claim if succeeds {
    every entry in result.second_scores { entry.is_of(exam) } and every id, _ in exam.handed_out {
      if exam.is_finished(id) {
        any entry in result.second_scores { entry.essay == id }
      }
    }
  }

  exam.validate()
  ranking = risks.rank_essays(exam)
  var rota = Rota(exam)
  marker_checks = Checks(exam, ranking, rota.withdrawn)

  proof rotas.finished_readings_cost_no_appeal(rota)
  if exam.has_unfinished_reading() { handouts.keep_unfinished(edit rota, marker_checks, ranking) }
  rota.place_appeals()
  spec after_appeals = rota
  prove after_appeals.puts_appeals_first()
  readers = copy rota.flexible  // Everybody else is taken up for good.
  marker_checks.place(edit rota)
  place_by_risk(edit rota, ranking)
  trades.trade_up(edit rota, marker_checks, ranking, readers)

  (band_checked_by, missed_checks) = review_checks(rota, marker_checks)
  readings = explain_readings(rota, band_checked_by, ranking)

  // Without this, the prover needs its longer search to find the finished readings in the plan.
  prove every id, handout in exam.handed_out {
    if exam.is_finished(id) {
      rota.staying.has(id) and rota.reader_of.get(id) == handout.reader
    }
  }

  proof minutes_fit(rota, readings)
  proof appeals_came_first(after_appeals, rota, readings)
  prove every id, band in band_checked_by {
    readings.has(id) and readings[id].reasons.has(:marker_check(band))
  }

  Plan {
    readings,
    assigned_minutes: assigned_minutes(rota),
    waiting_appeals: waiting_appeals(rota),
    missed_checks,
    changes: progress.changes(exam, rota.reader_of),
    second_scores: progress.second_scores(exam),
  }
}

// Offers every essay the time that's left, riskiest first.
fn place_by_risk(edit rota: Rota, ranking: Map<EssayId, Risk>) {
  proved require risks.ranks_all_of(ranking, rota.exam)

  // No time goes to a risk until every check that fits has had its own.
  proved require every _, essay in rota.exam.essays {
    rota.exam.checks_per_marker == 0 or checks.is_settled(rota, essay.marker)
  }

  claim rota.builds_on(old rota)

  rota.place_all(ranking.keys())
}

// Returns the one essay that stands as each band's check, and the bands that have none. Of a band's
// readings, it's the appeal that's most at risk, or else the essay that is.
fn review_checks(rota: Rota, marker_checks: Checks) -> (Map<EssayId, Band>, List<MissedCheck>) {
  proved require identical(marker_checks.exam, rota.exam)
  claim every id, band in result.0 {
    band.is_of(rota.exam) and band.has_remaining(rota.exam, id) and rota.reader_of.has(id)
  }

  claim every missed in result.1 { is_missed(rota, missed) }
  claim every id, _ in rota.exam.essays {
    rota.exam.checks_per_marker == 0
      or rota.exam.withdrawn.has(id)
      or is_accounted_for(rota.exam, id, result.0, result.1)
  }

  var made = Map<EssayId, Band>(), missed = List<MissedCheck>()
  bands = marker_checks.bands()
  for at, (band, ids) in bands {
    invariant every id, checked in made {
      checked.is_of(rota.exam) and checked.has_remaining(rota.exam, id) and rota.reader_of.has(id)
    }

    invariant every check in missed { is_missed(rota, check) }
    invariant every entry in bands[..at] {
      every id, _ in rota.exam.essays {
        if entry.0.has_remaining(rota.exam, id) { is_accounted_for(rota.exam, id, made, missed) }
      }
    }

    read = ids.filter(id => rota.reader_of.has(id))
    match read.first_where(id => rota.appealed.has(id)) else read.first() {
      some(id) => made[id] = band
      none => missed.push(MissedCheck { band, obstacle: obstacle(rota.exam, ids) })
    }
  }

  (made, missed)
}

fn explain_readings(
  rota: Rota,
  band_checked_by: Map<EssayId, Band>,
  ranking: Map<EssayId, Risk>,
) -> Map<EssayId, Reading> {
  proved require risks.ranks_all_of(ranking, rota.exam)
  claim has_same_readers(rota, result)
  claim every id, reading in result {
    explains(reading.reasons, id, rota, band_checked_by.get(id), ranking.get(id))
  }

  var readings = Map<EssayId, Reading>()
  entries = rota.reader_of.entry_list().sorted_by(entry => entry.key[..])
  prove entries.all_distinct(entry => entry.key)
  for at, entry in entries {
    invariant every id, reading in readings {
      rota.reader_of.get(id) == reading.reader
        and explains(reading.reasons, id, rota, band_checked_by.get(id), ranking.get(id))
    }

    invariant readings.size == at
    invariant every i, other in entries { readings.has(other.key) == (i < at) }
    invariant every name: Name {
      readings.values().count(reading => reading.reader == name)
        == entries[..at].count(other => other.value == name)
    }

    reasons: List<Reason> = if rota.withdrawn.has(entry.key) {
      [:read_before_withdrawal]
    } else {
      reasons_for(entry.key, rota, band_checked_by.get(entry.key), ranking[entry.key])
    }

    readings[entry.key] = Reading { reader: entry.value, reasons }
  }

  readings
}

fn reasons_for(id: EssayId, rota: Rota, checked_band: Band?, risk: Risk) -> List<Reason> {
  proved require not rota.exam.withdrawn.has(id)
  claim explains(result, id, rota, checked_band, risk)

  var reasons = List<Reason>()
  if rota.appealed.has(id) { reasons.push(:appeal) }
  if checked_band is some(band) { reasons.push(:marker_check(band)) }

  // An essay that was chosen anyway has this reason too, if it ranks among the first n, where n is
  // the number of readings.
  if reasons.is_empty() or risk.rank <= rota.reader_of.size { reasons.push(:grade_risk(risk)) }
  reasons
}

fn assigned_minutes(rota: Rota) -> Map<Name, Int> {
  claim every name: Name { result.has(name) == rota.exam.spare_minutes.has(name) }
  claim every name, minutes in result {
    minutes
      == rota.reader_of.values().count(reader => reader == name) * rota.exam.minutes_per_reading
  }

  readers = rota.reader_of.values()
  var minutes = Map.of(rota.exam.spare_minutes.keys(), name => (name, 0))
  for at, reader in readers {
    invariant every name: Name { minutes.has(name) == rota.exam.spare_minutes.has(name) }
    invariant every name, total in minutes {
      total == readers[..at].count(other => other == name) * rota.exam.minutes_per_reading
    }

    minutes[reader] += rota.exam.minutes_per_reading
  }

  minutes
}

fn waiting_appeals(rota: Rota) -> List<WaitingAppeal> {
  claim every id in rota.appealed {
    result.any(appeal => appeal.essay == id) == not rota.reader_of.has(id)
  }

  claim every appeal in result {
    rota.exam.has_appeal(appeal.essay) and appeal.has_true_obstacle(rota.exam)
  }

  waiting = rota.appealed.filter(id => not rota.reader_of.has(id))
  waiting.map(id => WaitingAppeal { essay: id, obstacle: obstacle(rota.exam, [id]) })
}

// Why none of these essays could be reread.
fn obstacle(exam: Exam, ids: [EssayId]) -> Obstacle {
  claim (result == :no_time) == any id in ids { has_impartial_reader(exam, id) }

  has_reader = ids.any(id => exam.spare_minutes.any((reader, _) => exam.may_reread(reader, id)))
  if has_reader { :no_time } else { :no_impartial_reader }
}
