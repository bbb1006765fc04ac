// Shares out the second readings. `make_plan` is the library's entry point.
import json { Json }
import ./checks { Band, Checks }
import ./exams { EssayId, Exam, Name }
import ./risks { Risk }
import ./rotas { Rota }

pub type Reason = appeal | marker_check(Band) | grade_risk(Risk)
pub Reason is Json { tag = :member("type") }

pub data Reading { reader: Name, reasons: List<Reason> }

// Why a reading that was called for couldn't be made.
pub type Obstacle = no_impartial_reader | no_time

pub data WaitingAppeal { essay: EssayId, obstacle: Obstacle }
pub data MissedCheck { band: Band, obstacle: Obstacle }

pub data Plan {
  readings: Map<EssayId, Reading>,       // In order of id.
  assigned_minutes: Map<Name, Int>,      // For all of the staff.
  waiting_appeals: List<WaitingAppeal>,  // Earliest first.
  missed_checks: List<MissedCheck>,
}

pub Plan is Json

// Places the appeals, earliest first, then the checks on each marker, and then the essays whose
// grades are likeliest to change. One that doesn't fit is passed over, since a later one may suit
// other readers.
pub fn make_plan(exam: Exam) -> Plan fails exams.Problem {
  exam.validate()
  ranking = risks.rank_essays(exam)
  marker_checks = Checks(exam, ranking)

  var rota = Rota(exam)
  for id in exam.appeals { _ = rota.place(id) }
  marker_checks.place(edit rota)
  (band_checked_by, missed_checks) = review_checks(rota, marker_checks)
  for id, _ in ranking { _ = rota.place(id) }

  Plan {
    readings: explain_readings(rota, band_checked_by, ranking),
    assigned_minutes: assigned_minutes(rota),
    waiting_appeals: waiting_appeals(rota),
    missed_checks,
  }
}

// Returns the one essay that stands as each band's check, and the bands that have none.
fn review_checks(rota: Rota, marker_checks: Checks) -> (Map<EssayId, Band>, List<MissedCheck>) {
  var made = Map<EssayId, Band>(), missed = List<MissedCheck>()
  for (band, ids) in marker_checks.bands() {
    match ids.first_where(id => rota.reader_of.has(id)) {
      some(id) => made[id] = band
      none => missed.push(MissedCheck { band, obstacle: obstacle(rota.exam, ids) })
    }
  }

  (made, missed)
}

fn explain_readings(
  rota: Rota,
  band_checked_by: Map<EssayId, Band>,
  ranking: Map<EssayId, Risk>,
) -> Map<EssayId, Reading> {
  var readings = Map<EssayId, Reading>()
  for id in rota.reader_of.keys().sorted() {
    var reasons = List<Reason>()
    if rota.appealed.has(id) { reasons.push(:appeal) }
    if band_checked_by.get(id) is some(band) { reasons.push(:marker_check(band)) }

    // An essay that was chosen anyway has this reason too, if it ranks among the first n, where n
    // is the number of readings.
    risk = ranking[id]
    if reasons.is_empty() or risk.rank <= rota.reader_of.size { reasons.push(:grade_risk(risk)) }
    readings[id] = Reading { reader: rota.reader_of[id], reasons }
  }

  readings
}

fn assigned_minutes(rota: Rota) -> Map<Name, Int> {
  var minutes = Map.of(rota.exam.spare_minutes.keys(), name => (name, 0))
  for _, reader in rota.reader_of { minutes[reader] += rota.exam.minutes_per_reading }
  minutes
}

fn waiting_appeals(rota: Rota) -> List<WaitingAppeal> {
  waiting = rota.appealed.filter(id => not rota.reader_of.has(id))
  waiting.map(id => WaitingAppeal { essay: id, obstacle: obstacle(rota.exam, [id]) })
}

// Why none of these essays could be reread.
fn obstacle(exam: Exam, ids: [EssayId]) -> Obstacle {
  has_reader = ids.any(id => exam.spare_minutes.any((reader, _) => exam.may_reread(reader, id)))
  if has_reader { :no_time } else { :no_impartial_reader }
}
