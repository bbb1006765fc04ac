// Carries what's known of the rota over to the finished plan.
part of plans

spec fn has_same_readers(rota: Rota, readings: Map<EssayId, Reading>) -> Bool {
  readings.size == rota.reader_of.size
    and every id: EssayId { readings.get(id)?.reader == rota.reader_of.get(id) }
    and every name: Name {
      readings.values().count(reading => reading.reader == name)
        == rota.reader_of.values().count(reader => reader == name)
    }
}

spec fn records_band(reasons: [Reason], checked_band: Band?) -> Bool {
  every reason in reasons {
    if reason is :marker_check(band) { checked_band == band }
  } and if checked_band is some(band) { reasons.has(:marker_check(band)) }
}

// All that `explain_readings` says of one essay's reasons.
spec fn explains(
  reasons: [Reason],
  id: EssayId,
  rota: Rota,
  checked_band: Band?,
  ranked: Risk?,
) -> Bool {
  if rota.exam.withdrawn.has(id) {
    return reasons.size == 1 and reasons[0] is :read_before_withdrawal
  }

  ranked is some(risk)
    and reasons.size > 0
    and not reasons.has(:read_before_withdrawal)
    and reasons.has(:appeal) == rota.appealed.has(id)
    and records_band(reasons, checked_band)
    and records_risk(reasons, risk, rota.reader_of.size)
}

// Nobody is over their time, and those who aren't flexible are full.
proof fn minutes_fit(rota: Rota, readings: Map<EssayId, Reading>) {
  require has_same_readers(rota, readings)

  spec exam = rota.exam
  claim every name: Name {
    minutes_given(exam, readings, name) <= (exam.spare_minutes.get(name) else 0)
      and (rota.flexible.has(name) or is_full(exam, readings, name))
  }
}

// Once the appeals were placed, those who could read one that waits were given nothing else.
proof fn appeals_came_first(after_appeals: Rota, rota: Rota, readings: Map<EssayId, Reading>) {
  spec exam = rota.exam

  require after_appeals.puts_appeals_first(), rota.builds_on(after_appeals)
  require has_same_readers(rota, readings)

  claim every id in rota.appealed {
    readings.has(id) or every name: Name {
      if exam.is_impartial(name, id) { is_full_of_appeals_or_finished(exam, readings, name) }
    }
  }

  claim rotas.appeals_read(exam, id => after_appeals.reader_of.has(id))
    <= rotas.appeals_read(exam, id => readings.has(id))

  minutes_fit(rota, readings)
  prove every id in rota.appealed { readings.has(id) or not after_appeals.reader_of.has(id) }
  prove every id, reading in readings {
    after_appeals.flexible.has(reading.reader) or after_appeals.reader_of.get(id) == reading.reader
  }
}

spec fn is_missed(rota: Rota, missed: MissedCheck) -> Bool {
  missed.band.is_of(rota.exam)
    and any id, _ in rota.exam.essays { missed.band.has_remaining(rota.exam, id) }
    and missed.has_true_obstacle(rota.exam)
    and every id, _ in rota.reader_of { not missed.band.has_remaining(rota.exam, id) }
}

spec fn is_accounted_for(
  exam: Exam,
  id: Str,
  made: Map<EssayId, Band>,
  missed: [MissedCheck],
) -> Bool {
  any _, band in made { band.has_remaining(exam, id) }
    or any check in missed { check.band.has_remaining(exam, id) }
}
