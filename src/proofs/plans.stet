// Carries what's known of the rota over to the finished plan.
part of plans

spec fn has_same_readers(rota: Rota, readings: Map<EssayId, Reading>) -> Bool {
  readings.size == rota.reader_of.size
    and every id: EssayId { readings.get(id)?.reader == rota.reader_of.get(id) }
    and every name: Name {
      readings.values().count(reading => reading.reader == name)
        == rota.reader_of.values().count(reader => reader == name)
    }
}

spec fn records_band(reasons: [Reason], checked_band: Band?) -> Bool {
  every reason in reasons {
    if reason is :marker_check(band) { checked_band == band }
  } and if checked_band is some(band) { reasons.has(:marker_check(band)) }
}

// All that `reasons_for` says of one essay's reasons.
spec fn explains(
  reasons: [Reason],
  id: EssayId,
  rota: Rota,
  checked_band: Band?,
  risk: Risk,
) -> Bool {
  reasons.size > 0
    and reasons.has(:appeal) == rota.appealed.has(id)
    and records_band(reasons, checked_band)
    and records_risk(reasons, risk, rota.reader_of.size)
}

// Nobody is over their time, and those who aren't flexible are full.
proof fn minutes_fit(rota: Rota, readings: Map<EssayId, Reading>) {
  require has_same_readers(rota, readings)

  spec exam = rota.exam
  claim every name: Name {
    minutes_given(exam, readings, name) <= (exam.spare_minutes.get(name) else 0)
      and (rota.flexible.has(name) or is_full(exam, readings, name))
  }
}

// Once the appeals were placed, a reader who wasn't flexible was full of them, and stayed so.
proof fn appeals_came_first(after_appeals: Rota, rota: Rota, readings: Map<EssayId, Reading>) {
  require after_appeals.has_only_appeals(), rota.builds_on(after_appeals)
  require has_same_readers(rota, readings)
  claim every name: Name {
    after_appeals.flexible.has(name) or is_full_of_appeals(rota.exam, readings, name)
  }

  prove every id, reading in readings { rota.reader_of.get(id) == reading.reader }
  prove every id, reader in rota.reader_of {
    after_appeals.flexible.has(reader) or rota.exam.appeals.has(id)
  }
}

spec fn is_missed(rota: Rota, missed: MissedCheck) -> Bool {
  missed.band.is_of(rota.exam)
    and missed.has_true_obstacle(rota.exam)
    and every id, _ in rota.reader_of { not missed.band.holds(rota.exam, id) }
}

spec fn is_accounted_for(
  exam: Exam,
  id: Str,
  made: Map<EssayId, Band>,
  missed: [MissedCheck],
) -> Bool {
  any _, band in made { band.holds(exam, id) } or any check in missed { check.band.holds(exam, id) }
}
