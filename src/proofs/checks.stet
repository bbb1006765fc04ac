// Shows that cutting a marker's sorted essays gives their bands, and that checks keep to them.
part of checks

// These are all of a marker's essays, once each.
spec fn is_work_of(exam: Exam, marker: Str, ids: [EssayId]) -> Bool {
  ids.all_distinct(id => id) and every id: EssayId { ids.has(id) == is_marked_by(exam, id, marker) }
}

// A list that has each essay of some kind once is as long as their count.
proof fn counts_essays(exam: Exam, ids: [EssayId], is_counted: fn(EssayId) -> Bool) {
  require ids.all_distinct(id => id)
  require every id in ids { exam.essays.has(id) and is_counted(id) }
  require every id, _ in exam.essays {
    if is_counted(id) { ids.has(id) }
  }

  claim ids.size == exam.essays.keys().count(is_counted)

  spec counted = exam.essays.keys().filter(is_counted)
  prove counted.all_distinct(id => id)
  pigeonhole(ids, id => id, counted)
  pigeonhole(counted, id => id, ids)
}

// These are all of a marker's essays, once each, in order of score and then of id.
spec fn is_work_by_score(exam: Exam, marker: Str, work: [(Score, EssayId)]) -> Bool {
  every entry in work {
    is_marked_by(exam, entry.1, marker) and exam.essays[entry.1].score == entry.0
  }
    and every id, _ in exam.essays {
      if is_marked_by(exam, id, marker) {
        any entry in work { entry.1 == id }
      }
    }
    and every j in 0..work.size {
      every i in 0..j { work[i] < work[j] }
    }
}

proof fn size_is_workload(exam: Exam, marker: Str, work: [(Score, EssayId)]) {
  require is_work_by_score(exam, marker, work)
  claim work.size == workload(exam, marker)

  counts_essays(exam, work.map(entry => entry.1), id => is_marked_by(exam, id, marker))
}

proof fn index_is_place(exam: Exam, marker: Str, work: [(Score, EssayId)], at: Int) {
  require is_work_by_score(exam, marker, work), 0 <= at < work.size
  claim place_by_score(exam, work[at].1) == at + 1

  spec ids = work[..at + 1].map(entry => entry.1)

  spec last = work[at].1
  counts_essays(exam, ids, id => is_at_or_below(exam, id, last))
}

// Cutting `size` essays at these positions gives each the band that its place calls for.
proof fn cuts_match_places(size: Int, out_of: Int, index: Int, at: Int) {
  require 0 <= index < out_of <= size, 0 <= at < size
  claim (index * size / out_of <= at < (index + 1) * size / out_of)
    == (((at + 1) * out_of).ceil_div(size) == index + 1)
}

proof fn cuts_leave_no_band_empty(size: Int, out_of: Int, index: Int) {
  require 0 <= index < out_of <= size
  claim 0 <= index * size / out_of < (index + 1) * size / out_of <= size
}

// The essays between two cuts are exactly those of that band.
proof fn cuts_make_band(
  exam: Exam,
  marker: Str,
  work: [(Score, EssayId)],
  out_of: Int,
  index: Int,
) {
  require is_work_by_score(exam, marker, work), 0 <= index < out_of
  require out_of == min(exam.checks_per_marker, work.size)
  claim every at, entry in work {
    (band_number(exam, entry.1) == index + 1)
      == (index * work.size / out_of <= at < (index + 1) * work.size / out_of)
  } by {
    size_is_workload(exam, marker, work)
    index_is_place(exam, marker, work, at)
    cuts_match_places(work.size, out_of, index, at)
  }
}

// Reading `other` in place of `id` leaves their marker with as many bands checked.
spec fn may_replace(rota: Rota, other: Str, id: Str) -> Bool {
  rota.exam.essays.get(id) is some(essay)
    and can_check(rota.exam, other, essay.marker)
    and (share_a_band(rota.exam, id, other) or not is_covered(rota, other))
}

// A settled marker's unchecked bands can't be read, so their checks only move within their bands.
proof fn stays_settled(before: Rota, rota: Rota, marker: Str) {
  require rota.builds_on(before), is_settled(before, marker)
  require every id, _ in before.reader_of {
    rota.reader_of.has(id) or any other, _ in rota.reader_of {
      not before.reader_of.has(other) and may_replace(before, other, id)
    }
  }

  claim is_settled(rota, marker)

  prove every id, _ in rota.reader_of { before.reader_of.has(id) or not before.has_ruled_out(id) }
  prove every id, _ in before.reader_of {
    if can_check(rota.exam, id, marker) { is_covered(rota, id) }
  }
}
