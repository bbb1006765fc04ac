// Shows that a search for room comes to an end, and that it finds room for as many appeals as any
// could.
part of rotas

proof fn subset_is_smaller(some_names: Set<Name>, names: Set<Name>) {
  require every name in some_names { names.has(name) }
  claim some_names.size <= names.size
  claim every name in names { some_names.has(name) or some_names.size < names.size }

  pigeonhole(some_names.keys(), name => name, names.keys())
}

// The finished readings before this one leave its reader time for it.
proof fn finished_reading_fits(exam: Exam, at: Int) {
  spec entries = exam.handed_out.entry_list()

  require exam.has_sound_handouts(), 0 <= at < entries.size, entries[at].value.is_finished()

  spec reader = entries[at].value.reader
  claim entries[..at].count(other => other.value.reader == reader and other.value.is_finished())
    < capacity(exam, reader)

  prove exam.finished_count(reader) * exam.minutes_per_reading <= exam.spare_minutes[reader]
}

// Another way to hand out the essays, which has the same readings staying.
pub spec fn Rota.has_rival(self, rival: Map<EssayId, Name>) -> Bool {
  every id, reader in rival { @exam.is_impartial(reader, id) }
    and every name: Name {
      rival.values().count(reader => reader == name) <= capacity(@exam, name)
    }
    and every id in @staying { rival.get(id) == @reader_of.get(id) }
}

proof fn is_rival(rival: Rota, rota: Rota) {
  require identical(rival.exam, rota.exam), every id in rota.staying { rival.staying.has(id) }
  claim rota.has_rival(rival.reader_of)
}

proof fn keeps_appeal_count(earlier: Rota, rota: Rota) {
  require rota.keeps_appeals_of(earlier)
  claim appeals_read(rota.exam, id => earlier.reader_of.has(id))
    <= appeals_read(rota.exam, id => rota.reader_of.has(id))
}

// A rival has let an appeal wait that a flexible reader may read, or has given an optional essay to
// a reader who isn't flexible.
pub spec fn Rota.is_wasted_by(self, rival: Map<EssayId, Name>, id: EssayId) -> Bool {
  if @exam.has_appeal(id) {
    not rival.has(id) and not @has_ruled_out(id)
  } else {
    not @staying.has(id) and is_held_outside(@flexible, rival, id)
  }
}

pub spec fn is_held_outside(readers: Set<Name>, reader_of: Map<EssayId, Name>, id: Str) -> Bool {
  reader_of.get(id) is some(reader) and not readers.has(reader)
}

// Hall's argument. Those who aren't flexible are full, of essays that nobody else could take, and
// every other appeal is read. So a rival reads no more appeals, and fewer if it wastes anything.
proof fn reads_most_appeals(rota: Rota, rival: Map<EssayId, Name>) {
  spec exam = rota.exam
  spec ours = appeals_read(exam, id => rota.reader_of.has(id))
  spec theirs = appeals_read(exam, id => rival.has(id))

  require rota.has_placed_appeals(), rota.has_rival(rival)

  claim theirs <= ours
  claim theirs < ours or every id, _ in exam.essays { not rota.is_wasted_by(rival, id) }

  spec ids = exam.essays.keys()
  count_by_names(rival.values(), rota.reader_of.values(), name => not rota.flexible.has(name))
  count_by_essays(exam, rival, rota.flexible)
  count_by_essays(exam, rota.reader_of, rota.flexible)
  prove every id in ids {
    Int(exam.has_appeal(id) and rival.has(id))
        + Int(is_held_outside(rota.flexible, rota.reader_of, id))
        + Int(rota.is_wasted_by(rival, id))
      <= Int(exam.has_appeal(id) and rota.reader_of.has(id))
        + Int(is_held_outside(rota.flexible, rival, id))
  } by {
    cases rota.staying.has(id)
  }

  counts_add_up(
    ids,
    id => exam.has_appeal(id) and rival.has(id),
    id => is_held_outside(rota.flexible, rota.reader_of, id),
    id => rota.is_wasted_by(rival, id),
    id => exam.has_appeal(id) and rota.reader_of.has(id),
    id => is_held_outside(rota.flexible, rival, id),
  )
  count_range(ids, id => rota.is_wasted_by(rival, id))
}

// `first` took no notice of the unfinished readings, so a rota with as many appeals has lost none
// to them.
proof fn no_appeal_is_lost(first: Rota, rota: Rota) {
  spec exam = first.exam

  require identical(rota.exam, exam) and first.has_placed_appeals() and rota.has_placed_appeals()
  require every id: EssayId { first.staying.has(id) == exam.is_finished(id) }
  require every id in first.staying { rota.staying.has(id) }
  require appeals_read(exam, id => first.reader_of.has(id))
    <= appeals_read(exam, id => rota.reader_of.has(id))

  claim rota.puts_appeals_first()

  prove every rival: Map<EssayId, Name> {
    if is_allowed(exam, rival) {
      appeals_read(exam, id => rival.has(id)) <= appeals_read(exam, id => first.reader_of.has(id))
    }
  } by {
    reads_most_appeals(first, rival)
  }

  is_rival(rota, first)
  reads_most_appeals(first, rota.reader_of)
  prove every id, _ in exam.essays { not first.is_wasted_by(rota.reader_of, id) }
  prove every id in rota.appealed { rota.reader_of.has(id) or first.has_ruled_out(id) }
  prove every id, reader in rota.reader_of {
    first.flexible.has(reader) or exam.has_appeal(id) or exam.is_finished(id)
  }
}

pub proof fn finished_readings_cost_no_appeal(rota: Rota) {
  require every id: EssayId { rota.staying.has(id) == rota.exam.is_finished(id) }
  claim rota.leaves_room_for_appeals()

  prove every later: Rota {
    if later.places_appeals_around(rota) { later.puts_appeals_first() }
  } by {
    no_appeal_is_lost(later, later)
  }
}

// The trial has all of the appeals that `first` placed, so what stays in it leaves room for as
// many.
pub proof fn trial_costs_no_appeal(first: Rota, trial: Rota) {
  require first.has_placed_appeals() and trial.keeps_appeals_of(first)
  require every id: EssayId { first.staying.has(id) == first.exam.is_finished(id) }
  require every id in first.staying { trial.staying.has(id) }
  claim trial.leaves_room_for_appeals()

  keeps_appeal_count(first, trial)
  prove every later: Rota {
    if later.places_appeals_around(trial) { later.puts_appeals_first() }
  } by {
    reads_most_appeals(later, trial.reader_of)
    no_appeal_is_lost(first, later)
  }
}

proof fn counts_add_up(
  ids: [EssayId],
  a: fn(EssayId) -> Bool,
  b: fn(EssayId) -> Bool,
  c: fn(EssayId) -> Bool,
  d: fn(EssayId) -> Bool,
  e: fn(EssayId) -> Bool,
) {
  require every id in ids {
    Int(a(id)) + Int(b(id)) + Int(c(id)) <= Int(d(id)) + Int(e(id))
  }

  claim ids.count(a) + ids.count(b) + ids.count(c) <= ids.count(d) + ids.count(e)

  if ids.size > 0 { counts_add_up(ids[..ids.size - 1], a, b, c, d, e) }
}

// If each of a group has no more in one list than in another, nor has the group.
proof fn count_by_names(fewer: [Name], more: [Name], is_member: fn(Name) -> Bool) {
  require every name: Name {
    if is_member(name) {
      fewer.count(other => other == name) <= more.count(other => other == name)
    }
  }

  claim fewer.count(is_member) <= more.count(is_member)
  decreases fewer.size

  last = fewer.last() else return
  if is_member(last) {
    at = more.find(last) else return
    count_by_names(fewer[..fewer.size - 1], more.without(at), is_member)
  } else {
    count_by_names(fewer[..fewer.size - 1], more, is_member)
  }
}

proof fn count_by_essays(exam: Exam, reader_of: Map<EssayId, Name>, readers: Set<Name>) {
  require every id, _ in reader_of { exam.essays.has(id) }
  claim reader_of.values().count(name => not readers.has(name))
    == exam.essays.keys().count(id => is_held_outside(readers, reader_of, id))

  spec held = reader_of.keys().filter(id => is_held_outside(readers, reader_of, id))
  spec counted = exam.essays.keys().filter(id => is_held_outside(readers, reader_of, id))
  prove held.all_distinct(id => id) and counted.all_distinct(id => id)
  pigeonhole(held, id => id, counted)
  pigeonhole(counted, id => id, held)
  prove held.size == reader_of.values().count(name => not readers.has(name))
}
