// The terms that the claims about a rota and its search use. Nothing here runs.
part of rotas

// ## One rota

// How many whole readings fit in somebody's spare time.
pub spec fn capacity(exam: Exam, reader: Str) -> Int {
  (exam.spare_minutes.get(reader) else 0) / exam.minutes_per_reading
}

// Everybody who has a reading is flexible.
pub spec fn Rota.is_open(self) -> Bool {
  every _, reader in @reader_of { @flexible.has(reader) }
}

// Those who aren't flexible have no essay that they could pass to somebody who is.
pub spec fn Rota.is_sealed(self) -> Bool {
  every id, reader in @reader_of {
    @flexible.has(reader) or @staying.has(id) or @has_ruled_out(id)
  }
}

// Everybody who may reread the essay is full, and will stay so.
pub spec fn Rota.has_ruled_out(self, id: Str) -> Bool {
  every reader in @flexible { not @exam.is_impartial(reader, id) }
}

pub spec fn Rota.has_only_appeals_or_staying(self) -> Bool {
  every id, _ in @reader_of { @exam.has_appeal(id) or @staying.has(id) }
}

// These readers all have spare time, and everybody else is full of appeals and readings that stay.
pub spec fn Rota.may_trade_among(self, readers: Set<Name>) -> Bool {
  every reader in readers { capacity(@exam, reader) > 0 }
    and every reader in @flexible { readers.has(reader) }
    and every id, reader in @reader_of {
      readers.has(reader) or @exam.has_appeal(id) or @staying.has(id)
    }
}

// ## A rota and an earlier one

pub spec fn Rota.keeps_readings_of(self, earlier: Rota) -> Bool {
  every id, _ in earlier.reader_of { @reader_of.has(id) }
}

pub spec fn Rota.keeps_appeals_of(self, earlier: Rota) -> Bool {
  identical(@exam, earlier.exam) and every id, _ in earlier.reader_of {
    if @exam.has_appeal(id) { @reader_of.has(id) }
  }
}

// Every appeal has kept its reading, the same readings stay, and only `readers` are flexible or
// have been given an essay.
pub spec fn Rota.changes_only(self, readers: Set<Name>, earlier: Rota) -> Bool {
  @keeps_appeals_of(earlier)
    and identical(@staying, earlier.staying)
    and every reader in @flexible { readers.has(reader) }
    and every id, reader in @reader_of {
      readers.has(reader) or earlier.reader_of.get(id) == reader
    }
}

// What placing an essay never undoes: an appeal keeps its reading, and a reader who has stopped
// being flexible stays so, and is given no other essay.
pub spec fn Rota.builds_on(self, earlier: Rota) -> Bool { @changes_only(earlier.flexible, earlier) }

spec fn Rota.differs_only_in(self, id: EssayId, earlier: Rota) -> Bool {
  identical(@exam, earlier.exam)
    and identical(@staying, earlier.staying)
    and identical(@flexible, earlier.flexible)
    and every other: EssayId {
      other == id or @reader_of.get(other) == earlier.reader_of.get(other)
    }
}

// ## Appeals

// Every reader is impartial and has the time, and the finished readings are where they were done.
pub spec fn is_allowed(exam: Exam, reader_of: Map<EssayId, Name>) -> Bool {
  every id, reader in reader_of { exam.is_impartial(reader, id) }
    and every name: Name {
      reader_of.values().count(reader => reader == name) <= capacity(exam, name)
    }
    and every id, handout in exam.handed_out {
      if exam.is_finished(id) { reader_of.get(id) == handout.reader }
    }
}

pub spec fn appeals_read(exam: Exam, is_read: fn(EssayId) -> Bool) -> Int {
  exam.essays.keys().count(id => exam.has_appeal(id) and is_read(id))
}

// It has every appeal that could be added to the readings that stay, and nothing else.
pub spec fn Rota.has_placed_appeals(self) -> Bool {
  @has_only_appeals_or_staying()
    and @is_sealed()
    and every id in @appealed { @reader_of.has(id) or @has_ruled_out(id) }
}

// No allowed plan reads more appeals. Whoever could read one that waits isn't flexible, and has
// only appeals and finished readings.
pub spec fn Rota.puts_appeals_first(self) -> Bool {
  every rival: Map<EssayId, Name> {
    if is_allowed(@exam, rival) {
      appeals_read(@exam, id => rival.has(id)) <= appeals_read(@exam, id => @reader_of.has(id))
    }
  }
    and every id in @appealed {
      @reader_of.has(id)
        or @has_ruled_out(id) and every other, reader in @reader_of {
          if @exam.is_impartial(reader, id) { @exam.has_appeal(other) or @exam.is_finished(other) }
        }
    }
}

pub spec fn Rota.places_appeals_around(self, earlier: Rota) -> Bool {
  identical(@exam, earlier.exam) and identical(@staying, earlier.staying) and @has_placed_appeals()
}

// The readings that stay cost no appeal: any rota that places the appeals around them puts those
// first.
pub spec fn Rota.leaves_room_for_appeals(self) -> Bool {
  every later: Rota {
    if later.places_appeals_around(self) { later.puts_appeals_first() }
  }
}

// ## Substitutes

pub spec fn Rota.has_substitute(
  self,
  id: EssayId,
  other: EssayId,
  substitutes: Substitutes,
) -> Bool {
  substitutes(self, id, :first_for_marker).has(other)
    or substitutes(self, id, :repeat_for_marker).has(other)
}

// An essay has lost its reading only if one of its substitutes has gained one.
pub spec fn Rota.makes_up_for_losses(self, earlier: Rota, substitutes: Substitutes) -> Bool {
  every id, _ in earlier.reader_of {
    @reader_of.has(id) or any other, _ in @reader_of {
      not earlier.reader_of.has(other) and earlier.has_substitute(id, other, substitutes)
    }
  }
}

pub spec fn offers_none_withdrawn(exam: Exam, substitutes: Substitutes) -> Bool {
  every rota: Rota {
    every id: EssayId {
      every other in exam.withdrawn { not rota.has_substitute(id, other, substitutes) }
    }
  }
}

// ## The search for room

// A search only moves on, and leaves unasked all who have time.
spec fn Search.follows(self, earlier: Search, rota: Rota) -> Bool {
  @unasked.size <= earlier.unasked.size
    and every reader in @unasked { earlier.unasked.has(reader) }
    and every reader in earlier.unasked { @unasked.has(reader) or not rota.openings.has(reader) }
    and every id in earlier.offered { @offered.has(id) }
}

// Nobody who is still unasked could take an essay off this reader's hands.
spec fn Search.has_exhausted(self, reader: Name, rota: Rota) -> Bool {
  every id, holder in rota.reader_of {
    holder != reader
      or rota.staying.has(id)
      or every other in @unasked { not rota.exam.is_impartial(other, id) }
  }
}

// That goes for everybody who has been asked since `earlier`.
spec fn Search.is_exhaustive(self, earlier: Search, rota: Rota) -> Bool {
  every reader in earlier.unasked { @unasked.has(reader) or @has_exhausted(reader, rota) }
}

// The rota has changed only where `search` hadn't been. The calls that are waiting on this one rely
// on that: their readers keep their essays, and the essays that they mean to place stay unread.
// `giver` is the one exception, the reader who is passing an essay on.
spec fn Rota.respects(self, earlier: Rota, search: Search, giver: Name?) -> Bool {
  @builds_on(earlier)
    and @reader_of.size == earlier.reader_of.size
    and identical(@flexible, earlier.flexible)
    and (@has_only_appeals_or_staying() or not earlier.has_only_appeals_or_staying())
    and every id, reader in earlier.reader_of {
      search.unasked.has(reader) or giver == reader or @reader_of.get(id) == reader
    }
    and every id in search.offered { earlier.reader_of.has(id) or not @reader_of.has(id) }
}
