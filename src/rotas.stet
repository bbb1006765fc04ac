// Keeps track of who rereads which essay. It decides who reads an essay, and not which are read.
part rota_search, rota_specs, proofs/rotas

import ./exams { EssayId, Exam, Name }

pub type Rota {
  pub readonly exam: read Exam,
  pub readonly withdrawn: Set<EssayId>,
  pub readonly appealed: Set<EssayId>,  // Earliest first, without the withdrawn essays.
  pub readonly reader_of: Map<EssayId, Name>,

  // The readings that stay with the reader they were handed to. They're never moved or given up.
  pub readonly staying: Set<EssayId>,

  // How many more essays each reader has time for. A reader with no time left has no entry.
  openings: Map<Name, Int>,

  // `reader_of` the other way round.
  piles: Map<Name, Set<EssayId>>,

  // The readers who might still take an essay, if need be by passing another on. Once a search has
  // failed to free any of a reader's time, no later one could, so they aren't asked again until a
  // reading is traded or the rota is reopened.
  pub readonly flexible: Set<Name>,
}
  claim @exam.withdraws_exactly(@withdrawn)
  claim every id: EssayId { @appealed.has(id) == @exam.has_appeal(id) }
  claim every id, reader in @reader_of { @exam.is_impartial(reader, id) }
  claim every id, _ in @reader_of { @exam.may_have_reading(id) }
  claim every id in @staying {
    @exam.handed_out.get(id) is some(handout) and @reader_of.get(id) == handout.reader
  }
  claim every reader, left in @openings { left > 0 and @flexible.has(reader) }
  claim every reader, pile in @piles {
    every id in pile { @reader_of.get(id) == reader }
  }
  claim every id, reader in @reader_of { @piles.has(reader) and @piles[reader].has(id) }
  claim every reader in @flexible { @openings.has(reader) or @piles.has(reader) }
  claim every reader in @flexible { capacity(@exam, reader) > 0 }
  claim every reader, _ in @piles { capacity(@exam, reader) > 0 }
  claim every reader: Name {
    @reader_of.values().count(name => name == reader) + (@openings.get(reader) else 0)
      == capacity(@exam, reader)
  }

// It starts with the finished readings.
pub fn Rota.new(exam: Exam) -> Rota {
  proved require exam.has_sound_handouts()
  claim identical(result.exam, exam) and result.is_open() and result.has_only_appeals_or_staying()
  claim every id: EssayId { result.staying.has(id) == exam.is_finished(id) }

  var openings = Map<Name, Int>()
  for reader, minutes in exam.spare_minutes {
    invariant every _, left in openings { left > 0 }
    invariant every name: Name {
      (openings.get(name) else 0) == if _rest.has(name) { 0 } else { capacity(exam, name) }
    }

    if minutes >= exam.minutes_per_reading { openings[reader] = minutes / exam.minutes_per_reading }
  }

  prove every name: Name { (openings.get(name) else 0) == capacity(exam, name) }
  withdrawn = Set.of(exam.withdrawn)
  appealed = Set.of(exam.appeals.filter(id => not withdrawn.has(id)))
  flexible = in_asking_order(openings.keys())
  var rota = Rota {
    exam,
    withdrawn,
    appealed,
    reader_of: Map(),
    staying: Set(),
    openings,
    piles: Map(),
    flexible,
  }

  entries = exam.handed_out.entry_list()
  for at, entry in entries {
    invariant identical(rota.exam, exam) and rota.is_open()
    invariant every id: EssayId { rota.staying.has(id) == rota.reader_of.has(id) }
    invariant every id in rota.staying { exam.is_finished(id) }
    invariant every i, other in entries {
      rota.staying.has(other.key) == (i < at and other.value.is_finished())
    }

    invariant every name: Name {
      rota.reader_of.values().count(reader => reader == name)
        == entries[..at].count(other => other.value.reader == name and other.value.is_finished())
    }

    if entry.value.is_finished() {
      proof finished_reading_fits(exam, at)
      rota.assign_for_good(entry.key, entry.value.reader)
    }
  }

  rota
}

// Whether a reading may be given up for another essay's sake.
pub fn Rota.may_give_way(self, id: Str) -> Bool { not @appealed.has(id) and not @staying.has(id) }

// Finds a reader for an essay, unless it has one already, and returns whether it has one now. Other
// essays may change readers to make room, but none loses its reading.
pub fn Rota.place(edit self, id: EssayId) -> Bool {
  proved require not @exam.withdrawn.has(id)
  claim @builds_on(old self) and @keeps_readings_of(old self)
  claim if result { @reader_of.has(id) } else { @has_ruled_out(id) }
  claim if (old self).is_sealed() { @is_sealed() }
  claim if (old self).has_only_appeals_or_staying() and @exam.has_appeal(id) {
    @has_only_appeals_or_staying()
  }

  @reader_of.has(id) or @place_one_of([id], no_substitutes)
}

// Places each essay in turn. One that doesn't fit is passed over, since a later one may suit other
// readers.
pub fn Rota.place_all(edit self, ids: [EssayId]) {
  proved require every id in ids { not @exam.withdrawn.has(id) }
  claim @builds_on(old self) and @keeps_readings_of(old self)
  claim if (old self).has_only_appeals_or_staying() and ids.all(id => @exam.has_appeal(id)) {
    @has_only_appeals_or_staying()
  }

  claim every id in ids { @reader_of.has(id) or @has_ruled_out(id) }
  claim if (old self).is_sealed() { @is_sealed() }

  for at, id in ids {
    invariant @builds_on(old self) and @keeps_readings_of(old self)
    invariant if (old self).is_sealed() { @is_sealed() }
    invariant every other in ids[..at] { @reader_of.has(other) or @has_ruled_out(other) }

    _ = @place(id)
  }
}

// Places as many appeals as fit around the readings that stay, earliest first.
pub fn Rota.place_appeals(edit self) {
  proved require @is_open() and @has_only_appeals_or_staying()
  claim @builds_on(old self) and @has_placed_appeals()

  @place_all(@appealed.keys())
}

// Adds a reading of the first of `choices` that's unread and can be made to fit, and returns
// whether there was one. To make room, an essay that has no appeal and isn't staying may give way
// to one of its `substitutes`.
//
// A failure is remembered in `flexible`, so a later call shouldn't allow more substitutes than it.
pub fn Rota.place_one_of(edit self, choices: [EssayId], substitutes: Substitutes) -> Bool {
  proved require every id in choices { not @exam.withdrawn.has(id) }
  proved require offers_none_withdrawn(@exam, substitutes)
  claim @builds_on(old self) and @makes_up_for_losses(old self, substitutes)
  claim if (old self).is_sealed() { @is_sealed() }
  claim if result {
    @reader_of.size == (old @reader_of).size + 1
      and any id in choices { @reader_of.has(id) and not (old @reader_of).has(id) }
  }

  claim if not result {
    identical(@reader_of, old @reader_of)
      and every id in choices { @reader_of.has(id) or @has_ruled_out(id) }
  }

  claim if (old self).has_only_appeals_or_staying() and choices.all(id => @exam.has_appeal(id)) {
    @has_only_appeals_or_staying()
  }

  var search = Search { unasked: @flexible, offered: Set() }
  unread = search.offer(choices, @reader_of)
  if @make_room(unread, edit search, substitutes) is some(opening) {
    spec with_room = self
    @assign(opening.essay, opening.reader)
    prove @keeps_readings_of(with_room)
    return true
  }

  @flexible = search.unasked
  false
}

// Gives up the reading of `id` for the first of `choices` that then fits, and returns whether there
// was one. Any of `readers` may pass an essay on, as the time that's freed makes them flexible
// again.
pub fn Rota.trade(edit self, id: EssayId, choices: [EssayId], readers: Set<Name>) -> Bool {
  proved require @may_trade_among(readers) and @reader_of.has(id) and @may_give_way(id)
  proved require not choices.has(id) and every choice in choices { not @exam.withdrawn.has(choice) }
  claim @changes_only(readers, old self)
  claim every other, _ in old @reader_of { @reader_of.has(other) or (result and other == id) }
  claim if result {
    any choice in choices { @reader_of.has(choice) and not (old @reader_of).has(choice) }
  }

  if choices.is_empty() { return false }

  reader = copy @reader_of[id]
  @flexible = readers
  @release(id)
  spec released = self
  is_placed = @place_one_of(choices, no_substitutes)
  prove @keeps_readings_of(released)
  if is_placed { return true }

  @assign(id, reader)
  false
}

// Makes everybody with spare minutes flexible again, so that readings can be kept or given up.
pub fn Rota.reopen(edit self) {
  claim @is_open() and identical(@exam, old @exam)
  claim identical(@reader_of, old @reader_of) and identical(@staying, old @staying)

  staff = @exam.spare_minutes.keys()
  prove every _, reader in @reader_of {
    @piles.has(reader) and capacity(@exam, reader) > 0 and staff.has(reader)
  }

  @flexible = in_asking_order(staff.filter(name => @openings.has(name) or @piles.has(name)))
}

// Has `id` stay with the reader that it was handed to, in place of any `spared` reading, and
// returns whether there was room. Room is made as in `place_one_of`, with no substitute from
// `excluded`.
pub fn Rota.keep(
  edit self,
  id: EssayId,
  spared: EssayId?,
  excluded: [EssayId],
  substitutes: Substitutes,
) -> Bool {
  proved require @is_open() and not @staying.has(id)
  proved require not @exam.withdrawn.has(id) and offers_none_withdrawn(@exam, substitutes)
  proved require @exam.handed_out.get(id) is some(handout)
    and @exam.is_impartial(handout.reader, id)
  proved require if @reader_of.has(id) {
    spared == id
  } else {
    if spared is some(other) { @reader_of.has(other) and @may_give_way(other) }
  }

  claim @is_open() and @keeps_appeals_of(old self)
  claim every other: EssayId {
    @staying.has(other) == ((old @staying).has(other) or (result and other == id))
  }

  reader = copy @exam.handed_out[id].reader
  if not @flexible.has(reader) { return false }

  given_up = spared.map(essay => (essay, copy @reader_of[essay]))
  if given_up is some((essay, _)) { @release(essay) }
  spec released = self
  prove @is_open() and not @reader_of.has(id)

  if not @openings.has(reader) {
    var search = Search { unasked: @flexible, offered: Set.of(excluded) }
    search.unasked.swap_remove(reader)
    search.offered.add(id)
    if not @free_time_of(reader, edit search, substitutes) {
      if given_up is some((essay, old_reader)) { @assign(essay, old_reader) }
      prove every other: EssayId { @reader_of.get(other) == (old @reader_of).get(other) }
      return false
    }
  }

  prove @builds_on(released) and identical(@flexible, released.flexible)
  prove @is_open()
  prove every other, _ in old @reader_of {
    other == id or not @exam.has_appeal(other) or @reader_of.has(other)
  }

  @assign_for_good(id, reader)
  true
}

// Gives up every reading but those that stay.
pub fn Rota.start_again(edit self) {
  proved require @is_open()
  claim identical(@exam, old @exam) and identical(@staying, old @staying)
  claim @is_open() and @has_only_appeals_or_staying()

  ids = @reader_of.keys()
  for at, id in ids {
    invariant identical(@exam, old @exam) and identical(@staying, old @staying) and @is_open()
    invariant every other: EssayId {
      @reader_of.has(other) == (@staying.has(other) or ids[at..].has(other))
    }

    if not @staying.has(id) { @release(id) }
  }
}

fn Rota.assign(edit self, id: EssayId, reader: Name) {
  proved require @exam.is_impartial(reader, id) and @openings.has(reader)
  proved require not @reader_of.has(id) and @exam.may_have_reading(id)
  claim @differs_only_in(id, old self) and @reader_of.get(id) == reader
  claim @reader_of.size == (old @reader_of).size + 1
  claim every name: Name {
    (@openings.get(name) else 0) == ((old @openings).get(name) else 0) - Int(name == reader)
  }

  @reader_of[id] = reader
  @piles.get_or_insert(reader, Set()).add(id)
  @openings[reader] -= 1
  if @openings[reader] == 0 { @openings.swap_remove(reader) }
}

fn Rota.assign_for_good(edit self, id: EssayId, reader: Name) {
  proved require @exam.is_impartial(reader, id) and @openings.has(reader)
  proved require not @reader_of.has(id) and @exam.handed_out.get(id)?.reader == reader
  proved require @exam.may_have_reading(id)
  claim identical(@exam, old @exam) and identical(@flexible, old @flexible)
  claim if (old self).is_open() { @is_open() }
  claim every other: EssayId {
    @reader_of.get(other) == (if other == id { reader } else { (old @reader_of).get(other) })
      and @staying.has(other) == (other == id or (old @staying).has(other))
  }

  claim every name: Name {
    @reader_of.values().count(other => other == name)
      == (old @reader_of).values().count(other => other == name) + Int(name == reader)
  }

  @assign(id, reader)
  @staying.add(id)
}

fn Rota.release(edit self, id: EssayId) {
  proved require @reader_of.get(id) is some(holder) and @flexible.has(holder)
  proved require not @staying.has(id)
  claim @differs_only_in(id, old self) and not @reader_of.has(id)
  claim @reader_of.size == (old @reader_of).size - 1
  claim every name: Name {
    (@openings.get(name) else 0)
      == ((old @openings).get(name) else 0) + Int((old @reader_of).get(id) == name)
  }

  reader = @reader_of.swap_remove(id) else panic("only an essay that has a reader is released")
  @piles[reader].swap_remove(id)
  @openings.increment(reader)
}

// Whoever is asked first to make room decides which essays move, and so may decide which are read.
// That mustn't depend on how the staff were listed, so a search starts from their order by name.
fn in_asking_order(readers: [Name]) -> Set<Name> {
  claim every name: Name { result.has(name) == readers.has(name) }

  Set.of(readers.sorted())
}
