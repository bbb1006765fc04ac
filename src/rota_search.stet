// Searches a rota for room for another reading, by passing essays from reader to reader.
part of rotas

// Lists the essays that would serve as well as one that's being read, in a rota as it stands.
pub type Substitutes = pure fn(Rota, EssayId, Request) -> List<EssayId>

// Whether this search has asked for substitutes for any of the same marker's essays before. The
// answer to a repeat may leave out the essays that were given then.
pub type Request = first_for_marker | repeat_for_marker

fn no_substitutes(_rota: Rota, _id: EssayId, _request: Request) -> List<EssayId> { [] }

// What one search has been through, so that it doesn't go round in circles.
type Search {
  unasked: Set<Name>,     // The readers who have yet to be asked to make room.
  offered: Set<EssayId>,  // The unread essays that have been tried, or that mustn't be.

  // The markers whose essays it has requested substitutes for. It tells a first request from a
  // repeat, so that one marker's many essays aren't listed over and over.
  requested_markers: Set<Name> = Set(),
}

// Returns those of `ids` that are unread and new to this search.
fn Search.offer(edit self, ids: [EssayId], reader_of: Map<EssayId, Name>) -> List<EssayId> {
  claim identical(@unasked, old @unasked)
  claim every id: EssayId {
    result.has(id) == (ids.has(id) and not reader_of.has(id) and not (old @offered).has(id))
  }

  claim every id: EssayId {
    @offered.has(id) == ((old @offered).has(id) or result.has(id))
  }

  fresh = ids.filter(id => not reader_of.has(id) and not @offered.has(id))
  @offered.extend(fresh)
  fresh
}

// A reader who has room for an essay, and may reread it.
data Opening { essay: EssayId, reader: Name }

// Returns one of `choices`, and a reader who may reread it and has time to. If all who may are
// full, one of them passes an essay on, to somebody who may have to do the same: an augmenting
// path, as in bipartite matching. If it returns none, the rota is unchanged.
fn Rota.make_room(
  edit self,
  choices: [EssayId],
  edit search: Search,
  substitutes: Substitutes,
) -> Opening? {
  proved require every reader in search.unasked { @flexible.has(reader) }
  proved require offers_none_withdrawn(@exam, substitutes)
  decreases (search.unasked.size, 0)
  claim if result is some(opening) {
    choices.has(opening.essay)
      and @exam.is_impartial(opening.reader, opening.essay)
      and @openings.has(opening.reader)
      and @respects(old self, old search, none)
      and @makes_up_for_losses(old self, substitutes)
  } else {
    identical(self, old self) and search.follows(old search, self) and every id in choices {
      every reader in search.unasked { not @exam.is_impartial(reader, id) }
    }
  }

  claim if result is none { search.is_exhaustive(old search, self) }

  for at, essay in choices {
    invariant identical(self, old self) and search.follows(old search, self)
    invariant search.is_exhaustive(old search, self)
    invariant every id in choices[..at] {
      every reader in search.unasked { not @exam.is_impartial(reader, id) }
    }

    if @least_busy_reader(essay) is some(reader) { return Opening { essay, reader } }

    spec before = search

    // Taking them all at once leaves deeper calls only the essay's marker and teachers to ask,
    // which keeps the recursion shallow.
    readers = search.unasked.filter(reader => @exam.may_reread(reader, essay))
    spec unasked = search.unasked
    search.unasked.remove_all(readers)
    proof subset_is_smaller(search.unasked, unasked)
    spec asked = search
    for reader in readers {
      invariant identical(self, old self) and search.follows(asked, self)
      invariant search.is_exhaustive(asked, self)
      invariant every other in readers { _rest.has(other) or search.has_exhausted(other, self) }

      spec current = search
      prove current.follows(old search, self) and (old search).unasked.has(reader)
      if @free_time_of(reader, edit search, substitutes) {
        prove @respects(old self, current, reader)
        prove @respects(old self, old search, none)
        return Opening { essay, reader }
      }
    }

    prove every other in readers { search.has_exhausted(other, self) }
    prove search.is_exhaustive(before, self)
    prove every other in search.unasked { before.unasked.has(other) }
    prove every other in search.unasked { not @exam.is_impartial(other, essay) }
  }

  none
}

// Passes one of a reader's essays, or a substitute for it, to somebody else. Returns whether it
// could.
fn Rota.free_time_of(
  edit self,
  reader: Name,
  edit search: Search,
  substitutes: Substitutes,
) -> Bool {
  proved require every other in search.unasked { @flexible.has(other) }
  proved require @flexible.has(reader) and not search.unasked.has(reader)
  proved require not @openings.has(reader)
  proved require offers_none_withdrawn(@exam, substitutes)
  decreases (search.unasked.size, 1)
  claim if result {
    @openings.has(reader)
      and @respects(old self, old search, reader)
      and @makes_up_for_losses(old self, substitutes)
  } else {
    identical(self, old self) and search.follows(old search, self)
  }

  claim result or (search.is_exhaustive(old search, self) and search.has_exhausted(reader, self))

  pile = @piles[reader].keys()
  prove every id, holder in @reader_of { holder != reader or pile.has(id) }
  for at, held in pile {
    invariant identical(self, old self) and search.follows(old search, self)
    invariant search.is_exhaustive(old search, self)
    invariant every id in pile[..at] {
      @staying.has(id) or every other in search.unasked { not @exam.is_impartial(other, id) }
    }

    if @staying.has(held) { continue }

    prove @reader_of.get(held) == reader and @exam.essays.has(held)
    var choices: List<EssayId> = [held]
    if not @appealed.has(held) {
      is_first = search.requested_markers.add(@exam.essays[held].marker)
      request: Request = if is_first { :first_for_marker } else { :repeat_for_marker }
      choices += search.offer(substitutes(self, held, request), @reader_of)
    }

    prove every id in choices {
      id == held or (old self).has_substitute(held, id, substitutes)
    }

    spec current = search
    prove current.follows(old search, self) and @reader_of.get(held) == reader
    prove every id in choices {
      id == held
        or (current.offered.has(id)
          and not (old search).offered.has(id)
          and not @reader_of.has(id)
          and not @appealed.has(held))
    }

    opening = @make_room(choices, edit search, substitutes) else continue
    prove @respects(old self, old search, none)
    prove @reader_of.get(held) == reader
    prove opening.essay == held
      or (not @reader_of.has(opening.essay)
        and not (old @reader_of).has(opening.essay)
        and not (old search).offered.has(opening.essay)
        and not @appealed.has(held))
    prove opening.essay == held or (old self).has_substitute(held, opening.essay, substitutes)
    prove @makes_up_for_losses(old self, substitutes)
    spec with_room = self
    @release(held)
    @assign(opening.essay, opening.reader)
    prove every id, _ in with_room.reader_of { id == held or @reader_of.has(id) }

    // Without these, the prover needs its longer search for `builds_on`.
    prove every id, holder in @reader_of {
      with_room.reader_of.get(id) == holder or with_room.flexible.has(holder)
    }

    prove @builds_on(with_room)
    prove @builds_on(old self)
    prove @reader_of.has(opening.essay) and (old @reader_of).has(held)
    prove @makes_up_for_losses(old self, substitutes)
    prove @openings.has(reader)
    prove if (old self).has_only_appeals_or_staying() { @has_only_appeals_or_staying() }
    prove every id in (old search).offered { (old @reader_of).has(id) or not @reader_of.has(id) }
    prove @respects(old self, old search, reader)
    return true
  }

  false
}

// Of those who may reread the essay and have time to, the one with time for the most readings.
// Ties go by name.
fn Rota.least_busy_reader(self, id: EssayId) -> Name? {
  claim if result is some(reader) {
    @openings.has(reader) and @exam.is_impartial(reader, id)
  } else {
    every reader, _ in @openings { not @exam.is_impartial(reader, id) }
  }

  var best: Name? = none, most = 0
  for reader, left in @openings {
    is_better = if best is some(name) { (-left, reader[..]) < (-most, name[..]) } else { true }
    if is_better and @exam.may_reread(reader, id) {
      best = reader
      most = left
    }
  }

  best
}
