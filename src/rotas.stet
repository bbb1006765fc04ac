// Keeps track of who rereads which essay. It decides who reads an essay, and not which are read.
import ./exams { EssayId, Exam, Name }

pub type Rota {
  pub readonly exam: read Exam,
  pub readonly appealed: Set<EssayId>,
  pub readonly reader_of: Map<EssayId, Name>,

  // How many more essays each reader has time for. A reader with no time left has no entry.
  openings: Map<Name, Int>,

  // `reader_of` the other way round.
  piles: Map<Name, Set<EssayId>>,

  // The readers who might still take an essay, if need be by passing another on. Once a search has
  // failed to free any of a reader's time, no later one could, so they aren't asked again.
  pub readonly flexible: Set<Name>,
}
  claim every id, reader in @reader_of { @exam.is_impartial(reader, id) }
  claim every reader, left in @openings { left > 0 and @flexible.has(reader) }
  claim every reader, pile in @piles {
    every id in pile { @reader_of.get(id) == reader }
  }
  claim every reader: Name {
    @reader_of.values().count(name => name == reader) + (@openings.get(reader) else 0)
      == capacity(@exam, reader)
  }

// How many whole readings fit in somebody's spare time.
pub spec fn capacity(exam: Exam, reader: Str) -> Int {
  (exam.spare_minutes.get(reader) else 0) / exam.minutes_per_reading
}

pub fn Rota.new(exam: Exam) -> Rota {
  var openings = Map<Name, Int>()
  for reader, minutes in exam.spare_minutes {
    if minutes >= exam.minutes_per_reading { openings[reader] = minutes / exam.minutes_per_reading }
  }

  appealed = Set.of(exam.appeals)
  flexible = Set.of(openings.keys())
  Rota { exam, appealed, reader_of: Map(), openings, piles: Map(), flexible }
}

// Finds a reader for an essay, unless it has one already, and returns whether it has one now. Other
// essays may change readers to make room, but none loses its reading.
pub fn Rota.place(edit self, id: EssayId) -> Bool {
  @reader_of.has(id) or @place_one_of([id], (_, _) => [])
}

// Adds a reading of the first of `choices` that's unread and can be made to fit, and returns
// whether there was one. To make room, an essay with no appeal may give way to one of its
// `substitutes`, which are the essays that would serve as well.
//
// A failure is remembered in `flexible`, so a later call shouldn't allow more substitutes than it.
pub fn Rota.place_one_of(
  edit self,
  choices: [EssayId],
  substitutes: pure fn(Rota, EssayId) -> List<EssayId>,
) -> Bool {
  var search = Search { unasked: @flexible, offered: Set() }
  unread = search.offer(choices, @reader_of)
  if @make_room(unread, edit search, substitutes) is some(opening) {
    @assign(opening.essay, opening.reader)
    return true
  }

  @flexible = search.unasked
  false
}

// What one search has been through, so that it doesn't go round in circles.
type Search { unasked: Set<Name>, offered: Set<EssayId> }

// Returns those of `ids` that are unread and new to this search.
fn Search.offer(edit self, ids: [EssayId], reader_of: Map<EssayId, Name>) -> List<EssayId> {
  fresh = ids.filter(id => not reader_of.has(id) and not @offered.has(id))
  @offered.extend(fresh)
  fresh
}

data Opening { essay: EssayId, reader: Name }

// Returns one of `choices`, and a reader who may reread it and has time to. If all who may are
// full, one of them passes an essay on, to somebody who may have to do the same: an augmenting
// path, as in bipartite matching. If it returns none, the rota is unchanged.
fn Rota.make_room(
  edit self,
  choices: [EssayId],
  edit search: Search,
  substitutes: pure fn(Rota, EssayId) -> List<EssayId>,
) -> Opening? {
  for essay in choices {
    if @least_busy_reader(essay) is some(reader) { return Opening { essay, reader } }

    // Taking them all at once leaves deeper calls only the essay's marker and teachers to ask,
    // which keeps the recursion shallow.
    readers = search.unasked.filter(reader => @exam.may_reread(reader, essay))
    search.unasked.remove_all(readers)
    for reader in readers {
      if @free_time_of(reader, edit search, substitutes) { return Opening { essay, reader } }
    }
  }

  none
}

// Passes one of a reader's essays, or a substitute for it, to somebody else. Returns whether it
// could.
fn Rota.free_time_of(
  edit self,
  reader: Name,
  edit search: Search,
  substitutes: pure fn(Rota, EssayId) -> List<EssayId>,
) -> Bool {
  for held in @piles[reader].keys() {
    var choices: List<EssayId> = [held]
    if not @appealed.has(held) { choices += search.offer(substitutes(self, held), @reader_of) }
    opening = @make_room(choices, edit search, substitutes) else continue
    @release(held)
    @assign(opening.essay, opening.reader)
    return true
  }

  false
}

// Of those who may reread the essay and have time to, the one with time for the most readings.
// Ties go by name.
fn Rota.least_busy_reader(self, id: EssayId) -> Name? {
  var best: Name? = none, most = 0
  for reader, left in @openings {
    is_better = if best is some(name) { (-left, reader[..]) < (-most, name[..]) } else { true }
    if is_better and @exam.may_reread(reader, id) {
      best = reader
      most = left
    }
  }

  best
}

fn Rota.assign(edit self, id: EssayId, reader: Name) {
  proved require @exam.is_impartial(reader, id) and @openings.has(reader)
  proved require not @reader_of.has(id)

  @reader_of[id] = reader
  @piles.get_or_insert(reader, Set()).add(id)
  @openings[reader] -= 1
  if @openings[reader] == 0 { @openings.swap_remove(reader) }
}

fn Rota.release(edit self, id: EssayId) {
  reader = @reader_of.swap_remove(id) else panic("only an essay that has a reader is released")
  @piles[reader].swap_remove(id)
  @openings.increment(reader)
}
