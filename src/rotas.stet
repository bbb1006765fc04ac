// Keeps track of who rereads which essay. It decides who reads an essay, and not which are read.
import ./exams { EssayId, Exam, Name }

pub type Rota {
  pub readonly exam: read Exam,
  pub readonly reader_of: Map<EssayId, Name>,

  // How many more essays each reader has time for. A reader with no time left has no entry.
  openings: Map<Name, Int>,

  // `reader_of` the other way round.
  piles: Map<Name, Set<EssayId>>,

  // The readers who might still take an essay, if need be by passing another on. Once a search has
  // failed to free any of a reader's time, no later one could, so they aren't asked again.
  pub readonly flexible: Set<Name>,
}
  claim every id, reader in @reader_of { @exam.is_impartial(reader, id) }
  claim every reader, left in @openings { left > 0 and @flexible.has(reader) }
  claim every reader, pile in @piles {
    every id in pile { @reader_of.get(id) == reader }
  }
  claim every reader: Name {
    @reader_of.values().count(name => name == reader) + (@openings.get(reader) else 0)
      == capacity(@exam, reader)
  }

// How many whole readings fit in somebody's spare time.
pub spec fn capacity(exam: Exam, reader: Str) -> Int {
  (exam.spare_minutes.get(reader) else 0) / exam.minutes_per_reading
}

pub fn Rota.new(exam: Exam) -> Rota {
  var openings = Map<Name, Int>()
  for reader, minutes in exam.spare_minutes {
    if minutes >= exam.minutes_per_reading { openings[reader] = minutes / exam.minutes_per_reading }
  }

  Rota { exam, reader_of: Map(), openings, piles: Map(), flexible: Set.of(openings.keys()) }
}

// Finds a reader for an essay, unless it has one already, and returns whether it has one now. Other
// essays may change readers to make room, but none loses its reading.
pub fn Rota.place(edit self, id: EssayId) -> Bool {
  if @reader_of.has(id) { return true }

  var unasked = copy @flexible
  if @make_room(id, edit unasked) is some(reader) {
    @assign(id, reader)
    return true
  }

  @flexible = unasked
  false
}

// Returns a reader who may reread the essay and has time to. If all who may are full, one of them
// passes an essay on, to somebody who may have to do the same: an augmenting path, as in bipartite
// matching. If it returns none, the rota is unchanged.
fn Rota.make_room(edit self, id: EssayId, edit unasked: Set<Name>) -> Name? {
  if @least_busy_reader(id) is some(reader) { return reader }

  // Claiming them all at once leaves deeper calls only the essay's marker and teachers to ask,
  // which keeps the recursion shallow.
  readers = unasked.filter(reader => @exam.may_reread(reader, id))
  unasked.remove_all(readers)
  for reader in readers {
    for held in copy @piles[reader] {
      next_reader = @make_room(held, edit unasked) else continue
      @release(held)
      @assign(held, next_reader)
      return reader
    }
  }

  none
}

// Of those who may reread the essay and have time to, the one with time for the most readings.
// Ties go by name.
fn Rota.least_busy_reader(self, id: EssayId) -> Name? {
  var best: Name? = none, most = 0
  for reader, left in @openings {
    is_better = if best is some(name) { (-left, reader[..]) < (-most, name[..]) } else { true }
    if is_better and @exam.may_reread(reader, id) {
      best = reader
      most = left
    }
  }

  best
}

fn Rota.assign(edit self, id: EssayId, reader: Name) {
  proved require @exam.is_impartial(reader, id) and @openings.has(reader)
  proved require not @reader_of.has(id)

  @reader_of[id] = reader
  @piles.get_or_insert(reader, Set()).add(id)
  @openings[reader] -= 1
  if @openings[reader] == 0 { @openings.swap_remove(reader) }
}

fn Rota.release(edit self, id: EssayId) {
  reader = @reader_of.swap_remove(id) else panic("only an essay that has a reader is released")
  @piles[reader].swap_remove(id)
  @openings.increment(reader)
}
