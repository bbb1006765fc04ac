// Keeps track of who rereads which essay. It decides who reads an essay, and not which are read.
import ./exams { EssayId, Exam, Name }

pub type Rota {
  pub readonly exam: read Exam,
  pub readonly reader_of: Map<EssayId, Name>,

  // How many more essays each reader has time for. A reader with no time left has no entry.
  openings: Map<Name, Int>,
}
  claim every id, reader in @reader_of { @exam.is_impartial(reader, id) }
  claim every _, left in @openings { left > 0 }
  claim every reader: Name {
    @reader_of.values().count(name => name == reader) + (@openings.get(reader) else 0)
      == capacity(@exam, reader)
  }

// How many whole readings fit in somebody's spare time.
pub spec fn capacity(exam: Exam, reader: Str) -> Int {
  (exam.spare_minutes.get(reader) else 0) / exam.minutes_per_reading
}

pub fn Rota.new(exam: Exam) -> Rota {
  var openings = Map<Name, Int>()
  for reader, minutes in exam.spare_minutes {
    if minutes >= exam.minutes_per_reading { openings[reader] = minutes / exam.minutes_per_reading }
  }

  Rota { exam, reader_of: Map(), openings }
}

// Finds a reader for an essay, unless it has one already. Returns whether it has one now.
pub fn Rota.place(edit self, id: EssayId) -> Bool {
  if @reader_of.has(id) { return true }
  reader = @least_busy_reader(id) else return false
  @assign(id, reader)
  true
}

// Of those who may reread the essay and have time to, the one with time for the most readings.
// Ties go by name.
fn Rota.least_busy_reader(self, id: EssayId) -> Name? {
  var best: Name? = none, most = 0
  for reader, left in @openings {
    is_better = if best is some(name) { (-left, reader[..]) < (-most, name[..]) } else { true }
    if is_better and @exam.may_reread(reader, id) {
      best = reader
      most = left
    }
  }

  best
}

fn Rota.assign(edit self, id: EssayId, reader: Name) {
  proved require @exam.is_impartial(reader, id) and @openings.has(reader)
  proved require not @reader_of.has(id)

  @reader_of[id] = reader
  @openings[reader] -= 1
  if @openings[reader] == 0 { @openings.swap_remove(reader) }
}
