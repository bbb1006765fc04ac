// The slow model of a plan. It works out what should be read by searching through every way to hand
// out the essays. It mustn't call the planning code, which it's there to check.
import ./exams { EssayId, Exam, Name }
import ./plain_risks
import ./plans { Obstacle }

fn remaining_essays(exam: Exam) -> List<EssayId> {
  exam.essays.keys().filter(id => not exam.withdrawn.has(id))
}

pub fn standing_appeals(exam: Exam) -> List<EssayId> {
  exam.appeals.filter(id => not exam.withdrawn.has(id))
}

// The essays that have to be read by one particular person, and who that is.
pub type Pins = Map<EssayId, Name>

pub fn finished_readings(exam: Exam) -> Pins {
  var pins = Pins()
  for id, handout in exam.handed_out {
    if handout.second_score is not none { pins[id] = handout.reader }
  }

  pins
}

pub fn has_conflict(exam: Exam, reader: Str, id: Str) -> Bool {
  essay = exam.essays[id]
  essay.marker == reader or exam.teachers[essay.student].any(teacher => teacher == reader)
}

// Whether somebody can be found for every one of these essays.
pub fn fits(exam: Exam, pins: Pins, ids: [Text], take taken: List<Text> = []) -> Bool {
  id = ids.first() else return true
  exam.spare_minutes.any((reader, spare) => {
    not has_conflict(exam, reader, id)
      and (not pins.has(id) or pins[id] == reader)
      and (taken.count(name => name == reader) + 1) * exam.minutes_per_reading <= spare
      and fits(exam, pins, ids[1..], taken + [reader])
  })
}

// Adds each of `wanted` in turn, if it fits.
pub fn add_greedily(exam: Exam, pins: Pins, take chosen: List<Text>, wanted: [Text]) -> List<Text> {
  for id in wanted {
    if not chosen.has(id) and fits(exam, pins, chosen + [id]) { chosen.push(id) }
  }

  chosen
}

// What every plan has to read: the finished readings, and the appeals that fit besides.
pub fn required_essays(exam: Exam) -> List<Text> {
  finished = finished_readings(exam)
  add_greedily(exam, finished, finished.keys(), standing_appeals(exam))
}

// Every choice of essays that has those in it, and fits around the finished readings.
pub fn alternatives(exam: Exam) -> List<List<Text>> {
  required = required_essays(exam)
  finished = finished_readings(exam)
  subsets(remaining_essays(exam).filter(id => not required.has(id)))
    .map(others => required + others)
    .filter(chosen => fits(exam, finished, chosen))
}

fn subsets(ids: [Text]) -> List<List<Text>> {
  id = ids.first() else return [[]]
  rest = subsets(ids[1..])
  rest + rest.map(subset => subset + [id])
}

// A marker's bands, cut as if nothing were withdrawn.
pub fn whole_bands_of(exam: Exam, marker: Str) -> List<List<Text>> {
  marked = exam.essays.filter((_, essay) => essay.marker == marker)
  ids = marked.keys().sorted_by(id => (marked[id].score, id[..]))
  count = min(exam.checks_per_marker, ids.size)
  List.filled_by(count, i => copy ids[i * ids.size / count..(i + 1) * ids.size / count])
}

// The essays that remain in each of those.
fn bands_of(exam: Exam, marker: Str) -> List<List<Text>> {
  whole_bands_of(exam, marker).map(band => band.filter(id => not exam.withdrawn.has(id)))
}

pub fn obstacle_to(exam: Exam, ids: [Text]) -> Obstacle {
  if ids.all(id => exam.spare_minutes.all((reader, _) => has_conflict(exam, reader, id))) {
    :no_impartial_reader
  } else {
    :no_time
  }
}

// Those with more essays come first, withdrawn or not, and then it goes by name.
pub fn markers_in_turn(exam: Exam) -> List<Text> {
  exam.spare_minutes.keys().sorted_by(name => {
    (-exam.essays.count((_, essay) => essay.marker == name), name[..])
  })
}

// How many bands each marker has checked, in turn.
pub fn checks_in_turn(exam: Exam, chosen: [Text]) -> List<Int> {
  markers_in_turn(exam).map(marker => {
    bands_of(exam, marker).count(band => band.any(id => chosen.has(id)))
  })
}

// In each round, each marker in turn gets another check if any choice of essays allows for it, on
// top of those that were granted before.
pub fn fair_turns(exam: Exam) -> List<Int> {
  possible = alternatives(exam).map(chosen => checks_in_turn(exam, chosen))
  var granted = checks_in_turn(exam, required_essays(exam))
  for round in 1..=exam.checks_per_marker {
    for turn in 0..granted.size {
      var wanted = copy granted
      wanted[turn] = max(wanted[turn], round)
      if possible.any(counts => is_at_least(counts, wanted)) { granted = wanted }
    }
  }

  granted
}

pub fn is_at_least(counts: [Int], wanted: [Int]) -> Bool {
  for turn, count in counts {
    if count < wanted[turn] { return false }
  }

  true
}

// The finished readings, and each unfinished one in turn that some plan has room for, along with
// those before it, the same appeals and the same numbers of checks.
pub fn staying_readings(exam: Exam) -> Pins {
  var pins = finished_readings(exam)
  checked = fair_turns(exam)
  possible = alternatives(exam).filter(chosen => checks_in_turn(exam, chosen) == checked)
  for id in standing_appeals(exam) + plain_risks.order_of_risk(exam) {
    handout = exam.handed_out.get(id) else continue
    var wanted = copy pins
    wanted[id] = handout.reader
    if possible.any(
      chosen => wanted.all((pinned, _) => chosen.has(pinned)) and fits(exam, wanted, chosen)
    ) {
      pins = wanted
    }
  }

  pins
}
