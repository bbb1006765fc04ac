// Reserves readings for a spread of each marker's work.
//
// A marker's essays are sorted by score and cut into bands of equal size, and a band is checked
// once any of its essays is reread.
import json { Json }
import ./exams { EssayId, Exam, Name, Score }
import ./risks { Risk }
import ./rotas { Rota }

// Band `number` of a marker's `out_of`, counting from 1 at their lowest scores.
pub data Band { marker: Name, number: Int, out_of: Int, lowest_score: Score, highest_score: Score }

pub Band is Json

// One marker's work. `band_of` has each essay's position in `bands`, in order of risk.
type Spread { bands: List<Band>, band_of: Map<EssayId, Int> }

pub type Checks { by_marker: Map<Name, Spread> }

// The markers with the most essays come first, as their errors reach the most students.
pub fn Checks.new(exam: Exam, ranking: Map<EssayId, Risk>) -> Checks {
  if exam.checks_per_marker == 0 { return Checks { by_marker: Map() } }

  var work = ranking.keys().group_by(id => exam.essays[id].marker).into_list()
  work.sort_by(((marker, ids)) => (-ids.size, marker[..]))
  Checks { by_marker: Map.of(work, ((marker, ids)) => (marker, Spread(exam, marker, ids))) }
}

fn Spread.new(exam: Exam, marker: Name, by_risk: [EssayId]) -> Spread {
  by_score = by_risk.map(id => (exam.essays[id].score, id)).sorted()
  out_of = min(exam.checks_per_marker, by_score.size)

  var bands = List<Band>(), band_of = Map.of(by_risk, id => (id, 0))
  for index in 0..out_of {
    members = by_score[index * by_score.size / out_of..(index + 1) * by_score.size / out_of]
    for (_, id) in members { band_of[id] = index }
    (lowest_score, highest_score) = (members[0].0, members[members.size - 1].0)
    bands.push(Band { marker, number: index + 1, out_of, lowest_score, highest_score })
  }

  Spread { bands, band_of }
}

// Checks as many bands as the rota has room for. It goes in rounds, so that every marker who can
// have one check gets it before anybody gets a second. Readings that it has already count.
pub fn Checks.place(self, edit rota: Rota) {
  claim rota.builds_on(old rota)

  var waiting = @by_marker.keys(), round = 1
  while not waiting.is_empty() {
    invariant rota.builds_on(old rota)

    var served = List<Name>()
    for marker in waiting {
      spread = @by_marker[marker]
      checked = spread.checked_bands(rota)
      if checked.size >= round
          or rota.place_one_of(spread.essays_outside(checked), (now, id) => @substitutes(now, id)) {
        served.push(marker)
      }
    }

    waiting = served
    round += 1
  }
}

// The essays that could be read instead of `id`, and leave its marker with as many bands checked.
fn Checks.substitutes(self, rota: Rota, id: EssayId) -> List<EssayId> {
  spread = @by_marker[rota.exam.essays[id].marker]
  var checked = spread.checked_bands(rota)
  checked.swap_remove(spread.band_of[id])
  spread.essays_outside(checked)
}

fn Spread.checked_bands(self, rota: Rota) -> Set<Int> {
  Set.of(@band_of.filter_map((id, band) => if rota.reader_of.has(id) { band } else { none }))
}

fn Spread.essays_outside(self, bands: Set<Int>) -> List<EssayId> {
  @band_of.filter_map((id, band) => if bands.has(band) { none } else { id })
}

// Every band, with its essays in order of risk.
pub fn Checks.bands(self) -> List<(Band, List<EssayId>)> {
  @by_marker.values().flat_map(spread => {
    var bands = spread.bands.map(band => (band, List<EssayId>()))
    for id, index in spread.band_of { bands[index].1.push(id) }
    bands
  })
}
