// Reserves readings for a spread of each marker's work.
//
// A marker's essays are sorted by score and cut into bands of equal size, and a band is checked
// once any of its essays is reread. A withdrawn essay counts when the bands are cut, so that
// withdrawing it moves no other essay, but it's never a check.
part proofs/checks

import json { Json }
import ./exams { EssayId, Exam, Name, Score }
import ./risks { Risk }
import ./rotas { Request, Rota }

// Band `number` of a marker's `out_of`, counting from 1 at their lowest scores.
pub data Band { marker: Name, number: Int, out_of: Int, lowest_score: Score, highest_score: Score }

pub Band is Json

pub spec fn is_marked_by(exam: Exam, id: Str, marker: Str) -> Bool {
  exam.essays.get(id) is some(essay) and essay.marker == marker
}

// Reading this essay would be a check on the marker.
pub spec fn can_check(exam: Exam, id: Str, marker: Str) -> Bool {
  is_marked_by(exam, id, marker) and not exam.withdrawn.has(id)
}

// How many essays somebody marked, counting those withdrawn.
pub spec fn workload(exam: Exam, marker: Str) -> Int {
  exam.essays.keys().count(id => is_marked_by(exam, id, marker))
}

// Two essays have the same marker, and `id` comes no later by score, and then by id.
pub spec fn is_at_or_below(exam: Exam, id: Str, other_id: Str) -> Bool {
  exam.essays.get(id) is some(essay)
    and exam.essays.get(other_id) is some(other)
    and is_marked_by(exam, id, other.marker)
    and (essay.score < other.score or (essay.score == other.score and id <= other_id))
}

// An essay's place among its marker's, counting from 1 at the lowest score.
pub spec fn place_by_score(exam: Exam, id: Str) -> Int {
  exam.essays.keys().count(other => is_at_or_below(exam, other, id))
}

pub spec fn band_count(exam: Exam, marker: Str) -> Int {
  min(exam.checks_per_marker, workload(exam, marker))
}

// The band that an essay belongs in: the fifth of nine is in band 2 of 3, as 5/9 rounds up to 2/3.
pub spec fn band_number(exam: Exam, id: Str) -> Int {
  opaque

  essay = exam.essays.get(id) else return 0
  size = max(workload(exam, essay.marker), 1)
  (place_by_score(exam, id) * band_count(exam, essay.marker)).ceil_div(size)
}

// The essay was cut into this band.
pub spec fn Band.has_even_if_withdrawn(self, exam: Exam, id: Str) -> Bool {
  is_marked_by(exam, id, @marker) and band_number(exam, id) == @number
}

pub spec fn Band.has_remaining(self, exam: Exam, id: Str) -> Bool {
  @has_even_if_withdrawn(exam, id) and not exam.withdrawn.has(id)
}

// It's one of the exam's bands, and its scores run from its lowest essay's to its highest's.
pub spec fn Band.is_of(self, exam: Exam) -> Bool {
  opaque

  1 <= @number <= @out_of
    and @out_of == band_count(exam, @marker)
    and every id, essay in exam.essays {
      if @has_even_if_withdrawn(exam, id) { @lowest_score <= essay.score <= @highest_score }
    }
    and any id, essay in exam.essays {
      @has_even_if_withdrawn(exam, id) and essay.score == @lowest_score
    }
    and any id, essay in exam.essays {
      @has_even_if_withdrawn(exam, id) and essay.score == @highest_score
    }
}

pub spec fn Band.has_members(self, exam: Exam, ids: [EssayId]) -> Bool {
  @is_of(exam) and ids.size > 0 and every id: EssayId { ids.has(id) == @has_remaining(exam, id) }
}

// One marker's work, without the withdrawn essays.
type Spread {
  bands: List<Band>,

  // Every essay, in order of risk, with its band's position in `bands`.
  band_of: Map<EssayId, Int>,

  // An index of `band_of` by band, which is where a band's essays are always read from. Without it,
  // listing one band would mean going through all of the marker's essays.
  by_band: List<List<EssayId>>,
}

spec fn Spread.is_of(self, exam: Exam, marker: Str) -> Bool {
  every index, band in @bands {
    band.is_of(exam) and band.marker == marker and band.number == index + 1
  }
    and every id: EssayId { @band_of.has(id) == can_check(exam, id, marker) }
    and every id, index in @band_of {
      0 <= index < @bands.size and band_number(exam, id) == index + 1
    }
    and @by_band.size == @bands.size
    and every index, ids in @by_band {
      every id: EssayId { ids.has(id) == (@band_of.get(id) == index) }
    }
}

pub type Checks { pub readonly exam: read Exam, by_marker: Map<Name, Spread> }
  claim every marker, spread in @by_marker { spread.is_of(@exam, marker) }
  claim every _, essay in @exam.essays {
    @by_marker.has(essay.marker) == (@exam.checks_per_marker > 0)
  }

// The markers with the most essays come first, as their errors reach the most students. Withdrawn
// essays count, so that withdrawing one changes nobody's turn.
pub fn Checks.new(exam: Exam, ranking: Map<EssayId, Risk>, withdrawn: Set<EssayId>) -> Checks {
  from exam
  proved require every id: EssayId { ranking.has(id) == exam.is_in_play(id) }
  proved require exam.withdraws_exactly(withdrawn) and every id in withdrawn { exam.essays.has(id) }
  claim identical(result.exam, exam)

  if exam.checks_per_marker == 0 { return Checks { exam, by_marker: Map() } }

  by_risk = all_by_risk(exam, ranking, withdrawn)
  var work = by_risk.group_by(id => exam.essays[id].marker).into_list()
  prove every entry in work { entry.1.all_distinct(id => id) }
  prove every entry in work { is_work_of(exam, entry.0, entry.1) }

  work.sort_by(((marker, ids)) => (-ids.size, marker[..]))
  prove every _, essay in exam.essays {
    any entry in work { entry.0 == essay.marker }
  }

  var by_marker = Map<Name, Spread>()
  for (marker, ids) in work { by_marker[marker] = Spread(exam, marker, ids, withdrawn) }

  Checks { exam, by_marker }
}

// The remaining essays in order of rank, and then the withdrawn ones.
fn all_by_risk(exam: Exam, ranking: Map<EssayId, Risk>, withdrawn: Set<EssayId>) -> List<EssayId> {
  proved require every id: EssayId { ranking.has(id) == exam.is_in_play(id) }
  proved require exam.withdraws_exactly(withdrawn) and every id in withdrawn { exam.essays.has(id) }
  claim result.all_distinct(id => id) and every id in result { exam.essays.has(id) }
  claim every id, _ in exam.essays { result.has(id) }

  ranking.keys() + withdrawn.keys()
}

fn Spread.new(exam: Exam, marker: Name, by_risk: [EssayId], withdrawn: Set<EssayId>) -> Spread {
  proved require exam.checks_per_marker > 0 and is_work_of(exam, marker, by_risk)
  proved require exam.withdraws_exactly(withdrawn)
  claim result.is_of(exam, marker)

  prove every id in by_risk { is_marked_by(exam, id, marker) }
  by_score = by_risk.map(id => (exam.essays[id].score, id)).sorted()
  prove by_score.all_distinct(entry => entry.1)
  prove is_work_by_score(exam, marker, by_score)
  proof size_is_workload(exam, marker, by_score)
  out_of = min(exam.checks_per_marker, by_score.size)

  var bands = List<Band>(), band_of = Map.of(by_risk, id => (id, 0))
  for index in 0..out_of {
    invariant bands.size == index
    invariant every at, band in bands {
      band.is_of(exam) and band.marker == marker and band.number == at + 1
    }

    invariant every id: EssayId { band_of.has(id) == is_marked_by(exam, id, marker) }
    invariant every at, entry in by_score {
      if at < index * by_score.size / out_of {
        0 <= band_of[entry.1] < index and band_number(exam, entry.1) == band_of[entry.1] + 1
      }
    }

    proof cuts_leave_no_band_empty(by_score.size, out_of, index)
    proof cuts_make_band(exam, marker, by_score, out_of, index)
    (start, end) = (cut(by_score.size, index, out_of), cut(by_score.size, index + 1, out_of))
    members = by_score[start..end]
    spec before = band_of
    for done, (_, id) in members {
      invariant every other: EssayId { band_of.has(other) == is_marked_by(exam, other, marker) }
      invariant every at, entry in by_score {
        band_of[entry.1] == if start <= at < start + done { index } else { before[entry.1] }
      }

      band_of[id] = index
    }

    (lowest_score, highest_score) = (members[0].0, members[members.size - 1].0)
    bands.push(Band { marker, number: index + 1, out_of, lowest_score, highest_score })
  }

  // Now that the bands are cut, the withdrawn essays have no more part to play.
  band_of.retain((id, _) => not withdrawn.has(id))
  Spread { bands, band_of, by_band: index_by_band(band_of, out_of) }
}

fn index_by_band(band_of: Map<EssayId, Int>, out_of: Size) -> List<List<EssayId>> {
  proved require every _, index in band_of { 0 <= index < out_of }
  claim result.size == out_of
  claim every index, ids in result {
    every id: EssayId { ids.has(id) == (band_of.get(id) == index) }
  }

  var by_band = List.filled(out_of, List<EssayId>())
  for id, index in band_of {
    invariant every at, ids in by_band {
      every other: EssayId {
        ids.has(other) == (band_of.get(other) == at and not _rest.has(other))
      }
    }

    by_band[index].push(id)
  }

  by_band
}

// How many of `size` essays are in the first `count` of `out_of` bands.
fn cut(size: Size, count: Size, out_of: Int) -> Int {
  proved require count <= out_of and out_of > 0
  claim result == count * size / out_of

  Int(i128(count) * size / out_of)
}

pub spec fn share_a_band(exam: Exam, id: Str, other_id: Str) -> Bool {
  exam.essays.get(id) is some(essay)
    and exam.is_in_play(id)
    and can_check(exam, other_id, essay.marker)
    and band_number(exam, id) == band_number(exam, other_id)
}

// Some essay in this one's band is read.
pub spec fn is_covered(rota: Rota, id: Str) -> Bool {
  any other, _ in rota.reader_of { share_a_band(rota.exam, id, other) }
}

// Each of a marker's bands is checked, or else none of its essays can ever be read.
pub spec fn is_settled(rota: Rota, marker: Str) -> Bool {
  every id, _ in rota.exam.essays {
    if can_check(rota.exam, id, marker) { is_covered(rota, id) or rota.has_ruled_out(id) }
  }
}

// Checks as many bands as the rota has room for. It goes in rounds, so that every marker who can
// have one check gets it before anybody gets a second. Readings that it has already count.
pub fn Checks.place(self, edit rota: Rota) {
  proved require identical(@exam, rota.exam)
  claim rota.builds_on(old rota)
  claim every _, essay in @exam.essays {
    @exam.checks_per_marker == 0 or is_settled(rota, essay.marker)
  }

  var waiting = @by_marker.keys(), round = 1
  while not waiting.is_empty() {
    // Once the round is past the size of any set of bands, each turn has to add a reading.
    decreases (Size.largest() - rota.reader_of.size)
      + max(Size.largest() + 1 - round, 0)
      + min(waiting.size, 1)
    invariant rota.builds_on(old rota)
    invariant every marker in waiting { @by_marker.has(marker) }
    invariant waiting.is_empty() or round <= Size.largest() + 1 + rota.reader_of.size
    invariant every marker, _ in @by_marker { waiting.has(marker) or is_settled(rota, marker) }

    var served = List<Name>()
    spec readings_before = rota.reader_of.size
    for at, marker in waiting {
      invariant rota.reader_of.size >= readings_before
      invariant rota.builds_on(old rota)
      invariant every other, _ in @by_marker {
        served.has(other) or waiting[at..].has(other) or is_settled(rota, other)
      }

      if @take_turn(marker, round, edit rota) { served.push(marker) }
    }

    waiting = served
    round += 1
  }
}

// Checks another of a marker's bands, unless they have enough for this round already. Returns false
// if there's none that it can check.
fn Checks.take_turn(self, marker: Name, round: Int, edit rota: Rota) -> Bool {
  proved require identical(@exam, rota.exam) and @by_marker.has(marker)
  claim rota.builds_on(old rota)
  claim result or is_settled(rota, marker)
  claim rota.reader_of.size >= (old rota).reader_of.size
  claim if result and round > Size.largest() { rota.reader_of.size > (old rota).reader_of.size }
  claim every other: Name {
    if is_settled(old rota, other) { is_settled(rota, other) }
  }

  spread = @by_marker[marker]
  checked = spread.checked_bands(rota)
  if checked.size >= round { return true }

  spec before = rota
  choices = spread.essays_outside(checked)
  prove spread.is_of(@exam, marker)
  prove every id, _ in @exam.essays {
    if can_check(@exam, id, marker) { choices.has(id) == not is_covered(before, id) }
  }

  is_placed = rota.place_one_of(choices, (now, id, request) => @substitutes(now, id, request))
  prove every id, _ in before.reader_of {
    rota.reader_of.has(id) or any other, _ in rota.reader_of {
      not before.reader_of.has(other) and may_replace(before, other, id)
    }
  }

  prove every other: Name {
    if is_settled(before, other) { is_settled(rota, other) }
  } by {
    stays_settled(before, rota, other)
  }

  prove is_placed or every id in choices { not rota.reader_of.has(id) and rota.has_ruled_out(id) }
  prove is_placed or every id, _ in @exam.essays { is_covered(before, id) == is_covered(rota, id) }
  is_placed
}

// Whether a band would go unchecked without the reading of `id`.
pub fn Checks.depends_on(self, rota: Rota, id: EssayId) -> Bool {
  proved require @exam.is_in_play(id)
  claim if result { @exam.checks_per_marker > 0 }

  spread = @by_marker.get(@exam.essays[id].marker) else return false
  not spread.band_around(id).any(other => other != id and rota.reader_of.has(other))
}

// The essays of the band that `id` is in.
pub fn Checks.band_around(self, id: EssayId) -> [EssayId] {
  proved require @exam.is_in_play(id)

  spread = @by_marker.get(@exam.essays[id].marker) else return []
  spread.band_around(id)
}

// A check that could be given up if `id` were read, and leave its marker with as many bands
// checked. That's the check of its own band, or if that band is unchecked, any of the marker's.
pub fn Checks.spared_by(self, rota: Rota, id: EssayId) -> EssayId? {
  proved require @exam.is_in_play(id)
  claim if result is some(other) { rota.reader_of.has(other) and rota.may_give_way(other) }

  spread = try @by_marker.get(@exam.essays[id].marker)
  band = @band_around(id)
  rivals = if band.any(other => rota.reader_of.has(other)) {
    copy band
  } else {
    spread.band_of.keys()
  }

  rivals.first_where(other => rota.reader_of.has(other) and rota.may_give_way(other))
}

// The essays that could be read instead of `id`, and leave its marker with as many bands checked.
// They're in order of risk. A repeat leaves out the unchecked bands, which are the same for all of
// a marker's essays, so that a search goes through them only once.
pub fn Checks.substitutes(self, rota: Rota, id: EssayId, request: Request) -> List<EssayId> {
  claim every other in result { @exam.is_in_play(other) }
  claim if identical(@exam, rota.exam) {
    every other in result { may_replace(rota, other, id) }
  }

  // A withdrawn essay checks nobody, so nothing could stand in for it.
  essay = @exam.essays.get(id) else return []
  spread = @by_marker.get(essay.marker) else return []
  own_band = spread.band_of.get(id) else return []
  if request is :repeat_for_marker { return spread.band_around(id) }

  var checked = spread.checked_bands(rota)
  checked.swap_remove(own_band)
  prove spread.is_of(@exam, essay.marker)
  prove if identical(@exam, rota.exam) {
    every other, band in spread.band_of {
      band == own_band or checked.has(band) or not is_covered(rota, other)
    }
  }

  spread.essays_outside(checked)
}

fn Spread.band_around(self, id: EssayId) -> [EssayId] {
  proved require @band_of.get(id) is some(index) and 0 <= index < @by_band.size

  @by_band[@band_of[id]]
}

fn Spread.checked_bands(self, rota: Rota) -> Set<Int> {
  claim every index: Int {
    result.has(index) == any id, band in @band_of { band == index and rota.reader_of.has(id) }
  }

  Set.of(@band_of.filter_map((id, band) => if rota.reader_of.has(id) { band } else { none }))
}

fn Spread.essays_outside(self, bands: Set<Int>) -> List<EssayId> {
  claim every id: EssayId {
    result.has(id) == (@band_of.get(id) is some(band) and not bands.has(band))
  }

  @band_of.filter_map((id, band) => if bands.has(band) { none } else { id })
}

// Every band that has essays remaining, with those in order of risk.
pub fn Checks.bands(self) -> List<(Band, List<EssayId>)> {
  claim every entry in result { entry.0.has_members(@exam, entry.1) }
  claim every id, _ in @exam.essays {
    @exam.checks_per_marker == 0
      or @exam.withdrawn.has(id)
      or any entry in result { entry.0.has_remaining(@exam, id) }
  }

  var all = List<(Band, List<EssayId>)>()
  for marker, spread in @by_marker {
    invariant every id, essay in @exam.essays {
      @exam.checks_per_marker == 0
        or @exam.withdrawn.has(id)
        or _rest.has(essay.marker)
        or any entry in all { entry.0.has_remaining(@exam, id) }
    }

    all.append(spread.bands_with_members(@exam, marker))
  }

  all
}

fn Spread.bands_with_members(self, exam: Exam, marker: Name) -> List<(Band, List<EssayId>)> {
  proved require @is_of(exam, marker)
  claim every entry in result { entry.0.has_members(exam, entry.1) }
  claim every id, _ in exam.essays {
    not can_check(exam, id, marker) or any entry in result { entry.0.has_remaining(exam, id) }
  }

  bands = List.filled_by(@bands.size, index => (@bands[index], @by_band[index]))
  prove every id, index in @band_of { bands[index].0.has_remaining(exam, id) }
  bands.filter(((_, ids)) => not ids.is_empty())
}
