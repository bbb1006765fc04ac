// Works out risks slowly, from the rules in NOTES.md. It mustn't use anything of risks.stet, which
// it's there to check.
import ./exams { Disagreement, EssayId, Exam }

// How many grades begin at or below a score.
fn grade_level(exam: Exam, score: Int) -> Int {
  exam.boundaries.count((_, lowest) => lowest <= score)
}

// The least rise and the least fall that change a score's grade, found by trying every score.
fn least_shifts(exam: Exam, score: Int) -> List<Int> {
  others = List
    .filled_by(exam.max_score + 1, other => other)
    .filter(other => grade_level(exam, other) != grade_level(exam, score))
  var shifts = List<Int>()
  if others.first_where(other => other > score) is some(above) { shifts.push(above - score) }
  if others.last_where(other => other < score) is some(below) { shifts.push(below - score) }
  shifts
}

// The smaller of those, or the rise if they're equal.
pub fn marks_to_cross(exam: Exam, id: Str) -> Int {
  least_shifts(exam, exam.essays[id].score).min_by(shift => shift.abs())
    else panic("the exam has no boundary")
}

// The sums are exact, so that rounding can't tell equal risks apart.
data Ratio { top: Int, bottom: Int }

fn Ratio.new(top: Int, bottom: Int = 1) -> Ratio {
  Ratio { top: top / top.gcd(bottom), bottom: bottom / top.gcd(bottom) }
}

fn Ratio.plus(self, other: Ratio) -> Ratio {
  Ratio(@top * other.bottom + other.top * @bottom, @bottom * other.bottom)
}

fn Ratio.times(self, other: Ratio) -> Ratio { Ratio(@top * other.top, @bottom * other.bottom) }
fn Ratio.minus(self, other: Ratio) -> Ratio { @plus(other.times(Ratio(-1))) }
fn Ratio.over(self, other: Ratio) -> Ratio { @times(Ratio(other.bottom, other.top)) }
fn Ratio.squared(self) -> Ratio { @times(self) }

// The mean square of these shifts, together with four typical ones.
fn mean_square(shifts: [Int], typical_square: Ratio) -> Ratio {
  squares = Ratio(shifts.sum(shift => shift * shift)).plus(typical_square.times(Ratio(4)))
  squares.over(Ratio(shifts.size + 4))
}

// A finished reading is one more past disagreement of its first marker, unless it's withdrawn.
fn record(exam: Exam) -> List<Disagreement> {
  exam.disagreements + exam.essays.filter_map((id, essay) => {
    if exam.withdrawn.has(id) { return none }
    second_score = try exam.handed_out.get(id)?.second_score
    Disagreement { marker: essay.marker, first_score: essay.score, second_score }
  })
}

pub fn chance(exam: Exam, id: Str) -> F64 {
  essay = exam.essays[id]
  school = record(exam).map(past => past.second_score - past.first_score)
  own = record(exam)
    .filter(past => past.marker == essay.marker)
    .map(past => past.second_score - past.first_score)

  mean = Ratio(own.sum(), own.size + 4)
  school_square = mean_square(school, Ratio(exam.max_score * 5, 100).squared())
  variance = mean_square(own, school_square).minus(mean.squared())

  var total = 0.0
  for shift in least_shifts(exam, essay.score) {
    // A second score is rounded to a whole mark.
    gap = if shift > 0 {
      Ratio(shift).minus(Ratio(1, 2)).minus(mean)
    } else {
      mean.minus(Ratio(shift).plus(Ratio(1, 2)))
    }

    square = gap.squared().over(variance.times(Ratio(2)))
    total += (F64(gap.top.sign()) * (F64(square.top) / F64(square.bottom)).sqrt()).erfc() / 2.0
  }

  total
}

// Every essay that isn't withdrawn, with the one that's most at risk first.
pub fn order_of_risk(exam: Exam) -> List<EssayId> {
  exam.essays.keys()
    .filter(id => not exam.withdrawn.has(id))
    .map(id => (-chance(exam, id), marks_to_cross(exam, id).abs(), id))
    .sorted_by(key => (key.0, key.1, key.2[..]))
    .map(key => key.2)
}
