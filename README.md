# Scarce Second Readings

Decides which exam essays are read a second time, and by whom, when there's only time for some. It's
a library with a small command. Readings go to, in this order:

1. **Appeals,** earliest first.
2. **Checks on every marker:** one essay from each band of their scores, from low to high.
3. **Grades at risk:** the essays where a second score is likeliest to cross a boundary, going by how
   close it is and by the marker's past disagreements.

## The command

    stet build
    tmp/main examples/history.json

prints

    6 of 10 essays will be read again.

    Readings
    Reader  Essay  Marker  Score  Why
    Ann     H06    Bo      40     check 2 of 2 (scores 31-46); 44% risk (-1 loses A)
    Ann     H08    Bo      28     6% risk (+4 gains B)
    Bo      H07    Ann     22     check 1 of 2 (scores 12-22); 45% risk (+2 gains C)
    Bo      H10    Ann     30     45% risk (+2 gains B)
    Cy      H01    Bo      18     appeal; check 1 of 2 (scores 18-28)
    Cy      H04    Ann     39     appeal; check 2 of 2 (scores 30-39); 60% risk (+1 gains A)

    Minutes
    Reader  Assigned  Spare
    Ann     30        30
    Bo      30        30
    Cy      30        40

A risk is the chance of any change of grade. The boundary beside it is the nearest one, which for a
very harsh or generous marker may not be the likeliest to be crossed. "Spare" is the time that a
reader offered, before any was assigned.

`--json` prints the plan as JSON, and `-` reads the exam from standard input. The exit code is 0 for
a complete plan, 1 for a plan that lists an appeal or a check with no reader, 2 for input that's
refused, and 3 if the output couldn't be written.

An exam has these fields, as in [examples/history.json](examples/history.json). Numbers are whole.

| Field | What it holds |
|-|-|
| `max_score` | The highest possible score. The lowest is 0 |
| `boundaries` | Each grade's lowest score |
| `minutes_per_reading` | How long one second reading takes |
| `spare_minutes` | Each member of staff's spare time. List every marker and teacher, even with 0 |
| `teachers` | Each student's teachers. List every student, even with `[]` |
| `essays` | Each essay's `student`, `marker` and first `score`, by its id |
| `appeals` | Optional. Essay ids, earliest first |
| `disagreements` | Optional. Past essays that were read twice, on the same scale: the first `marker`, `first_score` and `second_score`. Include those where the scores agreed |
| `checks_per_marker` | Optional. How many bands to check, 3 by default |

## The library

`plans.make_plan` takes an `exams.Exam`, which is a plain record with the fields above, and returns a
`Plan` or fails with an `exams.Problem`. It does no input or output. It isn't packaged for other
projects to add, so call it from a module in src/:

```stet
import json
import ./exams { Exam }
import ./plans

pub fn print_readers(exam_json: Str) {
  plan = plans.make_plan(json.decode_strict<Exam>(exam_json))
  for id, reading in plan.readings { Console.print("{reading.reader} rereads {id}") }
  for appeal in plan.waiting_appeals { Console.print("{appeal.essay} waits: {appeal.obstacle}") }
}
```

Behind it, src/risks.stet ranks the essays, src/checks.stet spreads the checks, and src/rotas.stet
finds the readers, passing essays between them when that makes room. Last, src/trades.stet trades
safer essays for riskier ones, wherever the checks allow it.

## What's proved, and what's tested

**Proved** of `make_plan`:
- It refuses an exam exactly when a name or an appeal is unknown, a score or a boundary is above the
  maximum, two grades share a boundary, or no boundary is above 0. The fault that it names is real.
- Any other exam gets a plan: the call comes to an end, and doesn't panic. That leaves out running out
  of memory or stack, and the lookups in `Checks.substitutes`, which are checked as it runs.

**Proved** of every plan:
- Nobody rereads an essay that they marked, or whose student lists them as a teacher.
- Nobody's readings add up to more minutes than they have to spare, and the totals that the plan
  reports are those of its readings, for all of the staff.
- An essay goes unread only if everybody who may read it has no time for another reading.
- An appeal goes unread only if, besides, those people read nothing but appeals. The waiting appeals
  that are listed are exactly those that are unread.
- Every reading has a reason, and "appeal" is among them exactly when the essay was appealed. An essay
  can't have two readings, since the plan holds them by its id.
- A check's band is the essay's own, by its place among its marker's scores, and shows that band's
  true lowest and highest score.
- Every band is given as some reading's check, or else is listed as missed. No essay of a listed band
  is read.
- The obstacle to a waiting appeal or a missed check is "no time" exactly when somebody on the staff
  may read that essay, or one in that band. Otherwise it's "no impartial reader".
- The risk beside an essay is the one that the ranking has for it. It's given exactly when the essay
  has no other reason, or ranks among the first n, where n is the number of readings.
- The ranking has every essay, by its computed chance, then by its distance from a boundary, and then
  by id. Each risk names the boundary that's nearest to that essay's score, and the marks to cross it.
  The chances themselves are only tested.

The proofs stop at the `Exam` and `Plan` values, and take Stet's standard library as given.

**Only tested,** against a search of every alternative on 4,000 small exams, and more that are drawn
on each run:
- As many appeals are read as any choice of readers allows, with the earliest preferred.
- Given those, as many bands are checked as possible, as evenly as possible, with the markers taking
  their turns in order.
- The time that's left goes to the essays that rank highest for risk. The search works out that order
  for itself.
- No unread essay could take a safer one's place without costing an appeal or a check. That's one
  essay for one: changing several at once may sometimes do better.
- A band has just one check, which is an appeal if it has one that's read, and otherwise its reading
  that's most at risk. Nothing is listed twice, and the lists are in order.

**Only tested,** against a separate calculation in exact fractions on 2,000 exams of varied scales, and
against Python's on exams of up to 50,000 essays: the chances. They're estimates from a simple model,
and haven't been compared with a real school's results.

**Only tested,** by examples: which essay of a band is tried first, which of several readers gets an
essay, reading JSON, printing, and the exit codes. Blank names and negative numbers are refused as an
exam is read.

With a few checks for each marker, 50,000 essays and 500 markers take under a second. Many checks on
thousands of essays can take far longer: 12,000 essays by three markers, with 1,200 checks each, took
half a minute. The time can also grow with the square of one reader's load.
