# Scarce Second Readings

Decides which exam essays are read a second time, and by whom, when there's only time for some. It's
a library with a small command. Readings go to, in this order:

1. **Appeals,** earliest first.
2. **Checks on every marker:** one essay from each band of their scores, from low to high.
3. **Grades at risk:** the essays where a second score is likeliest to cross a boundary, going by how
   close it is and by the marker's past disagreements.

Once readings have been handed out, it can [carry on](#carrying-on) from there. No more time goes to
an essay that's been [withdrawn](#withdrawn-essays).

## The command

    stet build
    tmp/main examples/history.json

prints

    6 of 10 essays will be read again.

    Readings
    Reader  Essay  Marker  Score  Why
    Ann     H06    Bo      40     check 2 of 2 (scores 31-46); 44% risk (-1 loses A)
    Ann     H08    Bo      28     6% risk (+4 gains B)
    Bo      H07    Ann     22     check 1 of 2 (scores 12-22); 45% risk (+2 gains C)
    Bo      H10    Ann     30     45% risk (+2 gains B)
    Cy      H01    Bo      18     appeal; check 1 of 2 (scores 18-28)
    Cy      H04    Ann     39     appeal; check 2 of 2 (scores 30-39); 60% risk (+1 gains A)

    Minutes
    Reader  Assigned  Spare
    Ann     30        30
    Bo      30        30
    Cy      30        40

A risk is the chance of any change of grade. The boundary beside it is the nearest one, which for a
very harsh or generous marker may not be the likeliest to be crossed. "Spare" is the time that a
reader offered, before any was assigned.

`--json` prints the plan as JSON, and `-` reads the exam from standard input. The exit code is 0 for
a complete plan, 1 for a plan that lists an appeal or a check with no reader, 2 for input that's
refused, and 3 if the output couldn't be written. If an essay's score or second score is refused for
being negative or having a decimal point, the message names the essay.

An exam has these fields, as in [examples/history.json](examples/history.json). Numbers are whole.

| Field | What it holds |
|-|-|
| `max_score` | The highest possible score. The lowest is 0 |
| `boundaries` | Each grade's lowest score |
| `minutes_per_reading` | How long one second reading takes |
| `spare_minutes` | Each member of staff's spare time. List every marker and teacher, even with 0 |
| `teachers` | Each student's teachers. List every student, even with `[]` |
| `essays` | Each essay's `student`, `marker` and first `score`, by its id |
| `appeals` | Optional. Essay ids, earliest first |
| `disagreements` | Optional. Past essays that were read twice, on the same scale: the first `marker`, `first_score` and `second_score`. Include those where the scores agreed |
| `checks_per_marker` | Optional. How many bands to check, 3 by default |
| `handed_out` | Optional. Each reading's `reader` so far, by essay id, and its `second_score` once it's finished |
| `withdrawn` | Optional. The ids of essays that no more time should go to, such as `["H03", "H08"]`. Order and repeats make no difference. Leave the essays in `essays` and the other lists |

Give each member of staff one spelling, and use it exactly. An exam is refused, with both names, if two
in `spare_minutes` differ only in case, spacing, invisible formatting marks, or whether an accent is
typed as one character or two. "Zoe" and "Zoë" are two people. So are "A. Lee" and "Ann Lee": that
mistake can't be caught, and one of them may be given what the other marked.

The staff may be listed in any order, and get the plan that they would if listed by name, compared as
text. Only the "Minutes" table, and `assigned_minutes` in the JSON, keep the order that they're in.

## Carrying on

Appeals come late, readers fall ill and scores come back. Bring the same exam up to date, add what's
been handed out, and run it again. In [examples/under_way.json](examples/under_way.json), the plan
above is under way. Ann fell ill after one reading, H03 has been appealed, and Cy has found five more
minutes:

    "spare_minutes": { "Ann": 15, "Bo": 30, "Cy": 45 },
    "appeals": ["H04", "H01", "H03"],
    "handed_out": {
      "H01": { "reader": "Cy" },
      "H04": { "reader": "Cy", "second_score": 42 },
      "H06": { "reader": "Ann", "second_score": 40 },
      "H07": { "reader": "Bo" },
      "H08": { "reader": "Ann" },
      "H10": { "reader": "Bo" }
    }

`spare_minutes` is still each person's whole time, including the readings that they've finished. Don't
copy those into `disagreements`, as they count already. `tmp/main examples/under_way.json` prints

    6 of 10 essays will be read again.

    Changes
    Essay  Change
    H03    give to Cy
    H08    take back from Ann

    Readings
    Reader  Essay  Marker  Score  Why
    Ann     H06    Bo      40     42% risk (-1 loses A)
    Bo      H07    Ann     22     check 1 of 2 (scores 12-22); 49% risk (+2 gains C)
    Bo      H10    Ann     30     49% risk (+2 gains B)
    Cy      H01    Bo      18     appeal; check 1 of 2 (scores 18-28)
    Cy      H03    Bo      46     appeal; check 2 of 2 (scores 31-46)
    Cy      H04    Ann     39     appeal; check 2 of 2 (scores 30-39); 65% risk (+1 gains A)

    Second scores
    Essay  Marker  Reader  First  Second  Grade
    H04    Ann     Cy      39     42      B to A
    H06    Bo      Ann     40     40      stays A

    Minutes
    Reader  Assigned  Spare
    Ann     15        15
    Bo      30        30
    Cy      45        45

Make the changes, and make them in `handed_out` too before the next run. The plan is settled in this
order:

1. A finished reading stays, and its time is gone, even for an appeal. It serves as its essay's appeal
   and covers its band, and its scores count in every risk.
2. Which appeals are read, and how many bands each marker has checked, is decided as if no unfinished
   reading had been handed out.
3. Each unfinished reading stays with its reader if some plan has room for it there, along with all
   that's settled so far. Appeals go first, earliest first, and then the rest by risk.
4. The time that's left is shared as usual. No reading that stays is traded, even for a riskier essay.

The JSON always ends with `changes` and `second_scores`, where nobody, or no grade, is `null`.

## Withdrawn essays

When a student leaves, or an essay is pulled for malpractice, add its id to `withdrawn` and change
nothing else. It's still checked for faults, and an id that isn't in `essays` is refused.

- It has no rank, and is never a check.
- The bands are cut, and the markers take their turns, as if nothing were withdrawn. So once a whole
  plan is handed out, withdrawing essays that have no reading changes nobody's readings, and causes no
  missed check.
- A band whose essays are all withdrawn has no check, and isn't missed. Why any other band is missed
  goes by its remaining essays.
- Its appeal lapses, so it isn't listed as waiting and doesn't affect the exit code.
- If its reader has yet to read it, it's taken back.
- If they've finished, the reading stays in the plan, with its minutes and its second score. It's
  neither an appeal nor a check. Its one reason is "read before it was withdrawn", or in the JSON
  `{ "type": "read_before_withdrawal" }`.
- Its scores are left out of its marker's record and the school's, so they count in no risk.

With `"withdrawn": ["H10", "H06"]` added to the example above, the report begins

    5 of 10 essays will be read again.
    Withdrawn: H06, H10

    Changes
    Essay  Change
    H03    give to Cy
    H08    take back from Ann
    H10    take back from Bo

    Readings
    Reader  Essay  Marker  Score  Why
    Ann     H06    Bo      40     read before it was withdrawn

## The library

`plans.make_plan` takes an `exams.Exam`, which is a plain record with the fields above, and returns a
`Plan` or fails with an `exams.Problem`. It does no input or output. It isn't packaged for other
projects to add, so call it from a module in src/:

```stet
import json
import ./exams { Exam }
import ./plans

pub fn print_readers(exam_json: Str) {
  plan = plans.make_plan(json.decode_strict<Exam>(exam_json))
  for id, reading in plan.readings { Console.print("{reading.reader} rereads {id}") }
  for appeal in plan.waiting_appeals { Console.print("{appeal.essay} waits: {appeal.obstacle}") }
}
```

Behind it, src/risks.stet ranks the essays, src/checks.stet spreads the checks, and src/rotas.stet
finds the readers, passing essays between them when that makes room. Last, src/trades.stet trades
safer essays for riskier ones, wherever the checks allow it. When a plan is under way,
src/handouts.stet first decides which readings stay, and src/progress.stet makes the plan's `changes`
and `second_scores`.

## What's proved, and what's tested

The proofs are about `make_plan`, and take Stet's standard library as given. Three gaps apply to all
of them:
- They stop at the `Exam` and `Plan` values, so they don't cover the command.
- They know people only by name, so "A. Lee" and "Ann Lee" are two people.
- They say little about which essays are chosen. That earlier appeals win, that checks come before
  risks, that riskier essays come first and that unfinished readings stay are all only tested.

A withdrawn essay's appeal has lapsed, so it doesn't count as one below.

**Proved** about refusals:
- An exam is refused exactly when it has one of these faults, and the fault that's named is real:
  - A person is unknown, or an appealed, withdrawn or handed-out essay is.
  - Two staff names look alike. Which names those are is only tested.
  - A score or a boundary is above the maximum.
  - Two grades share a boundary, or no boundary is above 0.
  - An essay was handed to its marker, or to its student's teacher.
  - Somebody's finished readings exceed their minutes.
- Any other exam gets a plan, unless memory or stack runs out.

**Proved** about readers and their time:
- Nobody rereads an essay that they marked, or whose student lists them as a teacher.
- No essay has two readings in the plan.
- Nobody is given more minutes than they have to spare, and everybody's reported total is right.
- Nobody is asked to read a withdrawn essay. It's in the plan only if its reading is finished.
- Any other essay goes unread only if nobody who may read it has time for another reading.

**Proved** about appeals:
- An appeal waits only if everybody who may read it is full with appeals and finished readings.
- As many appeals are read as the finished readings leave room for, whatever else was handed out.
- The appeals that are listed as waiting are exactly those that are unread. One is put down to lack of
  time exactly when somebody on the staff may read its essay.

**Proved** about checks:
- Every band that has essays remaining has a check, or else is listed as missed. It's listed only if
  it has some remaining, and none of those is read.
- A check is never a withdrawn essay. It names its essay's own band, with that band's true lowest and
  highest score. Bands are cut as if nothing were withdrawn.
- A missed check is put down to lack of time exactly when somebody on the staff may read one of its
  band's remaining essays.

**Proved** about carrying on:
- A finished reading stays in the plan, with the same reader.
- The second scores list just the finished readings, all of them, with their true scores and grades.
- The changes list exactly the essays whose readers aren't as handed out, with the true old and new
  reader. If nothing was handed out, there are none.

**Proved** about reasons and risks:
- Every reading has a reason, and "appeal" is one exactly when the essay was appealed.
- "Read before it was withdrawn" is a withdrawn essay's only reason, and no other essay has it.
- All but the withdrawn essays are ranked: by chance of a new grade, then by closeness to a boundary,
  and then by id. The chances themselves are only tested.
- The risk beside an essay is its own, and names the nearest boundary and the marks to cross it.
- A reading shows its risk if it has no other reason. An appeal or a check shows it only if it ranks
  high enough: in a plan of 20 readings, in the top 20.

**Only tested,** against a search of every alternative on 10,000 small exams, 6,000 of them drawn with
readings handed out and 2,000 of those with essays withdrawn, and more that are drawn on each run:
- Of the appeals, the earliest are preferred, whatever unfinished readings there are.
- Given those, as many bands are checked as possible, as evenly as possible, with the markers taking
  their turns in order.
- An unfinished reading stays with its reader exactly when step 3 of "Carrying on" says so.
- The time that's left goes to the essays that rank highest for risk. The search works out that order
  for itself.
- No unread essay could take a safer one's place without costing an appeal, a check or a reading that
  stays. That's one essay for one: changing several at once may sometimes do better.
- A band has just one check, which is an appeal if it has one that's read, and otherwise its reading
  that's most at risk. Nothing is listed twice, and the lists are in order.

**Only tested,** on 4,000 small exams and two large ones: a plan that's handed out whole stays the
same, whatever second scores come back.

**Only tested,** on 4,000 small exams: once a whole plan is handed out, withdrawing essays that have no
reading changes nobody's readings, and causes no missed check.

**Only tested,** on 10,000 small exams: the order of the staff doesn't affect who reads what, or why.

**Only tested,** on 2,000 small exams: a withdrawn essay's second score doesn't affect who reads what, or
why.

**Only tested,** on 2,000 small exams with no checks: withdrawing essays that have no finished reading
gives the same plan as deleting them from every list, apart from its changes.

**Only tested,** on 3,000 lists of staff, whose names are typed in many ways: an exam is refused exactly
when somebody is listed twice.

**Only tested,** against a separate calculation in exact fractions on 2,000 exams of varied scales, and
against Python's on exams of up to 50,000 essays: the chances. They're estimates from a simple model,
and haven't been compared with a real school's results.

**Only tested,** by examples: which essay of a band is tried first, which of several readers gets an
essay, reading JSON, printing, and the exit codes. Blank names and negative numbers are refused as an
exam is read.

With a few checks for each marker, 50,000 essays and 500 markers take under a second. So did every
trial of 2,000 essays with 400 handed out. Many checks on thousands of essays can take far longer: one
marker's 12,000 essays, all as checks, took 15 seconds. The time can also grow with the square of one
reader's load, and with the number handed out times the size of a band: 50,000 essays by three markers,
all handed out, took 6 seconds.
