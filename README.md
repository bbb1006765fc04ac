# Scarce Second Readings

A school has time to read only some of its exam essays twice. This program is for the head of marking,
who has to decide which essays those are, and who will read them. It takes the first scores, the grade
boundaries, the students' appeals and everyone's spare time, and prints a plan that says why each essay
was chosen. It's a library with a small command.

An essay's *marker* gave it its first score, and its *reader* gives it a second. Nobody rereads an essay
that they marked or that their own student wrote, and nobody is given more minutes than they have. The
time is spent in this order:

1. **Appeals** are read first, from the earliest on.
2. **Every marker is checked.** Their essays are sorted by score and cut into a few groups of about the
   same size, called *bands*. Rereading one essay from each band checks their low, middling and high
   scores.
3. **The rest goes to the grades that are most at risk.** An essay's *risk* is the chance that a second
   score would change its grade. That depends on how close it is to a boundary, and on its marker's
   *record*, which is how far second scores have differed from theirs before. The riskiest essay has
   *rank* 1, the next has rank 2, and so on.

## Making a plan

Build the command, and give it an exam. From the top of this project,

    stet build
    tmp/main examples/history.json

prints

    6 of 10 essays will be read again.

    Readings
    Reader  Essay  Marker  Score  Why
    Ann     H06    Bo      40     check 2 of 2 (scores 31-46); 44% risk (-1 loses A)
    Ann     H08    Bo      28     6% risk (+4 gains B)
    Bo      H07    Ann     22     check 1 of 2 (scores 12-22); 45% risk (+2 gains C)
    Bo      H10    Ann     30     45% risk (+2 gains B)
    Cy      H01    Bo      18     appeal; check 1 of 2 (scores 18-28)
    Cy      H04    Ann     39     appeal; check 2 of 2 (scores 30-39); 60% risk (+1 gains A)

    Minutes
    Reader  Assigned  Spare
    Ann     30        30
    Bo      30        30
    Cy      30        40

The first row asks Ann to reread essay H06, which Bo scored 40. It checks the second of Bo's two bands,
whose scores run from 31 to 46. There's a 44% chance that its grade will change, and one mark less
would cost it the A. The boundary that's named is the nearest one, which for a very harsh or generous
marker may not be the likeliest to be crossed. "Spare" is the time that a reader offered, before any was
assigned. If an appeal or a check gets no reader, the report lists it first and says why.

Add `--json` to print the plan as JSON, or give `-` as the file to read standard input. The exit code is
0 for a complete plan, 1 for a plan that lists an appeal or a check with no reader, 2 for input that's
refused, and 3 if the output couldn't be written.

## Describing an exam

An exam is a JSON file with these fields, such as [examples/history.json](examples/history.json). All
of its numbers are whole.

| Field | What it holds |
|-|-|
| `max_score` | The highest possible score. The lowest is 0 |
| `boundaries` | Each grade's lowest score |
| `minutes_per_reading` | How long one second reading takes |
| `spare_minutes` | Each member of staff's spare time. List every marker and teacher, even with 0 |
| `teachers` | Each student's teachers. List every student, even with `[]` |
| `essays` | Each essay's `student`, `marker` and first `score`, by its id |
| `appeals` | Optional. Essay ids, earliest first |
| `disagreements` | Optional. Past essays that were read twice, on the same scale: the first `marker`, `first_score` and `second_score`. Include those where the scores agreed |
| `checks_per_marker` | Optional. How many bands to cut each marker's essays into, 3 by default |
| `handed_out` | Optional. Each reading's `reader` so far, by essay id, and its `second_score` once it's finished |
| `withdrawn` | Optional. The ids of essays that no more time should go to, such as `["H03", "H08"]`. Order and repeats make no difference. Leave the essays in `essays` and the other lists |

A faulty exam gets no plan, and the message says what's wrong. If an essay's score or second score is
negative or has a decimal point, the message names the essay.

Give each member of staff one spelling, and use it exactly. An exam is refused, with both names, if two
in `spare_minutes` differ only in case, spacing, invisible formatting marks, or whether an accent is
typed as one character or two. "Zoe" and "Zoë" are two people. So are "A. Lee" and "Ann Lee": that
mistake can't be caught, and one of them may be given what the other marked.

The staff may be listed in any order, and get the plan that they would if listed by name, compared as
text. Only the "Minutes" table, and `assigned_minutes` in the JSON, keep the order that they're in.

## Carrying on

Appeals come late, readers fall ill and scores come back. Bring the same exam up to date, add what's
been handed out, and run it again. In [examples/under_way.json](examples/under_way.json), the plan
above is under way. Ann fell ill after one reading, H03 has been appealed, and Cy has found five more
minutes:

    "spare_minutes": { "Ann": 15, "Bo": 30, "Cy": 45 },
    "appeals": ["H04", "H01", "H03"],
    "handed_out": {
      "H01": { "reader": "Cy" },
      "H04": { "reader": "Cy", "second_score": 42 },
      "H06": { "reader": "Ann", "second_score": 40 },
      "H07": { "reader": "Bo" },
      "H08": { "reader": "Ann" },
      "H10": { "reader": "Bo" }
    }

`spare_minutes` is still each person's whole time, including the readings that they've finished. Don't
copy those into `disagreements`, as they count already. `tmp/main examples/under_way.json` prints

    6 of 10 essays will be read again.

    Changes
    Essay  Change
    H03    give to Cy
    H08    take back from Ann

    Readings
    Reader  Essay  Marker  Score  Why
    Ann     H06    Bo      40     42% risk (-1 loses A)
    Bo      H07    Ann     22     check 1 of 2 (scores 12-22); 49% risk (+2 gains C)
    Bo      H10    Ann     30     49% risk (+2 gains B)
    Cy      H01    Bo      18     appeal; check 1 of 2 (scores 18-28)
    Cy      H03    Bo      46     appeal; check 2 of 2 (scores 31-46)
    Cy      H04    Ann     39     appeal; check 2 of 2 (scores 30-39); 65% risk (+1 gains A)

    Second scores
    Essay  Marker  Reader  First  Second  Grade
    H04    Ann     Cy      39     42      B to A
    H06    Bo      Ann     40     40      stays A

    Minutes
    Reader  Assigned  Spare
    Ann     15        15
    Bo      30        30
    Cy      45        45

Make the changes, and make them in `handed_out` too before the next run. The plan is settled in this
order:

1. A finished reading stays, and its time is gone, even if an appeal needs it. It serves as its essay's
   appeal, however late that came, and as its band's check. Its two scores join its marker's record.
2. Which appeals are read, and how many bands each marker has checked, is decided as if no unfinished
   reading had been handed out.
3. Each unfinished reading stays with its reader if some plan has room for it there, along with all
   that's settled so far. Appeals go first, earliest first, and then the rest by rank.
4. The time that's left is shared as usual. A reading that stays never gives way to a riskier essay.

The JSON always ends with `changes` and `second_scores`, where nobody, or no grade, is `null`.

## Withdrawing an essay

When a student leaves, or an essay is pulled for malpractice, add its id to `withdrawn` and change
nothing else. It's still checked for faults, and an id that isn't in `essays` is refused.

- It has no rank, and is never a check.
- It still counts when its marker's bands are cut, and toward which marker is checked first. So once a
  whole plan is handed out, withdrawing essays that have no reading changes nobody's readings, and
  causes no missed check.
- A band whose essays are all withdrawn has no check, and isn't listed as missed. If any other band is
  missed, the reason that's given goes by its remaining essays.
- Its appeal lapses, so it isn't listed as waiting and doesn't affect the exit code.
- If its reader has yet to read it, it's taken back.
- If they've finished, the reading stays in the plan, with its minutes and its second score. It's
  neither an appeal nor a check. Its one reason is "read before it was withdrawn", or in the JSON
  `{ "type": "read_before_withdrawal" }`.
- Its scores join no record, so they affect no other essay's risk.

With `"withdrawn": ["H10", "H06"]` added to the example above, the report begins

    5 of 10 essays will be read again.
    Withdrawn: H06, H10

    Changes
    Essay  Change
    H03    give to Cy
    H08    take back from Ann
    H10    take back from Bo

    Readings
    Reader  Essay  Marker  Score  Why
    Ann     H06    Bo      40     read before it was withdrawn

## How long it takes

An ordinary exam is quick. With a few checks for each marker, 50,000 essays and 500 markers take under a
second, and so do 2,000 essays with 400 handed out.

It can be slow when a few people have thousands of essays each, and there are a great many appeals,
checks or handed-out readings. The slowest exams that have been found were contrived, with 50,000 essays
and three readers. One with 1,000 checks for each marker took 37 seconds, and one with 47,500 appeals
took 131.

## What's proved, and what's only tested

### Proved

The compiler proves the rules below for every exam, taking Stet's standard library as given. The proofs
are about the library's `make_plan`, so they don't cover reading JSON or printing. They know people only
by name, so "A. Lee" and "Ann Lee" are two people. A withdrawn essay's appeal doesn't count as one here.

**Refusals**
- An exam is refused exactly when it has one of these faults, and the fault that's named is real:
  - A person is unknown, or an appealed, withdrawn or handed-out essay is.
  - Two staff names look alike. Which names those are is only tested.
  - A score or a boundary is above the maximum.
  - Two grades share a boundary, or no boundary is above 0.
  - An essay was handed to its marker, or to its student's teacher.
  - Somebody's finished readings exceed their minutes.
- Any other exam gets a plan, unless memory or stack runs out.

**Readers and their time**
- Nobody rereads an essay that they marked, or whose student lists them as a teacher.
- No essay has two readings in the plan.
- Nobody is given more minutes than they have to spare, and everybody's reported total is right.
- Nobody is asked to read a withdrawn essay. It's in the plan only if its reading is finished.
- Any other essay goes unread only if nobody who may read it has time for another reading.

**Appeals**
- An appeal waits only if everybody who may read it is full with appeals and finished readings.
- As many appeals are read as the finished readings leave room for, whatever else was handed out.
- The appeals that are listed as waiting are exactly those that are unread. One is put down to lack of
  time exactly when somebody on the staff may read its essay.

**Checks**
- Every band that has essays remaining has a check, or else is listed as missed. It's listed only if
  it has some remaining, and none of those is read.
- A check is never a withdrawn essay. It names its essay's own band, with that band's true lowest and
  highest score. Bands are cut as if nothing were withdrawn.
- A missed check is put down to lack of time exactly when somebody on the staff may read one of its
  band's remaining essays.

**Carrying on**
- A finished reading stays in the plan, with the same reader.
- The second scores list just the finished readings, all of them, with their true scores and grades.
- The changes list exactly the essays whose readers aren't as handed out, with the true old and new
  reader. If nothing was handed out, there are none.

**Reasons and risks**
- Every reading has a reason, and "appeal" is one exactly when the essay was appealed.
- "Read before it was withdrawn" is a withdrawn essay's only reason, and no other essay has it.
- All but the withdrawn essays are ranked: by chance of a new grade, then by closeness to a boundary,
  and then by id. The chances themselves are only tested.
- The risk beside an essay is its own, and names the nearest boundary and the marks to cross it.
- A reading shows its risk if it has no other reason. An appeal or a check shows it only if it ranks
  high enough: in a plan of 20 readings, in the top 20.

### Only tested

The proofs say little about which essays are chosen. That's tested against a slow model, which tries
every alternative. It's run on 10,000 small exams, and on more that are new each time. Of those, 6,000
are drawn with readings handed out, including 2,000 with essays withdrawn. The tests check that:

- Earlier appeals win, whatever unfinished readings there are.
- After the appeals, as many bands are checked as possible, as evenly as possible, with the markers
  taking their turns in order.
- An unfinished reading stays with its reader exactly when step 3 of "Carrying on" says so.
- The time that's left goes to the riskiest essays. The model works out the risks for itself.
- No unread essay could take a safer one's place without costing an appeal, a check or a reading that
  stays. That's one essay for one, and changing several at once may sometimes do better.
- A band has just one check, which is an appeal if it has one that's read, and otherwise its reading
  that's most at risk. Nothing is listed twice, and the lists are in order.

These rules are each tested on exams that are drawn at random:

| Rule | Exams |
|-|-|
| A plan that's handed out whole stays the same, whatever second scores come back. | 4,000 small and two large |
| After that, withdrawing essays that have no reading changes nobody's readings and misses no check. | 4,000 small |
| The order of the staff doesn't affect who reads what, or why. | 10,000 small |
| Nor does a withdrawn essay's second score. | 2,000 small |
| With no checks, withdrawing essays that have no finished reading gives the same plan as deleting them from every list, apart from its changes. | 2,000 small |
| However the staff's names are typed, the list is refused exactly when somebody is in it twice. | 3,000 |
| The risks match separate calculations, one in exact fractions and one in Python. | 2,000 small, and some of up to 50,000 essays |

The risks are estimates from a simple model, and haven't been compared with a real school's results.

Examples test the rest: which essay of a band is tried first, which of several readers gets an essay,
reading JSON (which refuses blank names and negative numbers), printing, and the exit codes.

## For programmers

`plans.make_plan` takes an `exams.Exam`, which is a plain record with the fields above, and returns a
`Plan` or fails with an `exams.Problem`. It does no input or output. It isn't packaged for other
projects to add, so call it from a module in src/:

```stet
import json
import ./exams { Exam }
import ./plans

pub fn print_readers(exam_json: Str) {
  plan = plans.make_plan(json.decode_strict<Exam>(exam_json))
  for id, reading in plan.readings { Console.print("{reading.reader} rereads {id}") }
  for appeal in plan.waiting_appeals { Console.print("{appeal.essay} waits: {appeal.obstacle}") }
}
```

[NOTES.md](NOTES.md) has the rules that must always hold, and the finer ones that this page leaves out.
To check a change, run `stet prove --thorough` and then `stet test --thorough --scripts`.

Start reading at `make_plan`, which lists the steps of a plan. A rule's examples go in the .tests file of
the module that carries it out.

| Module in src/ | Its job |
|-|-|
| main, exam_json, reports | The command, reading an exam, and printing a plan. The first two are tested in main.tests |
| exams, names | What an exam holds, and its faults |
| plans | The steps of a plan, and each reading's reasons |
| risks | Each essay's risk and rank |
| checks | The bands, and the markers' turns to be checked |
| handouts | Which unfinished readings stay |
| trades | Trading safer essays for riskier ones |
| rotas | Who reads what. Its part rota_search makes room, and rota_specs has the terms of its claims |
| progress | A plan's `changes` and `second_scores` |

The lemmas are in src/proofs/, and the scripts in test/ run the built command. These test files have no
module of their own:

| File in src/ | Its job |
|-|-|
| withdrawals.tests | Examples of withdrawn essays, which affect every step |
| samples.tests, drawn_exams.tests | Building exams by hand, and drawing them at random |
| plain_plans.tests, plain_risks.tests | The slow models, which mustn't call the code that they check |
| model.tests | Comparing plans with the slow models |
| stability.tests | Comparing one plan with another |
