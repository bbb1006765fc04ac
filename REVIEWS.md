# Reviews

## 2027-01-09, after "Withdrawn essays"

**No bug found.** All of this was tried on the built command:

- About 129,000 plans of 8 to 60 essays and up to 10 staff, which is larger than the tests' search
  goes, against a separate model in Python that uses maximum flow. Each exam ran for four days, with
  late appeals, ill readers, second scores, arbitrary handouts, and essays withdrawn and put back. They
  agreed on the appeals, the numbers of checks, the readings that stay, the ranks, the chances and the
  exit code. No trade was missed, and every plan stayed the same when it was handed out whole.
- Odd input: cut short, doubled, in other encodings, deeply nested, with repeated or misspelled keys,
  nulls, fractions, the largest numbers, control characters in names, no essays, and everything
  withdrawn. Also a plan piped back in. Each was planned rightly or refused with a reason.
- Speed, on random exams of many shapes. None of 8,700 with 2,000 essays took over a second, and none
  of 550 with 50,000 took over four. The slowest made by hand are of kinds that the README names: 9
  seconds for 40,000 appeals between two readers, and 8 for one marker's 12,000 checks.

### For the owner to decide
Both follow NOTES.md, so neither is counted as a bug.

1. **A malpractice score can take a reading from a borderline essay.** This is open question 2 in
   NOTES.md. Take a pass mark of 50 out of 100, no checks and no past disagreements. Ann gave 80 and
   65, Bo gave 49, and Cy has time for two readings. Cy rereads the 80 and scores it 0 for cheating,
   and it's withdrawn. The other reading then goes to the 65, as "50% risk (-16 loses Pass)", and the
   49 goes unread. With the withdrawn essay deleted and its minutes taken off, the 49 is read. Should a
   withdrawn essay's scores be left out of the records?
2. **Somebody who's listed under two spellings can reread their own marking.** Add `"ann": 60` to
   `spare_minutes` in examples/under_way.json, beside `"Ann"`. With no warning, "ann" is given H09,
   which Ann marked, and H02 and H03, by Ann's students. Should staff names that differ only in case or
   spacing be refused?

## 2027-01-09, a second look

**No bug found.** This looked where the review above didn't:

- The printed report, cell by cell, against one rebuilt in Python from the exam and the plan's JSON.
  That was on 20,000 exams with maximum scores from 1 to 1,000, many scores on a boundary or at either
  end, students with several essays, and names such as "null", "Readings" and "李明".
- The same exams with one thing changed. More time never cost an appeal its reading, or lowered the
  number of checks or readings. Any part of a plan that was handed out stayed. Scaling the minutes,
  repeating the appeals and adding a grade at 0 changed no reading. Nor did shuffling any list but
  `appeals`, except for `spare_minutes` (question 1).
- Input through links, a named pipe, a slow pipe and odd file names; a folder, closed input and output,
  and wrong arguments. Also 29,999 ids on the "Withdrawn" line, an appeal that needs 2,000 readers to
  pass essays along, and the README's example of calling the library.
- Speed, by a search for the slowest exam of 2,000 essays with up to 400 handed out. The worst of about
  12,000 took 0.7 seconds. Scaled up to 50,000 essays and three readers, one with 1,000 checks a marker
  took 37 seconds, and one with 47,500 appeals took 131. The README names both kinds, though with
  shorter times. Neither is counted as a bug, as no school would have such an exam.

### For the owner to decide
None of these breaks a rule in NOTES.md. The counts are from 4,000 school-like exams, each with 3 to 8
teachers and classes of 15 to 30.

1. **The order of the staff can decide whether a borderline essay is read.** Take a pass mark of 50 out
   of 100, one check a marker, and Ann, Bo and Cy with time for one reading each:

   | Essay | Marker | Score | Student's teacher |
   |-|-|-|-|
   | E1 | Bo | 48 | |
   | E2 | Cy | 90 | Ann |
   | E3 | Ann | 48 | Bo |
   | E4 | Ann | 48 | |
   | E5 | Cy | 49 | Bo |

   With `spare_minutes` in the order Ann, Bo, Cy, the 90 is read and the 49 (46% risk) isn't. In the
   order Cy, Bo, Ann, it's the other way round. Both plans are allowed, as trades are one for one, but
   nothing says that this order matters, and a tool that sorts JSON keys would change it. Reversing the
   staff changed the readings in 920 exams, and which essays were read in 15. Should the plan be the
   same in any order?
2. **Withdrawing an essay that nobody was to read can cost a borderline essay its reading.** Take the
   same pass mark and two checks a marker. Ann gave 10, 49, 50 and 90. Bo has time for two readings,
   and was handed the 49 and the 50. Withdraw the 90, and the bands are cut again, so the 50 (46% risk)
   is taken back and Bo is given the 10. If Bo had finished both, the complete plan now misses a check,
   and exits with 1. Withdrawing one unread essay changed the handouts in 409 exams, and left a check
   missed in 312 of the 3,050 complete plans, once finished. The ticket asks for the new bands. Should
   checks that were already handed out still count?
3. **A second score that's copied into `disagreements` counts twice, with no warning.** The README says
   not to, but it matters: with half of a plan finished and the rest not handed out, it changed which
   essays were read in 1,664 exams. Should the report warn when those entries match finished readings?
4. **Two spellings of a name can look the same.** This adds to question 2 of the review above. If
   `spare_minutes` has both `"Ann"` and `"Ann\u200e"`, with an invisible mark that pasted text may carry,
   the report shows "Ann" rereading an essay that "Ann" marked. Should such names be refused too?
