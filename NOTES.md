# Notes

## Rules that must always hold
1. Nobody rereads an essay that they marked, or that their own student wrote.
2. Nobody is given more minutes than they have to spare, counting the readings that they've finished.
3. An essay is reread at most once, however many reasons it has, and the plan says why it was chosen.
4. An appeal never waits while somebody who could read it has time, or has an unfinished reading of an
   essay with no appeal.
5. No appeal or marker goes without a reading that a different choice of readers would have allowed,
   given the finished readings. Unfinished ones make no difference to which appeals are read, or to
   how many bands each marker has checked.
6. The time that's left goes to the essays whose grades are likeliest to change. No essay goes unread
   that could take a safer one's place without costing an appeal its reading or a marker a check,
   unless the safer one stays under rule 7 or 8.
7. A finished reading is never moved, dropped or repeated.
8. Unfinished readings are taken in turn: appeals first, earliest first, and then the rest by rank of
   risk. Each stays with its reader if some plan has it there, along with the finished readings, those
   already staying, and the appeals and the numbers of checks of rule 5. One that stays is never moved
   or traded.
9. A plan that's handed out whole keeps the same readings and misses no more checks, whatever second
   scores come back, and even if essays that have no reading are withdrawn.
10. If anything was handed out, every essay whose reader isn't as handed out is listed as a change.
11. Nobody is asked to read a withdrawn essay. It has no rank or appeal and is never a check, so rules
    4, 5, 6 and 8 pass over it, and its unfinished reading is taken back. A finished one stays, under
    rule 7.
12. An exam gets no plan if two staff names are the same apart from case, spaces at either end, the
    kind or number of spaces between words, invisible formatting marks, or how an accent is typed.
13. Neither the order of the staff nor a withdrawn essay's second score affects who reads what, or why.

## Other rules
These are the ones that neither SPEC.md nor README.md gives.

### Names and refusals
- Apart from rule 12, names and ids are compared exactly.
- In rule 12, case follows Unicode's rules, so "Strauß" is "STRAUSS", or else Turkish ones, so "Yıldız"
  is "YILDIZ". The marks are Unicode's format and default-ignorable characters, so a zero-width space
  is a mark and not a space. "Jo Ann" and "Joann" are two people.
- An unknown field or a repeated key refuses the whole exam.
- A faulty entry in `handed_out` is refused by its essay's id, and finished readings that exceed their
  reader's minutes by the reader's name. A blank name, even a reader's, is refused by its line.
- An essay's `score` or `second_score` that isn't a whole number from 0 up is refused by the essay's id,
  the field and the fault. A score that's missing or null, and any other faulty number, is refused by
  its field and line.
- If several withdrawn ids are unknown, the lowest is named.

### Readers and appeals
- Staff who have left have to be listed, with 0 minutes or those of their finished readings, to keep
  their record. They count as possible readers, so an essay that only they may read has "no time".
- An essay first goes to the impartial reader with time for the most readings, and then by name.
  The time of the readings that stay is set aside first, and the other checks are chosen after that.
- Unfinished readings may exceed their reader's minutes. An essay whose unfinished reading doesn't stay
  is treated as never handed out.
- Several appeals for one essay count as one, at the place of the first.
- Time that no waiting appeal could use still goes to other readings.
- A withdrawn essay's finished reading counts among the plan's readings, both in the report's first line
  and in how high an appeal or a check has to rank to show its risk.

### Checks
- A marker's bands hold equal numbers of essays, as nearly as can be, with equal scores split by id.
  A marker with fewer essays than `checks_per_marker` has a band for each.
- An appeal that's read, or an unfinished reading that stays, counts as the check of its band.
- Checks go in rounds, so that every marker who can have one gets it before anybody is given a second.
  Within a round, markers with more essays go first, and then it goes by name.
- A check is the essay most at risk in the marker's unchecked bands that fits. It may later give way
  to another of their essays, to make room for another check, or to a riskier essay under rule 6.

### Risks
- Scores below the lowest boundary count as one more grade.
- A second score is modeled as the first plus a normal shift, with the mean and spread of the first
  marker's record. The record is blended with four typical essays, whose spread is the school's, and
  the school's is blended in the same way with 5% of `max_score`.
- A disagreement is put down wholly to the first marker. A finished reading counts as one more, in the
  marker's record and the school's, unless its essay is withdrawn. Its essay's band and risk still go
  by the first score.
- Where ids break a tie between risks, the lower goes first, compared as text. Chances are floats, so
  with very long records or huge scores, rounding may still separate two equal risks that come from
  different records.
- If the boundaries above and below a score are equally near, its risk names the one above.
