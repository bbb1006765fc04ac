# Notes

## Open questions about the spec
None.

## Rules that must always hold
1. Nobody rereads an essay that they marked, or that their own student wrote.
2. Nobody is given more minutes than they have to spare, counting the readings that they've finished.
3. An essay is reread at most once, however many reasons it has, and the plan says why it was chosen.
4. An appeal never waits while somebody who could read it has time, or has an unfinished reading of an
   essay with no appeal.
5. No appeal or marker goes without a reading that a different choice of readers would have allowed,
   given the finished readings. Unfinished ones make no difference to which appeals are read, or to
   how many bands each marker has checked.
6. The time that's left goes to the essays whose grades are likeliest to change. No essay goes unread
   that could take a safer one's place without costing an appeal its reading or a marker a check,
   unless the safer one stays under rule 7 or 8.
7. A finished reading is never moved, dropped or repeated.
8. Unfinished readings are taken in turn: appeals first, earliest first, and then the rest by rank of
   risk. Each stays with its reader if some plan has it there, along with the finished readings, those
   already staying, and the appeals and the numbers of checks of rule 5. One that stays is never moved
   or traded. So a plan that's handed out whole stays the same, whatever second scores come back.
9. If anything was handed out, every essay whose reader isn't as handed out is listed as a change.
10. Nobody is asked to read a withdrawn essay. It has no rank or appeal and is never a check, so rules
    4, 5, 6 and 8 pass over it, and its unfinished reading is taken back. A finished one stays, under
    rule 7.
11. An exam with nothing withdrawn gets the same plan, report and JSON as if there were no such list,
    and as quickly.
12. An exam gets no plan if two staff names are the same apart from case, spaces at either end, the
    kind or number of spaces between words, invisible formatting marks, or how an accent is typed.
13. Once a whole plan is handed out, withdrawing essays that have no reading changes nobody's readings,
    and causes no missed check.
14. Neither the order of the staff nor a withdrawn essay's second score affects who reads what, or why.

## Other rules
- Apart from rule 12, names and ids are compared exactly. An unknown or blank name, an unknown field, a
  repeated key or a score above the maximum refuses the whole exam.
- In rule 12, case follows Unicode's rules, so "Strauß" is "STRAUSS", or else Turkish ones, so "Yıldız"
  is "YILDIZ". The marks are Unicode's format and default-ignorable characters, so a zero-width space
  is a mark and not a space. "Jo Ann" and "Joann" are two people.
- A faulty entry in `handed_out` is refused by its essay's id, and finished readings that exceed their
  reader's minutes by the reader's name. Unfinished readings may exceed them. A blank reader is refused
  by its line, like any other blank name.
- An essay's `score` or `second_score` that isn't a whole number from 0 up is refused by the essay's id,
  the field and the fault. A score that's missing or null, and any other faulty number, is refused by
  its field and line.
- A withdrawn essay is checked for faults like any other, and so is its entry in `handed_out`. If
  several withdrawn ids are unknown, the lowest is named, whatever their order.
- A withdrawn essay's finished reading is never an appeal or a check, and has no risk. It does count
  among the plan's readings, in the report's first line and in the n below.
- Staff who have left have to be listed, with 0 minutes or those of their finished readings, to keep
  their record. They count as possible readers, so an essay that only they may read has "no time".
- An exam needs a boundary above 0, and no two grades may share one. Scores below the lowest boundary
  count as one more grade.
- If not every appeal fits, the earlier ones win, and time that no waiting appeal could use still goes
  to other readings.
- Several appeals for one essay count as one, at the place of the first.
- A marker's bands hold equal numbers of essays, as nearly as can be, with equal scores split by id.
  A marker with fewer essays than `checks_per_marker` has a band for each. Withdrawn essays still
  count, here and in the order of the markers' turns.
- An appeal that's read, a finished reading or one that stays counts as the check of its band. A
  finished reading also serves as its essay's appeal, however late that came.
- Checks go in rounds, so that every marker who can have one gets it before anybody is given a second.
  Within a round, markers with more essays go first, and then it goes by name.
- A check is the essay most at risk in the marker's unchecked bands that fits. It may later give way
  to another of their essays, to make room for another check, or to a riskier essay under rule 6.
  Trades are one for one.
- Of a band's readings, the one that's called its check is the appeal that's most at risk, or else the
  essay that is.
- A second score is modeled as the first plus a normal shift, with the mean and spread of the first
  marker's record. The record is blended with four typical essays, whose spread is the school's, and
  the school's is blended in the same way with 5% of `max_score`.
- A disagreement is put down wholly to the first marker. A finished reading counts as one more, in the
  marker's record and the school's, unless its essay is withdrawn. So it would count twice if it were in
  `disagreements` too. Its essay's band and risk still go by the first score.
- Equal risks go to the essay that's closer to a boundary, and then to the lower id, compared as text.
  Chances are floats, so with very long records or huge scores, rounding may still separate two equal
  risks that come from different records.
- If the boundaries above and below a score are equally near, its risk names the one above.
- All the time that can be used is spent, however small the remaining risks are.
- An appeal or a check also has its risk as a reason if it ranks among the first n essays, where n is
  the number of readings in the plan.
- An essay first goes to the impartial reader with time for the most readings, and then by name.
  The time of the readings that stay is set aside first, and the other checks are chosen after that.
- An essay whose unfinished reading doesn't stay is treated as never handed out.
