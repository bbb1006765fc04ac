# Notes

## Open questions about the spec
- **How long does a reading take?** The spec supplies no essay lengths, so the head of marking gives
  one figure for the whole exam. If lengths should differ, placing appeals becomes bin packing, and
  rule 5 could no longer be promised cheaply.
- **What if not every appeal fits?** The plan is still made, and lists the appeals that are left.
  Earlier appeals win. Time that no waiting appeal could use still goes to other readings.
- **Is checking a marker optional?** It's taken to come after appeals, and before everything else.
- **How big is "a spread"?** Three essays for each marker, from their low, middle and high scores,
  unless the head of marking asks for another number.
- **Should a check be chosen to suit the other readings?** It's its band's riskiest essay that fits,
  and is only traded one for one. When few may read each essay, a safer check by another reader could
  sometimes free time for a riskier essay. Seeking the most changed grades in all would do that, but
  an essay could then lose its reading to a safer one.
- **Should a risk name the likelier boundary?** It names the nearest. A marker who's usually 12 marks
  too harsh can get "52% risk (-9 loses B)", where nearly all of that risk is of gaining an A.
- **Does it matter who read second in a past disagreement?** It's all put down to the first marker,
  so a sound marker who was reread by a harsh one looks generous.
- **What about staff who have left?** Their past disagreements are refused unless they're listed, with
  0 minutes. They then count as possible readers, so an essay that only they may read is said to have
  "no time", and not "no impartial reader".

## Rules that must always hold
1. Nobody rereads an essay that they marked, or that their own student wrote.
2. Nobody is given more minutes than they have to spare.
3. An essay is reread at most once, however many reasons it has, and the plan says why it was chosen.
4. An appeal never waits while somebody who could read it has time, or reads an essay with no appeal.
5. No appeal or marker goes without a reading that a different choice of readers would have allowed.
6. The time that's left goes to the essays whose grades are likeliest to change. No essay goes unread
   that could take a safer one's place without costing an appeal its reading or a marker a check.

## Other rules
- Names and ids are compared exactly. An unknown or blank name, an unknown field, a repeated key or a
  score above the maximum refuses the whole exam.
- An exam needs a boundary above 0, and no two grades may share one. Scores below the lowest boundary
  count as one more grade.
- Several appeals for one essay count as one, at the place of the first.
- A marker's bands hold equal numbers of essays, as nearly as can be, with equal scores split by id.
  A marker with fewer essays than `checks_per_marker` has a band for each.
- An appeal that's read counts as the check of its band.
- Checks go in rounds, so that every marker who can have one gets it before anybody is given a second.
  Within a round, markers with more essays go first, and then it goes by name.
- A check is the essay most at risk in the marker's unchecked bands that fits. It may later give way
  to another of their essays, to make room for another check, or to a riskier essay under rule 6.
- Of a band's readings, the one that's called its check is the appeal that's most at risk, or else the
  essay that is.
- A second score is modeled as the first plus a normal shift, with the mean and spread of the first
  marker's record. The record is blended with four typical essays, whose spread is the school's, and
  the school's is blended in the same way with 5% of `max_score`.
- Equal risks go to the essay that's closer to a boundary, and then to the lower id, compared as text.
  Chances are floats, so with very long records or huge scores, rounding may still separate two equal
  risks that come from different records.
- If the boundaries above and below a score are equally near, its risk names the one above.
- All the time that can be used is spent, however small the remaining risks are.
- An appeal or a check also has its risk as a reason if it ranks among the first n essays, where n is
  the number of readings in the plan.
- An essay first goes to the impartial reader with time for the most readings, and then by name.
