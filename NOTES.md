# Notes

## Open questions about the spec
- **How long does a reading take?** The spec supplies no essay lengths, so the head of marking gives
  one figure for the whole exam. If lengths should differ, placing appeals becomes bin packing, and
  rule 5 could no longer be promised cheaply.
- **What if not every appeal fits?** The plan is still made, and lists the appeals that are left.
  Earlier appeals win. Time that no waiting appeal could use still goes to other readings.
- **Is checking a marker optional?** It's taken to come after appeals, and before everything else.
- **How big is "a spread"?** Three essays for each marker, from their low, middle and high scores,
  unless the head of marking asks for another number.

## Rules that must always hold
1. Nobody rereads an essay that they marked, or that their own student wrote.
2. Nobody is given more minutes than they have to spare.
3. An essay is reread at most once, however many reasons it has, and the plan says why it was chosen.
4. An appeal never waits while somebody who could read it has time, or reads an essay with no appeal.
5. No appeal or marker goes without a reading that a different choice of readers would have allowed.
6. The time that's left goes to the essays whose grades are likeliest to change.
