# Reviews

## 2027-01-09, after "Withdrawn essays"

**No bug found.** All of this was tried on the built command:

- About 129,000 plans of 8 to 60 essays and up to 10 staff, which is larger than the tests' search
  goes, against a separate model in Python that uses maximum flow. Each exam ran for four days, with
  late appeals, ill readers, second scores, arbitrary handouts, and essays withdrawn and put back. They
  agreed on the appeals, the numbers of checks, the readings that stay, the ranks, the chances and the
  exit code. No trade was missed, and every plan stayed the same when it was handed out whole.
- Odd input: cut short, doubled, in other encodings, deeply nested, with repeated or misspelled keys,
  nulls, fractions, the largest numbers, control characters in names, no essays, and everything
  withdrawn. Also a plan piped back in. Each was planned rightly or refused with a reason.
- Speed, on random exams of many shapes. None of 8,700 with 2,000 essays took over a second, and none
  of 550 with 50,000 took over four. The slowest made by hand are of kinds that the README names: 9
  seconds for 40,000 appeals between two readers, and 8 for one marker's 12,000 checks.

### For the owner to decide
Both follow NOTES.md, so neither is counted as a bug.

1. **A malpractice score can take a reading from a borderline essay.** This is open question 2 in
   NOTES.md. Take a pass mark of 50 out of 100, no checks and no past disagreements. Ann gave 80 and
   65, Bo gave 49, and Cy has time for two readings. Cy rereads the 80 and scores it 0 for cheating,
   and it's withdrawn. The other reading then goes to the 65, as "50% risk (-16 loses Pass)", and the
   49 goes unread. With the withdrawn essay deleted and its minutes taken off, the 49 is read. Should a
   withdrawn essay's scores be left out of the records?
2. **Somebody who's listed under two spellings can reread their own marking.** Add `"ann": 60` to
   `spare_minutes` in examples/under_way.json, beside `"Ann"`. With no warning, "ann" is given H09,
   which Ann marked, and H02 and H03, by Ann's students. Should staff names that differ only in case or
   spacing be refused?
