# Notes

## Open questions
- **What does a batch file look like?** SPEC.md gives no layout. We read one leg on each line, as
  `group,amount`, where a debit is negative and a credit is positive.
- **Which of two sets comes "earliest"?** We compare their first lines, then their second, and so
  on. So lines 1 and 9 are chosen over lines 2 and 3.
- **Should a group with an unparsed line be judged at all?** We judge it on the legs that were read,
  since a broken line can't be trusted to name its group. Such a group may be reported only because
  that leg is missing, so mend the unparsed lines before you remove any others.
- **What should happen when a group takes too long?** The problem is subset sum, for which no method
  is fast on every input. SPEC.md asks for the smallest set and gives no limit, so the library never
  gives up or settles for a larger set.

## Rules that must always hold
1. Removing the returned lines makes every group sum to zero cents.
2. No smaller set of lines would balance the same group.
3. Among sets of that size, the one whose lines come earliest in the file is chosen.
4. A group that already balances never has a line removed.
5. An amount is read as its exact cents. One with more than two decimal places is rejected, and
   never rounded.
6. No line is silently lost: one that holds anything but the header is either counted as a leg or
   reported as unparsed.
