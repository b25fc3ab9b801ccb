# Notes

## Open questions
None.

## Rules that must always hold
1. Removing the returned lines makes every group sum to zero cents, except those that are undecided
   or stuck.
2. No smaller set with no cleared line would balance the same group.
3. Among such sets of that size, the one whose lines come earliest in the file is chosen. Sets are
   compared by their first lines, then by their second, and so on, so lines 1 and 9 beat lines 2 and 3.
4. A group that already balances never has a line removed.
5. An amount is read as its exact cents. One with more than two decimal places is rejected, and
   never rounded.
6. No line is silently lost: one that holds anything but the header is either counted as a leg or
   reported as unparsed. A first line that's a leg, or that names a group with a leg in the file, is
   never taken as the header.
7. A reported group lists all of the unparsed lines that name it, and no others.
8. Neither asking for suspects nor a time limit changes a solved group's lines.
9. Every unbalanced group is reported once, solved, stuck or undecided, and a balanced one never is.
10. A cleared line is never removed, and a group is stuck only if no set of its uncleared lines
    balances it.
11. A group's lines to remove and its other suspects, where given, are together exactly the lines
    that are in some smallest set with no cleared line. Part of the list is never given.
12. A call that clears a number that isn't a leg's line gets no report, and names the lowest one.
13. Only line 1 can be the header. Every later line keeps its number, and is read the same way
    whatever line 1 holds.

## Other rules
- With a time limit, an easy group is "solved at once" if it's solved within its share of the limit.
- A group's suspects are sought in its own share of the time, once its set is found. So asking for
  them leaves less spare time for the other groups.
- If suspects are asked for, those of an undecided group are undecided, and a stuck group has none.
- In the command's `--clear` list, a number is ASCII digits alone, and may have leading zeros or be
  of any size. `--suspects` may be repeated. Options aren't recognized after the file.
- The command's time limit includes reading the file. A limit of 0 leaves no time for that, so it
  gives no report.
- The shortest turns go on for up to half a second past the limit, so even a limit of zero in the
  library solves the easiest groups.
- A batch file has one leg on each line, as `group,amount`, where a debit is negative. No real name
  has a semicolon, tab or `|`, so one is a sign of another layout, and its line is unparsed.
- A file that's cut short is judged as it stands, and its last line needs no line end.
- A group is judged by the legs that were read. If they balance it isn't reported, even where an
  unparsed line names it.
- A line names the group whose name is exactly the bytes before its first comma, trimmed as a leg's
  name is. A line with no comma names none.
- If nothing less balances a group, all of its lines are returned, since an empty group nets to zero.
- Group names are compared byte for byte, so `fees` and `Fees` are two groups. A name has to be
  UTF-8, and can't be empty.
- A name ends in a debit if its last word begins with an ASCII `-` and then an ASCII digit. The last
  word is what follows the last ASCII space, or else the whole name.
- ASCII whitespace around a name or an amount is ignored, by `parse_cents` too. That's spaces, tabs,
  line ends and form feeds, but not vertical tabs.
- Lines end in LF or CR LF, and never in CR alone.
- Byte order marks at the start of any line are ignored, so files can be joined. Anywhere else one is
  ordinary text.
- A header needn't be UTF-8, and its first column needn't have a name. Bytes that aren't UTF-8 count
  as neither letters nor digits.
- An amount may have a `+`, leading zeros, or no digits on one side of its point, as in `.5` or `5.`.
- An amount beyond ±92233720368547758.07 is reported as unparsed. A group's net has no such limit.
- A line with several faults is reported for the first of these: it hasn't exactly one comma, its
  name has another separator, is otherwise bad or ends in a debit, its amount isn't a plain decimal,
  has more than two places, or is too large.
- The command prints letters and the marks on them as they're written, variation selectors too. It
  escapes quotation marks, backslashes, what can't be seen (such as a zero-width joiner), and any mark
  that isn't on a letter. A bad argument is quoted in the same way.
- An empty file gives an empty report.
