# Notes

## Rules that must always hold
1. Every unbalanced group is reported once, solved, stuck or undecided. A group that balances is
   never reported, and so never has a line removed.
2. Removing a solved group's lines makes it sum to zero cents.
3. No smaller set with no cleared line would balance that group, and among the sets of that size the
   earliest is chosen. Sets are compared by their first lines, then by their second, and so on, so
   lines 1 and 9 beat lines 2 and 3. Neither asking for suspects nor a time limit changes the choice.
4. A cleared line is never removed, and a group is stuck only if no set of its uncleared lines
   balances it.
5. A call that clears a number that isn't a leg's line gets no report, and names the lowest one.
6. A group's lines to remove and its other suspects, where given, are together exactly the lines
   that are in some smallest set with no cleared line. Part of the list is never given.
7. An amount is read as its exact cents. One with more than two decimal places is rejected, and
   never rounded.
8. No line is silently lost: one that holds anything but the header is either counted as a leg or
   reported as unparsed. Only line 1 can be the header, and never if it's a leg or names a group with
   a leg in the file. Whatever it holds, the later lines keep their numbers and are read the same way.
9. A reported group lists all of the unparsed lines that name it, and no others.

## Other rules

### Reading a file
- Lines end in LF or CR LF, and never in CR alone. The last line needs no line end.
- Byte order marks at the start of any line are ignored, so files can be joined. Anywhere else one is
  ordinary text.
- ASCII whitespace around a name or an amount is ignored, by `parse_cents` too. That's spaces, tabs,
  line ends and form feeds, but not vertical tabs.
- A name has to be UTF-8, and can't be empty.
- A name ends in a debit if its last word begins with an ASCII `-` and then an ASCII digit. The last
  word is what follows the last ASCII space, or else the whole name.
- An amount may have a `+`, leading zeros, or no digits on one side of its point, as in `.5` or `5.`.
- An amount beyond ±92233720368547758.07 is reported as unparsed. A group's net has no such limit.
- A header needn't be UTF-8, and its first column needn't have a name. Bytes that aren't UTF-8 count
  as neither letters nor digits.
- A line with several faults is reported for the first of these: it hasn't exactly one comma, its
  name has another separator, is otherwise bad or ends in a debit, its amount isn't a plain decimal,
  has more than two places, or is too large.

### The report
- A group whose legs balance isn't reported, even where an unparsed line names it.
- To tell which group an unparsed line names, the bytes before its first comma are trimmed as a leg's
  name is. A line with no comma names none.
- If nothing less balances a group, all of its lines are returned, since an empty group nets to zero.
- If suspects are asked for, those of an undecided group are undecided, and a stuck group has none.

### Time limits
- A group's suspects are sought only once its set is found, and asking for them leaves less spare
  time for the other groups.
- The shortest turns go on for up to half a second past the limit, so even a limit of zero in the
  library solves the easiest groups.
- The command's limit includes reading the file. A limit of 0 leaves no time for that, so it gives no
  report.

### The command
- In a `--clear` list, a number is ASCII digits alone, and may have leading zeros or be of any size.
- `--suspects` may be repeated. Options aren't recognized after the file.
- Letters and the marks on them are printed as they're written, variation selectors too. The command
  escapes quotation marks, backslashes, what can't be seen (such as a zero-width joiner), and any mark
  that isn't on a letter. A bad argument is quoted in the same way.
