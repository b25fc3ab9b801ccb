# Reviews

## 2027-01-07, at b048ad0

I found no wrong set, net or suspect. These were tried on a release build:

- 20,000 random files against a separate parser and brute force, with odd first lines, bad lines,
  ties, huge amounts, cleared lines, suspects and time limits. All agreed.
- About a hundred payrolls and lists of pairs, of 50 to 400,000 legs, each with an everyday mistake.
- Ten awkward batches of up to a million lines, with limits of 1 s and 6 s. Every report came within
  1.1 s after its limit.
- Links, pipes, a stalled pipe, a full disk, bad paths, extreme arguments from Rust, and eight
  threads asking one `BatchFile`.

### Bugs

**1. A payroll of 301 lines with one wrong sign gets no answer in minutes.** The input is 300 credits
and then their debit, with the credit on line 150 written as a debit:

```python
credits = [200000 + i * 7919 % 190001 for i in range(1, 301)]
debit = -sum(credits)
credits[149] *= -1
for cents in credits + [debit]: print(f"pay,{cents / 100:.2f}")
```

The right answer is `group "pay" nets to -4956.88: remove lines 1, 2, …, 301`, within seconds. The
debit can't stay, since it's more than all of the credits together. Nor can line 150, since no credit
is 2478.44 and any two are more. README.md times one debit and 100,000 credits, "with a slip in one",
at under a second.

With no time limit, the command had printed nothing when I stopped it after 400 s. The same legs
with the debit first take 0.2 s, and the same file with line 150 short by 90.00 in place of the wrong
sign takes 0.1 s.

| Credits | Debit last | Debit first |
|-|-|-|
| 100 | 2.7 s | not tried |
| 300 | stopped after 400 s | 0.2 s |
| 2,000 | stopped after 420 s | 12 s |
| 100,000 | not tried | stopped after 420 s |

In each row the middle credit has the wrong sign. A proper refund is as slow: make line 150 `-50.00`
and the debit one cent too large for the new total. Again every line has to go, and I stopped it after
240 s. With a limit of 20 s, such payrolls of 2,000 credits with the debit last were undecided.

**2. Minor: the longest time limits are refused.** `find_imbalances_within(Duration::MAX.into())` on
examples/nightly.csv fails with `InvalidArgument`, and so does that `time_limit` in `Options`.
README.md called it proved that a call fails only for other reasons, so it should have given the
report. A limit of 2^40 s works, and one of 2^42 s doesn't. The command isn't affected. This review
corrects README.md, which may be all that's wanted.

### For the owner to decide

README.md or NOTES.md allows each of these, but they could hurt. Below, ` / ` separates lines.

- **A file that isn't a batch can pass as clean.** One that holds only
  `Service unavailable, try again later` or `{"error":"unauthorized","status":401}` is taken for a
  header. It prints `every group balances` and exits with 0, as an empty file does. Should a file
  with no legs be clean? The ticket on headers says yes for `Batch,Value` alone.
- **A bad first leg can be lost.** `rent,NULL / a,1.00 / a,-1.00` is clean. So it is with `#VALUE!`,
  `N/A`, `EURO 500`, `debit 500`, `€` or `—` for the amount, or with `1200,rent` as line 1. A no-break
  space or a Unicode minus sign alone is skipped too, though `rent,` and `rent,-` are reported. And
  `rent,NULL / rent,-1200` blames line 2, without a word about line 1.
- **Some real headers are still reported,** so a balanced batch exits with 1, though the ticket asks
  for any names. Examples are `Group,Q1 Amount`, `Batch v2.1,Amount`, `Group,Amount (0.00)`,
  `分组,金额1` and `col1,col2`.
- **A file with decimal commas and another separator can pass as clean.** `rent 700,00 / fees 5,00`
  does, and so does `rent:-7,00`.
- **Names that only look alike split a group.** With `café,5` and `café,-5`, whose accents are encoded
  differently, both good lines are to be removed.
- **A file that's cut short blames good lines.** `a,-50.00 / a,5`, cut from `a,50.00`, gives
  `remove lines 1, 2`, with no warning that the last line has no line end.

## 2027-01-07, a second review, at 14b1634

The code is as in the review above, and its findings aren't repeated. I saw no wrong set, net or
suspect, but ran no new brute force. These were tried on a release build:

- About 150 groups of 30 to 500,000 legs, mostly with `--suspects` or `--clear`: duplicates, missing
  legs, zero legs, a few prices, and clearing the line that's really bad.
- Batches of 1 to 3,000 like groups, with limits just under and over the time that they need.
- From Rust: calls stopped by time, memory or a flag and then asked again, one stopped beside another
  on the same `BatchFile`, a file emptied after its read, dropped futures, 32 KB stacks, negative
  limits, and 500,000 cleared lines. Neither 100,000 rounds of calls nor 5,000 threads leaked.
- Names in other scripts, UTF-16, trailers, a file joined to itself, `..` after a link, and the
  command piped into itself.

### Bugs

All of the inputs for 1 and 2 are built from this, which gives charges at three prices, each with
its reversal:

```python
def pairs(n):
    return [f"subs,{sign}{['9.99', '19.99', '49.99'][i % 3]}\n" for i in range(n) for sign in ("", "-")]
```

**1. Clearing one line of a 601-line group gets no answer in minutes.** The input is
`pairs(300) + ["subs,12.34\n"]`. It gives `remove line 601` at once. With `--clear 601`, the right
answer is `group "subs" nets to 12.34: can't balance without removing a cleared line`, within seconds.
Each price can be taken a net -100 to 100 times, and a plain Python loop over those counts finds that
none makes 12.34. The command had printed nothing when I stopped it after 420 s, and with a limit of
30 s the group is undecided. With `pairs(100)` and `--clear 201` it takes 0.1 s. README.md doesn't
warn that clearing a line can make an easy group slow.

**2. A few duplicated charges at three prices take minutes.** The input is
`pairs(10000) + pairs(50)[::2]`, in which the first 50 charges are sent again. The right answer is
`remove lines 1, 3, …, 99`, within seconds. Each price is a cent short of a multiple of 10.00, so
fewer than 50 legs can't make 1309.50. The command gave that after 235 s, and with a limit of 60 s
the group is undecided. README.md warns of groups where hundreds of legs have to go, and times one
such at these prices, but here as few as six do.

| Pairs | Charges sent again | Time |
|-|-|-|
| 1,000 | 50 | 3.8 s |
| 10,000 | 50 | 235 s |
| 50,000 | 10 | 39 s, or 79 s with `--suspects` |
| 250,000 | 6 | 141 s |

**3. One leg of 0.00 makes a large payroll hundreds of times slower.**

```python
credits = [200000 + i * 7919 % 190001 for i in range(1, n + 1)]
for cents in [1 - sum(credits)] + credits + [0]: print(f"pay,{cents / 100:.2f}")
```

The right answer is every line but the last, as quickly as without it, since a zero leg is in no
smallest set. README.md times one debit and 100,000 credits with a slip at under a second. With
`n = 100000` it took 10 s, against 0.03 s without the zero, and was undecided with a limit of 5 s.
The zero is about as costly first or in the middle. With `n = 500000` it took 232 s, against 0.2 s.

**4. Minor: the command garbles names in Thai, Hindi and Tamil.** For the one line `ค่าเช่า,5` it prints
`group "ค\u{e48}าเช\u{e48}า" nets to 5.00: remove line 1`, and `नमस्ते` becomes `नमस\u{94d}त\u{947}`.
Those are ordinary vowel and tone marks, so the name should be printed as it's written, or nobody can
read it or search the file for it. The text of an unparsed line fares the same.

**5. Minor: the command can overrun its time limit on text that isn't ASCII.** README.md has the
report within two seconds after the limit, for up to a million lines. With a limit of 1 s and its
output sent to a file, the command took 5.1 s on a million unparsed lines such as
`ค่าเช่าสำนักงานประจำเดือน 7;5.00`, and 0.4 s on the same in English. A million one-leg groups such as
`東京支店決済グループ第7号,5` took 3.4 s with `--suspects`. The first line is printed in time, so it's
the end of the report that's late.

### For the owner to decide

- **A limit that's a little short can solve nothing.** Twenty groups, each of 1,000 varied pairs with
  four legs missing, take 8 s in all. A limit of 10 s solves all twenty, but one of 6 s solves none,
  where taking them one after another would solve about fifteen. That follows from the sharing that
  README.md describes. Should a late round finish some groups at the cost of the others?
- **A quoted name hides the warning to mend a line first.** With the lines `b,1` and `"b",-1`, line 2
  is reported as unparsed, but group `b` gets `remove line 1` with no `(mend unparsed line 2 first)`,
  and its `unparsed_lines` is empty. NOTES.md allows that, but a tool that trusts the field would
  remove a good line.
