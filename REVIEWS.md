# Reviews

## 2027-01-07, at b048ad0

I found no wrong set, net or suspect. These were tried on a release build:

- 20,000 random files against a separate parser and brute force, with odd first lines, bad lines,
  ties, huge amounts, cleared lines, suspects and time limits. All agreed.
- About a hundred payrolls and lists of pairs, of 50 to 400,000 legs, each with an everyday mistake.
- Ten awkward batches of up to a million lines, with limits of 1 s and 6 s. Every report came within
  1.1 s after its limit.
- Links, pipes, a stalled pipe, a full disk, bad paths, extreme arguments from Rust, and eight
  threads asking one `BatchFile`.

### Bugs

**1. A payroll of 301 lines with one wrong sign gets no answer in minutes.** The input is 300 credits
and then their debit, with the credit on line 150 written as a debit:

```python
credits = [200000 + i * 7919 % 190001 for i in range(1, 301)]
debit = -sum(credits)
credits[149] *= -1
for cents in credits + [debit]: print(f"pay,{cents / 100:.2f}")
```

The right answer is `group "pay" nets to -4956.88: remove lines 1, 2, …, 301`, within seconds. The
debit can't stay, since it's more than all of the credits together. Nor can line 150, since no credit
is 2478.44 and any two are more. README.md times one debit and 100,000 credits, "with a slip in one",
at under a second.

With no time limit, the command had printed nothing when I stopped it after 400 s. The same legs
with the debit first take 0.2 s, and the same file with line 150 short by 90.00 in place of the wrong
sign takes 0.1 s.

| Credits | Debit last | Debit first |
|-|-|-|
| 100 | 2.7 s | not tried |
| 300 | stopped after 400 s | 0.2 s |
| 2,000 | stopped after 420 s | 12 s |
| 100,000 | not tried | stopped after 420 s |

In each row the middle credit has the wrong sign. A proper refund is as slow: make line 150 `-50.00`
and the debit one cent too large for the new total. Again every line has to go, and I stopped it after
240 s. With a limit of 20 s, such payrolls of 2,000 credits with the debit last were undecided.

**2. Minor: the longest time limits are refused.** `find_imbalances_within(Duration::MAX.into())` on
examples/nightly.csv fails with `InvalidArgument`, and so does that `time_limit` in `Options`.
README.md called it proved that a call fails only for other reasons, so it should have given the
report. A limit of 2^40 s works, and one of 2^42 s doesn't. The command isn't affected. This review
corrects README.md, which may be all that's wanted.

### For the owner to decide

README.md or NOTES.md allows each of these, but they could hurt. Below, ` / ` separates lines.

- **A file that isn't a batch can pass as clean.** One that holds only
  `Service unavailable, try again later` or `{"error":"unauthorized","status":401}` is taken for a
  header. It prints `every group balances` and exits with 0, as an empty file does. Should a file
  with no legs be clean? The ticket on headers says yes for `Batch,Value` alone.
- **A bad first leg can be lost.** `rent,NULL / a,1.00 / a,-1.00` is clean. So it is with `#VALUE!`,
  `N/A`, `EURO 500`, `debit 500`, `€` or `—` for the amount, or with `1200,rent` as line 1. A no-break
  space or a Unicode minus sign alone is skipped too, though `rent,` and `rent,-` are reported. And
  `rent,NULL / rent,-1200` blames line 2, without a word about line 1.
- **Some real headers are still reported,** so a balanced batch exits with 1, though the ticket asks
  for any names. Examples are `Group,Q1 Amount`, `Batch v2.1,Amount`, `Group,Amount (0.00)`,
  `分组,金额1` and `col1,col2`.
- **A file with decimal commas and another separator can pass as clean.** `rent 700,00 / fees 5,00`
  does, and so does `rent:-7,00`.
- **Names that only look alike split a group.** With `café,5` and `café,-5`, whose accents are encoded
  differently, both good lines are to be removed.
- **A file that's cut short blames good lines.** `a,-50.00 / a,5`, cut from `a,50.00`, gives
  `remove lines 1, 2`, with no warning that the last line has no line end.
