# Payment batch imbalance finder

A library for Rust that reads a batch file of debit and credit legs. For each settlement group that
doesn't net to zero, it returns the fewest lines whose removal balances it. It also returns the
lines that it couldn't parse. On request it names the other suspects, and passes over the lines that
you've checked.

## Try it

    stet release --lib rust imbalance.stet --cancelable -o dist/rust
    cargo run --quiet --manifest-path hosts/rust/Cargo.toml -- examples/nightly.csv

That builds the crate, and runs the small caller in hosts/rust, which prints:

    line 14 "fx,1.005": the amount has more than two decimal places
    group "cards" nets to 10.00: remove line 6
    group "wires" nets to -18.00: remove lines 11, 13

It exits with 0 for a clean batch, 1 if there's something to mend, and 2 if it has no answer or
can't print it. An argument after the file is a time limit in whole seconds. A group that isn't solved
by then is printed as below, and a file that isn't read by then gives no report.

    group "subs" nets to 9630.01: undecided at the time limit

## Check and clear

Several sets may tie for smallest, and the lines to remove are only the earliest of them. With
`--suspects`, a solved group also lists every other line that's in some smallest set. Here
`reconcile` is the command above, and only its line for cards is shown.

    reconcile --suspects examples/nightly.csv
    group "cards" nets to 10.00: remove line 6 (other suspects: line 9)

Say that you check line 6, and it's good. Clear it, and ask again:

    reconcile --suspects --clear 6 examples/nightly.csv
    group "cards" nets to 10.00: remove line 9 (no other suspects)

A cleared leg still counts toward its group's net, but is never removed and is never a suspect, so
the answer may grow. If line 9 is good too, no set is left, and the group is stuck:

    reconcile --suspects --clear 6,9 examples/nightly.csv
    group "cards" nets to 10.00: can't balance without removing a cleared line

**A bad line that's in no smallest set isn't a suspect.** If two bad legs add up to the same as one
good leg, only the good one is named until you clear it. So `(no other suspects)` means that no other
set is as small, and not that the other lines are good.

The options come before the file, in either order, and a second `--clear` adds to the first. Clearing
a number that isn't a leg's line gives no report, and exits with 2. If the time limit comes after a
group's set is found but before all of its suspects are, it keeps its lines, and gains
`(other suspects undecided at the time limit)`.

## Call it

Add `stet_imbalance = { path = "dist/rust" }` to your dependencies.

```rust
use std::time::Duration;
use stet_imbalance::{stet, BatchFile, Remedy};

fn main() -> Result<(), Box<dyn std::error::Error>> {
    // In async code, write `BatchFile::read(path).await?`. Any executor will do.
    let file = stet::block_on(BatchFile::read("examples/nightly.csv"))?;
    let report = file.find_imbalances_within(Duration::from_secs(60).into())?;
    for bad in &report.unparsed {
        println!("line {}: {}", bad.line, bad.reason);
    }
    for found in &report.imbalances {
        println!("{} is off by {} cents", found.group, found.net_cents);
        match &found.remedy {
            Remedy::Remove(lines) => println!("remove {lines:?}"),
            Remedy::Stuck => println!("can't balance without removing a cleared line"),
            Remedy::Undecided => println!("undecided"),
        }
    }
    Ok(())
}
```

With no time limit, `find_imbalances(path).await?` reads the file and searches every group to the end.

For suspects or cleared lines, with or without a limit, pass `Options`. One `BatchFile` can be asked
again in each round of checking.

```rust
let options = Options { wants_suspects: true, cleared_lines: vec![6], time_limit: None };
for found in file.find_imbalances_with(&options)?.imbalances {
    match &found.other_suspects {
        Suspects::Found(lines) => println!("also check {lines:?}"), // There may be none.
        Suspects::Undecided => println!("the time ran out"),
        Suspects::NotAsked => {}
    }
}
```

That call fails with `NotALeg` if a cleared number isn't a leg's line, and names the lowest.

**Mend the unparsed lines first.** They count toward no group, so a group may be reported only
because one of its legs couldn't be read. A group's `unparsed_lines` are those that have its name
before their first comma, and the command ends its line with ` (mend unparsed lines 3, 6 first)`.
A name in quotation marks isn't the group's name, so `"b",-1` is reported but isn't listed against `b`.
Read all of the unparsed lines before you remove anything.

`parse_cents("-0.05")` reads one amount by itself.

## The batch file

Each line is a leg, as `group,amount`, where a debit is negative. Lines are numbered from 1, and a
group's legs needn't be together. Blank lines are skipped, and so is a header, as below.
There's no quoting, so a group's name can't have a comma or a quotation mark. Nor can it have a
semicolon, a tab or a `|`, or a last word that begins with a minus sign and a digit, so that lines
such as `rent;-5,00` and `rent -5,00` are reported and not misread. An amount is a plain decimal with
at most two places, so `1.005`, `1.500`, `1e3` and `1,000.00` are all rejected.

The header is optional, and only line 1 can be one. It still counts as line 1, and can't be cleared.
Its columns may have any names, in any language or case, with spaces or quotation marks, as in
`Settlement Group,Amount (USD)`, `"Group","Amount"` or `Règlement,Montant en €`. **A first line with
exactly one comma is taken as the header, unless it may be a leg,** even a mistyped one:

| A first line isn't a header if | Such as |
|-|-|
| What follows its comma has only ASCII digits, signs, points, quotation marks or whitespace, or is empty | `rent,5`, `rent,-`, `rent,` |
| What follows its comma has a digit, with fewer than four letters before it, in any script | `rent,$5`, `rent,1e3`, `rent,USD 500` |
| It has a point between two ASCII digits anywhere | `fx,1.005`, `-1200.00,rent` |
| What comes before its comma is the name of a group that has a leg in the file | `rent,#REF!`, with `rent,5` on another line |

Those are counted or reported like any other line. So `Column1,Column2` and `Batch,Amount 2027` are
headers, but `col1,col2`, `Group,Q1 Amount` and `Batch v2.1,Amount` are reported as unparsed, so that
even a balanced batch isn't clean. So is `Batch,Value`, if a group is called `Batch`.

These can't be detected, so they get no warning:

- **A broken leg on line 1 that names no group with a leg.** In a file with no header, `1200,rent` is
  taken for one, and skipped. So is `rent,N/A` or `rent,—`, if `rent` has no other leg.
- **A file that holds only an error message.** `Service unavailable, try again later` passes for a
  header, and a file with nothing else in it is clean.
- **A file with decimal commas that's separated by spaces or colons.** Names may have those, so
  `rent 700,00` is misread, as 0.00 for a group named `rent 700`, and the file can pass as clean. So is
  a debit whose last word doesn't begin with a minus sign and a digit, such as `rent -1 200,00` or
  `rent:-7,00`.
- **Names that only look alike.** Names are compared byte for byte. A no-break or zero-width space, or
  an accent that's encoded another way, makes a second group, and good lines of both may be listed.
  The command escapes such a space, but prints both forms of an accent alike.
- **A file that's cut short.** It's judged as it stands. A last line of `rent,50.00` that's cut to
  `rent,5` is read as 5.00, and an empty file is clean.

## How long it takes

Finding the smallest set is the subset sum problem, so some groups are too hard for any exact
search. Ordinary groups can be slow too, if hundreds of varied legs have to go. The library never
settles for a worse answer. **Give the call a time limit,** and keep it off a busy event loop, since
it reads and searches on the caller's thread.

With a limit, the unbalanced groups take turns, and any that aren't solved in time are undecided.
None is given up while time remains, and for up to a million lines the library returns its report
within two seconds after the limit. The command then has to print it, which took up to six seconds for
a million lines of Thai or Japanese.

Half of the time is shared equally and half by size, so an easy group is solved wherever it stands.
One that takes half a second alone may be undecided among twenty hard ones with a limit of ten
seconds. And a limit that's a little short can leave every group undecided: twenty that take 8 s in
all got no answer in 6 s. So try an undecided group by itself, or for longer.

The library can't interrupt a read that's blocked, as on a stalled pipe. `read_within` in
hosts/rust/src/main.rs shows how to stop waiting for one.

Each row below is one batch on one machine, and another that looks much like it may be far slower.

| A batch that we timed | Time |
|-|-|
| A million lines, in small groups or in one group with a mistyped leg | under a second |
| 200 legs, of which six are strays | under a second |
| One debit and 100,000 credits, with a slip in one | under a second |
| One debit and 20,000 whole-dollar credits, with an odd cent in any leg | under a second |
| 36 unrelated legs, which all have to go | under a second |
| Half a million charges at one price, sent twice | under a second |
| One debit and 2,000 credits, with a wrong sign on one, or with a refund and the debit a cent out | under a second |
| The same, where that credit or refund is 10,000.00 | about 4 s |
| 300 charges at 9.99, 19.99 or 49.99, their reversals, and a stray that's cleared | under a second |
| 100,000 legs at those prices, with up to 50 charges sent twice | under a second |
| 1,000 charges at those prices, whose debit is a third short | under a second |
| 500,000 legs at those prices, with six charges sent twice | about 6 s |
| One debit and 10,000 credits, with a wrong sign on one | about 7 s |
| One debit and 100,000 credits, with a slip in one and a leg of 0.00 | about 12 s |
| Two debits and 10,000 credits, of which some 3,000 have to go | about 10 s |
| One debit and 1,000 varied credits, with the credits sent twice | about 45 s |
| 20,000 legs at 999.99, 1999.99 or 4999.99, with 50 charges sent twice | about 90 s |
| 300 charges at those prices, their reversals, and a stray that's cleared | stopped after two minutes |
| One debit and 100,000 credits, with a wrong sign on one | stopped after two minutes |
| A slip among 60 huge amounts | stopped after two minutes |

Three things can make an ordinary group slow:

- **Large amounts with odd cents.** The time for a wrong sign or a refund grows with its amount, and
  among 2,000 credits one of more than about 15,000.00 can take minutes. So can duplicates or a cleared
  stray at prices of more than about 500.00, unless they're round.
- **A leg of 0.00 in a very large payroll.** With 500,000 credits and a slip, it took four minutes.
- **Clearing a line.** The next answer may be far larger, and so far slower to find.

Suspects add little time to a group that loses one or two lines. Where it loses more, each different
amount takes a search, so they can take far longer than the set did. They're sought in the group's
share of a time limit.

| A group that we timed | Its set | With its suspects |
|-|-|-|
| A million legs, of which one or two have to go | under a second | under a second |
| 200 legs, of which six are strays | under a second | under a second |
| Two debits and 500 credits, of which some 200 have to go | under a second | about 8 s |
| 207 legs, of which seven are strays | about a second | 12 to 40 s |
| 100,000 varied credits, of which 17 have to go | under a second | stopped after two minutes |

The file is held in memory, and the tables for a hard group may take some 900 MB more. Only one group
has tables at a time.

## What's proved

For whatever bytes are read from the file:

- Removing the returned lines makes every group's parsed legs sum to zero cents, except in the groups
  that are undecided or stuck. With no time limit nothing is undecided, and if no line is cleared
  either, every group is solved.
- A cleared line is never removed, and a group is stuck only if no set of its uncleared lines
  balances it.
- No smaller set of uncleared lines would balance the same group. Among such sets of that size, the
  one that's returned has the earliest first line, then the earliest second line, and so on.
- A group's lines to remove and its other suspects, where those are given, are together exactly the
  lines that are in some smallest set with no cleared line. The other suspects come once each, in
  ascending order. They're `NotAsked` just when you didn't ask for them.
- Neither asking for suspects nor a time limit changes a solved group's lines, whatever the clock says.
- A call fails with `NotALeg` just when a cleared number isn't a leg's line, and it names the lowest.
- Each unbalanced group is reported once, solved, stuck or undecided, with its exact net, and the
  groups come in the order of their first legs. A group that balances is never reported.
- A reported group lists all of the unparsed lines that name it, in order, and no others.
- An amount is read as exactly the cents that it spells, and one with more than two places is
  rejected. No sum overflows.
- Every line but the header and blank ones is either counted as the leg that it spells or reported
  as unparsed, and a valid leg is never reported as unparsed.
- A line is skipped as the header just when it's line 1 and passes the test under "The batch file".
  Stet's Unicode tables say which characters are letters and digits.
- A valid leg on line 1 is counted. A first line is never skipped if it names a group that has a leg
  in the file, or has a plain decimal after its comma, however long, or a point between two ASCII
  digits. Other mistyped first legs, such as `1200,rent`, can pass for the header and be lost.
- A leg that's written with two places is read with its own name, cents and line number. Padding,
  CR LF, byte order marks at the start of its line and the other lines make no difference.
- Unparsed lines come in file order, each with its own trimmed text and with the first thing that's
  wrong with it.
- Given enough memory, parsing and searching always end and never panic, though they aren't proved
  to end soon. Apart from `NotALeg`, you get a report unless the file can't be read. The library
  writes no files.

The proofs start at the bytes that were read, and stop at the report that's handed to Rust. So a call
can also fail if you stop it with `stet::Limits`, or give it a time limit that's too long for Stet,
such as `Duration::MAX`. None of the rules above relies on a check at run time.

These are only tested:

- The wording of the reasons.
- That every line of an export with semicolons, tabs or bars is reported, and every plain debit of
  one with spaces.
- That values reach Rust unchanged, that calls can run on several threads, and that `stet::Limits`
  stops one.
- How the time is shared: that easy groups get their sets and suspects behind hard ones, that
  nothing is given up early, and that the report comes soon after the limit.
- The Rust command's output, arguments and exit codes, and that it prints letters and their marks as
  they're written.
- That the batches in hosts/rust/tests/large.rs finish within a minute, and those in payroll.rs,
  prices.rs and suspects.rs within ten seconds. The times and the memory above were measured by hand.

In case a claim is itself wrong, the tests also compare the search, the suspects and rounds of
clearing with brute force, and read back drawn batches that are written in every allowed form, with
bad lines among them. Large payrolls and groups at a few prices are compared with plain models.
test/hosts.sh runs the Rust tests.

## Where things are

| File | What it has |
|-|-|
| imbalance.stet | What Rust calls |
| src/amount.stet, src/batch.stet | Reading amounts and lines |
| src/header.stet | Whether a line looks like a header |
| proved.stet, tests/read_back.tests | That what's written is read back |
| tests/other_dialects.tests | That a file with other separators isn't misread |
| src/groups.stet, src/removal.stet | The rules for a whole batch, and for one group |
| src/search.stet, src/subsets.stet | The search, and the terms that it's proved in |
| src/suspects.stet, src/ties.stet | A group's other suspects, and the search for them |
| tests/checking_rounds.tests | That rounds of checking and clearing agree with brute force |
| src/schedule.stet, src/turn.stet | How the groups share a time limit |
| src/pruner.stet, and what it imports | The bounds and tables that make the search fast |
