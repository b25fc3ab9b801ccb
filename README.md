# Payment batch imbalance finder

A nightly batch of debits and credits won't settle unless each of its settlement groups nets to zero.
This library for Rust reads the batch file, and finds the fewest lines to remove from each group that
doesn't. It also reports the lines that it couldn't parse. A small command, `reconcile`, comes with it.

## Run it

Build the library and the command from this folder, and put the command on your path:

    stet release --lib rust imbalance.stet --cancelable -o dist/rust
    cargo build --release --manifest-path hosts/rust/Cargo.toml
    export PATH="$PWD/hosts/rust/target/release:$PATH"

Give it a [batch file](#the-batch-file), which has a `group,amount` on each line, and an optional time
limit in whole seconds:

    $ reconcile examples/nightly.csv 60
    line 14 "fx,1.005": the amount has more than two decimal places
    group "cards" nets to 10.00: remove line 6
    group "wires" nets to -18.00: remove lines 11, 13

It exits with 0 for a clean batch, 1 if there's something to mend, and 2 if it has no answer or can't
print it. **Give it a time limit,** since [some groups take too long](#limits). One that isn't solved
in time is printed as `undecided at the time limit`.

**Mend the unparsed lines before you remove any.** They count toward no group, so a group may be out
only because one of its legs couldn't be read. If they name the group, its line ends with a note such
as `(mend unparsed lines 3, 6 first)`.

### Check and clear

Several sets may tie for smallest, and the earliest is chosen. `--suspects` lists the other lines that
are in some smallest set:

    $ reconcile --suspects examples/nightly.csv
    line 14 "fx,1.005": the amount has more than two decimal places
    group "cards" nets to 10.00: remove line 6 (other suspects: line 9)
    group "wires" nets to -18.00: remove lines 11, 13 (no other suspects)

If you check a line and it's good, clear it. It still counts toward its group's net, but is never
removed or suspected, so `--clear 6` gives line 9 for cards. If that's good too, the group is stuck:

    $ reconcile --suspects --clear 6,9 examples/nightly.csv
    line 14 "fx,1.005": the amount has more than two decimal places
    group "cards" nets to 10.00: can't balance without removing a cleared line
    group "wires" nets to -18.00: remove lines 11, 13 (no other suspects)

The options come before the file, in either order, and a second `--clear` adds to the first. Clearing
a number that isn't a leg's line gives no report, and exits with 2.

### Call it from Rust

Add `stet_imbalance = { path = "dist/rust" }` to your dependencies, with the path from your crate to
that folder. Run from this folder, this program finds the same lines as the first command above:

```rust
use std::time::Duration;
use stet_imbalance::{stet, BatchFile, Remedy};

fn main() -> Result<(), Box<dyn std::error::Error>> {
    // In async code, write `BatchFile::read(path).await?`. Any executor will do.
    let file = stet::block_on(BatchFile::read("examples/nightly.csv"))?;
    let report = file.find_imbalances_within(Duration::from_secs(60).into())?;
    for bad in &report.unparsed {
        println!("line {}: {}", bad.line, bad.reason);
    }
    for found in &report.imbalances {
        println!("{} is off by {} cents", found.group, found.net_cents);
        match &found.remedy {
            Remedy::Remove(lines) => println!("remove {lines:?}"),
            Remedy::Stuck => println!("can't balance without removing a cleared line"),
            Remedy::Undecided => println!("undecided"),
        }
    }
    Ok(())
}
```

For suspects or cleared lines, pass `Options`. One `BatchFile` can be asked again in each round.

```rust
use stet_imbalance::{stet, BatchFile, Options, Suspects};

fn main() -> Result<(), Box<dyn std::error::Error>> {
    let file = stet::block_on(BatchFile::read("examples/nightly.csv"))?;
    let options = Options { wants_suspects: true, cleared_lines: vec![6], time_limit: None };
    for found in file.find_imbalances_with(&options)?.imbalances {
        match &found.other_suspects {
            Suspects::Found(lines) => println!("{}: also check {lines:?}", found.group),
            Suspects::Undecided => println!("the time ran out"),
            Suspects::NotAsked => {}
        }
    }
    Ok(())
}
```

A group's `unparsed_lines` are those that have its name before their first comma.
`find_imbalances(path).await?` reads and searches with no time limit, and `parse_cents("-0.05")` reads
one amount.

## What's proved

These hold for whatever bytes are read from the file, and none relies on a check at run time.

- Each unbalanced group is reported once, with its exact net, in the order of the groups' first legs.
  A group that balances is never reported.
- Removing the returned lines makes every group's parsed legs sum to zero cents, unless the group is
  undecided or stuck. With no time limit nothing is undecided, and if no line is cleared either, every
  group is solved.
- No smaller set of uncleared lines would balance the group. Among the sets of that size, the one
  that's returned has the earliest first line, then the earliest second line, and so on. Neither asking
  for suspects nor a time limit changes it.
- A cleared line is never removed, and a group is stuck only if no set of its uncleared lines balances
  it. A call fails with `NotALeg` just when a cleared number isn't a leg's line, and names the lowest.
- A group's lines to remove and its other suspects, where given, are together exactly the lines that
  are in some smallest set with no cleared line. The others come once each, in ascending order, and
  are `NotAsked` just when you didn't ask.
- An amount is read as exactly the cents that it spells, and one with more than two places is
  rejected. No sum overflows.
- Every line but the header and blank ones is counted as the leg that it spells if it's valid, and is
  otherwise reported as unparsed, in file order, with its trimmed text and its first fault. A reported
  group lists just the unparsed lines that name it, in order.
- A leg that's written with two places is read with its own name, cents and line number, whatever its
  padding, line end or leading byte order marks, and whatever the other lines hold.
- A line is skipped as the header just when it's line 1 and passes [the test below](#the-batch-file),
  going by Stet's Unicode tables. So line 1 is never skipped if it's a leg, names a group that has a
  leg, or has a plain decimal after its comma or a point between two ASCII digits.
- Given enough memory, parsing and searching always end and never panic, though they aren't proved to
  end soon. Apart from `NotALeg`, you get a report unless the file can't be read. No file is written.

## What's only tested

The proofs start at the bytes that were read, and stop at the report that's handed to Rust. Tests
check the rest:

- The reasons for unparsed lines have the right wording.
- Every line of an export with semicolons, tabs or bars is reported, and so is every plain debit of
  one with spaces.
- Values reach Rust unchanged, calls can run on several threads, and `stet::Limits` stops a call.
- Under a time limit, easy groups get their sets and suspects behind hard ones, nothing is given up
  early, and the report comes soon after the limit.
- The command's arguments, output and exit codes are right, and it prints letters and their marks as
  they're written.
- The batches in hosts/rust/tests/large.rs finish within a minute, and those in payroll.rs, prices.rs
  and suspects.rs within ten seconds. The times and memory below were measured by hand.

In case a claim is itself wrong, the tests also compare the search, the suspects and clearing with
brute force and plain models, and read back drawn batches. `stet prove` runs the proofs, and
`stet test --scripts` runs the tests in both Stet and Rust.

## The batch file

Each line is a leg, as `group,amount`, where a debit is negative. Lines are numbered from 1, blank ones
are skipped, and a group's legs needn't be together. An amount is a plain decimal with at most two
places, so `1.005`, `1.500`, `1e3` and `1,000.00` are rejected. There's no quoting, so a name can't
have a comma or a quotation mark. Nor can it have a semicolon, a tab, a `|`, or a last word that begins
with a minus sign and a digit, so `rent;-5,00` and `rent -5,00` are reported and not misread.
[NOTES.md](NOTES.md) has the finer rules.

Line 1 may be a header, which can't be cleared. Its columns may have any names, as in
`"Group","Amount"`, `Règlement,Montant en €` or `Batch,Amount 2027`. A first line with exactly one
comma is taken as the header unless it may be a leg, even a mistyped one:

| A first line isn't a header if | Such as |
|-|-|
| What follows its comma has only ASCII digits, signs, points, quotation marks or whitespace, or is empty | `rent,5`, `rent,-`, `rent,` |
| What follows its comma has a digit, with fewer than four letters before it, in any script | `rent,$5`, `rent,1e3`, `rent,USD 500` |
| It has a point between two ASCII digits anywhere | `fx,1.005`, `-1200.00,rent` |
| What comes before its comma is the name of a group that has a leg in the file | `rent,#REF!`, with `rent,5` on another line |

## Limits

### Answers that can mislead

- **A bad line that's in no smallest set isn't a suspect.** If two bad legs add up to one good leg,
  only the good one is named until you clear it. So `(no other suspects)` doesn't mean that the rest
  are good.
- **Some real headers are reported as unparsed,** so a balanced batch isn't clean. That happens to
  `col1,col2`, `Group,Q1 Amount` and `Batch v2.1,Amount`, and to `Batch,Value` if a group is called
  `Batch`.
- **A quoted name isn't the group's name.** `"b",-1` is reported, but isn't listed against `b`.

The rest can't be detected, so they get no warning:

- **A broken leg on line 1 can be skipped as the header.** `1200,rent` is, and so is `rent,N/A` or
  `rent,—` if `rent` has no other leg.
- **An error message can pass for a header.** A file that holds only
  `Service unavailable, try again later` is clean.
- **A file with decimal commas is misread if spaces or colons separate its fields,** and can pass as
  clean. `rent 700,00` is read as 0.00 for a group named `rent 700`, and `rent -1 200,00` and
  `rent:-7,00` fare no better.
- **Names are compared byte for byte.** Another case, a no-break or zero-width space, or an accent
  that's encoded another way makes a second group, and good lines of both may be listed. The command
  escapes such a space, but both forms of an accent look alike.
- **A file that's cut short is judged as it stands.** `rent,50.00` that's cut to `rent,5` is read as
  5.00, and an empty file is clean.

### Slow groups

Finding the smallest set is the subset sum problem, and the library never settles for a worse answer.
So some groups are too hard to finish, and these can make an ordinary one slow:

- Hundreds of varied legs have to go, or clearing a line makes the answer far larger.
- The amounts are large and have odd cents. Among 2,000 credits, a wrong sign or a refund of more than
  about 15,000.00 can take minutes. So can duplicates or a cleared stray at prices above about 500.00.
- A very large payroll has a leg of 0.00.
- You ask for the suspects of a group that loses more than two lines. Each different amount then takes
  a search of its own.

Each row is one batch on one machine, and another that looks much like it may be far slower. Credits
come with one debit for their total, unless the row says otherwise.

| A batch that we timed | Time |
|-|-|
| A million lines, in small groups, in one with a mistyped leg, or at one price with the charges sent twice | under a second |
| 200 legs with six strays, even with suspects, or 36 unrelated legs that all have to go | under a second |
| 100,000 credits with a slip in one, or 2,000 with a wrong sign or a refund | under a second |
| Charges at 9.99, 19.99 or 49.99: 300 pairs with a cleared stray, or 100,000 legs with 50 sent twice | under a second |
| 2,000 credits with a wrong sign or a refund of 10,000.00 | about 4 s |
| 500,000 legs at those prices, with six charges sent twice | about 6 s |
| 10,000 credits with a wrong sign on one | about 7 s |
| Two debits and 10,000 credits, of which some 3,000 have to go | about 10 s |
| 100,000 credits with a slip and a leg of 0.00 | about 12 s, or four minutes for 500,000 |
| 1,000 varied credits, all sent twice | about 45 s |
| 20,000 legs at 999.99, 1999.99 or 4999.99, with 50 charges sent twice | about 90 s |
| 300 pairs at those prices, with a cleared stray | stopped after two minutes |
| 100,000 credits with a wrong sign on one | stopped after two minutes |
| A slip among 60 huge amounts | stopped after two minutes |
| The suspects of two debits and 500 credits, of which some 200 have to go | about 8 s |
| The suspects of 207 legs, of which seven are strays | 12 to 40 s |
| The suspects of 100,000 varied credits, of which 17 have to go | stopped after two minutes |

### Time limits and memory

- The unbalanced groups take turns, and none is given up while time remains. Half of the time is
  shared equally and half by size, so a group that needs no more than its share is solved wherever it
  stands. Its suspects are sought in that share too, and if only they are late, it keeps its lines and
  gains `(other suspects undecided at the time limit)`.
- A group that takes half a second alone may be undecided among twenty hard ones with a limit of ten
  seconds. A limit that's a little short can leave every group undecided: twenty that take 8 s in all
  got no answer in 6 s. So try an undecided group by itself, or for longer.
- For up to a million lines, the library returns within two seconds after the limit. The command then
  has to print the report, which took up to six seconds for a million lines of Thai or Japanese.
- The command gives no report for a file that isn't read by the limit. The library can't interrupt a
  read that's blocked, as on a stalled pipe, and `read_within` in hosts/rust/src/main.rs shows how to
  stop waiting for one.
- A call reads and searches on the caller's thread, so keep it off a busy event loop. It fails if you
  stop it with `stet::Limits`, or give it a limit that's too long for Stet, such as `Duration::MAX`.
- The file is held in memory, and the tables for a hard group may take some 900 MB more. Only one
  group has tables at a time.

## Where things are

| File | What it has |
|-|-|
| imbalance.stet | What Rust calls |
| hosts/rust, test/hosts.sh | The command, its tests and the script that runs them |
| src/batch.stet, src/leg_line.stet, src/amount.stet | Reading a file, a line and an amount |
| src/header.stet | Whether line 1 is a header |
| proved.stet, tests/read_back.tests | That what's written is read back, and that line 1 isn't lost |
| tests/other_dialects.tests | That a file with other separators isn't misread |
| src/groups.stet, src/removal.stet | The rules for a whole batch, and for one group |
| src/job.stet | The work on one group, which is kept between its turns |
| src/schedule.stet, src/turn.stet | How the groups share a time limit |
| src/search.stet, src/subsets.stet | The search, and the terms that it's proved in |
| src/suspects.stet, src/ties.stet | A group's other suspects, and the search for them |
| tests/checking_rounds.tests | That rounds of checking and clearing agree with brute force |
| src/pruner.stet, and what it imports | The bounds, windows and tables that make the search fast |
| src/headroom.stet | How large the search's sums can get |
