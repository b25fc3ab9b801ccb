// Finds the lines of a payment batch that keep its settlement groups from netting to zero.

must be proved
must only panic explicitly
must terminate

import io
import system
import ./src/amount { AmountError, Cents }
import ./src/batch { UnparsedLine }
import ./src/groups { Imbalance }

pub data Report {
  // The groups that don't balance, in the order of their first legs.
  imbalances: List<Imbalance>,
  // The lines that couldn't be read, in file order. Mend these first, since a group may be out of
  // balance only because one of them is its leg.
  unparsed: List<UnparsedLine>,
}

// Reads the batch file at `path`, and finds the fewest lines to remove from each group that doesn't
// net to zero. The file has a leg on each line, as `group,amount`, and lines are numbered from 1.
// It fails only if the file can't be read. Every group is searched to the end, which can take
// longer than anyone would wait, so see `BatchFile` for a time limit.
export fn find_imbalances(path: Str) waits -> Report fails io.Error {
  claim never uses files except [files.read]
  claim succeeds == (io.read returned _)
  claim if succeeds { groups.are_all_solved(result.imbalances) }
  claim if succeeds {
    any io.read(file, _) returned contents {
      file == system.any_path(path)
        and any reconcile(bytes, _) returned report { bytes == contents and result == report }
    }
  }

  reconcile(io.read(system.any_path(path)))
}

// The contents of a batch file. Reading is a call of its own, because a read that's blocked can't
// be interrupted. A caller has to stop waiting for that, but can always wait for the report.
pub type BatchFile { contents: List<u8> }

// Reads the batch file at `path`. It fails only if the file can't be read.
export fn BatchFile.read(path: Str) waits -> BatchFile fails io.Error {
  claim never uses files except [files.read]
  claim succeeds == (io.read returned _)
  claim if succeeds {
    any io.read(file, _) returned contents {
      file == system.any_path(path) and result.contents == contents
    }
  }

  BatchFile { contents: io.read(system.any_path(path)) }
}

// Gives the same report as `find_imbalances`, except that a group that isn't solved within `limit`
// is undecided. For up to a million lines, it returns within two seconds after the limit.
export fn BatchFile.find_imbalances_within(self, limit: Duration) -> Report {
  claim never uses files
  claim any reconcile(bytes, _) returned report { bytes == @contents and result == report }
  claim never panics

  reconcile(@contents, Clock.monotonic() + limit)
}

fn reconcile(contents: [u8], deadline: MonotonicTime? = none) -> Report {
  spec lines = batch.lines_of(contents)
  spec legs = batch.parse(contents).legs

  claim batch.are_legs_of(lines, legs) and batch.are_unparsed_of(lines, result.unparsed)
  claim batch.are_explained(lines, result.unparsed)
  claim groups.are_imbalances_of(legs, result.imbalances)
  claim groups.are_in_order_of_first_legs(legs, result.imbalances)
  claim groups.lets_batch_settle(legs, result.imbalances)
  claim groups.spares_good_lines(legs, result.imbalances)
  claim if deadline is none { groups.are_all_solved(result.imbalances) }
  claim every imbalance in result.imbalances {
    imbalance.unparsed_lines == batch.unparsed_naming(lines, imbalance.group)
  }

  // The `must` line takes the search's sums for counters, and would let them overflow.
  claim never panics

  parsed = batch.parse(contents)
  imbalances = groups.imbalances_in(parsed.legs, parsed.unparsed_by_name, deadline)
  Report { imbalances, unparsed: parsed.unparsed }
}

// Reads an amount such as "-0.05" as exact cents, just as it would be read in a batch file.
export fn parse_cents(text: Str) -> Cents fails AmountError {
  claim succeeds == amount.is_amount(text.trim())
  claim if succeeds { amount.spelled_cents(text.trim()) == result }
  claim if fails reason { amount.is_fault_of(text.trim(), reason) }
  claim never panics
  claim terminates

  amount.parse(text.trim())
}
