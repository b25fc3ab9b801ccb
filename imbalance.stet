// Finds the lines of a payment batch that keep its settlement groups from netting to zero.

must be proved
must only panic explicitly
must terminate

import io
import system
import ./src/amount { AmountError, Cents }
import ./src/batch { UnparsedLine }
import ./src/groups { Imbalance }
import ./src/job { Request }
import ./src/leg_line { Leg }

pub data Report {
  // The groups that don't balance, in the order of their first legs.
  imbalances: List<Imbalance>,
  // The lines that couldn't be read, in file order. Mend these first, since a group may be out of
  // balance only because one of them is its leg.
  unparsed: List<UnparsedLine>,
}

// What `BatchFile.find_imbalances_with` is asked for.
pub data Options {
  // Whether to give each group's `other_suspects`.
  wants_suspects: Bool = false,
  // The lines that have been found good, in any order, and with any repeats. A cleared leg counts
  // toward its group's net, but is never removed and is never a suspect.
  cleared_lines: List<Int> = [],
  // What isn't found within this time is undecided, as in `find_imbalances_within`.
  time_limit: Duration? = none,
}

// The lowest of the cleared numbers that isn't a leg's line.
pub data NotALeg { line: Int }

NotALeg is Shown {
  fn text(self) -> Text { "line {@line} can't be cleared, since it isn't a leg" }
}

// Reads the batch file at `path`, and finds the fewest lines to remove from each group that doesn't
// net to zero. The file has a leg on each line, as `group,amount`, and lines are numbered from 1.
// Line 1 may be a header, whatever its two columns are called, unless it names a group with a leg.
// It fails only if the file can't be read. Every group is searched to the end, which can take
// longer than anyone would wait, so see `BatchFile` for a time limit.
export fn find_imbalances(path: Str) waits -> Report fails io.Error {
  claim never uses files except [files.read]
  claim succeeds == (io.read returned _)
  claim if succeeds { groups.are_all_solved(result.imbalances) }
  claim if succeeds {
    any io.read(file, _) returned contents {
      file == system.any_path(path)
        and any reconcile(bytes, _) returned report { bytes == contents and result == report }
    }
  }

  reconcile(io.read(system.any_path(path)))
}

// The contents of a batch file. Reading is a call of its own, because a read that's blocked can't
// be interrupted. A caller has to stop waiting for that, but can always wait for the report.
pub type BatchFile { contents: List<u8> }

// Reads the batch file at `path`. It fails only if the file can't be read.
export fn BatchFile.read(path: Str) waits -> BatchFile fails io.Error {
  claim never uses files except [files.read]
  claim succeeds == (io.read returned _)
  claim if succeeds {
    any io.read(file, _) returned contents {
      file == system.any_path(path) and result.contents == contents
    }
  }

  BatchFile { contents: io.read(system.any_path(path)) }
}

// Gives the same report as `find_imbalances`, except that a group that isn't solved within `limit`
// is undecided. For up to a million lines, it returns within two seconds after the limit.
export fn BatchFile.find_imbalances_within(self, limit: Duration) -> Report {
  claim never uses files
  claim any reconcile(bytes, _) returned report { bytes == @contents and result == report }
  claim never panics

  reconcile(@contents, Clock.monotonic() + limit)
}

// Gives a report as `options` asks. It fails if a cleared number is the header's, is that of a
// blank or unparsed line, or is outside the file.
export fn BatchFile.find_imbalances_with(self, options: Options) -> Report fails NotALeg {
  claim never uses files
  claim succeeds == (reconcile_with returned _)
  claim if fails refusal {
    is_lowest_non_leg(batch.parse(@contents).legs, Set.of(options.cleared_lines), refusal.line)
  }

  claim before reconcile_with(bytes, request, deadline) {
    bytes == @contents
      and request.cleared == Set.of(options.cleared_lines)
      and request.wants_suspects == options.wants_suspects
      and (deadline is none) == (options.time_limit is none)
  }

  claim if succeeds {
    any reconcile_with(_, _, _) returned report { result == report }
  }

  claim never panics

  deadline = options.time_limit.map(limit => Clock.monotonic() + limit)
  cleared = Set.of(options.cleared_lines)
  reconcile_with(@contents, Request { cleared, wants_suspects: options.wants_suspects }, deadline)
}

fn reconcile(contents: [u8], deadline: MonotonicTime? = none) -> Report {
  claim any reconcile_with(bytes, request, _) returned report {
    bytes == contents and request == Request {} and result == report
  }

  claim if deadline is none { groups.are_all_solved(result.imbalances) }
  claim never panics

  reconcile_with(contents, Request {}, deadline) catch _ { panic("no line is cleared") }
}

fn reconcile_with(contents: [u8], request: Request, deadline: MonotonicTime?) -> Report
    fails NotALeg {
  spec lines = batch.body_of(contents)
  spec legs = batch.parse(contents).legs

  claim batch.are_legs_of(lines, legs)
  claim succeeds == every line in request.cleared { has_line(legs, line) }
  claim if fails refusal { is_lowest_non_leg(legs, request.cleared, refusal.line) }
  claim if succeeds {
    batch.are_unparsed_of(lines, result.unparsed)
      and batch.are_explained(lines, result.unparsed)
      and groups.are_imbalances_of(legs, request, result.imbalances)
      and groups.are_in_order_of_first_legs(legs, result.imbalances)
      and groups.lets_batch_settle(legs, result.imbalances)
      and groups.spares_good_lines(legs, result.imbalances)
      and groups.spares_cleared_lines(request.cleared, result.imbalances)
      and every imbalance in result.imbalances {
        imbalance.unparsed_lines == batch.unparsed_naming(lines, imbalance.group)
      }
  }

  claim if succeeds and deadline is none {
    groups.are_all_decided(result.imbalances)
      and if request.cleared.is_empty() { groups.are_all_solved(result.imbalances) }
  }

  // This rules out overflow. `must only panic explicitly` doesn't, since it lets a running total
  // such as `total += cents` keep its check at run time.
  claim never panics

  parsed = batch.parse(contents)
  if lowest_non_leg(parsed.legs, request.cleared) is some(line) { fail NotALeg { line } }

  imbalances = groups.imbalances_in(parsed.legs, parsed.unparsed_by_name, request, deadline)
  Report { imbalances, unparsed: parsed.unparsed }
}

spec fn has_line(legs: [Leg], line: Int) -> Bool {
  any leg in legs { leg.line == line }
}

spec fn is_lowest_non_leg(legs: [Leg], lines: Set<Int>, lowest: Int) -> Bool {
  lines.has(lowest)
    and not has_line(legs, lowest)
    and every line in lines { line >= lowest or has_line(legs, line) }
}

fn lowest_non_leg(legs: [Leg], lines: Set<Int>) -> Int? {
  proved require batch.are_in_file_order(legs)
  claim if result is some(lowest) {
    is_lowest_non_leg(legs, lines, lowest)
  } else {
    every line in lines { has_line(legs, line) }
  }

  var lowest: Int? = none
  for line in lines {
    if is_leg_line(legs, line) { continue }
    lowest = min(line, lowest else line)
  }

  lowest
}

fn is_leg_line(legs: [Leg], line: Int) -> Bool {
  proved require batch.are_in_file_order(legs)
  claim result == has_line(legs, line)

  at = legs.partition_point(leg => leg.line < line)
  at < legs.size and legs[at].line == line
}

// Reads an amount such as "-0.05" as exact cents, just as it would be read in a batch file.
export fn parse_cents(text: Str) -> Cents fails AmountError {
  claim succeeds == amount.is_amount(text.trim())
  claim if succeeds { amount.spelled_cents(text.trim()) == result }
  claim if fails reason { amount.is_fault_of(text.trim(), reason) }
  claim never panics

  amount.parse(text.trim())
}
