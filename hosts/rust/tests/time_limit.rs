//! Runs the command with a time limit, on groups that are too hard to solve and on reads that stall.
mod common;

use common::*;
use std::process::{Command, Stdio};
use std::time::{Duration, Instant};
use std::{io::Write, thread};

fn undecided(name: &str, legs: &[i64]) -> String {
    format!("group {name:?} nets to {}: undecided at the time limit\n", decimal(legs.iter().sum()))
}

/// Returns the groups `h1` to `h{count}`, and what's printed for them.
fn hard_groups(count: usize) -> (String, String) {
    let legs = hard_legs();
    (1..=count).map(|n| format!("h{n}")).map(|h| (group(&h, &legs), undecided(&h, &legs))).unzip()
}

/// Returns what's printed, having checked that the command exits with 1, no sooner than its limit
/// and at most two seconds later.
fn report_at_limit(name: &str, contents: String, seconds: u64) -> String {
    report_at_limit_with(&[], name, contents, seconds)
}

fn report_at_limit_with(options: &[&str], name: &str, contents: String, seconds: u64) -> String {
    let path = batch_file(name, contents);
    let start = Instant::now();
    let (code, report, errors) = reconcile(&[options, &[&path, &seconds.to_string()]].concat());
    let took = start.elapsed();
    assert_eq!((code, errors), (1, "".into()));
    assert!((seconds..seconds + 2).contains(&took.as_secs()), "{name} took {took:?}");
    report
}

#[test]
fn a_hard_group_is_undecided_and_the_rest_is_reported() {
    let contents = group("hard", &hard_legs()) + "fees,5.00\nfees,-5.00\nfees,1.00\nfx,1.005\n";
    let expected = "line 204 \"fx,1.005\": the amount has more than two decimal places\n\
                    group \"hard\" nets to 2771288820667.40: undecided at the time limit\n\
                    group \"fees\" nets to 1.00: remove line 203\n";
    assert_eq!(report_at_limit("one-hard", contents, 2), expected);
}

#[test]
fn dear_subscriptions_with_a_short_debit_are_undecided() {
    let charges = [99_999, 199_999, 499_999].repeat(333);
    let contents = group("subs", &charges) + "subs,-1700000.00\nfees,1\n";
    let expected = "group \"subs\" nets to 963990.01: undecided at the time limit\n\
                    group \"fees\" nets to 1.00: remove line 1001\n";
    assert_eq!(report_at_limit("subs", contents, 1), expected);
}

#[test]
fn an_easy_group_is_solved_behind_twenty_hard_ones() {
    let (hard, expected) = hard_groups(20);
    assert_eq!(
        report_at_limit("twenty-hard", hard + "fees,1.00\n", 3),
        expected + "group \"fees\" nets to 1.00: remove line 4001\n"
    );
}

#[test]
fn an_easy_group_gets_its_suspects_behind_twenty_hard_ones() {
    let (hard, expected) = hard_groups(20);
    let contents = hard + &group("fees", &[100, 100, 100, -200]);
    assert_eq!(
        report_at_limit_with(&["--suspects", "--clear", "4001"], "hard-suspects", contents, 3),
        expected + "group \"fees\" nets to 1.00: remove line 4002 (other suspects: line 4003)\n"
    );
}

#[test]
fn a_hard_group_that_balances_is_clean_at_once() {
    let path = batch_file("hard-clean", group("hard", &hard_legs()) + "hard,-2771288820667.40\n");
    assert_eq!(reconcile_within(2, &[&path, "2"], ""), clean());
}

#[test]
fn an_undecided_group_is_printed_with_its_unparsed_line() {
    let contents = group("hard", &hard_legs()) + "hard,-2771288820667.400\n";
    let expected = "\
        line 201 \"hard,-2771288820667.400\": the amount has more than two decimal places\n\
        group \"hard\" nets to 2771288820667.40: undecided at the time limit \
        (mend unparsed line 201 first)\n";
    assert_eq!(report_at_limit("hard-unparsed", contents, 2), expected);
}

#[test]
fn an_easy_batch_does_not_wait_for_the_limit() {
    assert_eq!(reconcile_within(3, &[EXAMPLE, "60"], ""), reconcile(&[EXAMPLE]));
}

/// A group that's solved at once, or that balances.
fn easy_legs(kind: i64) -> Vec<i64> {
    let mut legs = with_balancing_debit(amounts([2, 9, 5000][kind as usize % 3], 1000, 3000));
    match kind / 3 {
        0 => legs.push(legs[1]),
        1 => legs[0] += 9,
        _ => {}
    }
    legs
}

#[test]
fn hard_groups_change_nothing_for_the_others_however_they_are_mixed() {
    for count in [3, 12, 60] {
        // In the second batch a blank line stands for each hard leg, so the numbers are the same.
        let mut lines = vec![];
        let mut hard = vec![];
        for (at, kind) in amounts(count, 0, 15).into_iter().enumerate() {
            let is_hard = kind >= 9 || at == count / 2;
            let legs = if is_hard { hard_legs() } else { easy_legs(kind) };
            lines.extend(legs.iter().map(|&cents| (group(&format!("g{at}"), &[cents]), is_hard)));
            hard.extend(is_hard.then(|| undecided(&format!("g{at}"), &legs)));
        }
        let mixed = shuffled(&lines);
        let all: String = mixed.iter().map(|(line, _)| &**line).collect();
        let easy = mixed.iter().map(|(line, is_hard)| if *is_hard { "\n" } else { line });

        let (_, alone, _) = reconcile(&[&batch_file("mixed-easy", easy.collect::<String>())]);
        let mut expected: Vec<&str> = alone.split_inclusive('\n').collect();
        expected.extend(hard.iter().map(String::as_str));
        expected.sort_by_cached_key(|line| {
            all.find(&format!("{},", line.split('"').nth(1).unwrap())).unwrap()
        });
        assert_eq!(report_at_limit("mixed-all", all, 2), expected.concat());
    }
}

#[test]
fn a_million_legs_with_many_common_factors_are_reported_in_time() {
    // Each of these lacks one prime, so the pruner has some 2,000 units to choose from.
    let primes = [2, 3, 5, 7, 11, 13, 17, 19, 23, 29, 31, 37, 41, 43, 47];
    let product: i64 = primes.iter().product();
    let mut legs = primes.map(|prime| product / prime).to_vec();
    legs.extend([product, -product].repeat(499_990));
    assert_eq!(report_at_limit("factors", group("a", &legs), 2), undecided("a", &legs));
}

#[test]
fn a_large_easy_group_is_solved_behind_twenty_hard_ones() {
    let mut payroll = with_balancing_debit(amounts(200_000, 100_000, 300_000));
    payroll.push(7);
    let (hard, expected) = hard_groups(20);
    assert_eq!(
        report_at_limit("large-easy", hard + &group("payroll", &payroll), 3),
        expected + "group \"payroll\" nets to 0.07: remove line 204002\n"
    );
}

/// They run one after another, so as not to compete for the machine.
#[test]
fn a_million_lines_are_reported_in_time_whatever_their_groups() {
    let fees = "group \"fees\" nets to 1.00: remove line 999801\n";

    let legs = amounts(999_800, -(1 << 42), 1 << 42);
    let report = report_at_limit("million", group("a", &legs) + "fees,1", 2);
    assert_eq!(report, undecided("a", &legs) + fees);

    let (hard, expected) = hard_groups(4999);
    assert!(report_at_limit("million", hard + "fees,1", 2) == expected + fees);

    let (mut contents, mut expected) = hard_groups(1);
    for line in 201..=1_000_000 {
        contents += &format!("g{line},1\n");
        expected += &format!("group \"g{line}\" nets to 1.00: remove line {line}\n");
    }
    assert!(report_at_limit("million", contents, 6) == expected);
}

#[test]
fn twenty_hard_groups_fit_in_the_memory_that_one_takes() {
    use stet_imbalance::{stet, BatchFile};

    // One of them grows to about 300 MB, and would have 100 MB after a single turn here.
    let path = batch_file("memory", hard_groups(20).0);
    let file = stet::block_on(BatchFile::read(&path)).unwrap();
    let limits = stet::Limits::new().memory(400 << 20);
    let report = limits.run(|| file.find_imbalances_within(Duration::from_secs(5).into()));
    assert_eq!(report.unwrap().imbalances.len(), 20);
}

/// The first three legs are the set to remove. Each of the last `count` would complete one too if it
/// could be used twice, so it takes a search of its own to rule it out.
fn legs_with_slow_suspects(count: i64) -> Vec<i64> {
    let third = 1_000_000_000_000;
    let twice: Vec<i64> = (1..=count).map(|k| third + 3000 * k + 7).collect();
    let rests = twice.iter().map(|cents| 3 * third - 2 * cents);
    let others = with_balancing_debit(rests.chain(twice.iter().copied()).collect());
    [vec![third + 1, third + 2, third - 3], others].concat()
}

fn undecided_suspects(name: &str, first: usize) -> String {
    format!(
        "group {name:?} nets to 30000000000.00: remove lines {first}, {}, {} \
         (other suspects undecided at the time limit)\n",
        first + 1,
        first + 2
    )
}

#[test]
fn groups_keep_their_lines_when_their_suspects_are_undecided_and_hold_up_no_other() {
    let legs = legs_with_slow_suspects(10_000);
    let (contents, expected): (String, String) = (0..20)
        .map(|at| (format!("s{at}"), at * legs.len() + 1))
        .map(|(name, first)| (group(&name, &legs), undecided_suspects(&name, first)))
        .unzip();
    let contents = contents + &group("fees", &[100, 200, 400, 100, -100]);
    assert_eq!(
        report_at_limit_with(&["--suspects"], "slow-suspects", contents, 3),
        expected
            + "group \"fees\" nets to 7.00: remove lines 400081, 400082, 400083 \
               (other suspects: line 400084)\n"
    );
}

#[test]
fn the_suspects_of_a_million_legs_are_given_up_in_time() {
    let contents = group("a", &legs_with_slow_suspects(499_998));
    let report = report_at_limit_with(&["--suspects"], "million-suspects", contents, 4);
    assert_eq!(report, undecided_suspects("a", 1));
}

const TIMED_OUT: &str = "the call was stopped at its limit of time";

/// It's run many times, since a read that was started could win a race with the limit.
#[test]
fn a_limit_of_zero_gives_no_report() {
    for _ in 0..200 {
        assert_eq!(reconcile(&[EXAMPLE, "0"]), refusal(TIMED_OUT));
    }
}

/// Checks that a one-second limit ends the command, whose input is a pipe that's sent `sent` and
/// then left open.
#[cfg(unix)]
fn assert_times_out(path: &str, sent: &str) {
    assert_eq!(reconcile_within(20, &[path, "1"], sent), refusal(TIMED_OUT));
}

#[cfg(unix)]
#[test]
fn the_time_limit_ends_a_read_that_has_stalled() {
    assert_times_out("/dev/stdin", "a,1\n");
}

#[cfg(unix)]
#[test]
fn the_time_limit_holds_at_every_stage_of_a_read() {
    let unopened = format!("{}/unopened.fifo", env!("CARGO_TARGET_TMPDIR"));
    let _ = std::fs::remove_file(&unopened);
    assert!(Command::new("mkfifo").arg(&unopened).status().unwrap().success());

    // Opening, the first byte, the middle of a line, and the end of the file.
    let pipe = "/dev/stdin";
    let stages = [(&*unopened, ""), (pipe, ""), (pipe, "a,1\na,-"), (pipe, "a,0\n")];
    thread::scope(|scope| {
        for (path, sent) in stages {
            scope.spawn(move || assert_times_out(path, sent));
        }
    });
}

#[cfg(unix)]
#[test]
fn the_time_that_a_read_takes_counts_toward_the_limit() {
    let (hard, expected) = hard_groups(1);
    let start = Instant::now();
    let mut command = command();
    command.args(["/dev/stdin", "5"]).stdin(Stdio::piped()).stdout(Stdio::piped());
    let mut child = command.spawn().unwrap();
    thread::sleep(Duration::from_secs(3));
    child.stdin.take().unwrap().write_all(hard.as_bytes()).unwrap();

    assert_eq!(child.wait_with_output().unwrap().stdout, expected.as_bytes());
    assert!((5..7).contains(&start.elapsed().as_secs()));
}

#[test]
fn a_bad_time_limit_exits_with_two() {
    for seconds in ["", "soon", "-1", "1.5", "60s", "18446744073709551616"] {
        let expected = refusal(&format!("{seconds:?} isn't a time limit in whole seconds"));
        assert_eq!(reconcile(&[EXAMPLE, seconds]), expected);
    }
}

#[test]
fn the_longest_time_limit_is_as_good_as_none() {
    assert_eq!(reconcile(&[EXAMPLE, &u64::MAX.to_string()]), reconcile(&[EXAMPLE]));
}
