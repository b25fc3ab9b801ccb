#![allow(dead_code)] // Each test file compiles this module, and none of them calls all of it.

use std::process::{Command, Stdio};
use std::time::{Duration, Instant};
use std::{fs, io, io::Write, thread};

pub const EXAMPLE: &str = "../../examples/nightly.csv";

pub const STUCK: &str = "can't balance without removing a cleared line";
pub const NOT_A_NUMBER: &str = "the amount isn't a plain decimal number";
pub const NOT_TWO_FIELDS: &str = "the line isn't a group and an amount with one comma between them";

/// The command's exit code, standard output and standard error.
pub type Outcome = (i32, String, String);

pub fn clean() -> Outcome {
    (0, "every group balances\n".into(), "".into())
}

pub fn to_mend(report: &str) -> Outcome {
    (1, report.into(), "".into())
}

pub fn refusal(message: &str) -> Outcome {
    (2, "".into(), format!("reconcile: {message}\n"))
}

/// The outcome for the example, with this remedy for cards and this note after the one for wires.
pub fn example_outcome(cards_remedy: &str, wires_note: &str) -> Outcome {
    to_mend(&format!(
        "line 14 \"fx,1.005\": the amount has more than two decimal places\n\
         group \"cards\" nets to 10.00: {cards_remedy}\n\
         group \"wires\" nets to -18.00: remove lines 11, 13{wires_note}\n"
    ))
}

pub fn reconcile(args: &[&str]) -> Outcome {
    outcome(command().args(args))
}

/// Returns what's printed, having checked that the command exits with 1 within ten seconds.
pub fn report_soon(args: &[&str]) -> String {
    let (code, report, errors) = reconcile_within(10, args, "");
    assert_eq!((code, &*errors), (1, ""));
    report
}

/// Runs the command, and fails the test if it hasn't ended in time. Its standard input is a pipe
/// that's sent `input` and then left open.
pub fn reconcile_within(seconds: u64, args: &[&str], input: &str) -> Outcome {
    let deadline = Instant::now() + Duration::from_secs(seconds);
    let mut command = command();
    command.args(args).stdin(Stdio::piped()).stdout(Stdio::piped()).stderr(Stdio::piped());
    let mut child = command.spawn().unwrap();
    child.stdin.as_ref().unwrap().write_all(input.as_bytes()).unwrap();

    // A long report would fill its pipe and block the command, so it's read as it comes.
    let (stdout, stderr) = (child.stdout.take().unwrap(), child.stderr.take().unwrap());
    let report = thread::spawn(|| io::read_to_string(stdout).unwrap());
    let errors = thread::spawn(|| io::read_to_string(stderr).unwrap());
    while Instant::now() < deadline {
        if let Some(status) = child.try_wait().unwrap() {
            return (status.code().unwrap(), report.join().unwrap(), errors.join().unwrap());
        }
        thread::sleep(Duration::from_millis(2));
    }
    child.kill().unwrap();
    child.wait().unwrap();
    panic!("no answer to {args:?} in {seconds} seconds");
}

pub fn command() -> Command {
    Command::new(env!("CARGO_BIN_EXE_reconcile"))
}

pub fn outcome(command: &mut Command) -> Outcome {
    let output = command.output().unwrap();
    let text = |bytes| String::from_utf8(bytes).unwrap();
    (output.status.code().unwrap(), text(output.stdout), text(output.stderr))
}

/// Writes a batch file, and returns its path. Tests run side by side, so each needs its own name.
pub fn batch_file(name: &str, contents: impl AsRef<[u8]>) -> String {
    let path = format!("{}/{name}.csv", env!("CARGO_TARGET_TMPDIR"));
    fs::write(&path, contents).unwrap();
    path
}

pub fn decimal(cents: i64) -> String {
    format!("{}{}.{:02}", if cents < 0 { "-" } else { "" }, cents.abs() / 100, cents.abs() % 100)
}

pub fn group(name: &str, legs: &[i64]) -> String {
    legs.iter().map(|&cents| format!("{name},{}\n", decimal(cents))).collect()
}

/// Repeatable amounts, in cents from `low` up to but not including `high`.
pub fn amounts(count: usize, low: i64, high: i64) -> Vec<i64> {
    let mut state = count as u64;
    let mut next = || {
        state = state.wrapping_mul(6364136223846793005).wrapping_add(1442695040888963407);
        low + (state >> 16) as i64 % (high - low)
    };
    (0..count).map(|_| next()).collect()
}

pub fn with_balancing_debit(mut credits: Vec<i64>) -> Vec<i64> {
    credits.push(-credits.iter().sum::<i64>());
    credits
}

/// A group of 200 legs that no search will finish.
/// Leg k is 7^(k+20) mod 100000000000031 cents, as a debit where k is odd.
pub fn hard_legs() -> Vec<i64> {
    let power = |n| (0..n).fold(1, |product, _| product * 7 % 100_000_000_000_031);
    (1..=200).map(|k| if k % 2 == 1 { -power(k + 20) } else { power(k + 20) }).collect()
}

pub fn shuffled<T: Clone + Ord>(items: &[T]) -> Vec<T> {
    let mut keyed: Vec<_> = amounts(items.len(), 0, 1 << 40).into_iter().zip(items).collect();
    keyed.sort();
    keyed.into_iter().map(|(_, item)| item.clone()).collect()
}

/// Returns "3, 6".
pub fn listed(lines: &[usize]) -> String {
    lines.iter().map(usize::to_string).collect::<Vec<_>>().join(", ")
}
