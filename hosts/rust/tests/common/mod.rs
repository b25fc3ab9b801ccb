#![allow(dead_code)] // Each test file compiles this module, and none of them calls all of it.

use std::{fs, process::Command};

pub const EXAMPLE: &str = "../../examples/nightly.csv";

/// Returns the exit code, the standard output and the standard error.
pub fn reconcile(args: &[&str]) -> (i32, String, String) {
    outcome(command().args(args))
}

pub fn command() -> Command {
    Command::new(env!("CARGO_BIN_EXE_reconcile"))
}

pub fn outcome(command: &mut Command) -> (i32, String, String) {
    let output = command.output().unwrap();
    let text = |bytes| String::from_utf8(bytes).unwrap();
    (output.status.code().unwrap(), text(output.stdout), text(output.stderr))
}

/// Writes a batch file, and returns its path. Tests run side by side, so each needs its own name.
pub fn batch_file(name: &str, contents: impl AsRef<[u8]>) -> String {
    let path = format!("{}/{name}.csv", env!("CARGO_TARGET_TMPDIR"));
    fs::write(&path, contents).unwrap();
    path
}

/// Repeatable amounts, in cents from `low` up to but not including `high`.
pub fn amounts(count: usize, low: i64, high: i64) -> Vec<i64> {
    let mut state = count as u64;
    let mut next = || {
        state = state.wrapping_mul(6364136223846793005).wrapping_add(1442695040888963407);
        low + (state >> 16) as i64 % (high - low)
    };
    (0..count).map(|_| next()).collect()
}

pub fn with_balancing_debit(mut credits: Vec<i64>) -> Vec<i64> {
    credits.push(-credits.iter().sum::<i64>());
    credits
}
