//! Runs the built `reconcile` command.
mod common;

use common::batch_file;
use std::process::Command;

/// Returns the exit code, the standard output and the standard error.
fn reconcile(args: &[&str]) -> (i32, String, String) {
    let output = Command::new(env!("CARGO_BIN_EXE_reconcile")).args(args).output().unwrap();
    let text = |bytes| String::from_utf8(bytes).unwrap();
    (output.status.code().unwrap(), text(output.stdout), text(output.stderr))
}

#[test]
fn prints_what_to_mend_in_the_example() {
    let expected = "line 14 \"fx,1.005\": the amount has more than two decimal places\n\
                    group \"cards\" nets to 10.00: remove line 6\n\
                    group \"wires\" nets to -18.00: remove lines 11, 13\n";
    assert_eq!(reconcile(&["../../examples/nightly.csv"]), (1, expected.into(), "".into()));
}

#[test]
fn a_clean_batch_exits_with_zero() {
    let path = batch_file("clean", "a,0.05\na,-0.05\n");
    assert_eq!(reconcile(&[&path, "60"]), (0, "every group balances\n".into(), "".into()));
}

#[test]
fn a_missing_file_exits_with_two() {
    let expected = "reconcile: \"absent.csv\": no such file or folder\n";
    assert_eq!(reconcile(&["absent.csv"]), (2, "".into(), expected.into()));
}
