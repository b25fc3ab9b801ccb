//! Runs the command with `--suspects`.
mod common;

use common::*;

#[test]
fn prints_the_other_suspects_in_the_example() {
    let expected =
        example_outcome("remove line 6 (other suspects: line 9)", " (no other suspects)");
    assert_eq!(reconcile(&["--suspects", EXAMPLE]), expected);
    assert_eq!(reconcile(&["--suspects", EXAMPLE, "60"]), expected);
}

#[test]
fn a_stuck_group_is_printed_without_suspects() {
    let args = ["--clear", "9,6,6", "--suspects", "--clear", "2", EXAMPLE];
    assert_eq!(reconcile(&args), example_outcome(STUCK, " (no other suspects)"));
}

#[test]
fn each_round_of_clearing_gives_the_next_answer() {
    let legs = "-5.00 5.00 -7.00 7.09 -4.91 4.91 0 7.00 -3.00 -4.00 x".split(' ');
    let path = batch_file("checking", legs.map(|leg| format!("a,{leg}\n")).collect::<String>());
    for (clear, between) in [
        (&[][..], "remove lines 2, 5 (other suspects: lines 3, 4)"),
        (&["--clear", "2"], "remove lines 3, 4 (no other suspects)"),
        (&["--clear", "2,3"], "remove lines 4, 9, 10 (no other suspects)"),
        (&["--clear", "2,4"], STUCK),
    ] {
        let expected = format!(
            "line 11 \"a,x\": the amount isn't a plain decimal number\n\
             group \"a\" nets to 0.09: {between} (mend unparsed line 11 first)\n"
        );
        assert_eq!(reconcile(&[&["--suspects"], clear, &[&path]].concat()), to_mend(&expected));
    }
}

#[test]
fn a_balanced_group_is_clean_whatever_is_asked() {
    let path = batch_file("clean-cleared", "a,1.00\na,-1.00\n");
    assert_eq!(reconcile(&["--suspects", "--clear", "1", &path]), clean());
}

#[test]
fn the_option_may_be_repeated_but_is_not_recognized_after_the_file() {
    let path = batch_file("repeated-option", "a,1.00\n");
    assert_eq!(
        reconcile(&["--suspects", "--suspects", &path]),
        to_mend("group \"a\" nets to 1.00: remove line 1 (no other suspects)\n")
    );
    assert_eq!(
        reconcile(&[&path, "--suspects"]),
        refusal("\"--suspects\" isn't a time limit in whole seconds")
    );
}

/// Checks the lines to remove and the other suspects for one group of these whole amounts.
fn assert_suspects(name: &str, legs: &[i64], options: &[&str], removed: &str, others: &[usize]) {
    let path = batch_file(name, legs.iter().map(|leg| format!("p,{leg}\n")).collect::<String>());
    let net: i64 = legs.iter().sum();
    let expected = format!(
        "group \"p\" nets to {net}.00: remove {removed} (other suspects: lines {})\n",
        listed(others)
    );

    let report = report_soon(&[&["--suspects"], options, &[&path]].concat());
    assert!(report == expected, "{name} printed {report:.200}");
}

/// Pairs of legs from 101 on, of which the last is one too large.
fn pairs_with_a_slip(count: i64) -> Vec<i64> {
    let mut legs: Vec<i64> = (101..101 + count / 2).flat_map(|k| [-k, k]).collect();
    *legs.last_mut().unwrap() += 1;
    legs
}

#[test]
fn nearly_every_leg_is_a_suspect_where_any_pair_of_neighbors_would_do() {
    for count in [10_000, 1_000_000] {
        let others: Vec<_> =
            (1..=count).filter(|line| ![1, 4, 2, count - 3].contains(line)).collect();
        assert_suspects("neighbors", &pairs_with_a_slip(count as i64), &[], "lines 1, 4", &others);
    }
}

#[test]
fn a_million_legs_that_lose_one_line() {
    let mut legs = vec![5; 999_999];
    legs.push(-5 * 999_998);
    let others: Vec<_> = (3..1_000_000).collect();
    assert_suspects("one-of-many", &legs, &["--clear", "1"], "line 2", &others);

    let mut legs: Vec<_> = amounts(499_998, 8, 1 << 40).iter().flat_map(|&k| [k, -k]).collect();
    legs.extend([7, 7, -7, 7, -7]);
    assert_suspects("one-of-few", &legs, &[], "line 999997", &[999_998, 1_000_000]);
}
