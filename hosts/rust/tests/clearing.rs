//! Runs the command with lines cleared.
mod common;

use common::*;

#[test]
fn clearing_a_line_gives_the_next_answer() {
    let next = example_outcome("remove line 9", "");
    assert_eq!(reconcile(&["--clear", "6", EXAMPLE]), next);
    assert_eq!(reconcile(&["--clear", "006", EXAMPLE, "60"]), next);
    assert_eq!(reconcile(&["--clear", "9,2", "--clear", "6", EXAMPLE]), example_outcome(STUCK, ""));
}

#[test]
fn the_lowest_number_that_is_not_a_leg_is_refused() {
    for (list, lowest) in [
        ("99,6,14", "14"),
        ("1", "1"),
        ("15", "15"),
        ("0", "0"),
        ("99999999999999999999,14", "14"),
        ("100000000000000000000,099999999999999999999,6", "99999999999999999999"),
    ] {
        let expected = refusal(&format!("line {lowest} can't be cleared, since it isn't a leg"));
        assert_eq!(reconcile(&["--clear", list, EXAMPLE]), expected);
        assert_eq!(reconcile(&["--clear", list, EXAMPLE, "60"]), expected);
    }
}

#[test]
fn a_bad_or_missing_list_exits_with_two() {
    for list in ["6,,9", "-6", "+6", "", "6,", "6, 9", "6.0", "٦", "--clear", EXAMPLE] {
        let expected = refusal(&format!("{list:?} isn't a list of line numbers, such as 6,11"));
        assert_eq!(reconcile(&["--clear", list, EXAMPLE]), expected);
    }
    assert_eq!(reconcile(&["--clear"]), refusal("--clear needs a list of line numbers"));
}

#[test]
fn an_unknown_option_exits_with_two() {
    for option in ["--suspect", "--clear=6", "--"] {
        assert_eq!(reconcile(&[option, EXAMPLE]), refusal(&format!("{option:?} isn't an option")));
    }
}

#[test]
fn a_group_whose_only_leg_is_cleared_is_stuck() {
    let expected = format!("group \"a\" nets to 1.00: {STUCK}\n");
    let path = batch_file("one-cleared", "a,1.00\n");
    assert_eq!(reconcile(&["--clear", "1", &path]), to_mend(&expected));
}

#[test]
fn a_group_whose_only_odd_cents_are_cleared_is_stuck_and_not_undecided() {
    let pairs: String = (1..=1000).map(|k| format!("w,-{k}\nw,{k}\n")).collect();
    let path = batch_file("odd-cleared", format!("w,0.37\n{pairs}"));
    let expected = format!("group \"w\" nets to 0.37: {STUCK}\n");
    assert_eq!(report_soon(&["--clear", "1", &path, "10"]), expected);
}
