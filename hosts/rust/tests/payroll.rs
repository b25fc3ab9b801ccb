//! Runs the command on payrolls that have an everyday mistake.
mod common;

use common::*;

fn credits(count: i64) -> Vec<i64> {
    (1..=count).map(|line| 200_000 + line * 7919 % 190_001).collect()
}

/// Returns the legs with their last, the debit, at the top, in the middle and where it was.
fn with_debit_anywhere(legs: &[i64]) -> [Vec<i64>; 3] {
    [0, legs.len() / 2, legs.len() - 1].map(|at| {
        let mut moved = legs.to_vec();
        moved[at..].rotate_right(1);
        moved
    })
}

fn assert_all_go(name: &str, legs: &[i64], net: &str) {
    let all: Vec<usize> = (1..=legs.len()).collect();
    let expected = format!("group \"pay\" nets to {net}: remove lines {}\n", listed(&all));
    for moved in with_debit_anywhere(legs) {
        assert_eq!(report_soon(&[&batch_file(name, group("pay", &moved))]), expected);
    }
}

#[test]
fn a_payroll_with_one_wrong_sign_loses_every_line() {
    for (count, line, net) in [(300, 150, "-4956.88"), (2000, 1000, "-6579.18")] {
        let mut legs = with_balancing_debit(credits(count));
        legs[line - 1] *= -1;
        assert_all_go("wrong-sign", &legs, net);
    }
}

#[test]
fn a_payroll_with_a_refund_and_a_debit_a_cent_out_loses_every_line() {
    let mut legs = [credits(300), vec![-86_688_267]].concat();
    legs[149] = -5000;
    assert_all_go("refund", &legs, "-0.01");
}
