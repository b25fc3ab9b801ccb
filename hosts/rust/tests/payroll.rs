//! Runs the command on payrolls that have an everyday mistake.
mod common;

use common::*;

fn credits(count: i64) -> Vec<i64> {
    (1..=count).map(|line| 200_000 + line * 7919 % 190_001).collect()
}

/// Returns the legs with their last, the debit, at the top, in the middle and where it was.
fn with_debit_anywhere(legs: &[i64]) -> [Vec<i64>; 3] {
    [0, legs.len() / 2, legs.len() - 1].map(|at| {
        let mut moved = legs.to_vec();
        moved[at..].rotate_right(1);
        moved
    })
}

fn assert_all_go(name: &str, legs: &[i64], net: &str) {
    let all: Vec<usize> = (1..=legs.len()).collect();
    let expected = format!("group \"pay\" nets to {net}: remove lines {}\n", listed(&all));
    for moved in with_debit_anywhere(legs) {
        assert_eq!(report_soon(&[&batch_file(name, group("pay", &moved))]), expected);
    }
}

#[test]
fn a_payroll_with_one_wrong_sign_loses_every_line() {
    for (count, line, net) in [(300, 150, "-4956.88"), (2000, 1000, "-6579.18")] {
        let mut legs = with_balancing_debit(credits(count));
        legs[line - 1] *= -1;
        assert_all_go("wrong-sign", &legs, net);
    }
}

#[test]
fn a_payroll_with_a_refund_and_a_debit_a_cent_out_loses_every_line() {
    let mut legs = [credits(300), vec![-86_688_267]].concat();
    legs[149] = -5000;
    assert_all_go("refund", &legs, "-0.01");
}

/// The least total weight of some credits that make `target`, where each weighs `weight`.
fn lightest(credits: &[i64], target: i64, weight: i16) -> Option<i16> {
    const NEVER: i16 = i16::MAX / 2;
    let mut best = vec![NEVER; usize::try_from(target).ok()? + 1];
    best[0] = 0;
    let mut before = best.clone();
    for &cents in credits.iter().filter(|&&cents| cents <= target) {
        before.copy_from_slice(&best);
        for (cell, without) in best[cents as usize..].iter_mut().zip(&before) {
            *cell = without.saturating_add(weight).min(*cell);
        }
    }
    best.pop().filter(|&total| total < NEVER / 2)
}

/// The fewest legs to remove from these credits, their one small debit and their large one.
fn fewest_to_remove(credits: &[i64], small: i64, large: i64) -> usize {
    let net = credits.iter().sum::<i64>() + small + large;
    let all = credits.len() as i16 + 2;
    let keeping_both = lightest(credits, net, 1);
    let keeping_large = lightest(credits, net - small, 1).map(|removed| removed + 1);
    let keeping_small = lightest(credits, -small, -1).map(|kept| all - 1 + kept);
    [keeping_both, keeping_large, keeping_small].into_iter().flatten().fold(all, i16::min) as usize
}

/// Checks the payroll with its debit in each place, and once with all of its signs the other way.
fn assert_fewest_go(name: &str, credits: &[i64], small: i64, large: i64) {
    let fewest = fewest_to_remove(credits, small, large);
    let legs = [shuffled(&[credits, &[small]].concat()), vec![large]].concat();
    let negated = legs.iter().map(|cents| -cents).collect();
    for moved in with_debit_anywhere(&legs).into_iter().chain([negated]) {
        let report = report_soon(&[&batch_file(name, group("pay", &moved))]);
        let (_, lines) = report.trim_end().split_once("remove lines ").unwrap();
        let removed: Vec<i64> =
            lines.split(", ").map(|line| moved[line.parse::<usize>().unwrap() - 1]).collect();
        assert_eq!(removed.iter().sum::<i64>(), moved.iter().sum(), "{small} and {large}");
        assert_eq!(removed.len(), fewest, "{small} and {large}");
    }
}

/// Where pay varies widely, the small debit may be the sum of dozens of credits, which then stay.
fn drawn_payrolls() -> impl Iterator<Item = Vec<i64>> {
    [60, 300, 2000].into_iter().flat_map(|count| {
        let grades = amounts(count, 0, 4).into_iter();
        [
            amounts(count, 200_000, 390_000),
            amounts(count, 150_000, 900_000),
            amounts(count, 10_000, 500_000),
            amounts(count, 500, 9000).iter().map(|dollars| dollars * 100).collect(),
            grades.map(|grade| [215_033, 287_512, 342_099, 760_025][grade as usize]).collect(),
        ]
    })
}

#[test]
fn any_payroll_with_one_wrong_sign_gets_the_right_answer_soon() {
    for mut credits in drawn_payrolls() {
        let debit = -credits.iter().sum::<i64>();
        credits.sort();
        let mistyped = credits.remove(credits.len() * 3 / 4);
        assert_fewest_go("any-wrong-sign", &credits, -mistyped, debit);
    }
}

#[test]
fn any_payroll_with_a_refund_and_a_debit_a_cent_out_gets_the_right_answer_soon() {
    for credits in drawn_payrolls() {
        for (refund, slip) in [(5000, 1), (250_000, -1)] {
            let debit = refund - credits.iter().sum::<i64>() + slip;
            assert_fewest_go("any-refund", &credits, -refund, debit);
        }
    }
}
