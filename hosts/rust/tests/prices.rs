//! Runs the command on groups whose legs are all at a few prices.
mod common;

use common::*;

const PRICES: [i64; 3] = [999, 1999, 4999];
const STUCK: &str = "can't balance without removing a cleared line";

/// Charges at these prices in turn, each followed by its reversal.
fn pairs(count: usize, prices: &[i64]) -> Vec<i64> {
    prices.iter().cycle().take(count).flat_map(|&price| [price, -price]).collect()
}

#[test]
fn clearing_the_stray_among_three_hundred_pairs_leaves_them_stuck() {
    let legs = [pairs(300, &PRICES), vec![1234]].concat();
    let path = batch_file("stray", group("subs", &legs));
    assert_eq!(report_soon(&[&path]), "group \"subs\" nets to 12.34: remove line 601\n");
    assert_eq!(
        report_soon(&["--clear", "601", &path]),
        format!("group \"subs\" nets to 12.34: {STUCK}\n")
    );
}
