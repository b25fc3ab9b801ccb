//! Runs the command on groups whose legs are all at a few prices.
mod common;

use common::*;
use std::collections::{HashMap, HashSet};

const PRICES: [i64; 3] = [999, 1999, 4999];

/// Charges at these prices in turn, each followed by its reversal.
fn pairs(count: usize, prices: &[i64]) -> Vec<i64> {
    prices.iter().cycle().take(count).flat_map(|&price| [price, -price]).collect()
}

#[test]
fn clearing_the_stray_among_three_hundred_pairs_leaves_them_stuck() {
    let legs = [pairs(300, &PRICES), vec![1234]].concat();
    let path = batch_file("stray", group("subs", &legs));
    assert_eq!(report_soon(&[&path]), "group \"subs\" nets to 12.34: remove line 601\n");
    assert_eq!(
        report_soon(&["--clear", "601", &path]),
        format!("group \"subs\" nets to 12.34: {STUCK}\n")
    );
}

/// Calls `visit` with each way to make `target` from `most` or fewer legs at each price, as a count
/// for each. A count is negative for reversals, since a smallest set never has both.
fn each_mix(prices: &[i64], most: i64, target: i64, mix: &[i64], visit: &mut impl FnMut(&[i64])) {
    let price = prices[mix.len()];
    if mix.len() + 1 < prices.len() {
        for count in -most..=most {
            each_mix(prices, most, target - count * price, &[mix, &[count]].concat(), visit);
        }
    } else if target % price == 0 {
        visit(&[mix, &[target / price]].concat());
    }
}

/// Returns every smallest set that has the earliest lines for its mix of prices, earliest first.
fn smallest_sets(legs: &[i64], prices: &[i64], most: i64) -> Vec<Vec<usize>> {
    let mut lines_of = HashMap::<i64, Vec<usize>>::new();
    for (at, &cents) in legs.iter().enumerate() {
        lines_of.entry(cents).or_default().push(at + 1);
    }

    let mut sets = vec![];
    each_mix(prices, most, legs.iter().sum(), &[], &mut |mix| {
        let mut set = vec![];
        for (price, &count) in prices.iter().zip(mix) {
            let lines = &lines_of[&if count < 0 { -price } else { *price }];
            let Some(earliest) = lines.get(..count.unsigned_abs() as usize) else { return };
            set.extend(earliest);
        }
        set.sort();
        sets.push(set);
    });
    let least = sets.iter().map(Vec::len).min();
    sets.retain(|set| Some(set.len()) == least);
    sets.sort();
    sets
}

fn expected_report(legs: &[i64], prices: &[i64], most: i64) -> String {
    let remedy = match smallest_sets(legs, prices, most).first() {
        Some(set) => format!("remove lines {}", listed(set)),
        None => STUCK.into(),
    };
    format!("group \"subs\" nets to {}: {remedy}\n", decimal(legs.iter().sum()))
}

const PRICE_LISTS: [&[i64]; 4] =
    [&PRICES, &[1237, 2741, 6113], &[9900, 49_900, 199_900], &[499, 999, 1499, 2999]];

#[test]
fn any_cleared_stray_among_a_few_prices_gets_the_right_answer_soon() {
    for prices in PRICE_LISTS {
        for (round, stray) in amounts(6 + prices.len(), -3000, 3000).into_iter().enumerate() {
            let mut legs = pairs(300, prices);
            match round % 3 {
                0 => legs.sort(),
                1 => legs = shuffled(&legs),
                _ => {}
            }
            legs.push(stray);
            let path = batch_file("any-stray", group("subs", &legs));
            let expected = expected_report(&legs, prices, 300 / prices.len() as i64);
            assert_eq!(report_soon(&["--clear", "601", &path]), expected, "{prices:?}");
        }
    }
}

#[test]
fn charges_whose_debit_is_a_third_short_all_go() {
    let legs = [PRICES.repeat(333), vec![-1_700_000]].concat();
    let all: Vec<usize> = (1..=1000).collect();
    assert_eq!(
        report_soon(&[&batch_file("short-debit", group("subs", &legs))]),
        format!("group \"subs\" nets to 9630.01: remove lines {}\n", listed(&all))
    );
}

fn with_charges_sent_again(count: usize, again: usize, prices: &[i64]) -> Vec<i64> {
    pairs(count, prices).into_iter().chain(prices.iter().copied().cycle().take(again)).collect()
}

#[test]
fn the_first_of_the_charges_that_were_sent_twice_go() {
    for (count, again, net) in
        [(1000, 50, "1309.50"), (10_000, 50, "1309.50"), (50_000, 10, "249.90")]
    {
        let legs = with_charges_sent_again(count, again, &PRICES);
        let odd_lines: Vec<usize> = (1..2 * again).step_by(2).collect();
        assert_eq!(
            report_soon(&[&batch_file("sent-again", group("subs", &legs))]),
            format!("group \"subs\" nets to {net}: remove lines {}\n", listed(&odd_lines))
        );
    }
}

#[test]
fn any_few_duplicates_at_a_few_prices_get_the_right_answer_soon() {
    for prices in PRICE_LISTS {
        for (count, again) in [(1000, 50), (10_000, 50), (10_000, 23), (50_000, 10), (50_000, 6)] {
            let legs = with_charges_sent_again(count, again, prices);
            let mut sorted = legs.clone();
            sorted.sort();
            let reversed = legs.iter().rev().map(|cents| -cents).collect();
            for legs in [shuffled(&legs), sorted, reversed] {
                let path = batch_file("any-again", group("subs", &legs));
                let expected = expected_report(&legs, prices, again as i64);
                assert_eq!(report_soon(&[&path]), expected, "{again} of {count} at {prices:?}");
            }
        }
    }
}

#[test]
fn the_suspects_for_duplicates_are_the_legs_like_those_in_a_smallest_set() {
    for prices in PRICE_LISTS {
        let legs = shuffled(&with_charges_sent_again(10_000, 50, prices));
        let sets = smallest_sets(&legs, prices, 50);
        let in_a_set: HashSet<i64> = sets.iter().flatten().map(|line| legs[line - 1]).collect();
        let others: Vec<usize> = (1..=legs.len())
            .filter(|line| in_a_set.contains(&legs[line - 1]) && !sets[0].contains(line))
            .collect();

        let report = report_soon(&["--suspects", &batch_file("like", group("subs", &legs))]);
        let ending = format!("{} (other suspects: lines {})\n", listed(&sets[0]), listed(&others));
        assert!(report.ends_with(&format!("remove lines {ending}")), "{report:.400}");
    }
}
