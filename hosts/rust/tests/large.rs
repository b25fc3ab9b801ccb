//! Large batches, and the shapes of group that a plain search would never finish.
mod common;

use common::*;
use std::time::Duration;
use stet_imbalance::{find_imbalances, stet, Imbalance, Remedy};

fn imbalances(name: &str, contents: String) -> Vec<Imbalance> {
    let path = batch_file(name, contents);
    let limits = stet::Limits::new().time(Duration::from_secs(60));
    let report = stet::block_on(limits.over(find_imbalances(&path))).unwrap();
    assert_eq!(report.unparsed, []);
    report.imbalances
}

fn lines_to_remove(imbalance: Imbalance) -> Vec<i64> {
    let Remedy::Remove(lines) = imbalance.remedy else { panic!("{imbalance:?}") };
    lines
}

/// Returns the lines to remove from a batch of one group, having checked that they balance it.
fn removed(name: &str, legs: &[i64]) -> Vec<i64> {
    let lines = lines_to_remove(imbalances(name, group("g", legs)).remove(0));
    let sum: i64 = lines.iter().map(|&line| legs[line as usize - 1]).sum();
    assert_eq!(sum, legs.iter().sum());
    lines
}

#[test]
fn a_million_lines_in_small_groups() {
    let mut contents = String::new();
    for (at, &cents) in amounts(250_000, 100, 1_000_000).iter().enumerate() {
        let stray = if at % 10 == 0 { 7 } else { 0 };
        contents += &group(&format!("g{at}"), &[cents, 25, stray, -cents - 25]);
    }

    let found: Vec<_> =
        imbalances("small-groups", contents).into_iter().map(lines_to_remove).collect();
    assert_eq!(found, (0..25_000).map(|at| vec![at * 40 + 3]).collect::<Vec<_>>());
}

#[test]
fn one_mistyped_leg_among_a_million() {
    let credits = amounts(500_000, 1, 1 << 44);
    let mut legs: Vec<i64> = credits.iter().flat_map(|&cents| [cents, -cents]).collect();
    legs[999_000] += 123_456_789;
    assert_eq!(removed("mistyped", &legs), [999_001, 999_002]);
}

#[test]
fn six_stray_legs_among_two_hundred() {
    let mut legs = with_balancing_debit(amounts(193, -(1 << 46), 1 << 46));
    legs.extend(amounts(6, -(1 << 46), 1 << 46));
    assert_eq!(removed("strays", &legs), [195, 196, 197, 198, 199, 200]);
}

#[test]
fn a_payroll_with_a_slip_balances_only_when_it_is_empty() {
    for slip in [900, -900] {
        let mut legs = with_balancing_debit(amounts(100_000, 100_000, 300_000));
        legs[50_000] += slip;
        assert_eq!(removed("payroll", &legs).len(), legs.len());
    }
}

#[test]
fn subscriptions_at_three_prices() {
    let prices = amounts(300, 0, 3).into_iter().map(|tier| [999, 1999, 4999][tier as usize]);
    let mut legs = with_balancing_debit(prices.collect());

    // Each price is a cent short of a multiple of 10.00, so only 40 of them can make up 999.60.
    legs[300] += 99_960;
    assert_eq!(removed("subscriptions", &legs).len(), 40);
}

#[test]
fn half_a_million_charges_at_one_price_are_sent_twice() {
    let mut legs = with_balancing_debit(vec![999; 500_000]);
    legs.extend(vec![999; 500_000]);
    assert!(removed("sent-twice", &legs).into_iter().eq(1..=500_000));
}

#[test]
fn any_number_of_legs_at_one_price_can_go() {
    for price in [999, -999] {
        for extra in [1, 1000, 600_000, 999_999] {
            for total_at in [0, 1_000_000] {
                let mut legs = vec![price; 1_000_000];
                legs.insert(total_at, -price * (1_000_000 - extra));
                let first = if total_at == 0 { 2 } else { 1 };
                assert!(removed("one-price", &legs).into_iter().eq(first..first + extra));
            }
        }
    }
}

#[test]
fn a_payroll_with_one_credit_far_too_large() {
    let mut legs = with_balancing_debit(amounts(100_000, 100_000, 300_000));
    legs[50_000] += 5_000_001;

    // That credit is itself above the net, and 16 of the others are at most 48,000.00.
    assert_eq!(removed("outlier", &legs).len(), 17);
}

#[test]
fn a_payroll_with_two_debits_gives_up_the_smaller() {
    let credits = amounts(500, 100_000, 300_000);
    let mut legs = with_balancing_debit(credits[..300].to_vec());
    legs.extend(with_balancing_debit(credits[300..].to_vec()));
    legs[0] += 900;

    let lines = removed("two-debits", &legs);
    assert!(lines.contains(&502) && !lines.contains(&301));
}

#[test]
fn an_odd_cent_among_whole_dollars() {
    let credits = amounts(1000, 10, 3000).into_iter().map(|dollars| dollars * 100);
    let mut legs = with_balancing_debit(credits.collect());
    legs[500] += 500_001;
    assert_eq!(removed("odd-cent", &legs).len(), legs.len());
}

/// Credits that are all multiples of one unit, such as a dollar, a nickel or a single price.
fn round_credits(count: usize) -> [Vec<i64>; 4] {
    [(100, 3000), (5, 20_000), (2500, 40), (999, 2)]
        .map(|(unit, most)| amounts(count, 1, most).iter().map(|units| units * unit).collect())
}

#[test]
fn any_slip_that_the_round_amounts_cannot_make_up_takes_every_leg() {
    for credits in round_credits(20_000) {
        let third = credits[..credits.len() / 3].iter().sum::<i64>();
        let most = credits.iter().max().unwrap();
        for at in [0, credits.len() / 2, credits.len() - 1, credits.len()] {
            for slip in [1, -1, 2 * most + 1, third + 2] {
                let mut legs = with_balancing_debit(credits.clone());
                legs[at] += slip;
                assert_eq!(removed("round", &legs).len(), legs.len(), "{slip} at {at}");
            }
        }
    }
}

#[test]
fn a_few_slips_among_round_amounts_go_with_the_smaller_of_two_debits() {
    for credits in round_credits(1000) {
        for slips in [&[0][..], &[999], &[10, 700], &[1, 300, 600, 900]] {
            let mut legs = credits.clone();
            legs.extend([&credits[..600], &credits[600..]].map(|part| -part.iter().sum::<i64>()));
            slips.iter().for_each(|&at| legs[at] += 1);

            let lines = removed("round-debits", &legs);
            assert!(slips.iter().all(|&at| lines.contains(&(at as i64 + 1))));
            assert!(lines.contains(&1002) && !lines.contains(&1001));
        }
    }
}

#[test]
fn thirty_six_unrelated_legs_with_a_slip() {
    let mut legs = with_balancing_debit(amounts(35, -(1 << 46), 1 << 46));
    legs[0] += 9;
    assert_eq!(removed("unrelated", &legs).len(), 36);
}

#[test]
fn a_time_limit_stops_a_group_that_is_too_hard() {
    let path = batch_file("too-hard", group("hard", &hard_legs()));
    let limits = stet::Limits::new().time(Duration::from_millis(200));
    let result = stet::block_on(limits.over(find_imbalances(&path)));
    assert!(
        matches!(result, Err(stet::Error::Call(stop)) if stop.kind == stet::ErrorKind::TimedOut)
    );
}
