//! Calls the library as the reconciliation tool would, on real files.
mod common;

use common::*;
use std::{thread, time::Duration};
use stet_imbalance::stet::{block_on, Error};
use stet_imbalance::*;

#[test]
fn a_report_has_the_imbalances_and_the_unparsed_lines() {
    let path = batch_file("mixed", b"a,-0.05\r\nb,2\r\na,0.05\r\nb,-2\r\nb,2\r\nc,1.005\r\n\xff,1");
    let report = block_on(find_imbalances(&path)).unwrap();
    assert_eq!(
        report.imbalances,
        [Imbalance {
            group: "b".into(),
            net_cents: 200,
            remedy: Remedy::Remove(vec![2]),
            other_suspects: Suspects::NotAsked,
            unparsed_lines: vec![]
        }]
    );

    let too_many_places = LineError::BadAmount(AmountError::TooManyPlaces);
    assert_eq!(
        report.unparsed,
        [
            UnparsedLine { line: 6, text: "c,1.005".into(), reason: too_many_places },
            UnparsedLine { line: 7, text: "\u{fffd},1".into(), reason: LineError::BadGroup },
        ]
    );
}

#[test]
fn a_net_may_be_larger_than_any_amount() {
    let path = batch_file("huge", "a,-92233720368547758.07\n".repeat(3));
    let report = block_on(find_imbalances(&path)).unwrap();
    assert_eq!(report.imbalances[0].net_cents, -3 * i128::from(i64::MAX));
}

#[test]
fn a_file_that_cannot_be_read_is_a_failure() {
    let reason = |path| block_on(find_imbalances(path)).unwrap_err().failed().unwrap().reason;
    assert_eq!(reason("no-such-batch.csv"), SystemFsError::Missing);
    assert_eq!(reason(env!("CARGO_TARGET_TMPDIR")), SystemFsError::IsFolder);
}

#[test]
fn amounts_are_exact_and_never_rounded() {
    assert_eq!(parse_cents("-0.05").unwrap(), -5);
    assert!(matches!(parse_cents("0.050"), Err(Error::Failed(AmountError::TooManyPlaces))));
}

#[test]
fn threads_reconcile_their_own_batches_at_the_same_time() {
    thread::scope(|scope| {
        for pairs in 1..=8 {
            scope.spawn(move || {
                let contents = "a,1\na,-1\n".repeat(pairs * 500) + "a,0.07";
                let path = batch_file(&format!("thread-{pairs}"), contents);
                let report = block_on(find_imbalances(&path)).unwrap();
                assert_eq!(
                    report.imbalances[0].remedy,
                    Remedy::Remove(vec![pairs as i64 * 1000 + 1])
                );
            });
        }
    });
}

#[test]
fn threads_search_one_file_at_the_same_time_with_their_own_limits() {
    let path = batch_file("shared", group("hard", &hard_legs()) + "easy,1");
    let file = block_on(BatchFile::read(&path)).unwrap();
    thread::scope(|scope| {
        for limit in [0, 50, 100, 200].map(Duration::from_millis) {
            let file = &file;
            scope.spawn(move || {
                let report = file.find_imbalances_within(limit.into()).unwrap();
                let remedies: Vec<_> = report.imbalances.into_iter().map(|it| it.remedy).collect();
                assert_eq!(remedies, [Remedy::Undecided, Remedy::Remove(vec![201])]);
            });
        }
    });
}

#[test]
fn one_file_can_be_asked_again_with_more_lines_cleared() {
    let file = block_on(BatchFile::read(&batch_file("rounds", "a,1\na,1\na,-1\na,x"))).unwrap();
    let clear = |lines: &[i64]| {
        let options = Options { cleared_lines: lines.into(), ..Options::with_defaults() };
        file.find_imbalances_with(&options).map(|mut report| report.imbalances.remove(0))
    };

    assert_eq!(clear(&[]).unwrap().remedy, Remedy::Remove(vec![1]));
    assert_eq!(clear(&[1, 1]).unwrap().remedy, Remedy::Remove(vec![2]));
    let stuck = clear(&[2, 1]).unwrap();
    assert_eq!(
        (stuck.remedy, stuck.net_cents, stuck.unparsed_lines),
        (Remedy::Stuck, 100, vec![4])
    );
    assert!(matches!(clear(&[9, 1, 4]), Err(Error::Failed(NotALeg { line: 4 }))));
    let refusal = clear(&[-1]).unwrap_err();
    assert_eq!(refusal.to_string(), "line -1 can't be cleared, since it isn't a leg");
}
