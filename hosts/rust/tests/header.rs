//! Runs the command and the library on files with different first lines.
mod common;

use common::*;
use std::{fs, time::Duration};
use stet_imbalance::{find_imbalances, stet::block_on, BatchFile, Options};

fn example_with_header(name: &str, header: &str) -> String {
    batch_file(name, fs::read_to_string(EXAMPLE).unwrap().replacen("group,amount", header, 1))
}

#[test]
fn a_header_is_skipped_whatever_its_columns_are_called() {
    for header in [
        "Settlement Group,Amount (USD)",
        "group, amount",
        "\"Group\",\"Amount\"",
        "settlement_id,net_amount",
        "Règlement,Montant en €",
    ] {
        let path = batch_file("any-header", format!("{header}\nrent,-1200.00\nrent,1200.00\n"));
        assert_eq!(reconcile(&[&path]), clean(), "{header}");
    }
}

#[test]
fn a_file_with_only_a_header_is_clean() {
    assert_eq!(reconcile(&[&batch_file("only-header", "\u{feff}Batch,Value\r\n")]), clean());
}

#[test]
fn a_header_counts_as_line_1_and_cannot_be_cleared() {
    let path = example_with_header("renamed", "Batch,Value");
    assert_eq!(
        reconcile(&["--suspects", "--clear", "6", &path]),
        example_outcome("remove line 9 (no other suspects)", " (no other suspects)")
    );
    assert_eq!(
        reconcile(&["--suspects", "--clear", "1", &path]),
        refusal("line 1 can't be cleared, since it isn't a leg")
    );
}

#[test]
fn a_first_line_that_is_a_leg_is_counted() {
    let path = batch_file("no-header", "cards,10.00\ncards,-30.00\ncards,30.00\n");
    assert_eq!(reconcile(&[&path]), to_mend("group \"cards\" nets to 10.00: remove line 1\n"));
}

#[test]
fn a_second_header_is_reported() {
    let path = batch_file("two-headers", "Batch,Value\na,1.00\nBatch,Value\na,-1.00\n");
    let expected = "line 3 \"Batch,Value\": the amount isn't a plain decimal number\n";
    assert_eq!(reconcile(&[&path]), to_mend(expected));
}

#[test]
fn a_first_line_without_exactly_one_comma_is_reported() {
    for first in ["Batch,Value,Reference", "Batch;Value"] {
        let path = batch_file("not-two-columns", format!("{first}\na,1.00\na,-1.00\n"));
        assert_eq!(
            reconcile(&[&path]),
            to_mend(&format!("line 1 \"{first}\": {NOT_TWO_FIELDS}\n"))
        );
    }
}

#[test]
fn a_mistyped_first_leg_is_reported_and_listed_with_its_group() {
    let path = batch_file("mistyped-first", "a,40.000\na,-40.00\n");
    let expected = "line 1 \"a,40.000\": the amount has more than two decimal places\n\
                    group \"a\" nets to -40.00: remove line 2 (mend unparsed line 1 first)\n";
    assert_eq!(reconcile(&[&path]), to_mend(expected));
}

#[test]
fn every_call_gives_the_report_that_it_does_for_the_usual_header() {
    let usual = block_on(find_imbalances(EXAMPLE)).unwrap();

    // Its first column is named much like an unbalanced group, which mustn't list it as unparsed.
    let path = example_with_header("every-call", "Cards,Value");
    let file = block_on(BatchFile::read(&path)).unwrap();
    assert_eq!(block_on(find_imbalances(&path)).unwrap(), usual);
    assert_eq!(file.find_imbalances_within(Duration::from_secs(60).into()).unwrap(), usual);
    assert_eq!(file.find_imbalances_with(&Options::with_defaults()).unwrap(), usual);
}

#[test]
fn a_first_leg_with_a_word_for_its_amount_is_reported() {
    for amount in ["#REF!", "NULL", "N/A", "Debit 1200", "—"] {
        let path = batch_file("word-first", format!("rent,{amount}\nrent,-5.00\nrent,5.00\n"));
        let expected = format!("line 1 \"rent,{amount}\": {NOT_A_NUMBER}\n");
        assert_eq!(reconcile(&[&path]), to_mend(&expected));
    }
}

#[test]
fn a_good_line_is_not_blamed_without_a_word_about_the_first() {
    let path = batch_file("blamed", "rent,#REF!\nrent,1200.00\n");
    let expected = format!(
        "line 1 \"rent,#REF!\": {NOT_A_NUMBER}\n\
         group \"rent\" nets to 1200.00: remove line 2 (mend unparsed line 1 first)\n"
    );
    assert_eq!(reconcile(&[&path]), to_mend(&expected));
}

#[test]
fn a_first_line_that_names_a_group_cannot_be_cleared_and_is_listed_when_the_group_is_stuck() {
    let path = batch_file("named-cleared", "rent,#REF!\nrent,1200.00\n");
    assert_eq!(
        reconcile(&["--clear", "1", &path]),
        refusal("line 1 can't be cleared, since it isn't a leg")
    );

    let expected = format!(
        "line 1 \"rent,#REF!\": {NOT_A_NUMBER}\n\
         group \"rent\" nets to 1200.00: {STUCK} (mend unparsed line 1 first)\n"
    );
    assert_eq!(reconcile(&["--suspects", "--clear", "2", &path]), to_mend(&expected));
}

#[test]
fn a_header_is_reported_only_if_a_group_has_exactly_its_name() {
    let path = batch_file("other-case", "Batch,Value\nbatch,1.00\nbatch,-1.00\n");
    assert_eq!(reconcile(&[&path]), clean());

    let path = batch_file("same-case", "Batch,Value\nBatch,1.00\nBatch,-1.00\n");
    assert_eq!(reconcile(&[&path]), to_mend(&format!("line 1 \"Batch,Value\": {NOT_A_NUMBER}\n")));
}

#[test]
fn every_call_reports_a_first_line_that_names_a_group() {
    let path = example_with_header("every-call-named", "cards,Value");
    let report = block_on(find_imbalances(&path)).unwrap();
    assert_eq!(report.unparsed.iter().map(|bad| bad.line).collect::<Vec<_>>(), [1, 14]);
    assert_eq!(report.imbalances[0].unparsed_lines, [1]);

    let file = block_on(BatchFile::read(&path)).unwrap();
    assert_eq!(file.find_imbalances_within(Duration::from_secs(60).into()).unwrap(), report);
    assert_eq!(file.find_imbalances_with(&Options::with_defaults()).unwrap(), report);
}
