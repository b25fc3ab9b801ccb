//! Runs the built `reconcile` command.
mod common;

use common::*;

#[test]
fn prints_what_to_mend_in_the_example() {
    assert_eq!(reconcile(&[EXAMPLE]), example_outcome("remove line 6", ""));
}

#[test]
fn a_clean_batch_exits_with_zero() {
    let path = batch_file("clean", "a,0.05\na,-0.05\n");
    assert_eq!(reconcile(&[&path, "60"]), clean());
}

#[test]
fn a_file_of_no_bytes_is_clean() {
    let path = batch_file("no-bytes", "");
    assert_eq!(reconcile(&[&path]), clean());
    assert_eq!(reconcile(&["--suspects", &path, "5"]), clean());
}

#[test]
fn a_missing_file_exits_with_two() {
    assert_eq!(reconcile(&["absent.csv"]), refusal("\"absent.csv\": no such file or folder"));
}

#[test]
fn a_net_under_a_dollar_keeps_its_sign_and_its_zeros() {
    let path = batch_file("small-nets", "a,-0.01\nb,-.5\nc,-0.99\nd,-1\ne,0.05\n");
    let expected = "group \"a\" nets to -0.01: remove line 1\n\
                    group \"b\" nets to -0.50: remove line 2\n\
                    group \"c\" nets to -0.99: remove line 3\n\
                    group \"d\" nets to -1.00: remove line 4\n\
                    group \"e\" nets to 0.05: remove line 5\n";
    assert_eq!(reconcile(&[&path]), to_mend(expected));
}

#[test]
fn a_net_beyond_64_bits_is_printed_exactly() {
    let path = batch_file("huge-net", "a,-92233720368547758.07\n".repeat(2));
    let expected = "group \"a\" nets to -184467440737095516.14: remove lines 1, 2\n";
    assert_eq!(reconcile(&[&path]), to_mend(expected));
}

#[test]
fn a_batch_that_balances_is_not_clean_if_a_line_is_unparsed() {
    let path = batch_file("only-unparsed", "a,1\na,-1\na,1.005\n");
    let expected = "line 3 \"a,1.005\": the amount has more than two decimal places\n";
    assert_eq!(reconcile(&[&path]), to_mend(expected));
}

#[test]
fn a_group_is_printed_with_the_unparsed_line_that_names_it() {
    let path = batch_file("mend-one", "a,-100.00\na,60.00\na,40.000\n");
    let expected = "line 3 \"a,40.000\": the amount has more than two decimal places\n\
                    group \"a\" nets to -40.00: remove lines 1, 2 (mend unparsed line 3 first)\n";
    assert_eq!(reconcile(&[&path]), to_mend(expected));
}

#[test]
fn only_the_unparsed_lines_that_name_a_group_are_printed_with_it() {
    let contents = "a,-100.00\na,60.00\na ,40.000\nb,1.00\nA,x\na,1,200.00\na 5\n";
    let expected = "\
        line 3 \"a ,40.000\": the amount has more than two decimal places\n\
        line 5 \"A,x\": the amount isn't a plain decimal number\n\
        line 6 \"a,1,200.00\": the line isn't a group and an amount with one comma between them\n\
        line 7 \"a 5\": the line isn't a group and an amount with one comma between them\n\
        group \"a\" nets to -40.00: remove lines 1, 2 (mend unparsed lines 3, 6 first)\n\
        group \"b\" nets to 1.00: remove line 4\n";
    assert_eq!(reconcile(&[&batch_file("mend-two", contents)]), to_mend(expected));
}

#[test]
fn a_name_in_quotation_marks_is_not_listed_with_the_group() {
    let path = batch_file("quoted-name", "b,1\n\"b\",-1\n");
    let expected = r#"line 2 "\"b\",-1": the group is empty, has a quotation mark or isn't UTF-8
group "b" nets to 1.00: remove line 1
"#;
    assert_eq!(reconcile(&[&path]), to_mend(expected));
}

#[test]
fn a_group_whose_parsed_legs_balance_is_not_printed() {
    let path = batch_file("mend-none", "a,1.00\na,-1.00\na,x\n");
    let expected = "line 3 \"a,x\": the amount isn't a plain decimal number\n";
    assert_eq!(reconcile(&[&path]), to_mend(expected));
}

#[test]
fn a_debit_after_a_space_is_reported() {
    let path = batch_file("spaces", "rent -1200,00\nrent 700,00\n-5,00\nrent -1.200,x\n");
    let reason = "the group's last word looks like a debit, but only a comma may separate fields";
    let expected = format!(
        "line 1 \"rent -1200,00\": {reason}\n\
         line 3 \"-5,00\": {reason}\n\
         line 4 \"rent -1.200,x\": {reason}\n"
    );
    assert_eq!(reconcile(&[&path]), to_mend(&expected));
}

#[test]
fn names_with_spaces_digits_and_minus_signs_still_balance() {
    let contents = "store 12,50\nstore 12,-50\neu-1,0\nstore - 12,0\na -1 b,0\na -x,0\n";
    let path = batch_file("spaced-names", contents);
    assert_eq!(reconcile(&[&path]), clean());
}

#[test]
fn the_wrong_number_of_arguments_exits_with_two() {
    let usage = "usage: reconcile [--suspects] [--clear LINES] BATCH_FILE [TIME_LIMIT_IN_SECONDS]";
    assert_eq!(reconcile(&[]), refusal(usage));
    assert_eq!(reconcile(&[EXAMPLE, "60", "more"]), refusal(usage));
}

#[cfg(unix)]
#[test]
fn an_argument_that_is_not_utf8_exits_with_two() {
    use std::{ffi::OsStr, os::unix::ffi::OsStrExt};

    let latin_1 = OsStr::from_bytes(b"caf\xe9");
    let expected = refusal("\"caf\\xE9\" isn't UTF-8");
    assert_eq!(outcome(command().arg(latin_1)), expected);
    assert_eq!(outcome(command().arg(EXAMPLE).arg(latin_1)), expected);
}

#[cfg(target_os = "linux")]
#[test]
fn a_report_that_cannot_be_written_exits_with_two() {
    let full_disk = || std::fs::File::options().write(true).open("/dev/full").unwrap();
    let expected = refusal("No space left on device (os error 28)");
    for path in [EXAMPLE, &batch_file("unwritten", "a,0")] {
        assert_eq!(outcome(command().arg(path).stdout(full_disk())), expected);
        assert_eq!(outcome(command().arg(path).stdout(full_disk()).stderr(full_disk())).0, 2);
    }
}
