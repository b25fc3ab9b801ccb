//! Runs the command on names in many scripts.
mod common;

use common::{batch_file, reconcile};

const NOT_TWO_FIELDS: &str = "the line isn't a group and an amount with one comma between them";

#[test]
fn hindi_and_thai_are_printed_as_they_are_written() {
    let path = batch_file("scripts", "नमस्ते;5\nค่าเช่า,5\na\u{200b}b,5\n");
    let expected = format!(
        "line 1 \"नमस्ते;5\": {NOT_TWO_FIELDS}\n\
         group \"ค่าเช่า\" nets to 5.00: remove line 2\n\
         group \"a\\u{{200b}}b\" nets to 5.00: remove line 3\n"
    );
    assert_eq!(reconcile(&[&path]), (1, expected, "".into()));
}
