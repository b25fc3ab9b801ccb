//! Runs the command on names in many scripts.
mod common;

use common::*;

#[test]
fn hindi_and_thai_are_printed_as_they_are_written() {
    let path = batch_file("scripts", "नमस्ते;5\nค่าเช่า,5\na\u{200b}b,5\n");
    let expected = format!(
        "line 1 \"नमस्ते;5\": {NOT_TWO_FIELDS}\n\
         group \"ค่าเช่า\" nets to 5.00: remove line 2\n\
         group \"a\\u{{200b}}b\" nets to 5.00: remove line 3\n"
    );
    assert_eq!(reconcile(&[&path]), to_mend(&expected));
}

#[test]
fn two_encodings_of_an_accent_are_two_groups_and_each_is_printed_with_its_own_bytes() {
    let path = batch_file("accents", "caf\u{e9},5\ncafe\u{301},-5\n");
    let expected = "group \"caf\u{e9}\" nets to 5.00: remove line 1\n\
                    group \"cafe\u{301}\" nets to -5.00: remove line 2\n";
    assert_eq!(reconcile(&[&path]), to_mend(expected));
}

/// Checks what's printed between the quotation marks for each text, both as an unparsed line and,
/// where it can be one, as a group's name.
fn assert_printed(name: &str, texts: &[String], expected: impl Fn(&str) -> String) {
    let names = texts.iter().filter(|text| !text.contains(['"', '\t']));
    let lines = texts.iter().map(|text| format!("{text}\n"));
    let contents: String = lines.chain(names.clone().map(|text| format!("{text},5\n"))).collect();
    let (_, report, _) = reconcile(&[&batch_file(name, contents)]);

    let mut printed = report.lines();
    for text in texts.iter().chain(names) {
        let line = printed.next().unwrap();
        let between = &line[line.find('"').unwrap() + 1..line.rfind('"').unwrap()];
        assert_eq!(between, expected(text));
    }
    assert_eq!(printed.next(), None);
}

#[test]
fn every_letter_and_the_marks_on_it_are_printed_as_they_are_written() {
    // Unicode counts most vowel signs as letters, but not accents, tone marks or viramas.
    let letters = ('\0'..=char::MAX).filter(|c| c.is_alphabetic());
    let mut texts: Vec<String> = letters.map(|c| format!("a{c}{c}'s")).collect();
    texts.extend(('\u{300}'..='\u{36f}').map(|accent| format!("e{accent}\u{301} 7")));
    let words = "வாடகை கட்டணம் हिंदी ज़्यादा ভাড়া అద్దె ಬಾಡಿಗೆ ശമ്പളം ਤਨਖ਼ਾਹ කුලිය ที่ดิน น้ำ ຄ່າເຊົ່າ ប្រាក់ខែ \
                 ငွေကြေး སྒྲོལ་མ إِيجَارٌ שָׂכָ֑ר ｶﾞｽ か\u{3099}す 葛\u{e0100}飾";
    texts.extend(words.split(' ').map(String::from));
    assert_printed("letters", &texts, |text| text.into());
}

#[test]
fn what_cannot_be_seen_or_could_be_misread_stays_escaped() {
    let hidden = ('\0'..=char::MAX).filter(|&c| c.is_control() || c.is_whitespace());
    let zero_width = ('\u{200b}'..='\u{200f}').chain("\u{ad}\u{202e}\u{2060}\u{feff}".chars());
    let chars = hidden.chain(zero_width).chain(['"', '\\']).filter(|&c| c != '\n');

    // So does a mark that has no letter to go on.
    let mut texts: Vec<String> = chars.map(|c| format!("a{c}\u{e48}\u{947}b")).collect();
    texts.push("\u{947}\u{94d}a".into());
    assert_printed("hidden", &texts, |text| text.chars().flat_map(char::escape_debug).collect());
}

#[test]
fn a_bad_argument_is_quoted_in_the_same_way() {
    for args in [&["--ค่าเช่า"][..], &["--clear", "ค่าเช่า"], &["batch.csv", "ค่าเช่า"], &["ค่าเช่า"]]
    {
        let (code, _, errors) = reconcile(args);
        assert!(code == 2 && errors.contains("ค่าเช่า\""), "{errors}");
    }
}
