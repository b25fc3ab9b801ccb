//! Quotes text for a person to read.
use std::fmt::{self, Display, Formatter, Write};

/// Prints text as `{:?}` does, except that the marks on a letter aren't escaped. Many scripts write
/// their vowels and tones with those.
pub struct Quoted<'a>(pub &'a str);

impl Display for Quoted<'_> {
    fn fmt(&self, out: &mut Formatter) -> fmt::Result {
        out.write_char('"')?;
        let mut is_on_letter = false;
        let mut written = 0;
        for (at, c) in self.0.char_indices() {
            if is_on_letter && (c.is_alphabetic() || is_mark(c)) {
                continue;
            }
            let is_plain = !is_escaped(c);
            is_on_letter = is_plain && c.is_alphabetic();
            if !is_plain {
                write!(out, "{}{}", &self.0[written..at], c.escape_debug())?;
                written = at + c.len_utf8();
            }
        }
        write!(out, "{}\"", &self.0[written..])
    }
}

/// Whether `{:?}` escapes this character in a string.
fn is_escaped(c: char) -> bool {
    c != '\'' && c.escape_debug().len() > 1
}

/// `str::escape_debug` escapes a combining mark only at the start of its text, which is the one way
/// that std has of telling a mark from a hidden character.
fn is_mark(c: char) -> bool {
    !c.is_ascii() && is_escaped(c) && String::from_iter(['a', c]).escape_debug().count() == 2
}
