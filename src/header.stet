// Decides whether a file's first line is a header. It isn't enough that it has no valid amount,
// since a mistyped leg such as `fx,1.005` has none either, and skipping that could pass a bad batch
// as clean.

import unicode
import ./leg_line { group_field, is_leg, parse_leg }

// A currency's code or symbol may come before a figure, as in `USD 500`. A longer word is a name.
const longest_currency = 3

// Whether the first line is a header. One that names a group isn't, since it may be a leg with a
// word for its amount.
pub spec fn has_header(lines: [List<u8>]) -> Bool {
  lines.first() is some(first)
    and looks_like_header(first)
    and not any line in lines { is_leg(line) and group_field(line) == group_field(first) }
}

spec fn looks_like_header(line: [u8]) -> Bool {
  opaque

  line.cut(',').1 is some(rest)
    and not rest.has(',')
    and not has_decimal_places(line)
    and is_column_name(rest)
}

spec fn has_decimal_places(line: [u8]) -> Bool {
  any at in 1..line.size - 1 {
    '0' <= line[at - 1] <= '9' and line[at] == '.' and '0' <= line[at + 1] <= '9'
  }
}

// Whether the text has more than a bare figure would, and four letters before its first digit.
spec fn is_column_name(text: [u8]) -> Bool {
  codes = utf8_chars(text.utf8_lossy())
  (any c in text {
    not c.is_space() and c is not '0'..='9' | '+' | '-' | '.' | '"'
  })
    and if codes.find_where(code => is_digit(code)) is some(first) {
      codes[..first].count(code => is_letter(code)) >= 4
    }
}

spec fn char_of(code: Int) -> Char? { Char.of(try u32.of(code)) }
spec fn is_digit(code: Int) -> Bool { char_of(code) is some(c) and unicode.is_digit(c) }
spec fn is_letter(code: Int) -> Bool { char_of(code) is some(c) and unicode.is_letter(c) }

// Whether the first of a file's lines is a header.
pub fn is_first_in(lines: [[u8]]) -> Bool {
  claim result == has_header(lines)

  first = lines.first() else return false
  names_columns(first) and not has_leg_of(lines, first.cut(',').0.trim())
}

fn has_leg_of(lines: [[u8]], group: [u8]) -> Bool {
  claim result == any line in lines { is_leg(line) and group_field(line) == group }

  for at, line in lines {
    if line.cut(',').0.trim() != group { continue }
    _ = parse_leg(at + 1, line) catch _ { continue }
    return true
  }

  false
}

// Whether a line, taken by itself, names two columns.
fn names_columns(line: [u8]) -> Bool {
  claim result == looks_like_header(line)

  rest = line.cut(',').1 else return false
  not rest.has(',') and not has_point_between_digits(line) and reads_as_name(rest)
}

fn has_point_between_digits(line: [u8]) -> Bool {
  claim result == has_decimal_places(line)

  for at in 1..line.size - 1 {
    if line[at] == '.' and line[at - 1].is_digit() and line[at + 1].is_digit() { return true }
  }

  false
}

fn reads_as_name(text: [u8]) -> Bool {
  claim result == is_column_name(text)

  if text.all(c => c.is_digit() or c.is_space() or c is '+' | '-' | '.' | '"') { return false }

  chars = text.utf8_lossy().char_list()
  first_digit = chars.find_where(c => unicode.is_digit(c)) else return true
  spec codes = utf8_chars(text.utf8_lossy())
  prove codes.find_where(code => is_digit(code)) == first_digit
  prove codes[..first_digit] == chars[..first_digit].map(c => Int(u32(c)))
  chars[..first_digit].count(c => unicode.is_letter(c)) > longest_currency
}
