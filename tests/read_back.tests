// Writes batches in every form that NOTES.md allows, and reads them back. What's expected comes
// from the values that were written, so it shares nothing with the parser or with its claims.

import ../src/amount { Cents }
import ../src/batch { UnparsedLine }
import ../src/leg_line { Leg, LineError }

table Space       | text: Str {
  space           | " "
  tab             | "\t"
  form_feed       | "\u{c}"
  carriage_return | "\r"
}

type Padding = List<Space> where it.size <= 2
data Margins { before: Padding, after: Padding }

fn Margins.around(self, text: [u8]) -> List<u8> {
  concat([@before.map(each => each.text).join(""), text, @after.map(each => each.text).join("")])
}

// Only ASCII whitespace is padding, and a vertical tab isn't among it.
table Name       | text: Str {
  plain          | "fees"
  capital        | "Fees"
  spaced         | "café 7"
  like_header    | "group"
  like_amount    | "1.00"
  signed_word    | "-1.00 b"
  like_comment   | "#'a':b"
  no_break_space | "\u{a0}fees\u{a0}"
  vertical_tab   | "\u{b}fees\u{b}"
}

type Zeros = Int where 0 <= it <= 25
type Places = Int where 0 <= it <= 2

data Amount {
  cents: Cents,
  has_plus: Bool,
  leading_zeros: Zeros,
  // Zeros at the end of the fraction are left out, down to this many places.
  least_places: Places,
  has_bare_point: Bool,
}

fn Amount.text(self) -> Text {
  sign = if @cents < 0 { "-" } else if @has_plus { "+" } else { "" }
  var fraction = (@cents.abs() % 100).zero_pad(2)
  while fraction.size > @least_places and fraction.ends_with("0") { _ = fraction.pop() }

  units = @cents.abs() / 100
  whole = if units == 0 and not fraction.is_empty() { "" } else { "{units}" }
  point = if fraction.is_empty() and not @has_bare_point { "" } else { "." }
  "{sign}{"0".repeat(@leading_zeros)}{whole}{point}{fraction}"
}

table Fault       | reason: LineError {
  no_comma        | :not_two_fields
  third_field     | :not_two_fields
  semicolon_name  | :other_separator
  no_name         | :bad_group
  quoted_name     | :bad_group
  latin_1_name    | :bad_group
  debit_name      | :debit_in_group
  debit_word      | :debit_in_group
  no_amount       | :bad_amount(:not_a_number)
  exponent        | :bad_amount(:not_a_number)
  two_signs       | :bad_amount(:not_a_number)
  split_amount    | :bad_amount(:not_a_number)
  third_place     | :bad_amount(:too_many_places)
  too_many_digits | :bad_amount(:too_large)
}

// A leg's line with one fault in it. `accent` stands for the byte that isn't UTF-8.
fn Fault.spoil(self, name: Str, amount: Amount, accent: [u8]) -> List<u8> {
  number = amount.text()
  match self {
    :no_comma => concat(["{name} {number}"])
    :third_field => concat(["{name},{number},"])
    :semicolon_name => concat(["{name};b,{number}"])
    :no_name => concat([",{number}"])
    :quoted_name => concat(["\"{name}\",{number}"])
    :latin_1_name => concat([name, accent, ",{number}"])
    :debit_name => concat(["-1.00,{number}"])
    :debit_word => concat(["{name} -{amount.cents.abs()},{number}"])
    :no_amount => concat(["{name},"])
    :exponent => concat(["{name},{number}e2"])
    :two_signs => concat(["{name},+-{number}"])
    :split_amount => concat(["{name},{number} 0"])
    :third_place => concat(["{name},{Amount { ..amount, least_places: 2 }.text()}0"])
    :too_many_digits => concat(["{name},{"9".repeat(17)}{amount.cents.abs()}"])
  }
}

table Header | text: Str                       | reason_if_reported: LineError {
  usual      | "group,amount"                  | :bad_amount(:not_a_number)
  padded     | "group , amount"                | :bad_amount(:not_a_number)
  spaced     | "Settlement Group,Amount (USD)" | :bad_amount(:not_a_number)
  french     | "Règlement,Montant en €"        | :bad_amount(:not_a_number)
  numbered   | "Column1,Column2"               | :bad_amount(:not_a_number)
  quoted     | `"Group","Amount"`              | :bad_group
}

// Each bit makes one of the header's first letters a capital.
fn Header.in_case(self, capitals: u16) -> List<u8> {
  var header = copy @text.bytes
  for at in 0..min(header.size, 16) {
    if ((capitals >> at) & 1) == 1 { header[at] = header[at].upper_ascii() }
  }

  header
}

type Content =
  | leg(Name, Margins, Amount, Margins)
  | bad(Fault, Name, Amount)
  | header(Header, u16)
  | blank

// Where files were joined, a line starts with the byte order marks of its own file and of any empty
// ones before it.
type Marks = Int where 0 <= it <= 3
data Line { marks: Marks, content: Content, margins: Margins, ends_in_cr_lf: Bool }
type Lines = List<Line> where it.size <= 12

test "a batch reads back as it was written" (lines: Lines, has_last_end: Bool) {
  var contents = List<u8>()
  var legs = List<Leg>(), unparsed = List<UnparsedLine>()
  for at, each in lines {
    line = at + 1
    written = match each.content {
      :leg(name, name_margins, amount, amount_margins) => {
        legs.push(Leg { line, group: name.text, cents: amount.cents })
        concat([name_margins.around(name.text), ",", amount_margins.around(amount.text())])
      }
      :bad(fault, name, amount) => {
        text = fault.spoil(name.text, amount, "\u{fffd}").into_text() else panic("it's UTF-8")
        unparsed.push(UnparsedLine { line, text, reason: fault.reason })
        fault.spoil(name.text, amount, [0xe9])
      }
      :header(header, capitals) => {
        text = header.in_case(capitals).into_text() else panic("it's UTF-8")
        names_a_group = lines.any(other => {
          other.content is :leg(name, _, _, _) and name.text == text.cut(',').0.trim()
        })

        if line > 1 or names_a_group {
          unparsed.push(UnparsedLine { line, text, reason: header.reason_if_reported })
        }

        header.in_case(capitals)
      }
      :blank => List<u8>()
    }

    for _ in 0..each.marks { contents.extend([0xef, 0xbb, 0xbf]) }
    contents.extend(each.margins.around(written))
    if line < lines.size or has_last_end {
      contents.extend(if each.ends_in_cr_lf { "\r\n" } else { "\n" })
    }
  }

  parsed = batch.parse(contents)
  expect parsed.legs == legs and parsed.unparsed == unparsed
}
