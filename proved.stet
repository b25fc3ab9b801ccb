// Proves two things about the parser, without going by the terms in src/ alone. Those cut text up
// much as the parser does, so a slip could be made in both.
// - A leg is read back as it was written. These proofs put its line together from the parts.
// - Line 1 isn't lost as a header if it's a leg, has a figure or names a group that has a leg.

import ./src/amount { Cents }
import ./src/batch
import ./src/header
import ./src/leg_line { Leg }

spec fn is_padding(text: [u8]) -> Bool {
  every c in text { c == ' ' or c == '\t' or c == '\r' or c == 12 }
}

spec fn is_unpadded(text: [u8]) -> Bool {
  text.size > 0 and not text[0].is_space() and not text[text.size - 1].is_space()
}

spec fn is_name(text: Str) -> Bool {
  is_unpadded(text)
    and not leg_line.ends_in_debit(text)
    and every c in text.bytes { c is not ',' | ';' | '\t' | '|' | '"' | '\n' }
}

spec data Margins { before: List<u8>, after: List<u8> }

spec fn are_blank(margins: Margins) -> Bool {
  is_padding(margins.before) and is_padding(margins.after)
}

spec fn padded(text: [u8], margins: Margins) -> [u8] { margins.before + text + margins.after }

const mark: [u8] = [0xef, 0xbb, 0xbf]

spec fn marked(text: [u8], marks: Int) -> [u8] {
  if marks <= 0 { text } else { mark + marked(text, marks - 1) }
}

spec fn with_two_places(cents: Int) -> [u8] {
  size = max(cents, -cents)
  sign = if cents < 0 { "-".bytes } else { "".bytes }
  sign + decimal(size / 100) + ['.', u8('0' + size / 10 % 10), u8('0' + size % 10)]
}

// Whatever the other lines hold, a leg that's written with two places is read on its own line, with
// its own name and cents, after any number of byte order marks. A CR before the line's LF counts as
// padding.
pub proof fn leg_reads_back(
  contents: [u8],
  lines: [List<u8>],
  at: Int,
  marks: Int,
  name: Str,
  name_margins: Margins,
  cents: Cents,
  amount_margins: Margins,
) {
  spec text = padded(name, name_margins) + "," + padded(with_two_places(cents), amount_margins)

  require every line in lines { not line.has('\n') }
  require contents == lines.join("\n")
  require is_name(name), are_blank(name_margins), are_blank(amount_margins)
  require not text.starts_with(mark)
  require 0 <= at < lines.size, lines[at] == marked(text, marks)

  claim any leg in batch.parse(contents).legs {
    leg.line == at + 1 and leg.group == name and leg.cents == cents
  }

  marks_are_skipped(text, marks)
  amount_reads_back(cents)
  line_reads_back(text, name, name_margins, with_two_places(cents), amount_margins)
  leg_is_listed(batch.body_of(contents), batch.parse(contents).legs, at + 1)
}

proof fn marks_are_skipped(text: [u8], marks: Int) {
  require not text.starts_with(mark)
  claim batch.unmarked(marked(text, marks)) == text

  if marks > 0 { marks_are_skipped(text, marks - 1) }
}

proof fn leg_is_listed(lines: [List<u8>], legs: [Leg], number: Int) {
  require batch.are_legs_of(lines, legs), 1 <= number <= lines.size
  require leg_line.is_leg(lines[number - 1]), not batch.is_blank(lines[number - 1])
  claim any leg in legs {
    leg.line == number and leg_line.spells(lines[number - 1], leg)
  }

  prove range_list(1, lines.size + 1)[number - 1] == number
}

proof fn amount_reads_back(cents: Int) {
  spec text = with_two_places(cents)

  claim amount.spelled_cents(text) == cents
  claim is_unpadded(text) and not text.has(',') and '0' <= text[text.size - 1] <= '9'

  decimal_back(max(cents, -cents) / 100)
}

proof fn line_reads_back(
  line: [u8],
  name: Str,
  name_margins: Margins,
  digits: [u8],
  amount_margins: Margins,
) {
  require is_name(name), are_blank(name_margins), are_blank(amount_margins)
  require amount.is_amount(digits), is_unpadded(digits), not digits.has(',')
  require '0' <= digits[digits.size - 1] <= '9'
  require line == padded(name, name_margins) + "," + padded(digits, amount_margins)

  claim leg_line.is_leg(line) and not batch.is_blank(line)
  claim line.cut(',').0.trim() == name and (line.cut(',').1 else []).trim() == digits

  prove line.cut(',').0 == padded(name, name_margins)
  prove line.cut(',').1 == padded(digits, amount_margins)

  padding_is_trimmed(name, name_margins)
  padding_is_trimmed(digits, amount_margins)
  inner = name + name_margins.after + "," + amount_margins.before + digits
  outer = Margins { before: name_margins.before, after: amount_margins.after }
  padding_is_trimmed(inner, outer)
  prove line == padded(inner, outer)
}

proof fn padding_is_trimmed(text: [u8], margins: Margins) {
  require is_unpadded(text), are_blank(margins)
  claim padded(text, margins).trim() == text
}

// Whatever passes for a header, a first line that's a leg is counted.
pub proof fn first_leg_is_counted(contents: [u8]) {
  spec lines = batch.lines_of(contents)

  require leg_line.is_leg(lines[0])

  claim any leg in batch.parse(contents).legs { leg.line == 1 and leg_line.spells(lines[0], leg) }

  leg_is_listed(batch.body_of(contents), batch.parse(contents).legs, 1)
}

// Whether a line has a number after its comma, however long, or a point between two digits
// anywhere.
spec fn has_figure(line: [u8]) -> Bool {
  amount.is_decimal(leg_line.amount_field(line)) or any at in 0..line.size - 2 {
    line[at].is_digit() and line[at + 1] == '.' and line[at + 2].is_digit()
  }
}

// A mistyped leg such as `fx,1.005` is never lost as a header.
pub proof fn first_figure_is_not_lost(contents: [u8]) {
  spec line = batch.lines_of(contents)[0]
  spec parsed = batch.parse(contents)

  require has_figure(line)

  claim parsed.legs.any(leg => leg.line == 1) or parsed.unparsed.any(bad => bad.line == 1)

  first_line_is_read(contents)
}

// A first line that names a group with a leg in the file is never lost, whatever else it holds.
pub proof fn first_line_of_a_group_is_not_lost(contents: [u8]) {
  spec line = batch.lines_of(contents)[0]
  spec parsed = batch.parse(contents)

  require line.has(','), parsed.legs.any(leg => leg.group == line.cut(',').0.trim())

  claim parsed.legs.any(leg => leg.line == 1) or parsed.unparsed.any(bad => bad.line == 1)

  first_line_is_read(contents)
}

proof fn first_line_is_read(contents: [u8]) {
  spec lines = batch.lines_of(contents)
  spec parsed = batch.parse(contents)

  require not batch.is_blank(lines[0]), not header.has_header(lines)

  claim parsed.legs.any(leg => leg.line == 1) or parsed.unparsed.any(bad => bad.line == 1)

  prove range_list(1, lines.size + 1)[0] == 1
  if leg_line.is_leg(lines[0]) {
    first_leg_is_counted(contents)
  } else {
    prove parsed.unparsed.map(each => each.line).has(1)
  }
}
