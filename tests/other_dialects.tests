// Writes batches as other programs export them. A comma in one of their amounts mustn't be taken
// for the one that ends a name, since part of the amount would then pass for the whole.

import ../src/amount { Cents }
import ../src/batch

table Separator | text: Str {
  semicolon     | ";"
  tab           | "\t"
  bar           | "|"
}

table Style     | thousands: Str | point: Str {
  plain         | ""             | "."
  english       | ","            | "."
  decimal_comma | ""             | ","
  german        | "."            | ","
  french        | "\u{a0}"       | ","
}

table Debit   | before: Str | after: Str {
  minus       | "-"         | ""
  parentheses | "("         | ")"
  currency    | "-€"        | ""
}

fn written(cents: Cents, style: Style, debit: Debit) -> Text {
  units = (cents.abs() / 100).with_commas().replace(",", style.thousands)
  size = "{units}{style.point}{(cents.abs() % 100).zero_pad(2)}"
  if cents < 0 { "{debit.before}{size}{debit.after}" } else { size }
}

type Amounts = List<Cents> where it.size <= 12

test "every line of another dialect is reported" (amounts: Amounts, style: Style, debit: Debit) {
  separator = each(Separator.all)
  lines = amounts.map(cents => "rent{separator.text}{written(cents, style, debit)}")
  contents = lines.join("\n")
  parsed = batch.parse(contents)
  expect parsed.legs.is_empty()
  expect parsed.unparsed.map(each => each.text) == lines
}

// A name may have spaces, so only its minus sign gives such a line away, and credits are misread.
test "every debit that follows a space is reported" (amounts: Amounts, style: Style) {
  name = each("rent", "store 12", "a -x", "café", "")
  gap = each(" ", "   ")
  debits = amounts.filter(cents => cents != 0).map(cents => -cents.abs())
  lines = debits.map(cents => "{name}{gap}{written(cents, style, :minus)}")
  contents = lines.join("\n")
  parsed = batch.parse(contents)
  expect parsed.legs.is_empty()
  expect parsed.unparsed.map(each => each.text[..]) == lines.map(line => line.trim())
}
