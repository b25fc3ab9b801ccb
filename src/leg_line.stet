// Reads one line as a leg, which is written as `group,amount`.

import ./amount { AmountError, Cents }

// Lines are numbered from 1, as in an editor.
pub data Leg { line: Int, group: Str, cents: Cents }

// Why a line isn't a leg.
pub type LineError =
  | not_two_fields
  | other_separator
  | bad_group
  | debit_in_group
  | bad_amount(AmountError)

LineError is Shown {
  fn text(self) -> Text {
    match self {
      :not_two_fields => "the line isn't a group and an amount with one comma between them"
      :other_separator =>
        "the group has a semicolon, tab or bar, but only a comma may separate fields"
      :bad_group => "the group is empty, has a quotation mark or isn't UTF-8"
      :debit_in_group =>
        "the group's last word looks like a debit, but only a comma may separate fields"
      :bad_amount(reason) => "{reason}"
    }
  }
}

pub spec fn group_field(line: [u8]) -> [u8] { line.cut(',').0.trim() }
pub spec fn amount_field(line: [u8]) -> [u8] { (line.cut(',').1 else []).trim() }

spec fn has_other_separator(group: [u8]) -> Bool {
  group.has(';') or group.has('\t') or group.has('|')
}

spec fn is_bad_text(group: [u8]) -> Bool { group.size == 0 or not is_utf8(group) or group.has('"') }

// Whether the last word begins with a minus sign and then a digit.
pub spec fn ends_in_debit(group: [u8]) -> Bool {
  any at in 0..group.size - 1 {
    (at == 0 or group[at - 1] == ' ')
      and group[at] == '-'
      and '0' <= group[at + 1] <= '9'
      and every later in at..group.size { group[later] != ' ' }
  }
}

spec fn is_name(group: [u8]) -> Bool {
  not has_other_separator(group) and not is_bad_text(group) and not ends_in_debit(group)
}

pub spec fn is_leg(line: [u8]) -> Bool {
  is_name(group_field(line))
    and line.cut(',').1 is some(rest)
    and not rest.has(',')
    and amount.is_amount(amount_field(line))
}

pub spec fn spells(line: [u8], leg: Leg) -> Bool {
  leg.group == group_field(line) and amount.spelled_cents(amount_field(line)) == leg.cents
}

// Whether this is the first thing that's wrong with the line.
pub spec fn is_fault_of(line: [u8], reason: LineError) -> Bool {
  has_one_comma = line.count_of(',') == 1
  match reason {
    :not_two_fields => not has_one_comma
    :other_separator => has_one_comma and has_other_separator(group_field(line))
    :bad_group => has_one_comma
      and not has_other_separator(group_field(line))
      and is_bad_text(group_field(line))
    :debit_in_group => has_one_comma
      and not has_other_separator(group_field(line))
      and not is_bad_text(group_field(line))
      and ends_in_debit(group_field(line))
    :bad_amount(fault) =>
      has_one_comma and is_name(group_field(line)) and amount.is_fault_of(amount_field(line), fault)
  }
}

pub fn parse_leg(number: Int, line: [u8]) -> Leg fails LineError {
  claim succeeds == is_leg(line)
  claim if succeeds { result.line == number and spells(line, result) }
  claim if fails reason { is_fault_of(line, reason) }

  (before_comma, after_comma) = line.cut(',')
  rest = after_comma else fail :not_two_fields
  if rest.has(',') { fail :not_two_fields }

  // In `rent;-5,00` the comma is a decimal point, so it isn't 0.00 for a group named `rent;-5`.
  name = before_comma.trim()
  if name.has(';') or name.has('\t') or name.has('|') { fail :other_separator }

  // There's no quoting. If a quotation mark were part of the name, "A" and A would be two groups.
  group = name.utf8() else fail :bad_group
  if group.is_empty() or group.has('"') { fail :bad_group }

  // A name may have spaces, so `rent -5,00` can only be told from a leg by its minus sign.
  if last_word_is_debit(name) { fail :debit_in_group }

  cents = amount.parse(rest.trim()) catch reason { fail :bad_amount(reason) }
  Leg { line: number, group, cents }
}

fn last_word_is_debit(name: [u8]) -> Bool {
  claim result == ends_in_debit(name)

  start = if name.find_last(' ') is some(space) { space + 1 } else { 0 }
  start + 1 < name.size and name[start] == '-' and name[start + 1].is_digit()
}
