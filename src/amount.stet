// Reads a decimal amount as an exact number of cents.

// The smallest Int is left out, so that every debit has a credit that matches it.
pub type Cents = Int where it >= -0x7fff_ffff_ffff_ffff

// Why some text isn't an amount.
pub type AmountError = not_a_number | too_many_places | too_large

AmountError is Shown {
  fn text(self) -> Text {
    match self {
      :not_a_number => "the amount isn't a plain decimal number"
      :too_many_places => "the amount has more than two decimal places"
      :too_large => "the amount's cents don't fit in 64 bits"
    }
  }
}

// The cents that the text spells, however many. It's none unless the text is an optional sign and
// then some digits, with at most one point and at most two digits after it.
pub spec fn spelled_cents(text: [u8]) -> Int? {
  unsigned = if text.starts_with("-") or text.starts_with("+") { text[1..] } else { text }
  point = unsigned.find('.') else unsigned.size
  whole = unsigned[..point]
  fraction = unsigned[min(point + 1, unsigned.size)..]
  if whole.size + fraction.size == 0 or fraction.size > 2 { return none }
  if not every c in whole { '0' <= c <= '9' } { return none }
  if not every c in fraction { '0' <= c <= '9' } { return none }

  tenths = if fraction.size >= 1 { digit_of(fraction[0]) } else { 0 }
  hundredths = if fraction.size == 2 { digit_of(fraction[1]) } else { 0 }
  cents = 100 * value_of_digits(whole, 10) + 10 * tenths + hundredths
  if text.starts_with("-") { -cents } else { cents }
}

// Whether the text spells an amount that fits in Cents.
pub spec fn is_amount(text: [u8]) -> Bool {
  spelled_cents(text) is some(cents) and -(1 << 63) < cents < 1 << 63
}

// Whether the text is a decimal number, of any size and with any number of places. This judges each
// byte where it stands, so that it doesn't share a slip with `parse`, which cuts the text up.
pub spec fn is_decimal(text: [u8]) -> Bool {
  (any c in text { '0' <= c <= '9' }) and every at, c in text {
    '0' <= c <= '9'
      or (at == 0 and (c == '-' or c == '+'))
      or (c == '.' and not text[..at].has('.'))
  }
}

spec fn has_third_place(text: [u8]) -> Bool {
  any at in 0..text.size - 3 { text[at] == '.' }
}

// Whether this is the first thing that's wrong with the text.
pub spec fn is_fault_of(text: [u8], reason: AmountError) -> Bool {
  match reason {
    :not_a_number => not is_decimal(text)
    :too_many_places => is_decimal(text) and has_third_place(text)
    :too_large => is_decimal(text)
      and not has_third_place(text)
      and spelled_cents(text) is some(cents)
      and not -(1 << 63) < cents < 1 << 63
  }
}

// `Decimal.read` won't do here, since it accepts "1.500" and "1e3".
pub fn parse(text: [u8]) -> Cents fails AmountError {
  claim succeeds == is_amount(text)
  claim if succeeds { is_decimal(text) and spelled_cents(text) == result }
  claim if fails reason { is_fault_of(text, reason) }

  // Nothing is ever rounded: a point with three or more bytes after it is always refused.
  claim if has_third_place(text) { fails }

  is_negative = text.starts_with("-")
  unsigned = if is_negative or text.starts_with("+") { text[1..] } else { text }
  (whole, after_point) = unsigned.cut('.')
  fraction = after_point else ""
  if whole.is_empty() and fraction.is_empty() { fail :not_a_number }
  if not are_digits(whole) or not are_digits(fraction) { fail :not_a_number }
  if fraction.size > 2 { fail :too_many_places }

  units = if whole.is_empty() { 0 } else { whole.parse_digits(10) else fail :too_large }
  var exact = i128(units) * 100
  if fraction.size >= 1 { exact += 10 * i128(fraction[0] - '0') }
  if fraction.size == 2 { exact += i128(fraction[1] - '0') }
  cents = Int.of(exact) else fail :too_large
  if is_negative { -cents } else { cents }
}

fn are_digits(text: [u8]) -> Bool { text.all(c => c.is_digit()) }
