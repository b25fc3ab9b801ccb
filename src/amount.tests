test parse {
  "-0.05"                 => -5
  "0.05"                  => 5
  "+0.5"                  => 50
  "-0"                    => 0
  "12"                    => 1200
  "12."                   => 1200
  "-.75"                  => -75
  "007.10"                => 710
  "1234567.89"            => 123_456_789
  "92233720368547758.07"  => 9_223_372_036_854_775_807
  "-92233720368547758.07" => -9_223_372_036_854_775_807
}

test "a third decimal place is rejected, even if it's a zero" {
  expect parse(each("1.005", "-0.001", "1.500", "0.000", ".9999")) fails :too_many_places
}

test "only a plain decimal is an amount" {
  text = each("", "-", ".", "-.", "--1", "+-1", "1.-5", "1.2.3", "1e3", "1 000", "$5", "5-", "١")
  expect parse(text) fails :not_a_number
}

test "an amount that doesn't fit is rejected" {
  text = each("92233720368547758.08", "-92233720368547758.08", "99999999999999999999999")
  expect parse(text) fails :too_large
}

test "every amount reads back as it was written" (cents: Cents) {
  sign = if cents < 0 { "-" } else { "" }
  expect parse("{sign}{cents.abs() / 100}.{(cents.abs() % 100).zero_pad(2)}") == cents
}
