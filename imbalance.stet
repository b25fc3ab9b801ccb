// Finds the lines of a payment batch that keep its settlement groups from netting to zero.

must be proved
must only panic explicitly

import ./src/amount { AmountError, Cents }

// Reads an amount such as "-0.05" as exact cents, just as it would be read in a batch file.
export fn parse_cents(text: Str) -> Cents fails AmountError {
  claim succeeds == amount.is_amount(text)
  claim if succeeds { amount.spelled_cents(text) == result }

  amount.parse(text)
}
