// Exact amounts of money.
import messages { Money }

// An ISO 4217 code.
pub type Currency = Text
  where it.size == 3 and it.bytes.all(letter => letter is 'A'..='Z'),
    "must be three capital letters, such as USD"

// No currency has more than four decimal places.
pub type Amount = Decimal(4)

pub type Rate = Amount where it >= 0

// Writes an amount with its currency's usual decimal places. It never rounds.
pub fn format(amount: Amount, currency: Str) -> Text { Money.of(amount, currency).amount }

// Returns false for an amount such as half a cent or half a yen.
pub fn is_payable(amount: Amount, currency: Str) -> Bool {
  places(format(amount, currency)) == places(format(0, currency))
}

fn places(digits: Str) -> Int { digits.cut('.').1?.size else 0 }

expect format(12.5, "USD") == "12.50"
expect format(3000, "JPY") == "3000"
expect format(7.25, "KWD") == "7.250"
expect is_payable(7.125, "KWD") and not is_payable(7.125, "USD") and not is_payable(0.5, "JPY")
