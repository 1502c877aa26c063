// Exact amounts of money.
import messages { Money }

// An ISO 4217 code.
pub type Currency = Text
  where it.size == 3 and it.bytes.all(letter => letter is 'A'..='Z'),
    "must be three capital letters, such as USD"

// No currency has more than four decimal places.
pub type Amount = Decimal(4)

pub type Rate = Amount where it >= 0

pub type Factor = Decimal(8)

// What one unit of a currency is worth in another.
pub type ExchangeRate = Factor where it > 0, "must be above 0"

// Writes an amount with its currency's usual decimal places. It never rounds.
pub fn format(amount: Amount, currency: Str) -> Text { Money.of(amount, currency).amount }

pub fn format_rate(rate: ExchangeRate) -> Text { rate.text().without_trailing_zeros() }

// Returns false for an amount such as half a cent or half a yen.
pub fn is_payable(amount: Amount, currency: Str) -> Bool {
  places(format(amount, currency)) == usual_places(currency)
}

fn usual_places(currency: Str) -> Int { places(format(0, currency)) }

fn places(digits: Str) -> Int { digits.cut('.').1?.size else 0 }

// The currency's smallest unit, in ten-thousandths.
spec fn coin_of(currency: Str) -> Int {
  match usual_places(currency) {
    0 => 10_000
    1 => 1000
    2 => 100
    3 => 10
    else => 1
  }
}

// It's the nearest whole number of coins to the exact product, or the further from zero of two.
pub spec fn is_conversion(converted: Amount, amount: Amount, rate: ExchangeRate, to: Str) -> Bool {
  (exact, rounded) = (amount.units * rate.units, converted.units * 100_000_000)
  (error, half_coin) = ((rounded - exact).abs(), coin_of(to) * 50_000_000)
  converted.units % coin_of(to) == 0
    and (error < half_coin or (error == half_coin and rounded.abs() > exact.abs()))
}

// Rounds once to the smallest unit of the currency `to`, with halves away from zero. Returns none
// if the result is too large to hold.
pub fn convert(amount: Amount, rate: ExchangeRate, to: Str) -> Amount? {
  claim if result is some(converted) { is_conversion(converted, amount, rate, to) }

  amount.mul_to_places(rate, usual_places(to), :half_up)
}

// Returns none if the sum is too large to hold, and not if it only passes the limit on the way.
pub fn sum(amounts: [Amount]) -> Amount? {
  spec exact = amounts.sum(amount => amount.units)
  claim (result is not none) == (Int.min_value() <= exact <= Int.max_value())
  claim if result is some(total) { total.units == exact }

  var units: i128 = 0
  for amount in amounts { units += i128(amount.units) }
  Amount.units(try Int.of(units))
}

expect format(12.5, "USD") == "12.50"
expect format(3000, "JPY") == "3000"
expect format(7.25, "KWD") == "7.250"
expect format_rate(0.7875) == "0.7875" and format_rate(100) == "100"
expect is_payable(7.125, "KWD") and not is_payable(7.125, "USD") and not is_payable(0.5, "JPY")

expect convert(0.25, 0.86, "GBP") == 0.22 and convert(-0.25, 0.86, "GBP") == -0.22
expect convert(1, 162.5, "JPY") == 163 and convert(1, 0.3075, "KWD") == 0.308
expect convert(1, 0.00499999, "USD") == 0  // Rounding to four places first would make it a cent.
expect convert(900_000_000_000_000, 0.99999999, "USD") == 899_999_991_000_000
expect convert(900_000_000_000_000, 2, "USD") is none

expect sum([900_000_000_000_000, 900_000_000_000_000]) is none
expect sum([900_000_000_000_000, 900_000_000_000_000, -900_000_000_000_000]) == 900_000_000_000_000
