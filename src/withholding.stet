// Pays each meal or night once across a member's trips. Nothing here knows of a period, so what's
// withheld can't depend on one.
part proofs/withholding

import ./clock { day }
import ./coverage { half_day }
import ./ledger { Due }
import ./money { Amount }
import ./order

pub data Payment { due: Due, withheld: Amount } where 0 <= withheld <= due.amount

spec fn Payment.still_pays(self) -> Int { @due.amount.units - @withheld.units }

// The other line is another trip's, for the same meal or night. A protected line that's halfway
// between two meals goes with the earlier.
spec fn goes_with(due: Due, other: Due) -> Bool {
  due.trip != other.trip
    and due.allowance.kind == other.allowance.kind
    and ((due.moment - other.moment).abs() < 12 * 60
      or (due.is_protected and other.moment == due.moment - 12 * 60))
}

spec fn repeated_by(due: Due, earlier: [Payment]) -> [Payment] {
  earlier.filter(other => goes_with(due, other.due) and other.still_pays() > 0)
}

// Just what the rule calls for is withheld, given the lines that this one repeats.
spec fn Payment.allows_for(self, repeated: [Payment]) -> Bool {
  if every other in repeated { other.due.allowance.currency == @due.allowance.currency } {
    @withheld.units == min(@due.amount.units, repeated.sum(other => other.still_pays()))
  } else {
    @withheld == @due.amount
  }
}

// Both pay for one meal, in two currencies or for more than the dearer of them allows.
spec fn pay_twice(a: Payment, b: Payment) -> Bool {
  (goes_with(a.due, b.due) or goes_with(b.due, a.due))
    and a.still_pays() > 0
    and b.still_pays() > 0
    and (a.due.allowance.currency != b.due.allowance.currency
      or a.still_pays() + b.still_pays() > max(a.due.amount.units, b.due.amount.units))
}

spec fn Payment.is_filed_under(self, utc_day: Int) -> Bool {
  @still_pays() > 0 and 0 <= utc_day - (@due.moment - half_day).floor_div(day) <= 1
}

// Takes a member's lines in the order that they're paid, which order.stet gives.
pub fn withhold(dues: [Due]) -> List<Payment> {
  claim result.map(payment => payment.due) == dues
  claim every i, payment in result { payment.allows_for(repeated_by(payment.due, result[..i])) }

  // No member is paid twice for one meal.
  claim if order.is_in_order(dues) {
    every j in 0..result.size {
      every i in 0..j { not pay_twice(result[i], result[j]) }
    }
  }

  var payments = List<Payment>()

  // Each line that still pays is filed under the two days in UTC on which another could repeat it,
  // so that no line has to be compared with all those before it.
  var by_day = Map<Int, List<Payment>>()
  for index, due in dues {
    invariant payments.map(done => done.due) == dues[..index]
    invariant every i, done in payments { done.allows_for(repeated_by(done.due, payments[..i])) }
    invariant if order.is_in_order(dues) {
      every j in 0..payments.size {
        every i in 0..j { not pay_twice(payments[i], payments[j]) }
      }
    }

    invariant every utc_day: Int {
      (by_day.get(utc_day) else []) == payments.filter(done => done.is_filed_under(utc_day))
    }

    nearby: [Payment] = by_day.get(due.moment.floor_div(day)) else []
    payment = pay(due, nearby)
    proof day_has_all_repeated(due, payments, nearby)
    proof is_paid_once(payment, payments)
    if payment.withheld < due.amount {
      first_day = (due.moment - half_day).floor_div(day)
      by_day.get_or_insert(first_day, []).push(payment)
      by_day.get_or_insert(first_day + 1, []).push(payment)
    }

    payments.push(payment)
  }

  payments
}

fn pay(due: Due, earlier: [Payment]) -> Payment {
  claim result.due == due and result.allows_for(repeated_by(due, earlier))

  var withheld: Amount = 0
  for index, other in earlier {
    invariant withheld.units
      == min(due.amount.units, repeated_by(due, earlier[..index]).sum(done => done.still_pays()))

    if not repeats(due, other) { continue }
    if other.due.allowance.currency != due.allowance.currency {
      return Payment { due, withheld: due.amount }
    }

    withheld += min(other.due.amount - other.withheld, due.amount - withheld)
  }

  Payment { due, withheld }
}

fn repeats(due: Due, earlier: Payment) -> Bool {
  gap = due.moment - earlier.due.moment
  (gap.abs() < half_day or (gap == half_day and due.is_protected))
    and due.allowance.kind == earlier.due.allowance.kind
    and due.trip != earlier.due.trip
    and earlier.withheld < earlier.due.amount
}
