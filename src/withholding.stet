// Pays each meal or night once across a member's trips. Nothing here knows of a period, so what's
// withheld can't depend on one.
part proofs/withholding

import ./clock { day, half_day }
import ./ledger { Due }
import ./money { Amount }
import ./order

pub data Payment { due: Due, withheld: Amount } where 0 <= withheld <= due.amount

spec fn Payment.still_pays(self) -> Int { @due.amount.units - @withheld.units }

// The other line is another trip's, for the same meal or night. A protected line that's halfway
// between two meals goes with the earlier.
spec fn goes_with(due: Due, other: Due) -> Bool {
  due.trip != other.trip
    and due.allowance.kind == other.allowance.kind
    and ((due.moment - other.moment).abs() < 12 * 60
      or (due.is_protected and other.moment == due.moment - 12 * 60))
}

spec fn repeated_by(due: Due, earlier: [Payment]) -> [Payment] {
  earlier.filter(other => goes_with(due, other.due) and other.still_pays() > 0)
}

// Just what the rule calls for is withheld, given the lines that this one repeats.
spec fn Payment.allows_for(self, repeated: [Payment]) -> Bool {
  if every other in repeated { other.due.allowance.currency == @due.allowance.currency } {
    @withheld.units == min(@due.amount.units, repeated.sum(other => other.still_pays()))
  } else {
    @withheld == @due.amount
  }
}

// Both pay for one meal, in two currencies or for more than the dearer of them allows.
spec fn pay_twice(a: Payment, b: Payment) -> Bool {
  (goes_with(a.due, b.due) or goes_with(b.due, a.due))
    and a.still_pays() > 0
    and b.still_pays() > 0
    and (a.due.allowance.currency != b.due.allowance.currency
      or a.still_pays() + b.still_pays() > max(a.due.amount.units, b.due.amount.units))
}

spec fn Payment.is_filed_under(self, utc_day: Int) -> Bool {
  @still_pays() > 0 and 0 <= utc_day - (@due.moment - half_day).floor_div(day) <= 1
}

// Returns the payment for a line, after these earlier ones.
pub spec fn payment_after(earlier: [Payment], due: Due) -> Payment {
  claim result.due == due and result.allows_for(repeated_by(due, earlier))

  repeated = repeated_by(due, earlier)
  if any other in repeated { other.due.allowance.currency != due.allowance.currency } {
    return Payment { due, withheld: due.amount }
  }

  Payment {
    due,
    withheld: Amount.units(min(due.amount.units, repeated.sum(other => other.still_pays()))),
  }
}

// Each line is paid once, in turn, and just what the rule calls for is withheld.
pub spec fn payments_of(dues: [Due]) -> [Payment] {
  claim result.map(payment => payment.due) == dues
  claim every i, payment in result { payment.allows_for(repeated_by(payment.due, result[..i])) }

  last = dues.last() else return []
  earlier = payments_of(dues[..dues.size - 1])
  earlier + [payment_after(earlier, last)]
}

// The lines that a member has been paid so far. Each that still pays is filed under the two days in
// UTC on which another could repeat it, so that no line is compared with all those before it.
pub type Book { pub readonly dues: ProofOnly<List<Due>>, by_day: Map<Int, List<Payment>> }
  claim every utc_day: Int {
    (@by_day.get(utc_day) else [])
      == payments_of(@dues).filter(done => done.is_filed_under(utc_day))
  }

pub fn Book.new() -> Book {
  claim result.dues.is_empty()

  Book { dues: proof_only([]), by_day: Map() }
}

// Pays the member's next line, and returns what's withheld from it.
pub fn Book.pay(edit self, due: Due) -> Amount {
  claim @dues == old @dues + [due]
  claim result == payment_after(payments_of(old @dues), due).withheld

  nearby: [Payment] = @by_day.get(due.moment.floor_div(day)) else []
  payment = payment_for(due, nearby)
  proof day_has_all_repeated(due, payments_of(@dues), nearby)
  withheld = payment.withheld
  if withheld < due.amount {
    first_day = (due.moment - half_day).floor_div(day)
    @by_day.get_or_insert(first_day, []).push(payment)
    @by_day.get_or_insert(first_day + 1, []).push(payment)
  }

  @dues = proof_only(@dues + [due])
  withheld
}

fn payment_for(due: Due, earlier: [Payment]) -> Payment {
  claim result.due == due and result.allows_for(repeated_by(due, earlier))

  var withheld: Amount = 0
  for index, other in earlier {
    invariant withheld.units
      == min(due.amount.units, repeated_by(due, earlier[..index]).sum(done => done.still_pays()))

    if not repeats(due, other) { continue }
    if other.due.allowance.currency != due.allowance.currency {
      return Payment { due, withheld: due.amount }
    }

    withheld += min(other.due.amount - other.withheld, due.amount - withheld)
  }

  Payment { due, withheld }
}

fn repeats(due: Due, earlier: Payment) -> Bool {
  gap = due.moment - earlier.due.moment
  (gap.abs() < half_day or (gap == half_day and due.is_protected))
    and due.allowance.kind == earlier.due.allowance.kind
    and due.trip != earlier.due.trip
    and earlier.withheld < earlier.due.amount
}

// No member is paid twice for one meal.
pub proof fn no_meal_is_paid_twice(dues: [Due]) {
  require order.is_in_order(dues)

  spec payments = payments_of(dues)
  claim every j in 0..payments.size {
    every i in 0..j { not pay_twice(payments[i], payments[j]) }
  }

  prove every j in 0..payments.size {
    every i in 0..j { not pay_twice(payments[i], payments[j]) }
  } by {
    // Each line's withholding allows for every line before it.
    is_paid_once(payments[j], payments[..j])
  }
}
