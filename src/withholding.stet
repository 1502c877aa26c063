// Pays each meal or night once across a member's trips. Nothing here knows of a period, so what's
// withheld can't depend on one.
import ./clock { day }
import ./coverage { half_day }
import ./ledger { Due }
import ./money { Amount }

pub data Payment { due: Due, withheld: Amount } where 0 <= withheld <= due.amount

// Takes a member's lines in their order of trips, and returns them in the order that they're paid.
pub fn withhold(dues: [Due]) -> List<Payment> {
  in_order = dues.sorted_by(due => (due.is_protected, due.moment))
  var payments = List<Payment>()

  // Each line that still pays is filed under the two days in UTC on which another could repeat it,
  // so that no line has to be compared with all those before it.
  var by_day = Map<Int, List<Payment>>()
  for due in in_order {
    payment = pay(due, by_day.get_or_insert(due.moment.floor_div(day), []))
    if payment.withheld < due.amount {
      first_day = (due.moment - half_day).floor_div(day)
      by_day.get_or_insert(first_day, []).push(payment)
      by_day.get_or_insert(first_day + 1, []).push(payment)
    }

    payments.push(payment)
  }

  payments
}

fn pay(due: Due, earlier: [Payment]) -> Payment {
  var withheld: Amount = 0
  for other in earlier {
    if not repeats(due, other) { continue }
    if other.due.allowance.currency != due.allowance.currency {
      return Payment { due, withheld: due.amount }
    }

    withheld += min(other.due.amount - other.withheld, due.amount - withheld)
  }

  Payment { due, withheld }
}

fn repeats(due: Due, earlier: Payment) -> Bool {
  (due.moment - earlier.due.moment).abs() < half_day
    and due.allowance.kind == earlier.due.allowance.kind
    and due.trip != earlier.due.trip
    and earlier.withheld < earlier.due.amount
}
