// The order of a member's lines. It decides which of two lines for one meal is withheld from, and
// how a payslip lists them. No period or late trip has any part in it.
part proofs/order

import ./ledger { Due, Ledger }
import ./policy { Name }

pub spec fn goes_before(a: Due, b: Due) -> Bool {
  (a.is_protected, a.moment) < (b.is_protected, b.moment)
}

pub spec fn is_in_order(dues: [Due]) -> Bool {
  every j, later in dues {
    every earlier in dues[..j] { not goes_before(later, earlier) }
  }
}

spec fn lines_of(trip: Name, ledgers: Map<Text, Ledger>) -> [Due] {
  ledger = ledgers.get(trip) else return []
  ledger.dues
}

spec fn by_city(dues: [Due]) -> [Due] {
  claim is_permutation(result, dues)
  claim result.sorted(is_city_before) and keeps_ties(result, dues, is_city_before)

  dues.sorted_by(due => due.allowance.city[..])
}

spec fn is_city_before(a: Due, b: Due) -> Bool { a.allowance.city < b.allowance.city }

spec fn by_trip_and_city(trips: [Name], ledgers: Map<Text, Ledger>) -> [Due] {
  last = trips.last() else return []
  by_trip_and_city(trips[..trips.size - 1], ledgers) + by_city(lines_of(last, ledgers))
}

// Returns the lines of a member's trips:
// 1. earned before protected,
// 2. then by moment,
// 3. then in the member's order of trips,
// 4. then alphabetically by city,
// 5. and then in their statement's order.
pub fn in_order(trips: [Name], ledgers: Map<Text, Ledger>) -> List<Due> {
  claim is_in_order(result)
  claim is_permutation(result, trips.flat_map(id => lines_of(id, ledgers)))
  claim keeps_ties(result, by_trip_and_city(trips, ledgers), goes_before)

  var dues = List<Due>()
  for index, id in trips {
    invariant dues == by_trip_and_city(trips[..index], ledgers)

    own = ledgers[id].dues.sorted_by(due => due.allowance.city[..])
    proof stable_sorts_agree(
      own,
      by_city(lines_of(id, ledgers)),
      lines_of(id, ledgers),
      is_city_before,
    )
    dues.append(own)
  }

  // Both sorts are stable, so each leaves its ties in the order that it found them.
  proof has_every_line(trips, ledgers)
  dues.sorted_by(due => (due.is_protected, due.moment))
}

pub spec fn without_trips(dues: [Due], trips: Set<Name>) -> [Due] {
  dues.filter(due => not trips.has(due.trip))
}
