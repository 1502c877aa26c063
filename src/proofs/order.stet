// Why leaving a trip out doesn't reorder the others' lines.
part of order

// An earlier payroll, which had only the `others`, took their lines in the same order.
pub proof fn others_keep_their_order(
  trips: [Name],
  others: [Name],
  late: Set<Name>,
  ledgers: Map<Text, Ledger>,
) {
  require others == trips.filter(id => not late.has(id))
  require every id, ledger in ledgers {
    every due in ledger.dues { due.trip == id }
  }

  claim if in_order(trips, ledgers) returns all and in_order(others, ledgers) returns rest {
    without_trips(all, late) == rest
  }

  if in_order(trips, ledgers) returns all and in_order(others, ledgers) returns rest {
    trips_are_left_out_whole(trips, late, ledgers)
    sorts_agree(by_trip_and_city(trips, ledgers), late, all, rest)
  }
}

proof fn has_every_line(trips: [Name], ledgers: Map<Text, Ledger>) {
  claim is_permutation(
    by_trip_and_city(trips, ledgers),
    trips.flat_map(id => lines_of(id, ledgers)),
  )

  if trips.size > 0 { has_every_line(trips[..trips.size - 1], ledgers) }
}

proof fn trips_are_left_out_whole(trips: [Name], late: Set<Name>, ledgers: Map<Text, Ledger>) {
  require every id, ledger in ledgers {
    every due in ledger.dues { due.trip == id }
  }

  claim without_trips(by_trip_and_city(trips, ledgers), late)
    == by_trip_and_city(trips.filter(id => not late.has(id)), ledgers)

  if trips.size > 0 {
    trips_are_left_out_whole(trips[..trips.size - 1], late, ledgers)
  }
}

// `sources` has the index that each of the sorted lines came from.
spec fn is_stable(sources: [Int], dues: [Due], sorted: [Due]) -> Bool {
  is_gathered(sorted, dues, sources) and every j in 0..sorted.size {
    every i in 0..j {
      sources[i] < sources[j] or not are_tied(sorted[i], sorted[j], goes_before)
    }
  }
}

proof fn has_sources(dues: [Due], sorted: [Due]) {
  require dues.size <= Size.max_items(), keeps_ties(sorted, dues, goes_before)

  claim any sources: List<Int> { is_stable(sources, dues, sorted) }
}

spec fn indexes_without(dues: [Due], trips: Set<Name>) -> [Int] {
  claim result.size == without_trips(dues, trips).size
  claim every i, at in result {
    0 <= at < dues.size
      and identical(dues[at], without_trips(dues, trips)[i])
      and not trips.has(dues[at].trip)
  }

  claim every j in 0..result.size {
    every i in 0..j { result[i] < result[j] }
  }

  claim every at, due in dues { trips.has(due.trip) or result.has(at) }

  last = dues.last() else return []
  earlier = indexes_without(dues[..dues.size - 1], trips)
  if trips.has(last.trip) { earlier } else { earlier + [dues.size - 1] }
}

spec fn index_goes_before(dues: [Due], i: Int, j: Int) -> Bool {
  dues.get(i) is some(a)
    and dues.get(j) is some(b)
    and (goes_before(a, b) or (not goes_before(b, a) and i < j))
}

proof fn sorts_agree(dues: [Due], trips: Set<Name>, all: [Due], others: [Due]) {
  require dues.size <= Size.max_items()
  require all.sorted(goes_before), keeps_ties(all, dues, goes_before)
  require others.sorted(goes_before), keeps_ties(others, without_trips(dues, trips), goes_before)

  claim without_trips(all, trips) == others

  rest = without_trips(dues, trips)
  has_sources(dues, all)
  has_sources(rest, others)
  prove every of_all: List<Int> {
    every of_others: List<Int> {
      if is_stable(of_all, dues, all) and is_stable(of_others, rest, others) {
        without_trips(all, trips) == others
      }
    }
  } by {
    sources_agree(dues, trips, all, of_all, others, of_others)
  }
}

// Both sides come from the same indexes of `dues`, in an order that has no ties.
proof fn sources_agree(
  dues: [Due],
  trips: Set<Name>,
  all: [Due],
  of_all: [Int],
  others: [Due],
  of_others: [Int],
) {
  require all.sorted(goes_before), is_stable(of_all, dues, all)
  require others.sorted(goes_before), is_stable(of_others, without_trips(dues, trips), others)

  claim without_trips(all, trips) == others

  (in_all, in_dues) = (indexes_without(all, trips), indexes_without(dues, trips))
  left = in_all.map(at => of_all[at])
  right = of_others.map(at => in_dues[at])

  // Two lists are equal if both are strictly sorted, and each has the other's members.
  prove left.strictly_sorted((i, j) => index_goes_before(dues, i, j))
  prove right.strictly_sorted((i, j) => index_goes_before(dues, i, j))
  prove every source in left { right.has(source) } by {
    prove in_dues.has(source)
    if in_dues.find(source) is some(at) { prove of_others.has(at) }
  }

  prove every source in right { left.has(source) } by {
    prove of_all.has(source)
    if of_all.find(source) is some(at) { prove in_all.has(at) }
  }

  same_members_sorted(left, right, (i, j) => index_goes_before(dues, i, j))
  prove every i in 0..others.size { without_trips(all, trips)[i] == others[i] } by {
    prove left[i] == right[i]
  }
}
