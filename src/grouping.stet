// Groups a trip's covers into sittings, so that windows which are one meal or night count as one.
part proofs/grouping

import ./clock { half_day }
import ./coverage { Cover }
import ./proofs/counting { count_by_groups }

// One meal or one night as the crew lives it. It has several covers if a span ends or the clock
// changes during its window, or if the crew meets that window again after flying west. Its first
// cover opens earliest, and its last latest.
pub data Sitting { covers: List<Cover> }
  where covers.size > 0
    and (every cover in covers {
      covers[0].opens <= cover.opens <= covers[covers.size - 1].opens
    })

pub spec fn Sitting.kind(self) -> Text { @covers[0].allowance.kind }

// Each sitting is one meal, and those of a kind are in order of time.
pub spec fn are_separate_meals(sittings: [Sitting]) -> Bool {
  (every sitting in sittings {
    is_one_meal(sitting.covers)
      and (every cover in sitting.covers { cover.allowance.kind == sitting.kind() })
  }) and are_in_order(sittings)
}

spec fn are_in_order(sittings: [Sitting]) -> Bool {
  every j, later in sittings {
    every i in 0..j {
      sittings[i].kind() != later.kind() or gap_between(sittings[i], later) > 0
    }
  }
}

// Two sittings are less than 12 hours apart only in a run of windows that lasts at least that long,
// and has no wider gap to be cut at.
pub spec fn end_at_widest_gaps(sittings: [Sitting], covers: [Cover]) -> Bool {
  every j, later in sittings {
    every i in 0..j {
      sittings[i].kind() != later.kind()
        or has_no_gap_over(gap_between(sittings[i], later), sittings[i], covers)
    }
  }
}

pub spec fn all_covers(sittings: [Sitting]) -> [Cover] {
  sittings.flat_map(sitting => sitting.covers)
}

pub fn find_sittings(covers: [Cover]) -> List<Sitting> {
  claim is_permutation(all_covers(result), covers)
  claim every sitting in result {
    every cover in sitting.covers { covers.has(cover) }
  }

  claim are_separate_meals(result)
  claim end_at_widest_gaps(result, covers)

  by_kind = covers.group_by(cover => cover.allowance.kind)
  groups = by_kind.entry_list()
  var sittings = List<Sitting>()
  for index, group in groups {
    invariant every cover: Cover {
      all_covers(sittings).count(each => each == cover)
        == groups[..index].sum(done => done.value.count(each => each == cover))
    }

    invariant every sitting in sittings {
      every left in index..groups.size { sitting.kind() != groups[left].key }
    }

    found = group_sittings(group.value)
    proof widest_among_more(found, group.value, covers)
    prove every sitting in found {
      every cover in sitting.covers { cover.allowance.kind == group.key }
    }

    prove every cover: Cover {
      all_covers(found).count(each => each == cover) == group.value.count(each => each == cover)
    } by {
      count_by_sittings(found, cover)
    }

    sittings.append(found)
  }

  prove every cover: Cover {
    all_covers(sittings).count(each => each == cover) == covers.count(each => each == cover)
  } by {
    count_by_groups(covers, each => each.allowance.kind, by_kind, each => each == cover)
  }

  proof permutation_by_counts(all_covers(sittings), covers)
  sittings
}

// Groups the covers of one kind of allowance into sittings, in order of time.
pub fn group_sittings(covers: [Cover]) -> List<Sitting> {
  proved require every cover in covers { cover.allowance.kind == covers[0].allowance.kind }

  // No cover is lost or counted twice.
  claim every cover: Cover {
    result.sum(sitting => sitting.covers.count(each => each == cover))
      == covers.count(each => each == cover)
  }

  claim every sitting in result {
    every cover in sitting.covers { covers.has(cover) }
  }

  // One meal never becomes two, though a long run of windows has to be cut somewhere.
  claim are_in_order(result) and end_at_widest_gaps(result, covers)

  // Two meals never become one.
  claim every sitting in result { is_one_meal(sitting.covers) }

  in_order = covers.sorted_by(cover => cover.opens)
  var sittings = List<Sitting>(), start = 0
  while start < in_order.size {
    invariant 0 <= start <= in_order.size
    invariant every cover: Cover {
      sittings.sum(sitting => sitting.covers.count(each => each == cover))
        == in_order[..start].count(each => each == cover)
    }

    invariant every sitting in sittings {
      every i in start..in_order.size {
        in_order[i].opens > sitting.last_opens()
          and has_no_gap_over(in_order[i].opens - sitting.last_opens(), sitting, covers)
      }
    }

    end = end_of_sitting(in_order, start)
    sitting = Sitting { covers: in_order[start..end] }
    prove every i in end..in_order.size {
      has_no_gap_over(in_order[i].opens - sitting.last_opens(), sitting, covers)
    } by {
      cut_is_widest(in_order, start, in_order[i].opens - sitting.last_opens(), sitting, covers)
    }

    sittings.push(sitting)
    start = end
  }

  sittings
}

// A sitting ends at the widest gap that follows any window in its first half day. That's usually
// the gap before the next day's, but a crew that keeps flying west meets more windows in between.
fn end_of_sitting(covers: [Cover], start: Size) -> Int {
  proved require start < covers.size
  proved require every later in 0..covers.size {
    every earlier in 0..later { covers[earlier].opens <= covers[later].opens }
  }

  claim start < result <= covers.size
  claim covers[result - 1].opens - covers[start].opens < 12 * 60
  claim if result < covers.size {
    gap_at(covers, result) > 0 and runs_for_half_a_day(covers, start, gap_at(covers, result))
  }

  var end = start + 1, widest = 0
  for next in start + 1..covers.size {
    invariant start < end <= next
      and (next == start + 1 or (end < next and widest == gap_at(covers, end)))

    // All the windows so far are in the first half day, so a cut at any of them leaves one meal.
    invariant covers[next - 1].opens - covers[start].opens < half_day
    invariant widest >= 0 and (widest == 0) == (covers[next - 1].opens == covers[start].opens)
    invariant every i in start + 1..next { gap_at(covers, i) <= widest }

    gap = covers[next].opens - covers[next - 1].opens
    if gap >= widest { (end, widest) = (next, gap) }
    if covers[next].opens - covers[start].opens >= half_day { return end }
  }

  covers.size
}

spec fn runs_for_half_a_day(covers: [Cover], start: Int, widest: Int) -> Bool {
  require 0 <= start < covers.size

  covers[covers.size - 1].opens - covers[start].opens >= 12 * 60
    and (every i in start + 1..covers.size {
      if covers[i - 1].opens - covers[start].opens < 12 * 60 { gap_at(covers, i) <= widest }
    })
}

spec fn gap_at(covers: [Cover], index: Int) -> Int {
  require 0 < index < covers.size

  covers[index].opens - covers[index - 1].opens
}

spec fn Sitting.first_opens(self) -> Int { @covers[0].opens }
spec fn Sitting.last_opens(self) -> Int { @covers[@covers.size - 1].opens }

spec fn gap_between(earlier: Sitting, later: Sitting) -> Int {
  later.first_opens() - earlier.last_opens()
}

// For 12 hours from the sitting's first window, the next one is never more than `gap` away.
spec fn has_no_gap_over(gap: Int, sitting: Sitting, covers: [Cover]) -> Bool {
  every minute in sitting.first_opens()..sitting.first_opens() + 12 * 60 {
    opens_within(gap, minute, sitting.kind(), covers)
  }
}

spec fn opens_within(gap: Int, minute: Int, kind: Str, covers: [Cover]) -> Bool {
  any cover in covers {
    cover.allowance.kind == kind and minute < cover.opens <= minute + gap
  }
}

spec fn is_one_meal(covers: [Cover]) -> Bool {
  every a in covers {
    every b in covers { b.opens - a.opens < 12 * 60 }
  }
}
