// Finds which actual sitting stands for each planned one.
part proofs/pairing

import ./clock { half_day }
import ./earning { Assessment, Servings, Verdict, is_provided }

// One meal or night, as planned and as it happened.
pub data Pair { planned: Verdict? = none, actual: Verdict? = none }

// A planned meal that's halfway between two actual ones goes with the earlier.
pub spec fn is_same_meal(actual: Verdict, planned: Verdict) -> Bool {
  actual.credited.allowance.kind == planned.credited.allowance.kind
    and (any one in actual.sitting.covers {
      any other in planned.sitting.covers { -12 * 60 <= one.opens - other.opens < 12 * 60 }
    })
}

// A provided meal stands for a layover meal only if the actual servings provide that one too.
spec fn can_replace(actual: Verdict, planned: Verdict, servings: Servings) -> Bool {
  is_same_meal(actual, planned) and match actual.outcome {
    :earned => true
    :provided(_) => not planned.is_layover_meal or is_provided(planned, servings)
    :too_short => false
  }
}

spec fn Pair.is_valid(self, plan: [Verdict], servings: Servings) -> Bool {
  planned = @planned else return true
  plan.has(planned)
    and (if @actual is some(actual) { can_replace(actual, planned, servings) } else { true })
}

// Each sitting is in one pair, and no two that could be paired are both left alone.
pub spec fn is_pairing(pairs: [Pair], planned: [Verdict], actual: Assessment) -> Bool {
  (every wanted: Verdict {
    pairs.count(pair => pair.planned == wanted) == planned.count(each => each == wanted)
  })
    and (every wanted: Verdict {
      pairs.count(pair => pair.actual == wanted) == actual.verdicts.count(each => each == wanted)
    })
    and (every pair in pairs { pair.is_valid(planned, actual.servings) })
    and (every one in pairs {
      every other in pairs { not belong_together(one, other, actual.servings) }
    })
}

spec fn belong_together(one: Pair, other: Pair, servings: Servings) -> Bool {
  one.actual is none
    and other.planned is none
    and one.planned is some(planned)
    and other.actual is some(actual)
    and can_replace(actual, planned, servings)
}

// After a change of route, a sitting may be within half a day of two others. The closest are paired
// first, and no sitting is paired twice.
pub fn pair_up(planned: [Verdict], actual: Assessment) -> List<Pair> {
  claim is_pairing(result, planned, actual)

  in_order = by_kind_and_time(actual)
  var pairs = in_order.map(verdict => Pair { actual: verdict })
  var partners: List<Size?> = List.filled(planned.size, none)
  closest_first =
    candidates(planned, in_order, actual.servings).sorted_by(candidate => candidate.distance)
  for index, next in closest_first {
    invariant every j in 0..pairs.size {
      pairs[j].actual == in_order[j] and pairs[j].is_valid(planned, actual.servings)
    }

    invariant every wanted: Verdict {
      pairs.count(pair => pair.planned == wanted) == times_placed(wanted, planned, partners, 0)
    }

    invariant every done in closest_first[..index] {
      partners[done.planned] is not none or pairs[done.actual].planned is not none
    }

    if partners[next.planned] is none and pairs[next.actual].planned is none {
      proof placed_by_pairing(planned, partners, next.planned, next.actual)
      partners[next.planned] = next.actual
      pairs[next.actual].planned = planned[next.planned]
    }
  }

  prove every i in 0..planned.size {
    every j in 0..pairs.size {
      if can_replace(in_order[j], planned[i], actual.servings) {
        partners[i] is not none or pairs[j].planned is not none
      }
    }
  }

  for index, verdict in planned {
    // The pairs that are added here have no actual sitting.
    invariant every wanted: Verdict {
      pairs.count(pair => pair.actual == wanted) == in_order.count(each => each == wanted)
    }

    invariant every wanted: Verdict {
      pairs.count(pair => pair.planned == wanted) == times_placed(wanted, planned, partners, index)
    }

    invariant every i in 0..planned.size {
      every other in pairs {
        partners[i] is not none
          or not belong_together(Pair { planned: planned[i] }, other, actual.servings)
      }
    }

    proof placed_alone(planned, partners, index)
    if partners[index] is none { pairs.push(Pair { planned: verdict }) }
  }

  pairs
}

// Both the first and the last windows are in order, so either can be searched by halves.
spec fn is_in_order(verdicts: [Verdict]) -> Bool {
  every later in 0..verdicts.size {
    every earlier in 0..later {
      first_opening(verdicts[earlier]) <= first_opening(verdicts[later])
        and last_opening(verdicts[earlier]) <= last_opening(verdicts[later])
    }
  }
}

fn by_kind_and_time(actual: Assessment) -> List<Verdict> {
  claim is_permutation(result, actual.verdicts) and is_in_order(result)

  // Sittings of one kind don't overlap, so this puts their last windows in order too.
  actual.verdicts.sorted_by(verdict => first_opening(verdict))
}

// The indexes of two sittings that could be paired. The distance is the minutes between their
// closest windows, and then between those that they're credited to.
data Candidate { planned: Size, actual: Size, distance: (Int, Int) }

fn candidates(planned: [Verdict], actual: [Verdict], servings: Servings) -> List<Candidate> {
  proved require is_in_order(actual)
  claim every found in result { found.is_valid(planned, actual, servings) }
  claim every i in 0..planned.size { has_all_for(result, i, planned[i], actual, servings) }

  var all = List<Candidate>()
  for index, promised in planned {
    ((kind, first), (_, last)) = (first_opening(promised), last_opening(promised))
    start = actual.partition_point(verdict => last_opening(verdict) < (kind, first - half_day))
    end = actual.partition_point(verdict => first_opening(verdict) < (kind, last + half_day))
    prove every j in end..actual.size { not (first_opening(actual[j]) < (kind, last + half_day)) }

    // The two searches leave out nothing that could be paired.
    prove every j in 0..actual.size {
      if can_replace(actual[j], promised, servings) { start <= j < end }
    }

    for at in start..end {
      invariant has_all_for(all, index, promised, actual[..at], servings)

      if distance_between(actual[at], promised, servings) is some(distance) {
        all.push(Candidate { planned: index, actual: at, distance })
      }
    }
  }

  all
}

spec fn has_all_for(
  found: [Candidate],
  index: Int,
  promised: Verdict,
  actual: [Verdict],
  servings: Servings,
) -> Bool {
  every j in 0..actual.size {
    if can_replace(actual[j], promised, servings) {
      any each in found { each.planned == index and each.actual == j }
    }
  }
}

spec fn Candidate.is_valid(
  self,
  planned: [Verdict],
  actual: [Verdict],
  servings: Servings,
) -> Bool {
  @planned < planned.size
    and @actual < actual.size
    and can_replace(actual[@actual], planned[@planned], servings)
}

fn distance_between(actual: Verdict, planned: Verdict, servings: Servings) -> (Int, Int)? {
  claim (result is not none) == can_replace(actual, planned, servings)

  if actual.outcome is :too_short { return none }
  if actual.credited.allowance.kind != planned.credited.allowance.kind { return none }
  if actual.outcome is :provided(_)
      and planned.is_layover_meal
      and servings.provider_of(planned) is none {
    return none
  }

  gaps = actual.sitting.covers.flat_map(one => {
    planned.sitting.covers.map(other => one.opens - other.opens)
  })

  closest = try gaps.filter(gap => -half_day <= gap < half_day).map(gap => gap.abs()).min()
  (closest, (actual.credited.opens - planned.credited.opens).abs())
}

fn first_opening(verdict: Verdict) -> (Str, Int) {
  (verdict.credited.allowance.kind, verdict.sitting.covers[0].opens)
}

fn last_opening(verdict: Verdict) -> (Str, Int) {
  covers = verdict.sitting.covers
  (verdict.credited.allowance.kind, covers[covers.size - 1].opens)
}
