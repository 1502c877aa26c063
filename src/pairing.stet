// Finds which actual sitting stands for each planned one.
import ./coverage { half_day }
import ./earning { Verdict }

// One meal or night, as planned and as it happened.
pub data Pair { planned: Verdict? = none, actual: Verdict? = none }

pub spec fn is_same_meal(a: Verdict, b: Verdict) -> Bool {
  a.credited.allowance.kind == b.credited.allowance.kind
    and (any one in a.sitting.covers {
      any other in b.sitting.covers { (one.opens - other.opens).abs() < 12 * 60 }
    })
}

spec fn can_replace(actual: Verdict, planned: Verdict) -> Bool {
  is_same_meal(actual, planned) and actual.outcome is not :too_short
}

spec fn Pair.is_valid(self, plan: [Verdict]) -> Bool {
  planned = @planned else return true
  plan.has(planned) and (if @actual is some(actual) { can_replace(actual, planned) } else { true })
}

// After a change of route, a sitting may be within half a day of two others. The closest are paired
// first, and no sitting is paired twice.
pub fn pair_up(planned: [Verdict], actual: [Verdict]) -> List<Pair> {
  claim every verdict in planned {
    any pair in result { pair.planned == verdict }
  }

  claim every wanted: Verdict {
    result.count(pair => pair.actual == wanted) == actual.count(each => each == wanted)
  }

  claim every pair in result { pair.is_valid(planned) }

  in_order = actual.sorted_by(verdict => first_opening(verdict))
  var pairs = in_order.map(verdict => Pair { actual: verdict })
  var partners: List<Size?> = List.filled(planned.size, none)
  for next in candidates(planned, in_order).sorted_by(candidate => candidate.distance) {
    if partners[next.planned] is none and pairs[next.actual].planned is none {
      partners[next.planned] = next.actual
      pairs[next.actual].planned = planned[next.planned]
    }
  }

  for index, verdict in planned {
    invariant every i in 0..planned.size {
      if i < index or partners[i] is not none {
        any pair in pairs { pair.planned == planned[i] }
      }
    }

    if partners[index] is none { pairs.push(Pair { planned: verdict }) }
  }

  pairs
}

// The indexes of two sittings that could be paired. The distance is the minutes between their
// closest windows, and then between those that they're credited to.
data Candidate { planned: Size, actual: Size, distance: (Int, Int) }

// `actual` is in order of kind and then of time.
fn candidates(planned: [Verdict], actual: [Verdict]) -> List<Candidate> {
  claim every found in result { found.is_valid(planned, actual) }

  var all = List<Candidate>()
  for index, promised in planned {
    invariant every found in all { found.is_valid(planned, actual) }

    ((kind, first), (_, last)) = (first_opening(promised), last_opening(promised))
    start = actual.partition_point(verdict => last_opening(verdict) < (kind, first - half_day))
    end = actual.partition_point(verdict => first_opening(verdict) < (kind, last + half_day))
    for at in start..end {
      if distance_between(actual[at], promised) is some(distance) {
        all.push(Candidate { planned: index, actual: at, distance })
      }
    }
  }

  all
}

spec fn Candidate.is_valid(self, planned: [Verdict], actual: [Verdict]) -> Bool {
  @planned < planned.size
    and @actual < actual.size
    and can_replace(actual[@actual], planned[@planned])
}

fn distance_between(actual: Verdict, planned: Verdict) -> (Int, Int)? {
  claim if result is not none { can_replace(actual, planned) }

  if actual.outcome is :too_short { return none }
  if actual.credited.allowance.kind != planned.credited.allowance.kind { return none }
  gaps = actual.sitting.covers.flat_map(one => {
    planned.sitting.covers.map(other => (one.opens - other.opens).abs())
  })

  closest = gaps.min() else panic("a sitting has a cover")
  if closest >= half_day { return none }
  (closest, (actual.credited.opens - planned.credited.opens).abs())
}

fn first_opening(verdict: Verdict) -> (Str, Int) {
  (verdict.credited.allowance.kind, verdict.sitting.covers[0].opens)
}

fn last_opening(verdict: Verdict) -> (Str, Int) {
  covers = verdict.sitting.covers
  (verdict.credited.allowance.kind, covers[covers.size - 1].opens)
}
