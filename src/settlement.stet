// Compares what a trip was planned to earn with what it did earn, and decides what's paid.
import ./coverage { half_day }
import ./earning { Assessment, Servings, Verdict, is_provided }
import ./money { Amount }
import ./policy { Allowance }

pub type Basis =
  | as_planned
  | moved(from: Text)  // It was earned in another city than planned.
  | added              // It was earned, though the plan didn't earn it.
  | protected          // The plan earned it, and the actual flights didn't.
  | protected_rate     // It was moved to a cheaper city, and this is the difference.

pub Basis is Shown {
  fn text(self) -> Text {
    match self {
      :as_planned => "as planned"
      :moved(city) => "moved from {city}"
      :added => "added"
      :protected => "protected"
      :protected_rate => "protected rate"
    }
  }
}

pub fn Basis.is_protected(self) -> Bool { self is :protected | :protected_rate }

// One payment. A protected line has the plan's verdict, and any other has the actual flights'.
pub data Line { verdict: Verdict, basis: Basis, amount: Amount }

pub fn Line.allowance(self) -> read Allowance { @verdict.credited.allowance }

// `unearned` has the sittings that were provided or too short, and the planned meals that lost
// their protection by being provided.
pub data Settlement { lines: List<Line> = [], unearned: List<Verdict> = [] }

spec fn is_same_meal(a: Verdict, b: Verdict) -> Bool {
  a.credited.allowance.kind == b.credited.allowance.kind
    and (a.credited.opens.minute - b.credited.opens.minute).abs() < 12 * 60
}

spec fn is_sound(line: Line, servings: Servings) -> Bool {
  line.verdict.minutes >= line.verdict.credited.allowance.window.min_minutes
    and not is_provided(line.verdict.sitting, servings)
    and 0 <= line.amount <= line.verdict.credited.allowance.rate
}

spec fn pays_in_full(line: Line, verdict: Verdict) -> Bool {
  line.verdict == verdict
    and not line.basis.is_protected()
    and line.amount == verdict.credited.allowance.rate
}

spec fn Settlement.accounts_for(self, planned: Verdict) -> Bool {
  (any line in @lines { is_same_meal(line.verdict, planned) })
    or (any verdict in @unearned {
      verdict.outcome is :provided(_) and is_same_meal(verdict, planned)
    })
}

pub fn settle(planned: Assessment, actual: Assessment) -> Settlement {
  // Nothing is paid that was too short or was provided, and nothing above its rate.
  claim every line in result.lines { is_sound(line, actual.servings) }

  // Whatever the actual flights earned is paid exactly once.
  claim every verdict: Verdict {
    result.lines.count(line => pays_in_full(line, verdict))
      == if verdict.outcome is :earned { actual.verdicts.count(each => each == verdict) } else { 0 }
  }

  // No planned allowance vanishes.
  claim every verdict in planned.verdicts {
    if verdict.outcome is :earned { result.accounts_for(verdict) }
  }

  promised = planned.verdicts.filter(verdict => verdict.outcome is :earned)
  pairs = pair_up(in_order(promised), in_order(actual.verdicts))
  var settlement = Settlement {}
  for index, pair in pairs {
    invariant every line in settlement.lines { is_sound(line, actual.servings) }
    invariant every verdict: Verdict {
      settlement.lines.count(line => pays_in_full(line, verdict))
        == if verdict.outcome is :earned {
          pairs[..index].count(done => done.actual == verdict)
        } else {
          0
        }
    }

    invariant every done in pairs[..index] {
      if done.planned is some(verdict) { settlement.accounts_for(verdict) }
    }

    if pair.actual is some(verdict) { settlement.add_actual(verdict, pair.planned) }
    if pair.planned is some(verdict) { settlement.protect(verdict, pair.actual, actual.servings) }
  }

  settlement
}

fn Settlement.add_actual(edit self, verdict: Verdict, planned: Verdict?) {
  if verdict.outcome is not :earned { return @unearned.push(verdict) }
  allowance = verdict.credited.allowance
  basis: Basis = match planned?.credited.allowance.city {
    none => :added
    some(city) if city == allowance.city => :as_planned
    some(city) => :moved(city)
  }

  @lines.push(Line { verdict, basis, amount: allowance.rate })
}

// Makes up what the actual flights fell short of a planned allowance.
fn Settlement.protect(edit self, planned: Verdict, actual: Verdict?, servings: Servings) {
  promised = planned.credited.allowance
  provider = servings.provider_of(planned.sitting)
  if actual is some(verdict) {
    paid = verdict.credited.allowance
    is_cheaper = paid.currency == promised.currency and paid.rate < promised.rate
    if verdict.outcome is :earned and provider is none and is_cheaper {
      @lines.push(Line {
        verdict: planned,
        basis: :protected_rate,
        amount: promised.rate - paid.rate,
      })
    }
  } else if provider is some(by) {
    @unearned.push(Verdict { ..planned, outcome: :provided(by) })
  } else {
    @lines.push(Line { verdict: planned, basis: :protected, amount: promised.rate })
  }
}

// One meal or night, as planned and as it happened.
data Pair { planned: Verdict? = none, actual: Verdict? = none }

fn in_order(verdicts: [Verdict]) -> List<Verdict> {
  verdicts.sorted_by(verdict => position(verdict))
}

fn position(verdict: Verdict) -> (Str, Int) {
  (verdict.credited.allowance.kind, verdict.credited.opens.minute)
}

// Merges two lists that are in order. A planned sitting is paired with the first free actual one of
// its kind that opens within half a day of it, and wasn't too short.
fn pair_up(planned: [Verdict], actual: [Verdict]) -> List<Pair> {
  claim result.filter_map(pair => pair.planned) == planned
  claim every wanted: Verdict {
    result.count(pair => pair.actual == wanted) == actual.count(each => each == wanted)
  }

  claim every pair in result { is_well_matched(pair) }

  var pairs = List<Pair>(), next = 0
  for index, verdict in actual {
    invariant 0 <= next <= planned.size
    invariant pairs.filter_map(pair => pair.planned) == planned[..next]
    invariant every wanted: Verdict {
      pairs.count(pair => pair.actual == wanted) == actual[..index].count(each => each == wanted)
    }

    invariant every pair in pairs { is_well_matched(pair) }

    (kind, opens) = position(verdict)
    while next < planned.size and position(planned[next]) <= (kind, opens - half_day) {
      invariant 0 <= next <= planned.size
      invariant pairs.filter_map(pair => pair.planned) == planned[..next]
      invariant every wanted: Verdict {
        pairs.count(pair => pair.actual == wanted) == actual[..index].count(each => each == wanted)
      }

      invariant every pair in pairs { is_well_matched(pair) }

      pairs.push(Pair { planned: planned[next] })
      next += 1
    }

    if next < planned.size and can_replace(verdict, planned[next]) {
      pairs.push(Pair { planned: planned[next], actual: verdict })
      next += 1
    } else {
      pairs.push(Pair { actual: verdict })
    }
  }

  pairs + planned[next..].map(verdict => Pair { planned: verdict })
}

fn can_replace(actual: Verdict, planned: Verdict) -> Bool {
  ((kind, opens), (planned_kind, planned_opens)) = (position(actual), position(planned))
  actual.outcome is not :too_short
    and kind == planned_kind
    and (opens - planned_opens).abs() < half_day
}

spec fn is_well_matched(pair: Pair) -> Bool {
  if pair.planned is some(planned) and pair.actual is some(actual) {
    is_same_meal(actual, planned) and actual.outcome is not :too_short
  } else {
    true
  }
}
