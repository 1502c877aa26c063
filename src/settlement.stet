// Compares what a trip was planned to earn with what it did earn, and decides what's paid.
part proofs/settlement

import ./earning { Assessment, Servings, Verdict, is_provided }
import ./money { Amount }
import ./pairing { Pair, is_same_meal }
import ./policy { Allowance }

pub type Basis =
  | as_planned
  | moved(from: Text)  // It was earned in another city than planned.
  | added              // It was earned, though the plan didn't earn it.
  | protected          // The plan earned it, and the actual flights didn't.
  | protected_rate     // It was moved to a cheaper city, and this is the difference.

pub Basis is Shown {
  fn text(self) -> Text {
    match self {
      :as_planned => "as planned"
      :moved(city) => "moved from {city}"
      :added => "added"
      :protected => "protected"
      :protected_rate => "protected rate"
    }
  }
}

pub fn Basis.is_protected(self) -> Bool { self is :protected | :protected_rate }

// One payment. A protected line has the plan's verdict, and any other has the actual flights'.
pub data Line { verdict: Verdict, basis: Basis, amount: Amount }

pub fn Line.allowance(self) -> read Allowance { @verdict.credited.allowance }

// `unearned` has the sittings that were provided or too short, and the planned meals that lost
// their protection by being provided.
pub data Settlement { lines: List<Line> = [], unearned: List<Verdict> = [] }

spec fn is_sound(line: Line, servings: Servings) -> Bool {
  line.verdict.minutes >= line.verdict.credited.allowance.window.min_minutes
    and not is_provided(line.verdict, servings)
    and 0 <= line.amount <= line.verdict.credited.allowance.rate
}

spec fn is_judged_in(line: Line, planned: Assessment, actual: Assessment) -> Bool {
  if line.basis.is_protected() {
    planned.verdicts.has(line.verdict)
  } else {
    actual.verdicts.has(line.verdict)
  }
}

spec fn pays_in_full(line: Line, verdict: Verdict) -> Bool {
  line.verdict == verdict
    and not line.basis.is_protected()
    and line.amount == verdict.credited.allowance.rate
}

spec fn Settlement.accounts_for(self, planned: Verdict) -> Bool {
  (any line in @lines { is_same_meal(line.verdict, planned) })
    or (any verdict in @unearned {
      verdict.outcome is :provided(_) and is_same_meal(verdict, planned)
    })
}

// The actual meal was earned at a lower rate in the same currency, or at 0 in any, and the
// planned one wasn't served.
spec fn is_underpaid(planned: Verdict, actual: Verdict, servings: Servings) -> Bool {
  actual.outcome is :earned
    and (actual.credited.allowance.currency == planned.credited.allowance.currency
      or rate_of(actual) == 0)
    and rate_of(actual) < rate_of(planned)
    and not is_provided(planned, servings)
}

spec fn rate_of(verdict: Verdict) -> Int { verdict.credited.allowance.rate.units }

// The pair's planned meal, if the plan would have paid for it.
spec fn promise_of(pair: Pair) -> Verdict? {
  if pair.planned is some(planned) and planned.outcome is :earned { planned } else { none }
}

// The pair calls for this line, with just this label and amount.
spec fn calls_for(pair: Pair, line: Line, servings: Servings) -> Bool {
  verdict = line.verdict
  is_full = line.amount.units == rate_of(verdict)
  is_earned = pair.actual == verdict and verdict.outcome is :earned and is_full
  planned_city = promise_of(pair)?.credited.allowance.city
  match line.basis {
    :as_planned => is_earned and planned_city == line.allowance().city
    :moved(from) => is_earned and planned_city == from and from != line.allowance().city
    :added => is_earned and promise_of(pair) is none
    :protected => promise_of(pair) == verdict
      and pair.actual is none
      and is_full
      and not is_provided(verdict, servings)
    :protected_rate => promise_of(pair) == verdict
      and pair.actual is some(actual)
      and is_underpaid(verdict, actual, servings)
      and line.amount.units == rate_of(verdict) - rate_of(actual)
  }
}

// This is the pair's meal, and nothing is paid for it.
spec fn goes_unpaid(pair: Pair, verdict: Verdict, servings: Servings) -> Bool {
  if pair.actual is some(actual) { return verdict == actual and actual.outcome is not :earned }
  promise_of(pair) is some(planned)
    and servings.provider_of(planned) is some(by)
    and verdict == Verdict { ..planned, outcome: :provided(by) }
}

// The settlement has what these pairs call for, and nothing else.
spec fn Settlement.is_of(self, pairs: [Pair], servings: Servings) -> Bool {
  (every line: Line {
    @lines.count(each => each == line) == pairs.count(pair => calls_for(pair, line, servings))
  })
    and (every verdict: Verdict {
      @unearned.count(each => each == verdict)
        == pairs.count(pair => goes_unpaid(pair, verdict, servings))
    })
}

// The planned meal was provided, or is paid something in another currency, or is paid at least its
// own rate.
spec fn is_made_good(planned: Verdict, lines: [Line], actual: Assessment) -> Bool {
  is_provided(planned, actual.servings)
    or (not planned.is_layover_meal
      and (any served in actual.verdicts {
        is_same_meal(served, planned) and is_provided(served, actual.servings)
      }))
    or is_paid_for(planned, lines)
}

spec fn is_paid_for(planned: Verdict, lines: [Line]) -> Bool {
  any line in lines {
    is_same_meal(line.verdict, planned) and is_enough_for(planned, line, lines)
  }
}

spec fn is_enough_for(planned: Verdict, line: Line, lines: [Line]) -> Bool {
  (line.allowance().currency != planned.credited.allowance.currency and line.amount.units > 0)
    or line.amount.units >= rate_of(planned)
    or (any top_up in lines {
      top_up != line
        and top_up.verdict == planned
        and line.amount.units + top_up.amount.units == rate_of(planned)
    })
}

// No meal is both added and protected. An added one that's near a protected one stands for another
// meal, which the plan provided.
spec fn has_no_meal_twice(lines: [Line], pairs: [Pair]) -> Bool {
  every kept in lines {
    every extra in lines {
      if kept.basis is :protected and extra.basis is :added {
        not is_same_meal(extra.verdict, kept.verdict)
          or (any pair in pairs {
            pair.actual == extra.verdict
              and pair.planned is some(other)
              and other.outcome is :provided(_)
          })
      }
    }
  }
}

// Any served meal that could be this planned one stands for another.
spec fn was_not_served(planned: Verdict, pairs: [Pair], actual: Assessment) -> Bool {
  every served in actual.verdicts {
    if is_provided(served, actual.servings) and is_same_meal(served, planned) {
      any pair in pairs {
        pair.actual == served and pair.planned is some(other) and other != planned
      }
    }
  }
}

// A meal that the plan provided is paired too, or its actual one could be taken for another.
fn pairs_of(planned: Assessment, actual: Assessment) -> List<Pair> {
  pairing.pair_up(planned.verdicts.filter(verdict => verdict.outcome is not :too_short), actual)
}

pub fn settle(planned: Assessment, actual: Assessment) -> Settlement {
  claim result.is_of(pairs_of(planned, actual), actual.servings)

  claim every line in result.lines { is_judged_in(line, planned, actual) }
  claim has_no_meal_twice(result.lines, pairs_of(planned, actual))
  claim every line in result.lines {
    if line.basis is :protected and not line.verdict.is_layover_meal {
      was_not_served(line.verdict, pairs_of(planned, actual), actual)
    }
  }

  // The crew loses nothing that the plan earned.
  claim every verdict in planned.verdicts {
    if verdict.outcome is :earned { is_made_good(verdict, result.lines, actual) }
  }

  // Nothing but a serving at its own layover's window takes a planned layover meal away.
  claim every verdict in planned.verdicts {
    if verdict.outcome is :earned and verdict.has_layover_in(planned.spans) {
      verdict.is_served_there(actual.servings) or is_paid_for(verdict, result.lines)
    }
  }

  // Nothing is paid that was too short or was provided, and nothing above its rate.
  claim every line in result.lines { is_sound(line, actual.servings) }

  // Whatever the actual flights earned is paid exactly once.
  claim every verdict: Verdict {
    result.lines.count(line => pays_in_full(line, verdict))
      == if verdict.outcome is :earned { actual.verdicts.count(each => each == verdict) } else { 0 }
  }

  // No planned allowance vanishes.
  claim every verdict in planned.verdicts {
    if verdict.outcome is :earned { result.accounts_for(verdict) }
  }

  pairs = pairs_of(planned, actual)
  var settlement = Settlement {}
  for index, pair in pairs {
    invariant settlement.is_of(pairs[..index], actual.servings)
    invariant every verdict: Verdict {
      settlement.lines.count(line => pays_in_full(line, verdict))
        == if verdict.outcome is :earned {
          pairs[..index].count(done => done.actual == verdict)
        } else {
          0
        }
    }

    invariant every done in pairs[..index] {
      if promise_of(done) is some(verdict) { settlement.accounts_for(verdict) }
    }

    settlement.add(pair, actual.servings)
  }

  prove every line in settlement.lines {
    is_sound(line, actual.servings) and is_judged_in(line, planned, actual)
  } by {
    line_is_sound(settlement, pairs, planned, actual, line)
  }

  prove every verdict in planned.verdicts {
    if verdict.outcome is :earned {
      any pair in pairs { pair.planned == verdict }
    }
  }

  proof none_added_and_protected(settlement, pairs, planned, actual)
  prove every line in settlement.lines {
    if line.basis is :protected and not line.verdict.is_layover_meal {
      was_not_served(line.verdict, pairs, actual)
    }
  } by {
    served_meal_is_paired(settlement, pairs, planned, actual, line)
  }

  prove every verdict in planned.verdicts {
    if verdict.outcome is :earned { is_made_good(verdict, settlement.lines, actual) }
  } by {
    plan_is_made_good(settlement, pairs, planned, actual, verdict)
  }

  settlement
}

fn Settlement.add(edit self, pair: Pair, servings: Servings) {
  claim every line: Line {
    @lines.count(each => each == line)
      == (old @lines).count(each => each == line) + Int(calls_for(pair, line, servings))
  }

  claim every verdict: Verdict {
    @unearned.count(each => each == verdict)
      == (old @unearned).count(each => each == verdict) + Int(goes_unpaid(pair, verdict, servings))
  }

  claim every verdict: Verdict {
    @lines.count(line => pays_in_full(line, verdict))
      == (old @lines).count(line => pays_in_full(line, verdict))
        + Int(verdict.outcome is :earned and pair.actual == verdict)
  }

  claim every verdict: Verdict {
    if (old self).accounts_for(verdict) { @accounts_for(verdict) }
  }

  if pair.planned is some(planned) and planned.outcome is :earned {
    if pair.actual is some(verdict) { @add_actual(verdict, pair.planned) }
    @protect(planned, pair.actual, servings)
  } else if pair.actual is some(verdict) {
    @add_actual(verdict, none)
  }
}

fn Settlement.add_actual(edit self, verdict: Verdict, planned: Verdict?) {
  if verdict.outcome is not :earned { return @unearned.push(verdict) }
  allowance = verdict.credited.allowance
  basis: Basis = match planned?.credited.allowance.city {
    none => :added
    some(city) if city == allowance.city => :as_planned
    some(city) => :moved(city)
  }

  @lines.push(Line { verdict, basis, amount: allowance.rate })
}

// Makes up what the actual flights fell short of a planned allowance.
fn Settlement.protect(edit self, planned: Verdict, actual: Verdict?, servings: Servings) {
  claim if actual is none { @accounts_for(planned) }

  promised = planned.credited.allowance
  provider = servings.provider_of(planned)
  if actual is some(verdict) {
    paid = verdict.credited.allowance
    is_comparable = paid.currency == promised.currency or paid.rate == 0
    is_cheaper = is_comparable and paid.rate < promised.rate
    if verdict.outcome is :earned and provider is none and is_cheaper {
      @lines.push(Line {
        verdict: planned,
        basis: :protected_rate,
        amount: promised.rate - paid.rate,
      })
    }
  } else if provider is some(by) {
    @unearned.push(Verdict { ..planned, outcome: :provided(by) })
  } else {
    @lines.push(Line { verdict: planned, basis: :protected, amount: promised.rate })
  }
}
