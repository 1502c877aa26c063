// Compares what a trip was planned to earn with what it did earn, and decides what's paid.
import ./earning { Assessment, Servings, Verdict, is_provided }
import ./money { Amount }
import ./pairing { Pair, is_same_meal }
import ./policy { Allowance }

pub type Basis =
  | as_planned
  | moved(from: Text)  // It was earned in another city than planned.
  | added              // It was earned, though the plan didn't earn it.
  | protected          // The plan earned it, and the actual flights didn't.
  | protected_rate     // It was moved to a cheaper city, and this is the difference.

pub Basis is Shown {
  fn text(self) -> Text {
    match self {
      :as_planned => "as planned"
      :moved(city) => "moved from {city}"
      :added => "added"
      :protected => "protected"
      :protected_rate => "protected rate"
    }
  }
}

pub fn Basis.is_protected(self) -> Bool { self is :protected | :protected_rate }

// One payment. A protected line has the plan's verdict, and any other has the actual flights'.
pub data Line { verdict: Verdict, basis: Basis, amount: Amount }

pub fn Line.allowance(self) -> read Allowance { @verdict.credited.allowance }

// `unearned` has the sittings that were provided or too short, and the planned meals that lost
// their protection by being provided.
pub data Settlement { lines: List<Line> = [], unearned: List<Verdict> = [] }

spec fn is_sound(line: Line, servings: Servings) -> Bool {
  line.verdict.minutes >= line.verdict.credited.allowance.window.min_minutes
    and not is_provided(line.verdict.sitting, servings)
    and 0 <= line.amount <= line.verdict.credited.allowance.rate
}

spec fn pays_in_full(line: Line, verdict: Verdict) -> Bool {
  line.verdict == verdict
    and not line.basis.is_protected()
    and line.amount == verdict.credited.allowance.rate
}

spec fn Settlement.accounts_for(self, planned: Verdict) -> Bool {
  (any line in @lines { is_same_meal(line.verdict, planned) })
    or (any verdict in @unearned {
      verdict.outcome is :provided(_) and is_same_meal(verdict, planned)
    })
}

pub fn settle(planned: Assessment, actual: Assessment) -> Settlement {
  // Nothing is paid that was too short or was provided, and nothing above its rate.
  claim every line in result.lines { is_sound(line, actual.servings) }

  // Whatever the actual flights earned is paid exactly once.
  claim every verdict: Verdict {
    result.lines.count(line => pays_in_full(line, verdict))
      == if verdict.outcome is :earned { actual.verdicts.count(each => each == verdict) } else { 0 }
  }

  // No planned allowance vanishes.
  claim every verdict in planned.verdicts {
    if verdict.outcome is :earned { result.accounts_for(verdict) }
  }

  promised = planned.verdicts.filter(verdict => verdict.outcome is :earned)
  pairs = pairing.pair_up(promised, actual)
  var settlement = Settlement {}
  for index, pair in pairs {
    invariant every verdict: Verdict {
      settlement.lines.count(line => pays_in_full(line, verdict))
        == if verdict.outcome is :earned {
          pairs[..index].count(done => done.actual == verdict)
        } else {
          0
        }
    }

    invariant every done in pairs[..index] {
      if done.planned is some(verdict) { settlement.accounts_for(verdict) }
    }

    settlement.add(pair, actual.servings)
  }

  settlement
}

fn Settlement.add(edit self, pair: Pair, servings: Servings) {
  claim every verdict: Verdict {
    if (old self).accounts_for(verdict) { @accounts_for(verdict) }
  }

  if pair.actual is some(verdict) { @add_actual(verdict, pair.planned) }
  if pair.planned is some(verdict) { @protect(verdict, pair.actual, servings) }
}

fn Settlement.add_actual(edit self, verdict: Verdict, planned: Verdict?) {
  if verdict.outcome is not :earned { return @unearned.push(verdict) }
  allowance = verdict.credited.allowance
  basis: Basis = match planned?.credited.allowance.city {
    none => :added
    some(city) if city == allowance.city => :as_planned
    some(city) => :moved(city)
  }

  @lines.push(Line { verdict, basis, amount: allowance.rate })
}

// Makes up what the actual flights fell short of a planned allowance.
fn Settlement.protect(edit self, planned: Verdict, actual: Verdict?, servings: Servings) {
  claim if actual is none { @accounts_for(planned) }

  promised = planned.credited.allowance
  provider = servings.provider_of(planned.sitting)
  if actual is some(verdict) {
    paid = verdict.credited.allowance
    is_cheaper = paid.currency == promised.currency and paid.rate < promised.rate
    if verdict.outcome is :earned and provider is none and is_cheaper {
      @lines.push(Line {
        verdict: planned,
        basis: :protected_rate,
        amount: promised.rate - paid.rate,
      })
    }
  } else if provider is some(by) {
    @unearned.push(Verdict { ..planned, outcome: :provided(by) })
  } else {
    @lines.push(Line { verdict: planned, basis: :protected, amount: promised.rate })
  }
}
