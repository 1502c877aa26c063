// Why a settlement that has just what its pairs call for keeps the other claims of `settle`.
part of settlement

spec fn settles(
  settlement: Settlement,
  pairs: [Pair],
  planned: Assessment,
  actual: Assessment,
) -> Bool {
  meals = planned.verdicts.filter(verdict => verdict.outcome is not :too_short)
  pairing.is_pairing(pairs, meals, actual) and settlement.is_of(pairs, actual.servings)
}

proof fn line_has_pair(settlement: Settlement, pairs: [Pair], servings: Servings, line: Line) {
  require settlement.is_of(pairs, servings) and settlement.lines.has(line)

  claim any pair in pairs { calls_for(pair, line, servings) }
}

proof fn pair_has_line(
  settlement: Settlement,
  pairs: [Pair],
  servings: Servings,
  pair: Pair,
  line: Line,
) {
  require settlement.is_of(pairs, servings) and pairs.has(pair)

  claim if calls_for(pair, line, servings) { settlement.lines.has(line) }
}

proof fn line_is_sound(
  settlement: Settlement,
  pairs: [Pair],
  planned: Assessment,
  actual: Assessment,
  line: Line,
) {
  require settles(settlement, pairs, planned, actual) and settlement.lines.has(line)

  claim is_sound(line, actual.servings) and is_judged_in(line, planned, actual)

  line_has_pair(settlement, pairs, actual.servings, line)
  prove line.verdict.outcome is :earned
  prove if line.basis.is_protected() {
    planned.verdicts.has(line.verdict)
  } else {
    actual.verdicts.has(line.verdict)
  }
}

proof fn none_added_and_protected(
  settlement: Settlement,
  pairs: [Pair],
  planned: Assessment,
  actual: Assessment,
) {
  require settles(settlement, pairs, planned, actual)

  claim has_no_meal_twice(settlement.lines, pairs)

  prove every line in settlement.lines {
    any pair in pairs { calls_for(pair, line, actual.servings) }
  }
}

proof fn verdicts_differ(assessment: Assessment, verdict: Verdict) {
  claim assessment.verdicts.count(each => each == verdict) <= 1

  prove every j in 0..assessment.verdicts.size {
    every i in 0..j { assessment.verdicts[i] != assessment.verdicts[j] }
  }
}

proof fn served_meal_is_paired(
  settlement: Settlement,
  pairs: [Pair],
  planned: Assessment,
  actual: Assessment,
  kept: Line,
) {
  require settles(settlement, pairs, planned, actual)
  require settlement.lines.has(kept)
    and kept.basis is :protected
    and not kept.verdict.is_layover_meal

  claim was_not_served(kept.verdict, pairs, actual)

  line_has_pair(settlement, pairs, actual.servings, kept)
  verdicts_differ(planned, kept.verdict)
  prove pairs.count(pair => pair.planned == kept.verdict) <= 1
  prove every pair in pairs { pair.planned != kept.verdict or pair.actual is none }
  prove every served in actual.verdicts {
    any pair in pairs { pair.actual == served }
  }
}

proof fn plan_is_made_good(
  settlement: Settlement,
  pairs: [Pair],
  planned: Assessment,
  actual: Assessment,
  promised: Verdict,
) {
  require settles(settlement, pairs, planned, actual)
  require planned.verdicts.has(promised) and promised.outcome is :earned

  claim is_made_good(promised, settlement.lines, actual)

  prove any pair in pairs { pair.planned == promised }

  pair = pairs.first_where(each => each.planned == promised) else return
  (owed, servings) = (promised.credited.allowance, actual.servings)
  if pair.actual is some(verdict) {
    prove actual.verdicts.has(verdict)
    paid = verdict.credited.allowance
    basis: Basis = if owed.city == paid.city { :as_planned } else { :moved(owed.city) }
    pair_has_line(settlement, pairs, servings, pair, Line { verdict, basis, amount: paid.rate })
    if paid.rate < owed.rate {
      top_up = Line { verdict: promised, basis: :protected_rate, amount: owed.rate - paid.rate }
      pair_has_line(settlement, pairs, servings, pair, top_up)
    }
  } else {
    kept = Line { verdict: promised, basis: :protected, amount: owed.rate }
    pair_has_line(settlement, pairs, servings, pair, kept)
  }
}
