// The library's call for payslips, which checks a payroll against the trips and works them out.
import json { Json }
import ./batch { BatchError }
import ./clock { Instant }
import ./itinerary { Trip }
import ./ledger { Absence, Ledger }
import ./money
import ./order
import ./payslip { Exchange, Member, PayPeriod, Payslip, PayslipError }
import ./policy { Policy, all_differ, first_repeat }
import ./statement { Statement }

pub data Payroll { period: PayPeriod, exchange: Exchange = Map(), crew: List<Member> }

pub Payroll is Json

pub type PayrollError =
  | trips(BatchError)
  | home_rate(currency: Text)
  | repeated_member(Text)
  | member(id: Text, problem: MemberError)

pub PayrollError is Shown {
  fn text(self) -> Text {
    match self {
      :trips(problem) => "{problem}"
      :home_rate(currency) => "the exchange rate from {currency} to itself is 1, and can't be given"
      :repeated_member(id) => "member {id} is listed twice"
      :member(id, problem) => "member {id}: {problem}"
    }
  }
}

// Advances are numbered from 1.
pub type MemberError =
  | unknown_trip(Text)
  | repeated_trip(Text)
  | unlisted_late_trip(Text)
  | repeated_late_trip(Text)
  | unpayable_advance(Int)
  | unpayable_debt
  | overlap(earlier: Text, later: Text)
  | payslip(PayslipError)

pub MemberError is Shown {
  fn text(self) -> Text {
    match self {
      :unknown_trip(id) => "there's no trip {id}"
      :repeated_trip(id) => "trip {id} is listed twice"
      :unlisted_late_trip(id) => "late trip {id} isn't among their trips"
      :repeated_late_trip(id) => "late trip {id} is listed twice"
      :unpayable_advance(number) => "advance {number} has more decimals than its currency"
      :unpayable_debt => "what's owed has more decimals than the home currency"
      :overlap(earlier, later) => "trips {earlier} and {later} overlap"
      :payslip(problem) => "{problem}"
    }
  }
}

// Returns each member's payslip, in the payroll's order. Every trip is checked, listed or not.
pub fn Payroll.payslips(self, policy: Policy, trips: [Trip]) -> List<Payslip> fails PayrollError {
  claim if succeeds { all_differ(@crew.map(member => member.id)) }

  // This carries the claims of a Payslip through to each member's.
  claim if succeeds {
    ledgers_of(policy, trips) returns known
      and result.size == @crew.size
      and (every i, member in @crew {
        is_allowed(member, known)
          and Payslip(@period, @exchange, member, order.in_order(member.trips, known)) returns own
          and result[i] == own
      })
  }

  ledgers = ledgers_of(policy, trips)
  for home, rates in @exchange {
    if rates.has(home) { fail :home_rate(home) }
  }

  if first_repeat(@crew.map(member => member.id)) is some(id) { fail :repeated_member(id) }
  @crew.map(member => {
    @payslip_of(member, ledgers) catch e { fail PayrollError.member(member.id, e) }
  })
}

fn ledgers_of(policy: Policy, trips: [Trip]) -> Map<Text, Ledger> fails PayrollError {
  claim if succeeds { all_differ(trips.map(trip => trip.id)) }
  claim if succeeds {
    every trip in trips {
      Statement(policy, trip) returns own
        and Ledger(policy, own) returns _
        and result.get(trip.id) == Ledger(policy, own)
    }
  }

  claim if succeeds {
    every id, _ in result {
      any trip in trips { trip.id == id }
    }
  }

  var ledgers = Map<Text, Ledger>()
  batch.each_statement(policy, trips, statement => {
    ledgers[statement.trip] = Ledger(policy, statement)
  }) catch e {
    fail :trips(e)
  }

  ledgers
}

fn Payroll.payslip_of(self, member: Member, ledgers: Map<Text, Ledger>) -> Payslip
    fails MemberError {
  claim if succeeds {
    is_allowed(member, ledgers)
      and Payslip(@period, @exchange, member, order.in_order(member.trips, ledgers)) returns own
      and result == own
  }

  check_member(member, ledgers)
  Payslip(@period, @exchange, member, order.in_order(member.trips, ledgers)) catch e {
    fail :payslip(e)
  }
}

spec fn is_allowed(member: Member, ledgers: Map<Text, Ledger>) -> Bool {
  (every id in member.trips { ledgers.has(id) })
    and all_differ(member.trips)
    and (every id in member.late { member.trips.has(id) })
    and all_differ(member.late)
    and (every advance in member.advances { money.is_payable(advance.amount, advance.currency) })
    and money.is_payable(member.owed, member.currency)
    and are_apart(member.trips.filter_map(id => ledgers.get(id)?.absence))
}

fn check_member(member: Member, ledgers: Map<Text, Ledger>) fails MemberError {
  claim succeeds == is_allowed(member, ledgers)

  if member.trips.first_where(each => not ledgers.has(each)) is some(id) { fail :unknown_trip(id) }
  if first_repeat(member.trips) is some(id) { fail :repeated_trip(id) }
  check_late(member)
  for index, advance in member.advances {
    if not money.is_payable(advance.amount, advance.currency) { fail :unpayable_advance(index + 1) }
  }

  if not money.is_payable(member.owed, member.currency) { fail :unpayable_debt }
  check_apart(member.trips.filter_map(id => ledgers[id].absence))
}

fn check_late(member: Member) fails MemberError {
  if member.late.is_empty() { return }
  own = Set.of(member.trips)
  if member.late.first_where(each => not own.has(each)) is some(id) { fail :unlisted_late_trip(id) }
  if first_repeat(member.late) is some(id) { fail :repeated_late_trip(id) }
}

// Nobody can fly two trips at once.
spec fn are_apart(absences: [Absence]) -> Bool {
  every minute: Int {
    absences.count(absence => absence.start <= minute < absence.end) <= 1
  }
}

fn check_apart(absences: [Absence]) fails MemberError {
  claim succeeds == are_apart(absences)

  in_order = absences.sorted_by(absence => absence.start)
  for i in 1..in_order.size {
    (earlier, later) = (in_order[i - 1], in_order[i])
    if later.start < earlier.end {
      prove in_order.count(absence => absence.start <= later.start < absence.end) >= 2
      fail :overlap(earlier.trip, later.trip)
    }
  }
}
