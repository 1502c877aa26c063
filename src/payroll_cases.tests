// The payslips that the command prints, and the payrolls that it refuses. The payroll team's own
// cases are in test/payroll/, and most share their trips.
import json
import server/scenarios { CommandResult, run_command, write_file }
import ./command { damaged, refusal, summer_time_policy, test_file, with_tool }
import ./fixtures { policy_from }
import ./itinerary { Trip }
import ./payroll { Payroll }
import ./text_report

fn run_payroll(
  payroll: Str,
  trips: Str = test_file("payroll/trips.json"),
  policy: Str = test_file("policy.json"),
  flags: Str = "",
) -> CommandResult {
  write_file("policy", policy)
  write_file("payroll", payroll)
  run_command("{flags} --payroll payroll policy -", input: trips)
}

fn check_payslips(
  name: Str,
  flags: Str = "",
  trips: Str = "trips",
  policy: Str = test_file("policy.json"),
) {
  with_tool(() => {
    expect run_payroll(
      test_file("payroll/{name}.json"),
      test_file("payroll/{trips}.json"),
      policy,
      flags,
    ) == CommandResult { stdout: test_file("payroll/{name}.txt") }
  })
}

test "each member gets a payslip in their home currency, even with no trips" with scenarios {
  check_payslips("three_members")
}

test "a date that the crew lives twice is split between periods by real time" with scenarios {
  check_payslips(each("period_ends", "period_begins"))
}

test "a dinner that opens before the crew reports is paid in the report's period" with scenarios {
  check_payslips(each("report_march", "report_february"))
}

test "a meal that two of a member's trips pay is withheld from one" with scenarios {
  check_payslips("replaced")
}

test "a canceled trip is withheld against a replacement 12 hours away" with scenarios {
  check_payslips("twelve_hours")
}

test "--json prints a line for each payslip" with scenarios {
  check_payslips("replaced_json", "--json")
}

test "advances and debts that exceed the allowances are carried" with scenarios {
  check_payslips("shortfall")
}

test "if one member's trips overlap by a minute, nobody's payslip is printed" with scenarios {
  trips = test_file("payroll/trips.json").replace("2027-02-10T14:00Z", "2027-02-10T13:59Z")
  with_tool(() => {
    expect run_payroll(test_file("payroll/overlap.json"), trips)
      == refusal("member C7: trips MAN-AM and MAN-PM overlap")
  })
}

test "a rate the other way round isn't used" with scenarios {
  with_tool(() => {
    expect run_payroll(test_file("payroll/inverse_rate.json"))
      == refusal("member C1: there's no exchange rate from USD to GBP")
  })
}

test "a late trip is paid and marked, for just the member whose payroll it missed" with scenarios {
  (name, flags) = each(("late", ""), ("late_json", "--json"))
  check_payslips(name, flags)
}

test "a late trip's lines from after the period wait for their own" with scenarios {
  check_payslips("late_unfinished")
}

test "a late trip is marked even if none of its lines is old" with scenarios {
  check_payslips("late_shortfall")
}

test "a meal that two late trips pay is withheld from one" with scenarios {
  check_payslips("late_both")
}

test "a canceled trip that was paid is withheld from when its replacement is late" with scenarios {
  check_payslips("late_replacement")
}

test "a correction is negative when the line that was repeated no longer pays" with scenarios {
  check_payslips("given_back", trips: "given_back_trips")
}

test "a night counts when it really opened, though the clock has gone back since" with scenarios {
  check_payslips("autumn_night", trips: "autumn_night_trips", policy: summer_time_policy())
}

test "a late trip that's unlisted, repeated or has no rate is refused" with scenarios {
  (name, message) = each(
    ("late_unlisted", "late trip JFK-1 isn't among their trips"),
    ("late_twice", "late trip JFK-1 is listed twice"),
    ("late_no_rate", "there's no exchange rate from USD to GBP"),
  )
  with_tool(() => {
    expect run_payroll(test_file("payroll/{name}.json")) == refusal("member C1: {message}")
  })
}

test "a rate of 0 is refused" with scenarios {
  with_tool(() => {
    expect run_payroll(test_file("payroll/zero_rate.json"))
      == refusal(`payroll: "exchange.GBP.USD": must be above 0`)
  })
}

test "a mistake in the payroll file says where it is" with scenarios {
  (good, bad, message) = each(
    ("owed", "owes", `"crew[1].owes": line 11: owes isn't allowed here. Did you mean owed?`),
    ("0.7875", "0", `"exchange.GBP.USD": must be above 0`),
    ("0.7875", "0.123456789", `"exchange.GBP.USD": must have at most 8 digits after the point`),
    ("2027-03-01T00:00Z", "2027-02-01T01:00+01:00", `"period": must end after it starts`),
    ("100", "-100", `"crew[0].advances[0].amount": can't be negative`),
    ("1500", "-1", `"crew[1].owed": can't be negative`),
    ("1500", "1e15", `"crew[1].owed": is out of range`),
  )
  with_tool(() => {
    expect run_payroll(test_file("payroll/three_members.json").replace(good, bad))
      == refusal("payroll: {message}")
  })
}

test "a member's or a trip's id can't add a line to a payslip" with scenarios {
  payroll = test_file("payroll/replaced.json").replace("C5", `C\n5`).replace("-OFF", `\nOFF`)
  with_tool(() => {
    output = run_payroll(payroll, test_file("payroll/trips.json").replace("-OFF", `\nOFF`)).stdout
    expect output.lines().size == test_file("payroll/replaced.txt").lines().size
  })
}

test "a damaged payroll is refused or gives payslips" (position: u16, new_byte: u8?) {
  source = damaged(test_file("payroll/three_members.json"), position, new_byte)
  payroll = json.decode_strict<Payroll>(source) catch _ { return }
  policy = policy_from(test_file("policy.json"))
  trips = json.decode_strict<List<Trip>>(test_file("payroll/trips.json"))
  payslips = payroll.payslips(policy, trips) catch _ { return }
  expect payslips.count(payslip => text_report.render_payslip(payslip).contains("carried")) == 3
}
