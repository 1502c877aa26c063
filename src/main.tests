// The command's arguments, output and exit codes. What it makes of each input file is tested in
// policy_cases, statement_cases and payroll_cases.
import server/scenarios { CommandResult, run_command, start_command, write_file }
import ./command { refusal, with_tool }
import ./fixtures { idle_trip, trips_json }

const statement_text: Str = embed "../examples/statement.txt"

test "the example's statement, from a file or from standard input" with scenarios {
  with_tool(() => {
    expect run_command("policy trips") == CommandResult { stdout: statement_text }
    expect run_command("policy -", input: trips_json) == CommandResult { stdout: statement_text }
  })
}

test "no trips, and a trip that earns nothing" with scenarios {
  with_tool(() => {
    expect run_command("policy -", input: "[]") == CommandResult {}
    expect run_command("policy -", input: "[{idle_trip}]").stdout == "Trip A\n\nNothing is due.\n"
  })
}

test "--json prints a line for each trip" with scenarios {
  with_tool(() => {
    output = run_command("--json policy -", input: "[{idle_trip}, {trips_json[1..]}").stdout
    [idle, delayed] = output.lines() else panic("there should be two lines")
    expect idle == `{"trip":"A","planned_spans":[],"actual_spans":[],"currencies":[],"unearned":[]}`
    for part in [
      `{"kind":"layover","city":"LAX","start":"2027-03-02T06:30-08:00","end":"2027-03-03T21:30-08:00"}`,
      `"kind":"lunch","span":"duty","minutes":120,"amount":"35.10","basis":"protected"}`,
      `{"as_planned":"259.00","moved":"0.00","added":"60.00","protected":"22.50","total":"341.50"}`,
      `"date":"2027-03-03","kind":"breakfast","minutes":180,"reason":"provided_by_hotel"}`,
    ] {
      expect delayed.contains(part)
    }
  })
}

test "statements are a line apart, and a trip's id can't add a line" with scenarios {
  with_tool(() => {
    output =
      run_command("policy -", input: "[{idle_trip}, {idle_trip.replace("A", `B\nC`)}]").stdout
    expect output.starts_with("Trip A\n\nNothing is due.\n\nTrip B") and output.lines().size == 7
  })
}

test "a missing file or operand exits with 2" with scenarios {
  with_tool(() => {
    expect run_command("x trips")
      == CommandResult { exit_code: 2, stderr: "allowances: \"x\": no such file or folder\n" }
    expect run_command("policy").exit_code == 2
    expect run_command("--help").stdout.contains("usage")
  })
}

test "a payroll file that can't be read exits with 2" with scenarios {
  with_tool(() => {
    expect run_command("--payroll x policy trips")
      == CommandResult { exit_code: 2, stderr: "allowances: \"x\": no such file or folder\n" }
  })
}

test "a reader that goes away ends the tool with 141" with scenarios {
  with_tool(() => {
    process = start_command("policy trips")
    process.close_output()
    expect process.wait_for_exit(1m) == 141
  })
}

test "each file's mistakes keep their own wording" with scenarios {
  (file, source, message) = each(
    ("policy", `{`, "must be JSON, but ends too soon"),
    ("trips", `{`, "must be JSON, but ends too soon"),
    ("payroll", `{`, "must be JSON, but ends too soon"),
    ("policy", `{"a": 1}`, "line 1: the name at column 2 isn't allowed here"),
    ("trips", `[{"a": 1}]`, `"[0]": line 1: the name at column 3 isn't allowed here`),
    ("payroll", `{"a": 1}`, `"a": line 1: the name at column 2 isn't allowed here`),
    ("policy", `{"windows": {"tea": 3}}`, `"windows.tea": must be an object`),
    ("policy", `{"windows": {"a, b":~3}}`, `"windows.a, b, line 2": must be an object`),
    ("policy", `{"duty":~3}`, `"duty": must be an object`),
    ("payroll", `{"exchange": {"GBP":~3}}`, `"exchange.GBP": must be an object`),
  )
  with_tool(() => {
    write_file(file, source.replace("~", "\n"))
    expect run_command("--payroll payroll policy trips") == refusal("{file}: {message}")
  })
}
