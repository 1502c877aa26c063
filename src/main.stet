// allowances [--json] [--payroll FILE] POLICY TRIPS
//
// The command that drives the library. It's the only module that reads or prints anything.
import cli
import io
import json
import system
import ./batch
import ./itinerary { Trip }
import ./json_report
import ./payroll { Payroll }
import ./policy { Policy, Tables }
import ./text_report

// Prints a statement of the meal and overnight allowances for each trip.
data Options {
  policy: cli.File,       // a JSON file of windows, clock offsets and city rates
  trips: cli.FileOrDash,  // a JSON file of planned and actual flights, or - for standard input
  json: Bool,             // print each statement or payslip as one line of JSON
  payroll: cli.File?,     // print payslips instead, for the period and crew in this JSON file
}

Options is cli.Cli {
  policy as "POLICY", trips as "TRIPS", payroll as "--payroll FILE"
}

// The ways that a run can fail. Each one holds the message for the user.
type Failure = invalid(Text) | read_failed(Text) | write_failed(Text)

fn read_policy(file: cli.File) -> Policy {
  source = io.read(file.path()) catch e { fail Failure.read_failed("{e}") }
  tables = json.decode_strict<Tables>(source) catch e {
    fail Failure.invalid("policy: {with_names(e)}")
  }

  Policy(tables) catch e { fail Failure.invalid("policy: {e}") }
}

// The error's own text hides a map's keys, and may give a line instead, as in "cities.*, line 12".
// This gives both.
fn with_names(problem: json.Error) -> Text {
  (hidden, line) = problem.logged_path().cut_text(", ")
  if not hidden.has('*') { return "{problem}" }
  place = if line is some(words) { "{problem.path}, {words}" } else { problem.path }
  "\"{place}\": {problem.reason}"
}

fn read_trips(file: cli.FileOrDash) -> List<Trip> {
  source = io.reader_or_stdin(file.path()).read_all() catch e { fail Failure.read_failed("{e}") }
  json.decode_strict<List<Trip>>(source) catch e { fail Failure.invalid("trips: {e}") }
}

fn read_payroll(file: cli.File) -> Payroll {
  source = io.read(file.path()) catch e { fail Failure.read_failed("{e}") }
  json.decode_strict<Payroll>(source) catch e {
    // The error's own text hides a map's keys, and so wouldn't say which exchange rate is wrong.
    place = if e.path.is_empty() { "payroll" } else { "payroll: {json.quote(e.path)}" }
    fail Failure.invalid("{place}: {e.reason}")
  }
}

fn statement_reports(policy: Policy, trips: [Trip], as_json: Bool) -> List<Text> {
  var reports = List<Text>()
  batch.each_statement(policy, trips, statement => {
    reports.push(
      if as_json {
        json_report.render(policy, statement) + "\n"
      } else {
        text_report.render(policy, statement)
      }
    )
  }) catch e {
    fail Failure.invalid("{e}")
  }

  reports
}

fn payslip_reports(policy: Policy, trips: [Trip], payroll: Payroll, as_json: Bool) -> List<Text> {
  payslips = payroll.payslips(policy, trips) catch e { fail Failure.invalid("{e}") }
  payslips.map(payslip => {
    if as_json {
      json_report.render_payslip(payslip) + "\n"
    } else {
      text_report.render_payslip(payslip)
    }
  })
}

fn run(options: Options) {
  policy = read_policy(options.policy)
  trips = read_trips(options.trips)

  // Nothing is printed until everything has been accepted, so that half a batch is never paid.
  reports = match options.payroll {
    some(file) => payslip_reports(policy, trips, read_payroll(file), options.json)
    none => statement_reports(policy, trips, options.json)
  }

  separator = if options.json { "" } else { "\n" }
  io.with_stdout(printer => printer(reports.join(separator))) catch e {
    fail Failure.write_failed("the output is incomplete: {e}")
  }
}

fn report_error(exit_code: u8, message: Str) -> u8 {
  io.report(exit_code, "allowances: {system.unquoted_line(message)}")
}

fn main() -> u8 {
  options = cli.read<Options>("allowances") catch e { return cli.report(e) }
  run(options) catch failure {
    return match failure {
      :invalid(message) => report_error(1, message)
      :read_failed(message) => report_error(2, message)
      :write_failed(message) => report_error(3, message)
    }
  }

  0
}
