// allowances [--json] [--payroll FILE] POLICY TRIPS
//
// The command that drives the library. It's the only module that reads or prints anything.
import cli
import io
import json { Json }
import system
import ./batch
import ./itinerary { Trip }
import ./json_report
import ./payroll { Payroll }
import ./policy { Policy, Tables }
import ./text_report

// Prints a statement of the meal and overnight allowances for each trip.
data Options {
  policy: cli.File,       // a JSON file of windows, clock offsets and city rates
  trips: cli.FileOrDash,  // a JSON file of planned and actual flights, or - for standard input
  json: Bool,             // print each statement or payslip as one line of JSON
  payroll: cli.File?,     // print payslips instead, for the period and crew in this JSON file
}

Options is cli.Cli {
  policy as "POLICY", trips as "TRIPS", payroll as "--payroll FILE"
}

// The ways that a run can fail, apart from a file that can't be read. Each one holds the message
// for the user.
type Failure = invalid(Text) | write_failed(Text)

type Input = policy | trips | payroll

fn decode<T: Json + Owned>(input: Input, source: [u8]) -> T {
  json.decode_strict<T>(source) catch e {
    fail Failure.invalid("{input.name}: {describe(input, e)}")
  }
}

// An error's own text is meant for a log, so it hides each key of a map behind a *, and may add a
// line number to make up for that. The keys here are cities, meals and currencies, which the user
// needs to see. Only the trips have no maps.
fn describe(input: Input, problem: json.Error) -> Text {
  place = match input {
    :policy if hides_keys(problem) => "\"{problem.path}{line_suffix(problem)}\""
    :payroll if not problem.path.is_empty() => json.quote(problem.path)
    :policy | :trips | :payroll => return "{problem}"
  }

  "{place}: {problem.reason}"
}

fn hides_keys(problem: json.Error) -> Bool { problem.logged_path().has('*') }

// Returns ", line 12" for a logged path such as "cities.*.clock, line 12", or "" if it has no line.
fn line_suffix(problem: json.Error) -> Text {
  (_, number) = problem.logged_path().cut_text(", line ")
  if number is some(digits) { ", line {digits}" } else { "" }
}

fn statement_reports(policy: Policy, trips: [Trip], as_json: Bool) -> List<Text> {
  var reports = List<Text>()
  batch.each_statement(policy, trips, statement => {
    reports.push(
      if as_json {
        json_report.render(policy, statement) + "\n"
      } else {
        text_report.render(policy, statement)
      }
    )
  }) catch e {
    fail Failure.invalid("{e}")
  }

  reports
}

fn payslip_reports(policy: Policy, trips: [Trip], payroll: Payroll, as_json: Bool) -> List<Text> {
  payslips = payroll.payslips(policy, trips) catch e { fail Failure.invalid("{e}") }
  payslips.map(payslip => {
    if as_json {
      json_report.render_payslip(payslip) + "\n"
    } else {
      text_report.render_payslip(payslip)
    }
  })
}

fn run(options: Options) {
  tables = decode<Tables>(:policy, io.read(options.policy.path()))
  policy = Policy(tables) catch e { fail Failure.invalid("policy: {e}") }
  trips = decode<List<Trip>>(:trips, io.reader_or_stdin(options.trips.path()).read_all())

  // Nothing is printed until everything has been accepted, so that half a batch is never paid.
  reports = match options.payroll {
    some(file) => {
      payroll = decode<Payroll>(:payroll, io.read(file.path()))
      payslip_reports(policy, trips, payroll, options.json)
    }
    none => statement_reports(policy, trips, options.json)
  }

  separator = if options.json { "" } else { "\n" }
  io.with_stdout(printer => printer(reports.join(separator))) catch e {
    fail Failure.write_failed("the output is incomplete: {e}")
  }
}

fn report_error(exit_code: u8, message: Str) -> u8 {
  io.report(exit_code, "allowances: {system.unquoted_line(message)}")
}

fn main() -> u8 {
  options = cli.read<Options>("allowances") catch e { return cli.report(e) }
  run(options) catch failure {
    return match failure {
      Failure.invalid(message) => report_error(1, message)
      io.Error(problem) => report_error(2, "{problem}")
      Failure.write_failed(message) => report_error(3, message)
    }
  }

  0
}
