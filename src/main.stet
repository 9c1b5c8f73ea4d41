import cli
import io
import system
import time { Date }
import ./cohort { Cohort, Months }
import ./export
import ./projection
import ./report
import ./weibull

// Fits a Weibull retention model to a CSV export of membership spans.
data Options {
  file: cli.FileOrDash,  // has the columns member, joined, entered and ended; - is standard input
  as_of: Date,  // the day of the export, up to which active members are known to have stayed
  start: Date?,  // the day on which the new cohort joins (default: the next 1 January)
  months: Months = 12,  // how many months ahead to project
}

Options is cli.Cli {
  file as "FILE", as_of as "--as-of DATE", start as "--cohort DATE", months as "--months N"
}

table Outcome   | exit_code: u8 {
  complete      | 0
  rows_rejected | 1
  unreadable    | 2
  no_fit        | 3
}

fn warn(message: Str) { Log.line("churn: {system.unquoted_line(message)}") }

fn Options.cohort(self) -> Cohort? {
  Cohort.plan(try (@start else cohort.next_january(@as_of)), @months)
}

fn run(options: Options, new_cohort: Cohort) -> Outcome {
  bytes = io.reader_or_stdin(options.file.path()).read_all() catch e {
    warn("{e}")
    return :unreadable
  }

  spans = export.read(bytes, options.as_of) catch e {
    warn(e.reason)
    return :unreadable
  }

  for rejection in spans.rejections { warn("line {rejection.line} rejected: {rejection.reason}") }

  Console.print(
    "Spans as of {options.as_of}: {spans.roster.spans.size} counted, {spans.rejections.size} rejected"
  )

  stays = spans.roster.spans.map(span => span.stay)
  Console.print("\n{report.counts("All plans", stays)}")
  fit = weibull.fit(stays) catch e {
    warn("no fit: {e.message}")
    return :no_fit
  }

  Console.print(report.parameters(fit))
  Console.print("\nRetention of a cohort that joins on {new_cohort.start}")
  Console.print(report.retention_table(projection.project(fit, new_cohort)))

  if spans.rejections.is_empty() { :complete } else { :rows_rejected }
}

fn main() -> u8 {
  options = cli.read<Options>("churn") catch e { return cli.report(e) }
  new_cohort = options.cohort()
    else return cli.report(cli.invalid("churn", "the projection would run past the year 9999"))
  run(options, new_cohort).exit_code
}
