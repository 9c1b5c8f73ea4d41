import cli
import io
import system
import time { Date }
import ./export
import ./report
import ./weibull

// Fits a Weibull retention model to a CSV export of membership spans.
data Options {
  file: cli.FileOrDash,  // has the columns member, joined, entered and ended; - is standard input
  as_of: Date,  // the day of the export, up to which active members are known to have stayed
}

Options is cli.Cli { file as "FILE", as_of as "--as-of DATE" }

table Outcome   | exit_code: u8 {
  complete      | 0
  rows_rejected | 1
  unreadable    | 2
  no_fit        | 3
}

fn warn(message: Str) { Log.line("churn: {system.unquoted_line(message)}") }

fn run(options: Options) -> Outcome {
  bytes = io.reader_or_stdin(options.file.path()).read_all() catch e {
    warn("{e}")
    return :unreadable
  }

  spans = export.read(bytes, options.as_of) catch e {
    warn(e.reason)
    return :unreadable
  }

  for rejection in spans.rejections { warn("line {rejection.line} rejected: {rejection.reason}") }

  Console.print(
    "Spans as of {options.as_of}: {spans.roster.spans.size} counted, {spans.rejections.size} rejected"
  )

  stays = spans.roster.spans.map(span => span.stay)
  Console.print("\n{report.counts("All plans", stays)}")
  fit = weibull.fit(stays) catch e {
    warn("no fit: {e.message}")
    return :no_fit
  }

  Console.print(report.parameters(fit))

  if spans.rejections.is_empty() { :complete } else { :rows_rejected }
}

fn main() -> u8 {
  options = cli.read<Options>("churn") catch e { return cli.report(e) }
  run(options).exit_code
}
