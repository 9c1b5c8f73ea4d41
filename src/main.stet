import cli
import io
import system
import time { Date }
import ./cohort { Cohort, Months }
import ./export
import ./groups { Group }
import ./projection
import ./report
import ./weibull

// Fits a Weibull retention model to a CSV export of membership spans.
data Options {
  file: cli.FileOrDash,  // has the columns member, joined, entered and ended; - is standard input
  as_of: Date,  // the day of the export, up to which active members are known to have stayed
  start: Date?,  // the day on which the new cohort joins (default: the next 1 January)
  months: Months = 12,  // how many months ahead to project
  by_plan: Bool,  // fit a separate shape and scale for each value in the plan column
}

Options is cli.Cli {
  file as "FILE", as_of as "--as-of DATE", start as "--cohort DATE", months as "--months N"
}

table Outcome   | exit_code: u8 {
  complete      | 0
  rows_rejected | 1
  unreadable    | 2
  no_fit        | 3
}

fn warn(message: Str) { Log.line("churn: {system.unquoted_line(message)}") }

fn Options.cohort(self) -> Cohort? {
  Cohort.plan(try (@start else cohort.next_january(@as_of)), @months)
}

fn print_group(group: Group, new_cohort: Cohort) {
  Console.print("\n{report.counts(group.title, group.stays)}")
  fit = weibull.fit(group.stays)
  retention = projection.project(fit, new_cohort)  // If this fails, no number is printed.
  Console.print(report.parameters(fit))
  Console.print("\nRetention of a cohort that joins on {new_cohort.start}")
  Console.print(report.retention_table(retention))
}

fn run(options: Options, new_cohort: Cohort) -> Outcome {
  bytes = io.reader_or_stdin(options.file.path()).read_all() catch e {
    warn("{e}")
    return :unreadable
  }

  spans = export.read(bytes, options.as_of, with_plans: options.by_plan) catch e {
    warn(e.reason)
    return :unreadable
  }

  for rejection in spans.rejections { warn("line {rejection.line} rejected: {rejection.reason}") }

  counted = spans.roster.spans
  rejected = spans.rejections.size
  Console.print("Spans as of {options.as_of}: {counted.size} counted, {rejected} rejected")

  // With nothing counted there are no plans, and the one empty group says why there's no fit.
  fitted_groups: List<Group> = if options.by_plan and not counted.is_empty() {
    groups.by_plan(counted)
  } else {
    [groups.all_together(counted)]
  }

  var outcome: Outcome = if spans.rejections.is_empty() { :complete } else { :rows_rejected }
  for group in fitted_groups {
    print_group(group, new_cohort) catch e {
      warn("{group.title}: no fit: {e.message}")
      outcome = :no_fit
    }
  }

  outcome
}

fn main() -> u8 {
  options = cli.read<Options>("churn") catch e { return cli.report(e) }
  new_cohort = options.cohort()
    else return cli.report(cli.invalid("churn", "the projection would run past the year 9999"))
  run(options, new_cohort).exit_code
}
