import cli
import io
import system
import time { Date }
import ./cohort { Cohort, Months }
import ./export { Exports }
import ./groups { Group }
import ./join_months { JoinMonths }
import ./observed { Observed }
import ./projection { Projection }
import ./report
import ./risk
import ./weibull

type Files = List<cli.FileOrDash> where it.size > 0

// Fits a Weibull retention model to one or more CSV exports of membership spans.
data Options {
  files: Files,  // each has the columns member, joined, entered and ended; - is standard input
  as_of: Date,  // the day of the export, up to which active members are known to have stayed
  start: Date?,  // the day on which the new cohort joins (default: the next 1 January)
  months: Months = 12,  // how many months ahead to project
  by_plan: Bool,  // fit a separate shape and scale for each value in the plan column
  joined_in: JoinMonths?,  // keep only the spans that began in these months, such as 12,1
  observed: Bool,  // check each projection against the retention observed in the records
} where files.count(file => file.file() is none) <= 1, "only one FILE can be -"

Options is cli.Cli {
  files as "FILE",
  as_of as "--as-of DATE",
  start as "--cohort DATE",
  months as "--months N",
  joined_in as "--joined-in MONTHS"
}

table Outcome   | exit_code: u8 {
  complete      | 0
  rows_rejected | 1
  unreadable    | 2
  no_fit        | 3
}

fn warn(message: Str) { Log.line("churn: {system.unquoted_line(message)}") }

fn Options.cohort(self) -> Cohort? {
  Cohort.starting_on(try (@start else cohort.next_january(@as_of)), @months)
}

// Returns the projection that it printed.
fn print_group(group: Group, new_cohort: Cohort) -> Projection {
  // The group is fitted once, and its shape, scale and table all come from that fit.
  claim weibull.fit.calls.size == 1
  claim before weibull.fit(fitted) { fitted == group.spans.map(span => span.stay) }
  claim before report.parameters(shown) { last weibull.fit returned fit and identical(fit, shown) }
  claim before projection.project(used, projected) {
    last weibull.fit returned fit and identical(fit, used) and projected == new_cohort
  }

  claim before report.retention_table(shown) { last projection.project returned shown }
  claim if succeeds { report.parameters called and report.retention_table called }
  claim if succeeds { last projection.project returned shown and shown == result }

  // A group with no fit gets no shape, scale or projection.
  claim fails == (weibull.fit failed _ or projection.project failed _)
  claim if fails {
    report.parameters never called and report.retention_table never called
  }

  stays = group.stays()
  Console.print("\n{report.counts(group.title, stays)}")
  fit = weibull.fit(stays)
  retention = projection.project(fit, new_cohort)
  Console.print(report.parameters(fit))
  Console.print("\n{report.retention_table(retention, new_cohort)}")
  retention
}

fn print_observed(group: Group, as_of: Date, months: Size, retention: Projection?) {
  // The table is of this group's own spans, beside the projection that was given.
  claim before risk.tally(spans, day, count) {
    spans == group.spans.map(span => span.dates) and day == as_of and count == months
  }

  claim before Observed.of_tallies(tallies) { last risk.tally returned tallies }
  claim before report.observed_table(shown, beside) {
    last Observed.of_tallies returned shown and beside == retention
  }

  claim report.observed_table.calls.size == 1

  records = Observed.of_tallies(risk.tally(group.dates(), as_of, months))
  Console.print("\n{report.observed_table(records, retention)}")
}

fn print_report(exports: Exports, options: Options, new_cohort: Cohort) -> Outcome {
  // Each rejected row is named.
  claim every rejection in exports.rejections {
    warn(report.rejected_row(exports, rejection)) called
  }

  // With several files, each has its counts given once, in order.
  claim report.file_counts.calls.size == if exports.files.size > 1 { exports.files.size } else { 0 }
  claim before report.file_counts(file) { exports.files.get(report.file_counts.calls.size) == file }

  // Each counted span is reported as kept or as set aside.
  claim (report.selection called) == (options.joined_in is not none)
  claim before report.selection(months, kept_count, set_aside) {
    options.joined_in is some(asked)
      and identical(asked, months)
      and kept_count == exports.roster.spans.count(span => asked.include(span))
      and set_aside == exports.roster.spans.count(span => not asked.include(span))
  }

  // Each group is fitted, once, whatever became of the others.
  spec to_fit =
    groups.to_fit(join_months.select(exports.roster.spans, options.joined_in).kept, options.by_plan)
  claim print_group.calls.size == to_fit.size
  claim before print_group(group, projected) {
    to_fit.get(print_group.calls.size) == group and projected == new_cohort
  }

  // With --observed, each group ends with its own records, beside its own projection if it has one.
  claim print_observed.calls.size == if options.observed { to_fit.size } else { 0 }
  claim before print_observed(group, as_of, months, beside) {
    print_group.calls.size == print_observed.calls.size + 1
      and to_fit.get(print_observed.calls.size) == group
      and as_of == exports.roster.as_of
      and months == new_cohort.milestones.size
      and if beside is some(own) {
        last print_group returned own
      } else {
        not (last print_group returned _)
      }
  }

  // The exit code is 0 only if nothing is missing, and a missing fit outranks a rejected row.
  claim result.exit_code
    == if print_group failed _ { 3 } else if exports.rejections.size > 0 { 1 } else { 0 }

  for rejection in exports.rejections { warn(report.rejected_row(exports, rejection)) }

  Console.print(report.totals(exports))
  if exports.files.size > 1 {
    for file in exports.files { Console.print(report.file_counts(file)) }
  }

  selection = join_months.select(exports.roster.spans, options.joined_in)
  if selection.months is some(months) {
    Console.print(report.selection(months, selection.kept.size, selection.set_aside))
  }

  var outcome: Outcome = if exports.rejections.is_empty() { :complete } else { :rows_rejected }
  for group in groups.to_fit(selection.kept, options.by_plan) {
    retention = some(print_group(group, new_cohort)) catch e {
      warn(report.no_fit(group.title, e))
      outcome = :no_fit
      none
    }

    if options.observed {
      print_observed(group, exports.roster.as_of, new_cohort.milestones.size, retention)
    }
  }

  outcome
}

spec fn reading_failed() -> Bool {
  io.reader_or_stdin failed _ or io.Reader.read_all failed _ or Exports.read failed _
}

fn run(options: Options, new_cohort: Cohort) -> Outcome {
  // Each file is read once and whole, in the order given, under its own name and in the way that
  // the options ask. It's added to the files before it.
  claim before io.reader_or_stdin(path) {
    options.files.get(Exports.read.calls.size) is some(file) and identical(path, file.path())
  }

  claim before Exports.read(into, name, input, with_plans) {
    into.files.size == Exports.read.calls.size
      and io.reader_or_stdin.calls.size == into.files.size + 1
      and io.Reader.read_all.calls.size == into.files.size + 1
      and options.files.get(into.files.size) is some(file)
      and name == file.text()
      and last io.Reader.read_all returned bytes
      and bytes == input
      and into.roster.as_of == options.as_of
      and with_plans == options.by_plan
  }

  // The report is of all the files, and it decides the exit code.
  claim before print_report(reported, asked, projected) {
    reported.files.size == options.files.size
      and Exports.read.calls.size == options.files.size
      and reported.roster.as_of == options.as_of
      and identical(asked, options)
      and projected == new_cohort
  }

  // There's a report unless a file can't be read.
  claim (print_report called) != reading_failed()
  claim every print_report returned outcome { result == outcome }
  claim print_report called or result.exit_code == 2

  var exports = Exports.new(options.as_of)
  for done, file in options.files {
    invariant exports.files.size == done and exports.roster.as_of == options.as_of
    invariant Exports.read.calls.size == done and io.reader_or_stdin.calls.size == done
    invariant io.Reader.read_all.calls.size == done and not reading_failed()

    bytes = io.reader_or_stdin(file.path()).read_all() catch e {
      warn("{e}")
      return :unreadable
    }

    exports.read(file.text(), bytes, with_plans: options.by_plan) catch e {
      warn(report.unreadable(file.text(), e, with_name: options.files.size > 1))
      return :unreadable
    }
  }

  print_report(exports, options, new_cohort)
}

fn main() -> u8 {
  claim every run returned outcome { result == outcome.exit_code }

  options = cli.read<Options>("churn") catch e { return cli.report(e) }
  new_cohort = options.cohort()
    else return cli.report(cli.invalid("churn", "the projection would run past the year 9999"))
  run(options, new_cohort).exit_code
}
