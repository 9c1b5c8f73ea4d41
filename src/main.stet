// The command: reads its options and files, has the report printed, and chooses the exit code.
import cli
import io
import time { Date }
import ./cohort { Cohort, Months }
import ./export { Exports }
import ./groups
import ./join_months { JoinMonths }
import ./output { warn }
import ./report

type Files = List<cli.FileOrDash> where it.size > 0

// Fits a Weibull retention model to one or more CSV exports of membership spans.
data Options {
  files: Files,  // each has the columns member, joined, entered and ended; - is standard input
  as_of: Date,  // the day of the export, up to which active members are known to have stayed
  start: Date?,  // the day on which the new cohort joins (default: the next 1 January)
  months: Months = 12,  // how many months ahead to project
  by_plan: Bool,  // fit a separate shape and scale for each value in the plan column
  joined_in: JoinMonths?,  // keep only the spans that began in these months, such as 12,1
  observed: Bool,  // check each projection against the retention observed in the records
} where files.count(file => file.file() is none) <= 1, "only one FILE can be -"

Options is cli.Cli {
  files as "FILE",
  as_of as "--as-of DATE",
  start as "--cohort DATE",
  months as "--months N",
  joined_in as "--joined-in MONTHS"
}

table Outcome   | exit_code: u8 {
  complete      | 0
  rows_rejected | 1
  unreadable    | 2
  no_fit        | 3
}

fn outcome_of(are_all_fitted: Bool, rejected: Size) -> Outcome {
  // The exit code is 0 only if nothing is missing, and a missing fit outranks a rejected row.
  claim result.exit_code == if not are_all_fitted { 3 } else if rejected > 0 { 1 } else { 0 }

  if not are_all_fitted { :no_fit } else if rejected > 0 { :rows_rejected } else { :complete }
}

fn Options.cohort(self) -> Cohort? {
  Cohort.starting_on(try (@start else cohort.next_january(@as_of)), @months)
}

fn print_report(exports: Exports, options: Options, new_cohort: Cohort) -> Outcome {
  // Each part is printed for these exports, in the way that the options ask.
  spec selected = join_months.select(exports.roster.spans, options.joined_in)
  spec divided = groups.to_fit(selected.kept, options.by_plan)
  claim output.warn_of_rejections(exports) called
  claim output.print_counts(exports, selected) called
  claim output.print_groups(divided, new_cohort, exports.roster.as_of, options.observed) called
  claim output.print_counts.calls.size == 1 and output.print_groups.calls.size == 1
  claim every output.print_groups returned are_all_fitted {
    result == outcome_of(are_all_fitted, exports.rejections.size)
  }

  output.warn_of_rejections(exports)
  selection = join_months.select(exports.roster.spans, options.joined_in)
  output.print_counts(exports, selection)
  to_fit = groups.to_fit(selection.kept, options.by_plan)
  are_all_fitted = output.print_groups(to_fit, new_cohort, exports.roster.as_of, options.observed)
  outcome_of(are_all_fitted, exports.rejections.size)
}

spec fn reading_failed() -> Bool {
  io.reader_or_stdin failed _ or io.Reader.read_all failed _ or Exports.read failed _
}

fn run(options: Options, new_cohort: Cohort) -> Outcome {
  // Each file is read once and whole, in the order given, under its own name and in the way that
  // the options ask. It's added to the files before it.
  claim before io.reader_or_stdin(path) {
    options.files.get(Exports.read.calls.size) is some(file) and identical(path, file.path())
  }

  claim before Exports.read(into, name, input, with_plans) {
    into.files.size == Exports.read.calls.size
      and io.reader_or_stdin.calls.size == into.files.size + 1
      and io.Reader.read_all.calls.size == into.files.size + 1
      and options.files.get(into.files.size) is some(file)
      and name == file.text()
      and last io.Reader.read_all returned bytes
      and bytes == input
      and into.roster.as_of == options.as_of
      and with_plans == options.by_plan
  }

  // The report is of all the files, and it decides the exit code.
  claim before print_report(reported, asked, projected) {
    reported.files.size == options.files.size
      and Exports.read.calls.size == options.files.size
      and reported.roster.as_of == options.as_of
      and identical(asked, options)
      and projected == new_cohort
  }

  // There's a report unless a file can't be read.
  claim (print_report called) != reading_failed()
  claim every print_report returned outcome { result == outcome }
  claim print_report called or result.exit_code == 2

  var exports = Exports.new(options.as_of)
  for done, file in options.files {
    invariant exports.files.size == done and exports.roster.as_of == options.as_of
    invariant Exports.read.calls.size == done and io.reader_or_stdin.calls.size == done
    invariant io.Reader.read_all.calls.size == done and not reading_failed()

    bytes = io.reader_or_stdin(file.path()).read_all() catch e {
      warn("{e}")
      return :unreadable
    }

    exports.read(file.text(), bytes, with_plans: options.by_plan) catch e {
      warn(report.unreadable(file.text(), e, with_name: options.files.size > 1))
      return :unreadable
    }
  }

  print_report(exports, options, new_cohort)
}

fn main() -> u8 {
  claim every run returned outcome { result == outcome.exit_code }

  options = cli.read<Options>("churn") catch e { return cli.report(e) }
  new_cohort = options.cohort()
    else return cli.report(cli.invalid("churn", "the projection would run past the year 9999"))
  run(options, new_cohort).exit_code
}
