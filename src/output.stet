// Prints the parts of the report, and its warnings, in the words that report.stet gives them.
import system
import time { Date }
import ./cohort { Cohort }
import ./export { Exports }
import ./groups { Group }
import ./join_months { Selection }
import ./observed { Observed }
import ./projection { Projection }
import ./report
import ./risk
import ./weibull

pub fn warn(message: Str) { Log.line("churn: {system.unquoted_line(message)}") }

pub fn warn_of_rejections(exports: Exports) {
  // Each rejected row is named.
  claim every rejection in exports.rejections {
    warn(report.rejected_row(exports, rejection)) called
  }

  for rejection in exports.rejections { warn(report.rejected_row(exports, rejection)) }
}

pub fn print_counts(exports: Exports, selection: Selection) {
  // With several files, each has its counts given once, in order.
  claim report.file_counts.calls.size == if exports.files.size > 1 { exports.files.size } else { 0 }
  claim before report.file_counts(file) { exports.files.get(report.file_counts.calls.size) == file }

  // With --joined-in, the report says how many spans are kept, and how many are set aside.
  claim (report.selection called) == (selection.months is not none)
  claim before report.selection(months, kept, set_aside) {
    identical(selection.months, some(months))
      and kept == selection.kept.size
      and set_aside == selection.set_aside
  }

  Console.print(report.totals(exports))
  if exports.files.size > 1 {
    for file in exports.files { Console.print(report.file_counts(file)) }
  }

  if selection.months is some(months) {
    Console.print(report.selection(months, selection.kept.size, selection.set_aside))
  }
}

// Returns the projection that it printed.
fn print_group(group: Group, new_cohort: Cohort) -> Projection {
  // The group is fitted once, and its shape, scale and table all come from that fit.
  claim weibull.fit.calls.size == 1
  claim before weibull.fit(fitted) { fitted == group.spans.map(span => span.stay) }
  claim before report.parameters(shown) { last weibull.fit returned fit and identical(fit, shown) }
  claim before projection.project(used, projected) {
    last weibull.fit returned fit and identical(fit, used) and projected == new_cohort
  }

  claim before report.retention_table(shown) { last projection.project returned shown }
  claim if succeeds { report.parameters called and report.retention_table called }
  claim if succeeds { last projection.project returned shown and shown == result }

  // A group with no fit gets no shape, scale or projection.
  claim fails == (weibull.fit failed _ or projection.project failed _)
  claim if fails {
    report.parameters never called and report.retention_table never called
  }

  stays = group.stays()
  Console.print("\n{report.counts(group.title, stays)}")
  fit = weibull.fit(stays)
  retention = projection.project(fit, new_cohort)
  Console.print(report.parameters(fit))
  Console.print("")
  Console.print(report.retention_table(retention, new_cohort))
  retention
}

fn print_observed(group: Group, as_of: Date, months: Size, retention: Projection?) {
  // The table is of this group's own spans, beside the projection that was given.
  claim before risk.tally(spans, day, count) {
    spans == group.spans.map(span => span.dates) and day == as_of and count == months
  }

  claim before Observed.of_tallies(tallies) { last risk.tally returned tallies }
  claim before report.observed_table(shown, beside) {
    last Observed.of_tallies returned shown and beside == retention
  }

  claim report.observed_table.calls.size == 1

  records = Observed.of_tallies(risk.tally(group.dates(), as_of, months))
  Console.print("")
  Console.print(report.observed_table(records, retention))
}

// Returns whether every group has a fit.
pub fn print_groups(to_fit: [Group], new_cohort: Cohort, as_of: Date, with_observed: Bool) -> Bool {
  claim result == not (print_group failed _)

  // Each group is fitted, once, whatever became of the others.
  claim print_group.calls.size == to_fit.size
  claim before print_group(group, projected) {
    to_fit.get(print_group.calls.size) == group and projected == new_cohort
  }

  // With --observed, each group ends with its own records, beside its own projection if it has one.
  claim print_observed.calls.size == if with_observed { to_fit.size } else { 0 }
  claim before print_observed(group, day, months, beside) {
    print_group.calls.size == print_observed.calls.size + 1
      and to_fit.get(print_observed.calls.size) == group
      and day == as_of
      and months == new_cohort.milestones.size
      and if beside is some(own) {
        last print_group returned own
      } else {
        not (last print_group returned _)
      }
  }

  var are_all_fitted = true
  for group in to_fit {
    retention = some(print_group(group, new_cohort)) catch e {
      warn(report.no_fit(group.title, e))
      are_all_fitted = false
      none
    }

    if with_observed {
      print_observed(group, as_of, new_cohort.milestones.size, retention)
    }
  }

  are_all_fitted
}
