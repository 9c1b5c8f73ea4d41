// Words the report and its warnings for the analyst.
import printf
import unicode
import ./cohort { Cohort }
import ./export { Exports, File, Rejection, Unreadable }
import ./join_months { JoinMonths }
import ./observed { Observed }
import ./percent { Percent }
import ./projection { Projection }
import ./span { Place, Stay }
import ./weibull { Fit, NoFit }

pub fn unreadable(name: Str, failure: Unreadable, with_name: Bool) -> Text {
  if with_name { "{name}: {failure.reason}" } else { failure.reason }
}

// A row is named by its line, and by its file too where that could be in doubt.
fn row_name(exports: Exports, place: Place, with_file: Bool) -> Text {
  if with_file { "{exports.files[place.file].name} line {place.line}" } else { "line {place.line}" }
}

pub fn reason(exports: Exports, rejection: Rejection) -> Text {
  match rejection.reason {
    :bad_row(bad) => bad.reason
    :flaw(flaw) => flaw.message
    :clash(earlier) => {
      row = row_name(exports, earlier.place, with_file: earlier.place.file != rejection.place.file)
      if earlier.has_different_end {
        "it has the join date of the member's span on {row}, but a different end"
      } else {
        "it repeats or overlaps the member's span on {row}"
      }
    }
  }
}

pub fn rejected_row(exports: Exports, rejection: Rejection) -> Text {
  // With several files, a row is named by its own file and its line in that file.
  spec place = rejection.place
  claim result
    == if exports.files.size > 1 {
      "{exports.files[place.file].name} line {place.line} rejected: {reason(exports, rejection)}"
    } else {
      "line {place.line} rejected: {reason(exports, rejection)}"
    }

  row = row_name(exports, rejection.place, with_file: exports.files.size > 1)
  why = reason(exports, rejection)  // Making this inside the string measured slower.
  "{row} rejected: {why}"
}

pub fn totals(exports: Exports) -> Text {
  counted = exports.roster.spans.size
  "Spans as of {exports.roster.as_of}: {counted} counted, {exports.rejections.size} rejected"
}

pub fn file_counts(file: File) -> Text {
  name = printf.replace_control_chars(file.name)
  "From {name}: {file.counted} counted, {file.rejected} rejected"
}

pub fn selection(months: JoinMonths, kept: Int, set_aside: Int) -> Text {
  "Joined in {months.names()}: {kept} kept, {set_aside} set aside"
}

pub fn counts(title: Str, stays: [Stay]) -> Text {
  censored = stays.count(stay => stay.is_censored)
  late = stays.count(stay => stay.entry_day > 0)
  "{title}: {stays.size - censored} ended, {censored} active (censored), {late} entered late"
}

pub fn no_fit(title: Str, failure: NoFit) -> Text { "{title}: no fit: {failure.message}" }

// A poor fit can have a scale with hundreds of digits, or one that would round to zero.
fn days(log_days: F64) -> Text {
  exponent = log_days / (10.0).ln()
  if -1.0 <= exponent < 9.0 { return "{log_days.exp().to_fixed(1)} days" }
  "10^{exponent.to_fixed(1)} days"
}

pub fn parameters(fit: Fit) -> Text {
  """
    Shape        {fit.log_shape.exp().to_fixed(3)}
    Scale        {days(fit.log_scale)}
    Median stay  {days(fit.log_median())}
    """
}

pub fn retention_table(projection: Projection, new_cohort: Cohort) -> Text {
  var rows: List<List<Text>> = [["Month", "Date", "Days", "Retained", "95% low", "95% high"]]
  for month in projection.months {
    rows.push([
      "{month.milestone.month}",
      "{month.milestone.date}",
      "{month.milestone.days}",
      "{month.expected}%",
      "{month.low}%",
      "{month.high}%",
    ])
  }

  lines = unicode.format_table(rows, [:right, :left, :right, :right, :right, :right])
  "Retention of a cohort that joins on {new_cohort.start}\n{lines.trim_end()}"
}

fn percent_cell(figure: Percent?) -> Text { figure.map(known => "{known}%") else "-" }

// A group with no fit has no projection.
pub fn observed_table(records: Observed, projection: Projection?) -> Text {
  var rows: List<List<Text>> = [
    ["Month", "At risk", "Left", "Observed", "95% low", "95% high", "Projected", "Check"],
  ]
  for at, month in records.months {
    projected = projection.map(fitted => fitted.months[at].expected)
    check = if month.estimate is some(estimate) and projected is some(figure) {
      estimate.check(figure).label
    } else {
      "-"
    }

    rows.push([
      "{at + 1}",
      "{month.tally.at_risk}",
      "{month.tally.left}",
      percent_cell(month.estimate?.retained),
      percent_cell(month.estimate?.low),
      percent_cell(month.estimate?.high),
      percent_cell(projected),
      check,
    ])
  }

  lines = unicode.format_table(rows, List.filled(rows[0].size, unicode.Align.right))
  "Retention observed in the records\n{lines.trim_end()}"
}
