// One report from the exports of several clubs.
import server/scenarios { CommandResult }
import ../main { NamedFiles, churn, north, north_with_bad_row, south }
import ../memberships { DayOfMonth, Membership, csv_of, export_day, in_march }

test "files whose columns differ give one report, with a line for each" with scenarios {
  stdout = """
    Spans as of 2026-12-31: 9 counted, 0 rejected
    From north.csv: 4 counted, 0 rejected
    From south.csv: 5 counted, 0 rejected

    All plans: 6 ended, 3 active (censored), 2 entered late
    Shape        0.713
    Scale        410.6 days
    Median stay  245.7 days

    Retention of a cohort that joins on 2027-01-01
    Month  Date        Days  Retained  95% low  95% high
        1  2027-02-01    31     85.4%    48.8%     96.6%
        2  2027-03-01    59     77.8%    40.8%     93.2%
        3  2027-04-01    90     71.3%    34.9%     89.7%

    """
  files: NamedFiles = [("north.csv", north), ("south.csv", south)]
  expect churn("north.csv south.csv --as-of 2026-12-31 --months 3", files: files)
    == CommandResult { stdout }
}

test "a file may be just a header, or standard input, and the options cover them all"
    with scenarios {
  stdout = """
    Spans as of 2026-12-31: 9 counted, 0 rejected
    From north.csv: 4 counted, 0 rejected
    From new.csv: 0 counted, 0 rejected
    From -: 5 counted, 0 rejected
    Joined in January: 4 kept, 5 set aside

    All plans: 2 ended, 2 active (censored), 0 entered late
    Shape        0.550
    Scale        829.7 days
    Median stay  425.9 days

    Retention of a cohort that joins on 2027-01-01
    Month  Date        Days  Retained  95% low  95% high
        1  2027-02-01    31     84.9%    26.3%     98.0%
        2  2027-03-01    59     79.1%    24.4%     96.2%
        3  2027-04-01    90     74.5%    22.2%     94.4%

    Retention observed in the records
    Month  At risk  Left  Observed  95% low  95% high  Projected   Check
        1        4     1     75.0%    30.1%     95.4%      84.9%  within
        2        3     0     75.0%    30.1%     95.4%      79.1%  within
        3        3     1     50.0%    15.0%     85.0%      74.5%  within

    """
  files: NamedFiles = [("north.csv", north), ("new.csv", "Member,Plan,Joined,Entered,Ended\n")]
  arguments = "north.csv new.csv - --as-of 2026-12-31 --months 3 --joined-in 1 --observed"
  expect churn(arguments, input: south, files: files) == CommandResult { stdout }
}

test "a file's name is printed as it was given, but can't add a line" with scenarios {
  files: NamedFiles = [("Süd club.csv", south), ("a\nb", north_with_bad_row)]
  result = churn("'./Süd club.csv' 'a\nb' --as-of 2026-12-31", files: files)
  expect result.stdout.lines()[1..3]
    == ["From ./Süd club.csv: 5 counted, 0 rejected", "From a\u{fffd}b: 4 counted, 1 rejected"]
  expect result.stderr
    == "churn: a\\x0ab line 6 rejected: the span ends before its entry into the records\n"
}

test "the first file that can't be read is named, and nothing else is printed" with scenarios {
  east = "member,joined,entered,ended\n301,2026-02-01,2026-02-01,2026-07-01\n"
  (arguments, error) = each(
    ("east.csv --by-plan", "east.csv: the header has no column named plan"),
    ("west.csv", "\"west.csv\": no such file or folder"),
    ("./clubs//west.csv - east.csv", "\"./clubs//west.csv\": no such file or folder"),
    ("- west.csv", "-: the export is empty"),
    ("cut.csv east.csv", "cut.csv: a quote isn't closed, on line 7"),
  )
  first = each(north, north_with_bad_row)
  files: NamedFiles = [("north.csv", first), ("east.csv", east), ("cut.csv", south + "\"")]
  expect churn("north.csv {arguments} --as-of 2026-12-31", files: files)
    == CommandResult { exit_code: 2, stderr: "churn: {error}\n" }
}

test "an unclosed quote is reported with its own file and line" with scenarios {
  broken = """
    member,plan,joined,entered,ended
    201,monthly,2025-09-10,2025-09-10,2026-03-10
    202,"monthly,2026-01-20,2026-01-20,

    """
  files: NamedFiles = [("north.csv", north), ("south.csv", broken)]
  expect churn("north.csv south.csv --as-of 2026-12-31", files: files)
    == CommandResult { exit_code: 2, stderr: "churn: south.csv: a quote isn't closed, on line 3\n" }
}

type MemberId = Int where 1 <= it <= 4
type Plan = annual | monthly
data Club { first_column: u8, drawn: List<(MemberId, Plan, DayOfMonth, DayOfMonth?)> }

fn Club.csv(self) -> Text {
  rows = @drawn.map(((id, plan, joined, ended)) => {
    Membership { member: "{id}", plan: plan.name, joined, entered: joined, ended }
  })

  csv_of(rows, @first_column)
}

// The line of each rejected row, from the warnings about a lone file.
fn rejected_lines(stderr: Str) -> List<Int> {
  stderr.lines()
    .filter_map(warning => (try warning.strip_prefix("churn: line ")).cut(' ').0.to_int())
}

test "several files give the report that pasting them together would" (
  first: Club,
  second: Club,
  third: Club,
) with scenarios {
  clubs = [("a", first), ("b", second), ("c", third)]
  pasted = Club { first_column: 0, drawn: clubs.flat_map(((_, club)) => club.drawn) }
  options = "--as-of {in_march(export_day)} --months 1 --by-plan --observed"
  files: NamedFiles = [("a", first.csv()), ("b", second.csv()), ("c", third.csv())]
  together = churn("- {options}", input: pasted.csv())
  var from_lines = "", places = List<Text>(), rows_before = 0
  for (name, club) in clubs {
    lines = rejected_lines(together.stderr)
      .map(line => line - rows_before)
      .filter(line => 2 <= line <= club.drawn.size + 1)
    counted = club.drawn.size - lines.size
    from_lines.add("From {name}: {counted} counted, {lines.size} rejected\n")
    for line in lines { places.push("churn: {name} line {line}") }
    rows_before += club.drawn.size
  }

  apart = churn("a b c {options}", files: files)
  expect apart.exit_code == together.exit_code
  expect apart.stdout == together.stdout.replace(" rejected\n", " rejected\n{from_lines}")
  warnings = apart.stderr.lines().filter(warning => warning.contains(" rejected: "))
  expect warnings.map(warning => "{warning.cut_text(" rejected: ").0}") == places
}
