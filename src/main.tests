// These tests run the real main on a simulated machine. Those of the command line and the exit
// codes are here, after what they all share, and end_to_end/ has a file for each other subject.
import server/scenarios { CommandResult }

// The name and contents of each file.
pub type NamedFiles = List<(Str, [u8])>

// Runs one command, on a machine that has only these files.
pub fn churn(arguments: Str, input: [u8] = [], files: NamedFiles = []) -> CommandResult {
  var result = CommandResult {}
  scenarios.run(main, autostart: false, files: files, () => {
    result = scenarios.run_command(arguments, input)
  })

  result
}

pub const small_export = """
  member,joined,entered,ended
  1,2022-03-15,2025-01-01,active
  2,2024-06-01,2025-01-01,2025-09-30
  3,2025-01-06,2025-01-06,2025-02-05
  4,2025-02-10,2025-02-10,2026-04-01
  5,2025-09-01,2025-09-01,
  6,2026-01-02,2026-01-02,2026-03-31

  """

pub const small_file: NamedFiles = [("spans.csv", small_export)]

pub const small_report = """
  Spans as of 2026-12-31: 6 counted, 0 rejected

  All plans: 4 ended, 2 active (censored), 2 entered late
  Shape        0.670
  Scale        399.8 days
  Median stay  231.3 days

  Retention of a cohort that joins on 2027-01-01
  Month  Date        Days  Retained  95% low  95% high
      1  2027-02-01    31     83.5%    30.1%     97.3%
      2  2027-03-01    59     75.8%    24.8%     94.6%
      3  2027-04-01    90     69.2%    21.0%     91.7%

  """

// Two clubs' exports, whose columns and spellings differ.
pub const north = """
  member,plan,joined,entered,ended
  101,Annual,2022-03-15,2025-01-01,active
  102,Annual,2024-06-01,2025-01-01,2025-09-30
  103,monthly,2025-01-06,2025-01-06,2025-02-06
  104,monthly,2026-01-02,2026-01-02,2026-04-02

  """

pub const south = """
  ended,joined,club,member,entered,plan
  2026-03-10,2025-09-10,South,201,2025-09-10,Monthly
  ,2026-01-20,South,202,2026-01-20,Monthly
  2026-02-10,2025-02-10,South,203,2025-02-10,annual
  active,2025-01-12,South,204,2025-01-12,annual
  2026-08-05,2026-06-05,South,205,2026-06-05,Monthly

  """

pub const north_with_bad_row = north + "105,monthly,2024-02-01,2025-01-01,2024-11-01\n"

test "a file and standard input give the same report" with scenarios {
  expected = CommandResult { stdout: small_report }
  expect churn("spans.csv --as-of 2026-12-31 --months 3", files: small_file) == expected
  expect churn("- --as-of 2026-12-31 --months 3", input: small_export) == expected
}

test "--help describes each option" with scenarios {
  stdout = """
    usage: churn [options] FILE...
    Fits a Weibull retention model to one or more CSV exports of membership spans.
      FILE                each has the columns member, joined, entered and ended; - is standard input
      --as-of DATE        the day of the export, up to which active members are known to have stayed (required)
      --cohort DATE       the day on which the new cohort joins (default: the next 1 January)
      --months N          how many months ahead to project (12 by default)
      --by-plan           fit a separate shape and scale for each value in the plan column
      --joined-in MONTHS  keep only the spans that began in these months, such as 12,1
      --observed          check each projection against the retention observed in the records
      -h, --help

    """
  expect churn("--help") == CommandResult { stdout }
}

test "the command line needs a file, and can't have a second -" with scenarios {
  (files, error) = each(
    ("", "too few arguments for FILE...: expected at least 1"),
    ("- -", "only one FILE can be -"),
    ("- spans.csv -- -", "only one FILE can be -"),
  )
  expect churn("--as-of 2026-12-31 {files}", input: small_export, files: small_file)
    == CommandResult { exit_code: 2, stderr: "churn: {error} (see --help)\n" }
}

test "a wrong command line or an unreadable export exits with 2" with scenarios {
  expect churn("x --as-of 2026-12-31")
    == CommandResult { exit_code: 2, stderr: "churn: \"x\": no such file or folder\n" }
  expect churn("- --as-of 2026-12-31", input: "id\n")
    == CommandResult { exit_code: 2, stderr: "churn: the header has no column named member\n" }
  expect churn("spans.csv", files: small_file).exit_code == 2
  expect churn("spans.csv --as-of 2026-02-30", files: small_file).exit_code == 2
  expect churn("spans.csv --as-of 2026-12-31 --months 0", files: small_file).exit_code == 2
  expect churn("spans.csv --as-of 2026-12-31 --months 99999", files: small_file).exit_code == 2
  expect churn("--help").stdout.contains("usage")
}

test "data that can't be fitted get a reason and no numbers, and exit with 3" with scenarios {
  input = "member,joined,entered,ended\n1,2026-01-01,2026-01-01,\n"
  expect churn("- --as-of 2026-12-31", input: input) == CommandResult {
    exit_code: 3,
    stdout: "Spans as of 2026-12-31: 1 counted, 0 rejected\n\n"
      + "All plans: 0 ended, 1 active (censored), 0 entered late\n",
    stderr: "churn: All plans: no fit: no counted span has ended\n",
  }
}

test "no fit exits with 3 even if rows were rejected, and both are reported" with scenarios {
  input = "member,joined,entered,ended\n1,2026-01-01,2026-01-02,\n2,2026-01-01,2026-01-01,soon\n"
  expect churn("- --as-of 2026-12-31", input: input) == CommandResult {
    exit_code: 3,
    stdout: "Spans as of 2026-12-31: 1 counted, 1 rejected\n\n"
      + "All plans: 0 ended, 1 active (censored), 1 entered late\n",
    stderr: "churn: line 3 rejected: ended isn't a date as YYYY-MM-DD, \"active\" or empty\n"
      + "churn: All plans: no fit: no counted span has ended\n",
  }
}

test "the projection is for a year from next January, unless a cohort is given" with scenarios {
  expect churn("spans.csv --as-of 2026-12-31", files: small_file).stdout
    .ends_with("   12  2028-01-01   365     39.0%     7.1%     71.5%\n")
  expect churn(
    "spans.csv --as-of 2026-12-31 --cohort 2027-07-15 --months 1",
    files: small_file,
  ).stdout.ends_with("    1  2027-08-15    31     83.5%    30.1%     97.3%\n")
}

test "an export in mid-year censors on that day, and projects from next January" with scenarios {
  stdout = """
    Spans as of 2026-06-30: 6 counted, 0 rejected

    All plans: 4 ended, 2 active (censored), 2 entered late
    Shape        0.735
    Scale        343.5 days
    Median stay  208.6 days

    Retention of a cohort that joins on 2027-01-01
    Month  Date        Days  Retained  95% low  95% high
        1  2027-02-01    31     84.3%    31.4%     97.5%
        2  2027-03-01    59     76.0%    25.1%     94.7%
        3  2027-04-01    90     68.8%    20.7%     91.5%
        4  2027-05-01   120     63.0%    17.6%     88.4%
        5  2027-06-01   151     57.9%    15.1%     85.4%
        6  2027-07-01   181     53.6%    13.0%     82.6%
        7  2027-08-01   212     49.6%    11.3%     79.8%
        8  2027-09-01   243     46.1%     9.8%     77.2%
        9  2027-10-01   273     43.0%     8.5%     74.9%
       10  2027-11-01   304     40.1%     7.4%     72.6%
       11  2027-12-01   334     37.5%     6.4%     70.5%
       12  2028-01-01   365     35.1%     5.6%     68.5%

    """
  expect churn("- --as-of 2026-06-30", input: small_export) == CommandResult { stdout }
}

test "a month that lacks the cohort's day uses its last" with scenarios {
  stdout = """
    Spans as of 2026-12-31: 6 counted, 0 rejected

    All plans: 4 ended, 2 active (censored), 2 entered late
    Shape        0.670
    Scale        399.8 days
    Median stay  231.3 days

    Retention of a cohort that joins on 2028-01-31
    Month  Date        Days  Retained  95% low  95% high
        1  2028-02-29    29     84.2%    30.7%     97.5%
        2  2028-03-31    60     75.5%    24.6%     94.5%
        3  2028-04-30    90     69.2%    21.0%     91.7%
        4  2028-05-31   121     63.8%    18.2%     88.8%

    """
  expect churn("spans.csv --as-of 2026-12-31 --cohort 2028-01-31 --months 4", files: small_file)
    == CommandResult { stdout }
}

test "a scale and a median of over a billion days are printed as powers of ten" with scenarios {
  var input = "member,plan,joined,entered,ended\n1,annual,2026-03-01,2026-03-01,2026-03-01\n"
  for member in 2..=9 {
    joined = "{2010 + member}-01-01"
    input.add("{member},annual,{joined},{joined},active\n")
  }

  stdout = """
    Spans as of 2026-12-31: 9 counted, 0 rejected

    All plans: 1 ended, 8 active (censored), 0 entered late
    Shape        0.116
    Scale        10^11.6 days
    Median stay  10^10.2 days

    Retention of a cohort that joins on 2027-01-01
    Month  Date        Days  Retained  95% low  95% high
        1  2027-02-01    31     93.4%    54.1%     99.3%
        2  2027-03-01    59     92.9%    53.7%     99.1%

    """
  expect churn("- --as-of 2026-12-31 --months 2", input: input) == CommandResult { stdout }
}
