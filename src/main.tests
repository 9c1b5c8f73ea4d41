// These tests run the real main on a simulated machine. Those of the command line and the exit
// codes are here, after what they all share, and end_to_end/ has a file for each other subject.
import server/scenarios { CommandResult }

// The name and contents of each file.
pub type NamedFiles = List<(Str, [u8])>

// Runs one command, on a machine that has only these files.
pub fn churn(arguments: Str, input: [u8] = [], files: NamedFiles = []) -> CommandResult {
  var result = CommandResult {}
  scenarios.run(main, autostart: false, files: files, () => {
    result = scenarios.run_command(arguments, input)
  })

  result
}

pub const small_export = """
  member,joined,entered,ended
  1,2022-03-15,2025-01-01,active
  2,2024-06-01,2025-01-01,2025-09-30
  3,2025-01-06,2025-01-06,2025-02-05
  4,2025-02-10,2025-02-10,2026-04-01
  5,2025-09-01,2025-09-01,
  6,2026-01-02,2026-01-02,2026-03-31

  """

pub const small_file: NamedFiles = [("spans.csv", small_export)]

pub const small_report = """
  Spans as of 2026-12-31: 6 counted, 0 rejected

  All plans: 4 ended, 2 active (censored), 2 entered late
  Shape        0.670
  Scale        399.8 days
  Median stay  231.3 days

  Retention of a cohort that joins on 2027-01-01
  Month  Date        Days  Retained  95% low  95% high
      1  2027-02-01    31     83.5%    30.1%     97.3%
      2  2027-03-01    59     75.8%    24.8%     94.6%
      3  2027-04-01    90     69.2%    21.0%     91.7%

  """

// Two clubs' exports, whose columns and spellings differ.
pub const north = """
  member,plan,joined,entered,ended
  101,Annual,2022-03-15,2025-01-01,active
  102,Annual,2024-06-01,2025-01-01,2025-09-30
  103,monthly,2025-01-06,2025-01-06,2025-02-06
  104,monthly,2026-01-02,2026-01-02,2026-04-02

  """

pub const south = """
  ended,joined,club,member,entered,plan
  2026-03-10,2025-09-10,South,201,2025-09-10,Monthly
  ,2026-01-20,South,202,2026-01-20,Monthly
  2026-02-10,2025-02-10,South,203,2025-02-10,annual
  active,2025-01-12,South,204,2025-01-12,annual
  2026-08-05,2026-06-05,South,205,2026-06-05,Monthly

  """

pub const north_with_bad_row = north + "105,monthly,2024-02-01,2025-01-01,2024-11-01\n"

test "a file and standard input give the same report" with scenarios {
  expected = CommandResult { stdout: small_report }
  expect churn("spans.csv --as-of 2026-12-31 --months 3", files: small_file) == expected
  expect churn("- --as-of 2026-12-31 --months 3", input: small_export) == expected
}

test "a wrong command line or an unreadable export exits with 2" with scenarios {
  expect churn("x --as-of 2026-12-31")
    == CommandResult { exit_code: 2, stderr: "churn: \"x\": no such file or folder\n" }
  expect churn("- --as-of 2026-12-31", input: "id\n")
    == CommandResult { exit_code: 2, stderr: "churn: the header has no column named member\n" }
  expect churn("spans.csv", files: small_file).exit_code == 2
  expect churn("spans.csv --as-of 2026-02-30", files: small_file).exit_code == 2
  expect churn("spans.csv --as-of 2026-12-31 --months 0", files: small_file).exit_code == 2
  expect churn("spans.csv --as-of 2026-12-31 --months 99999", files: small_file).exit_code == 2
  expect churn("--help").stdout.contains("usage")
}

test "data that can't be fitted get a reason and no numbers, and exit with 3" with scenarios {
  input = "member,joined,entered,ended\n1,2026-01-01,2026-01-01,\n"
  expect churn("- --as-of 2026-12-31", input: input) == CommandResult {
    exit_code: 3,
    stdout: "Spans as of 2026-12-31: 1 counted, 0 rejected\n\n"
      + "All plans: 0 ended, 1 active (censored), 0 entered late\n",
    stderr: "churn: All plans: no fit: no counted span has ended\n",
  }
}

test "no fit exits with 3 even if rows were rejected, and both are reported" with scenarios {
  input = "member,joined,entered,ended\n1,2026-01-01,2026-01-02,\n2,2026-01-01,2026-01-01,soon\n"
  expect churn("- --as-of 2026-12-31", input: input) == CommandResult {
    exit_code: 3,
    stdout: "Spans as of 2026-12-31: 1 counted, 1 rejected\n\n"
      + "All plans: 0 ended, 1 active (censored), 1 entered late\n",
    stderr: "churn: line 3 rejected: ended isn't a date as YYYY-MM-DD, \"active\" or empty\n"
      + "churn: All plans: no fit: no counted span has ended\n",
  }
}

test "the projection is for a year from next January, unless a cohort is given" with scenarios {
  expect churn("spans.csv --as-of 2026-12-31", files: small_file).stdout
    .ends_with("   12  2028-01-01   365     39.0%     7.1%     71.5%\n")
  expect churn(
    "spans.csv --as-of 2026-12-31 --cohort 2027-07-15 --months 1",
    files: small_file,
  ).stdout.ends_with("    1  2027-08-15    31     83.5%    30.1%     97.3%\n")
}

test "a false entry date is believed, and its sign is that too few entered late" with scenarios {
  (first, second) = each(("1900-01-01", "1900-01-01"), ("2022-03-15", "2024-06-01"))
  input = small_export
    .replace("2022-03-15,2025-01-01", "2022-03-15,{first}")
    .replace("2024-06-01,2025-01-01", "2024-06-01,{second}")
  result = churn("- --as-of 2026-12-31", input: input)
  expect result.exit_code == 0 and result.stderr == ""

  // With the true dates, 2 entered late, and month 12 is 39.0%.
  expect result.stdout.contains("4 ended, 2 active (censored), 0 entered late\n")
  expect result.stdout.contains("   12  2028-01-01   365     56.2%")
}

test "the command line needs a file, and can't have a second -" with scenarios {
  (files, error) = each(
    ("", "too few arguments for FILE...: expected at least 1"),
    ("- -", "only one FILE can be -"),
    ("- spans.csv -- -", "only one FILE can be -"),
  )
  expect churn("--as-of 2026-12-31 {files}", input: small_export, files: small_file)
    == CommandResult { exit_code: 2, stderr: "churn: {error} (see --help)\n" }
}
