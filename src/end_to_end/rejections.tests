// Which rows are rejected, and how the warnings name them.
import server/scenarios { CommandResult }
import ../main { NamedFiles, churn, north_with_bad_row, small_export, small_file, small_report }

test "rejected rows are named, and change nothing else in the report" with scenarios {
  clean = churn("spans.csv --as-of 2026-12-31", files: small_file)
  input = small_export + "7,2026-05-01,2026-05-01,2026-04-30\n5,2025-09-01,2025-09-01,\n"
  expect churn("- --as-of 2026-12-31", input: input) == CommandResult {
    exit_code: 1,
    stdout: clean.stdout.replace("0 rejected", "2 rejected"),
    stderr: "churn: line 8 rejected: the span ends before it starts\n"
      + "churn: line 9 rejected: it repeats or overlaps the member's span on line 6\n",
  }
}

test "a lone file isn't named in the report or the warnings" with scenarios {
  stdout = """
    Spans as of 2026-12-31: 4 counted, 1 rejected

    All plans: 3 ended, 1 active (censored), 2 entered late
    Shape        0.528
    Scale        127.8 days
    Median stay  63.8 days

    Retention of a cohort that joins on 2027-01-01
    Month  Date        Days  Retained  95% low  95% high
        1  2027-02-01    31     62.3%     5.9%     92.4%

    """
  files: NamedFiles = [("north.csv", north_with_bad_row)]
  expect churn("north.csv --as-of 2026-12-31 --months 1", files: files) == CommandResult {
    exit_code: 1,
    stdout,
    stderr: "churn: line 6 rejected: the span ends before its entry into the records\n",
  }
}

test "with several files, a rejected row is named by its own file and line" with scenarios {
  south_with_bad_row = """
    ended,joined,club,member,entered,plan
    2026-03-10,2025-09-10,South,201,2025-09-10,Monthly

    2026-05-01,2026-06-01,South,206,2026-06-01,Monthly
    ,2026-01-20,South,202,2026-01-20,Monthly

    """
  stdout = """
    Spans as of 2026-12-31: 6 counted, 2 rejected
    From north.csv: 4 counted, 1 rejected
    From clubs/south.csv: 2 counted, 1 rejected

    All plans: 4 ended, 2 active (censored), 2 entered late
    Shape        0.660
    Scale        302.5 days
    Median stay  173.6 days

    Retention of a cohort that joins on 2027-01-01
    Month  Date        Days  Retained  95% low  95% high
        1  2027-02-01    31     80.1%    29.0%     96.1%
        2  2027-03-01    59     71.2%    22.7%     92.5%

    """
  files: NamedFiles = [("north.csv", north_with_bad_row), ("clubs/south.csv", south_with_bad_row)]
  expect churn("north.csv clubs/south.csv --as-of 2026-12-31 --months 2", files: files)
    == CommandResult {
      exit_code: 1,
      stdout,
      stderr: "churn: north.csv line 6 rejected: the span ends before its entry into the records\n"
        + "churn: clubs/south.csv line 4 rejected: the span ends before it starts\n",
    }
}

test "a member may rejoin on the day they left, but not after a span of 0 days" with scenarios {
  input = """
    member,plan,joined,entered,ended
    7,monthly,2026-01-01,2026-01-01,2026-04-01
    7,annual,2026-04-01,2026-04-01,active
    007,monthly,2026-01-01,2026-01-01,2026-09-01
    8,monthly,2026-05-05,2026-05-05,2026-05-05
    8,monthly,2026-05-05,2026-05-05,active

    """
  stdout = """
    Spans as of 2026-12-31: 4 counted, 1 rejected

    All plans: 3 ended, 1 active (censored), 0 entered late
    Shape        0.477
    Scale        200.0 days
    Median stay  92.8 days

    Retention of a cohort that joins on 2027-01-01
    Month  Date        Days  Retained  95% low  95% high
        1  2027-02-01    31     66.3%    18.1%     90.6%
        2  2027-03-01    59     57.2%    14.0%     85.3%

    """
  expect churn("- --as-of 2026-12-31 --months 2", input: input) == CommandResult {
    exit_code: 1,
    stdout,
    stderr: "churn: line 6 rejected: "
      + "it has the join date of the member's span on line 5, but a different end\n",
  }
}

test "a reason speaks of the clashing span with the earliest join date" with scenarios {
  counted = """
    member,plan,joined,entered,ended
    7,monthly,2026-06-01,2026-06-01,2026-07-01
    7,monthly,2026-01-01,2026-01-01,2026-04-01
    8,annual,2025-02-10,2025-02-10,active

    """
  (row, reason) = each(
    (
      "7,monthly,2026-01-01,2026-01-01,2026-08-01",
      "it has the join date of the member's span on line 3, but a different end",
    ),
    (
      "7,monthly,2026-02-01,2026-02-01,active",
      "it repeats or overlaps the member's span on line 3",
    ),
    ("8,monthly,2025-02-10,2025-03-01,", "it repeats or overlaps the member's span on line 4"),
  )
  stdout = """
    Spans as of 2026-12-31: 3 counted, 1 rejected

    All plans: 2 ended, 1 active (censored), 0 entered late
    Shape        0.560
    Scale        408.7 days
    Median stay  212.4 days

    Retention of a cohort that joins on 2027-01-01
    Month  Date        Days  Retained  95% low  95% high
        1  2027-02-01    31     79.0%    16.4%     97.0%
        2  2027-03-01    59     71.3%    14.2%     94.3%

    """
  files: NamedFiles = [("spans.csv", "{counted}{row}\n")]
  expect churn("spans.csv --as-of 2026-12-31 --months 2", files: files)
    == CommandResult { exit_code: 1, stdout, stderr: "churn: line 5 rejected: {reason}\n" }
}

test "a departure that loses to an earlier export isn't called a repeat" with scenarios {
  june = """
    member,plan,joined,entered,ended
    1,monthly,2026-01-01,2026-01-01,active
    2,monthly,2026-01-01,2026-01-01,2026-03-01
    3,annual,2025-02-10,2025-02-10,2026-02-10
    4,annual,2024-06-01,2025-01-01,active

    """
  december = """
    member,plan,joined,entered,ended
    1,monthly,2026-01-01,2026-01-01,2026-09-01
    2,monthly,2026-01-01,2026-01-01,2026-03-01
    3,annual,2025-02-10,2025-02-10,2026-02-10
    4,annual,2024-06-01,2025-01-01,
    5,monthly,2026-08-01,2026-08-01,2026-10-01

    """
  stdout = """
    Spans as of 2026-12-31: 5 counted, 4 rejected
    From june.csv: 4 counted, 0 rejected
    From december.csv: 1 counted, 4 rejected

    All plans: 3 ended, 2 active (censored), 1 entered late
    Shape        0.671
    Scale        516.2 days
    Median stay  298.8 days

    Retention of a cohort that joins on 2027-01-01
    Month  Date        Days  Retained  95% low  95% high
        1  2027-02-01    31     85.9%    28.5%     98.2%
        2  2027-03-01    59     79.2%    25.2%     96.1%

    """
  stderr = """
    churn: december.csv line 2 rejected: it has the join date of the member's span on june.csv line 2, but a different end
    churn: december.csv line 3 rejected: it repeats or overlaps the member's span on june.csv line 3
    churn: december.csv line 4 rejected: it repeats or overlaps the member's span on june.csv line 4
    churn: december.csv line 5 rejected: it repeats or overlaps the member's span on june.csv line 5

    """
  files: NamedFiles = [("june.csv", june), ("december.csv", december)]
  expect churn("june.csv december.csv --as-of 2026-12-31 --months 2", files: files)
    == CommandResult { exit_code: 1, stdout, stderr }
}

test "a file that's given twice is counted once" with scenarios {
  warnings = [2, 3, 4, 5, 6, 7].map(line => {
    "churn: spans.csv line {line} rejected: "
      + "it repeats or overlaps the member's span on spans.csv line {line}\n"
  })

  expect churn("spans.csv spans.csv --as-of 2026-12-31 --months 3", files: small_file)
    == CommandResult {
      exit_code: 1,
      stdout: small_report.replace(
        "0 rejected\n",
        "6 rejected\nFrom spans.csv: 6 counted, 0 rejected\nFrom spans.csv: 0 counted, 6 rejected\n",
      ),
      stderr: warnings.join(""),
    }
}

test "a blank row with invisible characters is skipped, and takes up its line" with scenarios {
  header = "member,joined,entered,ended\n"
  first = "1,2026-01-01,2026-01-01,2026-03-01\n"
  second = "2,2026-01-01,2026-01-01,\n"
  stdout = """
    Spans as of 2026-12-31: 2 counted, 0 rejected

    All plans: 1 ended, 1 active (censored), 0 entered late
    Shape        0.703
    Scale        516.4 days
    Median stay  306.5 days

    Retention of a cohort that joins on 2027-01-01
    Month  Date        Days  Retained  95% low  95% high
        1  2027-02-01    31     87.1%     3.4%     99.4%
        2  2027-03-01    59     80.4%     5.1%     98.4%

    """
  arguments = "- --as-of 2026-12-31 --months 2"
  expect churn(arguments, input: "{header}{first}\u{200e},,,\n{second}") == CommandResult { stdout }

  input = "\u{200f}\n{header}, \u{ad},\u{3164},\n{first}\u{202a}\u{202c}\n"
    + "\u{200e},2026-01-01,2026-01-01,\n{second}"
  expect churn(arguments, input: input) == CommandResult {
    exit_code: 1,
    stdout: stdout.replace("0 rejected", "1 rejected"),
    stderr: "churn: line 6 rejected: member is empty\n",
  }
}

test "a spreadsheet's export is read, and a member who has given notice is rejected"
    with scenarios {
  rows = [
    "\u{feff}Member,Note, JOINED ,Entered,Ended",
    "1,\"Lee, Ann\r\nsecond card\",2024-06-01,2025-01-01,2025-09-30",
    ",,,,",
    "2,,2025-01-06,2025-01-06,2025-02-05",
    "3,gave notice,2025-02-10,2025-02-10,2027-01-31",
    "4,,2025-09-01,2025-09-01,Active",
    "5,,2026-01-02,2025-12-20,2026-12-31",
  ]
  stdout = """
    Spans as of 2026-12-31: 4 counted, 1 rejected

    All plans: 3 ended, 1 active (censored), 1 entered late
    Shape        0.988
    Scale        382.6 days
    Median stay  264.0 days

    Retention of a cohort that joins on 2027-01-01
    Month  Date        Days  Retained  95% low  95% high
        1  2027-02-01    31     92.0%    15.0%     99.6%
        2  2027-03-01    59     85.4%    14.7%     98.7%

    """
  expect churn("- --as-of 2026-12-31 --months 2", input: rows.join("\r\n") + "\r\n")
    == CommandResult {
      exit_code: 1,
      stdout,
      stderr: "churn: line 6 rejected: the span ends after the --as-of date\n",
    }
}
