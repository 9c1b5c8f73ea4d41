// These tests run the real main on a simulated machine.
import server/scenarios { CommandResult, run_command }

const small_export = """
  member,joined,entered,ended
  1,2022-03-15,2025-01-01,active
  2,2024-06-01,2025-01-01,2025-09-30
  3,2025-01-06,2025-01-06,2025-02-05
  4,2025-02-10,2025-02-10,2026-04-01
  5,2025-09-01,2025-09-01,
  6,2026-01-02,2026-01-02,2026-03-31

  """

const small_report = """
  Spans as of 2026-12-31: 6 counted, 0 rejected

  All plans: 4 ended, 2 active (censored), 2 entered late
  Shape        0.670
  Scale        399.8 days
  Median stay  231.3 days

  Retention of a cohort that joins on 2027-01-01
  Month  Date        Days  Retained  95% low  95% high
      1  2027-02-01    31     83.5%    30.1%     97.3%
      2  2027-03-01    59     75.8%    24.8%     94.6%
      3  2027-04-01    90     69.2%    21.0%     91.7%

  """

fn with_tool(scene: fn()) {
  scenarios.run(main, autostart: false, files: [("spans.csv", small_export)], scene)
}

test "a file and standard input give the same report" with scenarios {
  with_tool(() => {
    expected = CommandResult { stdout: small_report }
    expect run_command("spans.csv --as-of 2026-12-31 --months 3") == expected
    expect run_command("- --as-of 2026-12-31 --months 3", input: small_export) == expected
  })
}

test "rejected rows are named, and change nothing else in the report" with scenarios {
  with_tool(() => {
    clean = run_command("spans.csv --as-of 2026-12-31")
    input = small_export + "7,2026-05-01,2026-05-01,2026-04-30\n5,2025-09-01,2025-09-01,\n"
    expect run_command("- --as-of 2026-12-31", input: input) == CommandResult {
      exit_code: 1,
      stdout: clean.stdout.replace("0 rejected", "2 rejected"),
      stderr: "churn: line 8 rejected: the span ends before it starts\n"
        + "churn: line 9 rejected: it repeats or overlaps the member's span on line 6\n",
    }
  })
}

test "a wrong command line or an unreadable export exits with 2" with scenarios {
  with_tool(() => {
    expect run_command("x --as-of 2026-12-31")
      == CommandResult { exit_code: 2, stderr: "churn: \"x\": no such file or folder\n" }
    expect run_command("- --as-of 2026-12-31", input: "id\n")
      == CommandResult { exit_code: 2, stderr: "churn: the header has no column named member\n" }
    expect run_command("spans.csv").exit_code == 2
    expect run_command("spans.csv --as-of 2026-02-30").exit_code == 2
    expect run_command("spans.csv --as-of 2026-12-31 --months 0").exit_code == 2
    expect run_command("spans.csv --as-of 2026-12-31 --months 99999").exit_code == 2
    expect run_command("--help").stdout.contains("usage")
  })
}

test "data that can't be fitted get a reason and no numbers, and exit with 3" with scenarios {
  with_tool(() => {
    input = "member,joined,entered,ended\n1,2026-01-01,2026-01-01,\n"
    expect run_command("- --as-of 2026-12-31", input: input) == CommandResult {
      exit_code: 3,
      stdout: "Spans as of 2026-12-31: 1 counted, 0 rejected\n\n"
        + "All plans: 0 ended, 1 active (censored), 0 entered late\n",
      stderr: "churn: All plans: no fit: no counted span has ended\n",
    }
  })
}

test "no fit exits with 3 even if rows were rejected, and both are reported" with scenarios {
  with_tool(() => {
    input = "member,joined,entered,ended\n1,2026-01-01,2026-01-02,\n2,2026-01-01,2026-01-01,soon\n"
    expect run_command("- --as-of 2026-12-31", input: input) == CommandResult {
      exit_code: 3,
      stdout: "Spans as of 2026-12-31: 1 counted, 1 rejected\n\n"
        + "All plans: 0 ended, 1 active (censored), 1 entered late\n",
      stderr: "churn: line 3 rejected: ended isn't a date as YYYY-MM-DD, \"active\" or empty\n"
        + "churn: All plans: no fit: no counted span has ended\n",
    }
  })
}

test "the projection is for a year from next January, unless a cohort is given" with scenarios {
  with_tool(() => {
    expect run_command("spans.csv --as-of 2026-12-31").stdout
      .ends_with("   12  2028-01-01   365     39.0%     7.1%     71.5%\n")
    expect run_command("spans.csv --as-of 2026-12-31 --cohort 2027-07-15 --months 1").stdout
      .ends_with("    1  2027-08-15    31     83.5%    30.1%     97.3%\n")
  })
}

const plan_header = "member,joined,entered,ended,plan\n"

const annual_rows = """
  a1,2023-01-01,2025-01-01,2026-01-01,annual
  a2,2025-01-01,2025-01-01,2026-01-01,annual
  a3,2024-06-01,2025-01-01,,annual

  """

// The report after its first line, for a file that has only these rows.
fn report_alone(rows: Str, title: Str) -> Text {
  stdout = run_command("- --as-of 2026-12-31", input: plan_header + rows).stdout
  (stdout.cut('\n').1 else panic("a report has several lines")).replace("All plans", title)
}

test "each plan is fitted as if alone, and one with no fit doesn't stop the rest" with scenarios {
  with_tool(() => {
    monthly_rows = small_export.lines()[1..].map(row => "{row},monthly\n").join("")
    input = plan_header + "t1,2026-12-01,2026-12-01,,trial\n" + monthly_rows + annual_rows
    expect run_command("- --as-of 2026-12-31 --by-plan", input: input) == CommandResult {
      exit_code: 3,
      stdout: "Spans as of 2026-12-31: 10 counted, 0 rejected\n\n"
        + "Plan trial: 0 ended, 1 active (censored), 0 entered late\n"
        + report_alone(monthly_rows, "Plan monthly")
        + report_alone(annual_rows, "Plan annual"),
      stderr: "churn: Plan trial: no fit: no counted span has ended\n",
    }
  })
}

test "--by-plan needs a plan column, and some spans" with scenarios {
  with_tool(() => {
    expect run_command("spans.csv --as-of 2026-12-31 --by-plan")
      == CommandResult { exit_code: 2, stderr: "churn: the header has no column named plan\n" }
    expect run_command("- --as-of 2026-12-31 --by-plan", input: plan_header).exit_code == 3
  })
}

test "--joined-in chooses among the counted spans, and the kept ones name the plans"
    with scenarios {
  input = """
    member,plan,joined,entered,ended
    1,MONTHLY,2025-11-20,2025-11-20,2026-02-20
    2,student,2026-02-01,2026-02-01,
    3,annual,2024-12-31,2025-03-01,2025-12-31
    1,monthly,2026-01-10,2026-01-10,2026-05-10
    4,Monthly,2026-01-01,2026-01-01,2026-03-01
    5,annual,2025-01-31,2025-03-01,
    6,monthly,2025-12-01,2025-12-01,2026-09-01
    7,annual,2024-11-30,2025-01-01,2025-11-30
    8,monthly,2026-06-10,2026-06-10,2026-06-01
    9,monthly,2026-01-15,2026-01-15,

    """
  stdout = """
    Spans as of 2026-12-31: 8 counted, 2 rejected
    Joined in January, December: 5 kept, 3 set aside

    Plan annual: 1 ended, 1 active (censored), 2 entered late
    Shape        1.901
    Scale        795.6 days
    Median stay  656.1 days

    Retention of a cohort that joins on 2027-01-01
    Month  Date        Days  Retained  95% low  95% high
        1  2027-02-01    31     99.8%     0.0%    100.0%
        2  2027-03-01    59     99.3%     0.0%    100.0%

    Plan Monthly: 2 ended, 1 active (censored), 0 entered late
    Shape        1.237
    Scale        328.5 days
    Median stay  244.3 days

    Retention of a cohort that joins on 2027-01-01
    Month  Date        Days  Retained  95% low  95% high
        1  2027-02-01    31     94.8%    12.3%     99.9%
        2  2027-03-01    59     88.7%    14.7%     99.3%

    """
  with_tool(() => {
    expect run_command(
      "- --as-of 2026-12-31 --months 2 --by-plan --joined-in 12,1,12",
      input: input,
    )
      == CommandResult {
        exit_code: 1,
        stdout,
        stderr: "churn: line 5 rejected: it repeats or overlaps the member's span on line 2\n"
          + "churn: line 10 rejected: the span ends before it starts\n",
      }
  })
}

test "setting spans aside isn't a rejection, and the rest are fitted as if alone" with scenarios {
  with_tool(() => {
    input = small_export + "7,2026-04-01,2026-04-01,2026-04-09\n8,2025-12-31,2026-01-01,\n"
    expect run_command("- --as-of 2026-12-31 --months 3 --joined-in 9,6,3,2,1", input: input)
      == CommandResult {
        stdout: small_report.replace(
          "6 counted, 0 rejected\n",
          "8 counted, 0 rejected\n"
            + "Joined in January, February, March, June, September: 6 kept, 2 set aside\n",
        ),
      }
  })
}

test "--joined-in takes only month numbers" with scenarios {
  with_tool(() => {
    result = run_command("spans.csv --as-of 2026-12-31 --joined-in={each("1,13", "", "Jan")}")
    expect result.exit_code == 2 and result.stdout == ""
    expect result.stderr.contains("--joined-in") and result.stderr.contains("from 1 to 12")
  })
}
