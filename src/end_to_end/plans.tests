// --by-plan, which fits each plan separately.
import server/scenarios { CommandResult }
import ../main { NamedFiles, churn, north, small_export, small_file, south }

const plan_header = "member,joined,entered,ended,plan\n"

const annual_rows = """
  a1,2023-01-01,2025-01-01,2026-01-01,annual
  a2,2025-01-01,2025-01-01,2026-01-01,annual
  a3,2024-06-01,2025-01-01,,annual

  """

// The report after its first line, for a file that has only these rows.
fn report_alone(rows: Str, title: Str) -> Text {
  stdout = churn("- --as-of 2026-12-31", input: plan_header + rows).stdout
  (stdout.cut('\n').1 else panic("a report has several lines")).replace("All plans", title)
}

test "each plan is fitted as if alone, and one with no fit doesn't stop the rest" with scenarios {
  monthly_rows = small_export.lines()[1..].map(row => "{row},monthly\n").join("")
  input = plan_header + "t1,2026-12-01,2026-12-01,,trial\n" + monthly_rows + annual_rows
  expect churn("- --as-of 2026-12-31 --by-plan", input: input) == CommandResult {
    exit_code: 3,
    stdout: "Spans as of 2026-12-31: 10 counted, 0 rejected\n\n"
      + "Plan trial: 0 ended, 1 active (censored), 0 entered late\n"
      + report_alone(monthly_rows, "Plan monthly")
      + report_alone(annual_rows, "Plan annual"),
    stderr: "churn: Plan trial: no fit: no counted span has ended\n",
  }
}

test "spans with no plan are fitted together, and a fixed contract has no fit" with scenarios {
  input = """
    member,plan,joined,entered,ended
    1,contract,2025-01-01,2025-01-01,2026-01-01
    2,,2025-01-06,2025-01-06,2025-02-05
    3,contract,2025-03-01,2025-03-01,2026-03-01
    4, ,2025-02-10,2025-02-10,2026-04-01
    5,contract,2026-06-01,2026-06-01,active
    6,,2025-09-01,2025-09-01,

    """
  stdout = """
    Spans as of 2026-12-31: 6 counted, 0 rejected

    Plan contract: 2 ended, 1 active (censored), 0 entered late

    No plan: 2 ended, 1 active (censored), 0 entered late
    Shape        0.800
    Scale        482.7 days
    Median stay  305.2 days

    Retention of a cohort that joins on 2027-01-01
    Month  Date        Days  Retained  95% low  95% high
        1  2027-02-01    31     89.5%    14.0%     99.4%
        2  2027-03-01    59     83.0%    14.7%     98.2%

    """
  expect churn("- --as-of 2026-12-31 --months 2 --by-plan", input: input) == CommandResult {
    exit_code: 3,
    stdout,
    stderr: "churn: Plan contract: no fit: "
      + "the departures are all bunched at the longest stay that was watched\n",
  }
}

test "--by-plan needs a plan column, and some spans" with scenarios {
  expect churn("spans.csv --as-of 2026-12-31 --by-plan", files: small_file)
    == CommandResult { exit_code: 2, stderr: "churn: the header has no column named plan\n" }
  expect churn("- --as-of 2026-12-31 --by-plan", input: plan_header).exit_code == 3
}

test "the order of the files decides the order and spelling of the plans" with scenarios {
  stdout = """
    Spans as of 2026-12-31: 9 counted, 0 rejected
    From south.csv: 5 counted, 0 rejected
    From north.csv: 4 counted, 0 rejected

    Plan Monthly: 4 ended, 1 active (censored), 0 entered late
    Shape        1.040
    Scale        177.6 days
    Median stay  124.8 days

    Retention of a cohort that joins on 2027-01-01
    Month  Date        Days  Retained  95% low  95% high
        1  2027-02-01    31     85.0%    37.1%     97.4%
        2  2027-03-01    59     72.8%    27.9%     92.4%

    Plan annual: 2 ended, 2 active (censored), 2 entered late
    Shape        0.982
    Scale        1039.8 days
    Median stay  715.9 days

    Retention of a cohort that joins on 2027-01-01
    Month  Date        Days  Retained  95% low  95% high
        1  2027-02-01    31     96.9%     5.4%    100.0%
        2  2027-03-01    59     94.2%     6.9%     99.9%

    """
  files: NamedFiles = [("north.csv", north), ("south.csv", south)]
  expect churn("south.csv north.csv --as-of 2026-12-31 --months 2 --by-plan", files: files)
    == CommandResult { stdout }
}

test "a plan isn't split by the spaces or invisible characters inside its name" with scenarios {
  north_club = """
    member,plan,joined,entered,ended
    A 1,Gold Plus,2026-01-01,2026-01-01,2026-03-01
    2,GoldPlus,2025-01-06,2025-01-06,2025-02-06
    3,GoldPlus,2025-09-01,2025-09-01,active

    """
  south_club = """
    member,plan,joined,entered,ended
    A\u{a0}1,Gold\u{a0}Plus,2026-01-01,2026-01-01,2026-07-01
    5,gold  plus,2026-01-01,2026-01-01,2026-10-01
    6,Gold \u{200b} Plus,2026-01-01,2026-01-01,active
    7,Gold\u{ad}Plus,2025-02-10,2025-02-10,2026-02-10

    """
  stdout = """
    Spans as of 2026-12-31: 7 counted, 0 rejected
    From north.csv: 3 counted, 0 rejected
    From south.csv: 4 counted, 0 rejected

    Plan Gold Plus: 3 ended, 1 active (censored), 0 entered late
    Shape        1.496
    Scale        283.8 days
    Median stay  222.2 days

    Retention of a cohort that joins on 2027-01-01
    Month  Date        Days  Retained  95% low  95% high
        1  2027-02-01    31     96.4%    32.6%     99.9%
        2  2027-03-01    59     90.9%    29.4%     99.3%

    Plan GoldPlus: 2 ended, 1 active (censored), 0 entered late
    Shape        0.805
    Scale        457.0 days
    Median stay  289.8 days

    Retention of a cohort that joins on 2027-01-01
    Month  Date        Days  Retained  95% low  95% high
        1  2027-02-01    31     89.2%    14.4%     99.3%
        2  2027-03-01    59     82.5%    14.9%     98.1%

    """
  files: NamedFiles = [("north.csv", north_club), ("south.csv", south_club)]
  expect churn("north.csv south.csv --as-of 2026-12-31 --months 2 --by-plan", files: files)
    == CommandResult { stdout }
}
