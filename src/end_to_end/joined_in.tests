// --joined-in, which keeps only the spans that began in certain months.
import server/scenarios { CommandResult }
import ../main { churn, small_export, small_file, small_report }

test "setting spans aside isn't a rejection, and the rest are fitted as if alone" with scenarios {
  input = small_export + "7,2026-04-01,2026-04-01,2026-04-09\n8,2025-12-31,2026-01-01,\n"
  expect churn("- --as-of 2026-12-31 --months 3 --joined-in 9,6,3,2,1", input: input)
    == CommandResult {
      stdout: small_report.replace(
        "6 counted, 0 rejected\n",
        "8 counted, 0 rejected\n"
          + "Joined in January, February, March, June, September: 6 kept, 2 set aside\n",
      ),
    }
}

test "--joined-in chooses among the counted spans, and the kept ones name the plans"
    with scenarios {
  input = """
    member,plan,joined,entered,ended
    1,MONTHLY,2025-11-20,2025-11-20,2026-02-20
    2,student,2026-02-01,2026-02-01,
    3,annual,2024-12-31,2025-03-01,2025-12-31
    1,monthly,2026-01-10,2026-01-10,2026-05-10
    4,Monthly,2026-01-01,2026-01-01,2026-03-01
    5,annual,2025-01-31,2025-03-01,
    6,monthly,2025-12-01,2025-12-01,2026-09-01
    7,annual,2024-11-30,2025-01-01,2025-11-30
    8,monthly,2026-06-10,2026-06-10,2026-06-01
    9,monthly,2026-01-15,2026-01-15,

    """
  stdout = """
    Spans as of 2026-12-31: 8 counted, 2 rejected
    Joined in January, December: 5 kept, 3 set aside

    Plan annual: 1 ended, 1 active (censored), 2 entered late
    Shape        1.901
    Scale        795.6 days
    Median stay  656.1 days

    Retention of a cohort that joins on 2027-01-01
    Month  Date        Days  Retained  95% low  95% high
        1  2027-02-01    31     99.8%     0.0%    100.0%
        2  2027-03-01    59     99.3%     0.0%    100.0%

    Plan Monthly: 2 ended, 1 active (censored), 0 entered late
    Shape        1.237
    Scale        328.5 days
    Median stay  244.3 days

    Retention of a cohort that joins on 2027-01-01
    Month  Date        Days  Retained  95% low  95% high
        1  2027-02-01    31     94.8%    12.3%     99.9%
        2  2027-03-01    59     88.7%    14.7%     99.3%

    """
  expect churn("- --as-of 2026-12-31 --months 2 --by-plan --joined-in 12,1,12", input: input)
    == CommandResult {
      exit_code: 1,
      stdout,
      stderr: "churn: line 5 rejected: it repeats or overlaps the member's span on line 2\n"
        + "churn: line 10 rejected: the span ends before it starts\n",
    }
}

test "with no span kept, there's one empty group" with scenarios {
  input = """
    member,plan,joined,entered,ended
    1,monthly,2026-01-10,2026-07-01,2026-07-10
    2,annual,2026-02-10,2026-02-10,

    """
  stdout = """
    Spans as of 2026-12-31: 2 counted, 0 rejected
    Joined in July: 0 kept, 2 set aside

    All plans: 0 ended, 0 active (censored), 0 entered late

    Retention observed in the records
    Month  At risk  Left  Observed  95% low  95% high  Projected  Check
        1        0     0         -        -         -          -      -
        2        0     0         -        -         -          -      -

    """
  expect churn("- --as-of 2026-12-31 --months 2 --joined-in 7 --observed --by-plan", input: input)
    == CommandResult {
      exit_code: 3,
      stdout,
      stderr: "churn: All plans: no fit: no counted span has ended\n",
    }
}

test "--joined-in takes only month numbers" with scenarios {
  result =
    churn("spans.csv --as-of 2026-12-31 --joined-in={each("1,13", "", "Jan")}", files: small_file)
  expect result.exit_code == 2 and result.stdout == ""
  expect result.stderr.contains("--joined-in") and result.stderr.contains("from 1 to 12")
}
