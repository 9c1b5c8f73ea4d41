// --observed, which sets the retention in the records beside each projection.
import server/scenarios { CommandResult }
import ../main { churn }

test "--observed counts only the months that the records cover from start to finish"
    with scenarios {
  input = """
    member,plan,joined,entered,ended
    1,monthly,2026-01-10,2026-01-10,2026-01-10
    2,monthly,2026-02-10,2026-02-10,2026-03-10
    3,monthly,2026-02-10,2026-02-10,2026-03-11
    4,monthly,2026-03-05,2026-03-01,active
    5,monthly,2026-03-05,2026-04-05,2026-06-05
    6,monthly,2026-03-05,2026-04-06,
    7,monthly,2026-10-15,2026-10-15,2026-12-20
    8,monthly,2026-12-10,2026-12-10,2026-12-12
    9,monthly,2026-05-01,2026-05-01,

    """
  stdout = """
    Spans as of 2026-12-31: 9 counted, 0 rejected

    All plans: 6 ended, 3 active (censored), 2 entered late
    Shape        0.406
    Scale        128.7 days
    Median stay  52.2 days

    Retention of a cohort that joins on 2027-01-01
    Month  Date        Days  Retained  95% low  95% high
        1  2027-02-01    31     57.1%    24.3%     80.0%
        2  2027-03-01    59     48.3%    18.3%     73.2%
        3  2027-04-01    90     42.1%    14.2%     68.2%
        4  2027-05-01   120     37.8%    11.4%     64.7%

    Retention observed in the records
    Month  At risk  Left  Observed  95% low  95% high  Projected   Check
        1        6     2     66.7%    30.0%     90.3%      57.1%  within
        2        5     1     53.3%    21.8%     82.4%      48.3%  within
        3        4     1     40.0%    14.1%     73.1%      42.1%  within
        4        3     0     40.0%    14.1%     73.1%      37.8%  within

    """
  expect churn("- --as-of 2026-12-31 --months 4 --observed", input: input)
    == CommandResult { stdout }
}

test "--observed follows each member's billing days through short months" with scenarios {
  input = """
    member,plan,joined,entered,ended
    1,monthly,2024-01-31,2024-01-31,2024-02-29
    2,monthly,2024-01-31,2024-01-31,2024-03-31
    3,monthly,2024-01-31,2024-01-31,2024-04-30
    4,monthly,2024-01-31,2024-01-31,
    5,monthly,2023-01-31,2023-01-31,2023-03-01
    6,monthly,2024-03-31,2024-03-31,
    7,monthly,2024-04-01,2024-04-01,
    8,monthly,2023-12-15,2024-01-15,2024-01-15
    9,monthly,2023-11-30,2023-11-30,

    """
  stdout = """
    Spans as of 2024-04-30: 9 counted, 0 rejected

    All plans: 5 ended, 4 active (censored), 1 entered late
    Shape        1.376
    Scale        96.2 days
    Median stay  73.7 days

    Retention of a cohort that joins on 2025-01-01
    Month  Date        Days  Retained  95% low  95% high
        1  2025-02-01    31     81.0%    45.2%     94.6%
        2  2025-03-01    59     60.0%    26.5%     82.2%
        3  2025-04-01    90     40.2%    11.2%     68.4%

    Retention observed in the records
    Month  At risk  Left  Observed  95% low  95% high  Projected   Check
        1        7     1     85.7%    48.7%     97.4%      81.0%  within
        2        5     2     51.4%    19.7%     82.1%      60.0%  within
        3        3     1     34.3%    10.1%     70.9%      40.2%  within

    """
  expect churn("- --as-of 2024-04-30 --months 3 --observed", input: input)
    == CommandResult { stdout }
}

test "a plan with no fit still gets its observed table, its warning and its exit code"
    with scenarios {
  input = """
    member,plan,joined,entered,ended
    1,annual,2026-01-05,2026-01-05,
    2,annual,2026-02-05,2026-02-05,
    3,annual,2026-10-20,2026-10-20,
    4,trial,2026-01-05,2026-01-05,2026-01-20
    5,trial,2026-01-05,2026-01-05,2026-02-25
    6,trial,2026-03-01,2026-03-01,2026-05-01
    7,trial,2025-10-01,2026-01-01,2026-01-15

    """
  stdout = """
    Spans as of 2026-12-31: 7 counted, 0 rejected

    Plan annual: 0 ended, 3 active (censored), 0 entered late

    Retention observed in the records
    Month  At risk  Left  Observed  95% low  95% high  Projected  Check
        1        3     0    100.0%    43.9%    100.0%          -      -
        2        3     0    100.0%    43.9%    100.0%          -      -
        3        2     0    100.0%    34.2%    100.0%          -      -
        4        2     0    100.0%    34.2%    100.0%          -      -

    Plan trial: 4 ended, 0 active (censored), 1 entered late
    Shape        2.072
    Scale        49.0 days
    Median stay  41.1 days

    Retention of a cohort that joins on 2027-01-01
    Month  Date        Days  Retained  95% low  95% high
        1  2027-02-01    31     67.9%    13.7%     92.7%
        2  2027-03-01    59     23.1%     1.5%     59.8%
        3  2027-04-01    90      3.0%     0.0%     27.7%
        4  2027-05-01   120      0.2%     0.0%     14.0%

    Retention observed in the records
    Month  At risk  Left  Observed  95% low  95% high  Projected   Check
        1        3     1     66.7%    20.8%     93.9%      67.9%  within
        2        2     2      0.0%     0.0%     65.8%      23.1%  within
        3        0     0         -        -         -       3.0%       -
        4        1     1         -        -         -       0.2%       -

    """
  expect churn("- --as-of 2026-12-31 --months 4 --observed --by-plan", input: input)
    == CommandResult {
      exit_code: 3,
      stdout,
      stderr: "churn: Plan annual: no fit: no counted span has ended\n",
    }
}

test "a projection that misses the January joiners is flagged, and still exits with 0"
    with scenarios {
  // One member joins on each day from 1 to 30 January, in alternate years. The first 22 leave after
  // a quarter.
  var input = "member,plan,joined,entered,ended\n"
  for member in 1..=30 {
    year = if member % 2 == 1 { 2024 } else { 2025 }
    day = member.zero_pad(2)
    ended = if member <= 22 { "{year}-04-{day}" } else { "" }
    input.add("{member},quarterly,{year}-01-{day},{year}-01-{day},{ended}\n")
  }

  input.add("31,quarterly,2025-02-01,2025-02-01,2025-02-10\n32,quarterly,2025-07-01,2025-07-01,\n")
  stdout = """
    Spans as of 2025-07-31: 32 counted, 0 rejected
    Joined in January: 30 kept, 2 set aside

    All plans: 22 ended, 8 active (censored), 0 entered late
    Shape        1.051
    Scale        224.8 days
    Median stay  158.6 days

    Retention of a cohort that joins on 2026-01-01
    Month  Date        Days  Retained  95% low  95% high
        1  2026-02-01    31     88.3%    76.0%     94.5%
        2  2026-03-01    59     78.3%    63.5%     87.6%
        3  2026-04-01    90     68.2%    52.5%     79.7%
        4  2026-05-01   120     59.6%    43.6%     72.4%

    Retention observed in the records
    Month  At risk  Left  Observed  95% low  95% high  Projected     Check
        1       30     0    100.0%    88.6%    100.0%      88.3%   too low
        2       30     0    100.0%    88.6%    100.0%      78.3%   too low
        3       30    22     26.7%    14.2%     44.4%      68.2%  too high
        4        8     0     26.7%    14.2%     44.4%      59.6%  too high

    """
  expect churn("- --as-of 2025-07-31 --months 4 --joined-in 1 --observed", input: input)
    == CommandResult { stdout }
}
