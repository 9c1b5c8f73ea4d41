import ./helpers { active, date, read_alone }

test "each span goes to its own plan, and one with no plan isn't lost" {
  text = """
    member,plan,joined,entered,ended
    1,Monthly,2026-12-30,2026-12-30,
    2,,2026-12-29,2026-12-29,
    3,annual\u{1b},2026-12-28,2026-12-28,
    4, MONTHLY ,2026-12-27,2026-12-27,
    1,annual,2026-12-30,2026-12-30,
    """
  spans = read_alone(text, date("2026-12-31"), with_plans: true).roster.spans
  plan_groups = by_plan(spans.map(span => span))
  expect plan_groups.map(group => (group.title, group.stays())) == [
    ("Plan Monthly", [active(0, 1), active(0, 4)]),
    ("No plan", [active(0, 2)]),
    ("Plan annual\u{fffd}", [active(0, 3)]),
  ]
}
