import ./helpers { Unseen, active, all_invisible, all_spaces, date, read_alone }
import ./span { borrow_each }

test "each span goes to its own plan, and one with no plan isn't lost" {
  text = """
    member,plan,joined,entered,ended
    1,Monthly,2026-12-30,2026-12-30,
    2,,2026-12-29,2026-12-29,
    3,annual\u{1b},2026-12-28,2026-12-28,
    4, MONTHLY ,2026-12-27,2026-12-27,
    1,annual,2026-12-30,2026-12-30,
    """
  spans = read_alone(text, date("2026-12-31"), with_plans: true).roster.spans
  plan_groups = by_plan(borrow_each(spans))
  expect plan_groups.map(group => (group.title, group.stays())) == [
    ("Plan Monthly", [active(0, 1), active(0, 4)]),
    ("No plan", [active(0, 2)]),
    ("Plan annual\u{fffd}", [active(0, 3)]),
  ]
}

// Reads one member for each name. Returns each group's title, and the positions of its names.
fn plans_of(names: [Text]) -> List<(Text, List<Int>)> {
  var text = "member,plan,joined,entered,ended\n"
  for at, name in names { text.add("{at},\"{name}\",2026-01-01,2026-01-01,\n") }
  spans = read_alone(text, date("2026-12-31"), with_plans: true).roster.spans
  by_plan(borrow_each(spans)).map(group => {
    (group.title, group.spans.map(span => span.member.to_int() else panic("an id is a position")))
  })
}

// No two of these are one plan.
table Plan      | written: Str {
  two_words     | "gold plus"
  one_word      | "goldplus"
  gap_elsewhere | "gol dplus"
  hyphen        | "gold-plus"
  three_words   | "gold plus 2"
  accent        | "go\u{301}ld plus"
}

type Space = Unseen where it.is_space
data Spelling { plan: Plan, gap: Space, capitals: List<Size>, extras: List<(Size, Unseen)> }

fn Spelling.text(self) -> Text {
  chars = @plan.written.char_list()
  var pieces: List<Text> = chars.map(char => if char == ' ' { "{@gap.written}" } else { "{char}" })
  for at in @capitals {
    pieces[at % chars.size] = unicode.upper(pieces[at % chars.size])
  }

  for (at, unseen) in @extras {
    // A space inside a word would make it two words.
    if chars[at % chars.size] == ' ' or not unseen.is_space {
      pieces[at % chars.size].add(unseen.written)
    }
  }

  pieces.join("")
}

test "names are one plan exactly when they have the same words" (spellings: List<Spelling>) {
  var expected = Map<Plan, List<Int>>()
  for at, spelling in spellings { expected.get_or_insert(spelling.plan, []).push(at) }
  expect plans_of(spellings.map(spelling => spelling.text())).map(plan => plan.1)
    == expected.values()
}

test "every kind of space is a gap between words, and no invisible character is" {
  names = ["a b", "ab"] + (all_spaces() + all_invisible()).map(char => "a{char}b")
  expect plans_of(names).map(((title, members)) => (title, members.size))
    == [("Plan a b", 1 + all_spaces().size), ("Plan ab", 1 + all_invisible().size)]
}

test "a plan's title keeps its first spelling" {
  first = each("Gold\u{a0}Plus", "GOLD  plus", "Go\u{ad}ld Plus")
  expect plans_of([first, "Gold Plus"]) == [("Plan {first}", [0, 1])]
}
