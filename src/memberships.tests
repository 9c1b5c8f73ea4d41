// A plain model of an export's rows, for the tests that draw them. It shares no code with the
// program. Each test draws its own choice of values, and builds Memberships from those.

// A day in March 2026. With so few values, rows often clash.
pub type DayOfMonth = Int where 1 <= it <= 9

// An export that's made on this day has the last DayOfMonth after it.
pub const export_day = 8

pub fn in_march(day: Int) -> Text { "2026-03-{day.zero_pad(2)}" }

pub data Membership {
  member: Text,
  plan: Text = "",
  joined: DayOfMonth,
  entered: DayOfMonth,
  ended: Int?,
  says_active: Bool = false,  // If there's no end date, the cell says so and isn't empty.
}

fn Membership.is_member_on(self, day: Int) -> Bool { @joined <= day < (@ended else 99) }

pub fn Membership.clashes_with(self, other: Membership) -> Bool {
  @member == other.member
    and (@joined == other.joined or @is_member_on(other.joined) or other.is_member_on(@joined))
}

fn Membership.cells(self) -> List<Text> {
  no_end = if @says_active { "active" } else { "" }
  [
    @member,
    @plan,
    in_march(@joined),
    in_march(@entered),
    @ended.map(day => in_march(day)) else no_end,
  ]
}

// Writes an export. Its columns are rotated, so that the one at `first_column` comes first.
pub fn csv_of(memberships: [Membership], first_column: Size = 0) -> Text {
  header: List<Text> = ["member", "plan", "joined", "entered", "ended"]
  turn = first_column % header.size
  rows = [header] + memberships.map(row => row.cells())
  rows.map(cells => (cells[turn..] + cells[..turn]).join(",") + "\n").join("")
}
