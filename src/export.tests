import unicode
import ./helpers { Unseen, all_invisible, all_spaces, date, read_alone }
import ./memberships { DayOfMonth, Membership, csv_of, export_day, in_march }
import ./report
import ./span { Stay }

const header = "member,joined,entered,ended\n"

fn read_text(text: Str) -> Exports { read_alone(text, date("2026-12-31")) }
fn stays_in(text: Str) -> List<Stay> { read_text(text).roster.spans.map(span => span.stay) }

fn Exports.warnings(self) -> List<Text> { @rejections.map(row => report.rejected_row(self, row)) }

test "columns are found by name, in a file as a spreadsheet saves it" {
  text = "\u{feff}Ended,Name, ENTERED ,member,Joined\r\n"
    + "2026-01-31,\"Lee, Ann\",2026-01-11,7, 2026-01-01\r\n,,,,\r\n"
  expect stays_in(text) == [Stay { entry_day: 10, last_day: 30, is_censored: false }]
  expect read_text(text).rejections.is_empty()
}

test "a member with no end date is censored, however that's marked" {
  mark = each("", " ", "active", "Active ")
  expect stays_in("{header}a,2026-12-01,2026-12-01,{mark}\n")
    == [Stay { entry_day: 0, last_day: 30, is_censored: true }]
}

test "a status column has no say in who is censored" {
  text = "member,joined,entered,ended,status\na,2026-12-01,2026-12-01,,left\n"
    + "b,2026-12-01,2026-12-01,2026-12-05,active\n"
  expect stays_in(text).map(stay => stay.is_censored) == [true, false]
}

test "a bad row is rejected with its line and its reason" {
  (row, reason) = each(
    ("b,2026-02-01,2026-01-01,2026-01-31", "the span ends before it starts"),
    ("b,2026-01-01,2026-02-01,2026-01-31", "the span ends before its entry into the records"),
    (" a ,2026-01-01,2026-01-01,", "it repeats or overlaps the member's span on line 2"),
    (",2026-01-01,2026-01-01,", "member is empty"),
    ("b,2026-02-30,2026-01-01,", "joined isn't a date as YYYY-MM-DD"),
    ("b,2026-01-01,,", "entered isn't a date as YYYY-MM-DD"),
    ("b,2026-01-01,2026-01-01,1/2/26", "ended isn't a date as YYYY-MM-DD, \"active\" or empty"),
    ("b,2026-01-01,2026-01-01", "the row has 3 cells, not 4"),
    ("b,2026-01-01,2026-01-01,,", "the row has 5 cells, not 4"),
  )
  export = read_text("{header}a,2026-01-01,2026-01-01,\n{row}\nc,2026-01-01,2026-01-01,\n")
  expect export.warnings() == ["line 3 rejected: {reason}"]
  expect export.roster.spans.map(span => span.place.line) == [2, 4]
}

test "line numbers count blank lines, and line breaks inside a cell" {
  export = read_text("\n{header}\n\"a\nb\",2026-01-01,2026-01-01,\n,,,\nc,x,x,x\n")
  expect export.rejections.map(rejection => rejection.place.line) == [7]
}

test "a rejected row doesn't keep its correction from being counted" {
  export = read_text("{header}a,2026-02-01,2026-02-01,2025-03-01\na,2026-02-01,2026-02-01,\n")
  expect export.roster.spans.map(span => span.place.line) == [3]
}

test "member ids that differ only in case are two members" {
  export = read_text("{header}a1,2026-01-01,2026-01-01,\nA1,2026-01-01,2026-01-01,\n")
  expect export.roster.spans.map(span => span.member) == ["a1", "A1"]
  expect export.rejections.is_empty()
}

test "a repeated row isn't counted twice because a byte-order mark came with it" {
  row = "7,2026-01-01,2026-01-01,\n"
  expect read_text("{header}{row}\u{feff}{row}").warnings()
    == ["line 3 rejected: it repeats or overlaps the member's span on line 2"]
}

test "a member id that can't be seen is empty" {
  expect read_text("{header}\u{200b},2026-01-01,2026-01-01,\n").warnings()
    == ["line 2 rejected: member is empty"]
}

data Padding { line: Size, column: Size, in_front: Bool, unseen: Unseen }

test "exports that look the same are read the same" (paddings: List<Padding>) {
  lines = [
    "member,plan,joined,entered,ended",
    "7,annual,2026-01-01,2026-02-01,2026-03-01",
    "7,annual,2026-01-01,2026-02-01,2026-03-01",
    "8,annual,2026-01-01,2026-01-01,active",
    "9,,2026-01-01,2026-01-01,",
    ",annual,2026-01-01,2026-01-01,",
  ]
  var cells: List<List<Text>> = lines.map(line => line.split(',').map(cell => "{cell}"))
  for padding in paddings {
    edit cell = cells[padding.line % 6][padding.column % 5]
    cell.insert(if padding.in_front { 0 } else { cell.size }, padding.unseen.written)
  }

  plain = read_alone(lines.join("\n"), date("2026-12-31"), with_plans: true)
  padded =
    read_alone(cells.map(row => row.join(",")).join("\n"), date("2026-12-31"), with_plans: true)
  expect padded.roster.spans == plain.roster.spans
  expect padded.rejections == plain.rejections
}

test "a row of any spaces or invisible characters is skipped, above the header or below" {
  blank_rows =
    (all_spaces() + all_invisible()).map(char => "\"{char}\",,\"{char} {char}\"\n").join("")
  text = "{blank_rows}{header}{blank_rows}7,2026-01-01,2026-01-01,\n{blank_rows}"
  export = read_text(text)
  expect export.rejections.is_empty()
  expect export.roster.spans.map(span => Int(span.place.line)) == [2 * blank_rows.count("\n") + 2]
}

test "a row with anything else in it isn't skipped" (drawn: Char, padding: Unseen) {
  char = each('0', '\0', drawn)
  if char == '"' or char.is_space() or unicode.is_default_ignorable(char) { return }
  cell = "\"{padding.written}{char}{padding.written}\""
  row = each("{cell}", "{padding.written},,,{cell}")
  expect read_text("{header}{row}\n").rejections.map(rejection => rejection.place.line) == [2]
}

test "ids that look different are two members" (drawn: Char) {
  extra = each('0', drawn)
  if extra is ' ' | '"' or not unicode.is_printable(extra) { return }
  if unicode.is_default_ignorable(extra) { return }
  id = each("{extra}7", "7{extra}")
  export = read_text("{header}7,2026-01-01,2026-01-01,\n\"{id}\",2026-01-01,2026-01-01,\n")
  expect export.roster.spans.map(span => span.member) == ["7", id]
}

test "a file that isn't an export is refused whole" {
  expect read_text("") fails Unreadable { reason: "the export is empty" }
  expect read_text("member,joined,ended\n") fails Unreadable {
    reason: "the header has no column named entered",
  }

  expect read_text("member,joined,entered,ended,Ended\n") fails Unreadable {
    reason: "the header has more than one column named ended",
  }

  expect read_text("{header}\"a,2026-01-01,2026-01-01,\n") fails Unreadable {
    reason: "a quote isn't closed, on line 2",
  }

  expect read_alone([0xff], date("2026-12-31")) fails Unreadable {
    reason: "the export isn't UTF-8 text",
  }
}

test "every row is counted or rejected, as in a plain model" (
  drawn: List<(Bool, DayOfMonth, DayOfMonth, DayOfMonth?)>,
) {
  rows = drawn.map(((id, joined, entered, ended)) => Membership {
    member: "{id}",
    joined,
    entered,
    ended,
  })

  var counted = List<Membership>(), stays = List<Stay>(), rejected_lines = List<Int>()
  for at, row in rows {
    last = row.ended else export_day
    if last > export_day
        or last < row.joined
        or last < row.entered
        or counted.any(other => row.clashes_with(other)) {
      rejected_lines.push(at + 2)
      continue
    }

    counted.push(row)
    stays.push(Stay {
      entry_day: max(row.entered - row.joined, 0),
      last_day: last - row.joined,
      is_censored: row.ended is none,
    })
  }

  export = read_alone(csv_of(rows), date(in_march(export_day)))
  expect export.roster.spans.map(span => span.stay) == stays
  expect export.rejections.map(rejection => Int(rejection.place.line)) == rejected_lines
}

fn read_files(files: [(Str, Str)]) -> Exports {
  var exports = Exports.new(date("2026-12-31"))
  for (name, text) in files { exports.read(name, text) }
  exports
}

fn Exports.counts(self) -> List<(Int, Int)> { @files.map(file => (file.counted, file.rejected)) }

test "each file has its own header, lines and counts" {
  exports = read_files([
    ("north", "{header}a,2026-12-01,2026-12-01,\nb,x,x,\n"),
    ("new", header),
    ("south", "ended,club,entered,member,joined\n\n2026-01-31,S,2026-01-11,c,2026-01-01\n"),
  ])
  expect exports.roster.spans.map(span => (span.place, span.stay)) == [
    (Place { file: 0, line: 2 }, Stay { entry_day: 0, last_day: 30, is_censored: true }),
    (Place { file: 2, line: 3 }, Stay { entry_day: 10, last_day: 30, is_censored: false }),
  ]
  expect exports.warnings() == ["north line 3 rejected: joined isn't a date as YYYY-MM-DD"]
  expect exports.files.map(file => file.name) == ["north", "new", "south"]
  expect exports.counts() == [(1, 1), (0, 0), (1, 0)]
}

test "a span in two files is counted in the first, which the reason names" {
  exports = read_files([
    ("north", "{header}\n\na,2026-01-01,2026-01-01,2026-06-01\n"),
    (
      "south",
      "{header}a,2026-05-31,2026-05-31,\na,2026-06-01,2026-06-01,\na,2026-07-01,2026-07-01,",
    ),
  ])
  expect exports.warnings() == [
    "south line 2 rejected: it repeats or overlaps the member's span on north line 4",
    "south line 4 rejected: it repeats or overlaps the member's span on line 3",
  ]
  expect exports.counts() == [(1, 0), (1, 2)]
}

// Most spans are short, so that a long one often clashes with several.
table Length | days: Int? {
  same_day   | 0
  one_day    | 1
  two_days   | 2
  a_week     | 7
  active     | none
}

data Counted { row: Membership, file: Text, line: Int }

test "each clash gets its reason, as in a plain model" (
  june: List<(Bool, DayOfMonth, Length, Bool)>,
  december: List<(Bool, DayOfMonth, Length, Bool)>,
) {
  var exports = Exports.new(date("2026-12-31")), counted = List<Counted>(), reasons = List<Text>()
  for (file, drawn) in [("june", june), ("december", december)] {
    // Each row's dates are in order, so only a clash can get it rejected.
    rows = drawn.map(((id, joined, length, says_active)) => {
      ended = length.days.map(days => joined + days)
      Membership { member: "{id}", joined, entered: joined, ended, says_active }
    })

    exports.read(file, csv_of(rows))
    for at, row in rows {
      clashes = counted.filter(other => row.clashes_with(other.row))
      earliest = clashes.min_by(other => other.row.joined) else {
        counted.push(Counted { row, file, line: at + 2 })
        continue
      }

      in_file = if earliest.file == file { "" } else { "{earliest.file} " }
      span = "the member's span on {in_file}line {earliest.line}"
      reasons.push(
        if earliest.row.joined == row.joined and earliest.row.ended != row.ended {
          "it has the join date of {span}, but a different end"
        } else {
          "it repeats or overlaps {span}"
        }
      )
    }
  }

  expect exports.rejections.map(rejection => report.reason(exports, rejection)) == reasons
}
