// Reads the analyst's CSV export into a roster.
import time { Date }
import unicode
import ./roster { AlreadyCounted, Roster, Span }
import ./rows
import ./span { Dates, Flaw }

pub data Export { roster: Roster, rejections: List<Rejection> }

// A row that isn't counted. The rest of the file still is.
pub data Rejection { line: Size, reason: Text }

// The failure for a file that can't be read as an export at all.
pub data Unreadable { reason: Text }

type BadRow { reason: Text }

// Where each column is in a row, and how many cells a row has.
type Columns { member: Size, joined: Size, entered: Size, ended: Size, plan: Size?, count: Size }

fn find_column(header: [Text], name: Str) -> Size? {
  headings = header.map(heading => unicode.name_key(heading))
  if headings.count(heading => heading == name) > 1 {
    fail Unreadable { reason: "the header has more than one column named {name}" }
  }

  headings.find_where(heading => heading == name)
}

fn require_column(header: [Text], name: Str) -> Size {
  find_column(header, name) else fail Unreadable { reason: "the header has no column named {name}" }
}

fn Columns.new(header: [Text], with_plans: Bool) -> Columns {
  Columns {
    member: require_column(header, "member"),
    joined: require_column(header, "joined"),
    entered: require_column(header, "entered"),
    ended: require_column(header, "ended"),
    plan: if with_plans { require_column(header, "plan") } else { none },
    count: header.size,
  }
}

fn read_date(cell: Str, column: Str) -> Date {
  Date.parse(unicode.trim(cell)) else fail BadRow { reason: "{column} isn't a date as YYYY-MM-DD" }
}

// Anything else is rejected, so that a mistyped end date can't pass for an active member.
fn read_end(cell: Str) -> Date? {
  text = unicode.trim(cell)
  if text.is_empty() or text.equals_no_case_ascii("active") { return none }
  ended = Date.parse(text)
    else fail BadRow { reason: "ended isn't a date as YYYY-MM-DD, \"active\" or empty" }
  ended
}

fn Columns.read_span(self, row: [Text], line: Size, as_of: Date) -> Span {
  if row.size != @count {
    fail BadRow { reason: "the row has {row.size.with_noun("cell", "cells")}, not {@count}" }
  }

  member = unicode.trim(row[@member])
  if member.is_empty() { fail BadRow { reason: "member is empty" } }
  dates = Dates {
    joined: read_date(row[@joined], "joined"),
    entered: read_date(row[@entered], "entered"),
    ended: read_end(row[@ended]),
  }

  plan = if @plan is some(column) { unicode.trim(row[column]) } else { "" }
  Span { line, member, plan, dates, stay: dates.stay(as_of) }
}

fn next_row(edit reader: rows.Reader) -> Bool {
  reader.next() catch e { fail Unreadable { reason: e.text() } }
}

// Reads an export that was made on `as_of`. Each row is either counted or rejected. The plan
// column is only read, and only required, `with_plans`.
pub fn read(bytes: [u8], as_of: Date, with_plans: Bool = false) -> Export fails Unreadable {
  text = bytes.utf8() else fail Unreadable { reason: "the export isn't UTF-8 text" }
  var reader = rows.Reader.new(text)
  if not next_row(edit reader) { fail Unreadable { reason: "the export is empty" } }
  columns = Columns.new(reader.cells(), with_plans)

  var roster = Roster.new(as_of), rejections = List<Rejection>()
  while next_row(edit reader) {
    roster.add(columns.read_span(reader.cells(), reader.line, as_of)) catch e {
      reason: Text = match e {
        BadRow(row) => row.reason
        Flaw(flaw) => flaw.message
        AlreadyCounted(earlier) => "it repeats or overlaps the member's span on line {earlier.line}"
      }

      rejections.push(Rejection { line: reader.line, reason })
    }
  }

  Export { roster, rejections }
}
