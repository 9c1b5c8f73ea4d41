// Finds the export's columns by their headings, and reads a span from a row's cells.
import time { Date }
import unicode
import ./rows { Row }
import ./spacing { trim, trimmed }
import ./span { Dates, Flaw, Place, Span }

pub data BadHeader { reason: Text }
pub data BadRow { reason: Text }

// Where each column is in a row, and how many cells a row has.
pub type Columns {
  member: Size,
  joined: Size,
  entered: Size,
  ended: Size,
  plan: Size?,
  count: Size,
}
  claim @member < @count and @joined < @count and @entered < @count and @ended < @count
  claim if @plan is some(column) { column < @count }

// Every real heading passes the first two tests, which `spacing.trimmed` explains.
spec fn is_headed(heading: [u8], name: Str) -> Bool {
  heading.size <= Size.max_items()
    and heading.utf8() is some(text)
    and unicode.name_key(trim(text)) == name
}

spec fn is_only_column(header: [List<u8>], column: Int, name: Str) -> Bool {
  0 <= column < header.size
    and every at, heading in header { is_headed(heading, name) == (at == column) }
}

spec fn has_column(header: [List<u8>], name: Str) -> Bool {
  any at in 0..header.size { is_only_column(header, at, name) }
}

pub spec fn is_complete(header: [List<u8>], with_plans: Bool) -> Bool {
  has_column(header, "member")
    and has_column(header, "joined")
    and has_column(header, "entered")
    and has_column(header, "ended")
    and if with_plans { has_column(header, "plan") }
}

pub spec fn Columns.match_header(self, header: [List<u8>], with_plans: Bool) -> Bool {
  @count == header.size
    and is_only_column(header, @member, "member")
    and is_only_column(header, @joined, "joined")
    and is_only_column(header, @entered, "entered")
    and is_only_column(header, @ended, "ended")
    and if @plan is some(column) {
      with_plans and is_only_column(header, column, "plan")
    } else {
      not with_plans
    }
}

spec fn has_no_end_date(cell: [u8]) -> Bool {
  trimmed(cell).is_empty() or trimmed(cell).equals_no_case_ascii("active")
}

pub spec fn Columns.member_in(self, row: Row) -> [u8] { trimmed(row.cells.get(@member) else []) }

spec fn Columns.plan_in(self, row: Row) -> [u8] {
  if @plan is some(column) { trimmed(row.cells.get(column) else []) } else { [] }
}

// Returns none unless the row has the header's number of cells, a member, and dates that can be
// read.
pub spec fn Columns.dates_in(self, row: Row) -> Dates? {
  if row.cells.size != @count or @member_in(row).is_empty() { return none }
  joined = try time.parsed_date(trimmed(row.cells[@joined]))
  entered = try time.parsed_date(trimmed(row.cells[@entered]))
  if has_no_end_date(row.cells[@ended]) { return Dates { joined, entered, ended: none } }
  ended = try time.parsed_date(trimmed(row.cells[@ended]))
  Dates { joined, entered, ended }
}

pub spec fn Columns.is_valid(self, row: Row, as_of: Date) -> Bool {
  @dates_in(row) is some(dates) and dates.are_in_order(as_of)
}

// Whether the span is just what the row says.
pub spec fn Columns.says(self, row: Row, span: Span) -> Bool {
  span.place.line == row.line
    and span.member == @member_in(row)
    and span.plan == @plan_in(row)
    and @dates_in(row) == span.dates
}

fn find_column(header: [Text], name: Str) -> Size fails BadHeader {
  claim if succeeds { is_only_column(rows.as_bytes(header), result, name) }
  claim if has_column(rows.as_bytes(header), name) { succeeds }

  headings = header.map(heading => unicode.name_key(trim(heading)))
  if headings.count(heading => heading == name) > 1 {
    fail BadHeader { reason: "the header has more than one column named {name}" }
  }

  headings.find_where(heading => heading == name)
    else fail BadHeader { reason: "the header has no column named {name}" }
}

pub fn Columns.new(header: [Text], with_plans: Bool) -> Columns fails BadHeader {
  claim if succeeds { result.match_header(rows.as_bytes(header), with_plans) }
  claim if is_complete(rows.as_bytes(header), with_plans) { succeeds }

  Columns {
    member: find_column(header, "member"),
    joined: find_column(header, "joined"),
    entered: find_column(header, "entered"),
    ended: find_column(header, "ended"),
    plan: if with_plans { find_column(header, "plan") } else { none },
    count: header.size,
  }
}

fn read_date(cell: Str, column: Str) -> Date {
  Date.parse(trim(cell)) else fail BadRow { reason: "{column} isn't a date as YYYY-MM-DD" }
}

// Anything else is rejected, so that a mistyped end date can't pass for an active member.
fn read_end(cell: Str) -> Date? {
  text = trim(cell)
  if text.is_empty() or text.equals_no_case_ascii("active") { return none }
  ended = Date.parse(text)
    else fail BadRow { reason: "ended isn't a date as YYYY-MM-DD, \"active\" or empty" }
  ended
}

pub fn Columns.read_span(self, cells: [Text], place: Place, as_of: Date) -> Span
    fails BadRow | Flaw {
  spec row = Row { line: place.line, cells: rows.as_bytes(cells) }
  claim succeeds == @is_valid(row, as_of)
  claim if succeeds {
    @says(row, result) and result.place == place and result.is_measured(as_of)
  }

  if cells.size != @count {
    fail BadRow { reason: "the row has {cells.size.with_noun("cell", "cells")}, not {@count}" }
  }

  member = trim(cells[@member])
  if member.is_empty() { fail BadRow { reason: "member is empty" } }
  dates = Dates {
    joined: read_date(cells[@joined], "joined"),
    entered: read_date(cells[@entered], "entered"),
    ended: read_end(cells[@ended]),
  }

  plan = if @plan is some(column) { trim(cells[column]) } else { "" }
  Span { place, member, plan, dates, stay: dates.stay(as_of) }
}
