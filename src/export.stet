// Reads the analyst's CSV export into a roster.
import time { Date }
import ./columns { BadRow, Columns }
import ./roster { AlreadyCounted, Roster }
import ./rows { Row }
import ./span { Flaw }

pub type Export {
  pub readonly roster: Roster,
  pub readonly rejections: List<Rejection> = [],
  columns: Columns,
}

// A row that isn't counted. The rest of the file still is.
pub data Rejection { line: Size, reason: Text }

// The failure for a file that can't be read as an export at all.
pub data Unreadable { reason: Text }

// Each row is counted once or rejected once, under its own line, and never both.
spec fn Export.accounts_for(self, body: [Row]) -> Bool {
  every row in body { @mentions(row.line) == 1 }
}

spec fn Export.mentions(self, line: Int) -> Int {
  @roster.spans.count(span => span.line == line)
    + @rejections.count(rejection => rejection.line == line)
}

spec fn Export.counts_only(self, body: [Row]) -> Bool {
  every span in @roster.spans {
    any row in body { @columns.says(row, span) }
  }
}

spec fn Export.rejects_only_bad_rows(self, body: [Row]) -> Bool {
  every rejection in @rejections {
    any row in body { row.line == rejection.line and @is_bad(row) }
  }
}

// The row isn't valid, or it overlaps a span of its member that was counted on an earlier line.
spec fn Export.is_bad(self, row: Row) -> Bool {
  not @columns.is_valid(row, @roster.as_of) or any span in @roster.spans {
    span.line < row.line
      and span.member == @columns.member_in(row)
      and @columns.dates_in(row) is some(dates)
      and roster.overlap(span.dates, dates)
  }
}

spec fn Export.is_all_before(self, line: Int) -> Bool {
  (every span in @roster.spans { span.line < line })
    and every rejection in @rejections { rejection.line < line }
}

// Counts or rejects one more row.
fn Export.add(edit self, cells: [Text], line: Size) {
  spec row = Row { line, cells: rows.as_bytes(cells) }
  proved require @is_all_before(line)
  claim @columns == old @columns and @roster.as_of == old @roster.as_of
  claim if (old self).is_bad(row) {
    @roster.spans == old @roster.spans
      and @rejections.last() is some(rejection)
      and @rejections == old @rejections + [rejection]
      and rejection.line == line
  } else {
    @rejections == old @rejections
      and @roster.spans.last() is some(span)
      and @roster.spans == old @roster.spans + [span]
      and @columns.says(row, span)
  }

  @roster.add(@columns.read_span(cells, line, @roster.as_of)) catch e {
    reason: Text = match e {
      BadRow(bad) => bad.reason
      Flaw(flaw) => flaw.message
      AlreadyCounted(earlier) => "it repeats or overlaps the member's span on line {earlier.line}"
    }

    @rejections.push(Rejection { line, reason })
  }
}

fn next_row(edit reader: rows.Reader) -> Bool {
  reader.next() catch e { fail Unreadable { reason: e.text() } }
}

// Reads an export that was made on `as_of`. The plan column is only read, and only required,
// `with_plans`.
pub fn read(bytes: [u8], as_of: Date, with_plans: Bool = false) -> Export fails Unreadable {
  spec file = rows.of_file(bytes)
  claim if succeeds {
    file.size > 0
      and result.columns.match_header(file[0].cells, with_plans)
      and result.roster.as_of == as_of
  }

  claim if succeeds { result.accounts_for(file[1..]) }
  claim if succeeds { result.counts_only(file[1..]) }
  claim if succeeds { result.rejects_only_bad_rows(file[1..]) }
  claim if succeeds {
    result.roster.spans.size + result.rejections.size == file.size - 1
  }

  // No bad row can keep the others from being read.
  claim if is_utf8(bytes)
      and rows.is_csv(bytes)
      and file.size > 0
      and columns.is_complete(file[0].cells, with_plans) {
    succeeds
  }

  text = bytes.utf8() else fail Unreadable { reason: "the export isn't UTF-8 text" }
  var reader = rows.Reader.new(text)
  if not next_row(edit reader) { fail Unreadable { reason: "the export is empty" } }
  layout = Columns.new(reader.cells(), with_plans) catch e { fail Unreadable { reason: e.reason } }

  var export = Export { roster: Roster.new(as_of), columns: layout }
  spec var done = List<Row>()
  while next_row(edit reader) {
    invariant file[1..] == done + reader.remaining()
    invariant if rows.is_csv(bytes) { reader.can_finish() }
    invariant export.roster.spans.size + export.rejections.size == done.size
    invariant export.is_all_before(reader.line + 1)
    invariant every row in done { row.line <= reader.line }
    invariant export.accounts_for(done)
    invariant export.counts_only(done)

    // A bad row stays bad, as no span is ever removed.
    invariant export.rejects_only_bad_rows(done)

    export.add(reader.cells(), reader.line)
    spec done = done + [reader.current()]
  }

  export
}
