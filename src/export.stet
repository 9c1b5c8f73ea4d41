// Reads the analyst's CSV export into a roster.
import time { Date }
import ./columns { BadRow, Columns }
import ./roster { AlreadyCounted, Roster }
import ./rows
import ./span { Flaw }

pub data Export { roster: Roster, rejections: List<Rejection> }

// A row that isn't counted. The rest of the file still is.
pub data Rejection { line: Size, reason: Text }

// The failure for a file that can't be read as an export at all.
pub data Unreadable { reason: Text }

fn next_row(edit reader: rows.Reader) -> Bool {
  reader.next() catch e { fail Unreadable { reason: e.text() } }
}

// Reads an export that was made on `as_of`. Each row is either counted or rejected. The plan
// column is only read, and only required, `with_plans`.
pub fn read(bytes: [u8], as_of: Date, with_plans: Bool = false) -> Export fails Unreadable {
  text = bytes.utf8() else fail Unreadable { reason: "the export isn't UTF-8 text" }
  var reader = rows.Reader.new(text)
  if not next_row(edit reader) { fail Unreadable { reason: "the export is empty" } }
  columns = Columns.new(reader.cells(), with_plans) catch e { fail Unreadable { reason: e.reason } }

  var roster = Roster.new(as_of), rejections = List<Rejection>()
  while next_row(edit reader) {
    roster.add(columns.read_span(reader.cells(), reader.line, as_of)) catch e {
      reason: Text = match e {
        BadRow(row) => row.reason
        Flaw(flaw) => flaw.message
        AlreadyCounted(earlier) => "it repeats or overlaps the member's span on line {earlier.line}"
      }

      rejections.push(Rejection { line: reader.line, reason })
    }
  }

  Export { roster, rejections }
}
