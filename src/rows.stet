// Reads the rows of a CSV file that have anything in them, each with the line on which it starts.
import csv
import system
import ./spacing

pub spec data Row { line: Int, cells: List<List<u8>> }

pub spec fn as_bytes(cells: [Text]) -> List<List<u8>> { cells.map(cell => cell.bytes) }

spec fn line_breaks(cells: [List<u8>]) -> Int {
  cells.sum(cell => cell.count(byte => byte == '\n'))
}

// A row is blank if all of its cells would be read as empty. A spreadsheet saves one as ",,,".
spec fn is_blank(cells: [List<u8>]) -> Bool {
  every cell in cells { spacing.trimmed(cell).is_empty() }
}

// The rows of `text`, which starts on `line`. A row takes up one line, blank or not, and one more
// for each line break in its cells.
spec fn rows_from(text: [u8], line: Int) -> List<Row> {
  decreases text.size
  claim every row in result { row.line >= line }
  claim every later in 0..result.size {
    every earlier in 0..later { result[earlier].line < result[later].line }
  }

  rest = csv.after_records(text, ',', true, 1)
  if rest.size >= text.size { return [] }
  cells = csv.cells_of(text, ',')
  later = rows_from(rest, line + 1 + line_breaks(cells))
  if is_blank(cells) { later } else { [Row { line, cells }] + later }
}

// Whether every row of `text` is valid CSV, with its quotes in place.
spec fn is_well_formed(text: [u8]) -> Bool {
  decreases text.size

  rest = csv.after_records(text, ',', true, 1)
  text.is_empty()
    or (csv.is_record(text, ',', system.no_limit)
      and rest.size < text.size
      and is_well_formed(rest))
}

pub spec fn is_csv(bytes: [u8]) -> Bool { is_well_formed(csv.without_bom(bytes, true)) }

pub spec fn of_file(bytes: [u8]) -> List<Row> { rows_from(csv.without_bom(bytes, true), 1) }

// The csv reader has a line number too, but nothing is proved of that one.
pub type Reader { records: csv.Reader, pub readonly line: Size = 0, next_line: Size = 1 }
  claim @records.is_exact() and @records.separator_byte() == ','
  claim @line < @next_line
  claim @records.names.is_empty() and @records.max_cells == system.no_limit

pub fn Reader.new(text: Str) -> Reader {
  claim result.remaining() == of_file(text)
  claim if is_csv(text) { result.can_finish() }

  Reader { records: csv.reader_with_blank_lines(text.trim_prefix("\u{feff}"), ',') }
}

pub spec fn Reader.remaining(self) -> List<Row> { rows_from(@records.remaining(), @next_line) }

pub spec fn Reader.can_finish(self) -> Bool {
  not @records.has_failed() and is_well_formed(@records.remaining())
}

pub spec fn Reader.current(self) -> Row { Row { line: @line, cells: as_bytes(@records.row) } }

pub fn Reader.cells(self) -> [Text] { @records.row }

// Moves to the next row. Returns false if there are no more.
pub fn Reader.next(edit self) -> Bool fails csv.ParseError {
  claim if succeeds and result { (old self).remaining() == [@current()] + @remaining() }
  claim if succeeds and not result { (old self).remaining().is_empty() }
  claim if succeeds and result { @line > old @line }
  claim if (old self).can_finish() { succeeds and @can_finish() }

  loop {
    invariant old @line <= @line < @next_line
    invariant if (old self).can_finish() { @can_finish() }
    invariant @records.names.is_empty() and @records.max_cells == system.no_limit
    invariant @remaining() == (old self).remaining()
    invariant @records.is_exact() and @records.separator_byte() == ','

    spec text = @records.remaining()
    if not @records.next() { return false }
    prove as_bytes(@records.row) == csv.cells_of(text, ',')
    @line = @next_line
    @next_line += 1 + @records.row.sum(cell => cell.bytes.count(byte => byte == '\n'))
    prove @next_line == @line + 1 + line_breaks(csv.cells_of(text, ','))
    if @records.row.any(cell => not spacing.trim(cell).is_empty()) { return true }
  }
}
