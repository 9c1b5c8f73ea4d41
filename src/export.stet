// Reads the clubs' CSV exports into one roster, so that no span is counted in two of them.
import time { Date }
import ./columns { BadRow, Columns }
import ./roster { AlreadyCounted, Roster }
import ./rows { Row }
import ./span { Flaw, Place }

pub type Exports {
  pub readonly roster: Roster,
  pub readonly rejections: List<Rejection> = [],
  pub readonly files: List<File> = [],  // in the order in which they were read
}
  // Every row is from one of the files, and each file's counts are of its own rows.
  claim every span in @roster.spans { span.place.file < @files.size }
  claim every rejection in @rejections { rejection.place.file < @files.size }
  claim every at, file in @files {
    file.counted == @roster.spans.count(span => span.place.file == at)
      and file.rejected == @rejections.count(rejection => rejection.place.file == at)
  }

  // The files' counts add up to the totals.
  claim @files.sum(file => file.counted) == @roster.spans.size
  claim @files.sum(file => file.rejected) == @rejections.size

pub data File { name: Text, columns: Columns, counted: Size = 0, rejected: Size = 0 }

// A row that isn't counted. The rest of the file still is.
pub data Rejection { place: Place, reason: Reason }

pub type Reason = bad_row(BadRow) | flaw(Flaw) | clash(AlreadyCounted)

// The failure for a file that can't be read as an export at all.
pub data Unreadable { reason: Text }

// Each row is counted once or rejected once, under its own file and line, and never both.
spec fn Exports.accounts_for(self, file: Int, body: [Row]) -> Bool {
  every row in body { @mentions(file, row.line) == 1 }
}

spec fn Exports.mentions(self, file: Int, line: Int) -> Int {
  @roster.spans.count(span => span.place.file == file and span.place.line == line)
    + @rejections.count(rejection => rejection.place.file == file and rejection.place.line == line)
}

spec fn Exports.counts_only(self, file: Int, layout: Columns, body: [Row]) -> Bool {
  every span in @roster.spans {
    if span.place.file == file {
      any row in body { layout.says(row, span) }
    }
  }
}

spec fn Exports.rejects_only_bad_rows(self, file: Int, layout: Columns, body: [Row]) -> Bool {
  every rejection in @rejections {
    if rejection.place.file == file {
      any row in body {
        row.line == rejection.place.line and @is_bad(file, layout, row)
      }
    }
  }
}

spec fn is_before(place: Place, file: Int, line: Int) -> Bool {
  place.file < file or (place.file == file and place.line < line)
}

// The row isn't valid, or it overlaps a span of its member that was counted in an earlier file, or
// on an earlier line of its own.
spec fn Exports.is_bad(self, file: Int, layout: Columns, row: Row) -> Bool {
  not layout.is_valid(row, @roster.as_of) or any span in @roster.spans {
    is_before(span.place, file, row.line)
      and span.member == layout.member_in(row)
      and layout.dates_in(row) is some(dates)
      and roster.overlap(span.dates, dates)
  }
}

spec fn Exports.is_all_before(self, file: Int, line: Int) -> Bool {
  (every span in @roster.spans { is_before(span.place, file, line) })
    and every rejection in @rejections { is_before(rejection.place, file, line) }
}

// Every file is taken to have been exported on `as_of`.
pub fn Exports.new(as_of: Date) -> Exports { Exports { roster: Roster.new(as_of) } }

// Counts or rejects one more row.
fn Exports.add(edit self, cells: [Text], place: Place) {
  spec row = Row { line: place.line, cells: rows.as_bytes(cells) }
  proved require place.file < @files.size and @is_all_before(place.file, place.line)
  spec layout = (old @files)[place.file].columns
  claim @roster.as_of == old @roster.as_of
  claim if (old self).is_bad(place.file, layout, row) {
    @roster.spans == old @roster.spans
      and @rejections.last() is some(rejection)
      and @rejections == old @rejections + [rejection]
      and rejection.place == place
  } else {
    @rejections == old @rejections
      and @roster.spans.last() is some(span)
      and @roster.spans == old @roster.spans + [span]
      and span.place == place
      and layout.says(row, span)
  }

  // This row is now mentioned once, and no other row's mentions change.
  claim @mentions(place.file, place.line) == 1
  claim every line: Int {
    if line != place.line {
      @mentions(place.file, line) == (old self).mentions(place.file, line)
    }
  }

  @roster.add(@files[place.file].columns.read_span(cells, place, @roster.as_of)) catch e {
    reason: Reason = match e {
      BadRow(bad) => :bad_row(bad)
      Flaw(flaw) => :flaw(flaw)
      AlreadyCounted(earlier) => :clash(earlier)
    }

    @rejections.push(Rejection { place, reason })
    @files[place.file].rejected += 1
    return
  }

  @files[place.file].counted += 1
}

fn next_row(edit reader: rows.Reader) -> Bool {
  reader.next() catch e { fail Unreadable { reason: e.text() } }
}

// Reads one more file. The plan column is only read, and only required, `with_plans`. A failure can
// leave the file partly read.
pub fn Exports.read(edit self, name: Str, bytes: [u8], with_plans: Bool = false) fails Unreadable {
  spec all_rows = rows.of_file(bytes)
  spec position = old @files.size
  claim @roster.as_of == old @roster.as_of
  claim if succeeds {
    all_rows.size > 0
      and @files.size == position + 1
      and @files[position].name == name
      and @files[position].columns.match_header(all_rows[0].cells, with_plans)
  }

  claim if succeeds { @accounts_for(position, all_rows[1..]) }
  claim if succeeds {
    @counts_only(position, @files[position].columns, all_rows[1..])
  }

  claim if succeeds {
    @rejects_only_bad_rows(position, @files[position].columns, all_rows[1..])
  }

  claim if succeeds {
    @files[position].counted + @files[position].rejected == all_rows.size - 1
  }

  // What the earlier files gave is left as it was, and this file's rows come after theirs.
  claim @files.starts_with(old @files)
  claim @roster.spans.starts_with(old @roster.spans) and @rejections.starts_with(old @rejections)

  // No bad row can keep the others from being read.
  claim if is_utf8(bytes)
      and rows.is_csv(bytes)
      and all_rows.size > 0
      and columns.is_complete(all_rows[0].cells, with_plans) {
    succeeds
  }

  text = bytes.utf8() else fail Unreadable { reason: "the export isn't UTF-8 text" }
  var reader = rows.Reader.new(text)
  if not next_row(edit reader) { fail Unreadable { reason: "the export is empty" } }
  layout = Columns.new(reader.cells(), with_plans) catch e { fail Unreadable { reason: e.reason } }

  file = @files.size
  @files.push(File { name, columns: layout })
  spec var done = List<Row>()
  while next_row(edit reader) {
    invariant all_rows[1..] == done + reader.remaining()
    invariant if rows.is_csv(bytes) { reader.can_finish() }
    invariant @files.size == file + 1 and @files.starts_with(old @files)
    invariant @files[file].name == name and @files[file].columns == layout
    invariant @files[file].counted + @files[file].rejected == done.size
    invariant @is_all_before(file, reader.line + 1)
    invariant @accounts_for(file, done)

    // The rows come in order of line, so the next one can't be mistaken for one that's done.
    invariant every row in done { row.line <= reader.line }

    // This file's spans are read by its own header, and the earlier files' aren't read again.
    invariant @counts_only(file, layout, done)

    // A bad row stays bad, as no span is ever removed.
    invariant @rejects_only_bad_rows(file, layout, done)

    @add(reader.cells(), Place { file, line: reader.line })
    spec done = done + [reader.current()]
  }
}
