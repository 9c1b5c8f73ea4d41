// Each cell as it's written in a file, and as it's read.
table Cell     | written: Str      | content: Str {
  empty        | ""                | ""
  spaces       | " \t"             | " \t"
  word         | "a"               | "a"
  quotes       | "\"a,\"\"b\"\"\"" | "a,\"b\""
  two_lines    | "\"a\nb\""        | "a\nb"
  three_lines  | "\"\r\n\r\nb\""   | "\r\n\r\nb"
  only_a_break | "\"\n\""          | "\n"
}

data WrittenRow { first: Cell, others: List<Cell>, ends_in_cr_lf: Bool }

fn read_all(text: Str) -> List<(Int, List<Text>)> {
  var reader = Reader.new(text), found = List<(Int, List<Text>)>()
  while reader.next() { found.push((reader.line, copy reader.cells())) }
  found
}

test "a row's line is the one that an editor shows" (written: List<WrittenRow>, has_bom: Bool) {
  var text: Text = if has_bom { "\u{feff}" } else { "" }, expected = List<(Int, List<Text>)>()
  for row in written {
    cells = [row.first] + row.others
    if cells.any(cell => cell is not (:empty | :spaces | :only_a_break)) {
      expected.push((text.count("\n") + 1, cells.map(cell => "{cell.content}")))
    }

    text.add(cells.map(cell => cell.written).join(","))
    text.add(if row.ends_in_cr_lf { "\r\n" } else { "\n" })
  }

  expect read_all(text) == expected
  expect read_all(text.trim_suffix("\n").trim_suffix("\r")) == expected
}

test "broken quoting is reported with its line" {
  expect read_all("a\n\n\"b\nc\"\nd\"e\n") fails csv.ParseError { line: 5, kind: :bare_quote }
  expect read_all("a\n\n\"b\nc\n") fails csv.ParseError { line: 3, kind: :unclosed_quote }
}
