// The characters that don't count in a cell's text: spaces of any kind, and those that can't be
// seen, such as a byte-order mark.
import unicode

fn is_invisible(char: Char) -> Bool { unicode.is_default_ignorable(char) }

// Drops spaces and invisible characters from around a cell.
pub fn trim(cell: Str) -> Str {
  unicode.trim_where(cell, char => char.is_space() or is_invisible(char))
}

// What a cell is read as. A list in a proof may have any size, but `trim` is ordinary code, so the
// prover only lets it have one of up to `Size.max_items()`. Every real cell is text within that
// limit, and never gets to the `else`.
pub spec fn trimmed(cell: [u8]) -> [u8] {
  if cell.size <= Size.max_items() and cell.utf8() is some(text) { trim(text).bytes } else { cell }
}

// The words that a person sees in `text`, with one plain space between them.
pub fn visible_words(text: Str) -> Text {
  var visible = ""
  for char in text.chars {
    if not is_invisible(char) { visible.push_char(char) }
  }

  unicode.words(visible).join(" ")
}
