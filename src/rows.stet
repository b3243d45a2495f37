// Reads one row of a table, such as "| tea | 2 |".

import ./cases { Row }
import ./errors { error_at }
import ./source { Position, Span }

// The cells are trimmed, but still have their escapes, so that a place in one is a place in the
// file.
pub data RowLine { cells: List<Span>, position: Position }

pub fn read_line(line: Span) -> RowLine {
  inside = line.text.trim_prefix("|")
  var cells = List<Span>(), start = 0, position = line.position.next(), is_escaped = false
  for at, byte in inside.bytes {
    if byte == '|' and not is_escaped {
      cell = Span { text: inside[start..at], position }
      cells.push(cell.trimmed())
      start = at + 1
      position = position.after(cell.text).next()
    }

    is_escaped = byte == '\\' and not is_escaped
  }

  // Text after the last bar is most likely a cell, which mustn't be lost.
  rest = Span { text: inside[start..], position }.trimmed()
  if not rest.is_empty_or_comment() { fail error_at(rest.position, :unclosed_row) }
  RowLine { cells, position: line.position }
}

internal fn RowLine.row(self) -> Row {
  Row { cells: @cells.map(cell => unescape(cell.text)), position: @position }
}

// Reads \|, \\ and \n. Any other backslash stands for itself, as in a regular expression.
pub fn unescape(cell: Str) -> Text {
  cell.split_text(`\\`).map(part => part.replace(`\|`, "|").replace(`\n`, "\n")).join(`\`)
}
