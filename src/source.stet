// Places in a file, and text that knows where it came from.

import unicode

// Both count from 1. A column counts Unicode characters, and a tab is one of them.
pub data Position { line: Int, column: Int } where line >= 1 and column >= 1

Position is Shown {
  fn text(self) -> Text { "{@line}:{@column}" }
}

// Where `text` ends, if it starts here and has no line break.
internal fn Position.after(self, text: Str) -> Position { @moved_right(text.char_count()) }

internal fn Position.next(self) -> Position { @moved_right(1) }

fn Position.moved_right(self, count: Size) -> Position {
  Position { line: @line, column: @column.checked_add(count) else column_overflowed() }
}

pub fn column_overflowed() -> never { panic("a column is far beyond the end of its line") }

// A part of one line.
pub data Span { text: Str, position: Position }

internal fn Span.trimmed(self) -> Span {
  (indent, rest) = unicode.split_prefix_where(@text, char => char.is_space())
  Span { text: unicode.trim(rest), position: @position.after(indent) }
}

// Whether a trimmed span has nothing to read.
internal fn Span.is_empty_or_comment(self) -> Bool { @text.is_empty() or @text.starts_with("#") }

// The end of this span, which the caller has found to be `suffix`.
internal fn Span.ending(self, suffix: Str) -> Span {
  Span { text: suffix, position: @position.after(@text.trim_suffix(suffix)) }
}

// What follows `prefix`, trimmed, if the span begins with it.
internal fn Span.after_prefix(self, prefix: Str) -> Span? {
  from self

  Span { text: try @text.strip_prefix(prefix), position: @position.after(prefix) }.trimmed()
}

// The text that follows a mark, up to the next mark. The position is the mark's own.
pub data Marked { text: Str, position: Position }

// Splits the span at each mark, and leaves out the text before the first.
internal fn Span.marked_by(self, mark: Ascii) -> List<Marked> {
  var parts = List<Marked>()
  (before, after) = @text.cut(mark)
  rest = after else return parts
  var position = @position.after(before)
  for text in rest.split(mark) {
    parts.push(Marked { text, position })
    position = position.after(text).next()
  }

  parts
}

// A line ends with LF, CR LF or CR, as it does in an editor. A byte order mark is dropped.
pub fn split_lines(text: Str) -> List<Span> {
  claim are_numbered(result)
  claim texts_of(result) == split_at_returns(text.lines())

  var lines = List<Span>()
  long_lines = text.lines()
  for index, long_line in long_lines {
    invariant texts_of(lines) == split_at_returns(long_lines[..index])

    for line in long_line.split('\r') {
      invariant texts_of(lines) + _rest.remaining() == split_at_returns(long_lines[..index + 1])

      lines.push(Span { text: line, position: Position { line: lines.size + 1, column: 1 } })
    }
  }

  lines
}

// A final line break begins no new line, though `split_lines` gives an empty one after a lone CR.
pub fn count_lines(text: Str, lines: [Span]) -> Size {
  if text.ends_with("\r") and not lines.is_empty() { lines.size - 1 } else { lines.size }
}

pub spec fn are_numbered(lines: [Span]) -> Bool {
  every index, line in lines {
    line.position.line == index + 1 and line.position.column == 1
  }
}

spec fn texts_of(lines: [Span]) -> [List<u8>] { lines.map(line => line.text.bytes) }

spec fn split_at_returns(lines: [Str]) -> [List<u8>] {
  lines.flat_map(line => line.bytes.parts('\r'))
}
