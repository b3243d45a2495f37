// Text with placeholders, such as "I pay <price>".
//
// The text is split into pieces once, as it's read. Filling it only joins pieces and values, and
// never searches text, so a value can't be taken for a placeholder.

import unicode
import ./errors { Error, error_at }
import ./source { Position, Span }

pub type Piece =
  | literal(Text)
  | placeholder(name: Text, position: Position)
  | before_tilde(Text)  // It ends with a "<" that has a tilde after it, which an outline drops.

pub data Template {
  pieces: List<Piece>,

  // The same text in one piece, which is only here for speed. Every case has a copy of its
  // background, and joining the pieces of a block of XML is many times the work of copying this.
  unfilled: Text,

  // How the file spells it, if it has an escape and a bracket. Odd columns are sought there too.
  escaped: Text? = none,
}

// Texts by name. `row_values` are a row's cells by their columns, and `supplied` are the caller's.
pub type Values = Map<Text, Text>

pub fn read_without_escapes(span: Span) -> Template {
  Template { pieces: split(span, text => text), unfilled: span.text }
}

// An escape begins with a backslash, and only cells and text blocks have them.
pub fn read_with_escapes(span: Span, unescape: fn(Str) -> Text) -> Template {
  if not span.text.has('\\') { return read_without_escapes(span) }

  // With no bracket, there's no placeholder to shift and no column's name to seek.
  if not span.text.has('<') {
    return read_without_escapes(Span { ..span, text: unescape(span.text) })
  }

  Template { pieces: split(span, unescape), unfilled: unescape(span.text), escaped: span.text }
}

pub fn read_lines_with_escapes(lines: [Span], unescape: fn(Str) -> Text) -> Template {
  var pieces = List<Piece>()
  for index, line in lines {
    if index > 0 { add_line_break(edit pieces) }
    pieces.append(split(line, unescape))
  }

  written = lines.map(line => line.text).join("\n")
  if not written.has('\\') { return Template { pieces, unfilled: written } }
  Template {
    pieces,
    unfilled: unescape(written),
    escaped: if written.has('<') { written } else { none },
  }
}

// It joins the text before it if it can, since each piece takes time in every case.
fn add_line_break(edit pieces: List<Piece>) {
  if edit pieces.last() is some(:literal(text)) {
    text.push('\n')
  } else {
    pieces.push(:literal("\n"))
  }
}

// Escapes are read after the text is split, so that they don't shift a placeholder's column. That's
// safe because no escape has an angle bracket in it.
fn split(span: Span, unescape: fn(Str) -> Text) -> List<Piece> {
  if span.text.is_empty() { return [] }
  (start, marked) = span.text.cut('<')

  // Most texts have no bracket, and their list needs no room to grow.
  if marked is none { return [:literal(unescape(start))] }

  var pieces = List<Piece>(), literal = unescape(start)
  for part in span.marked_by('<') {
    if part.text.strip_prefix("~") is some(rest) {
      pieces.push(:before_tilde("{literal}<"))
      literal = unescape(rest)
    } else if part.text.cut('>') is (inside, some(rest)) and is_name(inside) {
      if not literal.is_empty() { pieces.push(:literal(literal)) }
      pieces.push(:placeholder(unescape(inside), part.position))
      literal = unescape(rest)
    } else {
      literal.add("<{unescape(part.text)}")
    }
  }

  if not literal.is_empty() { pieces.push(:literal(literal)) }
  pieces
}

// Cells are trimmed, so no column could match a name with space at an end. That leaves "a < b > c"
// and "a <> b" as plain text.
fn is_name(text: Str) -> Bool { not text.is_empty() and unicode.trim(text).size == text.size }

// Fills an outline's text from a row, or from what was supplied where the row has no such column.
// Fails at the first placeholder that has no value.
pub fn Template.fill(self, row_values: Values, supplied: Values) -> Text fails Error {
  claim if succeeds { @fills_to(row_values, result, supplied) }
  claim if fails error { @is_blamed(error, row_values.keys(), supplied) }

  var text = ""
  for piece in @pieces {
    match piece {
      :literal(literal) => text.add(literal)
      :before_tilde(literal) => text.add(literal)
      :placeholder(name, position) => {
        value = row_values.get(name)
          else supplied.get(name)
          else fail error_at(position, :unknown_placeholder(name))
        text.add(value)
      }
    }
  }

  text
}

// Outside an outline, only the supplied names are filled, and all else stays as it was written.
pub fn Template.fill_supplied(self, supplied: Values) -> Text {
  claim @fills_supplied_to(supplied, result)

  // With nothing to fill, the pieces needn't be joined.
  if supplied.is_empty() { return @unfilled }
  var text = ""
  for piece in @pieces {
    match piece {
      :literal(literal) => text.add(literal)
      :placeholder(name, _) => if supplied.get(name) is some(value) {
        text.add(value)
      } else {
        text.add("<{name}>")
      }
      :before_tilde(literal) => text.add("{literal}~")
    }
  }

  text
}

// Fails at the first placeholder that isn't one of these columns, and wasn't supplied.
pub fn Template.check_names(self, columns: Set<Text>, supplied: Values) fails Error {
  claim if fails error { @is_blamed(error, columns.keys(), supplied) }

  claim if succeeds {
    every error: Error { not @is_blamed(error, columns.keys(), supplied) }
  }

  for piece in @pieces {
    if piece is :placeholder(name, position) and not columns.has(name) and not supplied.has(name) {
      fail error_at(position, :unknown_placeholder(name))
    }
  }
}

// Every placeholder has a value, and `text` is the pieces with each value in its place, unchanged.
pub spec fn Template.fills_to(self, row_values: Values, text: Str, supplied: Values) -> Bool {
  (every piece in @pieces {
    if piece is :placeholder(name, _) { row_values.has(name) or supplied.has(name) }
  }) and text.bytes == @pieces.flat_map(piece => meaning(piece, row_values, supplied))
}

pub spec fn meaning(piece: Piece, row_values: Values, supplied: Values) -> [u8] {
  match piece {
    :literal(text) => text.bytes
    :placeholder(name, _) => if (row_values.get(name) else supplied.get(name)) is some(value) {
      value.bytes
    } else {
      []
    }
    :before_tilde(text) => text.bytes
  }
}

pub spec fn Template.fills_supplied_to(self, supplied: Values, text: Str) -> Bool {
  if supplied.is_empty() {
    text == @unfilled
  } else {
    text.bytes == @pieces.flat_map(piece => meaning_outside_outline(piece, supplied))
  }
}

pub spec fn meaning_outside_outline(piece: Piece, supplied: Values) -> [u8] {
  match piece {
    :literal(text) => text.bytes
    :placeholder(name, _) => if supplied.get(name) is some(value) {
      value.bytes
    } else {
      "<".bytes + name.bytes + ">".bytes
    }
    :before_tilde(text) => text.bytes + "~".bytes
  }
}

// The error gives the name and the position of a placeholder that has no value, since it isn't one
// of the columns and wasn't supplied.
pub spec fn Template.is_blamed(self, error: Error, columns: [Text], supplied: Values) -> Bool {
  error.problem is :unknown_placeholder(name)
    and @pieces.has(:placeholder(name, error.position))
    and not columns.has(name)
    and not supplied.has(name)
}
