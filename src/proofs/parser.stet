// How far the parser has come, in the terms that its methods' claims use, and lemmas about that.

part of parser

spec fn Parser.entries(self) -> [Entry] { entries_before(@tokens, @next) }

spec fn Parser.section(self) -> HeadingRole? { heading_above(@tokens, @next) }

spec fn Parser.previous(self) -> Content? { @tokens.get(@next - 1)?.content }

spec fn Parser.has_taken(self, heading: Heading) -> Bool {
  @previous() is some(:heading(taken)) and identical(taken, heading)
}

spec fn are_rows_at(lines: [RowLine], tokens: [Token], start: Int) -> Bool {
  every index, line in lines {
    tokens.get(start + index)?.content is some(:row(found)) and identical(found, line)
  }
}

// If it's not, the next token is out of place, and `parse` will refuse the file.
spec fn Parser.is_between_sections(self) -> Bool {
  @tokens.get(@next)?.content is none | some(:heading(_))
}

spec fn Parser.continues(self, before: Parser) -> Bool {
  identical(@tokens, before.tokens)
    and @allow_descriptions == before.allow_descriptions
    and before.next <= @next <= max(before.next, @tokens.size)
    and if not @allow_descriptions and has_no_description(@tokens, before.next) {
      has_no_description(@tokens, @next)
    }
}

// It has passed exactly these entries, and no heading.
spec fn Parser.has_read(self, before: Parser, entries: [Entry]) -> Bool {
  @continues(before)
    and identical(@entries(), before.entries() + entries)
    and @section() == before.section()
    and heading_from(@tokens, @next) == heading_from(@tokens, before.next)
}

// These are the entries from the heading that `before` had just taken.
spec fn Parser.has_read_from_heading(self, before: Parser, entries: [Entry]) -> Bool {
  identical(@entries(), entries_before(@tokens, before.next - 1) + entries)
}

proof fn rows_stay_in_section(lines: [RowLine], tokens: [Token], start: Int) {
  require are_rows_at(lines, tokens, start)
  claim every index in start..=start + lines.size {
    heading_above(tokens, index) == heading_above(tokens, start)
  }

  claim heading_from(tokens, start + lines.size) == heading_from(tokens, start)

  if lines.size > 0 { rows_stay_in_section(lines[..lines.size - 1], tokens, start) }
}

proof fn one_entry_each(tokens: [Token], start: Int, entries: [Entry]) {
  require start >= 0
  require every index, entry in entries { identical(entries_at(tokens, start + index), [entry]) }
  claim identical(
    entries_before(tokens, start + entries.size),
    entries_before(tokens, start) + entries,
  )

  if entries.size > 0 { one_entry_each(tokens, start, entries[..entries.size - 1]) }
}
