// Columns that no placeholder can name, such as "age > 18" and "~price".

import extra/multi_search
import ./errors { Error, error_at }
import ./syntax { Scenario }
import ./templates

// An outline may have such a column, but not write its name in brackets. That would be read as
// plain text or as an escape, and every case would silently run without its value.
pub fn refuse_if_used(outline: Scenario) {
  var placeholders = List<Text>(), refusals = List<Error>()
  for examples in outline.examples {
    for name in examples.header.cells {
      if not templates.is_misread(name) { continue }
      placeholders.push("<{name}>")
      refusals.push(error_at(examples.header.position, :unusable_column(name)))
    }
  }

  if placeholders.is_empty() { return }

  // No name has a CR, so a match can't span two templates.
  text = outline.templates().map(template => template.plain).join("\r")
  if find_any(placeholders, text) is some(index) { fail refusals[index] }
}

// Returns the index of a needle that the text has. Searching for each in turn would be quadratic,
// so that's only done if they're more than the searcher can hold, which is 4 GB.
fn find_any(needles: [Text], text: Str) -> Int? {
  searcher = multi_search.compile_stream(needles.map(needle => needle.bytes))
    else return needles.find_where(needle => text.contains(needle))

  var search = searcher.start(needles.map(_ => true)), before_match = List<u8>()
  search.push(text)
  search.finish()
  _ = try search.next(searcher, edit before_match)

  // `next` also gives an index, but doesn't claim that it's in range.
  rest = text.bytes.last_items(text.size - before_match.size)
  needles.find_where(needle => rest.starts_with(needle))
}
