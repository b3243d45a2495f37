// Reads a line of tags, such as "@smoke @slow  # Needs the network."

import unicode
import ./cases { Tag }
import ./errors { error_at }
import ./source { Span }

// As in Gherkin, every @ begins a tag, with or without a space before it.
pub fn read_line(line: Span) -> List<Tag> {
  claim if succeeds and line.text.starts_with("@") { result.size > 0 }

  var tags = List<Tag>()
  for part in line.marked_by('@') {
    (name, tail) = unicode.split_prefix_where(part.text, char => not char.is_space())
    if name.is_empty() { fail error_at(part.position, :invalid_tag) }

    // An expression that names "@skip" wouldn't find "@skip,".
    if ends_with_comma(name) { fail error_at(part.position, :comma_after_tag) }
    tags.push(Tag { name: "@{name}", position: part.position })

    rest = Span { text: tail, position: part.position.next().after(name) }.trimmed()
    if rest.text.starts_with("#") { break }

    // Dropping the word could run a test that its tag was meant to hold back.
    if not rest.text.is_empty() { fail error_at(rest.position, :invalid_tag) }
  }

  tags
}

fn ends_with_comma(name: Str) -> Bool {
  name.ends_with(",") or name.ends_with("，") or name.ends_with("、")
}
