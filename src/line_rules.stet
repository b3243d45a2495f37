// What a line chooses, as README.md says it. None of this is compiled.

part of line_owners

pub spec fn are_in_file(lines: [Int], line_count: Int) -> Bool {
  every line in lines { 1 <= line <= line_count }
}

// The error is about the lowest of the lines that the file doesn't have.
pub spec fn is_line_blamed(lines: [Int], line_count: Int, error: Error) -> Bool {
  error.problem is :no_such_line(line, count)
    and count == line_count
    and lines.has(line)
    and not 1 <= line <= line_count
    and (every other in lines { other >= line or 1 <= other <= line_count })
    and error.position.line == max(line, 1)
    and error.position.column == 1
}

pub spec fn are_owners_of(
  owners: Set<Int>,
  lines: [Int],
  tokens: [Token],
  feature_line: Int,
) -> Bool {
  owners.is_empty() == (lines.size == 0) and every owner: Int {
    owners.has(owner) == any line in lines { owner_of(line, tokens, feature_line) == owner }
  }
}

pub spec fn owner_of(line: Int, tokens: [Token], feature_line: Int) -> Int {
  if has_example_row(line, tokens, tokens.size) {
    line
  } else {
    nearest_heading(line, tokens, tokens.size, feature_line)
  }
}

// One of the tokens before `end` is on this line, and is a row of examples other than the header.
spec fn has_example_row(line: Int, tokens: [Token], end: Int) -> Bool {
  any index, token in tokens {
    index < end
      and token.position.line == line
      and token.content is :row(_)
      and parser.heading_above(tokens, index) is some(:examples)
      and tokens.get(index - 1)?.content is some(:row(_))
  }
}

// The last heading before `end` that isn't a background's, and that begins on this line or above
// it. A heading with tags begins at the first of them.
spec fn nearest_heading(line: Int, tokens: [Token], end: Int, feature_line: Int) -> Int {
  if not 0 < end <= tokens.size { return feature_line }
  if tokens[end - 1].content is :heading(heading) and heading.role is not :background {
    start = if heading.tags.size > 0 { heading.tags[0].position } else { heading.position }
    if start.line <= line { return heading.position.line }
  }

  nearest_heading(line, tokens, end - 1, feature_line)
}
