// How tokens have to account for a file's lines. None of this is compiled.
//
// What is within one line is left to the functions that trim it and read its keyword, tags or
// cells. These rules call them too, so only the tests say that those are right.

part of lexer

// Every line is a token, a part of one, a comment or blank.
pub spec fn are_tokens_of(tokens: [Token], lines: [Span], language: Language) -> Bool {
  are_first_tokens(tokens, lines, language) and every index, line in lines {
    index < lines_before(tokens, tokens.size) or is_ignored(line)
  }
}

spec fn are_first_tokens(tokens: [Token], lines: [Span], language: Language) -> Bool {
  every index, token in tokens {
    is_next_token(token, lines, lines_before(tokens, index), language)
  }
}

// How many lines the tokens before this index have used.
spec fn lines_before(tokens: [Token], index: Int) -> Int {
  if tokens.get(index - 1) is some(token) { last_line(token) } else { 0 }
}

spec fn last_line(token: Token) -> Int {
  token.position.line + if token.content is :block(block) { block.lines.size + 1 } else { 0 }
}

// The token is the first line from `start` on that isn't blank, a comment or tags. It has all the
// tags that were passed on the way.
spec fn is_next_token(token: Token, lines: [Span], start: Int, language: Language) -> Bool {
  index = token.position.line - 1
  0 <= start <= index
    and last_line(token) <= lines.size
    and (every line in lines[start..index] { is_ignored(line) or begins_with(line, "@") })
    and tags_of(token) == tags_in(lines[start..index])
    and token.position == lines[index].trimmed().position
    and is_content_of(token.content, lines[index].trimmed(), lines[index + 1..], language)
}

spec fn begins_with(line: Span, mark: Str) -> Bool { line.trimmed().text.starts_with(mark) }

spec fn is_ignored(line: Span) -> Bool { line.trimmed().text.size == 0 or begins_with(line, "#") }

spec fn tags_of(token: Token) -> [Tag] {
  if token.content is :heading(heading) and heading.role is not :background {
    heading.tags
  } else {
    []
  }
}

spec fn tags_in(lines: [Span]) -> [Tag] { lines.flat_map(line => tags_on(line)) }

spec fn tags_on(line: Span) -> [Tag] {
  if begins_with(line, "@") and tags.read_line(line.trimmed()) returns found { found } else { [] }
}

spec fn is_content_of(content: Content, line: Span, below: [Span], language: Language) -> Bool {
  if line.text.starts_with("|") {
    content is :row(row)
      and row.position == line.position
      and rows.read_line(line) returns found
      and row == found
  } else if line.text.starts_with(`"""`) or line.text.starts_with("```") {
    content is :block(block) and blocks.is_block_at(block, line, below)
  } else if language.match_heading(line.text) is some(found) {
    content is :heading(heading)
      and heading.role == found.role
      and heading.name.text == found.rest
      and heading.position == line.position
  } else if language.match_step(line.text) is some(found) {
    content is :step(step)
      and step.role == found.role
      and step.keyword == found.keyword
      and step.text.text == found.rest
  } else {
    content is :prose(text) and text == line.text
  }
}
