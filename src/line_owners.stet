// Says what each line of a file chooses. That's its owner: a row of examples, or the heading of a
// feature, a rule, a scenario or examples. An owner is known by the number of its own line.

part line_rules

import ./errors { Error, error_at }
import ./lexer { Heading, Token }
import ./parser
import ./source { Position }

// Fails at the lowest of the lines that the file doesn't have.
pub fn refuse_missing(lines: [Int], line_count: Size) {
  claim succeeds == are_in_file(lines, line_count)
  claim if fails error { is_line_blamed(lines, line_count, error) }

  if lines.filter(line => not 1 <= line <= line_count).min() is some(line) {
    // No position is above line 1.
    fail error_at(Position { line: max(line, 1), column: 1 }, :no_such_line(line, line_count))
  }
}

pub fn find(lines: [Int], tokens: [Token], feature_line: Int, line_count: Size) -> Set<Int> {
  proved require are_in_file(lines, line_count)
  claim are_owners_of(result, lines, tokens, feature_line)

  rows = example_rows(tokens)
  headings = heading_of_each_line(tokens, feature_line, line_count)
  Set.of(lines.map(line => if rows.has(line) { line } else { headings[line - 1] }))
}

// The lines of the rows that give cases, so not those of a header or of a step's table.
fn example_rows(tokens: [Token]) -> Set<Int> {
  claim every line: Int {
    result.has(line) == has_example_row(line, tokens, tokens.size)
  }

  var rows = Set<Int>(), is_in_examples = false, is_after_row = false
  for index, token in tokens {
    invariant is_in_examples == (parser.heading_above(tokens, index) is some(:examples))
    invariant is_after_row == (tokens.get(index - 1)?.content is some(:row(_)))
    invariant every line: Int { rows.has(line) == has_example_row(line, tokens, index) }

    if token.content is :heading(heading) { is_in_examples = heading.role is :examples }
    if token.content is :row(_) and is_after_row and is_in_examples {
      rows.add(token.position.line)
    }

    is_after_row = token.content is :row(_)
  }

  rows
}

// Going up from the bottom, each heading takes the lines that are left, as far as its first tag.
fn heading_of_each_line(tokens: [Token], feature_line: Int, line_count: Size) -> List<Int> {
  claim result.size == line_count and every index, heading in result {
    heading == nearest_heading(index + 1, tokens, tokens.size, feature_line)
  }

  var headings = List.filled(line_count, feature_line), line = line_count
  for index, token in reverse tokens {
    invariant every at in 0..line_count {
      if at < line {
        headings[at] == feature_line
          and nearest_heading(at + 1, tokens, tokens.size, feature_line)
            == nearest_heading(at + 1, tokens, index, feature_line)
      } else {
        headings[at] == nearest_heading(at + 1, tokens, tokens.size, feature_line)
      }
    }

    if token.content is :heading(heading) and heading.role is not :background {
      while line >= first_line(heading) {
        headings[line - 1] = heading.position.line
        line -= 1
      }
    }
  }

  headings
}

fn first_line(heading: Heading) -> Int {
  (heading.tags.first()?.position else heading.position).line
}
