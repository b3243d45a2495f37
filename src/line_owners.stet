// Says what each line of a file chooses. That's its owner: a row of examples, or the heading of a
// feature, a rule, a scenario or examples. An owner is known by the number of its own line.

import ./errors { error_at }
import ./lexer { Heading, Token }
import ./source { Position }

// Fails at the lowest of the lines that the file doesn't have.
pub fn refuse_missing(lines: [Int], line_count: Size) {
  if lines.filter(line => not 1 <= line <= line_count).min() is some(line) {
    // No position is above line 1.
    fail error_at(Position { line: max(line, 1), column: 1 }, :no_such_line(line, line_count))
  }
}

// No lines choose every case, as the feature's line does.
pub fn find(lines: [Int], tokens: [Token], feature_line: Int, line_count: Size) -> Set<Int> {
  if lines.is_empty() { return Set.of([feature_line]) }
  rows = example_rows(tokens)
  headings = heading_of_each_line(tokens, feature_line, line_count)
  Set.of(lines.map(line => if rows.has(line) { line } else { headings[line - 1] }))
}

// The lines of the rows that give cases, so not those of a header or of a step's table.
fn example_rows(tokens: [Token]) -> Set<Int> {
  var rows = Set<Int>(), is_in_examples = false, is_after_row = false
  for token in tokens {
    if token.content is :heading(heading) { is_in_examples = heading.role is :examples }
    if token.content is :row(_) and is_after_row and is_in_examples {
      rows.add(token.position.line)
    }

    is_after_row = token.content is :row(_)
  }

  rows
}

// Going up from the bottom, each heading takes the lines that are left, as far as its first tag.
fn heading_of_each_line(tokens: [Token], feature_line: Int, line_count: Size) -> List<Int> {
  var headings = List.filled(line_count, feature_line), line = line_count
  for token in reverse tokens {
    if token.content is :heading(heading) and heading.role is not :background {
      while line >= first_line(heading) {
        headings[line - 1] = heading.position.line
        line -= 1
      }
    }
  }

  headings
}

fn first_line(heading: Heading) -> Int {
  (heading.tags.first()?.position else heading.position).line
}
