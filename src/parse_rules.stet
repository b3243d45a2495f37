// What `gherkin.parse` has to produce, from a file's text to its cases. None of this is compiled.

part proofs/parse_rules

import ./cases { Case, Row, source_of }
import ./errors { Error }
import ./expansion { Origin, Scope }
import ./keywords { HeadingRole, Language }
import ./lexer { Token }
import ./parser { Entry }
import ./size_rules
import ./source { Position, Span }
import ./syntax { Examples, Feature, Group, Scenario, Step }
import ./templates { Values }

// The tokens account for every line, the tree for every token, and the cases for the whole tree.
pub spec fn are_cases_in(
  all: [Case],
  file_lines: [Span],
  keywords: Language,
  allow_descriptions: Bool,
  max_size: Int,
  supplied: Values,
) -> Bool {
  require source.are_numbered(file_lines)

  lexer.tokenize(file_lines, keywords) returns tokens
    and lexer.are_tokens_of(tokens, file_lines, keywords)
    and parser.parse(tokens, allow_descriptions) returns tree
    and if tree is some(feature) {
      parser.is_tree_of(feature, tokens)
        and expansion.is_expansion_of(all, feature, supplied)
        and size_rules.is_within(all, expansion.origins_in_feature(feature), max_size, supplied)
        and every error: Error { not expansion.is_mistake_in(feature, error, supplied) }
    } else {
      tokens.size == 0 and all.size == 0
    }
}

// It's the reader's own error, or else it points at a placeholder, an And or a case that is at
// fault.
pub spec fn is_error_in(
  error: Error,
  file_lines: [Span],
  keywords: Language,
  allow_descriptions: Bool,
  max_size: Int,
  supplied: Values,
) -> Bool {
  require source.are_numbered(file_lines)

  tree = parser.parse(lexer.tokenize(file_lines, keywords), allow_descriptions) catch refusal {
    return error == refusal
  }

  tree is some(feature)
    and (expansion.is_mistake_in(feature, error, supplied)
      or size_rules.is_size_blamed(
        expansion.origins_in_feature(feature),
        max_size,
        error,
        supplied,
      ))
}

// The rest says that no test is lost, run twice or run out of order, without the syntax tree.

pub spec fn are_in_order(all: [Case]) -> Bool {
  are_top_to_bottom(all.map(case => source_of(case)))
}

pub spec fn are_top_to_bottom(positions: [Position]) -> Bool {
  every index in 1..positions.size { positions[index - 1].line < positions[index].line }
}

pub spec fn has_every_test(all: [Case], tokens: [Token]) -> Bool {
  all.map(case => source_of(case)) == tests_before(tokens, tokens.size)
}

spec fn tests_before(tokens: [Token], end: Int) -> [Position] {
  claim result.size <= max(end, 0)

  if not 0 < end <= tokens.size { return [] }
  tests_before(tokens, end - 1)
    + if is_test(tokens, end - 1) { [tokens[end - 1].position] } else { [] }
}

// A scenario with no examples below it, or a row of examples that isn't their header.
spec fn is_test(tokens: [Token], index: Int) -> Bool {
  match tokens.get(index)?.content {
    some(:heading(heading)) => heading.role is :scenario | :outline
      and parser.heading_from(tokens, index + 1) is not some(:examples)
    some(:row(_)) => parser.heading_above(tokens, index) is some(:examples)
      and tokens.get(index - 1)?.content is some(:row(_))
    else => false
  }
}
