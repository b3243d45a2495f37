// What `gherkin.choose` has to produce, from a file's text to its cases. None of this is compiled.

part proofs/choice_rules

import ./cases { Case, Choice, source_of }
import ./choosing { Criteria }
import ./errors { Error }
import ./expansion { Origin }
import ./keywords { Language }
import ./lexer { Token }
import ./line_owners
import ./parse_rules
import ./parser
import ./size_rules
import ./source { Position, Span }
import ./syntax { Feature }
import ./tag_expressions { TagExpression }
import ./templates { Values }
import ./unknown_tags

// The file is read just as `parse` reads it, and the choice is made from its whole tree.
pub spec fn is_choice_in(
  choice: Choice,
  file_lines: [Span],
  keywords: Language,
  allow_descriptions: Bool,
  tags: TagExpression,
  lines: [Int],
  max_size: Int,
  supplied: Values,
) -> Bool {
  require source.are_numbered(file_lines)

  lexer.tokenize(file_lines, keywords) returns tokens
    and lexer.are_tokens_of(tokens, file_lines, keywords)
    and parser.parse(tokens, allow_descriptions) returns tree
    and if tree is some(feature) {
      parser.is_tree_of(feature, tokens)
        and is_choice_from(choice, feature, tokens, tags, lines, max_size, supplied)
    } else {
      tokens.size == 0
        and choice.cases.size == 0
        and choice.left_out == 0
        and choice.unknown_tags == tags.tags.keys()
    }
}

pub spec fn is_choice_from(
  choice: Choice,
  feature: Feature,
  tokens: [Token],
  tags: TagExpression,
  lines: [Int],
  max_size: Int,
  supplied: Values,
) -> Bool {
  opaque

  all = expansion.origins_in_feature(feature)
  chosen = chosen_origins(feature, tokens, tags, lines)
  expansion.are_cases_of(choice.cases, chosen, supplied)
    and size_rules.is_within(choice.cases, chosen, max_size, supplied)
    and choice.left_out == all.size - chosen.size
    and unknown_tags.are_unknown_tags(choice.unknown_tags, tags, all)
    and every error: Error { not expansion.is_mistake_in(feature, error, supplied) }
}

// It's the reader's own error, or else it points at a placeholder, an And or a chosen case that is
// at fault.
pub spec fn is_error_in(
  error: Error,
  file_lines: [Span],
  keywords: Language,
  allow_descriptions: Bool,
  tags: TagExpression,
  lines: [Int],
  max_size: Int,
  supplied: Values,
) -> Bool {
  require source.are_numbered(file_lines)

  tokens = lexer.tokenize(file_lines, keywords) catch refusal { return error == refusal }
  tree = parser.parse(tokens, allow_descriptions) catch refusal { return error == refusal }
  tree is some(feature) and is_error_from(error, feature, tokens, tags, lines, max_size, supplied)
}

pub spec fn is_error_from(
  error: Error,
  feature: Feature,
  tokens: [Token],
  tags: TagExpression,
  lines: [Int],
  max_size: Int,
  supplied: Values,
) -> Bool {
  expansion.is_mistake_in(feature, error, supplied)
    or size_rules.is_size_blamed(
      chosen_origins(feature, tokens, tags, lines),
      max_size,
      error,
      supplied,
    )
}

pub spec fn chosen_origins(
  feature: Feature,
  tokens: [Token],
  tags: TagExpression,
  lines: [Int],
) -> [Origin] {
  expansion.origins_in_feature(feature)
    .filter(origin => is_chosen(origin, tokens, feature.top.position.line, tags, lines))
}

spec fn is_chosen(
  origin: Origin,
  tokens: [Token],
  feature_line: Int,
  tags: TagExpression,
  lines: [Int],
) -> Bool {
  tags.holds_for(expansion.tags_of(origin))
    and (lines.size == 0 or any line in lines {
      choosing.lines_of(origin).has(line_owners.owner_of(line, tokens, feature_line))
    })
}
