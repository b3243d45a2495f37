// What `gherkin.parse` has to produce, from a file's text to its cases. None of this is compiled.

import ./cases { Case }
import ./errors { Error }
import ./expansion
import ./keywords { Language }
import ./lexer { Token }
import ./parser
import ./source { Position, Span }

// The tokens account for every line, the tree for every token, and the cases for the whole tree.
pub spec fn are_cases_in(all: [Case], lines: [Span], language: Language) -> Bool {
  require source.are_numbered(lines)

  lexer.tokenize(lines, language) returns tokens
    and lexer.are_tokens_of(tokens, lines, language)
    and parser.parse(tokens) returns tree
    and if tree is some(feature) {
      parser.is_tree_of(feature, tokens)
        and expansion.is_expansion_of(all, feature)
        and every error: Error { not expansion.is_feature_blamed(feature, error) }
    } else {
      tokens.size == 0 and all.size == 0
    }
}

// It's the reader's own error, or else it points at a placeholder or an And that is at fault.
pub spec fn is_error_in(error: Error, lines: [Span], language: Language) -> Bool {
  require source.are_numbered(lines)

  tree = parser.parse(lexer.tokenize(lines, language)) catch refusal { return error == refusal }
  tree is some(feature) and expansion.is_feature_blamed(feature, error)
}
