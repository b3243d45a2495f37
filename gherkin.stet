// Reads Given/When/Then files, and expands them into a flat list of cases for a test runner.

pub module

import ./languages
import ./src/cases
import ./src/choice_rules
import ./src/choosing
import ./src/errors
import ./src/expansion
import ./src/language_header
import ./src/lexer
import ./src/line_owners
import ./src/parse_rules
import ./src/parser
import ./src/size_rules
import ./src/sizes
import ./src/source
import ./src/syntax
import ./src/tag_expressions
import ./src/unknown_tags

pub type Choice = cases.Choice
pub type Case = cases.Case
pub type Example = cases.Example
pub type Step = cases.Step
pub type Kind = cases.Kind
pub type Attachment = cases.Attachment
pub type Row = cases.Row
pub type TextBlock = cases.TextBlock
pub type Tag = cases.Tag
pub type Position = source.Position
pub type Language = languages.Language
pub type Error = errors.Error
pub type Problem = errors.Problem
pub type SizeLimit = sizes.Limit
pub type TagExpression = tag_expressions.TagExpression
pub type ExpressionError = tag_expressions.ExpressionError
pub type ExpressionProblem = tag_expressions.ExpressionProblem

pub const default_max_size: SizeLimit = 100_000_000

// Returns the cases in a file's text, in the order that they were written.
//
// The file is read in `language`, unless it names another in a comment at its top, as in
// "# language: fr". That one has to be among the `others`.
//
// Free text below the heading of a scenario, a background or examples is an error, unless you
// `allow_descriptions`. A mistyped step there is then taken for a description too.
//
// A file is refused if the sizes of its cases add up to more than `max_size`. A size is the bytes
// of a case's texts, and 100 for each of its parts, as README.md says.
//
// With "qa" for "host" in `values`, a case has "qa" for each "<host>" in its name and its steps. An
// outline then needs no such column, but a table that has one gives its own value instead.
pub fn parse(
  text: Str,
  language: Language = languages.english,
  others: [Language] = languages.built_in,
  allow_descriptions: Bool = false,
  max_size: SizeLimit = default_max_size,
  values: Map<Text, Text> = Map(),
) -> List<Case> fails Error {
  spec spec_lines = source.split_lines(text)

  claim if succeeds {
    find_keywords(spec_lines, language, others) returns keywords
      and parse_rules.are_cases_in(
        result, spec_lines, keywords, allow_descriptions, max_size, values,
      )
  }

  claim if fails error and find_keywords(spec_lines, language, others) returns keywords {
    parse_rules.is_error_in(error, spec_lines, keywords, allow_descriptions, max_size, values)
  }

  // No test is lost, run twice or run out of order.
  claim if succeeds {
    lexer.tokenize(spec_lines, find_keywords(spec_lines, language, others)) returns file_tokens
      and parse_rules.has_every_test(result, file_tokens)
      and parse_rules.are_in_order(result)
  }

  // No line of a scenario, a background or examples is taken for a description unasked.
  claim if succeeds and not allow_descriptions {
    lexer.tokenize(spec_lines, find_keywords(spec_lines, language, others)) returns file_tokens
      and parser.has_no_description(file_tokens, file_tokens.size)
  }

  // However they were made, the cases never hold more than the limit.
  claim if succeeds { result.sum(case => size_rules.held_size(case)) <= max_size }

  // A column would have to pass 2^63 for that one to panic.
  claim never panics except [source.column_overflowed]
  claim terminates

  file_lines = source.split_lines(text)
  keywords = find_keywords(file_lines, language, others)
  tokens = lexer.tokenize(file_lines, keywords)
  feature = parser.parse(tokens, allow_descriptions) else return []

  // Neither check builds a case, so their order only decides which error a file with both faults
  // gets. Here that's its size, and in `choose` it's the mistake. Swapping them changes answers.
  sizes.refuse_if_over(feature, max_size, values)
  expansion.refuse_mistakes(feature, values)
  all = expansion.expand(feature, values)
  proof parse_rules.no_test_is_lost(all, feature, tokens, file_lines, keywords, values)
  all
}

// Returns the cases that meet both `tags` and `lines`, each just as `parse` would give it. The
// other parameters are the same as that one's.
//
// A row of examples chooses its own case, and any other line chooses every case of the heading that
// it belongs to. An empty list chooses them all, and a line that the file doesn't have is an error.
//
// A mistake anywhere in the file is an error, but only the chosen cases count toward `max_size`.
pub fn choose(
  text: Str,
  tags: TagExpression = tag_expressions.blank,
  lines: [Int] = [],
  language: Language = languages.english,
  others: [Language] = languages.built_in,
  allow_descriptions: Bool = false,
  max_size: SizeLimit = default_max_size,
  values: Map<Text, Text> = Map(),
) -> Choice fails Error {
  spec spec_lines = source.split_lines(text)

  claim if succeeds {
    find_keywords(spec_lines, language, others) returns keywords
      and choice_rules.is_choice_in(
        result, spec_lines, keywords, allow_descriptions, tags, lines, max_size, values,
      )
      and line_owners.are_in_file(lines, source.count_lines(text, spec_lines))
  }

  claim if fails error and find_keywords(spec_lines, language, others) returns keywords {
    line_owners.is_line_blamed(lines, source.count_lines(text, spec_lines), error)
      or choice_rules.is_error_in(
        error, spec_lines, keywords, allow_descriptions, tags, lines, max_size, values,
      )
  }

  // No test is run twice or out of order, or runs though its own tags rule it out.
  claim if succeeds { parse_rules.are_in_order(result.cases) }
  claim if succeeds {
    every case in result.cases { tags.holds_for(case.tags) }
  }

  // However they were made, the cases never hold more than the limit.
  claim if succeeds {
    result.cases.sum(case => size_rules.held_size(case)) <= max_size
  }

  claim never panics except [source.column_overflowed]
  claim terminates

  file_lines = source.split_lines(text)
  keywords = find_keywords(file_lines, language, others)
  tokens = lexer.tokenize(file_lines, keywords)
  line_count = source.count_lines(text, file_lines)
  line_owners.refuse_missing(lines, line_count)
  feature = parser.parse(tokens, allow_descriptions)
    else return Choice { cases: [], left_out: 0, unknown_tags: tags.tags.keys() }

  proof parse_rules.origins_are_the_tests(feature, tokens, file_lines, keywords)
  choice = choose_from(feature, tokens, line_count, tags, lines, max_size, values)
  proof choice_rules.cases_keep_order_tags_and_limit(
    choice, feature, tokens, tags, lines, max_size, values,
  )
  choice
}

fn choose_from(
  feature: syntax.Feature,
  tokens: [lexer.Token],
  line_count: Size,
  tags: TagExpression,
  lines: [Int],
  max_size: SizeLimit,
  supplied: Map<Text, Text>,
) -> Choice {
  proved require line_owners.are_in_file(lines, line_count)
  proved require expansion.origins_in_feature(feature).size <= tokens.size
  claim if succeeds {
    choice_rules.is_choice_from(result, feature, tokens, tags, lines, max_size, supplied)
  }

  claim if fails error {
    choice_rules.is_error_from(error, feature, tokens, tags, lines, max_size, supplied)
  }

  // Unlike in `parse`, mistakes come first. They count anywhere in the file, while the size is only
  // that of the cases that are kept.
  expansion.refuse_mistakes(feature, supplied)
  owners = line_owners.find(lines, tokens, feature.top.position.line, line_count)
  criteria = choosing.Criteria { expression: tags, owners }
  kept = choosing.keep_chosen(feature, criteria)
  proof choice_rules.kept_are_chosen(kept, feature, tokens, criteria, lines, supplied)
  sizes.refuse_if_over(kept, max_size, supplied)
  chosen = expansion.expand(kept, supplied)
  Choice {
    left_out: expansion.count_cases(feature) - chosen.size,
    cases: chosen,
    unknown_tags: unknown_tags.find(tags, feature),
  }
}

// The table for the language that the file names, or else the usual one.
fn find_keywords(file_lines: [source.Span], usual: Language, others: [Language]) -> read Language {
  code = language_header.find_code(file_lines) else return usual
  if usual.code.equals_no_case_ascii(code.text) { return usual }
  others.first_where(other => other.code.equals_no_case_ascii(code.text))
    else fail errors.error_at(code.position, :unknown_language(code.text))
}
