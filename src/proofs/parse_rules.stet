// Follows the positions of a file's tests from its tokens, through its entries and its origins, to
// its cases.

part of parse_rules

pub proof fn no_test_is_lost(
  all: [Case],
  feature: Feature,
  tokens: [Token],
  file_lines: [Span],
  keywords: Language,
  supplied: Values,
) {
  require lexer.are_tokens_of(tokens, file_lines, keywords)
  require parser.is_tree_of(feature, tokens)
  require expansion.is_expansion_of(all, feature, supplied)
  claim has_every_test(all, tokens) and are_in_order(all)

  origins_are_the_tests(feature, tokens, file_lines, keywords)
  prove all.map(case => source_of(case)) == tests_from(expansion.origins_in_feature(feature))
}

pub proof fn origins_are_the_tests(
  feature: Feature,
  tokens: [Token],
  file_lines: [Span],
  keywords: Language,
) {
  spec tests = tests_from(expansion.origins_in_feature(feature))

  require lexer.are_tokens_of(tokens, file_lines, keywords)
  require parser.is_tree_of(feature, tokens)

  claim tests == tests_before(tokens, tokens.size) and are_top_to_bottom(tests)
  claim expansion.origins_in_feature(feature).size <= tokens.size

  tokens_agree(tokens, tokens.size, file_lines, keywords)
  tests_go_down(tokens, tokens.size, file_lines, keywords)
  group_agrees(:feature, Scope { feature: feature.top, rule: none }, feature.top)
  rules_agree(feature.top, feature.rules)
}

spec fn tests_in(entries: [Entry]) -> [Position] { entries.flat_map(entry => test_in(entry)) }

spec fn test_in(entry: Entry) -> [Position] {
  match entry {
    :scenario(scenario) if not scenario.is_outline => [scenario.position]
    :example_row(_, position) => [position]
    else => []
  }
}

pub spec fn tests_from(origins: [Origin]) -> [Position] { origins.map(origin => test_from(origin)) }

pub spec fn test_from(origin: Origin) -> Position {
  match origin {
    :plain(_, scenario) => scenario.position
    :row(_, _, _, row) => row.position
  }
}

proof fn tokens_agree(tokens: [Token], end: Int, file_lines: [Span], keywords: Language) {
  require lexer.are_tokens_of(tokens, file_lines, keywords), 0 <= end <= tokens.size
  claim tests_in(parser.entries_before(tokens, end)) == tests_before(tokens, end)

  if end > 0 { tokens_agree(tokens, end - 1, file_lines, keywords) }
}

proof fn tests_go_down(tokens: [Token], end: Int, file_lines: [Span], keywords: Language) {
  require lexer.are_tokens_of(tokens, file_lines, keywords), 0 <= end <= tokens.size
  claim are_top_to_bottom(tests_before(tokens, end))
  claim every position in tests_before(tokens, end) {
    end > 0 and position.line <= tokens[end - 1].position.line
  }

  if end > 0 { tests_go_down(tokens, end - 1, file_lines, keywords) }
}

proof fn steps_have_no_tests(steps: [Step], is_background: Bool) {
  claim tests_in(parser.steps_entries(steps, is_background)).size == 0

  if steps.size > 0 { steps_have_no_tests(steps[..steps.size - 1], is_background) }
}

proof fn rows_agree(rows: [Row]) {
  claim tests_in(parser.example_row_entries(rows)) == rows.map(row => row.position)

  if rows.size > 0 { rows_agree(rows[..rows.size - 1]) }
}

proof fn tables_agree(scope: Scope, outline: Scenario, tables: [Examples]) {
  claim tests_in(tables.flat_map(examples => parser.examples_entries(examples)))
    == tests_from(expansion.origins_in_outline(scope, outline, tables))

  if tables.last() is some(last) {
    tables_agree(scope, outline, tables[..tables.size - 1])
    rows_agree(last.rows)
  }
}

proof fn scenarios_agree(scope: Scope, scenarios: [Scenario]) {
  claim tests_in(scenarios.flat_map(scenario => parser.scenario_entries(scenario)))
    == tests_from(expansion.origins_in_group(scope, scenarios))

  if scenarios.last() is some(last) {
    scenarios_agree(scope, scenarios[..scenarios.size - 1])
    steps_have_no_tests(last.steps, false)
    tables_agree(scope, last, last.examples)
  }
}

proof fn group_agrees(role: HeadingRole, scope: Scope, group: Group) {
  claim tests_in(parser.group_entries(role, group))
    == tests_from(expansion.origins_in_group(scope, group.scenarios))

  steps_have_no_tests(group.background, true)
  scenarios_agree(scope, group.scenarios)
}

proof fn rules_agree(top: Group, rules: [Group]) {
  claim tests_in(rules.flat_map(rule => parser.group_entries(:rule, rule)))
    == tests_from(expansion.origins_in_rules(top, rules))

  if rules.last() is some(last) {
    rules_agree(top, rules[..rules.size - 1])
    group_agrees(:rule, Scope { feature: top, rule: last }, last)
  }
}
