// Turns a file's syntax tree into a flat list of cases.

part expansion_rules, proofs/expansion

import ./cases { Attachment, Case, Example, Kind, Row, Step, Tag, TextBlock }
import ./errors { Error, error_at }
import ./keywords { StepRole }
import ./syntax { Examples, Feature, Group, Scenario }
import ./templates { Template, Values }

// What encloses a scenario.
pub data Scope { feature: read Group, rule: read Group? }

fn Scope.rule_tags(self) -> [Tag] {
  if @rule is some(rule) { rule.tags } else { [] }
}

fn Scope.rule_background(self) -> [syntax.Step] {
  if @rule is some(rule) { rule.background } else { [] }
}

// The steps that a scenario's cases begin with. They're borrowed, since many may share a long one.
fn Scope.opening_steps(self, scenario: Scenario) -> [syntax.Step] {
  if not @feature.background.is_empty() { return @feature.background }
  if not @rule_background().is_empty() { return @rule_background() }
  scenario.steps
}

// Where some text was written. Only in an outline does every placeholder need a value.
pub type Context = background | scenario | outline(Example)

// Finds the mistakes that would keep a case from being built. It builds no case and reads each
// outline only once, since there may be many tables and a long background.
pub fn refuse_mistakes(feature: Feature, supplied: Values) {
  claim if fails error { is_mistake_in(feature, error, supplied) }

  // No mistake is let through, even under a table that has no rows.
  claim if succeeds {
    every error: Error { not is_mistake_in(feature, error, supplied) }
  }

  check_scenarios(Scope { feature: feature.top, rule: none }, feature.top.scenarios, supplied)
  for rule in feature.rules {
    check_scenarios(Scope { feature: feature.top, rule }, rule.scenarios, supplied)
  }
}

fn check_scenarios(scope: Scope, scenarios: [Scenario], supplied: Values) {
  claim if fails error { is_group_blamed(scope, scenarios, error, supplied) }

  claim if succeeds {
    every error: Error { not is_group_blamed(scope, scenarios, error, supplied) }
  }

  for scenario in scenarios { check_scenario(scope, scenario, supplied) }
}

fn check_scenario(scope: Scope, scenario: Scenario, supplied: Values) {
  claim if fails error { is_scenario_blamed(scope, scenario, error, supplied) }

  claim if succeeds {
    every error: Error { not is_scenario_blamed(scope, scenario, error, supplied) }
  }

  if scope.opening_steps(scenario).first() is some(step) and step.role is :conjunction {
    fail error_at(step.position, :no_step_before)
  }

  if scenario.examples.is_empty() { return }
  check_outline(scenario, shared_columns(scenario.examples), supplied)
}

fn check_outline(outline: Scenario, columns: Set<Text>, supplied: Values) {
  claim if fails error { is_outline_blamed(outline, error, columns.keys(), supplied) }
  claim if succeeds {
    every error: Error {
      not is_outline_blamed(outline, error, columns.keys(), supplied)
    }
  }

  for template in outline.templates() { template.check_names(columns, supplied) }
}

fn shared_columns(tables: [Examples]) -> Set<Text> {
  proved require tables.size > 0
  claim every name: Text {
    result.has(name) == every examples in tables { examples.header.cells.has(name) }
  }

  var columns = Set.of(tables[0].header.cells)
  for examples in tables[1..] {
    columns = Set.of(examples.header.cells).intersection(columns)
  }

  columns
}

// How many cases `expand` would give.
pub fn count_cases(feature: Feature) -> Size {
  proved require origins_in_feature(feature).size <= Size.max_items()
  claim result == origins_in_feature(feature).size

  top = feature.top
  var count = count_in_group(proof_only(Scope { feature: top, rule: none }), top.scenarios)
  for rule in feature.rules {
    count += count_in_group(proof_only(Scope { feature: top, rule }), rule.scenarios)
  }

  count
}

fn count_in_group(scope: ProofOnly<Scope>, scenarios: [Scenario]) -> Size {
  proved require origins_in_group(scope, scenarios).size <= Size.max_items()
  claim result == origins_in_group(scope, scenarios).size

  var count: Size = 0
  for scenario in scenarios { count += count_in_scenario(scope, scenario) }
  count
}

fn count_in_scenario(scope: ProofOnly<Scope>, scenario: Scenario) -> Size {
  proved require origins_in_scenario(scope, scenario).size <= Size.max_items()
  claim result == origins_in_scenario(scope, scenario).size

  if scenario.examples.is_empty() { return 1 }
  var count: Size = 0
  for index, examples in scenario.examples {
    invariant count == origins_in_outline(scope, scenario, scenario.examples[..index]).size

    count += examples.rows.size
  }

  count
}

pub fn expand(feature: Feature, supplied: Values) -> List<Case> {
  claim if succeeds { is_expansion_of(result, feature, supplied) }
  claim if fails error { is_mistake_in(feature, error, supplied) }

  var all =
    expand_scenarios(Scope { feature: feature.top, rule: none }, feature.top.scenarios, supplied)
  for rule in feature.rules {
    all.append(expand_scenarios(Scope { feature: feature.top, rule }, rule.scenarios, supplied))
  }

  all
}

fn expand_scenarios(scope: Scope, scenarios: [Scenario], supplied: Values) -> List<Case> {
  claim if succeeds {
    are_cases_of(result, origins_in_group(scope, scenarios), supplied)
  }

  claim if fails error { is_group_blamed(scope, scenarios, error, supplied) }

  var all = List<Case>()
  for scenario in scenarios { all.append(expand_scenario(scope, scenario, supplied)) }

  all
}

fn expand_scenario(scope: Scope, scenario: Scenario, supplied: Values) -> List<Case> {
  claim if succeeds {
    are_cases_of(result, origins_in_scenario(scope, scenario), supplied)
  }

  claim if fails error { is_scenario_blamed(scope, scenario, error, supplied) }

  if scenario.examples.is_empty() { return [make_case(scope, scenario, :scenario, [], supplied)] }

  var all = List<Case>()
  for index, examples in scenario.examples {
    invariant are_cases_of(
      all,
      origins_in_outline(scope, scenario, scenario.examples[..index]),
      supplied,
    )

    all.append(expand_examples(scope, scenario, examples, supplied))
  }

  all
}

fn expand_examples(
  scope: Scope,
  outline: Scenario,
  examples: Examples,
  supplied: Values,
) -> List<Case> {
  claim if succeeds {
    are_cases_of(result, origins_in_table(scope, outline, examples), supplied)
  }

  claim if fails error {
    if outline.examples.has(examples) { is_scenario_blamed(scope, outline, error, supplied) }
  }

  examples.rows.map(row => case_of_row(scope, outline, examples, row, supplied))
}

fn case_of_row(
  scope: Scope,
  outline: Scenario,
  examples: Examples,
  row: Row,
  supplied: Values,
) -> Case {
  proved require row.cells.size == examples.header.cells.size
  claim if succeeds {
    is_case_of_row(result, scope, outline, examples, row, supplied)
  }

  claim if fails error {
    if outline.examples.has(examples) { is_scenario_blamed(scope, outline, error, supplied) }
  }

  example = Example {
    table_name: examples.name,
    values: values_of(examples, row),
    position: row.position,
  }

  make_case(scope, outline, :outline(example), examples.tags, supplied)
}

fn values_of(examples: Examples, row: Row) -> Values {
  proved require row.cells.size == examples.header.cells.size
  claim are_values_of(result, examples.header, row)

  var row_values = Values()
  for index, column in examples.header.cells { row_values[column] = row.cells[index] }
  row_values
}

fn make_case(
  scope: Scope,
  scenario: Scenario,
  context: Context,
  example_tags: [Tag],
  supplied: Values,
) -> Case {
  claim if succeeds {
    is_case_of(result, scope, scenario, context, example_tags, supplied)
  }

  claim if fails error {
    is_case_stranded(scope, scenario, error)
      or (context is :outline(example)
        and is_outline_blamed(scenario, error, example.values.keys(), supplied))
  }

  var steps = List<Step>()
  add_steps(edit steps, scope.feature.background, :background, supplied)
  add_steps(edit steps, scope.rule_background(), :background, supplied)
  add_steps(edit steps, scenario.steps, context, supplied)

  Case {
    feature: scope.feature.name,
    rule: scope.rule?.name,
    name: render(scenario.name, context, supplied),
    description: scenario.description,
    position: scenario.position,
    example: if context is :outline(example) { example } else { none },
    tags: scope.feature.tags + scope.rule_tags() + scenario.tags + example_tags,
    steps,
  }
}

fn add_steps(edit steps: List<Step>, written: [syntax.Step], context: Context, supplied: Values) {
  spec before = old steps

  claim if succeeds {
    steps.size == before.size + written.size and identical(steps[..before.size], before)
  }

  claim if succeeds { has_steps_at(steps, before.size, written, context, supplied) }
  claim if fails error {
    (before.size == 0 and is_stranded(written, error))
      or (context is :outline(example)
        and is_step_blamed(written, error, example.values.keys(), supplied))
  }

  steps.reserve(written.size)
  for step in written {
    kind = kind_of(step.role, steps.last()?.kind) else fail error_at(step.position, :no_step_before)
    steps.push(Step {
      kind,
      keyword: step.keyword,
      text: render(step.text, context, supplied),
      position: step.position,
      is_background: context is :background,
      attachment: step.attachment.map(
        attachment => render_attachment(attachment, context, supplied)
      ),
    })
  }
}

// Returns none for a conjunction that has nothing to continue.
fn kind_of(role: StepRole, previous: Kind?) -> Kind? {
  match role {
    :given => :given
    :when => :when
    :then => :then
    :conjunction => previous
    :bullet => previous else :unspecified
  }
}

fn render_attachment(
  attachment: syntax.Attachment,
  context: Context,
  supplied: Values,
) -> Attachment {
  claim if succeeds { is_attachment_of(result, attachment, context, supplied) }
  claim if fails error {
    context is :outline(example)
      and is_attachment_blamed(attachment, error, example.values.keys(), supplied)
  }

  match attachment {
    :data_table(rows) => :data_table(rows.map(row => render_row(row, context, supplied)))
    :text_block(block) => :text_block(TextBlock {
      media_type: render(block.media_type, context, supplied),
      text: render(block.text, context, supplied),
      position: block.position,
    })
  }
}

fn render_row(row: syntax.TemplateRow, context: Context, supplied: Values) -> Row {
  claim if succeeds { is_row_of(result, row, context, supplied) }
  claim if fails error {
    context is :outline(example) and is_row_blamed(row, error, example.values.keys(), supplied)
  }

  Row { cells: row.cells.map(cell => render(cell, context, supplied)), position: row.position }
}

fn render(template: Template, context: Context, supplied: Values) -> Text {
  claim if succeeds { is_text_of(result, template, context, supplied) }
  claim if fails error {
    context is :outline(example) and template.is_blamed(error, example.values.keys(), supplied)
  }

  if context is :outline(example) {
    template.fill(example.values, supplied)
  } else {
    template.fill_supplied(supplied)
  }
}
