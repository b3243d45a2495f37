// Turns a file's syntax tree into a flat list of cases.

part expansion_rules

import ./cases { Attachment, Case, Example, Kind, Row, Step, Tag, TextBlock }
import ./errors { Error, error_at }
import ./keywords { StepRole }
import ./syntax { Examples, Feature, Group, Scenario }
import ./templates { Template, Values }

// What a scenario inherits from the feature and the rule that enclose it.
data Scope { feature: Text, rule: Text?, tags: List<Tag>, background: List<Step> }

// Where some text was written. Only in an outline are its placeholders filled.
type Context = background | scenario | outline(Example)

pub fn expand(feature: Feature) -> List<Case> {
  top = enter(
    Scope { feature: feature.top.name, rule: none, tags: [], background: [] },
    feature.top,
    none,
  )
  var all = expand_scenarios(top, feature.top.scenarios)
  for rule in feature.rules {
    all.append(expand_scenarios(enter(top, rule, rule.name), rule.scenarios))
  }

  all
}

fn enter(outer: Scope, group: Group, take rule: Text?) -> Scope {
  background = followed_by(outer.background, group.background, :background)
  Scope { feature: outer.feature, rule, tags: outer.tags + group.tags, background }
}

fn expand_scenarios(scope: Scope, scenarios: [Scenario]) -> List<Case> {
  var all = List<Case>()
  for scenario in scenarios {
    if scenario.examples.is_empty() { all.push(make_case(scope, scenario, :scenario, [])) }
    for examples in scenario.examples { all.append(expand_examples(scope, scenario, examples)) }
  }

  all
}

fn expand_examples(scope: Scope, outline: Scenario, examples: Examples) -> List<Case> {
  claim if succeeds {
    result.size == examples.rows.size and every index, case in result {
      is_case_of_row(case, scope, outline, examples, examples.rows[index])
    }
  }

  // Filling the outline from the header finds an unknown placeholder even if there are no rows.
  _ = case_of_row(scope, outline, examples, examples.header)

  examples.rows.map(row => case_of_row(scope, outline, examples, row))
}

fn case_of_row(scope: Scope, outline: Scenario, examples: Examples, row: Row) -> Case {
  proved require row.cells.size == examples.header.cells.size
  claim if succeeds { is_case_of_row(result, scope, outline, examples, row) }

  example = Example {
    table_name: examples.name,
    values: values_of(examples, row),
    position: row.position,
  }

  make_case(scope, outline, :outline(example), examples.tags)
}

fn values_of(examples: Examples, row: Row) -> Values {
  proved require row.cells.size == examples.header.cells.size
  claim are_values_of(result, examples.header, row)

  var values = Values()
  for index, column in examples.header.cells { values[column] = row.cells[index] }
  values
}

fn make_case(scope: Scope, scenario: Scenario, context: Context, example_tags: [Tag]) -> Case {
  claim if succeeds { is_case_of(result, scope, scenario, context, example_tags) }

  Case {
    feature: scope.feature,
    rule: scope.rule,
    name: render(scenario.name, context),
    description: scenario.description,
    position: scenario.position,
    example: if context is :outline(example) { example } else { none },
    tags: scope.tags + scenario.tags + example_tags,
    steps: followed_by(scope.background, scenario.steps, context),
  }
}

// Returns the steps that come before, and then the written ones made concrete.
fn followed_by(before: [Step], written: [syntax.Step], context: Context) -> List<Step> {
  claim if succeeds { are_steps_of(result, before, written, context) }
  claim if fails error { are_steps_blamed(before, written, context, error) }

  var steps = copy before
  for step in written {
    kind = kind_of(step.role, steps.last()?.kind) else fail error_at(step.position, :no_step_before)
    steps.push(Step {
      kind,
      keyword: step.keyword,
      text: render(step.text, context),
      position: step.position,
      is_background: context is :background,
      attachment: step.attachment.map(attachment => render_attachment(attachment, context)),
    })
  }

  steps
}

// Returns none for a conjunction that has nothing to continue.
fn kind_of(role: StepRole, previous: Kind?) -> Kind? {
  match role {
    :given => :given
    :when => :when
    :then => :then
    :conjunction => previous
    :bullet => previous else :unspecified
  }
}

fn render_attachment(attachment: syntax.Attachment, context: Context) -> Attachment {
  claim if succeeds { is_attachment_of(result, attachment, context) }
  claim if fails error { is_attachment_blamed(attachment, context, error) }

  match attachment {
    :data_table(rows) => :data_table(rows.map(row => render_row(row, context)))
    :text_block(block) => :text_block(TextBlock {
      media_type: render(block.media_type, context),
      text: render(block.text, context),
      position: block.position,
    })
  }
}

fn render_row(row: syntax.TemplateRow, context: Context) -> Row {
  claim if succeeds { is_row_of(result, row, context) }
  claim if fails error {
    any cell in row.cells { is_blamed(cell, context, error) }
  }

  Row { cells: row.cells.map(cell => render(cell, context)), position: row.position }
}

fn render(template: Template, context: Context) -> Text {
  claim if succeeds { is_text_of(result, template, context) }
  claim if fails error { is_blamed(template, context, error) }

  if context is :outline(example) { template.fill(example.values) } else { template.plain }
}
