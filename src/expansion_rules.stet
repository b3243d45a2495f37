// What expansion has to produce, in the terms that its claims use. None of this is compiled.

part of expansion

pub spec fn is_expansion_of(all: [Case], feature: Feature, supplied: Values) -> Bool {
  are_cases_of(all, origins_in_feature(feature), supplied)
}

// What a case is made from.
pub spec type Origin = plain(Scope, Scenario) | row(Scope, Scenario, Examples, Row)

// The tags of the headings that enclose it.
pub spec fn tags_of(origin: Origin) -> [Tag] {
  match origin {
    :plain(scope, scenario) => tags_of_scope(scope) + scenario.tags
    :row(scope, outline, examples, _) => tags_of_scope(scope) + outline.tags + examples.tags
  }
}

pub spec fn tags_of_scope(scope: Scope) -> [Tag] {
  scope.feature.tags + if scope.rule is some(rule) { rule.tags } else { [] }
}

// One origin for each plain scenario and each row of examples, in the order of the file.
pub spec fn origins_in_feature(feature: Feature) -> [Origin] {
  origins_in_group(Scope { feature: feature.top, rule: none }, feature.top.scenarios)
    + origins_in_rules(feature.top, feature.rules)
}

pub spec fn origins_in_rules(top: Group, rules: [Group]) -> [Origin] {
  rules.flat_map(rule => origins_in_group(Scope { feature: top, rule }, rule.scenarios))
}

pub spec fn origins_in_group(scope: Scope, scenarios: [Scenario]) -> [Origin] {
  scenarios.flat_map(scenario => origins_in_scenario(scope, scenario))
}

pub spec fn origins_in_scenario(scope: Scope, scenario: Scenario) -> [Origin] {
  if scenario.examples.size == 0 {
    [:plain(scope, scenario)]
  } else {
    origins_in_outline(scope, scenario, scenario.examples)
  }
}

pub spec fn origins_in_outline(scope: Scope, outline: Scenario, tables: [Examples]) -> [Origin] {
  tables.flat_map(examples => origins_in_table(scope, outline, examples))
}

pub spec fn origins_in_table(scope: Scope, outline: Scenario, examples: Examples) -> [Origin] {
  examples.rows.map(row => Origin.row(scope, outline, examples, row))
}

pub spec fn are_cases_of(all: [Case], origins: [Origin], supplied: Values) -> Bool {
  all.size == origins.size
    and every index, case in all { comes_from(case, origins[index], supplied) }
}

pub spec fn comes_from(case: Case, origin: Origin, supplied: Values) -> Bool {
  match origin {
    :plain(scope, scenario) =>
      case.example is none and is_case_of(case, scope, scenario, :scenario, [], supplied)
    :row(scope, outline, examples, row) =>
      is_case_of_row(case, scope, outline, examples, row, supplied)
  }
}

spec fn is_case_of_row(
  case: Case,
  scope: Scope,
  outline: Scenario,
  examples: Examples,
  row: Row,
  supplied: Values,
) -> Bool {
  case.example is some(example)
    and example.position == row.position
    and example.table_name == examples.name
    and are_values_of(example.values, examples.header, row)
    and is_case_of(case, scope, outline, :outline(example), examples.tags, supplied)
}

// The names are exactly those of the columns, in their order, and each gives the cell below it.
pub spec fn are_values_of(row_values: Values, header: Row, row: Row) -> Bool {
  row.cells.size == header.cells.size
    and (every index, column in header.cells { row_values.get(column) == row.cells[index] })
    and row_values.keys() == header.cells
}

pub spec fn is_case_of(
  case: Case,
  scope: Scope,
  scenario: Scenario,
  context: Context,
  example_tags: [Tag],
  supplied: Values,
) -> Bool {
  rule_tags = if scope.rule is some(rule) { rule.tags } else { [] }
  rule_steps = if scope.rule is some(rule) { rule.background } else { [] }
  rule_start = scope.feature.background.size
  own_start = rule_start + rule_steps.size

  case.position == scenario.position
    and case.feature == scope.feature.name
    and case.rule == scope.rule?.name
    and is_text_of(case.name, scenario.name, context, supplied)
    and case.description == scenario.description
    and case.tags == scope.feature.tags + rule_tags + scenario.tags + example_tags
    and case.steps.size == own_start + scenario.steps.size
    and has_steps_at(case.steps, 0, scope.feature.background, :background, supplied)
    and has_steps_at(case.steps, rule_start, rule_steps, :background, supplied)
    and has_steps_at(case.steps, own_start, scenario.steps, context, supplied)
}

// From `start` on, there's a step for each one that was written.
pub spec fn has_steps_at(
  steps: [Step],
  start: Int,
  written: [syntax.Step],
  context: Context,
  supplied: Values,
) -> Bool {
  0 <= start <= steps.size - written.size and every index, step in written {
    is_step_of(steps[start + index], step, context, supplied)
      and has_right_kind(steps, start + index, step.role)
  }
}

spec fn has_right_kind(steps: [Step], index: Int, role: StepRole) -> Bool {
  require 0 <= index < steps.size

  kind = steps[index].kind
  match role {
    :given => kind is :given
    :when => kind is :when
    :then => kind is :then
    :conjunction => index > 0 and kind == steps[index - 1].kind
    :bullet => if index > 0 { kind == steps[index - 1].kind } else { kind is :unspecified }
  }
}

pub spec fn is_step_of(
  step: Step,
  written: syntax.Step,
  context: Context,
  supplied: Values,
) -> Bool {
  step.position == written.position
    and step.keyword == written.keyword
    and step.is_background == (context is :background)
    and is_text_of(step.text, written.text, context, supplied)
    and match (step.attachment, written.attachment) {
      (some(attachment), some(original)) =>
        is_attachment_of(attachment, original, context, supplied)
      (none, none) => true
      else => false
    }
}

spec fn is_attachment_of(
  attachment: Attachment,
  written: syntax.Attachment,
  context: Context,
  supplied: Values,
) -> Bool {
  match (attachment, written) {
    (:data_table(rows), :data_table(originals)) => rows.size == originals.size
      and every index, row in rows { is_row_of(row, originals[index], context, supplied) }
    (:text_block(block), :text_block(original)) => block.position == original.position
      and is_text_of(block.text, original.text, context, supplied)
      and is_text_of(block.media_type, original.media_type, context, supplied)
    else => false
  }
}

pub spec fn is_row_of(
  row: Row,
  written: syntax.TemplateRow,
  context: Context,
  supplied: Values,
) -> Bool {
  row.position == written.position
    and row.cells.size == written.cells.size
    and every index, cell in row.cells { is_text_of(cell, written.cells[index], context, supplied) }
}

pub spec fn is_text_of(text: Str, written: Template, context: Context, supplied: Values) -> Bool {
  if context is :outline(example) {
    written.fills_to(example.values, text, supplied)
  } else {
    written.fills_supplied_to(supplied, text)
  }
}

// The cases are the same, but for their names and the texts of their steps, cells and blocks.
pub spec fn differ_only_in_texts(all: [Case], others: [Case]) -> Bool {
  all.size == others.size and every index, case in all { is_case_like(case, others[index]) }
}

spec fn is_case_like(one: Case, other: Case) -> Bool {
  identical(Case { ..one, name: other.name, steps: other.steps }, other)
    and one.steps.size == other.steps.size
    and every index, step in one.steps { is_step_like(step, other.steps[index]) }
}

spec fn is_step_like(one: Step, other: Step) -> Bool {
  identical(Step { ..one, text: other.text, attachment: other.attachment }, other)
    and match (one.attachment, other.attachment) {
      (some(:data_table(rows)), some(:data_table(others))) => rows.size == others.size
        and every index, row in rows {
          row.position == others[index].position and row.cells.size == others[index].cells.size
        }
      (some(:text_block(block)), some(:text_block(another))) => block.position == another.position
      (none, none) => true
      else => false
    }
}

// The rest says when an error is justified, so that a good file can't be refused.

pub spec fn is_mistake_in(feature: Feature, error: Error, supplied: Values) -> Bool {
  is_group_blamed(
    Scope { feature: feature.top, rule: none },
    feature.top.scenarios,
    error,
    supplied,
  )
    or any rule in feature.rules {
      is_group_blamed(Scope { feature: feature.top, rule }, rule.scenarios, error, supplied)
    }
}

pub spec fn is_group_blamed(
  scope: Scope,
  scenarios: [Scenario],
  error: Error,
  supplied: Values,
) -> Bool {
  any scenario in scenarios { is_scenario_blamed(scope, scenario, error, supplied) }
}

// The error points at an And that would be a case's first step, or at a placeholder that has no
// value in one of the outline's tables.
pub spec fn is_scenario_blamed(
  scope: Scope,
  scenario: Scenario,
  error: Error,
  supplied: Values,
) -> Bool {
  is_case_stranded(scope, scenario, error) or any examples in scenario.examples {
    is_outline_blamed(scenario, error, examples.header.cells, supplied)
  }
}

spec fn is_case_stranded(scope: Scope, scenario: Scenario, error: Error) -> Bool {
  rule_steps = if scope.rule is some(rule) { rule.background } else { [] }
  is_stranded(scope.feature.background + rule_steps + scenario.steps, error)
}

spec fn is_stranded(written: [syntax.Step], error: Error) -> Bool {
  written.size > 0
    and written[0].role is :conjunction
    and error.position == written[0].position
    and error.problem is :no_step_before
}

spec fn is_outline_blamed(
  outline: Scenario,
  error: Error,
  columns: [Text],
  supplied: Values,
) -> Bool {
  outline.name.is_blamed(error, columns, supplied)
    or is_step_blamed(outline.steps, error, columns, supplied)
}

spec fn is_step_blamed(
  written: [syntax.Step],
  error: Error,
  columns: [Text],
  supplied: Values,
) -> Bool {
  any step in written {
    step.text.is_blamed(error, columns, supplied)
      or (step.attachment is some(attachment)
        and is_attachment_blamed(attachment, error, columns, supplied))
  }
}

spec fn is_attachment_blamed(
  written: syntax.Attachment,
  error: Error,
  columns: [Text],
  supplied: Values,
) -> Bool {
  match written {
    :data_table(rows) => any row in rows { is_row_blamed(row, error, columns, supplied) }
    :text_block(block) => block.media_type.is_blamed(error, columns, supplied)
      or block.text.is_blamed(error, columns, supplied)
  }
}

spec fn is_row_blamed(
  written: syntax.TemplateRow,
  error: Error,
  columns: [Text],
  supplied: Values,
) -> Bool {
  any cell in written.cells { cell.is_blamed(error, columns, supplied) }
}
