// The size of a file's cases, as README.md defines it. None of this is compiled.

import ./cases { Attachment, Case, Example, Row, Step }
import ./errors { Error }
import ./expansion { Origin, Scope }
import ./source { Position }
import ./syntax { Scenario }
import ./templates { Piece, Template, Values }

// However the cases are built, they're within the limit.
pub spec fn would_fit(origins: [Origin], limit: Int, supplied: Values) -> Bool {
  every all: List<Case> {
    if expansion.are_cases_of(all, origins, supplied) { is_within(all, origins, limit, supplied) }
  }
}

// The error gives the limit, the cases really are over it, and it points at the first that is.
pub spec fn is_size_blamed(origins: [Origin], limit: Int, error: Error, supplied: Values) -> Bool {
  error.problem is :too_large(given)
    and given == limit
    and would_go_over_at(error.position, origins, limit, supplied)
}

pub spec fn would_go_over_at(
  position: Position,
  origins: [Origin],
  limit: Int,
  supplied: Values,
) -> Bool {
  every all: List<Case> {
    if expansion.are_cases_of(all, origins, supplied) {
      not is_within(all, origins, limit, supplied) and any index in 0..all.size {
        is_first_over(index, all, origins, limit, supplied)
          and cases.source_of(all[index]) == position
      }
    }
  }
}

pub spec fn is_first_over(
  index: Int,
  all: [Case],
  origins: [Origin],
  limit: Int,
  supplied: Values,
) -> Bool {
  0 <= index < min(all.size, origins.size)
    and total_size(all[..index], origins[..index], supplied) <= limit
    and total_size(all[..index + 1], origins[..index + 1], supplied) > limit
}

pub spec fn is_within(all: [Case], origins: [Origin], limit: Int, supplied: Values) -> Bool {
  total_size(all, origins, supplied) <= limit
}

// A case doesn't show how many placeholders were filled in it, so those are counted in its origin.
pub spec fn total_size(all: [Case], origins: [Origin], supplied: Values) -> Int {
  all.sum(case => held_size(case)) + 100 * origins.sum(origin => fill_count(origin, supplied))
}

pub spec fn held_size(case: Case) -> Int {
  100
    + case.feature.size
    + (case.rule?.size else 0)
    + case.name.size
    + case.description.size
    + case.tags.sum(tag => 100 + tag.name.size)
    + (if case.example is some(example) { held_by_example(example) } else { 0 })
    + case.steps.sum(step => held_by_step(step))
}

pub spec fn held_by_example(example: Example) -> Int {
  example.table_name.size
    + example.values.entry_list().sum(entry => 100 + entry.key.size + entry.value.size)
}

pub spec fn held_by_step(step: Step) -> Int {
  100 + step.keyword.size + step.text.size + held_by_attachment(step.attachment)
}

pub spec fn held_by_attachment(attachment: Attachment?) -> Int {
  match attachment {
    some(:data_table(rows)) => rows.sum(row => held_by_row(row))
    some(:text_block(block)) => block.text.size + block.media_type.size
    none => 0
  }
}

pub spec fn held_by_row(row: Row) -> Int { 100 + row.cells.sum(cell => 100 + cell.size) }

pub spec fn fill_count(origin: Origin, supplied: Values) -> Int {
  claim result >= 0

  match origin {
    :plain(scope, scenario) =>
      background_fills(scope, supplied) + count_supplied(names_in_scenario(scenario), supplied)
    :row(scope, outline, _, _) =>
      background_fills(scope, supplied) + names_in_scenario(outline).size
  }
}

pub spec fn background_fills(scope: Scope, supplied: Values) -> Int {
  rule_steps = if scope.rule is some(rule) { rule.background } else { [] }
  count_supplied(names_in_steps(scope.feature.background), supplied)
    + count_supplied(names_in_steps(rule_steps), supplied)
}

pub spec fn count_supplied(names: [Text], supplied: Values) -> Int {
  names.count(name => supplied.has(name))
}

// The name of each placeholder, as many times as it's written.
pub spec fn names_in_scenario(scenario: Scenario) -> [Text] {
  names_in(scenario.name) + names_in_steps(scenario.steps)
}

pub spec fn names_in_steps(steps: [syntax.Step]) -> [Text] {
  steps.flat_map(step => names_in_step(step))
}

pub spec fn names_in_step(step: syntax.Step) -> [Text] {
  names_in(step.text) + match step.attachment {
    some(:data_table(rows)) => rows.flat_map(row => names_in_row(row))
    some(:text_block(block)) => names_in(block.media_type) + names_in(block.text)
    none => []
  }
}

pub spec fn names_in_row(row: syntax.TemplateRow) -> [Text] {
  row.cells.flat_map(cell => names_in(cell))
}

pub spec fn names_in(template: Template) -> [Text] {
  template.pieces.flat_map(piece => name_in(piece))
}

pub spec fn name_in(piece: Piece) -> [Text] {
  if piece is :placeholder(name, _) { [name] } else { [] }
}
