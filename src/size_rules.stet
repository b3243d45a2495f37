// The size of a file's cases, as README.md defines it. None of this is compiled.

import ./cases { Attachment, Case, Example, Row, Step }
import ./expansion { Origin }
import ./syntax { Feature, Scenario }
import ./templates { Template }

pub spec fn is_within(all: [Case], feature: Feature, limit: Int) -> Bool {
  total_size(all, expansion.origins_in_feature(feature)) <= limit
}

// A case doesn't show how many placeholders were filled in it, so those are counted in its origin.
spec fn total_size(all: [Case], origins: [Origin]) -> Int {
  all.sum(case => held_size(case)) + 100 * origins.sum(origin => fill_count(origin))
}

pub spec fn held_size(case: Case) -> Int {
  100
    + case.feature.size
    + (case.rule?.size else 0)
    + case.name.size
    + case.description.size
    + case.tags.sum(tag => 100 + tag.name.size)
    + (if case.example is some(example) { held_by_example(example) } else { 0 })
    + case.steps.sum(step => held_by_step(step))
}

spec fn held_by_example(example: Example) -> Int {
  example.table_name.size
    + example.values.entry_list().sum(entry => 100 + entry.key.size + entry.value.size)
}

spec fn held_by_step(step: Step) -> Int {
  100 + step.keyword.size + step.text.size + held_by_attachment(step.attachment)
}

spec fn held_by_attachment(attachment: Attachment?) -> Int {
  match attachment {
    some(:data_table(rows)) => rows.sum(row => held_by_row(row))
    some(:text_block(block)) => block.text.size + block.media_type.size
    none => 0
  }
}

spec fn held_by_row(row: Row) -> Int { 100 + row.cells.sum(cell => 100 + cell.size) }

spec fn fill_count(origin: Origin) -> Int {
  if origin is :row(_, outline, _, _) { names_in_outline(outline).size } else { 0 }
}

// The name of each placeholder, as many times as it's written.
spec fn names_in_outline(outline: Scenario) -> [Text] {
  names_in(outline.name) + outline.steps.flat_map(step => names_in_step(step))
}

spec fn names_in_step(step: syntax.Step) -> [Text] {
  names_in(step.text) + match step.attachment {
    some(:data_table(rows)) => rows.flat_map(row => row.cells.flat_map(cell => names_in(cell)))
    some(:text_block(block)) => names_in(block.media_type) + names_in(block.text)
    none => []
  }
}

spec fn names_in(template: Template) -> [Text] {
  template.pieces.flat_map(piece => if piece is :placeholder(name, _) { [name] } else { [] })
}
