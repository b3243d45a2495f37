// A file as it was written, before it's expanded into cases.

import ./cases { Row, Tag }
import ./keywords { StepRole }
import ./source { Position }
import ./templates { Template }

pub data Feature { top: Group, rules: List<Group> }

pub fn Feature.has_cases(self) -> Bool { @top.has_cases() or @rules.any(rule => rule.has_cases()) }

// Scenarios with what they share: a rule, or the part of a feature above its first rule.
pub data Group {
  name: Text,
  position: Position,
  tags: List<Tag>,
  background: List<Step>,
  scenarios: List<Scenario>,
}

pub fn Group.has_cases(self) -> Bool { @scenarios.any(scenario => scenario.has_cases()) }

// It's an outline if it has examples.
pub data Scenario {
  name: Template,
  description: Text,
  position: Position,
  tags: List<Tag>,
  steps: List<Step>,
  examples: List<Examples>,
}

pub fn Scenario.has_cases(self) -> Bool {
  @examples.is_empty() or @examples.any(examples => not examples.rows.is_empty())
}

// All the text that a row of examples fills, from top to bottom.
pub fn Scenario.templates(self) -> List<read Template> {
  [@name] + @steps.flat_map(step => step.templates())
}

pub fn Scenario.block_texts(self) -> List<read Template> {
  var texts = List<read Template>()
  for step in @steps {
    if step.attachment is some(:text_block(block)) { texts.push(block.text) }
  }

  texts
}

pub type Examples {
  pub readonly name: Text,
  pub readonly position: Position,
  pub readonly tags: List<Tag>,
  pub readonly header: Row,
  pub readonly rows: List<Row>,
}
  claim is_table_of_values(@header, @rows)

pub fn Examples.new(
  name: Str,
  position: Position,
  tags: [Tag],
  take header: Row,
  take rows: List<Row>,
) -> Examples {
  proved require is_table_of_values(header, rows)

  Examples { name, position, tags, header, rows }
}

// The same examples, with only the rows that are on these lines.
pub fn Examples.with_rows_on(self, lines: Set<Int>) -> Examples {
  Examples { ..self, rows: @rows.filter(row => lines.has(row.position.line)) }
}

// Each row has exactly one value for each column's name.
pub spec fn is_table_of_values(header: Row, rows: [Row]) -> Bool {
  (every row in rows { row.cells.size == header.cells.size })
    and every later, name in header.cells { not header.cells[..later].has(name) }
}

pub data Step {
  role: StepRole,
  keyword: Text,
  text: Template,
  position: Position,
  attachment: Attachment?,
}

pub fn Step.templates(self) -> List<read Template> {
  match @attachment {
    some(:data_table(rows)) => [@text] + rows.flat_map(row => row.cells.map(cell => cell))
    some(:text_block(block)) => [@text, block.media_type, block.text]
    none => [@text]
  }
}

// Few steps have a block, so it's in a box, or every step would need room for one.
pub type Attachment = data_table(List<TemplateRow>) | text_block(Box<TextBlock>)

pub data TemplateRow { cells: List<Template>, position: Position }

pub data TextBlock { text: Template, media_type: Template, position: Position }
