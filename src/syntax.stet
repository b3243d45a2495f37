// A file as it was written, before it's expanded into cases.

import ./cases { Row, Tag }
import ./keywords { StepRole }
import ./source { Position }
import ./templates { Template }

pub data Feature { top: Group, rules: List<Group> }

// Scenarios with what they share: a rule, or the part of a feature above its first rule.
pub data Group { name: Text, tags: List<Tag>, background: List<Step>, scenarios: List<Scenario> }

// It's an outline if it has examples.
pub data Scenario {
  name: Template,
  description: Text,
  position: Position,
  tags: List<Tag>,
  steps: List<Step>,
  examples: List<Examples>,
}

pub data Examples { name: Text, tags: List<Tag>, header: Row, rows: List<Row> }
  where every row in rows { row.cells.size == header.cells.size }

pub data Step {
  role: StepRole,
  keyword: Text,
  text: Template,
  position: Position,
  attachment: Attachment?,
}

pub type Attachment = data_table(List<TemplateRow>) | text_block(TextBlock)

pub data TemplateRow { cells: List<Template>, position: Position }

pub data TextBlock { text: Template, media_type: Template, position: Position }
