// What a test runner gets. These types own their text, so they outlive the file's contents.

import ./source { Position }

// The cases that a caller chose from one file.
pub data Choice {
  cases: List<Case>,
  left_out: Int,  // How many of the file's cases weren't chosen.

  // The expression's tags that no case of the file has, chosen or not, once each and in its order.
  unknown_tags: List<Text>,
}

// One test to run.
pub data Case {
  feature: Text,
  rule: Text?,
  name: Text,
  description: Text,   // The free text under its heading, if that's allowed. Each line is trimmed.
  position: Position,  // Of the scenario's keyword.
  example: Example?,   // It's none unless the case comes from an outline.
  tags: List<Tag>,     // The outermost first. One that was written twice is here twice.
  steps: List<Step>,   // The feature's background, then the rule's, then the scenario's own.
}

// The name includes its @, as in `case.has_tag("@smoke")`.
pub fn Case.has_tag(self, name: Str) -> Bool { @tags.any(tag => tag.name == name) }

// What a case was written as: its row, or else its scenario.
internal spec fn source_of(case: Case) -> Position { case.example?.position else case.position }

// The row that an outline was filled from.
pub data Example {
  table_name: Text,         // What follows "Examples:".
  values: Map<Text, Text>,  // By the names of the columns, in their order.
  position: Position,
}

pub data Tag { name: Text, position: Position }

// A step is unspecified if it begins with a bullet, and no Given, When or Then comes before it.
pub type Kind = given | when | then | unspecified

pub data Step {
  kind: Kind,
  keyword: Text,  // As it was written, such as "And".
  text: Text,
  position: Position,  // Of the keyword.
  is_background: Bool,
  attachment: Attachment? = none,
}

// Every row of a table has the same number of cells.
pub type Attachment = data_table(List<Row>) | text_block(TextBlock)

pub data Row { cells: List<Text>, position: Position }

pub data TextBlock {
  text: Text,          // Its lines are joined by LF, with none added after the last.
  media_type: Text,    // What follows the opening fence, such as "json". It may be empty.
  position: Position,  // Of the opening fence.
}
