// What a test runner gets. These types own their text, so they outlive the file's contents.

import ./source { Position }

// One test to run.
pub data Case {
  feature: Text,
  rule: Text?,
  name: Text,
  description: Text,   // The free text under the scenario's heading, with each line trimmed.
  position: Position,  // Of the scenario's keyword.
  steps: List<Step>,   // The feature's background, then the rule's, then the scenario's own.
}

// A step is unspecified if it begins with a bullet, and no Given, When or Then comes before it.
pub type Kind = given | when | then | unspecified

pub data Step {
  kind: Kind,
  keyword: Text,  // As it was written, such as "And".
  text: Text,
  position: Position,  // Of the keyword.
  is_background: Bool,
}
