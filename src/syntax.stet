// A file as it was written, before it's expanded into cases.

import ./cases { Attachment, Tag }
import ./keywords { StepRole }
import ./source { Position }

pub data Feature { top: Group, rules: List<Group> }

// Scenarios with what they share: a rule, or the part of a feature above its first rule.
pub data Group { name: Text, tags: List<Tag>, background: List<Step>, scenarios: List<Scenario> }

pub data Scenario {
  name: Text,
  description: Text,
  position: Position,
  tags: List<Tag>,
  steps: List<Step>,
}

pub data Step {
  role: StepRole,
  keyword: Text,
  text: Text,
  position: Position,
  attachment: Attachment?,
}
