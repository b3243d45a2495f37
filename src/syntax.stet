// A file as it was written, before it's expanded into cases.

import ./keywords { StepRole }
import ./source { Position }

pub data Feature { name: Text, scenarios: List<Scenario> }

pub data Scenario { name: Text, description: Text, position: Position, steps: List<Step> }

pub data Step { role: StepRole, keyword: Text, text: Text, position: Position }
