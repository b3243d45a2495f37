// Turns a file's syntax tree into a flat list of cases.

import ./cases { Case, Kind, Step }
import ./errors { error_at }
import ./keywords { StepRole }
import ./syntax { Feature }

pub fn expand(feature: Feature) -> List<Case> {
  feature.scenarios.map(scenario => Case {
    feature: feature.name,
    name: scenario.name,
    description: scenario.description,
    position: scenario.position,
    steps: concrete_steps(scenario.steps),
  })
}

fn concrete_steps(written: [syntax.Step]) -> List<Step> {
  var steps = List<Step>()
  for step in written {
    kind = kind_of(step.role, steps.last()?.kind) else fail error_at(step.position, :no_step_before)
    steps.push(Step { kind, keyword: step.keyword, text: step.text, position: step.position })
  }

  steps
}

// Returns none for a conjunction that has nothing to continue.
fn kind_of(role: StepRole, previous: Kind?) -> Kind? {
  match role {
    :given => :given
    :when => :when
    :then => :then
    :conjunction => previous
    :bullet => previous else :unspecified
  }
}
