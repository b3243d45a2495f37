// Turns a file's syntax tree into a flat list of cases.

import ./cases { Case, Kind, Step, Tag }
import ./errors { error_at }
import ./keywords { StepRole }
import ./syntax { Feature, Group, Scenario }

// What a scenario inherits from the feature and the rule that enclose it.
data Scope { feature: Text, rule: Text?, tags: List<Tag>, background: List<Step> }

pub fn expand(feature: Feature) -> List<Case> {
  top = enter(
    Scope { feature: feature.top.name, rule: none, tags: [], background: [] },
    feature.top,
  )
  var all = expand_scenarios(top, feature.top.scenarios)
  for rule in feature.rules {
    all.append(expand_scenarios(enter(Scope { ..top, rule: rule.name }, rule), rule.scenarios))
  }

  all
}

fn enter(outer: Scope, group: Group) -> Scope {
  Scope {
    ..outer,
    tags: outer.tags + group.tags,
    background: followed_by(outer.background, group.background, true),
  }
}

fn expand_scenarios(scope: Scope, scenarios: [Scenario]) -> List<Case> {
  scenarios.map(scenario => Case {
    feature: scope.feature,
    rule: scope.rule,
    name: scenario.name,
    description: scenario.description,
    position: scenario.position,
    tags: scope.tags + scenario.tags,
    steps: followed_by(scope.background, scenario.steps, false),
  })
}

// Returns the steps that come before, and then the written ones made concrete.
fn followed_by(before: [Step], written: [syntax.Step], is_background: Bool) -> List<Step> {
  var steps = copy before
  for step in written {
    kind = kind_of(step.role, steps.last()?.kind) else fail error_at(step.position, :no_step_before)
    steps.push(Step {
      kind,
      keyword: step.keyword,
      text: step.text,
      position: step.position,
      is_background,
      attachment: step.attachment,
    })
  }

  steps
}

// Returns none for a conjunction that has nothing to continue.
fn kind_of(role: StepRole, previous: Kind?) -> Kind? {
  match role {
    :given => :given
    :when => :when
    :then => :then
    :conjunction => previous
    :bullet => previous else :unspecified
  }
}
