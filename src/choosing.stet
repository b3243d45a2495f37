// Cuts a file's syntax tree down to the cases that a caller chose, before any is measured or built.
//
// The expression is worked out once for each plain scenario and each table of examples, on just the
// tags that it names. So the work is at most the file's length times the expression's.

import ./cases { Tag }
import ./source { Position }
import ./syntax { Examples, Feature, Group, Scenario }
import ./tag_expressions { TagExpression }

// What the caller asked for.
pub data Criteria {
  expression: read TagExpression,
  owners: Set<Int>,  // The lines of the headings and rows that the list of lines chooses, if any.
}

// What a heading and those that enclose it give to every case below.
data Inherited {
  tags: Set<Text> = Set(),  // Only those that the expression names.
  is_listed: Bool = false,  // Whether the list of lines chooses one of those headings.
}

pub fn keep_chosen(feature: Feature, criteria: Criteria) -> Feature {
  top = feature.top
  inherited =
    criteria.inherit(Inherited { is_listed: criteria.owners.is_empty() }, top.tags, top.position)
  rules = feature.rules.map(
    rule => criteria.keep_in_group(rule, criteria.inherit(inherited, rule.tags, rule.position))
  )
  Feature { top: criteria.keep_in_group(top, inherited), rules }
}

fn Criteria.inherit(self, outer: Inherited, tags: [Tag], position: Position) -> Inherited {
  var inner = Inherited { ..outer, is_listed: outer.is_listed or @owners.has(position.line) }
  for tag in tags {
    if @expression.tags.has(tag.name) { inner.tags.add(tag.name) }
  }

  inner
}

fn Criteria.keep_in_group(self, group: Group, inherited: Inherited) -> Group {
  scenarios = group.scenarios.filter_map(scenario => @keep_scenario(scenario, inherited))
  Group { ..group, scenarios }
}

fn Criteria.keep_scenario(self, scenario: Scenario, outer: Inherited) -> Scenario? {
  inherited = @inherit(outer, scenario.tags, scenario.position)
  if scenario.examples.is_empty() {
    return if inherited.is_listed and @expression.is_true_of(inherited.tags) {
      scenario
    } else {
      none
    }
  }

  // An outline that was left with no tables would be taken for a plain scenario.
  examples = scenario.examples.filter_map(each => @keep_examples(each, inherited))
  if examples.is_empty() { none } else { Scenario { ..scenario, examples } }
}

fn Criteria.keep_examples(self, examples: Examples, outer: Inherited) -> Examples? {
  inherited = @inherit(outer, examples.tags, examples.position)
  if not @expression.is_true_of(inherited.tags) { return none }
  if inherited.is_listed { examples } else { examples.with_rows_on(@owners) }
}
