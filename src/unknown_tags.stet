// Finds the tags of an expression that no case has, since they may be misspelled.

import ./cases { Tag }
import ./syntax { Feature, Group, Scenario }
import ./tag_expressions { TagExpression }

// They're listed once each, in the expression's order. A tag that's only written above headings
// with no cases is among them.
pub fn find(expression: TagExpression, feature: Feature) -> List<Text> {
  var unknown = copy expression.tags
  if feature.case_count() > 0 { cross_off(edit unknown, feature.top.tags) }
  cross_off_group(edit unknown, feature.top)
  for rule in feature.rules { cross_off_group(edit unknown, rule) }
  expression.tags.keys().filter(name => unknown.has(name))
}

fn cross_off_group(edit unknown: Set<Text>, group: Group) {
  if group.case_count() > 0 { cross_off(edit unknown, group.tags) }
  for scenario in group.scenarios { cross_off_scenario(edit unknown, scenario) }
}

fn cross_off_scenario(edit unknown: Set<Text>, scenario: Scenario) {
  if scenario.case_count() > 0 { cross_off(edit unknown, scenario.tags) }
  for examples in scenario.examples {
    if not examples.rows.is_empty() { cross_off(edit unknown, examples.tags) }
  }
}

fn cross_off(edit unknown: Set<Text>, tags: [Tag]) {
  for tag in tags { unknown.swap_remove(tag.name) }
}
