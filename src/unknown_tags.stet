// Finds the tags of an expression that no case has, since they may be misspelled.

part proofs/unknown_tags

import ./cases { Tag }
import ./expansion { Origin, Scope }
import ./syntax { Examples, Feature, Group, Scenario }
import ./tag_expressions { TagExpression }

// They're listed once each, in the expression's order. A tag that's only written above headings
// with no cases is among them.
pub fn find(expression: TagExpression, feature: Feature) -> List<Text> {
  claim are_unknown_tags(result, expression, expansion.origins_in_feature(feature))

  var unknown = copy expression.tags
  if feature.has_cases() { cross_off(edit unknown, feature.top.tags) }
  cross_off_group(edit unknown, feature.top)
  for rule in feature.rules { cross_off_group(edit unknown, rule) }

  prove every name: Text {
    unknown.has(name) == (expression.tags.has(name) and not is_used_in_feature(name, feature))
  }

  prove every name: Text {
    is_on_a_case(name, expansion.origins_in_feature(feature)) == is_used_in_feature(name, feature)
  } by {
    feature_agrees(name, feature)
  }

  proof filter_same(
    expression.tags.keys(),
    name => unknown.has(name),
    name => not is_on_a_case(name, expansion.origins_in_feature(feature)),
  )
  expression.tags.keys().filter(name => unknown.has(name))
}

pub spec fn are_unknown_tags(names: [Text], expression: TagExpression, origins: [Origin]) -> Bool {
  names == expression.tags.keys().filter(name => not is_on_a_case(name, origins))
}

spec fn is_on_a_case(name: Text, origins: [Origin]) -> Bool {
  any origin in origins { is_among(name, expansion.tags_of(origin)) }
}

spec fn is_among(name: Text, tags: [Tag]) -> Bool {
  any tag in tags { tag.name == name }
}

fn cross_off_group(edit unknown: Set<Text>, group: Group) {
  claim every name: Text {
    unknown.has(name) == ((old unknown).has(name) and not is_used_in_group(name, group))
  }

  if group.has_cases() { cross_off(edit unknown, group.tags) }
  for scenario in group.scenarios { cross_off_scenario(edit unknown, scenario) }
}

fn cross_off_scenario(edit unknown: Set<Text>, scenario: Scenario) {
  claim every name: Text {
    unknown.has(name) == ((old unknown).has(name) and not is_used_in_scenario(name, scenario))
  }

  if scenario.has_cases() { cross_off(edit unknown, scenario.tags) }
  for examples in scenario.examples {
    if not examples.rows.is_empty() { cross_off(edit unknown, examples.tags) }
  }
}

fn cross_off(edit unknown: Set<Text>, tags: [Tag]) {
  claim every name: Text {
    unknown.has(name) == ((old unknown).has(name) and not is_among(name, tags))
  }

  for tag in tags { unknown.swap_remove(tag.name) }
}
