// Shows that a case has a tag just if it's above a heading that has cases.

part of unknown_tags

spec fn is_used_in_feature(name: Text, feature: Feature) -> Bool {
  (feature.has_cases() and is_among(name, feature.top.tags))
    or is_used_in_group(name, feature.top)
    or any rule in feature.rules { is_used_in_group(name, rule) }
}

spec fn is_used_in_group(name: Text, group: Group) -> Bool {
  (group.has_cases() and is_among(name, group.tags))
    or any scenario in group.scenarios { is_used_in_scenario(name, scenario) }
}

spec fn is_used_in_scenario(name: Text, scenario: Scenario) -> Bool {
  (scenario.has_cases() and is_among(name, scenario.tags)) or any examples in scenario.examples {
    examples.rows.size > 0 and is_among(name, examples.tags)
  }
}

proof fn tables_agree(name: Text, scope: Scope, outline: Scenario, tables: [Examples]) {
  claim is_on_a_case(name, expansion.origins_in_outline(scope, outline, tables))
    == any examples in tables {
      examples.rows.size > 0
        and (is_among(name, expansion.tags_of_scope(scope))
          or is_among(name, outline.tags)
          or is_among(name, examples.tags))
    }

  if tables.last() is some(last) {
    tables_agree(name, scope, outline, tables[..tables.size - 1])
    table_agrees(name, scope, outline, last)
  }
}

proof fn table_agrees(name: Text, scope: Scope, outline: Scenario, examples: Examples) {
  spec origins = expansion.origins_in_table(scope, outline, examples)

  claim is_on_a_case(name, origins)
    == (examples.rows.size > 0
      and (is_among(name, expansion.tags_of_scope(scope))
        or is_among(name, outline.tags)
        or is_among(name, examples.tags)))
}

proof fn scenario_agrees(name: Text, scope: Scope, scenario: Scenario) {
  claim is_on_a_case(name, expansion.origins_in_scenario(scope, scenario))
    == (is_used_in_scenario(name, scenario)
      or (scenario.has_cases() and is_among(name, expansion.tags_of_scope(scope))))

  tables_agree(name, scope, scenario, scenario.examples)
}

proof fn scenarios_agree(name: Text, scope: Scope, scenarios: [Scenario]) {
  claim is_on_a_case(name, expansion.origins_in_group(scope, scenarios))
    == any scenario in scenarios {
      is_used_in_scenario(name, scenario)
        or (scenario.has_cases() and is_among(name, expansion.tags_of_scope(scope)))
    }

  if scenarios.last() is some(last) {
    scenarios_agree(name, scope, scenarios[..scenarios.size - 1])
    scenario_agrees(name, scope, last)
  }
}

proof fn rules_agree(name: Text, top: Group, rules: [Group]) {
  claim is_on_a_case(name, expansion.origins_in_rules(top, rules)) == any rule in rules {
    is_used_in_group(name, rule) or (rule.has_cases() and is_among(name, top.tags))
  }

  if rules.last() is some(last) {
    rules_agree(name, top, rules[..rules.size - 1])
    scenarios_agree(name, Scope { feature: top, rule: last }, last.scenarios)
  }
}

proof fn feature_agrees(name: Text, feature: Feature) {
  claim is_on_a_case(name, expansion.origins_in_feature(feature))
    == is_used_in_feature(name, feature)

  scenarios_agree(name, Scope { feature: feature.top, rule: none }, feature.top.scenarios)
  rules_agree(name, feature.top, feature.rules)
}
