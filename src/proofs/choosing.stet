// Shows that a case is the same whichever of its neighbors are kept.

part of choosing

spec fn Criteria.is_inherited(self, inherited: Inherited, tags: [Tag], lines: [Int]) -> Bool {
  @expression.sees_the_same(inherited.tags, tags) and inherited.is_listed == @lists_one_of(lines)
}

// All that a case depends on. An origin also has the scenarios, tables and rows beside it.
pub spec data Ingredients {
  feature: Group,
  rule: Group?,
  scenario: Scenario,
  example: ExampleIngredients?,
}

pub spec data ExampleIngredients { name: Text, tags: List<Tag>, header: Row, row: Row }

spec fn without_scenarios(group: Group) -> Group { Group { ..group, scenarios: [] } }

spec fn without_examples(scenario: Scenario) -> Scenario { Scenario { ..scenario, examples: [] } }

spec fn rule_of(scope: Scope) -> Group? {
  if scope.rule is some(rule) { without_scenarios(rule) } else { none }
}

spec fn ingredients_of(origin: Origin) -> Ingredients {
  match origin {
    :plain(scope, scenario) => Ingredients {
      feature: without_scenarios(scope.feature),
      rule: rule_of(scope),
      scenario: without_examples(scenario),
      example: none,
    }
    :row(scope, outline, examples, row) => Ingredients {
      feature: without_scenarios(scope.feature),
      rule: rule_of(scope),
      scenario: without_examples(outline),
      example: ExampleIngredients {
        name: examples.name,
        tags: examples.tags,
        header: examples.header,
        row,
      },
    }
  }
}

pub spec fn are_alike(one: [Origin], other: [Origin]) -> Bool {
  identical(one.map(origin => ingredients_of(origin)), other.map(origin => ingredients_of(origin)))
}

pub spec fn Criteria.are_kept(self, kept: [Origin], all: [Origin]) -> Bool {
  are_alike(kept, all.filter(origin => @are_met_by(origin)))
}

spec fn is_same_scope(one: Scope, other: Scope) -> Bool {
  identical(without_scenarios(one.feature), without_scenarios(other.feature))
    and identical(rule_of(one), rule_of(other))
}

proof fn rows_are_filtered(
  criteria: Criteria,
  scope: Scope,
  outline: Scenario,
  examples: Examples,
  rows: [Row],
) {
  require every row in rows {
    criteria.are_met_by(:row(scope, outline, examples, row))
      == criteria.owners.has(row.position.line)
  }

  claim identical(
    rows
      .map(row => Origin.row(scope, outline, examples, row))
      .filter(origin => criteria.are_met_by(origin)),
    rows
      .filter(row => criteria.owners.has(row.position.line))
      .map(row => Origin.row(scope, outline, examples, row)),
  )

  if rows.size > 0 {
    rows_are_filtered(criteria, scope, outline, examples, rows[..rows.size - 1])
  }
}

proof fn outline_is_replaced(
  scope: Scope,
  outline: Scenario,
  other_scope: Scope,
  other: Scenario,
  tables: [Examples],
) {
  require is_same_scope(scope, other_scope),
    identical(without_examples(outline), without_examples(other))
  claim are_alike(
    expansion.origins_in_outline(scope, outline, tables),
    expansion.origins_in_outline(other_scope, other, tables),
  )

  if tables.last() is some(last) {
    outline_is_replaced(scope, outline, other_scope, other, tables[..tables.size - 1])
  }
}

proof fn scope_is_replaced(scope: Scope, other: Scope, scenarios: [Scenario]) {
  require is_same_scope(scope, other)
  claim are_alike(
    expansion.origins_in_group(scope, scenarios),
    expansion.origins_in_group(other, scenarios),
  )
  claim every error: Error, supplied: Values {
    expansion.is_group_blamed(scope, scenarios, error, supplied)
      == expansion.is_group_blamed(other, scenarios, error, supplied)
  }

  if scenarios.last() is some(last) {
    scope_is_replaced(scope, other, scenarios[..scenarios.size - 1])
    outline_is_replaced(scope, last, other, last, last.examples)
  }
}

pub proof fn give_the_same_cases(one: [Origin], other: [Origin], supplied: Values) {
  require are_alike(one, other)
  claim one.size == other.size
  claim every all: List<Case> {
    expansion.are_cases_of(all, one, supplied) == expansion.are_cases_of(all, other, supplied)
  }

  claim identical(
    one.map(origin => size_rules.fill_count(origin, supplied)),
    other.map(origin => size_rules.fill_count(origin, supplied)),
  )
}
