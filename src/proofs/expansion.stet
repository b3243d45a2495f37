// Shows that the rules leave nothing about a case open, so two with the same origin are equal.

part of expansion

pub proof fn same_origin_same_case(one: Case, other: Case, origin: Origin, supplied: Values) {
  require comes_from(one, origin, supplied), comes_from(other, origin, supplied)
  claim one == other

  match origin {
    :plain(scope, scenario) => same_case(one, other, scope, scenario, :scenario, [], supplied)
    :row(scope, outline, examples, row) => if (one.example, other.example)
        is (some(first), some(second)) {
      same_values(first.values, second.values, examples.header, row)
      prove identical(first, second)
      same_case(one, other, scope, outline, :outline(first), examples.tags, supplied)
    }
  }
}

proof fn same_values(one: Values, other: Values, header: Row, row: Row) {
  require are_values_of(one, header, row), are_values_of(other, header, row)
  claim identical(one, other)

  maps_go_by_entries()
}

proof fn same_case(
  one: Case,
  other: Case,
  scope: Scope,
  scenario: Scenario,
  context: Context,
  example_tags: [Tag],
  supplied: Values,
) {
  require is_case_of(one, scope, scenario, context, example_tags, supplied)
  require is_case_of(other, scope, scenario, context, example_tags, supplied)
  require identical(one.example, other.example)
  claim identical(one, other)

  rule_steps = if scope.rule is some(rule) { rule.background } else { [] }
  rule_start = scope.feature.background.size
  same_steps(one.steps, other.steps, 0, scope.feature.background, :background, supplied)
  same_steps(one.steps, other.steps, rule_start, rule_steps, :background, supplied)
  same_steps(
    one.steps,
    other.steps,
    rule_start + rule_steps.size,
    scenario.steps,
    context,
    supplied,
  )
}

proof fn same_steps(
  one: [Step],
  other: [Step],
  start: Int,
  written: [syntax.Step],
  context: Context,
  supplied: Values,
) {
  require has_steps_at(one, start, written, context, supplied),
    has_steps_at(other, start, written, context, supplied)
  require identical(one[..start], other[..start])
  claim identical(one[..start + written.size], other[..start + written.size])

  if written.size > 0 {
    last = written.size - 1
    same_steps(one, other, start, written[..last], context, supplied)
  }
}
