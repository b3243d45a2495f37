// Shows that the rules leave nothing about a case open, so two with the same origin are equal,
// or differ only in their texts if they were supplied with different values. It also shows that
// supplying more names makes no new mistake.

part of expansion

pub proof fn same_origin_same_case(one: Case, other: Case, origin: Origin, supplied: Values) {
  require comes_from(one, origin, supplied), comes_from(other, origin, supplied)
  claim one == other

  match origin {
    :plain(scope, scenario) => same_case(one, other, scope, scenario, :scenario, [], supplied)
    :row(scope, outline, examples, row) => if (one.example, other.example)
        is (some(first), some(second)) {
      same_values(first.values, second.values, examples.header, row)
      prove identical(first, second)
      same_case(one, other, scope, outline, :outline(first), examples.tags, supplied)
    }
  }
}

proof fn same_values(one: Values, other: Values, header: Row, row: Row) {
  require are_values_of(one, header, row), are_values_of(other, header, row)
  claim identical(one, other)

  maps_go_by_entries()
}

proof fn same_case(
  one: Case,
  other: Case,
  scope: Scope,
  scenario: Scenario,
  context: Context,
  example_tags: [Tag],
  supplied: Values,
) {
  require is_case_of(one, scope, scenario, context, example_tags, supplied)
  require is_case_of(other, scope, scenario, context, example_tags, supplied)
  require identical(one.example, other.example)
  claim identical(one, other)

  rule_steps = if scope.rule is some(rule) { rule.background } else { [] }
  rule_start = scope.feature.background.size
  same_steps(one.steps, other.steps, 0, scope.feature.background, :background, supplied)
  same_steps(one.steps, other.steps, rule_start, rule_steps, :background, supplied)
  same_steps(
    one.steps,
    other.steps,
    rule_start + rule_steps.size,
    scenario.steps,
    context,
    supplied,
  )
}

proof fn same_steps(
  one: [Step],
  other: [Step],
  start: Int,
  written: [syntax.Step],
  context: Context,
  supplied: Values,
) {
  require has_steps_at(one, start, written, context, supplied),
    has_steps_at(other, start, written, context, supplied)
  require identical(one[..start], other[..start])
  claim identical(one[..start + written.size], other[..start + written.size])

  if written.size > 0 {
    last = written.size - 1
    same_steps(one, other, start, written[..last], context, supplied)
  }
}

// Nothing calls this. Its `about` line gives it to the laws on supplied values in proved.stet.
pub proof fn same_origins_like_cases(
  all: [Case],
  others: [Case],
  origins: [Origin],
  supplied: Values,
  other_supplied: Values,
) {
  about are_cases_of(all, origins, supplied), are_cases_of(others, origins, other_supplied)

  require are_cases_of(all, origins, supplied), are_cases_of(others, origins, other_supplied)

  claim differ_only_in_texts(all, others)

  prove every index, case in all { is_case_like(case, others[index]) } by {
    same_origin_like_case(case, others[index], origins[index], supplied, other_supplied)
  }
}

proof fn same_origin_like_case(
  one: Case,
  other: Case,
  origin: Origin,
  supplied: Values,
  other_supplied: Values,
) {
  require comes_from(one, origin, supplied), comes_from(other, origin, other_supplied)
  claim is_case_like(one, other)

  match origin {
    :plain(scope, scenario) =>
      like_case(one, other, scope, scenario, :scenario, [], supplied, other_supplied)
    :row(scope, outline, examples, row) => if (one.example, other.example)
        is (some(first), some(second)) {
      same_values(first.values, second.values, examples.header, row)
      prove identical(first, second)
      like_case(
        one,
        other,
        scope,
        outline,
        :outline(first),
        examples.tags,
        supplied,
        other_supplied,
      )
    }
  }
}

proof fn like_case(
  one: Case,
  other: Case,
  scope: Scope,
  scenario: Scenario,
  context: Context,
  example_tags: [Tag],
  supplied: Values,
  other_supplied: Values,
) {
  require is_case_of(one, scope, scenario, context, example_tags, supplied)
  require is_case_of(other, scope, scenario, context, example_tags, other_supplied)
  require identical(one.example, other.example)
  claim is_case_like(one, other)

  rule_steps = if scope.rule is some(rule) { rule.background } else { [] }
  rule_start = scope.feature.background.size
  own_start = rule_start + rule_steps.size
  like_steps(
    one.steps,
    other.steps,
    0,
    scope.feature.background,
    :background,
    supplied,
    other_supplied,
  )
  like_steps(one.steps, other.steps, rule_start, rule_steps, :background, supplied, other_supplied)
  like_steps(one.steps, other.steps, own_start, scenario.steps, context, supplied, other_supplied)
}

proof fn like_steps(
  one: [Step],
  other: [Step],
  start: Int,
  written: [syntax.Step],
  context: Context,
  supplied: Values,
  other_supplied: Values,
) {
  require has_steps_at(one, start, written, context, supplied),
    has_steps_at(other, start, written, context, other_supplied)
  require every index in 0..start { is_step_like(one[index], other[index]) }
  claim every index in 0..start + written.size { is_step_like(one[index], other[index]) }

  if written.size > 0 {
    like_steps(one, other, start, written[..written.size - 1], context, supplied, other_supplied)
  }
}

// Nothing calls this. Its `about` line gives it to `values_make_no_mistake` in proved.stet.
pub proof fn more_names_make_no_mistake(
  all: [Case],
  feature: Feature,
  error: Error,
  supplied: Values,
  more: Values,
) {
  about is_expansion_of(all, feature, supplied), is_mistake_in(feature, error, more)

  require every name, _ in supplied { more.has(name) }
  require is_mistake_in(feature, error, more)

  claim is_mistake_in(feature, error, supplied)
}
