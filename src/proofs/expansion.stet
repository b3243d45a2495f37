// Lemmas that the claims in expansion.stet use.

part of expansion

proof fn one_case_shows_fillable(
  case: Case,
  scope: Scope,
  outline: Scenario,
  examples: Examples,
  row: Row,
) {
  require is_case_of_row(case, scope, outline, examples, row)
  claim can_fill(scope, outline, examples)

  if case.example is some(example) {
    filled_steps_lack_nothing(
      case.steps,
      case.steps.size - outline.steps.size,
      outline.steps,
      example,
    )
  }
}

proof fn filled_steps_lack_nothing(
  steps: [Step],
  start: Int,
  written: [syntax.Step],
  example: Example,
) {
  require has_steps_at(steps, start, written, :outline(example))
  claim every error: Error {
    if is_step_blamed(written, error) { not templates.lacks_value(example.values, error) }
  }
}
