// Builds as many cases as a limit allows, which is too much for an ordinary test.

import gherkin

// Each case has size 204,204.
fn outline(rows: Size) -> Text {
  "Feature: F\nScenario Outline: S\n{"* a\n".repeat(2000)}Examples:\n|a|\n{"|1|\n".repeat(rows)}"
}

fn check(text: Str, max_size: gherkin.SizeLimit, expected: Int) {
  found = gherkin.parse(text, max_size: max_size).size
  if found != expected { panic("expected {expected} cases, but there are {found}") }
}

fn main() {
  check(outline(489), gherkin.default_max_size, 489)
  check("Feature:\n{"Scenario:\n".repeat(1_000_000)}", gherkin.default_max_size, 1_000_000)
  check(outline(2000), 408_408_000, 2000)
}
