// Builds as many cases as a limit allows, and makes very long choices, which is too much for an
// ordinary test.

import gherkin

// Each case has size 204,204.
fn outline(rows: Size) -> Text {
  "Feature: F\nScenario Outline: S\n{"* a\n".repeat(2000)}Examples:\n|a|\n{"|1|\n".repeat(rows)}"
}

fn check(text: Str, max_size: gherkin.SizeLimit, expected: Int, values: Map<Text, Text> = Map()) {
  found = gherkin.parse(text, max_size: max_size, values: values).size
  if found != expected { panic("expected {expected} cases, but there are {found}") }
}

fn check_choice(text: Str, tags: Str, lines: [Int], expected: Int) {
  found = gherkin.choose(text, gherkin.TagExpression(tags), lines).cases.size
  if found != expected {
    panic("expected {expected} chosen cases, but there are {found}")
  }
}

fn main() {
  check(outline(489), gherkin.default_max_size, 489)
  check("Feature:\n{"Scenario:\n".repeat(1_000_000)}", gherkin.default_max_size, 1_000_000)
  check(outline(2000), 408_408_000, 2000)

  // Each case has size 100,000, from one long value or from 900 short ones.
  values = Map<Text, Text>.of_pairs([("long", "x".repeat(99_699)), ("short", "x".repeat(10))])
  for step in ["<long>", "<short>".repeat(900) + "x".repeat(799)] {
    text = "Feature:\nBackground:\n* {step}\n{"Scenario:\n".repeat(1000)}"
    check(text, gherkin.default_max_size, 1000, values)
  }

  million = 1_000_000
  check_choice("Feature:\n{"Scenario:\n".repeat(million)}", "not @a", [], million)
  check_choice(outline(million), "", List.filled_by(10 * million, index => 2005 + index % 489), 489)
  check_choice(outline(1), "{"not(".repeat(million + 1)}@a{")".repeat(million + 1)}", [], 1)
}
