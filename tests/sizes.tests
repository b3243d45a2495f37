import gherkin
import ./helpers { at }

const outline = "Feature: F\nScenario Outline: S\n"

fn place_of_error(text: Str) -> gherkin.Position? {
  _ = gherkin.parse(text) catch error { return error.position }
  none
}

test "many steps times many rows are refused" {
  text = "{outline}{"* a\n".repeat(2000)}Examples:\n|a|\n{"|1|\n".repeat(2000)}"
  expect place_of_error(text) == at(2494, 1)
}

test "a long background times many scenarios is refused" {
  text = "Feature: F\nBackground:\n{"* a\n".repeat(2000)}{"Scenario: S\n".repeat(2000)}"
  expect place_of_error(text) == at(2492, 1)
}

test "one case with a long value in many places is refused" {
  text = "{outline}Given {"<a>".repeat(10_000)}\nExamples:\n|a|\n|{"x".repeat(100_000)}|"
  expect place_of_error(text) == at(6, 1)
}

test "many placeholders times many empty values are refused" {
  text = "{outline}Given {"<a>".repeat(30_000)}\nExamples:\n|a|\n{"||\n".repeat(30_000)}"
  expect place_of_error(text) == at(39, 1)
}
