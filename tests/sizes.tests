import gherkin
import ./helpers { at, expect_error, expect_sizes, held_size }

const outline = "Feature: F\nScenario Outline: S\n"
const too_large: gherkin.Problem = :too_large(100_000_000)

test "many steps times many rows are refused" {
  text = "{outline}{"* a\n".repeat(2000)}Examples:\n|a|\n{"|1|\n".repeat(2000)}"
  expect_error(text, at(2494, 1), too_large)
}

test "a long background times many scenarios is refused" {
  text = "Feature: F\nBackground:\n{"* a\n".repeat(2000)}{"Scenario: S\n".repeat(2000)}"
  expect_error(text, at(2492, 1), too_large)
}

test "one case with a long value in many places is refused" {
  (uses, length) = each((10_000, 100_000), (100_000, 1_000_000))
  text = "{outline}Given {"<a>".repeat(uses)}\nExamples:\n|a|\n|{"x".repeat(length)}|"
  expect_error(text, at(6, 1), too_large)
}

test "many placeholders times many empty values are refused" {
  text = "{outline}Given {"<a>".repeat(30_000)}\nExamples:\n|a|\n{"||\n".repeat(30_000)}"
  expect_error(text, at(39, 1), too_large)
}

test "the first row that takes the total over the limit is the error" {
  text = "{outline}Given <a>\nExamples:\n| a |\n| xy |\n| z |"
  expect gherkin.parse(text, max_size: 822).size == 2
  for (limit, line) in [(821, 7), (412, 7), (411, 6)] {
    expect_error(text, at(line, 1), :too_large(limit), max_size: limit)
  }
}

test "each case counts its tags and its background again, in bytes" {
  text = "@t\nFeature: F\nBackground:\nGiven é\n| p | q |\nScenario: S\nScenario: T"
  expect gherkin.parse(text, max_size: 1226).size == 2
  expect_error(text, at(7, 1), :too_large(1225), max_size: 1225)
  expect_error(text, at(6, 1), :too_large(0), max_size: 0)
}

test "a file with no cases is never over" {
  text = each("", "Feature: F\nBackground:\nGiven a", "{outline}Given <a>\nExamples:\n| a |")
  expect gherkin.parse(text, max_size: 0) == []
}

test "the limit may be as large as an Int" {
  expect gherkin.parse("Feature:\nScenario:", max_size: Int.max_value()).size == 1
}

// The text is written in seven places, and is measured as the case has it.
test "escapes, indents and brackets count as they're read, and only in an outline are they filled" {
  (written, fills) =
    each(("<a><é><a>", 3), ("<~a> <~> <a > <<", 0), (`\|\n\\ <a> \"\"\"`, 1), ("", 0))

  steps = "* {written}\n|{written}|x|\n|y|{written}|\n* {written}\n \"\"\"{written}\n  {written}\n\n \"\"\""
  shared = "@a@a\nFeature: é\nLost\nRule: é\nBackground: Lost\nLost\n{steps}\n"
  scenario = "{shared}Scenario: {written}\n Kept <a>\n\n too\n{steps}\n"
  text =
    "{scenario}@b\nExamples: é\nLost\n|é|a|\\||\n|<a>|\\n\\\\||\n||🙂|unused|\nRule:\nScenario:"
  cases = gherkin.parse(text, allow_descriptions: true)
  expect cases.size == 3
  expect_sizes(
    text,
    cases.map(case => held_size(case) + if case.example is none { 0 } else { 700 * fills }),
  )
  expect_sizes(scenario, [held_size(gherkin.parse(scenario, allow_descriptions: true)[0])])
}

test "a tilde that's dropped adds nothing to the size" {
  expect_sizes("{outline}Given <~a\nExamples:\n| n |\n| 1 |", [311])
}
