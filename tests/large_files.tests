// Each of these would take far too long if some part of the work were quadratic.

import gherkin
import ./helpers { at, block_of, expect_error, only_case, supply }

const count = 50_000

test "many rows" {
  rows = List.filled_by(count, index => "|{index}|").join("\n")
  cases = gherkin.parse("Feature:\nScenario Outline:\nGiven <a>\nExamples:\n|a|\n{rows}")
  expect cases.map(case => case.steps[0].text) == List.filled_by(count, index => "{index}")
}

test "many columns, and many placeholders on one line" {
  names = List.filled_by(count, index => "c{index}")
  step = names.map(name => "<{name}>").join("")
  row = "|é".repeat(count)
  case = only_case("Feature:\nScenario:\nGiven {step}\nExamples:\n|{names.join("|")}|\n{row}|")
  expect case.steps[0].text == "é".repeat(count)
}

test "many steps and tags, and a long text block" {
  text = "Feature:\n{"@a".repeat(count)}\nScenario:\nGiven a\n{"And b\n".repeat(count)}"
  case = only_case("{text}```\n{"c\n".repeat(count)}```")
  expect case.tags.size == count and case.steps[count].kind == :given
  expect block_of(case.steps[count]).text.size == 2 * count - 1
}

test "an error at the end of a long line of brackets" {
  text = "Feature:\nScenario:\nGiven {"<é".repeat(count)}<b>\nExamples:\n|a|"
  expect_error(text, at(3, 7 + 2 * count), :unknown_placeholder("b"))
}

test "a long background costs nothing in rules that have no scenarios" {
  text = "Feature:\nBackground:\n{"Given a\n".repeat(count)}{"Rule:\n".repeat(count)}"
  expect gherkin.parse(text) == []
}

test "a long outline costs nothing for each of its tables that has no rows" {
  text =
    "Feature:\nScenario Outline:\n{"Given <a>\n".repeat(count)}{"Examples:\n|a|\n".repeat(count)}"
  expect gherkin.parse(text) == []
}

// Each part that a case is made from is long, and is followed by many things that give no case.
test "no work is done for cases that don't exist" {
  size = 20_000
  tags = "@a".repeat(size)
  name = "name".repeat(size)
  description = "text\n".repeat(size)
  steps = "Given <a>\n".repeat(size) + "* x\n{"|<a>|\n".repeat(size)}* y\n```\n{description}```\n"
  groups = ["Feature", "Rule"].map(word => "{tags}\n{word}: {name}\nBackground:\n{steps}").join("")
  outline = "{tags}\nScenario Outline: {name}\n{description}{steps}Examples:\n|a|\n"
  no_case = each(
    "Examples:\n|a|\n",
    "Scenario Outline:\nAnd <a>\nExamples:\n|a|\n",
    "Rule:\nBackground:\nAnd a\n",
    "Rule:\nScenario:\nExamples:\n|a|\n",
  )

  expect gherkin.parse("{groups}{outline}{no_case.repeat(size)}", allow_descriptions: true) == []
}

test "many columns that no placeholder can name, and much text that nearly names them" {
  names = List.filled_by(count, index => "a > {index}").join("|")
  steps = "Given <a > 1 <a > 2\n".repeat(count)
  expect gherkin.parse("Feature:\nScenario:\n{steps}Examples:\n|{names}|") == []
}

test "many columns with escapes, and many cells and blocks that nearly name them" {
  size = 20_000
  names = List.filled_by(size, index => "a \\| > {index}|a\\n{index}").join("|")
  steps = "* <a \\| > 1\n|<a \\| > 1|\n*\n```\n<a\n1\n```\n".repeat(size)
  expect gherkin.parse("Feature:\nScenario:\n{steps}Examples:\n|{names}|") == []
}

// Each part that a case is made from is long, and there are many cases. Thousands of them fit
// in the limit, so it would take far too long to build those, or even to visit their parts.
test "a file is refused for its size in time that depends only on its length" {
  size = 20_000
  long = "name".repeat(size)
  steps = "Given <a>\n".repeat(size) + "* {"<{long}>".repeat(20)}\n{"|<a>|\n".repeat(size)}"
  groups = "{"@a".repeat(size)}\nFeature: {long}\nBackground:\n{steps}"
  outline = "Scenario Outline: {long}\n{steps}Examples:\n|a|{long}|\n"
  text = groups + each(
    "Scenario:\n".repeat(size),
    "Rule:\nScenario:\n".repeat(size),
    outline + "|1||\n".repeat(size),
    "Scenario Outline:\n{steps.replace(long, "a")}{"Examples:\n|a|\n|1|\n".repeat(size)}",
  )

  limit = 100_000_000_000
  expect gherkin.parse(text, max_size: limit) fails gherkin.Error { problem: :too_large(_), .. }
}

test "one row of a huge outline is chosen without building the others" {
  text = "Feature: F\nScenario Outline: S\n{"* a\n".repeat(20_000)}Examples:\n|a|\n{"|1|\n".repeat(20_000)}"
  choice = gherkin.choose(text, lines: [40_004])
  expect choice.cases.map(case => case.steps.size) == [20_000] and choice.left_out == 19_999
}

test "many inherited tags cost nothing for each case that's left out" {
  tags = List.filled_by(20_000, index => "@t{index + 1}").join(" ")
  text = "{tags}\n" + each(
    "Feature: F\n{"Scenario: S\n".repeat(20_000)}",
    "Feature:\n{"Rule:\nScenario:\n".repeat(20_000)}",
    "Feature:\n{tags}\nRule:\n{tags}\nScenario:\n{"Examples:\n|a|\n|1|\n".repeat(20_000)}",
  )

  expect gherkin.choose(text, gherkin.TagExpression("not @t20000"))
    == gherkin.Choice { cases: [], left_out: 20_000, unknown_tags: [] }
}

test "a background's long first step costs nothing for each case that isn't built" {
  background = "Background:\n* {"<a>".repeat(count)}\n"
  text = "Feature:\n{each("", "Rule:\n")}{background}{"Scenario:\n".repeat(count)}"
  expect gherkin.choose(text, gherkin.TagExpression("@a")).left_out == count
  expect gherkin.parse(text, max_size: 0) fails gherkin.Error { problem: :too_large(0), .. }
}

test "a long list of lines costs nothing for each case that they choose" {
  text = "Feature:\n{"\n".repeat(count)}{"Scenario:\n".repeat(count)}"
  lines = List.filled_by(2 * count, index => 2 * count - index) + List.filled(count, 1)
  expect gherkin.choose(text, lines: lines).cases.size == count
}

test "an expression with many different tags" {
  names = List.filled_by(count, index => "@t{index}")
  text = "{names[..count / 2].join(" ")}\nFeature:\nScenario:"
  choice = gherkin.choose(text, gherkin.TagExpression(names.join(" or ")))
  expect choice.cases.size == 1 and choice.unknown_tags == names[count / 2..]
}

fn many_values() -> Map<Text, Text> { supply(List.filled_by(count, index => ("v{index}", "x"))) }

test "many supplied values cost nothing for each scenario, table or row" {
  text = "Feature:\n" + each(
    "Scenario: <v0>\n".repeat(count),
    "Scenario: <v0>\nExamples:\n|a|\n|1|\n".repeat(count),
    "Scenario: <v0>\nExamples:\n|a|\n{"|1|\n".repeat(count)}",
  )

  expect gherkin.parse(text, values: many_values()).map(case => case.name)
    == List.filled(count, "x")
}

test "many supplied placeholders cost nothing for each case that isn't built" {
  values = many_values()
  step = "* {values.keys().map(name => "<{name}>").join("")}\n"
  text = "Feature:\nBackground:\n{step}" + each(
    "Scenario:\n".repeat(count),
    "Rule:\nScenario:\n".repeat(count),
    "Scenario:\n{step}{"Examples:\n|v0|\n|1|\n".repeat(count)}",
  )

  expect gherkin.parse(text, max_size: 100_000_000_000, values: values) fails gherkin.Error {
    problem: :too_large(_),
    ..,
  }

  expect gherkin.choose(text, gherkin.TagExpression("@a"), values: values).left_out == count
}

test "a long value isn't filled into a background or an outline that has no cases" {
  step = "* {"<a>".repeat(count)}\n"
  text = "Feature:\nBackground:\n{step}Scenario:\n{step}Examples:\n|b|"
  expect gherkin.parse(text, max_size: 0, values: supply([("a", "x".repeat(10_000_000))])) == []
}
