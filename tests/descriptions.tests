import gherkin
import ./helpers { at, each_space, expect_error, only_case, steps_of }

test "a mistyped first step is an error, and not a description" {
  expect_error("Feature: F\nScenario: S\ngiven a\nwhen b\nthen c", at(3, 1), :unexpected_text)
  expect_error("Feature: F\nScenario: S\n  Gven a\n  Then b", at(3, 3), :unexpected_text)

  french = "# language: fr\nFonctionnalité: F\nScénario: S\nLorsqu’il paie\nAlors b"
  expect_error(french, at(4, 1), :unexpected_text)
}

test "a mistyped heading doesn't give its steps to an empty background" {
  text = "Feature: F\nBackground:\nScenario two\nGiven a\nScenario: S\nThen b"
  expect_error(text, at(3, 1), :unexpected_text)
}

test "a header that lacks its first bar doesn't cost a row" {
  text = "Feature: F\nScenario Outline: S\nGiven a\nExamples:\nn |\n| 1 |\n| 2 |"
  expect_error(text, at(5, 1), :unexpected_text)
}

test "the error is at the first character of the first line of free text" {
  heading = each("Background:", "Scenario:", "Scenario Outline:", "Scenario:\nExamples:")
  text = "Feature:\n{heading}\n\n# why\n{each_space()}one\ntwo"
  expect_error(text, at(heading.lines().size + 4, 2), :unexpected_text)
}

test "a caller can allow descriptions, and mistyped steps are then read as one" {
  case = only_case("Feature: F\nScenario: S\ngiven a\nwhen b\nthen c", allow_descriptions: true)
  expect case.steps == [] and case.description == "given a\nwhen b\nthen c"
}

test "a feature and a rule may have free text either way" {
  text =
    "Feature: F\nAs a shopper\n* one\nRule: R\nSome prose\nScenario: S\n# why\nGiven a\nScenario: T"
  cases = gherkin.parse(text, allow_descriptions: each(false, true))
  expect cases.map(case => (case.name, steps_of(case))) == [("S", ["given a"]), ("T", [])]
}

// README.md lists these.
test "some slips below a feature or a rule get no error" {
  top = each("Feature:", "Feature:\nRule:")
  slip = each(
    "Scenaro: a\n* b\nAnd c\nBut d",
    "Backgrund:\ngiven a\n|b|\n```\n```",
    "Scenario Outline a\n* <b>\nExamples\n|b|\n|1|",
  )

  cases = gherkin.parse("{top}\n{slip}\nScenario: S", allow_descriptions: each(false, true))
  expect cases.map(case => (case.name, case.steps.size)) == [("S", 0)]
}

test "some prose below a feature or a rule is refused" {
  top = each("Feature:\n", "Feature:\nRule:")
  prose =
    each("When I shop, I want tea", "Example: tea\nis good", "@ann wrote this", "| or not", "```")
  expect gherkin.parse("{top}\n{prose}\nScenario:") fails gherkin.Error { .. }
}
