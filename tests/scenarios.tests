import gherkin { Case, Step }
import ./helpers { at, error_of, expect_error, only_case, steps_of }

test "a scenario is one case that points back to its lines" {
  text = """
    # A comment.
    Feature: Checkout

      Scenario: Paying
        By card,
          in the shop.
        Given a cart
        # Another comment.
        And a card #2
    """

  expect only_case(text, allow_descriptions: true) == Case {
    feature: "Checkout",
    rule: none,
    name: "Paying",
    description: "By card,\nin the shop.",
    position: at(4, 3),
    example: none,
    tags: [],
    steps: [
      Step {
        kind: :given,
        keyword: "Given",
        text: "a cart",
        position: at(7, 5),
        is_background: false,
      },
      Step {
        kind: :given,
        keyword: "And",
        text: "a card #2",
        position: at(9, 5),
        is_background: false,
      },
    ],
  }
}

test "scenarios keep their order and their own steps" {
  cases = gherkin.parse("Feature:\nScenario: b\nWhen x\nScenario: a\nScenario: b\nThen y")
  expect cases.map(case => case.name) == ["b", "a", "b"]
  expect cases.map(case => steps_of(case)) == [["when x"], [], ["then y"]]
}

test "And, But and a bullet take the kind of the step before" {
  case = only_case("Feature:\nScenario:\nGiven a\nAnd b\nWhen c\nBut d\nAnd e\nThen f\n* g\nAnd h")
  expect steps_of(case)
    == ["given a", "given b", "when c", "when d", "when e", "then f", "then g", "then h"]
}

test "a list of bullets has no kind" {
  case = only_case("Feature:\nScenario:\n* a\nAnd b\nThen c")
  expect steps_of(case) == ["unspecified a", "unspecified b", "then c"]
}

test "And doesn't continue another scenario's step" {
  expect_error("Feature:\nScenario:\nGiven a\nScenario:\n  And b", at(5, 3), :no_step_before)
}

test "a file with no scenarios has no cases" {
  expect gherkin.parse(each("", "\n  \n", "# To do.", "Feature: Later")) == []
}

test "every kind of line ending counts once, and a byte order mark not at all" {
  ending = each("\n", "\r\n", "\r")
  case = only_case("\u{feff}Feature:{ending}{ending}Scenario:{ending}\tGiven a {ending}")
  expect steps_of(case) == ["given a"] and case.steps[0].position == at(4, 2)
}

test "a feature's description may have bullets and begin a line with And" {
  case = only_case("Feature:\nWe want:\n* speed\nAnd safety.\nScenario:\nGiven a")
  expect steps_of(case) == ["given a"]
}

test "a misspelled heading doesn't silently lose its scenario" {
  expect_error("Feature:\nScenaro: a\n  Given b", at(3, 3), :step_outside_scenario)
  expect_error("Feature:\nScenario:\nGiven a\n Scenaro: b\nGiven c", at(4, 2), :unexpected_text)
}

test "a misspelled heading is caught at a Given, a When or a Then, below any description" {
  top = each("Feature:\n", "Feature:\nRule:")
  description = each("\n", "a\nb", "* a\nAnd b", "|a|\n|b|c|", "```\n```")
  step = each("Given", "When", "Then")
  expect_error(
    "{top}\n{description}\nScenaro: a\n {step} b\nScenario:",
    at(6, 2),
    :step_outside_scenario,
  )
}

test "a text block in a feature's or a rule's description may quote a scenario" {
  top = each("Feature:", "Feature:\nRule:")
  fence = each(`"""`, "```")
  case = only_case("{top}\n{fence}\nScenario: a\nGiven b\n{fence}\nScenario: c\nWhen d")
  expect case.name == "c" and steps_of(case) == ["when d"]
}

test "a scenario's description has no comments, and no text from other headings" {
  text = "Feature:\na\nRule:\nb\nBackground:\nc\nScenario:\nd #1\n\n# e\nGivn f\nScenario:"
  expect gherkin.parse(text, allow_descriptions: true).map(case => case.description)
    == ["d #1\nGivn f", ""]
}

test "a name or a step may hold the marks that begin other lines" {
  words = each("# a", "@a", "|a|", "```", "Scenario: a", "Given a", "a:", "")
  case = only_case("Feature: {words}\nRule: {words}\nScenario: {words}\nWhen {words}")
  expect case.feature == words and case.rule == words and case.name == words
  expect steps_of(case) == ["when {words}"]
}

test "line endings may be mixed" {
  expect only_case("Feature:\r\r\n\n\rScenario:\r").position == at(5, 1)
}

test "a file has one feature, at its top" {
  expect_error("\n Scenario: a", at(2, 2), :missing_feature)
  expect_error("Feature: a\nScenario:\nFeature: b", at(3, 1), :second_feature)
}

test "an error prints with its position" {
  error = error_of(() => gherkin.parse("\n  Hello")) else panic("the file was accepted")
  expect "{error}" == "2:3: the file has to begin with a Feature heading"
}
