import gherkin { Choice, Error, TagExpression }
import gherkin/languages
import ./helpers { at, steps_of }

// Its cases are A, B1, B2, B3 and C.
const file = """
  @shop
  Feature: F
  Background:
  Given a
  @smoke
  Scenario: A
  When b

  @slow
  # why
  Scenario Outline: B<n>
  When <n>
  @smoke
  Examples:
  | n |
  | 1 |
  | 2 |
  Examples:
  | n |
  | 3 |
  @issue(7)
  Rule: R
  Background:
  Given c
  Scenario: C
  """

// Its cases have the sizes 412 and 410.
const two_rows = "Feature: F\nScenario Outline: S\nGiven <a>\nExamples:\n| a |\n| xy |\n| z |"

fn names_in(choice: Choice) -> Text {
  expect choice.left_out == 5 - choice.cases.size
  choice.cases.map(case => case.name).join(" ")
}

fn by_tags(expression: Str) -> Text { names_in(gherkin.choose(file, TagExpression(expression))) }

test by_tags {
  "@smoke and not @slow"                => "A"
  "not @slow or @smoke and @slow"       => "A B1 B2 C"
  "not(@slow or @smoke)"                => "C"
  `@issue\(7\)`                         => "C"
  "not not @shop"                       => "A B1 B2 B3 C"
  ""                                    => "A B1 B2 B3 C"
  "@Smoke or @smok or @slow and @Smoke" => ""
}

test "a chosen case still has its backgrounds" {
  choice = gherkin.choose(file, TagExpression(each("not(@slow or @smoke)", `@issue\(7\)`)))
  expect choice.cases.map(case => steps_of(case)) == [["given a", "given c"]]
}

test "with no choice, every case is chosen" {
  text = each(file, two_rows, "", "# Only a comment")
  expect gherkin.choose(text).cases == gherkin.parse(text) and gherkin.choose(text).left_out == 0
}

test "a very deep expression chooses as any other does" {
  expect by_tags("{"(".repeat(100_000)}@smoke{")".repeat(100_000)}") == "A B1 B2"
  expect by_tags("{"not ".repeat(100_001)}@smoke") == "B3 C"
}

test "a file is read with the same options as parse has" {
  german = "Funktion:\nSzenario:\nText"
  expect gherkin.choose(german, language: languages.german, allow_descriptions: true).cases.size
    == 1
  expect gherkin.choose(german, language: languages.german) fails Error {
    problem: :unexpected_text,
    ..,
  }

  expect gherkin.choose("# language: de\nFunktion:", others: []) fails Error {
    problem: :unknown_language("de"),
    ..,
  }
}

fn refusal(
  text: Str,
  tags: Str = "",
  max_size: gherkin.SizeLimit = gherkin.default_max_size,
) -> Error {
  expression = TagExpression(tags)
  _ = gherkin.choose(text, expression, max_size: max_size) catch error { return error }
  panic("the file was accepted")
}

test "a mistake in a case that's left out is still an error" {
  expect refusal("Feature: F\nScenario: S\nAnd a\n@t\nScenario: T", "@t")
    == Error { position: at(3, 1), problem: :no_step_before }
  expect refusal(file.replace("When <n>", "When <m>"), "not @slow")
    == Error { position: at(12, 6), problem: :unknown_placeholder("m") }
}

test "only the chosen cases count toward the limit on size" {
  none_chosen = gherkin.choose(two_rows, TagExpression("@x"), max_size: 0)
  expect none_chosen.cases == [] and none_chosen.left_out == 2
  expect refusal(file, "not @smoke", max_size: 0)
    == Error { position: at(20, 1), problem: :too_large(0) }
}
