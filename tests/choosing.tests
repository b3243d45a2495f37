import gherkin { Choice, Error, TagExpression }
import gherkin/languages
import ./helpers { at, error_of, expect_error, steps_of }

// Its cases are A, B1, B2, B3 and C.
const file = """
  @shop
  Feature: F
  Background:
  Given a
  @smoke
  Scenario: A
  When b

  @slow
  # why
  Scenario Outline: B<n>
  When <n>
  @smoke
  Examples:
  | n |
  | 1 |
  | 2 |
  Examples:
  | n |
  | 3 |
  @issue(7)
  Rule: R
  Background:
  Given c
  Scenario: C
  """

// Its cases have the sizes 412 and 410.
const two_rows = "Feature: F\nScenario Outline: S\nGiven <a>\nExamples:\n| a |\n| xy |\n| z |"

fn names_in(choice: Choice) -> Text {
  expect choice.left_out == 5 - choice.cases.size
  choice.cases.map(case => case.name).join(" ")
}

fn by_tags(expression: Str) -> Text { names_in(gherkin.choose(file, TagExpression(expression))) }

test by_tags {
  "@smoke and not @slow"                => "A"
  "not @slow or @smoke and @slow"       => "A B1 B2 C"
  "not(@slow or @smoke)"                => "C"
  `@issue\(7\)`                         => "C"
  "not not @shop"                       => "A B1 B2 B3 C"
  ""                                    => "A B1 B2 B3 C"
  "@Smoke or @smok or @slow and @Smoke" => ""
}

fn unknown_in(text: Str, expression: Str) -> List<Text> {
  gherkin.choose(text, TagExpression(expression)).unknown_tags
}

test unknown_in {
  file, "@smoke and not @slow"                 => []
  file, "not @slow or @smoke and @slow"        => []
  file, "not(@slow or @smoke)"                 => []
  file, `@issue\(7\)`                          => []
  file, "not not @shop"                        => []
  file, ""                                     => []
  file, "@Smoke or @smok or @slow and @Smoke"  => ["@Smoke", "@smok"]
  file, `@shop or not @z or @issue\(8\) or @a` => ["@z", "@issue(8)", "@a"]
  "", "@b or @a or @b"                         => ["@b", "@a"]
  "@a\nFeature:\nRule:\nScenario:", "@a"       => []
}

test "a tag that's only written where there are no cases is unknown" {
  no_cases = "@r\nRule:\n@s\nScenario:\n@e\nExamples:\n|a|"
  expression = "@f or @r or @s or @e"
  expect unknown_in("@f\nFeature:\n{no_cases}", expression) == ["@f", "@r", "@s", "@e"]
  expect unknown_in("@f\nFeature:\nScenario:\n{no_cases}", expression) == ["@r", "@s", "@e"]
  expect unknown_in("@f\nFeature:\n{no_cases}\nScenario:", expression) == ["@s", "@e"]
  expect unknown_in("@f\nFeature:\n{no_cases}\nExamples:\n|a|\n|1|", expression) == ["@e"]
}

test "a chosen case still has its backgrounds" {
  choice = gherkin.choose(file, TagExpression(each("not(@slow or @smoke)", `@issue\(7\)`)))
  expect choice.cases.map(case => steps_of(case)) == [["given a", "given c"]]
}

test "with no choice, every case is chosen" {
  text = each(file, two_rows, "", "# Only a comment")
  expect gherkin.choose(text).cases == gherkin.parse(text) and gherkin.choose(text).left_out == 0
}

test "a very deep expression chooses as any other does" {
  expect by_tags("{"(".repeat(100_000)}@smoke{")".repeat(100_000)}") == "A B1 B2"
  expect by_tags("{"not ".repeat(100_001)}@smoke") == "B3 C"
}

test "a file is read with the same options as parse has" {
  german = "Funktion:\nSzenario:\nText"
  expect gherkin.choose(german, language: languages.german, allow_descriptions: true).cases.size
    == 1
  expect gherkin.choose(german, language: languages.german) fails Error {
    problem: :unexpected_text,
    ..,
  }

  expect gherkin.choose("# language: de\nFunktion:", others: []) fails Error {
    problem: :unknown_language("de"),
    ..,
  }
}

fn by_lines(lines: [Int]) -> Text { names_in(gherkin.choose(file, lines: lines)) }

test "each line chooses its row, or the cases of its heading" {
  line = each(1..=25)
  expect by_lines([line]) == match line {
    1..=4 => "A B1 B2 B3 C"
    5..=8 => "A"
    9..=12 => "B1 B2 B3"
    13..=15 => "B1 B2"
    16 => "B1"
    17 => "B2"
    18..=20 => "B3"
    else => "C"
  }
}

test "the order of lines and their repeats don't matter" {
  expect by_lines([25, 16, 16, 14]) == "B1 B2 C"
  expect by_lines([]) == "A B1 B2 B3 C"
}

test "a case has to meet both the tags and the lines" {
  expect names_in(gherkin.choose(file, TagExpression("not @smoke"), [11])) == "B3"
  expect gherkin.choose(file, TagExpression("@slow"), [6])
    == Choice { cases: [], left_out: 5, unknown_tags: [] }
}

test "examples with no rows choose nothing" {
  text = "Feature: F\nScenario Outline: S\n@t\nExamples:\n| a |"
  expect gherkin.choose(text, TagExpression("@t"), [4])
    == Choice { cases: [], left_out: 0, unknown_tags: ["@t"] }
}

test "a line that only looks like a heading or a row of examples belongs to the heading above" {
  text = """
    # Above the feature.
    Feature:
    |a|
    |b|
    Scenario: <a>
    * a
    |a|
    |b|
    * b
    ```
    @t
    Scenario:
    ```
    Examples:
    Prose
    |a|
    |1|
    # Between rows.
    |2|

    # Above a heading.
    Scenario: T
    """
  line = each(1..=22)
  choice = gherkin.choose(text, lines: [line], allow_descriptions: true)
  expect choice.cases.map(case => case.name).join(" ") == match line {
    1..=4 => "1 2 T"
    17 => "1"
    19 => "2"
    22 => "T"
    else => "1 2"
  }
}

fn refusal(
  text: Str,
  tags: Str = "",
  lines: [Int] = [],
  max_size: gherkin.SizeLimit = gherkin.default_max_size,
) -> Error? {
  expression = TagExpression(tags)
  error_of(() => gherkin.choose(text, expression, lines, max_size: max_size))
}

fn missing(line: Int, line_count: Int) -> Error {
  Error { position: at(line, 1), problem: :no_such_line(line, line_count) }
}

test "the lowest line past the end is an error, and a final line break begins no line" {
  ending = each("\n", "\r\n", "\r")
  text = file.replace("\n", ending)
  expect refusal(text + each("", ending), lines: [30, 6, 26]) == missing(26, 25)
  expect names_in(gherkin.choose(text + ending, lines: [25])) == "C"
  expect names_in(gherkin.choose(text + ending + ending, lines: [26])) == "C"
  expect refusal(text + ending + ending, lines: [27]) == missing(27, 26)
  expect refusal(text, lines: [Int.max_value()]) == missing(Int.max_value(), 25)
}

test "a file with no feature has only the lines that it has" {
  expect refusal(each("", "\u{feff}"), lines: [1]) == missing(1, 0)
  text = each("#\n#", "\n\r", "\r\r\n")
  expect gherkin.choose(text, lines: [1, 2]) == Choice { cases: [], left_out: 0, unknown_tags: [] }
  expect refusal(text, lines: [3]) == missing(3, 2)
}

test "a line below 1 is an error at the top of the file" {
  line = each(0, -1, Int.min_value())
  expect refusal(file, lines: [30, 6, line])
    == Error { position: at(1, 1), problem: :no_such_line(line, 25) }
}

test "a mistake in a case that's left out is still an error" {
  expect refusal("Feature: F\nScenario: S\nAnd a\n@t\nScenario: T", "@t")
    == Error { position: at(3, 1), problem: :no_step_before }
  misspelled = file.replace("When <n>", "When <m>")
  error = Error { position: at(12, 6), problem: :unknown_placeholder("m") }
  expect refusal(misspelled, "not @slow") == error
  expect refusal(misspelled, lines: [6]) == error
}

test "only the chosen cases count toward the limit on size" {
  last = gherkin.choose(two_rows, lines: [7], max_size: 410)
  expect last.cases.map(case => steps_of(case)) == [["given z"]] and last.left_out == 1
  expect refusal(two_rows, lines: [7], max_size: 409)
    == Error { position: at(7, 1), problem: :too_large(409) }

  none_chosen = gherkin.choose(two_rows, TagExpression("@x"), max_size: 0)
  expect none_chosen.cases == [] and none_chosen.left_out == 2
  expect refusal(file, "not @smoke", max_size: 0)
    == Error { position: at(20, 1), problem: :too_large(0) }
}

test "a file that's too large and has a mistake gets one error from parse, and another here" {
  text = "Feature: F\nScenario Outline: S\nGiven <x>\nExamples:\n| n |\n| 1 |"
  expect_error(text, at(6, 1), :too_large(0), max_size: 0)
  expect refusal(text, max_size: 0)
    == Error { position: at(3, 7), problem: :unknown_placeholder("x") }
}
