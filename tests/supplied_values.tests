import gherkin
import ./helpers {
  at, block_of, cells_of, expect_error, expect_sizes, held_size, only_case, steps_of, supply,
}

const shop = """
  Feature: On <host>
  Background:
  Given I open <host>/shop
  @at-<host>
  Scenario: Visit <host> as <b>
  When I see <~host> and <Host>
  | <host> | <b> |
  Scenario Outline: Buy <item> on <host>
  When I buy <item> at <host>, not <~host>
  Examples: For <host>
  | item |
  | tea |
  | jam |
  """

fn names_of(cases: [gherkin.Case]) -> List<Text> { cases.map(case => case.name) }

test "a value fills backgrounds, plain scenarios and outlines, but not tags or other names" {
  cases = gherkin.parse(shop, values: supply([("host", "qa"), ("unused", "x")]))
  expect names_of(cases) == ["Visit qa as <b>", "Buy tea on qa", "Buy jam on qa"]
  for case in cases {
    expect (case.steps[0].text, case.steps[0].position) == ("I open qa/shop", at(3, 1))
    expect case.feature == "On <host>"
  }

  expect cases[0].tags.map(tag => tag.name) == ["@at-<host>"]
  expect cases[0].steps[1].text == "I see <~host> and <Host>"
  expect cells_of(cases[0].steps[1]) == [["qa", "<b>"]]
  expect cases[1].steps[1].text == "I buy tea at qa, not <host>"
  expect cases[1].example == gherkin.Example {
    table_name: "For <host>",
    values: supply([("item", "tea")]),
    position: at(12, 1),
  }
}

test "an outline's placeholder needs a column unless exactly its name is supplied" {
  values = each(supply([]), supply([("Host", "qa")]))
  expect_error(shop, at(8, 33), :unknown_placeholder("host"), values: values)
  expect gherkin.choose(shop, lines: [5], values: values) fails gherkin.Error {
    position: at(8, 33),
    problem: :unknown_placeholder("host"),
  }
}

test "chosen cases are filled, and are chosen by their tags as written" {
  values = supply([("host", "qa")])
  last = gherkin.choose(shop, lines: [13], values: values)
  expect names_of(last.cases) == ["Buy jam on qa"] and last.left_out == 2
  expect gherkin.choose(shop, gherkin.TagExpression("@at-<host>"), values: values).cases
    == gherkin.parse(shop, values: values)[..1]
  expect gherkin.choose(shop, gherkin.TagExpression("@at-qa"), values: values)
    == gherkin.Choice { cases: [], left_out: 3, unknown_tags: ["@at-qa"] }
  expect gherkin.choose(shop, lines: [0], values: values) fails gherkin.Error {
    position: at(1, 1),
    problem: :no_such_line(0, 13),
  }
}

test "an outline with no rows needs a value or a column for each placeholder" {
  text = "Feature: F\nScenario Outline: S\nGiven <host> <port>\nExamples:\n| a |"
  host = supply([("host", "staging.example")])
  expect_error(text, at(3, 14), :unknown_placeholder("port"), values: host)
  expect gherkin.parse(text, values: supply([("host", "staging.example"), ("port", "80")])) == []
}

test "a column wins over a supplied value, but not in a background or another table" {
  text =
    "Feature:\nBackground:\n* <a>\nScenario:\n* <a>\nExamples:\n|a|\n|1|\n||\nExamples:\n|b|\n|2|"
  values = supply([("a", "supplied")])
  cases = gherkin.parse(text, values: values)
  expect cases.map(case => case.steps.map(step => step.text))
    == [["supplied", "1"], ["supplied", ""], ["supplied", "supplied"]]
  expect gherkin.choose(text, lines: [12], values: values).cases == cases[2..]
  expect_sizes(text, cases.map(case => held_size(case) + 200), values)
}

test "a supplied value that a column replaces adds nothing to the size" {
  text = "Feature:\nScenario: {"<a>".repeat(1000)}\nExamples:\n|a|\n|1|"
  values = supply([("a", "x".repeat(1_000_000))])
  expect only_case(text, values: values).name == "1".repeat(1000)
  expect_error("{text}\nExamples:\n|b|\n|1|", at(8, 1), :too_large(100_000_000), values: values)
}

test "a row's value and a supplied one are never substituted into each other" {
  text = "Feature:\nScenario: <row> <given> <<half>>\nExamples:\n|row|\n|<given>|"
  case = only_case(text, values: supply([("given", "<row>"), ("half", "row")]))
  expect case.name == "<given> <row> <row>"
  expect case.example?.values == supply([("row", "<given>")])
}

test "a value may be empty or have several lines, and is never read as part of the file" {
  text = "Feature: F\nScenario: S\nGiven a\n\"\"\"<kind>\n<body>!\n\"\"\"\nThen b <none>"
  body = "x | y\n\"\"\"\nScenario: T"
  case = only_case(text, values: supply([("kind", "json"), ("none", ""), ("body", body)]))
  expect block_of(case.steps[0])
    == gherkin.TextBlock { text: "{body}!", media_type: "json", position: at(4, 1) }
  expect steps_of(case) == ["given a", "then b "] and case.steps[1].position == at(7, 1)
}

test "a value keeps its spaces, bars and backslashes, and is never substituted again" {
  value = each(" x\t", "|", `\|\n\\`, `\"\"\"`, "<a>", "<b>", "<~a>", "\r\n")
  text = "Feature:\nScenario: <a>\n* <a>\n|<a>|\n* x\n\"\"\"<a>\n<a>\n\"\"\""
  case = only_case(text, values: supply([("a", value), ("b", "2")]))
  block = block_of(case.steps[1])
  expect [case.name, case.steps[0].text, block.media_type, block.text].all(found => found == value)
  expect cells_of(case.steps[0]) == [[value]]
}

test "with values supplied, escapes in a cell and a block are read in and around brackets" {
  text = "Feature:\nScenario:\n*\n|"
    + `\<a>\|<\|><~\n>\\<b\\>`
    + "|\n*\n\"\"\"\n"
    + `<~\"\"\"><a>`
    + "\n\"\"\""
  case = only_case(text, values: supply([("a", "1"), ("|", "2")]))
  expect cells_of(case.steps[0]) == [["\\1|2<~\n>\\<b\\>"]]
  expect block_of(case.steps[1]).text == `<~""">1`
}

test "a name that no placeholder can have fills nothing" {
  values = supply([("a", "1"), ("~a", "2"), ("", "3"), ("a ", "4")])
  expect only_case("Feature: F\nScenario: <> <a > <~a> <<a>>", values: values).name
    == "<> <a > <~a> <1>"
}

test "a rule's background is filled in a chosen case, and its name isn't" {
  text = """
    # language: fr
    Fonctionnalité: F
    Règle: <hôte>
    Contexte:
    Soit <hôte>
    Scénario: S
    Et <hôte><hôte>
    """
  cases = gherkin.choose(text, lines: [7], values: supply([("hôte", "é")])).cases
  expect cases.size == 1 and cases[0].rule == "<hôte>"
  expect steps_of(cases[0]) == ["given é", "given éé"]
}

test "a description isn't filled" {
  case = only_case("Feature:\nScenario: <a>\nAbout <a>", true, supply([("a", "1")]))
  expect (case.name, case.description) == ("1", "About <a>")
}

test "a value counts toward the limit each time that it's filled in, and other brackets as text" {
  values = supply([("a", "é"), ("none", ""), ("unused", "x".repeat(1000))])
  text = "Feature: <a>\nBackground:\n* <a><b><~a>\nScenario: <none>\nScenario: <a><a>"
  expect_sizes(text, [413, 517], values)
}

test "a long value in many places is refused, unless those cases are left out" {
  values = supply([("a", "x".repeat(1_000_000))])
  text = "Feature:\nScenario: <a>\nRule:\nBackground:\n* {"<a>".repeat(100_000)}\nScenario:"
  expect_error(text, at(6, 1), :too_large(100_000_000), values: values)
  expect gherkin.choose(text, lines: [2], values: values).cases.size == 1
  expect gherkin.choose(text, lines: [6], values: values) fails gherkin.Error {
    position: at(6, 1),
    problem: :too_large(100_000_000),
  }
}

test "a background, a row's cell and a supplied value keep their tildes" {
  text = """
    Feature: F
    Background:
    Given <~a b="<w>"> <~~
    Scenario Outline: S
    When a <~ b <<~~EOS <~~v> <v> <w>
    Examples:
    | v |
    | <~x |
    """

  expect steps_of(only_case(text, values: supply([("w", "<~y")])))
    == [`given <~a b="<~y"> <~~`, "when a < b <<~EOS <~v> <~x <~y"]
}

test "a plain scenario's tildes stay and count toward the limit, with values or without" {
  text = "Feature: F\nScenario: <~\n* <~~a <~"
  values = each(supply([]), supply([("h", "x")]))
  case = only_case(text, values: values)
  expect case.name == "<~" and steps_of(case) == ["unspecified <~~a <~"]
  expect gherkin.parse(text, max_size: 211, values: values) == [case]
  expect_error(text, at(2, 1), :too_large(210), max_size: 210, values: values)
}

test "a value hides a misspelled column, and doesn't fill the cells of examples" {
  text = """
    Feature: F
    Scenario Outline: S
    Given call <host> <url>
    Examples:
    | Host | url |
    | local | <host>/shop |
    """

  expect steps_of(only_case(text, values: supply([("host", "qa")])))
    == ["given call qa <host>/shop"]
}
