import gherkin
import ./helpers {
  at, block_of, cells_of, expect_error, expect_sizes, held_size, only_case, steps_of, supply,
}

test "a value may be empty or have several lines, and is never read as part of the file" {
  text = "Feature: F\nScenario: S\nGiven a\n\"\"\"<kind>\n<body>!\n\"\"\"\nThen b <none>"
  body = "x | y\n\"\"\"\nScenario: T"
  case = only_case(text, values: supply([("kind", "json"), ("none", ""), ("body", body)]))
  expect block_of(case.steps[0])
    == gherkin.TextBlock { text: "{body}!", media_type: "json", position: at(4, 1) }
  expect steps_of(case) == ["given a", "then b "] and case.steps[1].position == at(7, 1)
}

test "a value keeps its spaces, bars and backslashes, and is never substituted again" {
  value = each(" x\t", "|", `\|\n\\`, `\"\"\"`, "<a>", "<b>", "<~a>", "\r\n")
  text = "Feature:\nScenario: <a>\n* <a>\n|<a>|\n* x\n\"\"\"<a>\n<a>\n\"\"\""
  case = only_case(text, values: supply([("a", value), ("b", "2")]))
  block = block_of(case.steps[1])
  expect [case.name, case.steps[0].text, block.media_type, block.text].all(found => found == value)
  expect cells_of(case.steps[0]) == [[value]]
}

test "a name that no placeholder can have fills nothing" {
  values = supply([("a", "1"), ("~a", "2"), ("", "3"), ("a ", "4")])
  expect only_case("Feature: F\nScenario: <> <a > <~a> <<a>>", values: values).name
    == "<> <a > <~a> <1>"
}

test "a rule's background is filled in a chosen case, and its name isn't" {
  text = """
    # language: fr
    Fonctionnalité: F
    Règle: <hôte>
    Contexte:
    Soit <hôte>
    Scénario: S
    Et <hôte><hôte>
    """
  cases = gherkin.choose(text, lines: [7], values: supply([("hôte", "é")])).cases
  expect cases.size == 1 and cases[0].rule == "<hôte>"
  expect steps_of(cases[0]) == ["given é", "given éé"]
}

test "a description isn't filled" {
  case = only_case("Feature:\nScenario: <a>\nAbout <a>", true, supply([("a", "1")]))
  expect (case.name, case.description) == ("1", "About <a>")
}

test "a value counts toward the limit each time that it's filled in, and other brackets as text" {
  values = supply([("a", "é"), ("none", ""), ("unused", "x".repeat(1000))])
  text = "Feature: <a>\nBackground:\n* <a><b><~a>\nScenario: <none>\nScenario: <a><a>"
  expect_sizes(text, [413, 517], values)
}

test "a long value in many places is refused, unless those cases are left out" {
  values = supply([("a", "x".repeat(1_000_000))])
  text = "Feature:\nScenario: <a>\nRule:\nBackground:\n* {"<a>".repeat(100_000)}\nScenario:"
  expect_error(text, at(6, 1), :too_large(100_000_000), values: values)
  expect gherkin.choose(text, lines: [2], values: values).cases.size == 1
  expect gherkin.choose(text, lines: [6], values: values) fails gherkin.Error {
    position: at(6, 1),
    problem: :too_large(100_000_000),
  }
}
