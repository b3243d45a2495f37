import gherkin { Example }
import ./helpers { at, block_of, cells_of, expect_error, only_case, steps_of }

const eating = """
  @food
  Feature:
    Background:
      Given a <bowl>

    @eating
    Scenario Outline: Eating <eat> of <start>
      And <start> plums
      When I eat <eat>

      @few
      Examples: Snacks
        Rows may repeat.
        | start | eat |
        | 5     | 1   |
        | 5     | 1   |

      Examples: None yet
        | start | eat |

      @many
      Examples: Meals
        | eat | note | start |
        | 9   |      | 12    |

    Scenario: Resting <now>
  """

fn eating_cases() -> List<gherkin.Case> { gherkin.parse(eating, allow_descriptions: true) }

// An outline whose steps start on line 3, and whose only column is `a`.
fn outline(steps: Str, value: Str = "1") -> Text {
  "Feature:\nScenario Outline:\n{steps}\nExamples:\n|a|\n|{value}|"
}

test "an outline has one case for each row, in order" {
  expect eating_cases().map(case => (case.name, case.example?.position.line else 0))
    == [("Eating 1 of 5", 15), ("Eating 1 of 5", 16), ("Eating 9 of 12", 24), ("Resting <now>", 0)]
}

test "a case points to its outline, its row and its steps" {
  case = eating_cases()[2]
  values = Map<Text, Text>.of_pairs([("eat", "9"), ("note", ""), ("start", "12")])
  expect case.position == at(7, 3)
  expect case.example == Example { table_name: "Meals", values, position: at(24, 7) }
  expect case.steps.map(step => step.position.line) == [4, 8, 9]
}

test "a row is a case whatever it holds, even if it looks like a ruler or the header" {
  value = each("-1", "-", "---", ":-:", "===", "", "a", "#", "@b", "*", "```", "Examples:")
  expect only_case(outline("Given <a>", value)).steps[0].text == value
}

test "a row's values are in the order of the columns" {
  expect eating_cases().filter_map(case => case.example?.values.keys())
    == [["start", "eat"], ["start", "eat"], ["eat", "note", "start"]]
}

test "each case has its outline's description, which isn't filled" {
  text = "Feature:\nScenario Outline:\n<a> or\n<b> <~c>\nExamples:\nNot this.\n|a|\n|1|\n|2|"
  expect gherkin.parse(text, allow_descriptions: true).map(case => case.description)
    == ["<a> or\n<b> <~c>", "<a> or\n<b> <~c>"]
}

test "the outline's steps are filled, and the background's aren't" {
  expect steps_of(eating_cases()[2]) == ["given a <bowl>", "given 12 plums", "when I eat 9"]
}

test "a case has the tags of its own examples only" {
  expect eating_cases().map(case => case.tags.map(tag => tag.name).join(""))
    == ["@food@eating@few", "@food@eating@few", "@food@eating@many", "@food"]
}

test "tables and text blocks are filled" {
  steps = only_case(outline("Given x\n|<a>|\\|<a>|\nAnd y\n```v<a>\n<~p><a>\n<a>\n```")).steps
  expect cells_of(steps[0]) == [["1", "|1"]]
  expect block_of(steps[1]).text == "<p>1\n1" and block_of(steps[1]).media_type == "v1"
}

test "a placeholder in a cell has the same escapes as its column's name" {
  name = each(`a\|b`, `a\\b`, `a\nb`)
  case = only_case("Feature:\nScenario:\nGiven x\n|<{name}>|\nExamples:\n|{name}|\n|1|")
  expect cells_of(case.steps[0]) == [["1"]]
}

test "escapes are read on both sides of a placeholder or a bracket" {
  case = only_case(outline("Given x\n" + `|\|<a>\|<~\|>\|<\||`))
  expect cells_of(case.steps[0]) == [["|1|<|>|<|"]]

  fence = `\"\"\"`
  step = only_case(outline("Given x\n\"\"\"\n{fence}<a>{fence}<{fence}\n\"\"\"")).steps[0]
  expect block_of(step).text == `"""1"""<"""`
}

test "a name and a media type have no escapes" {
  text = `a\n\|\\`
  examples = each("", "Examples:\n|a|\n|1|")
  case = only_case("Feature:\nScenario: {text}\nGiven x\n```{text}\n```\n{examples}")
  expect case.name == text and block_of(case.steps[0]).media_type == text
}

test "a step's own text has no escapes" {
  case = only_case("Feature:\nScenario:\nGiven C:\\new\\\\<a|b>\nExamples:\n|a\\|b|\n|1|")
  expect case.steps[0].text == `C:\new\\1`
}

test "columns whose names differ only in case are two columns" {
  expect only_case("Feature:\nScenario: <A><a>\nExamples:\n|a|A|\n|1|2|").name == "21"
}

test "a value isn't read again as a placeholder, an escape or a cell's edge" {
  value = `<a> <b> <~c> \n | \"\"\"`
  text = outline("Given <a>\n|<a>|\nAnd y\n\"\"\"\n<a>\n\"\"\"", `<a> <b> <~c> \\n \| \"\"\"`)
  steps = only_case(text).steps
  expect steps[0].text == value and cells_of(steps[0]) == [[value]]
  expect block_of(steps[1]).text == value
}

test "an unknown placeholder is an error at its own position, wherever it is" {
  unknown: gherkin.Problem = :unknown_placeholder("b")
  expect_error("Feature:\nScenario Outline:  é <b>\nExamples:\n|a|\n|1|", at(2, 22), unknown)
  expect_error(outline("  Given  <a> 🙂 <b> <b>"), at(3, 16), unknown)
  expect_error(outline("Given x\n|y|z|\n | \\| | \\\\\\n<b> |"), at(5, 13), unknown)
  expect_error(outline("Given x\n  ``` <b>\n  <c>\n  ```"), at(4, 7), unknown)
  expect_error(outline("Given x\n  ```\n\n    \\`\\`\\`<b>\n  ```"), at(6, 11), unknown)
}

test "every table of examples needs the column, even one with no rows" {
  rows = each("", "|2|")
  expect_error(
    "{outline("Given <a>")}\nExamples:\n|b|\n{rows}",
    at(3, 7),
    :unknown_placeholder("a"),
  )
}

test "examples make a plain scenario an outline" {
  expect only_case("Feature:\nScenario: <a>\nExamples:\n|a|\n|1|").name == "1"
}

test "an outline with only a header has no cases" {
  expect gherkin.parse("Feature:\nScenario Outline: <a>\nExamples:\n|a|") == []
}

test "an outline needs a table of examples" {
  expect_error("Feature:\nScenario Outline:\n{each("", "Scenario:")}", at(2, 1), :missing_examples)
  expect_error("Feature:\nScenario Outline:\nExamples:\nScenario:", at(3, 1), :missing_header)
}

test "a stray line is blamed, and not the outline that it cuts short" {
  expect_error(outline("Given x\nWen y"), at(4, 1), :unexpected_text)
}

test "examples need a scenario, even rows and distinct columns" {
  expect_error("Feature:\nBackground:\nExamples:\n|a|", at(3, 1), :misplaced_examples)
  expect_error(outline("Given x", "1|2"), at(6, 1), :uneven_row(1, 2))
  expect_error("Feature:\nScenario:\nExamples:\n| a | b | a |", at(4, 11), :repeated_column("a"))
}

test "a tilde after a bracket is dropped whatever follows it, wherever placeholders are filled" {
  case = only_case(
    [
      "Feature: F",
      "Scenario Outline: <~a",
      `Given send <~user id="<id>"><~/user>`,
      "| <~br > | <~<id>> |",
      "When x",
      `"""<~`,
      "<~a",
      `href="<id>">`,
      `"""`,
      "Examples:\n| id |\n| 7 |",
    ].join("\n")
  )

  expect case.name == "<a" and case.steps[0].text == `send <user id="7"></user>`
  expect cells_of(case.steps[0]) == [["<br >", "<7>"]]
  expect block_of(case.steps[1]).media_type == "<"
  expect block_of(case.steps[1]).text == "<a\nhref=\"7\">"
}

test "a tilde doesn't hide a placeholder after it" {
  text = "Feature: F\nScenario Outline: S\nGiven <~a b=\"<c>\">\nExamples:\n| n |\n| 1 |"
  expect_error(text, at(3, 14), :unknown_placeholder("c"))
}

test "without its heading, a table of examples is a step's, or more rows of the table above" {
  case = only_case("Feature: F\nScenario: S\nGiven <n>\n| n |\n| 1 |")
  expect steps_of(case) == ["given <n>"] and cells_of(case.steps[0]) == [["n"], ["1"]]

  text =
    "Feature: F\nScenario Outline: S\nGiven <n>\nExamples:\n| n |\n| 1 |\n# Examples:\n| n |\n| 2 |"
  expect gherkin.parse(text).map(each => steps_of(each)) == [["given 1"], ["given n"], ["given 2"]]
}
