import gherkin { TextBlock }
import ./helpers { at, block_of, each_space, expect_error, only_case, steps_of }

const quotes = `"""`
const start = "Feature:\nScenario:\nGiven a\n"

fn text_of(block: Str) -> Text { block_of(only_case("{start}{block}").steps[0]).text }

test "a text block belongs to the step above it" {
  fence = each(quotes, "```")
  case = only_case("{start}  {fence} json\n  [1]\n  {fence}  # Done.\nThen b")
  expect block_of(case.steps[0])
    == TextBlock { text: "[1]", media_type: "json", position: at(4, 3) }
  expect steps_of(case) == ["given a", "then b"] and case.steps[1].position == at(7, 1)
}

test "a line loses no more indent than the opening fence has" {
  expect text_of("  ```\n    deep  \n  level\n shallow\n\n   \n```")
    == "  deep  \nlevel\nshallow\n\n "
}

test "any whitespace is indent, and each character of it counts once" {
  space = each_space()
  indent = each_space().repeat(2)
  expect text_of("{indent}```\n{space}a\n{space.repeat(2)}b\n{space.repeat(3)}c\n{space}```{space}")
    == "a\nb\n{space}c"
}

test "only a fence at the start of a line closes a block, however deep it is" {
  expect text_of("```\na ```\n``\n    ```") == "a ```\n``"
}

test "a block keeps its first and last blank lines" { expect text_of("```\n\na\n\n```") == "\na\n" }

test "nothing in a block is a keyword, a tag, a row or a comment" {
  inside = "Scenario: b\n@ tag\n| row\n# comment\nGiven c\n```"
  expect text_of("{quotes}\n{inside}\n{quotes}") == inside
}

test "a block can be empty" { expect text_of("```\n```") == "" }

test "a block's line endings become LF" { expect text_of("```\r\na\r\nb\r\n```\r\n") == "a\nb" }

test "only a block's own fence has an escape" {
  escaped_quotes = `\"\"\"`
  escaped_backticks = "\\`\\`\\`"
  inside = "{escaped_quotes} {escaped_backticks} \\n"
  expect text_of("{quotes}\n{inside}\n{quotes}") == "{quotes} {escaped_backticks} \\n"
  expect text_of("```\n{inside}\n```") == "{escaped_quotes} ``` \\n"
}

test "a block that isn't closed doesn't swallow the steps below it" {
  expect_error("{start} ```\nThen b", at(4, 2), :unclosed_text_block)
  expect_error("{start}```xml\nThen b\n```json\n1\n```", at(6, 4), :text_after_fence)
  expect_error("{start}```\nThen b\n````", at(6, 4), :text_after_fence)
}

test "a step has one attachment" {
  expect_error("{start}|a|\n```\n```", at(5, 1), :misplaced_attachment)
  expect_error("{start}```\n```\n{each("|a|", "```\n```")}", at(6, 1), :misplaced_attachment)
  expect_error("Feature:\nScenario:\n```\n```", at(3, 1), :misplaced_attachment)
}
