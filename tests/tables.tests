import gherkin { Row }
import ./helpers { at, cells_of, each_space, expect_error, only_case }

fn cells_in(row: Str) -> List<Text> {
  cells_of(only_case("Feature:\nScenario:\nGiven a\n{row}").steps[0])[0]
}

test "a table belongs to the step above it" {
  text = """
    Feature:
      Background:
        Given these prices
          | item | price |

          # In cents.
          | tea  | 250   |  # On offer.
      Scenario:
        When I order
    """

  steps = only_case(text).steps
  expect steps[0].attachment == :data_table([
    Row { cells: ["item", "price"], position: at(4, 7) },
    Row { cells: ["tea", "250"], position: at(7, 7) },
  ])

  expect steps[1].attachment is none
}

test "cells are trimmed, and may be empty" {
  expect cells_in("||  |\u{3000}a  b\t|#1|") == ["", "", "a  b", "#1"]
}

test "any whitespace is trimmed from both ends of a cell" {
  space = each_space()
  expect cells_in("{space}|{space}A{space}b{space}|{space}") == ["A{space}b"]
}

test "a cell can hold a bar, a backslash or a line break" {
  expect cells_in(`| a\|b | \\| \n | \\n | \\\| | \d+\ |`) == ["a|b", `\`, "\n", `\n`, `\|`, `\d+\`]
}

// With so few characters, escapes often run into each other.
type Symbol = bar | backslash | line_break | letter_n

test "any cell reads back as it was written" (row: List<List<Symbol>>) {
  spelled = row.map(cell => cell.map(symbol => [`\|`, `\\`, `\n`, "n"][Int(symbol)]).join(""))
  meant = row.map(cell => cell.map(symbol => ["|", `\`, "\n", "n"][Int(symbol)]).join(""))
  expect cells_in("|" + spelled.map(cell => "{cell}|").join("")) == meant
}

test "a cell with no bar after it is refused" {
  expect_error("Feature:\nScenario:\nGiven a\n| é | b", at(4, 7), :unclosed_row)
  expect_error("Feature:\nScenario:\nGiven a\n| b \\|", at(4, 3), :unclosed_row)
}

test "text that begins with # after the last bar is a comment, even if it looks like a cell" {
  expect cells_in("| red | #f00") == ["red"]
  expect cells_in("| red | #f00 |") == ["red", "#f00"]
}

test "a comment after a row can't have a bar, since a cell may begin with #" {
  expect cells_in("| a | # b |") == ["a", "# b"]
  expect_error("Feature:\nScenario:\nGiven a\n| a | # b | c", at(4, 13), :unclosed_row)
}

test "every row is as wide as the first" {
  expect_error("Feature:\nScenario:\nGiven a\n|a|b|\n|a|b|\n |c|", at(6, 2), :uneven_row(2, 1))
  expect_error("Feature:\nScenario:\nGiven a\n|a|\n|b|c|", at(5, 1), :uneven_row(1, 2))
}

test "a table needs a step, except in a feature's description" {
  expect_error("Feature:\nScenario:\n|a|", at(3, 1), :misplaced_attachment)
  expect only_case("Feature:\n|a|\nScenario:").steps == []
}
