// Columns whose names can't be a placeholder's, because of a bracket, a tilde or a line break.

import gherkin
import ./helpers { at, cells_of, expect_error, only_case, steps_of, supply }
import ./places { Place, text_in }

const heading = "Feature: F\nScenario Outline: S\n"

test "a placeholder isn't left unfilled because its column has an odd name" {
  name = each("age > 18", "a < b", ">=", "~price")
  text = "Feature:\nScenario:\nGiven <{name}>\nExamples:\n|>|\nExamples:\n |~|{name}|\n |no|yes|"
  expect_error(text + each("", "\nExamples:\n|x|"), at(7, 2), :unusable_column(name))
}

test "an odd name is plain text unless it has both brackets" {
  text = each("<a > b", "a > b>", "<a > bc>")
  expect only_case("Feature:\nScenario: {text}\nExamples:\n|a > b|\n|1|").name == text
}

test "an odd name is only refused where a row would fill it" {
  background = "Feature:\nBackground:\nGiven <a\\n>b>\n|<a\\n>b>|\n"
  outline_text = "Scenario:\n<~c>\nGiven <a\nAnd >b> <>\nExamples:\n|a\\n>b|~c||\n|1|2|3|"
  expect steps_of(only_case(background + outline_text, allow_descriptions: true))[1..]
    == ["given <a", "given >b> <>"]
}

test "only a header names a column, and only its own outline's text can use it" {
  other = "Scenario: <~a> <~b>\n"
  text = "Feature:\n{other}Scenario: <~b>\nExamples: <~a>\n|~a|x|\n|~b|<~a>|\n{other}"
  expect gherkin.parse(text).map(case => case.name) == ["<~a> <~b>", "<b>", "<~a> <~b>"]
}

test "an odd name is refused if it's copied with the header's escapes, and allowed if it's unused" {
  (header, name) = each((`x \| y > 1`, "x | y > 1"), (`~a\\b`, `~a\b`))
  start = "Feature: F\nScenario Outline: S\nGiven "
  end = "\nExamples:\n| {header} |\n| 7 |"
  expect only_case("{start}z{end}").steps[0].text == "z"
  expect_error("{start}<{each(header, name)}>{end}", at(5, 1), :unusable_column(name))
}

test "a name with a line break is refused across two lines of a block, and filled in a cell" {
  start = "Feature:\nScenario:\nGiven x\n|<a\\nb>|\nAnd y\n```\n"
  end = "\n```\nExamples:\n|a\\nb|\n|1|"
  expect_error("{start}<a\nb>{end}", at(11, 1), :unusable_column("a\nb"))
  expect cells_of(only_case("{start}<a\nc>{end}").steps[0]) == [["1"]]
}

test "the odd name that's written first is refused, even after an unknown placeholder" {
  tables = "Examples:\n| a > 1 |\n| 1 |\nExamples:\n| ~b |\n| 2 |"
  expect_error("{heading}Given <~b> <a > 1>\n{tables}", at(8, 1), :unusable_column("~b"))
  expect_error(
    "{heading}Given <x> <~b>\nExamples:\n| ~b |\n| 2 |",
    at(5, 1),
    :unusable_column("~b"),
  )
}

test "a bracket or a tilde in a name is reported before a line break" {
  start = "{heading}Given x\n\"\"\"\n<a\n"
  two_columns = "{start}b>\n\"\"\"\nAnd <~c>\nExamples:\n| a\\nb | ~c |\n| 1 | 2 |"
  expect_error(two_columns, at(10, 1), :unusable_column("~c"))

  one_column = "{start}>b>\n\"\"\"\nExamples:\n| a\\n>b |\n| 1 |"
  expect_error(one_column, at(9, 1), :unusable_column("a\n>b"))
  expect "{gherkin.Problem.unusable_column("a\n>b")}".ends_with("has a < or a >, or begins with ~")
}

test "a column's name isn't sought across a cell's edge" {
  case = only_case("{heading}Given z\n| <a|b> |\nExamples:\n| a\\|b |\n| 7 |")
  expect cells_of(case.steps[0]) == [["<a", "b>"]]
}

test "supplying a name doesn't excuse a column that no placeholder can name" {
  name = each("~a", "a > 1")
  text = "Feature:\nScenario: <{name}>\nExamples:\n|{name}|\n|1|"
  expect_error(text, at(4, 1), :unusable_column(name), values: supply([(name, "2")]))
}

// The parts of a column's name, as a header has them and as they're read.
table NamePart | written: Str | meant: Str {
  open         | "<"          | "<"
  close        | ">"          | ">"
  tilde        | "~"          | "~"
  letter       | "é"          | "é"
  space        | " "          | " "
  bar          | `\|`         | "|"
  backslash    | `\\`         | `\`
  line_break   | `\n`         | "\n"
  like_escape  | `\\n`        | `\n`
  fence        | "```"        | "```"
  like_fence   | "\\`\\`\\`"  | "\\`\\`\\`"
}

fn check_column_names(header: Str, name: Str, place: Place, parts: [NamePart], depth: Int) {
  if not header.is_empty() and header.trim() == header { check_column_name(header, name, place) }
  if depth == 0 { return }
  for part in parts {
    check_column_names("{header}{part.written}", "{name}{part.meant}", place, parts, depth - 1)
  }
}

// This doesn't ask what counts as a placeholder. Whoever puts a column's name in brackets means its
// value, so no case may have anything else there.
fn check_column_name(header: Str, name: Str, place: Place) {
  start = "Feature:\nScenario:{place.before}"
  end = "{place.after}\nExamples:\n|x|{header}|\n|1|2|"
  expect text_in(only_case("{start}<x>{end}"), place) == "1"

  for spelling in [header, name] {
    // A line break ends any text but a block's, and a bar with no escape ends a cell.
    if spelling.has('\n') and place is not :block { continue }
    if spelling != header and spelling.has('|') and place is :cell { continue }

    // A fence would end the block, unless it's escaped.
    copied = if place is :block { spelling.replace("```", "\\`\\`\\`") } else { copy spelling }
    if copied != spelling and spelling.contains("\\`") { continue }

    // A space that begins a block's line is only kept if it follows the block's indent.
    text = "{start}<{copied.replace("\n ", "\n   ")}>{end}"
    if name.has('<') or name.has('>') or name.starts_with("~") or spelling.has('\n') {
      expect_error(text, at(text.lines().size - 1, 1), :unusable_column(name))
      continue
    }

    cases = gherkin.parse(text) catch error {
      // Only an escape can make it read as another name.
      expect header.has('\\')
      expect error.problem is :unknown_placeholder(other) and other != name
      expect error.position == at(place.line, place.column)
      continue
    }

    expect (text, cases.map(case => text_in(case, place))) == (text, ["2"])
  }
}

test "a column's name in brackets gives its value or an error, and an unused one is allowed" {
  check_column_names("", "", each(Place.all), [:open, :close, :tilde, :letter, :space], 4)
}

test "a column's name gives its value or an error, with the header's escapes or without them" {
  check_column_names("", "", each(Place.all), NamePart.all, 3)
}
