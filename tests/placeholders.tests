// Tries every short run of brackets and letters in each place that may have a placeholder, and
// compares with a model that reads one character at a time.

import gherkin
import ./helpers {
  at, block_of, cells_of, expect_error, expect_sizes, held_size, only_case, supply,
}

type Reading = filled(Text) | unknown(name: Text, offset: Int)

// The only column is é, and its value looks like its own placeholder.
const examples = "Examples:\n|é|\n|(<é>)|"

fn text_of(chars: [Char]) -> Text { chars.map(char => "{char}").join("") }

fn name_at(chars: [Char], start: Int) -> [Char]? {
  if chars[start] != '<' { return none }
  name = chars[start + 1..start + (try chars[start..].find('>'))]
  if name.is_empty() or name.has('<') { return none }
  if name[0].is_space() or name[name.size - 1].is_space() { none } else { name }
}

fn reading_of(chars: [Char]) -> Reading {
  var text = "", offset = 0
  while offset < chars.size {
    if chars[offset..] is ['<', '~', ..] {
      text.add("<")
      offset += 2
    } else if name_at(chars, offset) is some(name) {
      if name is not ['é'] { return :unknown(text_of(name), offset) }
      text.add("(<é>)")
      offset += name.size + 2
    } else {
      text.push_char(chars[offset])
      offset += 1
    }
  }

  :filled(text)
}

// `before` follows "Scenario:" on line 2. The line and the column are those of the text after it.
table Place  | before: Str                     | after: Str | line: Int | column: Int {
  name       | "\u{3000}"                      | ""         | 2         | 11
  step       | "\n\tWhen  "                    | ""         | 3         | 8
  cell       | "\n*\n||||\n |é|\\||\t"         | " |"       | 5         | 9
  media_type | "\n*\n ``` "                    | "\n```"    | 4         | 6
  block      | "\n*\n  ```\nfirst\n\u{3000}\t" | "\n```"    | 6         | 3
}

fn text_in(case: gherkin.Case, place: Place) -> Text {
  match place {
    :name => case.name
    :step => case.steps[0].text
    :cell => cells_of(case.steps[0])[1][2]
    :media_type => block_of(case.steps[0]).media_type
    :block => block_of(case.steps[0]).text.trim_prefix("first\n")
  }
}

// The value for é is either supplied or in a column, and is the same both ways.
fn check_text(chars: [Char], place: Place, values: Map<Text, Text>) {
  is_supplied = values.has("é")

  // The dots keep whitespace at either end from being trimmed.
  written = ".{text_of(chars)}."
  scenario = "Feature:\nScenario:{place.before}{written}{place.after}\n"
  expect text_in(only_case(scenario, values: values), place)
    == if is_supplied { written.replace("<é>", "(<é>)") } else { written }

  outline = scenario + if is_supplied { "Examples:\n|x|\n|1|" } else { examples }
  match reading_of(chars) {
    :filled(text) => expect text_in(only_case(outline, values: values), place) == ".{text}."
    :unknown(name, offset) => {
      position = at(place.line, place.column + 1 + offset)
      expect_error(outline, position, :unknown_placeholder(name), values: values)
    }
  }
}

fn check_continuations(chars: [Char], place: Place, values: Map<Text, Text>, depth: Int) {
  check_text(chars, place, values)
  if depth == 0 { return }
  for char in "<>~é\u{a0}".chars {
    check_continuations(chars + [char], place, values, depth - 1)
  }
}

test "a placeholder is filled once, or is an error at its own position" {
  check_continuations([], each(Place.all), supply([]), 6)
}

test "a supplied name is filled once, and outside an outline all else stays as written" {
  var values = supply([("é", "(<é>)")])

  // No placeholder can have these names.
  for name in ["", "~", "~é", "<é", "é>", "é\u{a0}", "\u{a0}é"] { values[name] = "never" }
  check_continuations([], each(Place.all), values, 5)
}

table Fragment | text: Str {
  open         | "<"
  close        | ">"
  tilde        | "~"
  name         | "é"
  space        | " "
  backslash    | `\`
  quote        | `"`
}

// This doesn't ask what counts as a placeholder, or what follows a bracket.
test "any text reaches the runner unchanged if a tilde is put after each <" (
  fragments: List<Fragment>,
) {
  place = each(Place.all)
  meant = ".{fragments.map(fragment => fragment.text).join("")}."
  as_cell = if place is :cell { meant.replace(`\`, `\\`) } else { meant }
  written = as_cell.replace("<", "<~")
  outline = "Feature:\nScenario:{place.before}{written}{place.after}\n{examples}"
  expect text_in(only_case(outline), place) == meant
  expect_sizes(outline, [held_size(only_case(outline))])
}

// The parts of a column's name, as a header has them and as they're read.
table NamePart | written: Str | meant: Str {
  open         | "<"          | "<"
  close        | ">"          | ">"
  tilde        | "~"          | "~"
  letter       | "é"          | "é"
  space        | " "          | " "
  bar          | `\|`         | "|"
  backslash    | `\\`         | `\`
  line_break   | `\n`         | "\n"
  like_escape  | `\\n`        | `\n`
  fence        | "```"        | "```"
  like_fence   | "\\`\\`\\`"  | "\\`\\`\\`"
}

fn check_column_names(header: Str, name: Str, place: Place, parts: [NamePart], depth: Int) {
  if not header.is_empty() and header.trim() == header { check_column_name(header, name, place) }
  if depth == 0 { return }
  for part in parts {
    check_column_names("{header}{part.written}", "{name}{part.meant}", place, parts, depth - 1)
  }
}

// This doesn't ask what counts as a placeholder. Whoever puts a column's name in brackets means its
// value, so no case may have anything else there.
fn check_column_name(header: Str, name: Str, place: Place) {
  start = "Feature:\nScenario:{place.before}"
  end = "{place.after}\nExamples:\n|x|{header}|\n|1|2|"
  expect text_in(only_case("{start}<x>{end}"), place) == "1"

  for spelling in [header, name] {
    // A line break ends any text but a block's, and a bar with no escape ends a cell.
    if spelling.has('\n') and place is not :block { continue }
    if spelling != header and spelling.has('|') and place is :cell { continue }

    // A fence would end the block, unless it's escaped.
    copied = if place is :block { spelling.replace("```", "\\`\\`\\`") } else { copy spelling }
    if copied != spelling and spelling.contains("\\`") { continue }

    // A space that begins a block's line is only kept if it follows the block's indent.
    text = "{start}<{copied.replace("\n ", "\n   ")}>{end}"
    if name.has('<') or name.has('>') or name.starts_with("~") or spelling.has('\n') {
      expect_error(text, at(text.lines().size - 1, 1), :unusable_column(name))
      continue
    }

    cases = gherkin.parse(text) catch error {
      // Only an escape can make it read as another name.
      expect header.has('\\')
      expect error.problem is :unknown_placeholder(other) and other != name
      expect error.position == at(place.line, place.column)
      continue
    }

    expect (text, cases.map(case => text_in(case, place))) == (text, ["2"])
  }
}

test "a column's name in brackets gives its value or an error, and an unused one is allowed" {
  check_column_names("", "", each(Place.all), [:open, :close, :tilde, :letter, :space], 4)
}

test "a column's name gives its value or an error, with the header's escapes or without them" {
  check_column_names("", "", each(Place.all), NamePart.all, 3)
}
