// Tries every short run of brackets and letters in each place that may have a placeholder, and
// compares with a model that reads one character at a time.

import gherkin
import ./helpers { at, expect_error, expect_sizes, held_size, only_case, supply }
import ./places { Place, text_in }

type Reading = filled(Text) | unknown(name: Text, offset: Int)

// The only column is é, and its value looks like its own placeholder.
const examples = "Examples:\n|é|\n|(<é>)|"

fn text_of(chars: [Char]) -> Text { chars.map(char => "{char}").join("") }

fn name_at(chars: [Char], start: Int) -> [Char]? {
  if chars[start] != '<' { return none }
  name = chars[start + 1..start + (try chars[start..].find('>'))]
  if name.is_empty() or name.has('<') { return none }
  if name[0].is_space() or name[name.size - 1].is_space() { none } else { name }
}

fn reading_of(chars: [Char]) -> Reading {
  var text = "", offset = 0
  while offset < chars.size {
    if chars[offset..] is ['<', '~', ..] {
      text.add("<")
      offset += 2
    } else if name_at(chars, offset) is some(name) {
      if name is not ['é'] { return :unknown(text_of(name), offset) }
      text.add("(<é>)")
      offset += name.size + 2
    } else {
      text.push_char(chars[offset])
      offset += 1
    }
  }

  :filled(text)
}

// The value for é is either supplied or in a column, and is the same both ways.
fn check_text(chars: [Char], place: Place, values: Map<Text, Text>) {
  is_supplied = values.has("é")

  // The dots keep whitespace at either end from being trimmed.
  written = ".{text_of(chars)}."
  scenario = "Feature:\nScenario:{place.before}{written}{place.after}\n"
  expect text_in(only_case(scenario, values: values), place)
    == if is_supplied { written.replace("<é>", "(<é>)") } else { written }

  outline = scenario + if is_supplied { "Examples:\n|x|\n|1|" } else { examples }
  match reading_of(chars) {
    :filled(text) => expect text_in(only_case(outline, values: values), place) == ".{text}."
    :unknown(name, offset) => {
      position = at(place.line, place.column + 1 + offset)
      expect_error(outline, position, :unknown_placeholder(name), values: values)
    }
  }
}

fn check_continuations(chars: [Char], place: Place, values: Map<Text, Text>, depth: Int) {
  check_text(chars, place, values)
  if depth == 0 { return }
  for char in "<>~é\u{a0}".chars {
    check_continuations(chars + [char], place, values, depth - 1)
  }
}

test "a placeholder is filled once, or is an error at its own position" {
  check_continuations([], each(Place.all), supply([]), 6)
}

test "a supplied name is filled once, and outside an outline all else stays as written" {
  var values = supply([("é", "(<é>)")])

  // No placeholder can have these names.
  for name in ["", "~", "~é", "<é", "é>", "é\u{a0}", "\u{a0}é"] { values[name] = "never" }
  check_continuations([], each(Place.all), values, 5)
}

table Fragment | text: Str {
  open         | "<"
  close        | ">"
  tilde        | "~"
  name         | "é"
  space        | " "
  backslash    | `\`
  quote        | `"`
}

// This doesn't ask what counts as a placeholder, or what follows a bracket.
test "any text reaches the runner unchanged if a tilde is put after each <" (
  fragments: List<Fragment>,
) {
  place = each(Place.all)
  meant = ".{fragments.map(fragment => fragment.text).join("")}."
  as_cell = if place is :cell { meant.replace(`\`, `\\`) } else { meant }
  written = as_cell.replace("<", "<~")
  outline = "Feature:\nScenario:{place.before}{written}{place.after}\n{examples}"
  expect text_in(only_case(outline), place) == meant
  expect_sizes(outline, [held_size(only_case(outline))])
}
