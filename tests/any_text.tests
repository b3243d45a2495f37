// Whatever a file holds, it gives cases or an error, and each position leads to what it describes.

import gherkin { Position }
import ./helpers { answer_of, error_of, supply }

const fragments: List<Text> = [
  "\nScenario: ",
  "\nScenario Outline: ",
  "\nRule:",
  "\nBackground:",
  "\nExamples:\n|a|\n|1|",
  "\nGiven ",
  "\n And ",
  "\n* ",
  "\n@t",
  "\n|",
  "|",
  "\n```",
  "\n```\n\\`\\`\\`<b>\n```",
  "\n|\\|<b>|",
  "\n",
  "\\",
  "#",
  "@",
  "<",
  ">",
  "<a>",
  "<b>",
  "é",
  " ",
  "\u{3000}",
]

type Fragment = Int where 0 <= it < fragments.size

// The rest of the line, from a position on.
fn text_at(text: Str, position: Position) -> Text {
  line = text.split_text("\n")[position.line - 1]
  line.char_list()[position.column - 1..].map(char => "{char}").join("")
}

fn check_positions(text: Str) {
  cases = gherkin.parse(text, allow_descriptions: each(false, true)) catch error {
    found = text_at(text, error.position)
    expect not found.is_empty()
    if error.problem is :unknown_placeholder(name) {
      // Only a name with an escape is spelled differently in the file.
      expect found.starts_with("<{name}>")
        or (found.starts_with("<") and found.cut('>').0.has('\\'))
    }

    return
  }

  for case in cases {
    expect text_at(text, case.position).starts_with("Scenario")
    if case.example is some(example) { expect text_at(text, example.position).starts_with("|") }
    for tag in case.tags { expect text_at(text, tag.position).starts_with(tag.name) }
    for step in case.steps {
      expect text_at(text, step.position).starts_with(step.keyword)
    }
  }
}

test "a jumble of a file's parts" (picks: List<Fragment>) {
  check_positions("Feature:{picks.map(pick => fragments[pick]).join("")}")
}

test "a jumble inside an outline" (picks: List<Fragment>) {
  jumble = picks.map(pick => fragments[pick]).join("")
  check_positions("Feature:\nScenario Outline:\nGiven {jumble}\nExamples:\n|a|\n|<b>|")
}

test "a jumble has the same mistake whatever is chosen" (picks: List<Fragment>) {
  text = "Feature:\nScenario:{picks.map(pick => fragments[pick]).join("")}\nScenario:"
  (expression, line) = each(("", 1), ("@t", 1), ("@none", 1), ("", text.lines().size))
  tags = gherkin.TagExpression(expression)
  expect error_of(() => gherkin.choose(text, tags, [line])) == error_of(() => gherkin.parse(text))
}

test "a name that a jumble doesn't use changes nothing" (picks: List<Fragment>) {
  jumble = picks.map(pick => fragments[pick]).join("")
  line = jumble.replace("\n", "n").replace("<b>", "<~b>")
  text =
    "Feature:\nScenario:" + each(jumble, "\n*\n|{line}|", "\n*\n\"\"\"\n{line}\n{jumble}\n\"\"\"")
  values = supply([("unused", "x")])
  expect answer_of(() => gherkin.parse(text, values: values))
    == answer_of(() => gherkin.parse(text))
}

test "any text at all" (text: Text) {
  start = each("", "Feature:\nScenario:\nGiven ")
  allow_descriptions = each(false, true)
  error = error_of(() => gherkin.parse("{start}{text}", allow_descriptions: allow_descriptions))
    else return
  expect error.position.line >= 1 and error.position.column >= 1
}
