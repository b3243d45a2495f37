// A caller's table may spell the same keywords in other ways. It then has to read any file just as
// the table that it was made from does.

import gherkin { Case, Error, Language }
import gherkin/languages { english }

type Answer = accepted(List<Case>) | refused(Error)

fn answer(text: Str, language: Language) -> Answer {
  cases = gherkin.parse(text, language, allow_descriptions: true) catch error {
    return :refused(error)
  }

  :accepted(cases)
}

table StepLine | text: Str {
  given        | "Given a"
  when         | "When a"
  then         | "Then a"
  also         | "And a"
  bullet       | "* a"
  bare         | "*"
  tabbed       | "*\ta"
  unbreakable  | "*\u{a0}a"
  bold         | "*a*"
  background   | "Background:"
  scenario     | "Scenario:"
}

table Bullet  | text: Str {
  spaced      | "* "
  bare        | "*"
  tabbed      | "*\t"
  unbreakable | "*\u{a0}"
}

type StepKind = given | when | then | conjunction

test "a * works as in a built-in language, however a table lists it" (
  listed: List<(StepKind, Bullet)>,
  lines: List<StepLine>,
) {
  var language = english
  for (kind, bullet) in listed {
    keyword = languages.Keyword(bullet.text)
    match kind {
      :given => language.given.push(keyword)
      :when => language.when.push(keyword)
      :then => language.then.push(keyword)
      :conjunction => language.conjunctions.push(keyword)
    }
  }

  start = each("Feature:\n", "Feature:\nScenario:\n", "Feature:\nBackground:\nThen a\nScenario:\n")
  text = start + lines.map(line => line.text).join("\n")
  expect answer(text, language) == answer(text, english)
}
