// Languages whose tables of keywords the caller brings.

import gherkin { Case, Language }
import gherkin/languages { Keyword, english }
import ./helpers { Answer, answer_of, at, steps_of }

const pirate = Language { ..english, code: "pirate", feature: ["Ahoy"], given: ["Gangway! "] }

test "the caller can bring its own table" {
  text = "Ahoy:\nScenario:\nGangway! a ship"
  named = "# language: pirate\n{text}"
  expect steps_of(gherkin.parse(text, pirate)[0]) == ["given a ship"]
  expect steps_of(gherkin.parse(named, pirate)[0]) == ["given a ship"]
  expect steps_of(gherkin.parse(named, others: [pirate])[0]) == ["given a ship"]
}

test "the caller's language wins over another with its code, in either case" {
  own = Language { ..pirate, code: "en" }
  expect gherkin.parse("# language: {each("en", "EN")}\nAhoy:\nScenario:", own).size == 1
}

test "of two other languages with one code, the first wins" {
  others = [Language { ..pirate, code: "fr" }, languages.french]
  expect gherkin.parse("# language: fr\nAhoy:\nScenario:", others: others).size == 1
}

test "a file can only name a language that the caller offers" {
  expect gherkin.parse("# language: fr", others: [pirate]) fails gherkin.Error {
    problem: :unknown_language("fr"),
    ..,
  }
}

test "a * continues the step before it, whatever kinds a table lists it under" {
  language = each(
    Language {
      ..english,
      given: english.given + ["* "],
      when: english.when + ["* "],
      then: english.then + ["* "],
      conjunctions: english.conjunctions + ["* "],
    },
    Language { ..english, conjunctions: english.conjunctions + ["* "] },
    Language { ..english, when: english.when + ["*"] },
  )

  cases = gherkin.parse("Feature: F\n* a note\nScenario: S\n* a\nThen b\n* c\nAnd d", language)
  expect cases.map(case => steps_of(case)) == [["unspecified a", "then b", "then c", "then d"]]
}

test "a longer keyword that begins with * is an ordinary one" {
  language = Language { ..english, given: english.given + ["* Given "] }
  cases = gherkin.parse("Feature: F\nScenario: S\nThen a\n* Given b\n* c", language)
  expect cases.map(case => steps_of(case)) == [["then a", "given b", "given c"]]
  expect cases[0].steps[1].keyword == "* Given"
}

test "whitespace around a heading's keyword and colons at its end are ignored" {
  language = Language {
    ..english,
    scenario: [each("Scenario:", "Scenario :", "Scenario：", "Scenario ", " Scenario ")],
  }

  cases = gherkin.parse("Feature: F\nScenario: a\n* x", language)
  expect cases.map(case => (case.name, steps_of(case))) == [("a", ["unspecified x"])]
  expect gherkin.parse("Feature: F\nScenario: a\nScenario b", language) fails gherkin.Error {
    position: at(3, 1),
    problem: :unexpected_text,
  }
}

test "a heading's keyword that has nothing else matches no line" {
  language = Language { ..english, rule: [each(":", " ： :")] }
  cases = gherkin.parse("Feature: F\n{each(": r", ":: r")}\nScenario: a", language)
  expect cases.map(case => case.rule) == [none]
}

test "a heading's keyword with two roles has the first, even if only that one has a colon" {
  language = Language { ..english, rule: ["Scenario:"] }
  cases = gherkin.parse("Feature: F\nScenario: r\nExample: a", language)
  expect cases.size == 1 and cases[0].name == "a" and cases[0].rule == "r"
}

// A caller's table may spell the same keywords in other ways. The rest checks that it then reads
// any file just as the table that it was made from does.

fn answer(text: Str, language: Language) -> Answer<List<Case>> {
  answer_of(() => gherkin.parse(text, language, allow_descriptions: true))
}

table StepLine | text: Str {
  given        | "Given a"
  when         | "When a"
  then         | "Then a"
  also         | "And a"
  bullet       | "* a"
  bare         | "*"
  tabbed       | "*\ta"
  unbreakable  | "*\u{a0}a"
  bold         | "*a*"
  background   | "Background:"
  scenario     | "Scenario:"
}

table Bullet  | text: Str {
  spaced      | "* "
  bare        | "*"
  tabbed      | "*\t"
  unbreakable | "*\u{a0}"
}

type StepKind = given | when | then | conjunction

test "a * works as in a built-in language, however a table lists it" (
  listed: List<(StepKind, Bullet)>,
  lines: List<StepLine>,
) {
  var language = english
  for (kind, bullet) in listed {
    keyword = Keyword(bullet.text)
    match kind {
      :given => language.given.push(keyword)
      :when => language.when.push(keyword)
      :then => language.then.push(keyword)
      :conjunction => language.conjunctions.push(keyword)
    }
  }

  start = each("Feature:\n", "Feature:\nScenario:\n", "Feature:\nBackground:\nThen a\nScenario:\n")
  text = start + lines.map(line => line.text).join("\n")
  expect answer(text, language) == answer(text, english)
}

table Space   | text: Str {
  plain       | " "
  tab         | "\t"
  unbreakable | "\u{a0}"
  wide        | "\u{3000}"
}

type Mark = space(Space) | colon | wide_colon
data Padding { before: List<Space>, after: List<Mark> }

fn Padding.around(self, word: Str) -> Text {
  after = @after.map(mark => match mark {
    :space(space) => space.text
    :colon => ":"
    :wide_colon => "："
  })

  "{@before.map(space => space.text).join("")}{word}{after.join("")}"
}

// Each list also gains a keyword that has only the padding and a colon.
fn Padding.respell(self, words: [Keyword]) -> List<Keyword> {
  [Keyword(@around(":"))] + words.map(word => Keyword(@around(word)))
}

test "a heading's keyword means the same with whitespace around it and colons after it" (
  paddings: [Padding; 6],
  pick: u8,
) {
  bare = languages.built_in[each(0..languages.built_in.size)]
  padded = Language {
    ..bare,
    feature: paddings[0].respell(bare.feature),
    rule: paddings[1].respell(bare.rule),
    background: paddings[2].respell(bare.background),
    scenario: paddings[3].respell(bare.scenario),
    outline: paddings[4].respell(bare.outline),
    examples: paddings[5].respell(bare.examples),
  }

  words = [
    bare.feature,
    bare.rule,
    bare.background,
    bare.scenario,
    bare.outline,
    bare.examples,
  ].map(spellings => spellings[pick % spellings.size])
  lines = words.map(word => "{word}: a") + ["|x|", "|1|"]
  expect gherkin.parse(lines.join("\n"), padded).size == 2

  // Each heading in turn is written in other ways, some of which aren't headings.
  for index, word in words {
    for line in [word, "{word} a", "{word}:: a", "{word} ：a", ": a", ":: a", "{word}: a:"] {
      var changed = copy lines
      changed[index] = line
      expect answer(changed.join("\n"), padded) == answer(changed.join("\n"), bare)
    }
  }
}
