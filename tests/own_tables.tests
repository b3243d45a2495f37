// A caller's table may spell the same keywords in other ways. It then has to read any file just as
// the table that it was made from does.

import gherkin { Case, Language }
import gherkin/languages { Keyword, english }
import ./helpers { Answer, answer_of }

fn answer(text: Str, language: Language) -> Answer<List<Case>> {
  answer_of(() => gherkin.parse(text, language, allow_descriptions: true))
}

table StepLine | text: Str {
  given        | "Given a"
  when         | "When a"
  then         | "Then a"
  also         | "And a"
  bullet       | "* a"
  bare         | "*"
  tabbed       | "*\ta"
  unbreakable  | "*\u{a0}a"
  bold         | "*a*"
  background   | "Background:"
  scenario     | "Scenario:"
}

table Bullet  | text: Str {
  spaced      | "* "
  bare        | "*"
  tabbed      | "*\t"
  unbreakable | "*\u{a0}"
}

type StepKind = given | when | then | conjunction

test "a * works as in a built-in language, however a table lists it" (
  listed: List<(StepKind, Bullet)>,
  lines: List<StepLine>,
) {
  var language = english
  for (kind, bullet) in listed {
    keyword = Keyword(bullet.text)
    match kind {
      :given => language.given.push(keyword)
      :when => language.when.push(keyword)
      :then => language.then.push(keyword)
      :conjunction => language.conjunctions.push(keyword)
    }
  }

  start = each("Feature:\n", "Feature:\nScenario:\n", "Feature:\nBackground:\nThen a\nScenario:\n")
  text = start + lines.map(line => line.text).join("\n")
  expect answer(text, language) == answer(text, english)
}

table Space   | text: Str {
  plain       | " "
  tab         | "\t"
  unbreakable | "\u{a0}"
  wide        | "\u{3000}"
}

type Mark = space(Space) | colon | wide_colon
data Padding { before: List<Space>, after: List<Mark> }

fn Padding.around(self, word: Str) -> Text {
  after = @after.map(mark => match mark {
    :space(space) => space.text
    :colon => ":"
    :wide_colon => "："
  })

  "{@before.map(space => space.text).join("")}{word}{after.join("")}"
}

// Each list also gains a keyword that has only the padding and a colon.
fn Padding.respell(self, words: [Keyword]) -> List<Keyword> {
  [Keyword(@around(":"))] + words.map(word => Keyword(@around(word)))
}

test "a heading's keyword means the same with whitespace around it and colons after it" (
  paddings: [Padding; 6],
  pick: u8,
) {
  bare = languages.built_in[each(0..languages.built_in.size)]
  padded = Language {
    ..bare,
    feature: paddings[0].respell(bare.feature),
    rule: paddings[1].respell(bare.rule),
    background: paddings[2].respell(bare.background),
    scenario: paddings[3].respell(bare.scenario),
    outline: paddings[4].respell(bare.outline),
    examples: paddings[5].respell(bare.examples),
  }

  words = [
    bare.feature,
    bare.rule,
    bare.background,
    bare.scenario,
    bare.outline,
    bare.examples,
  ].map(spellings => spellings[pick % spellings.size])
  lines = words.map(word => "{word}: a") + ["|x|", "|1|"]
  expect gherkin.parse(lines.join("\n"), padded).size == 2

  // Each heading in turn is written in other ways, some of which aren't headings.
  for index, word in words {
    for line in [word, "{word} a", "{word}:: a", "{word} ：a", ": a", ":: a", "{word}: a:"] {
      var changed = copy lines
      changed[index] = line
      expect answer(changed.join("\n"), padded) == answer(changed.join("\n"), bare)
    }
  }
}
