// A language's table of keywords, and how to find one at the start of a line.

import unicode

// A blank keyword would match every line.
pub type Keyword = Text where not it.is_blank()

// Each list has the ways to spell one keyword, and case matters.
//
// Whitespace around a heading's keyword and colons at its end are ignored. End a step's keyword
// with a space, as in "Given ", unless the step's text may follow it directly, as it does after
// "Lorsqu'" or "前提".
pub data Language {
  code: Text,
  feature: List<Keyword>,
  rule: List<Keyword>,
  background: List<Keyword>,
  scenario: List<Keyword>,
  outline: List<Keyword>,
  examples: List<Keyword>,
  given: List<Keyword>,
  when: List<Keyword>,
  then: List<Keyword>,
  conjunctions: List<Keyword>,  // And and But.
}

pub type HeadingRole = feature | rule | background | scenario | outline | examples
pub type StepRole = given | when | then | conjunction | bullet

// `rest` is what follows the keyword on its line, without the whitespace around it.
pub data HeadingMatch { role: HeadingRole, rest: Str }
pub data StepMatch { role: StepRole, keyword: Str, rest: Str }

// In every language, a step may begin with this in place of a keyword. Cucumber's tables list it
// under every kind of step, which doesn't give it that kind.
const bullets: List<Keyword> = ["* "]

fn Language.heading_keywords(self, role: HeadingRole) -> [Keyword] {
  match role {
    :feature => @feature
    :rule => @rule
    :background => @background
    :scenario => @scenario
    :outline => @outline
    :examples => @examples
  }
}

fn Language.step_keywords(self, role: StepRole) -> [Keyword] {
  match role {
    :given => @given
    :when => @when
    :then => @then
    :conjunction => @conjunctions
    :bullet => bullets
  }
}

// Reads a trimmed line such as "Scenario: Paying".
internal fn Language.match_heading(self, line: Str) -> HeadingMatch? {
  from line

  // Most lines have no colon, and needn't pay for trimming every keyword.
  if not line.has(':') and not line.contains("：") { return none }
  for role in HeadingRole.all {
    for spelling in @heading_keywords(role) {
      keyword = without_padding(spelling)
      if keyword.is_empty() { continue }
      if line.strip_prefix(keyword) is some(tail) and after_colon(tail) is some(rest) {
        return HeadingMatch { role, rest: unicode.trim(rest) }
      }
    }
  }

  none
}

// A table may spell a heading's keyword as a file does, with its colon, or like a step's.
fn without_padding(spelling: Str) -> Str {
  (word, _) = unicode.split_suffix_where(spelling, char => char.is_space() or char is ':' | '：')
  unicode.trim(word)
}

// French puts a space before a colon, and Chinese and Japanese keyboards type a wide one.
fn after_colon(text: Str) -> Str? {
  trimmed = unicode.trim(text)
  trimmed.strip_prefix(":") else trimmed.strip_prefix("：")
}

// Reads a trimmed line such as "Given a cart". The longest keyword wins, so that "Et que" isn't
// taken for "Et".
internal fn Language.match_step(self, line: Str) -> StepMatch? {
  // Expansion proves that a bullet continues the step before it.
  claim if result is some(found) { (found.keyword == "*") == (found.role is :bullet) }

  var best: StepMatch? = none
  for role in StepRole.all {
    for spelling in @step_keywords(role) {
      keyword = spelling.trim_end()
      rest = line.strip_prefix(keyword) else continue
      if role is not :bullet and unicode.trim(keyword) == "*" { continue }
      if spelling.ends_with(" ") and not is_word_break(rest) { continue }
      if best is some(earlier) and earlier.keyword.size >= keyword.size { continue }
      best = StepMatch { role, keyword, rest: unicode.trim(rest) }
    }
  }

  best
}

fn is_word_break(rest: Str) -> Bool {
  var chars = rest
  next = chars.next_char() else return true
  next.is_space()
}
