// Says what each line of a file is, without regard to whether it may stand where it does.

import ./keywords { HeadingRole, Language, StepRole }
import ./source { Position, Span }

pub data Heading { role: HeadingRole, name: Span, position: Position }
pub data StepLine { role: StepRole, keyword: Str, text: Span }

pub type Content = heading(Heading) | step(StepLine) | prose(Str)
pub data Token { position: Position, content: Content }

// Blank lines and comments have no token.
pub fn tokenize(lines: [Span], language: Language) -> List<Token> {
  var tokens = List<Token>()
  for untrimmed in lines {
    line = untrimmed.trimmed()
    if line.text.is_empty() or line.text.starts_with("#") { continue }
    tokens.push(Token { position: line.position, content: classify(line, language) })
  }

  tokens
}

fn classify(line: Span, language: Language) -> Content {
  if language.match_heading(line.text) is some(found) {
    :heading(Heading { role: found.role, name: line.ending(found.rest), position: line.position })
  } else if language.match_step(line.text) is some(found) {
    :step(StepLine { role: found.role, keyword: found.keyword, text: line.ending(found.rest) })
  } else {
    :prose(line.text)
  }
}
