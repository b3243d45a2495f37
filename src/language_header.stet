// Reads the comment by which a file names its language, such as "# language: fr".

import unicode
import ./source { Span }

// Returns the language's code. The comment only counts above the first line that isn't a comment.
pub fn find_code(lines: [Span]) -> Span? {
  for untrimmed in lines {
    line = untrimmed.trimmed()
    if not line.is_empty_or_comment() { return none }
    if code_in(line) is some(code) { return code }
  }

  none
}

// A comment with several words after the colon is only a comment.
fn code_in(line: Span) -> Span? {
  var code = line
  for prefix in ["#", "language", ":"] { code = try code.after_prefix(prefix) }
  if unicode.words(code.text).size == 1 { code } else { none }
}
