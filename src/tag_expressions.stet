// Conditions on a case's tags, such as "@smoke and not (@slow or @flaky)".
//
// An expression is kept as a flat list of words, and nothing here recurses, so no depth of brackets
// can overflow the stack.

part tag_expression_rules, proofs/tag_expressions

import ./cases { Case, Tag }

// It prints as "column 4: what is wrong". Columns count Unicode characters from 1.
pub data ExpressionError { column: Int, problem: ExpressionProblem }

pub type ExpressionProblem =
  | unknown_word(word: Text)
  | invalid_tag(word: Text)
  | missing_tag
  | missing_operator
  | unopened_bracket
  | unclosed_bracket

ExpressionError is Shown {
  fn text(self) -> Text { "column {@column}: {@problem}" }
}

ExpressionProblem is Shown {
  fn text(self) -> Text {
    match self {
      :unknown_word(word) => "\"{word}\" isn't a tag, which begins with @, or one of: not, and, or"
      :invalid_tag(word) =>
        "\"{word}\" needs one @ and then a name, where a backslash can only come before (, ) or \\"
      :missing_tag => "a tag, \"not\" or an opening bracket has to come here"
      :missing_operator =>
        "\"and\" or \"or\" has to come before this (for a bracket in a tag, write \\( or \\))"
      :unopened_bracket => "this closes a bracket that was never opened"
      :unclosed_bracket => "a closing bracket is missing"
    }
  }
}

type Word = tag(name: Text) | not_word | and_word | or_word | open | close

// An expression that has been checked.
pub type TagExpression {
  words: List<Word>,
  pub readonly tags: Set<Text>,  // Those that it names, in the order that they first appear.
}
  claim never_closes_too_many(@words)
  claim every name: Text { @tags.has(name) == @words.has(:tag(name)) }

pub const blank = TagExpression { words: [], tags: Set() }

// Fails at the first word or bracket that can't be where it is. Blank text is true of every case.
pub fn TagExpression.new(text: Str) -> TagExpression fails ExpressionError {
  claim if fails error { 1 <= error.column <= text.char_list().size + 1 }
  claim never panics
  claim terminates

  chars = text.char_list()
  var words = List<Word>(), depth = 0, next = 0
  while next < chars.size {
    invariant depth == depth_after(words) and never_closes_too_many(words)

    if chars[next].is_space() {
      next += 1
      continue
    }

    column = next + 1
    end = end_of_word(chars, next)
    word = read_word(chars[next..end]) catch problem { fail ExpressionError { column, problem } }
    if why_misplaced(word, words, depth) is some(problem) {
      fail ExpressionError { column, problem }
    }

    if word is :open { depth += 1 }
    if word is :close { depth -= 1 }
    words.push(word)
    next = end
  }

  column = chars.size + 1
  if not words.is_empty() and needs_operand(words) {
    fail ExpressionError { column, problem: :missing_tag }
  }

  if depth > 0 { fail ExpressionError { column, problem: :unclosed_bracket } }
  TagExpression { words, tags: tags_in(words) }
}

// A bracket is a word by itself, unless it's escaped.
fn end_of_word(chars: [Char], start: Size) -> Size {
  require start < chars.size
  claim start < result <= chars.size

  if chars[start] is '(' | ')' { return start + 1 }
  var is_escaped = chars[start] == '\\'
  for index in start + 1..chars.size {
    char = chars[index]
    if char.is_space() or (char is '(' | ')' and not is_escaped) { return index }
    is_escaped = char == '\\' and not is_escaped
  }

  chars.size
}

fn read_word(chars: [Char]) -> Word fails ExpressionProblem {
  var written = ""
  for char in chars { written.push_char(char) }
  match written {
    "not" => :not_word
    "and" => :and_word
    "or" => :or_word
    "(" => :open
    ")" => :close
    else => {
      name = written.strip_prefix("@") else fail :unknown_word(written)
      :tag(read_tag(name) else fail :invalid_tag(written))
    }
  }
}

// Takes what follows the @, and returns the tag as a file would spell it.
fn read_tag(name: Str) -> Text? {
  if name.is_empty() or name.has('@') { return none }
  var tag = "@", is_escaped = false
  for char in name.chars {
    if is_escaped and char is not '(' | ')' | '\\' { return none }
    is_escaped = char == '\\' and not is_escaped
    if not is_escaped { tag.push_char(char) }
  }

  if is_escaped { none } else { tag }
}

// `depth` is how many brackets are open after the words `before`.
fn why_misplaced(word: Word, before: [Word], depth: Int) -> ExpressionProblem? {
  match word {
    :tag(_) | :not_word | :open if not needs_operand(before) => :missing_operator
    :and_word | :or_word | :close if needs_operand(before) => :missing_tag
    :close if depth == 0 => :unopened_bracket
    else => none
  }
}

fn needs_operand(before: [Word]) -> Bool { before.last() is not some(:tag(_) | :close) }

fn tags_in(words: [Word]) -> Set<Text> {
  claim every name: Text { result.has(name) == words.has(:tag(name)) }

  var tags = Set<Text>()
  for word in words {
    if word is :tag(name) { tags.add(name) }
  }

  tags
}

// Whether the case meets the expression, by its own tags and those that it inherits.
pub fn TagExpression.matches(self, case: Case) -> Bool {
  claim result == @holds_for(case.tags)
  claim never panics
  claim terminates

  present = Set.of(case.tags.map(tag => tag.name))
  proof other_tags_are_ignored(self, present, case.tags)
  @is_true_of(present)
}

// Whether it's true of a case that has these tags.
internal fn TagExpression.is_true_of(self, present: Set<Text>) -> Bool {
  claim result == is_true_with(@words, present.keys())

  var level = Level {}, outer = List<Level>()
  for index, word in @words {
    invariant identical(Progress { level, outer }, progress_after(@words[..index], present.keys()))
    invariant outer.size == depth_after(@words[..index])

    match word {
      :tag(name) => level = level.with_operand(present.has(name))
      :not_word => level.is_negated = not level.is_negated
      :and_word => {}
      :or_word => level = Level { has_true_term: level.is_true() }
      :open => outer.push(replace(edit level, Level {}))
      :close => {
        around = outer.pop() else panic("the brackets were checked")
        level = around.with_operand(level.is_true())
      }
    }
  }

  level.is_true()
}

// What's known so far inside one pair of brackets. A term is the operands between two `or`s.
data Level {
  has_true_term: Bool = false,  // Among those that have ended.
  is_term_true: Bool = true,
  is_negated: Bool = false,  // Of the operand that comes next.
}

fn Level.with_operand(self, value: Bool) -> Level {
  Level { has_true_term: @has_true_term, is_term_true: @is_term_true and value != @is_negated }
}

fn Level.is_true(self) -> Bool { @has_true_term or @is_term_true }
