import gherkin { Case, ExpressionError, ExpressionProblem, TagExpression }
import ./helpers { only_case }

fn tagged(tags: Str) -> Case { only_case("Feature:\n{tags}\nScenario:") }

fn is_met(expression: Str, tags: Str) -> Bool { TagExpression(expression).matches(tagged(tags)) }

test is_met {
  "", ""                         => true
  " \t\n\u{3000}", "@a"          => true
  "@a", "@b @a"                  => true
  "@a", "@A @ab"                 => false
  "not @a and @b", "@a"          => false
  "@a or @b and @c", "@a"        => true
  "(@a or @b)and @c", "@a"       => false
  "not(@a)or(@b)", "@a @b"       => true
  "@a\u{a0}and\r\n@é", "@é @a"   => true
  "@not and @#1,2", "@not @#1,2" => true
  `(@issue\(7\))`, "@issue(7)"   => true
  `(@a\\)`, `@a\`                => true
  `@\\\(`, `@\(`                 => true
  `@a\\b`, `@a\\b`               => false
}

test "a case meets an expression by the tags that it inherits too" {
  case = only_case("@a\nFeature:\n@b\nRule:\n@c\nScenario:\n@d\nExamples:\n|x|\n|1|")
  expect TagExpression("@a and @b and @c and @d").matches(case)
}

fn refusal(expression: Str) -> (Int, ExpressionProblem) {
  _ = TagExpression(expression) catch error { return (error.column, error.problem) }
  panic("the expression was accepted")
}

test refusal {
  "smoke"         => (1, :unknown_word("smoke"))
  "@a,@b"         => (1, :invalid_tag("@a,@b"))
  "()"            => (2, :missing_tag)
  "@a)"           => (3, :unopened_bracket)
  "@a AND @b"     => (4, :unknown_word("AND"))
  "@a @b"         => (4, :missing_operator)
  "@é and"        => (7, :missing_tag)
  "@issue(7)"     => (7, :missing_operator)
  "@a or @"       => (7, :invalid_tag("@"))
  `@a or @b\c`    => (7, :invalid_tag(`@b\c`))
  "@a or or @b @" => (7, :missing_tag)
  "(@a or @b"     => (10, :unclosed_bracket)
  "(@🙂\u{3000} " => (6, :unclosed_bracket)
  "not@a"         => (1, :unknown_word("not@a"))
  `@a\ or @b`     => (1, :invalid_tag(`@a\`))
  `\(@a\)`        => (1, :unknown_word(`\(@a\)`))
  `@a\\(`         => (5, :missing_operator)
}

test "an error prints its column and the word at fault" {
  error = ExpressionError { column: 4, problem: :unknown_word("AND") }
  expect "{error}" == `column 4: "AND" isn't a tag, which begins with @, or one of: not, and, or`
}

test "no two problems have the same message" (one: ExpressionProblem, other: ExpressionProblem) {
  expect ("{one}" == "{other}") == (one == other)
}

test "no depth is too great" {
  count = 100_000
  expect is_met("{"(".repeat(count)}@a{")".repeat(count)}", "@a")
  expect not is_met("{"not ".repeat(count + 1)}@a", "@a")
  expect is_met("{"@b or not(".repeat(count)}@a{")".repeat(count)}", "@a")
  expect refusal("(".repeat(count)) == (count + 1, :missing_tag)
}

test "any text is an expression, or an error within it or just past it" (text: Text) {
  whole = "{each("", "@", "(@a or ")}{text}"
  expression = TagExpression(whole) catch error {
    expect 1 <= error.column <= whole.char_count() + 1
    return
  }

  _ = expression.matches(tagged("@a"))
}

// A model that follows the grammar by recursive descent, and stops at the word that can't be there.
type Model { words: [Str], case: read Case, next: Int = 0 }
type Stuck {}

fn Model.skip(edit self, word: Str) -> Bool {
  if @words.get(@next) != word { return false }
  @next += 1
  true
}

fn Model.either(edit self) -> Bool fails Stuck {
  var values: List<Bool> = [@both()]
  while @skip("or") { values.push(@both()) }
  values.has(true)
}

fn Model.both(edit self) -> Bool fails Stuck {
  var values: List<Bool> = [@operand()]
  while @skip("and") { values.push(@operand()) }
  not values.has(false)
}

fn Model.operand(edit self) -> Bool fails Stuck {
  if @skip("not") { return not @operand() }
  if @skip("@y") { return @case.has_tag("@y") }
  if @skip("@n") { return @case.has_tag("@n") }
  if not @skip("(") { fail Stuck {} }
  value = @either()
  if not @skip(")") { fail Stuck {} }
  value
}

// Checks these words, and then every longer list that begins with them, up to its first mistake.
fn check_from(words: [Str], case: Case, max_words: Int) {
  text = words.join(" ")
  var model = Model { words, case }
  value: Bool? = model.either() catch _ { none }
  if model.next < words.size {
    expect refusal(text).0 == 1 + words[..model.next].sum(word => word.size + 1)
    return
  }

  if value is some(expected) {
    expect TagExpression(text).matches(case) == expected
  } else if not words.is_empty() {
    expect refusal(text).0 == text.size + 1
  }

  if words.size == max_words { return }
  for word in ["@y", "@n", "not", "and", "or", "(", ")"] {
    check_from(words + [word], case, max_words)
  }
}

test "every list of up to nine words is read as the grammar says" {
  check_from([], tagged("@y"), 9)
}
