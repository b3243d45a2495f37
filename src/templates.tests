fn span_of(text: Str) -> Span { Span { text, position: Position { line: 7, column: 10 } } }

fn template(text: Str) -> Template { read_without_escapes(span_of(text)) }

fn filled(text: Str) -> Text {
  values = Map<Text, Text>.of_pairs([
    ("a", "1"),
    ("unit price", "2"),
    ("b", "<a>"),
    ("open", "<"),
    ("none", ""),
  ])
  template(text).fill(values, Values())
}

expect filled("<a>, <a><unit price> é") == "1, 12 é"
expect filled("<<a>> <a <a>") == "<1> <a 1"

test "a value isn't substituted again, alone or with the text beside it" {
  expect filled("<b> <a>") == "<a> 1"
  expect filled("<open>a> <<none>a>") == "<a> <a>"
}

test "brackets that don't enclose a name are plain text" {
  text = each("", "1 < 2 and 3 > 2", "x <> y", "<a", "a>", "<a >", "< a>", "-> <-")
  expect filled(text) == text
}

test "a tilde after a < is dropped, but only in an outline" {
  expect filled("<~a><a><~/a> <~~a> <~") == "<a>1</a> <~a> <"
  expect template("<~a><a>").unfilled == "<~a><a>"
}

test "the first placeholder with no value is an error at its own column" {
  expect filled("é <a> < <A> <z>") fails Error {
    position: Position { line: 7, column: 18 },
    problem: :unknown_placeholder("A"),
  }
}

test "joined lines keep their line breaks" {
  joined = read_lines_with_escapes([span_of("<a>"), span_of(""), span_of("x")], text => text)
  expect joined.unfilled == "<a>\n\nx"
  expect joined.fill(Map<Text, Text>.of_pairs([("a", "1")]), Values()) == "1\n\nx"
}

fn filled_outside_outline(text: Str) -> Text {
  template(text).fill_supplied(Values.of_pairs([("a", "1"), ("b", "<a>"), ("~a", "2")]))
}

test filled_outside_outline {
  "<a>, <<a>> é"         => "1, <1> é"
  "<b> <a>"              => "<a> 1"
  "<A> <c> <a > <> <a"   => "<A> <c> <a > <> <a"
  "<~a><a><~> <~~a> <~c" => "<~a>1<~> <~~a> <~c"
}
