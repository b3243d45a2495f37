fn message(problem: Problem) -> Text { "{problem}" }

// A message has to pass on what the error knows, in the right places.
test message {
  :unknown_language("tlh")  => `there is no table of keywords for the language "tlh"`
  :unexpected_text          => "this line doesn't begin with a keyword, so check the keyword, or make the line a comment"
  :comma_after_tag          => "this tag ends with a comma, so separate tags with spaces instead"
  :too_large(1225)          => "this case takes the size of the file's cases over the limit of 1225 (max_size)"
  :no_such_line(26, 25)     => "line 26 can't be chosen, because the file has 25 lines, counted from 1"
  :uneven_row(2, 1)         => "this row has 1 cell, but the table's first has 2"
  :uneven_row(1, 3)         => "this row has 3 cells, but the table's first has 1"
  :repeated_column("a")     => `another column is already named "a"`
  :unknown_placeholder("b") => "<b> has no column in the examples (for plain text, write <~b>)"
  :unusable_column("~b")    => "<~b> can't be filled, because its column's name has a < or a >, or begins with ~"
  :unusable_column("a\nb")  => "<a\nb> can't be filled in a text block, because its column's name has a line break"
}

test "no two problems have the same message" (one: Problem, other: Problem) {
  expect (message(one) == message(other)) == (one == other)
}
