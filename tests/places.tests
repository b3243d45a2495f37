// Each place in a scenario that may have a placeholder, for tests that try a text in all of them.

import gherkin
import ./helpers { block_of, cells_of }

// `before` follows "Scenario:" on line 2. The line and the column are those of the text after it.
pub table Place | before: Str                     | after: Str | line: Int | column: Int {
  name          | "\u{3000}"                      | ""         | 2         | 11
  step          | "\n\tWhen  "                    | ""         | 3         | 8
  cell          | "\n*\n||||\n |é|\\||\t"         | " |"       | 5         | 9
  media_type    | "\n*\n ``` "                    | "\n```"    | 4         | 6
  block         | "\n*\n  ```\nfirst\n\u{3000}\t" | "\n```"    | 6         | 3
}

pub fn text_in(case: gherkin.Case, place: Place) -> Text {
  match place {
    :name => case.name
    :step => case.steps[0].text
    :cell => cells_of(case.steps[0])[1][2]
    :media_type => block_of(case.steps[0]).media_type
    :block => block_of(case.steps[0]).text.trim_prefix("first\n")
  }
}
