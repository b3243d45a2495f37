// What is proved about two calls of `parse` or `choose`.

import ./gherkin { Case, Choice, Error, Language, SizeLimit, TagExpression }
import ./src/expansion

// Raising the limit never changes the cases of a file that was accepted.
pub proof fn higher_limit_changes_nothing(
  text: Str,
  language: Language,
  others: [Language],
  allow_descriptions: Bool,
  low: SizeLimit,
  high: SizeLimit,
  values: Map<Text, Text>,
) {
  require low <= high
  claim if cases_if_accepted(text, language, others, allow_descriptions, low, values) returns some(
    all
  ) and cases_if_accepted(text, language, others, allow_descriptions, high, values) returns again {
    again is some(same) and identical(same, all)
  }
}

// It lets that claim speak of every call that doesn't panic, whether or not the file is refused.
fn cases_if_accepted(
  text: Str,
  language: Language,
  others: [Language],
  allow_descriptions: Bool,
  max_size: SizeLimit,
  values: Map<Text, Text>,
) -> List<Case>? {
  gherkin.parse(text, language, others, allow_descriptions, max_size, values) catch _ {
    return none
  }
}

// The same goes for a choice.
pub proof fn higher_limit_changes_no_choice(
  text: Str,
  tags: TagExpression,
  lines: [Int],
  language: Language,
  others: [Language],
  allow_descriptions: Bool,
  low: SizeLimit,
  high: SizeLimit,
  values: Map<Text, Text>,
) {
  require low <= high
  claim if choice_if_accepted(
    text, tags, lines, language, others, allow_descriptions, low, values,
  ) returns some(choice)
      and choice_if_accepted(
        text, tags, lines, language, others, allow_descriptions, high, values,
      ) returns again {
    again is some(same) and identical(same, choice)
  }
}

// Each chosen case is just as it would be without choosing, and the rest are counted as left out.
pub proof fn choosing_changes_no_case(
  text: Str,
  tags: TagExpression,
  lines: [Int],
  language: Language,
  others: [Language],
  allow_descriptions: Bool,
  max_size: SizeLimit,
  any_size: SizeLimit,
  values: Map<Text, Text>,
) {
  claim if gherkin.choose(
    text, tags, lines, language, others, allow_descriptions, max_size, values,
  ) returns choice
      and gherkin.parse(text, language, others, allow_descriptions, any_size, values) returns all {
    choice.cases.size + choice.left_out == all.size and every case in choice.cases { all.has(case) }
  }
}

// If `choose` accepts a file, then the only thing that `parse` could refuse it for is its size.
pub proof fn choosing_hides_no_mistake(
  text: Str,
  tags: TagExpression,
  lines: [Int],
  language: Language,
  others: [Language],
  allow_descriptions: Bool,
  max_size: SizeLimit,
  values: Map<Text, Text>,
) {
  claim if gherkin.choose(
    text, tags, lines, language, others, allow_descriptions, max_size, values,
  ) returns _
      and error_if_refused(
        text, language, others, allow_descriptions, max_size, values,
      ) returns some(error) {
    error.problem is :too_large(_)
  }
}

// Whatever values are supplied, or none, there are the same cases, with the same tags, kinds, lines
// and columns.
pub proof fn values_change_only_texts(
  text: Str,
  language: Language,
  others: [Language],
  allow_descriptions: Bool,
  max_size: SizeLimit,
  values: Map<Text, Text>,
  any_values: Map<Text, Text>,
) {
  claim if gherkin.parse(text, language, others, allow_descriptions, max_size, values) returns all
      and gherkin.parse(
        text, language, others, allow_descriptions, max_size, any_values,
      ) returns again {
    expansion.differ_only_in_texts(all, again)
  }
}

// Nor do they change which cases are chosen.
pub proof fn values_change_no_choice(
  text: Str,
  tags: TagExpression,
  lines: [Int],
  language: Language,
  others: [Language],
  allow_descriptions: Bool,
  max_size: SizeLimit,
  values: Map<Text, Text>,
  any_values: Map<Text, Text>,
) {
  claim if gherkin.choose(
    text, tags, lines, language, others, allow_descriptions, max_size, values,
  ) returns choice
      and gherkin.choose(
        text, tags, lines, language, others, allow_descriptions, max_size, any_values,
      ) returns again {
    expansion.differ_only_in_texts(choice.cases, again.cases)
      and choice.left_out == again.left_out
      and choice.unknown_tags == again.unknown_tags
  }
}

// If a file is accepted, then supplying more names, or other values for them, can only make it too
// large.
pub proof fn values_make_no_mistake(
  text: Str,
  language: Language,
  others: [Language],
  allow_descriptions: Bool,
  max_size: SizeLimit,
  values: Map<Text, Text>,
  more: Map<Text, Text>,
) {
  require every name, _ in values { more.has(name) }
  claim if gherkin.parse(text, language, others, allow_descriptions, max_size, values) returns _
      and error_if_refused(text, language, others, allow_descriptions, max_size, more) returns some(
        error
      ) {
    error.problem is :too_large(_)
  }
}

fn choice_if_accepted(
  text: Str,
  tags: TagExpression,
  lines: [Int],
  language: Language,
  others: [Language],
  allow_descriptions: Bool,
  max_size: SizeLimit,
  values: Map<Text, Text>,
) -> Choice? {
  gherkin.choose(
    text, tags, lines, language, others, allow_descriptions, max_size, values,
  ) catch _ {
    return none
  }
}

fn error_if_refused(
  text: Str,
  language: Language,
  others: [Language],
  allow_descriptions: Bool,
  max_size: SizeLimit,
  values: Map<Text, Text>,
) -> Error? {
  _ = gherkin.parse(text, language, others, allow_descriptions, max_size, values) catch error {
    return error
  }

  none
}
