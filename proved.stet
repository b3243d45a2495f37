// What is proved about two calls of `parse`.

import ./gherkin { Case, Language, SizeLimit }

// Raising the limit never changes the cases of a file that was accepted.
pub proof fn higher_limit_changes_nothing(
  text: Str,
  language: Language,
  others: [Language],
  allow_descriptions: Bool,
  low: SizeLimit,
  high: SizeLimit,
) {
  require low <= high
  claim if cases_if_accepted(text, language, others, allow_descriptions, low) returns some(all)
      and cases_if_accepted(text, language, others, allow_descriptions, high) returns again {
    again is some(same) and identical(same, all)
  }
}

// It lets that claim speak of every call that doesn't panic, whether or not the file is refused.
fn cases_if_accepted(
  text: Str,
  language: Language,
  others: [Language],
  allow_descriptions: Bool,
  max_size: SizeLimit,
) -> List<Case>? {
  gherkin.parse(text, language, others, allow_descriptions, max_size) catch _ { return none }
}
