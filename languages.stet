// The keyword tables that come with the package.

pub module

import ./src/keywords

pub type Keyword = keywords.Keyword

pub type Language = keywords.Language

pub const english: keywords.Language = Language {
  code: "en",
  feature: ["Feature", "Business Need", "Ability"],
  rule: ["Rule"],
  background: ["Background"],
  scenario: ["Scenario", "Example"],
  outline: ["Scenario Outline", "Scenario Template"],
  examples: ["Examples", "Scenarios"],
  given: ["Given "],
  when: ["When "],
  then: ["Then "],
  conjunctions: ["And ", "But "],
}
