import ../languages { english }

test "a heading is a keyword and a colon" {
  line = each("Scenario: Paying", "Scenario:Paying", "Scenario : Paying", "Example：Paying")
  expect english.match_heading(line) == HeadingMatch { role: :scenario, rest: "Paying" }
}

test "any whitespace may stand on either side of a heading's colon" {
  space = each("\t", "\u{a0}", "\u{202f}", "\u{3000}")
  expect english.match_heading("Scenario{space}:{space}Paying")?.rest == "Paying"
}

test "a keyword can't be blank" { expect Keyword.of(each("", " ", "\t\u{a0}")) is none }

test "a keyword that is listed twice has its first role" {
  language = Language { ..english, conjunctions: ["Then "] }
  expect language.match_step("Then I pay")?.role == :then
}

test "a keyword isn't taken for another that it begins with" {
  expect english.match_heading("Examples:")?.role == :examples
  expect english.match_heading("Scenario Outline: a: b")
    == HeadingMatch { role: :outline, rest: "a: b" }
}

test "other lines aren't headings" {
  expect english.match_heading(each("", "Scenario", "Scenario one: a", "scenario: a")) is none
}

test "any whitespace ends a step's keyword" {
  line = each("When I pay", "When\tI pay", "When\u{a0}I pay", "When   I pay")
  expect english.match_step(line) == StepMatch { role: :when, keyword: "When", rest: "I pay" }
}

test "a word that begins with a keyword isn't a step" {
  expect english.match_step(each("Android phones", "Whenever", "*bold*", "given a cart")) is none
}

test "a keyword with no space at its end may touch the text" {
  language = Language { ..english, when: ["Lorsqu'"] }
  expect language.match_step("Lorsqu'il paie")?.rest == "il paie"
}

test "the longest keyword wins, wherever it is in the table" {
  language = Language { ..english, given: ["And so "], conjunctions: ["And ", "And yet "] }
  expect language.match_step("And so on")
    == StepMatch { role: :given, keyword: "And so", rest: "on" }
  expect language.match_step("And yet more")?.rest == "more"
}
