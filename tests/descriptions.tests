import ./helpers { at, expect_error }

test "a mistyped first step is an error, and not a description" {
  expect_error("Feature: F\nScenario: S\ngiven a\nwhen b\nthen c", at(3, 1), :unexpected_text)
  expect_error("Feature: F\nScenario: S\n  Gven a\n  Then b", at(3, 3), :unexpected_text)

  french = "# language: fr\nFonctionnalité: F\nScénario: S\nLorsqu’il paie\nAlors b"
  expect_error(french, at(4, 1), :unexpected_text)
}

test "a mistyped heading doesn't give its steps to an empty background" {
  text = "Feature: F\nBackground:\nScenario two\nGiven a\nScenario: S\nThen b"
  expect_error(text, at(3, 1), :unexpected_text)
}

test "a header that lacks its first bar doesn't cost a row" {
  text = "Feature: F\nScenario Outline: S\nGiven a\nExamples:\nn |\n| 1 |\n| 2 |"
  expect_error(text, at(5, 1), :unexpected_text)
}
