import gherkin
import ./helpers { at, expect_error, only_case, steps_of }

const shop = """
  Feature: Shop
    Background: Opening
      Every day.
      Given a shop

    Scenario: Browsing
      When I look

    Rule: Members
      They pay less.
      Background:
        And a member
      Scenario: Buying
        When I buy
      Scenario: Leaving

    Rule: Guests
      Scenario: Buying
        When I pay in full
  """

fn shop_cases() -> List<gherkin.Case> { gherkin.parse(shop, allow_descriptions: true) }

test "a case begins with the feature's background and then its own rule's" {
  expect shop_cases().map(case => steps_of(case)) == [
    ["given a shop", "when I look"],
    ["given a shop", "given a member", "when I buy"],
    ["given a shop", "given a member"],
    ["given a shop", "when I pay in full"],
  ]
}

test "a case names its rule" {
  expect shop_cases().map(case => case.rule else "-") == ["-", "Members", "Members", "Guests"]
}

test "a background's steps point back to the background" {
  expect shop_cases()[1].steps.map(step => (step.position, step.is_background))
    == [(at(4, 5), true), (at(12, 7), true), (at(14, 7), false)]
}

test "a scenario's first And continues the background" {
  case = only_case("Feature:\nBackground:\nGiven a\nWhen b\nScenario:\nAnd c")
  expect steps_of(case) == ["given a", "when b", "when c"]
}

test "a background can't begin with And unless another is above it" {
  expect_error("Feature:\nBackground:\nAnd a\nScenario:", at(3, 1), :no_step_before)
  expect gherkin.parse("Feature:\nBackground:\nAnd a") == []  // No case has this step.
}

test "a late or second background is refused" {
  expect_error("Feature:\nScenario:\nBackground:", at(3, 1), :misplaced_background)
  expect_error("Feature:\nBackground:\nBackground:", at(3, 1), :misplaced_background)
}

test "a rule has no steps of its own" {
  expect_error("Feature:\nRule:\nGiven a", at(3, 1), :step_outside_scenario)
}
