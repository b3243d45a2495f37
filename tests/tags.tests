import gherkin { Case, Tag }
import ./helpers { at, each_space, expect_error, only_case }

fn tag_names(case: Case) -> Text { case.tags.map(tag => tag.name).join(" ") }

test "a case inherits the tags that enclose it, and no others" {
  text = """
    @shop
    Feature:
      @first
      Scenario:
      Scenario:

      @members
      Rule:
        @slow

        # Tags may be on several lines.
        @shop
        Scenario:

      Rule:
        Scenario:
    """

  expect gherkin.parse(text).map(case => tag_names(case))
    == ["@shop @first", "@shop", "@shop @members @slow @shop", "@shop"]
}

test "each tag has its own position" {
  expect only_case("Feature:\n @café  @b@issue#7 # not @c\nScenario:").tags == [
    Tag { name: "@café", position: at(2, 2) },
    Tag { name: "@b", position: at(2, 9) },
    Tag { name: "@issue#7", position: at(2, 11) },
  ]
}

test "a tag keeps its capitals and its punctuation" {
  name = each("@WIP", "@Jira-12", "@a,b", "@env:prod(1.2)", "@<a>")
  expect tag_names(only_case("Feature:\n{name}\nScenario:\nExamples:\n|a|\n|1|")) == name
}

test "any whitespace ends a tag" {
  space = each_space()
  expect only_case("{space}@a{space}@b{space}# @c\nFeature:\nScenario:").tags
    == [Tag { name: "@a", position: at(1, 2) }, Tag { name: "@b", position: at(1, 5) }]
  expect_error("@a{space}b\nFeature:", at(1, 4), :invalid_tag)
  expect_error("@{space}a\nFeature:", at(1, 1), :invalid_tag)
}

test "has_tag matches a whole name" {
  case = only_case("@smoke\nFeature:\nScenario:")
  expect case.has_tag("@smoke") and not case.has_tag("@smo")
}

test "has_tag looks at every tag, and minds case" {
  case = only_case("@a\nFeature:\n@b @c\nScenario:")
  expect case.has_tag(each("@a", "@b", "@c")) and not case.has_tag(each("@B", "b", ""))
}

test "a tag has a name, and no spaces" {
  expect_error("@a @\nFeature:", at(1, 4), :invalid_tag)
  expect_error("@do  not run\nFeature:", at(1, 6), :invalid_tag)
}

test "a tag with nothing to apply to is refused" {
  below = each("", "Background:", "Given a\nScenario:", "Some text\nScenario:")
  expect_error("Feature:\n  @a @b\n{below}", at(2, 3), :misplaced_tag)
}

test "a tag that ends with a comma is an error at its @, whatever is chosen" {
  (tags, column) = each(("@skip, @slow", 1), ("@a @skip,@slow", 4), ("@a @b，", 4), ("@b、", 1))
  text = "Feature: F\n{tags}\nScenario: a\nGiven x"
  expect_error(text, at(2, column), :comma_after_tag)
  expect gherkin.choose(text, gherkin.TagExpression("not @slow")) fails gherkin.Error {
    position: at(2, column),
    problem: :comma_after_tag,
  }
}

test "a comma is fine inside a tag, in a comment and in an expression" {
  text = "Feature: F\n@a,b @c # d, @e,\nScenario: a"
  expect tag_names(only_case(text)) == "@a,b @c"
  expect gherkin.choose(text, gherkin.TagExpression("@c,"))
    == gherkin.Choice { cases: [], left_out: 1, unknown_tags: ["@c,"] }
}

// What people put after a tag.
table Gap    | text: Str    | has_comma: Bool {
  nothing    | ""           | false
  space      | " "          | false
  new_line   | "\n"         | false
  comment    | " # a,\n"    | false
  comma      | ","          | true
  spaced     | ", "         | true
  last       | ",\n"        | true
  wide       | "，\u{3000}" | true
  enumerated | "、"         | true
}

table Name | text: Str {
  skip     | "@skip"
  pair     | "@a,b"
  wide     | "@、é，é"
  dotted   | "@v1."
}

test "each tag that was listed holds its case back, or the file is refused" (
  listed: List<(Name, Gap)>,
) {
  (above, below) = each(
    ("", "Feature:\nScenario:"),
    ("Feature:\n", "Rule:\nScenario:"),
    ("Feature:\n", "Scenario:"),
    ("Feature:\nScenario:\n", "Examples:\n|a|\n|1|"),
  )

  var text = "{above}", first_with_comma: gherkin.Position? = none
  for (name, gap) in listed {
    position = at(text.count("\n") + 1, (text.cut_last('\n').1 else text[..]).char_count() + 1)
    if gap.has_comma { first_with_comma = first_with_comma else position }
    text.add("{name.text}{gap.text}")
  }

  text.add("\n{below}")
  if first_with_comma is some(position) {
    expect_error(text, position, :comma_after_tag)
    return
  }

  expect tag_names(only_case(text)) == listed.map(each => each.0.text).join(" ")
  for (name, _) in listed {
    expect gherkin.choose(text, gherkin.TagExpression("not {name.text}")).left_out == 1
  }
}

test "no other slip in a tag is guessed at" {
  expect tag_names(only_case("Feature:\n@skip#flaky @skip;\nScenario:")) == "@skip#flaky @skip;"
  expect only_case("Feature:\nScenario: a @skip,").name == "a @skip,"
  expect tag_names(only_case("Feature:\n@skip\n# Scenario: a\nScenario: b")) == "@skip"

  line = each("＠skip", "\u{200b}@skip")
  expect only_case("Feature:\n{line}\nScenario:").tags == []
  expect_error("Feature:\nScenario:\n{line}\nScenario:", at(3, 1), :unexpected_text)
}
