// Writes out a generated plan as a file, works out its cases from SPEC.md's words as it goes, and
// compares those with the package's. The model never parses anything.

import gherkin { Attachment, Case, Example, Kind, Position, Row, Step, Tag, TextBlock }
import ./helpers { error_of, expect_error, expect_sizes, held_size }

// Values are made of the same words as steps, so they often look like placeholders.
table Word | text: Str {
  first    | "<a>"
  second   | "<b>"
  open     | "<"
  close    | "a>"
  accented | "é"
  negative | "-1"
  hash     | "#"
  at_sign  | "@"
  folder   | `C:\d`
}

table Opener | keyword: Str {
  given      | "Given"
  when       | "When"
  then       | "Then"
  also       | "And"
  but        | "But"
  bullet     | "*"
}

type Phrase = [Word; 2]
type Extra = nothing | cell(Phrase) | block(Phrase)
data StepPlan { opener: Opener, phrase: Phrase, extra: Extra }

// A table only leaves out the column a if that's supplied.
data ExamplesPlan { is_tagged: Bool, omits_a: Bool, rows: List<[Phrase; 2]> }

data ScenarioPlan {
  is_tagged: Bool,
  description: Phrase?,
  steps: List<StepPlan>,
  examples: List<ExamplesPlan>,
}

data GroupPlan { is_tagged: Bool, background: List<StepPlan>, scenarios: List<ScenarioPlan> }

// What the runner supplies for each name.
data ValuesPlan { a: Phrase?, b: Phrase? }

type Values = Map<Text, Text>

fn ValuesPlan.values(self) -> Values {
  var values = Values()
  if @a is some(phrase) { values["a"] = spell(phrase) }
  if @b is some(phrase) { values["b"] = spell(phrase) }
  values
}

// The space keeps two words from making a placeholder between them.
fn spell(phrase: Phrase, values: Values = Map()) -> Text {
  phrase
    .map(word => match word {
      :first if values.has("a") => values["a"]
      :second if values.has("b") => values["b"]
      else => "{word.text}"
    })
    .join(" ")
}

data WrittenStep { plan: StepPlan, position: Position }
data Inherited { rule: Text?, tags: List<Tag>, steps: List<Step>, fills: Int }

// A heading, with the line that its first tag is on, and the indexes of the cases below it.
data Section { first_line: Int, first_case: Int, end_case: Int }

type Writer {
  supplied: Values,
  sections: List<Section> = [],
  tag_names: List<Text> = [],
  lines: List<Text> = [],
  cases: List<Case> = [],
  sizes: List<Int> = [],
  descriptions: List<Position> = [],
}

// Varies the indent and the lines between, so that no two positions are related by accident.
fn Writer.write(edit self, line: Str) -> Position {
  if @lines.size % 5 == 0 { @lines.push("") }
  if @lines.size % 7 == 0 { @lines.push("# Given <c>") }
  indent = @lines.size % 3
  space = if @lines.size % 2 == 0 { " " } else { "\t" }
  @lines.push("{space.repeat(indent)}{line}{space.repeat(@lines.size % 4)}")
  Position { line: @lines.size, column: indent + 1 }
}

fn Writer.tag(edit self, is_tagged: Bool) -> List<Tag> {
  if not is_tagged { return [] }
  name = "@tag{@lines.size}"
  @tag_names.push(name)
  [Tag { name, position: @write(name) }]
}

// Call this when all of a heading's cases have been added.
fn Writer.end_section(edit self, own_tags: [Tag], heading: Position, first_case: Int) {
  first_line = (own_tags.first()?.position else heading).line
  @sections.push(Section { first_line, first_case, end_case: @cases.size })
}

fn Writer.steps(edit self, plans: [StepPlan], is_first: Bool) -> List<WrittenStep> {
  var written = List<WrittenStep>()
  for index, drawn in plans {
    // An And with nothing before it is an error, which scenarios.tests covers.
    is_stranded = is_first and index == 0 and drawn.opener is :also | :but
    plan = if is_stranded { StepPlan { ..drawn, opener: :when } } else { drawn }
    written.push(WrittenStep {
      plan,
      position: @write("{plan.opener.keyword} {spell(plan.phrase)}"),
    })

    match plan.extra {
      :nothing => {}
      :cell(phrase) => @lines.push("| {spell(phrase)} |")
      :block(phrase) => @lines.append(["```", spell(phrase), "```"])
    }
  }

  written
}

fn expected_steps(
  before: [Step],
  written: [WrittenStep],
  is_background: Bool,
  values: Values = Map(),
) -> List<Step> {
  var steps = copy before
  for step in written {
    kind: Kind = match step.plan.opener {
      :given => :given
      :when => :when
      :then => :then
      :also | :but => steps[steps.size - 1].kind
      :bullet => steps.last()?.kind else :unspecified
    }

    below = Position { line: step.position.line + 1, column: 1 }
    attachment: Attachment? = match step.plan.extra {
      :nothing => none
      :cell(phrase) => :data_table([Row { cells: [spell(phrase, values)], position: below }])
      :block(phrase) =>
        :text_block(TextBlock { text: spell(phrase, values), media_type: "", position: below })
    }

    steps.push(Step {
      kind,
      keyword: step.plan.opener.keyword,
      text: spell(step.plan.phrase, values),
      position: step.position,
      is_background,
      attachment,
    })
  }

  steps
}

fn fills_in(step: StepPlan, values: Values) -> Int {
  var words = copy step.phrase[..]
  if step.extra is :cell(phrase) | :block(phrase) { words.extend(phrase) }
  words.count(word => (word is :first and values.has("a")) or (word is :second and values.has("b")))
}

fn count_fills(plan: ScenarioPlan, inherited: Inherited, values: Values) -> Int {
  in_name = if values.has("a") { 1 } else { 0 }
  inherited.fills + in_name + plan.steps.sum(step => fills_in(step, values))
}

fn Writer.add_case(edit self, take case: Case, fills: Int) {
  @sizes.push(held_size(case) + 100 * fills)
  @cases.push(case)
}

fn Writer.scenario(edit self, plan: ScenarioPlan, inherited: Inherited) {
  first_case = @cases.size
  own_tags = @tag(plan.is_tagged)
  tags = inherited.tags + own_tags
  position =
    @write(if plan.examples.is_empty() { "Scenario: <a>" } else { "Scenario Outline: <a>" })
  description = plan.description.map(phrase => "About {spell(phrase)}") else ""
  if not description.is_empty() { @descriptions.push(@write(description)) }
  written = @steps(plan.steps, inherited.steps.is_empty())
  plain = Case {
    feature: "F",
    rule: inherited.rule,
    name: @supplied.get("a") else "<a>",
    description,
    position,
    example: none,
    tags,
    steps: expected_steps(inherited.steps, written, false, @supplied),
  }

  if plan.examples.is_empty() { @add_case(plain, count_fills(plan, inherited, @supplied)) }

  for examples in plan.examples {
    table_tags = @tag(examples.is_tagged)
    all_tags = tags + table_tags
    heading = @write("Examples: E")
    column = if examples.omits_a and @supplied.has("a") { "other" } else { "a" }
    _ = @write("| b | {column} |")
    for phrases in examples.rows {
      row = phrases.map(phrase => spell(phrase))
      values = Map<Text, Text>.of_pairs([("b", row[1]), (column, row[0])])
      example = Example { table_name: "E", values, position: @write("|{row[1]}| {row[0]} |") }
      var filled = copy @supplied
      for name, cell in values { filled[name] = cell }
      steps = expected_steps(inherited.steps, written, false, filled)
      case = Case { ..plain, name: filled["a"], example, tags: all_tags, steps }
      @add_case(case, count_fills(plan, inherited, filled))
    }

    @end_section(table_tags, heading, @cases.size - examples.rows.size)
  }

  @end_section(own_tags, position, first_case)
}

fn Writer.group(edit self, heading: Str, plan: GroupPlan, outer: Inherited) -> Inherited {
  first_case = @cases.size
  own_tags = @tag(plan.is_tagged)
  tags = outer.tags + own_tags
  position = @write(heading)
  if not plan.background.is_empty() { _ = @write("Background:") }
  written = @steps(plan.background, outer.steps.is_empty())
  steps = expected_steps(outer.steps, written, true, @supplied)
  fills = outer.fills + plan.background.sum(step => fills_in(step, @supplied))
  inherited = Inherited { rule: outer.rule, tags, steps, fills }
  for scenario in plan.scenarios { @scenario(scenario, inherited) }
  if outer.rule is not none { @end_section(own_tags, position, first_case) }
  inherited
}

fn write_file(top: GroupPlan, rules: [GroupPlan], supplied: Values = Map()) -> Writer {
  var writer = Writer { supplied }
  shared = writer.group("Feature: F", top, Inherited { rule: none, tags: [], steps: [], fills: 0 })
  for index, rule in rules {
    _ = writer.group("Rule: R{index}", rule, Inherited { ..shared, rule: "R{index}" })
  }

  writer.sections.push(Section { first_line: 1, first_case: 0, end_case: writer.cases.size })
  writer
}

// `==` ignores the order of a Map.
fn columns_of(cases: [Case]) -> List<List<Text>> {
  cases.filter_map(case => case.example?.values.keys())
}

test "any file gives the cases that its writer meant" (top: GroupPlan, rules: List<GroupPlan>) {
  writer = write_file(top, rules)
  for ending in ["\n", "\r\n", "\r"] {
    cases = gherkin.parse(writer.lines.join(ending), allow_descriptions: true)
    expect cases == writer.cases
    expect columns_of(cases) == columns_of(writer.cases)
  }

  text = writer.lines.join("\n")
  expect_sizes(text, writer.sizes)
  if writer.descriptions.first() is some(position) {
    expect_error(text, position, :unexpected_text)
  } else {
    expect gherkin.parse(text) == writer.cases
  }
}

// Whether a line chooses the case at this index.
fn Writer.chooses(self, line: Int, index: Int) -> Bool {
  if @cases.find_where(case => case.example?.position.line == line) is some(row) {
    return row == index
  }

  nearest = @sections.filter(each => each.first_line <= line).max_by(each => each.first_line)
    else panic("the feature is above every line")
  nearest.first_case <= index < nearest.end_case
}

// An expression is its terms joined by `or`, and a term is its factors joined by `and`.
data Factor { is_negated: Bool, pick: u16 }
type Term = [Factor; 2]

fn Writer.tag_of(self, factor: Factor) -> Text {
  @tag_names.get(factor.pick % (@tag_names.size + 1)) else "@other"
}

fn Writer.expression(self, terms: [Term]) -> Text {
  terms
    .map(term => term.map(each => "{if each.is_negated { "not" } else { "" }} {@tag_of(each)}"))
    .map(factors => factors.join(" and "))
    .join(" or ")
}

fn Writer.expect_choice(self, terms: [Term], lines: [Int]) {
  var chosen = List<Case>(), sizes = List<Int>(), unknown_tags = List<Text>()
  for index, case in @cases {
    is_true = terms.any(term => term.all(each => case.has_tag(@tag_of(each)) != each.is_negated))
    is_listed = lines.any(line => @chooses(line, index))
    if (is_true or terms.is_empty()) and (is_listed or lines.is_empty()) {
      chosen.push(case)
      sizes.push(@sizes[index])
    }
  }

  for name in terms.flat_map(term => term.map(factor => @tag_of(factor))) {
    if not @cases.any(case => case.has_tag(name)) { unknown_tags.push_unique(name) }
  }

  text = @lines.join("\n")
  tags = gherkin.TagExpression(@expression(terms))
  total = sizes.sum()
  expect gherkin.choose(
    text,
    tags,
    lines,
    allow_descriptions: true,
    max_size: total,
    values: @supplied,
  ) == gherkin.Choice { cases: chosen, left_out: @cases.size - chosen.size, unknown_tags }

  if chosen.is_empty() { return }
  blamed = chosen[chosen.size / 2]
  limit = sizes[..chosen.size / 2 + 1].sum() - 1
  error = error_of(
    () => gherkin.choose(
      text,
      tags,
      lines,
      allow_descriptions: true,
      max_size: limit,
      values: @supplied,
    )
  )
  expect error?.position == (blamed.example?.position else blamed.position)
  expect error?.problem == :too_large(limit)
}

test "any choice gives the cases that meet it" (
  top: GroupPlan,
  rules: List<GroupPlan>,
  terms: List<Term>,
  picks: List<u16>,
) {
  writer = write_file(top, rules)
  lines = picks.map(pick => 1 + pick % writer.lines.size)
  writer.expect_choice(terms, lines)
  writer.expect_choice(terms.first_items(1), [])
  for line in lines.first_items(4) { writer.expect_choice([], [line]) }
}

test "any file gives the cases that its writer meant, with any values supplied" (
  top: GroupPlan,
  rules: List<GroupPlan>,
  supplied: ValuesPlan,
  terms: List<Term>,
  pick: u16,
) {
  writer = write_file(top, rules, supplied.values())
  text = writer.lines.join("\n")
  cases = gherkin.parse(text, allow_descriptions: true, values: writer.supplied)
  expect cases == writer.cases
  expect columns_of(cases) == columns_of(writer.cases)
  expect_sizes(text, writer.sizes, writer.supplied)
  writer.expect_choice(terms.first_items(1), [])
  writer.expect_choice([], [1 + pick % writer.lines.size])
}
