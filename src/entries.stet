// Lists what a file says in two ways: once from its tokens, and once from its syntax tree. The
// parser claims that the lists are the same, so it loses, adds and moves nothing. None of this is
// compiled.

part of parser

// A step belongs to the heading before it, and a step's row or a text block to the step before it.
pub spec type Entry =
  | group(role: HeadingRole, name: List<u8>, position: Position, tags: List<Tag>)
  | scenario(ScenarioEntry)
  | step(StepEntry)
  | step_row(TemplateRow)
  | text_block(TextBlock)
  | examples(name: List<u8>, position: Position, tags: List<Tag>)
  | header(Row)
  | example_row(cells: List<Text>, position: Position)
  | stray_text  // No tree has this, so a file that has it can't be accepted.

pub spec data ScenarioEntry {
  name: Template,
  description: List<u8>,
  position: Position,
  tags: List<Tag>,
  is_outline: Bool,
}

pub spec data StepEntry {
  role: StepRole,
  keyword: List<u8>,
  text: Template,
  position: Position,
  is_background: Bool,
}

pub spec fn is_tree_of(feature: Feature, tokens: [Token]) -> Bool {
  identical(feature_entries(feature), entries_before(tokens, tokens.size))
}

// Up to `end`, only a feature or a rule has free text.
pub spec fn has_no_description(tokens: [Token], end: Int) -> Bool {
  every index, token in tokens {
    if index < end and token.content is :prose(_) {
      heading_above(tokens, index) is some(:feature | :rule)
    }
  }
}

// From the tokens. Each is judged by its neighbors, with no grammar.

pub spec fn entries_before(tokens: [Token], end: Int) -> [Entry] {
  if end <= 0 {
    []
  } else {
    entries_before(tokens, end - 1) + entries_at(tokens, end - 1)
  }
}

spec fn entries_at(tokens: [Token], index: Int) -> [Entry] {
  token = tokens.get(index) else return []
  section = heading_above(tokens, index)
  if section is some(:feature | :rule) and is_free_text(token) { return [] }

  previous = tokens.get(index - 1)?.content
  match token.content {
    :heading(heading) => heading_entries(heading, tokens, index + 1)
    :step(line) => [
      :step(StepEntry {
        role: line.role,
        keyword: line.keyword.bytes,
        text: templates.read_without_escapes(line.text),
        position: token.position,
        is_background: section is some(:background),
      }),
    ]
    :row(line) if section is some(:examples) => if previous is some(:row(_)) {
      [:example_row(line.row().cells, line.position)]
    } else {
      [:header(line.row())]
    }
    :row(line) => [:step_row(template_row(line))]
    :block(lines) => [:text_block(text_block(lines))]
    :prose(_) if previous is some(:heading(_) | :prose(_)) => []
    :prose(_) => [:stray_text]
  }
}

// What a feature's or a rule's description may have.
spec fn is_free_text(token: Token) -> Bool {
  match token.content {
    :heading(_) => false
    :step(line) => line.role is :conjunction | :bullet
    :row(_) | :block(_) | :prose(_) => true
  }
}

spec fn heading_entries(heading: Heading, tokens: [Token], below: Int) -> [Entry] {
  match heading.role {
    :feature | :rule => [
      :group(heading.role, heading.name.text.bytes, heading.position, heading.tags),
    ]
    :background => []
    :examples => [:examples(heading.name.text.bytes, heading.position, heading.tags)]
    :scenario | :outline => [
      :scenario(ScenarioEntry {
        name: templates.read_without_escapes(heading.name),
        description: prose_from(tokens, below).join("\n"),
        position: heading.position,
        tags: heading.tags,
        is_outline: heading_from(tokens, below) is some(:examples),
      }),
    ]
  }
}

// The last heading before this index.
pub spec fn heading_above(tokens: [Token], index: Int) -> HeadingRole? {
  if not 0 < index <= tokens.size { return none }
  if tokens[index - 1].content is :heading(heading) { return heading.role }
  heading_above(tokens, index - 1)
}

// The first heading at this index or after it.
pub spec fn heading_from(tokens: [Token], index: Int) -> HeadingRole? {
  decreases tokens.size - index

  if not 0 <= index < tokens.size { return none }
  if tokens[index].content is :heading(heading) { return heading.role }
  heading_from(tokens, index + 1)
}

spec fn prose_from(tokens: [Token], index: Int) -> [Str] {
  decreases tokens.size - index

  if not 0 <= index < tokens.size { return [] }
  if tokens[index].content is :prose(line) { [line] + prose_from(tokens, index + 1) } else { [] }
}

// From the tree.

pub spec fn feature_entries(feature: Feature) -> [Entry] {
  group_entries(:feature, feature.top) + feature.rules.flat_map(rule => group_entries(:rule, rule))
}

pub spec fn group_entries(role: HeadingRole, group: Group) -> [Entry] {
  [Entry.group(role, group.name.bytes, group.position, group.tags)]
    + steps_entries(group.background, true)
    + group.scenarios.flat_map(scenario => scenario_entries(scenario))
}

pub spec fn scenario_entries(scenario: Scenario) -> [Entry] {
  heading = ScenarioEntry {
    name: scenario.name,
    description: scenario.description.bytes,
    position: scenario.position,
    tags: scenario.tags,
    is_outline: scenario.examples.size > 0,
  }

  [Entry.scenario(heading)]
    + steps_entries(scenario.steps, false)
    + scenario.examples.flat_map(examples => examples_entries(examples))
}

pub spec fn examples_entries(examples: Examples) -> [Entry] {
  [
    Entry.examples(examples.name.bytes, examples.position, examples.tags),
    Entry.header(examples.header),
  ] + example_row_entries(examples.rows)
}

pub spec fn example_row_entries(body: [Row]) -> [Entry] {
  body.map(row => Entry.example_row(row.cells, row.position))
}

pub spec fn steps_entries(steps: [Step], is_background: Bool) -> [Entry] {
  steps.flat_map(step => step_entries(step, is_background))
}

spec fn step_entries(step: Step, is_background: Bool) -> [Entry] {
  line = StepEntry {
    role: step.role,
    keyword: step.keyword.bytes,
    text: step.text,
    position: step.position,
    is_background,
  }

  [Entry.step(line)] + attachment_entries(step.attachment)
}

spec fn attachment_entries(attachment: Attachment?) -> [Entry] {
  match attachment {
    some(:data_table(table_rows)) => table_rows.map(row => Entry.step_row(row))
    some(:text_block(block)) => [:text_block(block)]
    none => []
  }
}
