// Builds a file's syntax tree from its tokens.

part entries, proofs/parser

import ./blocks { BlockLines }
import ./cases { Row, Tag }
import ./errors { Error, Problem, error_at }
import ./keywords { HeadingRole, StepRole }
import ./lexer { Content, Heading, Token }
import ./odd_columns { OddColumns }
import ./rows { RowLine }
import ./source { Position }
import ./syntax { Attachment, Examples, Feature, Group, Scenario, Step, TemplateRow, TextBlock }
import ./templates { Template }

// Each part of the grammar takes the tokens that belong to it, and leaves the first that doesn't.
// So a token that belongs nowhere is still there at the end, where `parse` reports it.
type Parser { tokens: [Token], allow_descriptions: Bool, next: Size = 0 }

// Returns none for a file that has only comments and blank lines.
pub fn parse(tokens: [Token], allow_descriptions: Bool) -> Feature? {
  claim if succeeds {
    if result is some(feature) { is_tree_of(feature, tokens) } else { tokens.size == 0 }
  }

  claim if succeeds and not allow_descriptions { has_no_description(tokens, tokens.size) }

  first = try tokens.first()
  var parser = Parser { tokens, allow_descriptions }
  heading = parser.heading([:feature]) else fail error_at(first.position, :missing_feature)
  top = parser.group(heading)

  var rules = List<Group>()
  while parser.heading([:rule]) is some(rule) {
    invariant identical(parser.tokens, tokens) and parser.next <= tokens.size
    invariant allow_descriptions or has_no_description(tokens, parser.next)
    invariant if parser.is_between_sections() {
      identical(
        parser.entries(),
        group_entries(:feature, top) + rules.flat_map(each => group_entries(:rule, each)),
      )
    }

    rules.push(parser.group(rule))
  }

  if parser.peek() is some(stray) { fail error_at(stray.position, why_misplaced(stray)) }
  Feature { top, rules }
}

fn why_misplaced(token: Token) -> Problem {
  match token.content {
    :heading(heading) if heading.role is :feature => :second_feature
    :heading(heading) if heading.role is :background => :misplaced_background
    :heading(_) => :misplaced_examples
    :step(_) => :step_outside_scenario
    :row(_) | :block(_) => :misplaced_attachment
    :prose(_) => :unexpected_text
  }
}

fn Parser.peek(self) -> read Token? {
  from self

  @tokens.get(@next)
}

// Takes the next token if it's a heading with one of these roles.
fn Parser.heading(edit self, roles: [HeadingRole]) -> Heading? {
  from self

  :heading(heading) = (try @peek()).content else return none
  if not roles.has(heading.role) { return none }
  @next += 1
  heading
}

fn Parser.group(edit self, heading: Heading) -> Group {
  proved require @has_taken(heading) and heading.role is :feature | :rule
  claim @continues(old self)
  claim if succeeds and @is_between_sections() {
    @has_read_from_heading(old self, group_entries(heading.role, result))
  }

  @skip_introduction()
  background = @background()

  var scenarios = List<Scenario>()
  while @heading([:scenario, :outline]) is some(scenario) { scenarios.push(@scenario(scenario)) }

  Group {
    name: heading.name.text,
    position: heading.position,
    tags: heading.tags,
    background,
    scenarios,
  }
}

fn Parser.background(edit self) -> List<Step> {
  claim @continues(old self)
  claim if succeeds {
    identical(@entries(), (old self).entries() + steps_entries(result, true))
  }

  if @heading([:background]) is none { return [] }
  _ = @description()
  @steps()
}

// Skips the free text under a feature or a rule, which may have bullets or a table, or begin a line
// with And. It stops at a Given, When or Then, because accepting one would let a misspelled heading
// turn a whole scenario into a description.
fn Parser.skip_introduction(edit self) {
  proved require @section() is some(:feature | :rule)
  claim @has_read(old self, [])

  while @peek() is some(token) {
    match token.content {
      :heading(_) => return
      :step(step) if step.role is :given | :when | :then => return
      :step(_) | :row(_) | :block(_) | :prose(_) => @next += 1
    }
  }
}

// A mistyped step, heading or header can't be told from a description, so there's only one if the
// caller allows it.
fn Parser.description(edit self) -> Text {
  proved require @previous() is some(:heading(_))
  claim @has_read(old self, []) and @previous() is some(:heading(_) | :prose(_))
  claim if succeeds { result == prose_from(@tokens, old @next).join("\n") }

  var lines = List<Str>()
  while @peek() is some(token) and token.content is :prose(line) {
    invariant identical(prose_from(@tokens, old @next), lines + prose_from(@tokens, @next))

    if not @allow_descriptions { fail error_at(token.position, :unexpected_text) }
    lines.push(line)
    @next += 1
  }

  lines.join("\n")
}

// As in Gherkin, examples make any scenario an outline, whatever its keyword.
fn Parser.scenario(edit self, heading: Heading) -> Scenario {
  proved require @has_taken(heading) and heading.role is :scenario | :outline
  claim @continues(old self)
  claim if succeeds and @is_between_sections() {
    @has_read_from_heading(old self, scenario_entries(result))
  }

  description = @description()
  steps = @steps()

  spec before_examples = self
  var examples = List<Examples>(), odd = OddColumns()
  while @heading([:examples]) is some(start) {
    invariant @continues(before_examples)
    invariant identical(
      @entries(),
      before_examples.entries() + examples.flat_map(each => examples_entries(each)),
    )
    invariant if examples.size == 0 {
      @next == before_examples.next
    } else {
      heading_from(@tokens, before_examples.next) is some(:examples)
    }

    examples.push(@examples(start, edit odd))
  }

  // If the next token is out of place, it's what cut the outline short, and `parse` reports that.
  is_cut_short = @peek() is some(token) and token.content is not :heading(_)
  if heading.role is :outline and examples.is_empty() and not is_cut_short {
    fail error_at(heading.position, :missing_examples)
  }

  scenario = Scenario {
    name: templates.read_without_escapes(heading.name),
    description,
    position: heading.position,
    tags: heading.tags,
    steps,
    examples,
  }

  odd.refuse_if_used(scenario)
  scenario
}

fn Parser.examples(edit self, heading: Heading, edit odd: OddColumns) -> Examples {
  proved require @has_taken(heading) and heading.role is :examples
  claim @continues(old self)
  claim if succeeds { @has_read_from_heading(old self, examples_entries(result)) }

  _ = @description()
  lines = @rows()
  header_line = lines.first() else fail error_at(heading.position, :missing_header)
  header = header_row(header_line)
  odd.add_from(header, header_line)
  body = lines[1..].map(line => line.row())

  proof rows_stay_in_section(lines, @tokens, @next - lines.size)
  proof one_entry_each(@tokens, @next - body.size, example_row_entries(body))
  Examples(heading.name.text, heading.position, heading.tags, header, body)
}

// Refuses a repeated name, since a placeholder couldn't say which column it means.
fn header_row(line: RowLine) -> Row {
  claim if succeeds { result.cells.size == line.cells.size }
  claim if succeeds { identical(result, line.row()) }
  claim if succeeds {
    every later, name in result.cells { not result.cells[..later].has(name) }
  }

  header = line.row()
  var seen = Set<Text>()
  for index, name in header.cells {
    if seen.has(name) {
      fail error_at(line.cells[index].position, :repeated_column(name))
    }

    seen.add(name)
  }

  header
}

fn Parser.steps(edit self) -> List<Step> {
  proved require @section() is some(:background | :scenario | :outline)
  claim @continues(old self)
  claim if succeeds {
    @has_read(old self, steps_entries(result, @section() is some(:background)))
  }

  var steps = List<Step>()
  while @peek() is some(token) and token.content is :step(line) {
    @next += 1
    steps.push(Step {
      role: line.role,
      keyword: line.keyword,
      text: templates.read_without_escapes(line.text),
      position: token.position,
      attachment: @attachment(),
    })
  }

  steps
}

fn Parser.attachment(edit self) -> Attachment? {
  proved require @section() is some(:background | :scenario | :outline)
  claim @continues(old self)
  claim if succeeds { @has_read(old self, attachment_entries(result)) }

  if @peek() is some(token) and token.content is :block(block) {
    @next += 1
    return :text_block(Box.of(text_block(block)))
  }

  lines = @rows()
  if lines.is_empty() { return none }
  table_rows = lines.map(line => template_row(line))

  proof rows_stay_in_section(lines, @tokens, old @next)
  proof one_entry_each(@tokens, old @next, table_rows.map(row => Entry.step_row(row)))
  :data_table(table_rows)
}

fn text_block(block: BlockLines) -> TextBlock {
  TextBlock {
    text: templates.read_lines_with_escapes(block.lines, text => block.fence.unescape(text)),
    media_type: templates.read_without_escapes(block.media_type),
    position: block.position,
  }
}

fn template_row(line: RowLine) -> TemplateRow {
  cells = line.cells.map(cell => templates.read_with_escapes(cell, rows.unescape))
  TemplateRow { cells, position: line.position }
}

// Takes a table's rows, or none if no table is next.
fn Parser.rows(edit self) -> List<RowLine> {
  from self
  claim if succeeds {
    every line in result { line.cells.size == result[0].cells.size }
  }

  claim @continues(old self)
  claim if succeeds {
    @next == old @next + result.size and are_rows_at(result, @tokens, old @next)
  }

  var lines = List<RowLine>()
  while @peek() is some(token) and token.content is :row(line) {
    if lines.first() is some(first) and first.cells.size != line.cells.size {
      fail error_at(line.position, :uneven_row(first.cells.size, line.cells.size))
    }

    lines.push(line)
    @next += 1
  }

  lines
}
