// Puts the kinds of line in every order, good or bad. A model that judges each line by its
// neighbors says whether the file has a mistake, and otherwise which lines each case points to.

import gherkin { Case, Error, Problem }
import ./helpers { at }

// Each takes two lines of the file.
table Line   | text: Str             | is_heading: Bool {
  feature    | "Feature:\n"          | true
  rule       | "Rule:\n"             | true
  background | "Background:\n"       | true
  scenario   | "Scenario:\n"         | true
  outline    | "Scenario Outline:\n" | true
  examples   | "Examples:\n"         | true
  step       | "Then a\n"            | false
  bullet     | "* a\n#"              | false
  row        | "|-|\n"               | false
  wide_row   | "|a|b|\n#"            | false
  block      | "```\n```"            | false
  prose      | "Some text\n"         | false
  tag        | "@a\n"                | false
}

fn line_number(index: Int) -> Int { 2 * index + 1 }

fn problem_with(line: Line, above: [Line], below: [Line], allow_descriptions: Bool) -> Problem? {
  if line is :tag {
    owner = below.first_where(other => other is not :tag) else return :misplaced_tag
    return if owner.is_heading and owner is not :background { none } else { :misplaced_tag }
  }

  heading = above.last_where(other => other.is_heading) else {
    return if line is :feature { none } else { :missing_feature }
  }

  previous = above[above.size - 1]
  is_introduction = heading is :feature | :rule
  match line {
    :feature => :second_feature
    :background if not is_introduction => :misplaced_background
    :outline if below.first_where(other => other.is_heading) != :examples => :missing_examples
    :examples if is_introduction or heading is :background => :misplaced_examples
    :examples if below.first_where(other => other is not :prose) is not some(:row | :wide_row) =>
      :missing_header
    :step if is_introduction => :step_outside_scenario
    _ if is_introduction => none
    :step | :bullet if heading is :examples => :step_outside_scenario
    :row if previous is :wide_row => :uneven_row(2, 1)
    :wide_row if previous is :row => :uneven_row(1, 2)
    :row | :wide_row if previous == line or heading is :examples => none
    :row | :wide_row | :block if previous is not :step | :bullet => :misplaced_attachment
    :prose if not allow_descriptions => :unexpected_text
    :prose if not previous.is_heading and previous is not :prose => :unexpected_text
    else => none
  }
}

fn mistakes(lines: [Line], allow_descriptions: Bool) -> List<Error> {
  var found = List<Error>()
  for index, line in lines {
    problem =
      problem_with(line, lines[..index], lines[index + 1..], allow_descriptions) else continue
    found.push(Error { position: at(line_number(index), 1), problem })
  }

  found
}

// Numbers of lines. `steps` includes their tables and text blocks.
data Sources { scenario: Int = 0, row: Int? = none, tags: List<Int> = [], steps: List<Int> = [] }

// What is written at the heading `start`: the tags above it, and the steps below it.
fn Sources.add_section(edit self, lines: [Line], start: Int) {
  first_tag = (lines[..start].find_last_where(line => line is not :tag) else -1) + 1
  for index in first_tag..start { @tags.push(line_number(index)) }
  if lines[start] is :feature | :rule | :examples { return }
  if lines[start] is not :background { @scenario = line_number(start) }
  for index in start + 1..lines.size {
    if lines[index].is_heading { return }
    if lines[index] is not :prose | :tag { @steps.push(line_number(index)) }
  }
}

// Whether a heading still applies after the lines `between`.
fn encloses(heading: Line, above: [Line], between: [Line]) -> Bool {
  match heading {
    :feature => true
    :background => not above.has(:rule) or not between.has(:rule)
    :rule => not between.has(:rule)
    :scenario | :outline => between.all(line => not line.is_heading or line is :examples)
    :examples => between.all(line => not line.is_heading)
    else => false
  }
}

fn expected_cases(lines: [Line]) -> List<Sources> {
  var cases = List<Sources>()
  for index, line in lines {
    is_plain =
      line is :scenario and lines[index + 1..].first_where(other => other.is_heading) != :examples
    is_example = line is :row | :wide_row
      and lines[index - 1] == line
      and lines[..index].last_where(other => other.is_heading) == :examples
    if not is_plain and not is_example { continue }

    var case = Sources { row: if is_example { line_number(index) } else { none } }
    for start in 0..=index {
      if encloses(lines[start], lines[..start], lines[start + 1..index + 1]) {
        case.add_section(lines, start)
      }
    }

    cases.push(case)
  }

  cases
}

fn sources_of(case: Case) -> Sources {
  var steps = List<Int>()
  for step in case.steps {
    steps.push(step.position.line)
    match step.attachment {
      some(:data_table(rows)) => steps.append(rows.map(row => row.position.line))
      some(:text_block(block)) => steps.push(block.position.line)
      none => {}
    }
  }

  tags = case.tags.map(tag => tag.position.line)
  Sources { scenario: case.position.line, row: case.example?.position.line, tags, steps }
}

fn check_file(lines: [Line]) {
  for allow_descriptions in [false, true] { check_reading(lines, allow_descriptions) }
}

fn check_reading(lines: [Line], allow_descriptions: Bool) {
  found = mistakes(lines, allow_descriptions)
  text = lines.map(line => line.text).join("\n")
  cases = gherkin.parse(text, allow_descriptions: allow_descriptions) catch error {
    if not found.has(error) { panic("{lines} was wrongly refused with {error}") }
    return
  }

  expect (lines, found) == (lines, List<Error>())
  expect (lines, cases.map(case => sources_of(case))) == (lines, expected_cases(lines))
}

// A file is only made longer while it could still end well, so that one mistake doesn't hide the
// next.
fn can_end_well(lines: [Line]) -> Bool {
  endings: List<List<Line>> = [[], [:feature], [:scenario], [:row], [:examples, :row]]
  endings.any(ending => mistakes(lines + ending, allow_descriptions: true).is_empty())
}

fn check_continuations(lines: [Line], depth: Int) {
  check_file(lines)
  if depth == 0 or not can_end_well(lines) { return }
  for line in Line.all { check_continuations(lines + [line], depth - 1) }
}

test "every way to begin a file" { check_continuations([], 5) }

test "every way to go on from an outline in a rule" {
  rule: List<Line> = [:feature, :background, :step, :tag, :rule, :background, :step]
  check_continuations(rule + [:outline, :step, :examples, :row], 4)
}

test "longer files" (picks: List<Line>) {
  var lines: List<Line> = [:tag, :feature]
  for pick in picks {
    lines.push(pick)
    check_file(lines)
    if not can_end_well(lines) { _ = lines.pop() }
  }
}
