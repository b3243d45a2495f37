import gherkin { Case, Error, Position }

pub fn at(line: Int, column: Int) -> Position { Position { line, column } }

pub fn supply(pairs: [(Text, Text)]) -> Map<Text, Text> { Map.of_pairs(pairs) }

pub fn each_space() -> Str { each(" ", "\t", "\u{a0}", "\u{3000}") }

// Each step's kind and text, as in "given a cart".
pub fn steps_of(case: Case) -> List<Text> { case.steps.map(step => "{step.kind.name} {step.text}") }

pub fn only_case(
  text: Str,
  allow_descriptions: Bool = false,
  values: Map<Text, Text> = Map(),
) -> Case {
  cases = gherkin.parse(text, allow_descriptions: allow_descriptions, values: values)
  expect cases.size == 1
  cases[0]
}

pub type Answer<T> = accepted(T) | refused(Error)

// How a call of `parse` or `choose` ends, as a value that a test can compare.
pub fn answer_of<T>(call: fn() -> T fails Error) -> Answer<T> {
  :accepted(call() catch error { return :refused(error) })
}

pub fn error_of<T>(call: fn() -> T fails Error) -> Error? {
  if answer_of(call) is :refused(error) { error } else { none }
}

pub fn expect_error(
  text: Str,
  position: Position,
  problem: gherkin.Problem,
  allow_descriptions: Bool = false,
  max_size: gherkin.SizeLimit = gherkin.default_max_size,
  values: Map<Text, Text> = Map(),
) {
  error = error_of(
    () => gherkin.parse(
      text,
      allow_descriptions: allow_descriptions,
      max_size: max_size,
      values: values,
    )
  )
  expect error == Error { position, problem }
}

pub fn cells_of(step: gherkin.Step) -> List<List<Text>> {
  some(:data_table(rows)) = step.attachment else panic("the step has no table")
  rows.map(row => row.cells)
}

pub fn block_of(step: gherkin.Step) -> gherkin.TextBlock {
  some(:text_block(block)) = step.attachment else panic("the step has no text block")
  block
}

// A case's size by README.md's words, without the placeholders that were filled.
pub fn held_size(case: Case) -> Int {
  var texts =
    [case.feature, case.rule else "", case.name, case.description] + case.tags.map(tag => tag.name)
  var items = 1 + case.tags.size + case.steps.size
  if case.example is some(example) {
    texts += [example.table_name] + example.values.keys() + example.values.values()
    items += example.values.size
  }

  for step in case.steps {
    texts += [step.keyword, step.text]
    match step.attachment {
      some(:data_table(rows)) => for row in rows {
        texts += row.cells
        items += 1 + row.cells.size
      }
      some(:text_block(block)) => texts += [block.text, block.media_type]
      none => {}
    }
  }

  texts.join("").size + 100 * items
}

// Tries the limits on both sides of the first case, of one in the middle and of the last.
pub fn expect_sizes(text: Str, sizes: [Int], values: Map<Text, Text> = Map()) {
  cases = gherkin.parse(text, allow_descriptions: true, max_size: Int.max_value(), values: values)
  expect cases.size == sizes.size
  expect gherkin.parse(text, allow_descriptions: true, max_size: sizes.sum(), values: values)
    == cases
  if cases.is_empty() { return }

  for index in [0, cases.size / 2, cases.size - 1] {
    position = cases[index].example?.position else cases[index].position
    for limit in [sizes[..index].sum(), sizes[..index + 1].sum() - 1] {
      expect_error(
        text,
        position,
        :too_large(limit),
        allow_descriptions: true,
        max_size: limit,
        values: values,
      )
    }
  }
}
