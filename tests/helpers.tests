import gherkin { Case, Position }

pub fn at(line: Int, column: Int) -> Position { Position { line, column } }

pub fn each_space() -> Str { each(" ", "\t", "\u{a0}", "\u{3000}") }

// Each step's kind and text, as in "given a cart".
pub fn steps_of(case: Case) -> List<Text> { case.steps.map(step => "{step.kind.name} {step.text}") }

pub fn only_case(text: Str, allow_descriptions: Bool = false) -> Case {
  cases = gherkin.parse(text, allow_descriptions: allow_descriptions)
  expect cases.size == 1
  cases[0]
}

pub fn expect_error(text: Str, position: Position, problem: gherkin.Problem) {
  _ = gherkin.parse(text) catch error {
    expect error == gherkin.Error { position, problem }
    return
  }

  panic("the file was accepted")
}

pub fn cells_of(step: gherkin.Step) -> List<List<Text>> {
  some(:data_table(rows)) = step.attachment else panic("the step has no table")
  rows.map(row => row.cells)
}

pub fn block_of(step: gherkin.Step) -> gherkin.TextBlock {
  some(:text_block(block)) = step.attachment else panic("the step has no text block")
  block
}
