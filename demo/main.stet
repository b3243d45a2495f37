// Lists the cases in the files that it's given, such as basket.feature. A test runner has the same
// loops, and runs each step where this prints it.

import gherkin { Case, Step }
import io

fn main() -> u8 {
  paths = Env.args()
  if paths.is_empty() {
    io.print_error("give the names of one or more .feature files")
    return 2
  }

  for path in paths {
    cases = gherkin.parse(io.read_text("{path}")) catch gherkin.Error(error) {
      io.print_error("{path}:{error}")
      return 1
    }

    for case in cases { print_case(path, case) }
  }

  0
}

fn print_case(path: Str, case: Case) {
  line = (case.example?.position else case.position).line
  tags = case.tags.map(tag => " {tag.name}").join("")
  Console.print("{path}:{line}: {case.name}{tags}")
  for step in case.steps { print_step(step) }
}

fn print_step(step: Step) {
  Console.print("  {step.kind.name} {step.text} (line {step.position.line})")
  attachment = step.attachment else return
  match attachment {
    :data_table(rows) => for row in rows { Console.print("    | {row.cells.join(" | ")} |") }
    :text_block(block) => for line in block.text.lines() { Console.print("    > {line}") }
  }
}
