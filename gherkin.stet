// Reads Given/When/Then files, and expands them into a flat list of cases for a test runner.

pub module

import ./languages
import ./src/cases
import ./src/errors
import ./src/expansion
import ./src/lexer
import ./src/parser
import ./src/source

pub type Case = cases.Case
pub type Example = cases.Example
pub type Step = cases.Step
pub type Kind = cases.Kind
pub type Attachment = cases.Attachment
pub type Row = cases.Row
pub type TextBlock = cases.TextBlock
pub type Tag = cases.Tag
pub type Position = source.Position
pub type Error = errors.Error
pub type Problem = errors.Problem

// Returns the cases in a file's text, in the order that they were written.
pub fn parse(text: Str) -> List<Case> fails Error {
  tokens = lexer.tokenize(source.split_lines(text), languages.english)
  feature = parser.parse(tokens) else return []
  expansion.expand(feature)
}
