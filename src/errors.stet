// Why a file was refused.

import ./column_names
import ./source { Position }

// It prints as "3:5: what is wrong", ready to follow a file's name and a colon.
pub data Error { position: Position, problem: Problem }

pub type Problem =
  | unknown_language(code: Text)
  | missing_feature
  | second_feature
  | misplaced_background
  | misplaced_examples
  | step_outside_scenario
  | unexpected_text
  | no_step_before
  | invalid_tag
  | misplaced_tag
  | unclosed_row
  | uneven_row(expected: Int, found: Int)
  | unclosed_text_block
  | text_after_fence
  | misplaced_attachment
  | missing_examples
  | missing_header
  | repeated_column(name: Text)
  | unknown_placeholder(name: Text)
  | unusable_column(name: Text)
  | too_large(limit: Int)
  | no_such_line(line: Int, line_count: Int)
  | comma_after_tag

Error is Shown {
  fn text(self) -> Text { "{@position}: {@problem}" }
}

Problem is Shown {
  fn text(self) -> Text {
    match self {
      :unknown_language(code) => "there is no table of keywords for the language \"{code}\""
      :missing_feature => "the file has to begin with a Feature heading"
      :second_feature => "a file can have only one Feature"
      :misplaced_background => "a feature or a rule can have one background, above its scenarios"
      :misplaced_examples => "examples have to be below a scenario"
      :step_outside_scenario =>
        "this step isn't in a scenario or a background, so it would never run"
      :unexpected_text =>
        "this line doesn't begin with a keyword, so check the keyword, or make the line a comment"
      :no_step_before => "this step continues the one before it, but there isn't one"
      :invalid_tag => "a tag is an @ and then a name with no spaces"
      :comma_after_tag => "this tag ends with a comma, so separate tags with spaces instead"
      :misplaced_tag => "a tag has to be above a feature, a rule, a scenario or its examples"
      :unclosed_row => "this cell has no | after it"
      :uneven_row(expected, found) =>
        "this row has {found.with_noun("cell", "cells")}, but the table's first has {expected}"
      :unclosed_text_block => "this text block is never closed"
      :text_after_fence => "nothing can follow the fence that closes a text block"
      :misplaced_attachment => "a step can have one table or one text block, directly below it"
      :missing_examples => "this outline has no examples, so it would never run"
      :missing_header => "these examples have no table"
      :repeated_column(name) => "another column is already named \"{name}\""
      :unknown_placeholder(name) =>
        "<{name}> has no column in the examples (for plain text, write <~{name}>)"
      :unusable_column(name) if column_names.flaw_in(name) is some(:line_break) =>
        "<{name}> can't be filled in a text block, because its column's name has a line break"
      :unusable_column(name) =>
        "<{name}> can't be filled, because its column's name has a < or a >, or begins with ~"
      :too_large(limit) =>
        "this case takes the size of the file's cases over the limit of {limit} (max_size)"
      :no_such_line(line, line_count) => "line {line} can't be chosen, because the file has {line_count.with_noun("line", "lines")}, counted from 1"
    }
  }
}

pub fn error_at(position: Position, take problem: Problem) -> Error { Error { position, problem } }
