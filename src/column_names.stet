// Says why a column's name can't always be written as a placeholder.

pub type Flaw =
  | misread     // "<name>" is read as something else, since it has a < or a >, or begins with ~.
  | line_break  // A cell can name it with "\n", but no placeholder spans two lines of a text block.

pub fn flaw_in(name: Str) -> Flaw? {
  if name.has('<') or name.has('>') or name.starts_with("~") { return :misread }
  if name.has('\n') { :line_break } else { none }
}
