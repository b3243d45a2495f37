// Reads a text block: the lines between two fences of """ or ```.

import unicode
import ./errors { error_at }
import ./source { Position, Span }

pub table Fence | mark: Str | escaped: Str {
  quotes        | `"""`     | `\"\"\"`
  backticks     | "```"     | "\\`\\`\\`"
}

// The lines have lost their indent, but still have their escapes, so that a place in one is a place
// in the file.
pub data BlockLines { fence: Fence, media_type: Span, lines: List<Span>, position: Position }

// Returns none if the trimmed line `opening` isn't a fence. `below` is the rest of the file.
pub fn read_block(opening: Span, below: [Span]) -> BlockLines? {
  claim if succeeds {
    (result is not none) == (opening.text.starts_with(`"""`) or opening.text.starts_with("```"))
  }

  claim if succeeds and result is some(block) { is_block_at(block, opening, below) }

  fence = try Fence.all.first_where(fence => opening.text.starts_with(fence.mark))
  media_type = try opening.after_prefix(fence.mark)
  var lines = List<Span>()
  for line in below {
    if line.trimmed().after_prefix(fence.mark) is some(rest) {
      // This is probably the next block's opening, and reading on would swallow the steps between.
      if not rest.is_empty_or_comment() { fail error_at(rest.position, :text_after_fence) }
      return BlockLines { fence, media_type, lines, position: opening.position }
    }

    lines.push(without_indent(line, opening.position.column - 1))
  }

  fail error_at(opening.position, :unclosed_text_block)
}

// The block has every line up to the first that begins with its own fence.
pub spec fn is_block_at(block: BlockLines, opening: Span, below: [Span]) -> Bool {
  block.position == opening.position
    and opening.text.starts_with(block.fence.mark)
    and block.lines.size < below.size
    and below[block.lines.size].trimmed().text.starts_with(block.fence.mark)
    and every index, line in block.lines {
      line == without_indent(below[index], opening.position.column - 1)
        and not below[index].trimmed().text.starts_with(block.fence.mark)
    }
}

// Removes up to `width` characters of whitespace.
fn without_indent(line: Span, width: Int) -> Span {
  (indent, _) = unicode.split_prefix_where(line.text, char => char.is_space())
  line.ending(line.text.trim_prefix(indent.first_chars(width)))
}

pub fn Fence.unescape(self, text: Str) -> Text { text.replace(@escaped, @mark) }
