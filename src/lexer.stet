// Says what each line of a file is, without regard to whether it may stand where it does.

part lexer_rules

import ./blocks { BlockLines }
import ./cases { Tag }
import ./errors { error_at }
import ./keywords { HeadingRole, Language, StepRole }
import ./rows { RowLine }
import ./source { Position, Span }
import ./tags

pub data Heading { role: HeadingRole, name: Span, position: Position, tags: List<Tag> = [] }
pub data StepLine { role: StepRole, keyword: Str, text: Span }

pub type Content = heading(Heading) | step(StepLine) | row(RowLine) | block(BlockLines) | prose(Str)
pub data Token { position: Position, content: Content }

// Blank lines and comments have no token, and tags are part of the heading below them.
pub fn tokenize(lines: [Span], language: Language) -> List<Token> {
  proved require source.are_numbered(lines)
  claim if succeeds { are_tokens_of(result, lines, language) }

  var tokens = List<Token>(), waiting_tags = List<Tag>(), next = 0
  while next < lines.size {
    spec start = lines_before(tokens, tokens.size)

    invariant 0 <= start <= next <= lines.size
    invariant are_first_tokens(tokens, lines, language)
    invariant every line in lines[start..next] { is_ignored(line) or begins_with(line, "@") }
    invariant waiting_tags == tags_in(lines[start..next])
    invariant if waiting_tags.size == 0 {
      every line in lines[start..next] { is_ignored(line) }
    }

    line = lines[next].trimmed()
    next += 1
    if line.is_empty_or_comment() { continue }
    if line.text.starts_with("@") {
      waiting_tags.append(tags.read_line(line))
      continue
    }

    var content = classify(line, lines[next..], language)
    if content is :block(block) { next += block.lines.size + 1 }
    if edit content is :heading(heading) and heading.role is not :background {
      swap(edit heading.tags, edit waiting_tags)
    }

    refuse_leftover(waiting_tags)
    tokens.push(Token { position: line.position, content })
  }

  refuse_leftover(waiting_tags)
  tokens
}

// Whoever wrote a tag expects it to select or skip something, so it's never dropped.
fn refuse_leftover(leftover: [Tag]) {
  if leftover.first() is some(tag) { fail error_at(tag.position, :misplaced_tag) }
}

fn classify(line: Span, below: [Span], language: Language) -> Content {
  claim if succeeds { is_content_of(result, line, below, language) }
  claim if succeeds and result is :heading(heading) { heading.tags.size == 0 }

  if line.text.starts_with("|") {
    :row(rows.read_line(line))
  } else if blocks.read_block(line, below) is some(block) {
    :block(block)
  } else if language.match_heading(line.text) is some(found) {
    :heading(Heading { role: found.role, name: line.ending(found.rest), position: line.position })
  } else if language.match_step(line.text) is some(found) {
    :step(StepLine { role: found.role, keyword: found.keyword, text: line.ending(found.rest) })
  } else {
    :prose(line.text)
  }
}
