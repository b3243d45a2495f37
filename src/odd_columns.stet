// Columns that no placeholder can name, such as "age > 18" and "~price".

import extra/multi_search
import ./errors { Error, error_at }
import ./lexer { Content, Token }
import ./rows
import ./source { Position }
import ./templates

// One way to write a column's name in brackets, and the error that it gets.
data Spelling { bracketed: Text, refusal: Error }

// An outline may have such a column, but not write its name in brackets. That would be read as
// plain text or as an escape, and every case would silently run without its value.
//
// This takes the tokens of the outline's heading and steps, and those of its examples, because
// tokens still have their escapes.
pub fn refuse_if_used(outline: [Token], examples: [Token]) {
  var anywhere = List<Spelling>(), in_blocks = List<Spelling>()
  for index, token in examples {
    // A header is a row with no row above it.
    :row(header) = token.content else continue
    if examples.get(index - 1) is some(above) and above.content is :row(_) { continue }
    for cell in header.cells {
      // Most names are plain, and needn't be copied.
      if not templates.is_misread(cell.text) and not cell.text.has('\\') { continue }
      name = rows.unescape(cell.text)
      if templates.is_misread(name) {
        anywhere.push(spelling(name, name, header.position))
        if cell.text != name { anywhere.push(spelling(cell.text, name, header.position)) }
      } else if name.has('\n') {
        // A cell can name it with "\n", but no placeholder spans two lines of a block.
        in_blocks.push(spelling(name, name, header.position))
      }
    }
  }

  refuse_if_found(anywhere, outline, _ => true)
  refuse_if_found(in_blocks, outline, content => content is :block(_))
}

fn spelling(written: Str, name: Str, header: Position) -> Spelling {
  Spelling { bracketed: "<{written}>", refusal: error_at(header, :unusable_column(name)) }
}

fn refuse_if_found(spellings: [Spelling], tokens: [Token], is_searched: fn(Content) -> Bool) {
  if spellings.is_empty() { return }
  var texts = List<Text>()
  for token in tokens {
    if is_searched(token.content) { texts.append(texts_of(token.content)) }
  }

  if texts.is_empty() { return }

  // No name has a CR, so a match can't span two texts.
  needles = spellings.map(each => each.bracketed)
  if find_any(needles, texts.join("\r")) is some(index) { fail spellings[index].refusal }
}

// The texts that a row would fill. One that has escapes is here both as written and as read.
fn texts_of(content: Content) -> List<Text> {
  match content {
    :heading(heading) => [heading.name.text]
    :step(step) => [step.text.text]
    :row(row) => row.cells.flat_map(cell => both_ways(cell.text, rows.unescape))
    :block(block) => {
      body = block.lines.map(line => line.text).join("\n")
      [copy block.media_type.text] + both_ways(body, text => block.fence.unescape(text))
    }
    :prose(_) => []
  }
}

fn both_ways(written: Str, unescape: fn(Str) -> Text) -> List<Text> {
  if written.has('\\') { [written, unescape(written)] } else { [written] }
}

// Returns the index of a needle that the text has. Searching for each in turn would be quadratic,
// so that's only done if they're more than the searcher can hold, which is 4 GB.
fn find_any(needles: [Text], text: Str) -> Int? {
  searcher = multi_search.compile_stream(needles.map(needle => needle.bytes))
    else return needles.find_where(needle => text.contains(needle))

  var search = searcher.start(needles.map(_ => true)), before_match = List<u8>()
  search.push(text)
  search.finish()
  _ = try search.next(searcher, edit before_match)

  // `next` also gives an index, but doesn't claim that it's in range.
  rest = text.bytes.last_items(text.size - before_match.size)
  needles.find_where(needle => rest.starts_with(needle))
}
