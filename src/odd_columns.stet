// Refuses an outline that writes a column's name in brackets where no placeholder can have it.
// Otherwise the name would stay as text, and every case would silently run without its value.
//
// A name such as "age > 18" or "~price" is refused in any text that a row fills, and one with a
// line break only in a text block. An outline may have such columns if it doesn't use them.

import extra/multi_search
import ./cases { Row }
import ./column_names
import ./errors { Error, error_at }
import ./rows { RowLine }
import ./source { Position }
import ./syntax { Scenario }
import ./templates { Template }

// The odd columns in all of one outline's tables, by where they're refused.
pub type OddColumns { anywhere: List<Spelling>, in_blocks: List<Spelling> }

// One way to write a column's name in brackets, and the error that it gets.
data Spelling { bracketed: Text, refusal: Error }

pub fn OddColumns.new() -> OddColumns { OddColumns { anywhere: [], in_blocks: [] } }

// `line` is the header with its escapes, since a name may be copied with them.
pub fn OddColumns.add_from(edit self, header: Row, line: RowLine) {
  proved require header.cells.size == line.cells.size

  for index, name in header.cells {
    match column_names.flaw_in(name) {
      some(:misread) => {
        @anywhere.push(spelling(name, name, header.position))
        written = line.cells[index].text
        if written != name { @anywhere.push(spelling(written, name, header.position)) }
      }
      some(:line_break) => @in_blocks.push(spelling(name, name, header.position))
      none => {}
    }
  }
}

fn spelling(written: Str, name: Str, header: Position) -> Spelling {
  Spelling { bracketed: "<{written}>", refusal: error_at(header, :unusable_column(name)) }
}

pub fn OddColumns.refuse_if_used(self, outline: Scenario) {
  if not @anywhere.is_empty() { refuse_if_found(@anywhere, outline.templates()) }
  if not @in_blocks.is_empty() { refuse_if_found(@in_blocks, outline.block_texts()) }
}

fn refuse_if_found(spellings: [Spelling], searched: [read Template]) {
  if searched.is_empty() { return }
  var texts = List<Str>()
  for template in searched {
    if template.escaped is some(escaped) { texts.push(escaped) }
    texts.push(template.unfilled)
  }

  // No name has a CR, so a match can't span two texts.
  needles = spellings.map(each => each.bracketed)
  if find_any(needles, texts.join("\r")) is some(index) { fail spellings[index].refusal }
}

// Returns the index of a needle that the text has. Searching for each in turn would be quadratic,
// so that's only done if they're more than the searcher can hold, which is 4 GB.
fn find_any(needles: [Text], text: Str) -> Int? {
  searcher = multi_search.compile_stream(needles.map(needle => needle.bytes))
    else return needles.find_where(needle => text.contains(needle))

  var search = searcher.start(needles.map(_ => true)), before_match = List<u8>()
  search.push(text)
  search.finish()
  _ = try search.next(searcher, edit before_match)

  // `next` also gives an index, but doesn't claim that it's in range.
  rest = text.bytes.last_items(text.size - before_match.size)
  needles.find_where(needle => rest.starts_with(needle))
}
