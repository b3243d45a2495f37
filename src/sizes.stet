// Refuses a file whose cases would be too large, before any is built.
//
// What several cases share is measured once, and no text is filled. So the work is in proportion to
// the file's length, however large its cases are.

part proofs/sizes

import ./cases { Case, Row, Tag }
import ./errors { error_at }
import ./expansion { Context, Origin, Scope }
import ./size_rules
import ./source { Position }
import ./syntax { Examples, Feature, Group, Scenario, Step, TemplateRow }
import ./templates { Piece, Template, Values }

pub type Limit = Int where it >= 0

// What a case, a tag, a value, a step, a row, a cell or a filled placeholder adds, besides its
// text.
const item_size = 100

// A size stops growing here. That changes no answer, since every limit is an Int.
const over_any_limit: i128 = 1 << 63

type Amount = i128 where 0 <= it <= over_any_limit

fn capped(size: i128) -> Amount {
  require size >= 0

  min(size, over_any_limit)
}

// A case's size, and its row of examples or else its heading.
data Measure { size: Amount, position: Position }

pub fn refuse_if_over(feature: Feature, limit: Limit, supplied: Values) {
  spec origins = expansion.origins_in_feature(feature)

  claim if succeeds { size_rules.would_fit(origins, limit, supplied) }
  claim if fails error { size_rules.is_size_blamed(origins, limit, error, supplied) }

  // The measures don't depend on the limit, so a higher one can't refuse what a lower one accepted.
  claim fails == (measure_feature(feature, supplied).sum(measure => measure.size) > limit)

  measures = measure_feature(feature, supplied)
  var left = limit
  for index, case in measures {
    invariant left == limit - measures[..index].sum(measure => measure.size)

    if case.size > left {
      proof first_goes_over(measures, index, origins, limit, supplied)
      fail error_at(case.position, :too_large(limit))
    }

    left -= Int(case.size)
  }

  proof all_fit(measures, origins, limit, supplied)
}

fn measure_feature(feature: Feature, supplied: Values) -> List<Measure> {
  claim are_measures_of(result, expansion.origins_in_feature(feature), supplied)

  top = feature.top
  top_size = group_size(top, supplied)
  var all = measure_scenarios(
    proof_only(Scope { feature: top, rule: none }),
    top_size,
    top.scenarios,
    supplied,
  )
  for rule in feature.rules {
    inherited = capped(top_size + group_size(rule, supplied))
    all.append(
      measure_scenarios(
        proof_only(Scope { feature: top, rule }),
        inherited,
        rule.scenarios,
        supplied,
      )
    )
  }

  all
}

// `inherited` is what the feature and the rule add to each case.
fn measure_scenarios(
  scope: ProofOnly<Scope>,
  inherited: Amount,
  scenarios: [Scenario],
  supplied: Values,
) -> List<Measure> {
  proved require is_measured(inherited, scope_size(scope, supplied))
  claim are_measures_of(result, expansion.origins_in_group(scope, scenarios), supplied)

  var all = List<Measure>()
  for scenario in scenarios {
    all.append(measure_scenario(scope, inherited, scenario, supplied))
  }

  all
}

fn measure_scenario(
  scope: ProofOnly<Scope>,
  inherited: Amount,
  scenario: Scenario,
  supplied: Values,
) -> List<Measure> {
  proved require is_measured(inherited, scope_size(scope, supplied))
  claim are_measures_of(result, expansion.origins_in_scenario(scope, scenario), supplied)

  size = capped(inherited + scenario_size(scenario, supplied))
  if scenario.examples.is_empty() {
    only = Measure { size, position: scenario.position }
    proof plain_is_measured(only, scope, scenario, supplied)
    return [only]
  }

  names = placeholder_names(scenario)
  uses_of = count_each(names)
  if_no_columns = supplied_size(names, supplied)
  var all = List<Measure>()
  for index, examples in scenario.examples {
    invariant are_measures_of(
      all,
      expansion.origins_in_outline(scope, scenario, scenario.examples[..index]),
      supplied,
    )

    // A case holds each cell once as a value, and again for each placeholder that names its column.
    copies = examples.header.cells.map(name => capped(1 + (uses_of.get(name) else 0)))
    from_caller = without_columns(if_no_columns, examples, uses_of, proof_only(names), supplied)
    measures = measure_rows(examples, capped(size + from_caller), copies)
    prove every at, row in examples.rows {
      is_measure_of(measures[at], :row(scope, scenario, examples, row), supplied)
    } by {
      row_is_measured(measures[at], scope, scenario, examples, row, copies, supplied)
    }

    prove are_measures_of(measures, expansion.origins_in_table(scope, scenario, examples), supplied)
    all.append(measures)
  }

  all
}

fn measure_rows(examples: Examples, inherited: Amount, copies: [Amount]) -> List<Measure> {
  proved require copies.size == examples.header.cells.size
  claim result.size == examples.rows.size and every index, row in examples.rows {
    result[index].position == row.position
      and is_measured(
        result[index].size,
        inherited + examples_size(examples) + weighted_size(row.cells, copies, row.cells.size),
      )
  }

  shared = capped(inherited + examples_size(examples))
  examples.rows.map(row => Measure {
    size: capped(shared + values_size(row.cells, copies)),
    position: row.position,
  })
}

fn values_size(cells: [Text], copies: [Amount]) -> Amount {
  proved require copies.size == cells.size
  claim is_measured(result, weighted_size(cells, copies, cells.size))

  var size: Amount = 0
  for index, cell in cells { size = capped(size + copies[index] * cell.size) }

  size
}

// The bytes that supplied values would add, if no column had one of their names. It isn't capped,
// since each table takes some away again.
fn supplied_size(names: [Text], supplied: Values) -> i128 {
  claim result == supplied_bytes(names, [], supplied)

  var size: i128 = 0
  for name in names { size += supplied.get(name)?.size else 0 }
  size
}

// Takes away the supplied values that a table's columns replace. Adding up the others instead would
// visit each of the outline's placeholders for each of its tables.
fn without_columns(
  if_no_columns: i128,
  examples: Examples,
  uses_of: Map<Text, Size>,
  names: ProofOnly<[Text]>,
  supplied: Values,
) -> Amount {
  proved require if_no_columns == supplied_bytes(names, [], supplied)
  proved require are_counts_of(uses_of, names)
  claim is_measured(result, supplied_bytes(names, examples.header.cells, supplied))

  var size = if_no_columns
  columns = examples.header.cells
  for index, column in columns {
    invariant size == supplied_bytes(names, columns[..index], supplied)

    proof one_more_column(names, columns[..index], column, supplied)
    if supplied.get(column) is some(value) { size -= i128(uses_of.get(column) else 0) * value.size }
  }

  capped(size)
}

fn count_each(names: [Text]) -> Map<Text, Size> {
  claim are_counts_of(result, names)

  var counts = Map<Text, Size>()
  for index, name in names {
    invariant every other: Text { (counts.get(other) else 0) == names[..index].count_of(other) }

    counts[name] = (counts.get(name) else 0) + 1
  }

  counts
}

fn placeholder_names(outline: Scenario) -> List<Text> {
  claim result == size_rules.names_in_scenario(outline)

  var names = List<Text>()
  add_names(edit names, outline.name)
  for step in outline.steps { add_step_names(edit names, step) }
  names
}

fn add_step_names(edit names: List<Text>, step: Step) {
  claim names == old names + size_rules.names_in_step(step)

  add_names(edit names, step.text)
  match step.attachment {
    some(:data_table(rows)) => for row in rows { add_row_names(edit names, row) }
    some(:text_block(block)) => {
      add_names(edit names, block.media_type)
      add_names(edit names, block.text)
    }
    none => {}
  }
}

fn add_row_names(edit names: List<Text>, row: TemplateRow) {
  claim names == old names + size_rules.names_in_row(row)

  for cell in row.cells { add_names(edit names, cell) }
}

fn add_names(edit names: List<Text>, template: Template) {
  claim names == old names + size_rules.names_in(template)

  for piece in template.pieces {
    if piece is :placeholder(name, _) { names.push(name) }
  }
}

// The rest say what each part of a file adds to a case, apart from the bytes of the values that
// fill an outline.

fn group_size(group: Group, supplied: Values) -> Amount {
  capped(group.name.size + tags_size(group.tags) + steps_size(group.background, false, supplied))
}

fn scenario_size(scenario: Scenario, supplied: Values) -> Amount {
  is_outline = not scenario.examples.is_empty()
  capped(
    item_size
      + text_size(scenario.name, is_outline, supplied)
      + scenario.description.size
      + tags_size(scenario.tags)
      + steps_size(scenario.steps, is_outline, supplied)
  )
}

fn examples_size(examples: Examples) -> Amount {
  columns = total(examples.header.cells, name => item_size + name.size)
  capped(examples.name.size + tags_size(examples.tags) + columns)
}

fn tags_size(tags: [Tag]) -> Amount { total(tags, tag => item_size + tag.name.size) }

fn steps_size(steps: [Step], is_outline: Bool, supplied: Values) -> Amount {
  total(steps, step => step_size(step, is_outline, supplied))
}

fn step_size(step: Step, is_outline: Bool, supplied: Values) -> Amount {
  attached = match step.attachment {
    some(:data_table(rows)) => total(rows, row => row_size(row, is_outline, supplied))
    some(:text_block(block)) => text_size(block.media_type, is_outline, supplied)
      + text_size(block.text, is_outline, supplied)
    none => 0
  }

  capped(item_size + step.keyword.size + text_size(step.text, is_outline, supplied) + attached)
}

fn row_size(row: TemplateRow, is_outline: Bool, supplied: Values) -> Amount {
  capped(item_size + total(row.cells, cell => cell_size(cell, is_outline, supplied)))
}

fn cell_size(cell: Template, is_outline: Bool, supplied: Values) -> Amount {
  capped(item_size + text_size(cell, is_outline, supplied))
}

fn text_size(template: Template, is_outline: Bool, supplied: Values) -> Amount {
  // This is the text that `fill_supplied` copies when it has nothing to fill.
  if not is_outline and supplied.is_empty() { return template.unfilled.size }
  total(template.pieces, piece => piece_size(piece, is_outline, supplied))
}

fn piece_size(piece: Piece, is_outline: Bool, supplied: Values) -> Amount {
  match piece {
    :literal(text) => text.size
    :placeholder(_, _) if is_outline => item_size
    :placeholder(name, _) => if supplied.get(name) is some(value) {
      item_size + value.size
    } else {
      name.size + "<>".size
    }
    :after_tilde(rest) if is_outline => "<".size + rest.size
    :after_tilde(rest) => "<~".size + rest.size
  }
}

fn total<T>(items: [T], size_of: fn(T) -> Amount) -> Amount {
  claim result == min(items.sum(size_of), over_any_limit)

  var size: Amount = 0
  for item in items { size = capped(size + size_of(item)) }
  size
}
