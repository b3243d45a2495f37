// Refuses a file whose cases would be too large, before any is built.
//
// What several cases share is measured once, and no text is filled. So the work is in proportion to
// the file's length, however large its cases are.

part proofs/sizes

import ./cases { Case, Row, Tag }
import ./errors { error_at }
import ./expansion { Context, Origin, Scope }
import ./size_rules
import ./source { Position }
import ./syntax { Examples, Feature, Group, Scenario, Step, TemplateRow }
import ./templates { Piece, Template, Values }

pub type Limit = Int where it >= 0

// What a case, a tag, a value, a step, a row, a cell or a filled placeholder adds, besides its
// text.
const item_size = 100

// A size stops growing here. That changes no answer, since every limit is an Int.
const over_any_limit: i128 = 1 << 63

type Amount = i128 where 0 <= it <= over_any_limit

fn capped(size: i128) -> Amount {
  require size >= 0

  min(size, over_any_limit)
}

// A case's size, and its row of examples or else its heading.
data Measure { size: Amount, position: Position }

pub fn refuse_if_over(feature: Feature, limit: Limit, supplied: Values) {
  spec origins = expansion.origins_in_feature(feature)

  claim if succeeds { size_rules.would_fit(origins, limit, supplied) }
  claim if fails error { size_rules.is_size_blamed(origins, limit, error, supplied) }

  // The measures don't depend on the limit, so a higher one can't refuse what a lower one accepted.
  claim fails == (measure_feature(feature, supplied).sum(measure => measure.size) > limit)

  measures = measure_feature(feature, supplied)
  var left = limit
  for index, case in measures {
    invariant left == limit - measures[..index].sum(measure => measure.size)

    if case.size > left {
      proof first_goes_over(measures, index, origins, limit, supplied)
      fail error_at(case.position, :too_large(limit))
    }

    left -= Int(case.size)
  }

  proof all_fit(measures, origins, limit, supplied)
}

fn measure_feature(feature: Feature, supplied: Values) -> List<Measure> {
  claim are_measures_of(result, expansion.origins_in_feature(feature), supplied)

  top = feature.top
  top_size = group_size(top, supplied)
  var all = measure_scenarios(
    proof_only(Scope { feature: top, rule: none }),
    top_size,
    top.scenarios,
    supplied,
  )
  for rule in feature.rules {
    inherited = capped(top_size + group_size(rule, supplied))
    all.append(
      measure_scenarios(
        proof_only(Scope { feature: top, rule }),
        inherited,
        rule.scenarios,
        supplied,
      )
    )
  }

  all
}

// `inherited` is what the feature and the rule add to each case.
fn measure_scenarios(
  scope: ProofOnly<Scope>,
  inherited: Amount,
  scenarios: [Scenario],
  supplied: Values,
) -> List<Measure> {
  proved require is_measured(inherited, scope_size(scope, supplied))
  claim are_measures_of(result, expansion.origins_in_group(scope, scenarios), supplied)

  var all = List<Measure>()
  for scenario in scenarios {
    all.append(measure_scenario(scope, inherited, scenario, supplied))
  }

  all
}

fn measure_scenario(
  scope: ProofOnly<Scope>,
  inherited: Amount,
  scenario: Scenario,
  supplied: Values,
) -> List<Measure> {
  proved require is_measured(inherited, scope_size(scope, supplied))
  claim are_measures_of(result, expansion.origins_in_scenario(scope, scenario), supplied)

  if scenario.examples.is_empty() {
    [measure_plain(scope, inherited, scenario, supplied)]
  } else {
    measure_outline(scope, inherited, scenario, supplied)
  }
}

fn measure_plain(
  scope: ProofOnly<Scope>,
  inherited: Amount,
  scenario: Scenario,
  supplied: Values,
) -> Measure {
  proved require is_measured(inherited, scope_size(scope, supplied))
  claim is_measure_of(result, :plain(scope, scenario), supplied)

  size = capped(inherited + scenario_size(scenario, :outside_outline(supplied)))
  measure = Measure { size, position: scenario.position }
  proof plain_is_measured(measure, scope, scenario, supplied)
  measure
}

fn measure_outline(
  scope: ProofOnly<Scope>,
  inherited: Amount,
  outline: Scenario,
  supplied: Values,
) -> List<Measure> {
  proved require is_measured(inherited, scope_size(scope, supplied))
  claim are_measures_of(
    result,
    expansion.origins_in_outline(scope, outline, outline.examples),
    supplied,
  )

  shared = capped(inherited + scenario_size(outline, :outline))
  placeholders = count_placeholders(outline, supplied)
  var all = List<Measure>()
  for index, examples in outline.examples {
    invariant are_measures_of(
      all,
      expansion.origins_in_outline(scope, outline, outline.examples[..index]),
      supplied,
    )

    all.append(measure_table(scope, proof_only(outline), shared, placeholders, examples, supplied))
  }

  all
}

// `inherited` now has the outline's own text too, but none of the values that fill it.
fn measure_table(
  scope: ProofOnly<Scope>,
  outline: ProofOnly<Scenario>,
  inherited: Amount,
  placeholders: Placeholders,
  examples: Examples,
  supplied: Values,
) -> List<Measure> {
  proved require is_measured(
    inherited,
    scope_size(scope, supplied) + scenario_size(outline, :outline),
  )
  proved require placeholders.are_those_of(outline, supplied)
  claim are_measures_of(result, expansion.origins_in_table(scope, outline, examples), supplied)

  // A case holds each cell once as a value, and again for each placeholder that names its column.
  copies = examples.header.cells.map(name => capped(1 + placeholders.count_of(name)))
  supplied_size = placeholders.supplied_size_in(examples, outline, supplied)
  measures = measure_rows(examples, capped(inherited + supplied_size), copies)
  prove every at, row in examples.rows {
    is_measure_of(measures[at], :row(scope, outline, examples, row), supplied)
  } by {
    row_is_measured(measures[at], scope, outline, examples, row, copies, supplied)
  }

  measures
}

fn measure_rows(examples: Examples, inherited: Amount, copies: [Amount]) -> List<Measure> {
  proved require copies.size == examples.header.cells.size
  claim result.size == examples.rows.size and every index, row in examples.rows {
    result[index].position == row.position
      and is_measured(
        result[index].size,
        inherited + examples_size(examples) + weighted_size(row.cells, copies, row.cells.size),
      )
  }

  shared = capped(inherited + examples_size(examples))
  examples.rows.map(row => Measure {
    size: capped(shared + row_values_size(row.cells, copies)),
    position: row.position,
  })
}

fn row_values_size(cells: [Text], copies: [Amount]) -> Amount {
  proved require copies.size == cells.size
  claim is_measured(result, weighted_size(cells, copies, cells.size))

  var size: Amount = 0
  for index, cell in cells { size = capped(size + copies[index] * cell.size) }

  size
}

// An outline's placeholders, which are counted once for all of its tables.
data Placeholders {
  counts: Map<Text, Size>,  // By name.

  // The bytes that supplied values would add, if no column had one of their names. It isn't capped,
  // since each table takes some away again.
  all_supplied_size: i128,
}

fn count_placeholders(outline: Scenario, supplied: Values) -> Placeholders {
  claim result.are_those_of(outline, supplied)

  names = placeholder_names(outline)
  var all_supplied_size: i128 = 0
  for name in names { all_supplied_size += supplied.get(name)?.size else 0 }
  Placeholders { counts: count_each(names), all_supplied_size }
}

fn Placeholders.count_of(self, name: Str) -> Size { @counts.get(name) else 0 }

// The bytes that supplied values add to each case of one table. This takes away those that its
// columns replace, since adding up the others would visit each placeholder for each table.
fn Placeholders.supplied_size_in(
  self,
  examples: Examples,
  outline: ProofOnly<Scenario>,
  supplied: Values,
) -> Amount {
  spec names = size_rules.names_in_scenario(outline)

  proved require @are_those_of(outline, supplied)
  claim is_measured(result, supplied_bytes(names, examples.header.cells, supplied))

  var size = @all_supplied_size
  columns = examples.header.cells
  for index, column in columns {
    invariant size == supplied_bytes(names, columns[..index], supplied)

    proof one_more_column(names, columns[..index], column, supplied)
    if supplied.get(column) is some(value) { size -= i128(@count_of(column)) * value.size }
  }

  capped(size)
}

fn count_each(names: [Text]) -> Map<Text, Size> {
  claim are_counts_of(result, names)

  var counts = Map<Text, Size>()
  for index, name in names {
    invariant every other: Text { (counts.get(other) else 0) == names[..index].count_of(other) }

    counts[name] = (counts.get(name) else 0) + 1
  }

  counts
}

fn placeholder_names(outline: Scenario) -> List<Text> {
  claim result == size_rules.names_in_scenario(outline)

  var names = List<Text>()
  add_names(edit names, outline.name)
  for step in outline.steps { add_step_names(edit names, step) }
  names
}

fn add_step_names(edit names: List<Text>, step: Step) {
  claim names == old names + size_rules.names_in_step(step)

  add_names(edit names, step.text)
  match step.attachment {
    some(:data_table(rows)) => for row in rows { add_row_names(edit names, row) }
    some(:text_block(block)) => {
      add_names(edit names, block.media_type)
      add_names(edit names, block.text)
    }
    none => {}
  }
}

fn add_row_names(edit names: List<Text>, row: TemplateRow) {
  claim names == old names + size_rules.names_in_row(row)

  for cell in row.cells { add_names(edit names, cell) }
}

fn add_names(edit names: List<Text>, template: Template) {
  claim names == old names + size_rules.names_in(template)

  for piece in template.pieces {
    if piece is :placeholder(name, _) { names.push(name) }
  }
}

// The rest say what each part of a file adds to a case, apart from the bytes of the values that
// fill an outline.

// Where a text is. An outline's values are added for each table and row, and elsewhere a supplied
// value is measured with the text that it fills.
type Setting = outline | outside_outline(supplied: read Values)

fn group_size(group: Group, supplied: Values) -> Amount {
  capped(
    group.name.size
      + tags_size(group.tags)
      + steps_size(group.background, :outside_outline(supplied))
  )
}

fn scenario_size(scenario: Scenario, setting: Setting) -> Amount {
  capped(
    item_size
      + text_size(scenario.name, setting)
      + scenario.description.size
      + tags_size(scenario.tags)
      + steps_size(scenario.steps, setting)
  )
}

fn examples_size(examples: Examples) -> Amount {
  columns = total(examples.header.cells, name => item_size + name.size)
  capped(examples.name.size + tags_size(examples.tags) + columns)
}

fn tags_size(tags: [Tag]) -> Amount { total(tags, tag => item_size + tag.name.size) }

fn steps_size(steps: [Step], setting: Setting) -> Amount {
  total(steps, step => step_size(step, setting))
}

fn step_size(step: Step, setting: Setting) -> Amount {
  attached = match step.attachment {
    some(:data_table(rows)) => total(rows, row => row_size(row, setting))
    some(:text_block(block)) =>
      text_size(block.media_type, setting) + text_size(block.text, setting)
    none => 0
  }

  capped(item_size + step.keyword.size + text_size(step.text, setting) + attached)
}

fn row_size(row: TemplateRow, setting: Setting) -> Amount {
  capped(item_size + total(row.cells, cell => cell_size(cell, setting)))
}

fn cell_size(cell: Template, setting: Setting) -> Amount {
  capped(item_size + text_size(cell, setting))
}

fn text_size(template: Template, setting: Setting) -> Amount {
  // This is the text that `fill_supplied` copies when it has nothing to fill.
  if setting is :outside_outline(supplied) and supplied.is_empty() { return template.unfilled.size }
  total(template.pieces, piece => piece_size(piece, setting))
}

fn piece_size(piece: Piece, setting: Setting) -> Amount {
  match piece {
    :literal(text) => text.size
    :placeholder(name, _) => match setting {
      :outline => item_size
      :outside_outline(supplied) if supplied.get(name) is some(value) => item_size + value.size
      :outside_outline(_) => name.size + "<>".size
    }
    :before_tilde(text) if setting is :outline => text.size
    :before_tilde(text) => text.size + "~".size
  }
}

fn total<T>(items: [T], size_of: fn(T) -> Amount) -> Amount {
  claim result == min(items.sum(size_of), over_any_limit)

  var size: Amount = 0
  for item in items { size = capped(size + size_of(item)) }
  size
}
