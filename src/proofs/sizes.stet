// Shows that each part of a file is measured as what it adds to a case.

part of sizes

// A size is exact until it's over any limit.
spec fn is_measured(size: Int, exact: Int) -> Bool {
  exact >= 0 and size >= 0 and min(size, over_any_limit) == min(exact, over_any_limit)
}

spec fn value_size(name: Text, source: Values) -> Int { source.get(name)?.size else 0 }

spec fn filled_size(name: Text, row_values: Values, supplied: Values) -> Int {
  value_size(name, if row_values.has(name) { row_values } else { supplied })
}

// The bytes of the supplied values, once for each of the names that isn't a column's.
spec fn supplied_bytes(names: [Text], columns: [Text], supplied: Values) -> Int {
  claim result >= 0

  names.sum(name => if columns.has(name) { 0 } else { value_size(name, supplied) })
}

spec fn are_counts_of(counts: Map<Text, Size>, names: [Text]) -> Bool {
  every name: Text { (counts.get(name) else 0) == names.count_of(name) }
}

spec fn Placeholders.are_those_of(self, outline: Scenario, supplied: Values) -> Bool {
  names = size_rules.names_in_scenario(outline)
  are_counts_of(@counts, names) and @all_supplied_size == supplied_bytes(names, [], supplied)
}

spec fn setting_of(context: Context, supplied: Values) -> Setting {
  if context is :outline(_) { :outline } else { :outside_outline(supplied) }
}

// What a part's measure lacks, compared with the part once it's filled: it has 100 for each
// placeholder that's filled. In an outline, that's in place of the value.
spec fn filling(names: [Text], context: Context, supplied: Values) -> Int {
  :outline(example) = context else return -100 * size_rules.count_supplied(names, supplied)
  names.sum(name => filled_size(name, example.values, supplied)) - 100 * names.size
}

proof fn text_agrees(text: Str, written: Template, context: Context, supplied: Values) {
  require expansion.is_text_of(text, written, context, supplied)
  claim is_measured(
    text_size(written, setting_of(context, supplied)),
    text.size - filling(size_rules.names_in(written), context, supplied),
  )

  if context is :outline(example) {
    pieces_agree(written.pieces, example.values, supplied)
  } else {
    pieces_agree_outside_outline(written.pieces, supplied)
  }
}

proof fn pieces_agree_outside_outline(pieces: [Piece], supplied: Values) {
  spec names = pieces.flat_map(piece => size_rules.name_in(piece))
  claim pieces.sum(piece => piece_size(piece, :outside_outline(supplied)))
    == pieces.flat_map(piece => templates.meaning_outside_outline(piece, supplied)).size
      + 100 * size_rules.count_supplied(names, supplied)

  if pieces.size > 0 {
    pieces_agree_outside_outline(pieces[..pieces.size - 1], supplied)
  }
}

proof fn pieces_agree(pieces: [Piece], row_values: Values, supplied: Values) {
  spec names = pieces.flat_map(piece => size_rules.name_in(piece))
  claim pieces.sum(piece => piece_size(piece, :outline))
    == pieces.flat_map(piece => templates.meaning(piece, row_values, supplied)).size
      - names.sum(name => filled_size(name, row_values, supplied))
      + 100 * names.size

  if pieces.size > 0 {
    pieces_agree(pieces[..pieces.size - 1], row_values, supplied)
  }
}

proof fn cells_agree(cells: [Text], written: [Template], context: Context, supplied: Values) {
  require cells.size == written.size
  require every index, cell in cells {
    expansion.is_text_of(cell, written[index], context, supplied)
  }

  claim is_measured(
    written.sum(cell => cell_size(cell, setting_of(context, supplied))),
    cells.sum(cell => 100 + cell.size)
      - filling(written.flat_map(cell => size_rules.names_in(cell)), context, supplied),
  )

  if cells.size > 0 {
    last = cells.size - 1
    cells_agree(cells[..last], written[..last], context, supplied)
    text_agrees(cells[last], written[last], context, supplied)
  }
}

proof fn row_agrees(row: Row, written: TemplateRow, context: Context, supplied: Values) {
  require expansion.is_row_of(row, written, context, supplied)
  claim is_measured(
    row_size(written, setting_of(context, supplied)),
    size_rules.held_by_row(row) - filling(size_rules.names_in_row(written), context, supplied),
  )

  cells_agree(row.cells, written.cells, context, supplied)
}

proof fn rows_agree(rows: [Row], written: [TemplateRow], context: Context, supplied: Values) {
  require rows.size == written.size
  require every index, row in rows { expansion.is_row_of(row, written[index], context, supplied) }
  claim is_measured(
    written.sum(row => row_size(row, setting_of(context, supplied))),
    rows.sum(row => size_rules.held_by_row(row))
      - filling(written.flat_map(row => size_rules.names_in_row(row)), context, supplied),
  )

  if rows.size > 0 {
    last = rows.size - 1
    rows_agree(rows[..last], written[..last], context, supplied)
    row_agrees(rows[last], written[last], context, supplied)
  }
}

proof fn step_agrees(step: cases.Step, written: Step, context: Context, supplied: Values) {
  require expansion.is_step_of(step, written, context, supplied)
  claim is_measured(
    step_size(written, setting_of(context, supplied)),
    size_rules.held_by_step(step) - filling(size_rules.names_in_step(written), context, supplied),
  )

  text_agrees(step.text, written.text, context, supplied)
  if (step.attachment, written.attachment)
      is (some(:data_table(rows)), some(:data_table(originals))) {
    rows_agree(rows, originals, context, supplied)
  }

  if (step.attachment, written.attachment)
      is (some(:text_block(block)), some(:text_block(original))) {
    text_agrees(block.media_type, original.media_type, context, supplied)
    text_agrees(block.text, original.text, context, supplied)
  }
}

proof fn steps_agree(
  steps: [cases.Step],
  start: Int,
  written: [Step],
  context: Context,
  supplied: Values,
) {
  require expansion.has_steps_at(steps, start, written, context, supplied)
  claim is_measured(
    written.sum(step => step_size(step, setting_of(context, supplied))),
    steps[start..start + written.size].sum(step => size_rules.held_by_step(step))
      - filling(written.flat_map(step => size_rules.names_in_step(step)), context, supplied),
  )

  if written.size > 0 {
    last = written.size - 1
    steps_agree(steps, start, written[..last], context, supplied)
    step_agrees(steps[start + last], written[last], context, supplied)
  }
}

spec fn scope_size(scope: Scope, supplied: Values) -> Int {
  group_size(scope.feature, supplied)
    + if scope.rule is some(rule) { group_size(rule, supplied) } else { 0 }
}

proof fn case_agrees(
  case: Case,
  scope: Scope,
  scenario: Scenario,
  context: Context,
  example_tags: [Tag],
  supplied: Values,
) {
  require expansion.is_case_of(case, scope, scenario, context, example_tags, supplied)
  claim is_measured(
    scope_size(scope, supplied)
      + scenario_size(scenario, setting_of(context, supplied))
      + tags_size(example_tags),
    size_rules.held_size(case)
      - (if case.example is some(example) { size_rules.held_by_example(example) } else { 0 })
      - filling(size_rules.names_in_scenario(scenario), context, supplied)
      + 100 * size_rules.background_fills(scope, supplied),
  )

  rule_steps = if scope.rule is some(rule) { rule.background } else { [] }
  rule_start = scope.feature.background.size
  own_start = rule_start + rule_steps.size
  text_agrees(case.name, scenario.name, context, supplied)
  steps_agree(case.steps, 0, scope.feature.background, :background, supplied)
  steps_agree(case.steps, rule_start, rule_steps, :background, supplied)
  steps_agree(case.steps, own_start, scenario.steps, context, supplied)
  prove identical(
    case.steps,
    case.steps[..rule_start] + case.steps[rule_start..own_start] + case.steps[own_start..],
  )
}

// The bytes of a row's values, once for each time that a column is among the names.
spec fn filled_bytes(names: [Text], columns: [Text], cells: [Text], end: Int) -> Int {
  require end <= columns.size and end <= cells.size
  claim result >= 0

  if end <= 0 { return 0 }
  filled_bytes(names, columns, cells, end - 1)
    + names.count_of(columns[end - 1]) * cells[end - 1].size
}

// Adding up by columns gives the same as adding up by placeholders.
proof fn columns_agree(names: [Text], row_values: Values, header: Row, row: Row, supplied: Values) {
  require expansion.are_values_of(row_values, header, row)
  require every later, name in header.cells { not header.cells[..later].has(name) }
  claim filled_bytes(names, header.cells, row.cells, row.cells.size)
      + supplied_bytes(names, header.cells, supplied)
    == names.sum(name => filled_size(name, row_values, supplied))

  if names.last() is some(name) {
    columns_agree(names[..names.size - 1], row_values, header, row, supplied)
    one_more_name(names[..names.size - 1], name, row_values, header, row, row.cells.size)
  }
}

proof fn one_more_name(
  names: [Text],
  name: Text,
  row_values: Values,
  header: Row,
  row: Row,
  end: Int,
) {
  require expansion.are_values_of(row_values, header, row), 0 <= end <= row.cells.size
  require every later, column in header.cells { not header.cells[..later].has(column) }
  claim filled_bytes(names + [name], header.cells, row.cells, end)
    == filled_bytes(names, header.cells, row.cells, end)
      + if header.cells[..end].has(name) { value_size(name, row_values) } else { 0 }

  if end > 0 { one_more_name(names, name, row_values, header, row, end - 1) }
}

proof fn one_more_column(names: [Text], columns: [Text], column: Text, supplied: Values) {
  require not columns.has(column)
  claim supplied_bytes(names, columns + [column], supplied)
    == supplied_bytes(names, columns, supplied)
      - names.count_of(column) * value_size(column, supplied)

  if names.size > 0 {
    one_more_column(names[..names.size - 1], columns, column, supplied)
  }
}

proof fn entries_agree(row_values: Values, header: Row, row: Row, end: Int) {
  require expansion.are_values_of(row_values, header, row), 0 <= end <= row.cells.size
  claim row_values.entry_list()[..end].sum(entry => 100 + entry.key.size + entry.value.size)
    == header.cells[..end].sum(name => 100 + name.size) + row.cells[..end].sum(cell => cell.size)

  if end > 0 { entries_agree(row_values, header, row, end - 1) }
}

spec fn is_measure_of(measure: Measure, origin: Origin, supplied: Values) -> Bool {
  opaque

  every case: Case {
    if expansion.comes_from(case, origin, supplied) {
      measure.position == cases.source_of(case)
        and is_measured(
          measure.size,
          size_rules.held_size(case) + 100 * size_rules.fill_count(origin, supplied),
        )
    }
  }
}

spec fn are_measures_of(all: [Measure], origins: [Origin], supplied: Values) -> Bool {
  all.size == origins.size
    and every index, measure in all { is_measure_of(measure, origins[index], supplied) }
}

proof fn plain_is_measured(measure: Measure, scope: Scope, scenario: Scenario, supplied: Values) {
  require measure.position == scenario.position
  require is_measured(
    measure.size,
    scope_size(scope, supplied) + scenario_size(scenario, :outside_outline(supplied)),
  )
  claim is_measure_of(measure, :plain(scope, scenario), supplied)

  prove every case: Case {
    if expansion.comes_from(case, :plain(scope, scenario), supplied) {
      is_measured(
        measure.size,
        size_rules.held_size(case) + 100 * size_rules.fill_count(:plain(scope, scenario), supplied),
      )
    }
  } by {
    case_agrees(case, scope, scenario, :scenario, [], supplied)
  }
}

spec fn weighted_size(cells: [Text], copies: [Amount], end: Int) -> Int {
  claim result >= 0

  if not 0 < end <= min(cells.size, copies.size) { return 0 }
  weighted_size(cells, copies, end - 1) + copies[end - 1] * cells[end - 1].size
}

proof fn copies_agree(names: [Text], columns: [Text], cells: [Text], copies: [Amount], end: Int) {
  require columns.size == cells.size, copies.size == cells.size, 0 <= end <= cells.size
  require every index, column in columns { copies[index] == 1 + names.count_of(column) }
  claim weighted_size(cells, copies, end)
    == cells[..end].sum(cell => cell.size) + filled_bytes(names, columns, cells, end)

  if end > 0 { copies_agree(names, columns, cells, copies, end - 1) }
}

proof fn row_is_measured(
  measure: Measure,
  scope: Scope,
  outline: Scenario,
  examples: Examples,
  row: Row,
  copies: [Amount],
  supplied: Values,
) {
  require copies.size == row.cells.size
  require every index, column in examples.header.cells {
    copies.get(index) == 1 + size_rules.names_in_scenario(outline).count_of(column)
  }

  require measure.position == row.position, row.cells.size == examples.header.cells.size
  require is_measured(
    measure.size,
    scope_size(scope, supplied)
      + scenario_size(outline, :outline)
      + supplied_bytes(size_rules.names_in_scenario(outline), examples.header.cells, supplied)
      + examples_size(examples)
      + weighted_size(row.cells, copies, row.cells.size),
  )
  claim is_measure_of(measure, :row(scope, outline, examples, row), supplied)

  spec names = size_rules.names_in_scenario(outline)
  copies_agree(names, examples.header.cells, row.cells, copies, row.cells.size)
  prove every case: Case {
    if expansion.comes_from(case, :row(scope, outline, examples, row), supplied) {
      is_measured(
        measure.size,
        size_rules.held_size(case)
          + 100 * (size_rules.background_fills(scope, supplied) + names.size),
      )
    }
  } by {
    if case.example is some(example) {
      case_agrees(case, scope, outline, :outline(example), examples.tags, supplied)
      columns_agree(names, example.values, examples.header, row, supplied)
      entries_agree(example.values, examples.header, row, row.cells.size)
    }
  }
}

proof fn totals_agree(
  measures: [Measure],
  all: [Case],
  origins: [Origin],
  end: Int,
  supplied: Values,
) {
  require are_measures_of(measures, origins, supplied),
    expansion.are_cases_of(all, origins, supplied),
    0 <= end <= all.size
  claim is_measured(
    measures[..end].sum(measure => measure.size),
    size_rules.total_size(all[..end], origins[..end], supplied),
  )

  if end > 0 {
    totals_agree(measures, all, origins, end - 1, supplied)
    prove is_measure_of(measures[end - 1], origins[end - 1], supplied)
      and expansion.comes_from(all[end - 1], origins[end - 1], supplied)
  }
}

proof fn all_fit(measures: [Measure], origins: [Origin], limit: Limit, supplied: Values) {
  require are_measures_of(measures, origins, supplied)
  require measures.sum(measure => measure.size) <= limit
  claim size_rules.would_fit(origins, limit, supplied)

  prove every all: List<Case> {
    if expansion.are_cases_of(all, origins, supplied) {
      size_rules.is_within(all, origins, limit, supplied)
    }
  } by {
    totals_agree(measures, all, origins, all.size, supplied)
  }
}

proof fn first_goes_over(
  measures: [Measure],
  index: Int,
  origins: [Origin],
  limit: Limit,
  supplied: Values,
) {
  require are_measures_of(measures, origins, supplied), 0 <= index < measures.size
  require measures[..index].sum(measure => measure.size)
    <= limit
    < measures[..index + 1].sum(measure => measure.size)
  claim size_rules.would_go_over_at(measures[index].position, origins, limit, supplied)

  prove every all: List<Case> {
    if expansion.are_cases_of(all, origins, supplied) {
      size_rules.is_first_over(index, all, origins, limit, supplied)
        and cases.source_of(all[index]) == measures[index].position
        and not size_rules.is_within(all, origins, limit, supplied)
    }
  } by {
    // The totals before this case, after it and after the last.
    totals_agree(measures, all, origins, index, supplied)
    totals_agree(measures, all, origins, index + 1, supplied)
    totals_agree(measures, all, origins, all.size, supplied)
  }
}
