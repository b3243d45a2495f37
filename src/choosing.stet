// Cuts a file's syntax tree down to the cases that a caller chose, before any is measured or built.
//
// The expression is worked out once for each plain scenario and each table of examples, on just the
// tags that it names. So the work is at most the file's length times the expression's.

part proofs/choosing

import ./cases { Case, Row, Tag }
import ./errors { Error }
import ./expansion { Origin, Scope }
import ./size_rules
import ./source { Position }
import ./syntax { Examples, Feature, Group, Scenario }
import ./tag_expressions { TagExpression }
import ./templates { Values }

// What the caller asked for.
pub data Criteria {
  expression: read TagExpression,
  owners: Set<Int>,  // The lines of the headings and rows that were chosen. Empty means all.
}

pub spec fn Criteria.are_met_by(self, origin: Origin) -> Bool {
  @expression.holds_for(expansion.tags_of(origin)) and @lists_one_of(lines_of(origin))
}

spec fn Criteria.lists_one_of(self, lines: [Int]) -> Bool {
  @owners.is_empty() or any line in lines { @owners.has(line) }
}

// The lines of the headings that enclose a case, and of its row.
pub spec fn lines_of(origin: Origin) -> [Int] {
  match origin {
    :plain(scope, scenario) => lines_of_scope(scope) + [scenario.position.line]
    :row(scope, outline, examples, row) =>
      lines_of_scope(scope) + [outline.position.line, examples.position.line, row.position.line]
  }
}

spec fn lines_of_scope(scope: Scope) -> [Int] {
  [scope.feature.position.line] + if scope.rule is some(rule) { [rule.position.line] } else { [] }
}

// What a heading and those that enclose it give to every case below.
data Inherited {
  tags: Set<Text> = Set(),  // Only those that the expression names.
  is_listed: Bool,          // Whether the list of lines chooses every case of one of the headings.
}

pub fn keep_chosen(feature: Feature, criteria: Criteria) -> Feature {
  claim criteria.are_kept(
    expansion.origins_in_feature(result),
    expansion.origins_in_feature(feature),
  )
  claim every error: Error, supplied: Values {
    if expansion.is_mistake_in(result, error, supplied) {
      expansion.is_mistake_in(feature, error, supplied)
    }
  }

  top = feature.top
  shared =
    criteria.inherit(Inherited { is_listed: criteria.owners.is_empty() }, top.tags, top.position)
  kept_top = criteria.keep_in_group(proof_only(Scope { feature: top, rule: none }), shared, top)
  proof scope_is_replaced(
    Scope { feature: kept_top, rule: none },
    Scope { feature: top, rule: none },
    kept_top.scenarios,
  )

  var rules = List<Group>()
  for index, rule in feature.rules {
    invariant criteria.are_kept(
      expansion.origins_in_rules(kept_top, rules),
      expansion.origins_in_rules(top, feature.rules[..index]),
    )
    invariant every error: Error, supplied: Values {
      every each in rules {
        if expansion.is_group_blamed(
          Scope { feature: kept_top, rule: each },
          each.scenarios,
          error,
          supplied,
        ) {
          expansion.is_mistake_in(feature, error, supplied)
        }
      }
    }

    inherited = criteria.inherit(shared, rule.tags, rule.position)
    kept = criteria.keep_in_group(proof_only(Scope { feature: top, rule }), inherited, rule)
    proof scope_is_replaced(
      Scope { feature: kept_top, rule: kept },
      Scope { feature: top, rule },
      kept.scenarios,
    )
    rules.push(kept)
  }

  Feature { top: kept_top, rules }
}

fn Criteria.inherit(self, outer: Inherited, tags: [Tag], position: Position) -> Inherited {
  claim result.is_listed == (outer.is_listed or @owners.has(position.line))
  claim every name: Text {
    result.tags.has(name)
      == (outer.tags.has(name)
        or (@expression.tags.has(name) and any tag in tags { tag.name == name }))
  }

  var present = copy outer.tags
  for tag in tags {
    if @expression.tags.has(tag.name) { present.add(tag.name) }
  }

  Inherited { tags: present, is_listed: outer.is_listed or @owners.has(position.line) }
}

fn Criteria.keep_in_group(
  self,
  scope: ProofOnly<Scope>,
  inherited: Inherited,
  group: Group,
) -> Group {
  proved require @is_inherited(inherited, expansion.tags_of_scope(scope), lines_of_scope(scope))
  claim identical(without_scenarios(result), without_scenarios(group))
  claim @are_kept(
    expansion.origins_in_group(scope, result.scenarios),
    expansion.origins_in_group(scope, group.scenarios),
  )
  claim every error: Error, supplied: Values {
    if expansion.is_group_blamed(scope, result.scenarios, error, supplied) {
      expansion.is_group_blamed(scope, group.scenarios, error, supplied)
    }
  }

  var scenarios = List<Scenario>()
  for index, scenario in group.scenarios {
    invariant @are_kept(
      expansion.origins_in_group(scope, scenarios),
      expansion.origins_in_group(scope, group.scenarios[..index]),
    )
    invariant every error: Error, supplied: Values {
      if expansion.is_group_blamed(scope, scenarios, error, supplied) {
        expansion.is_group_blamed(scope, group.scenarios, error, supplied)
      }
    }

    if @keep_scenario(scope, inherited, scenario) is some(kept) { scenarios.push(kept) }
  }

  Group { ..group, scenarios }
}

fn Criteria.keep_scenario(
  self,
  scope: ProofOnly<Scope>,
  outer: Inherited,
  scenario: Scenario,
) -> Scenario? {
  proved require @is_inherited(outer, expansion.tags_of_scope(scope), lines_of_scope(scope))
  claim @are_kept(
    if result is some(kept) { expansion.origins_in_scenario(scope, kept) } else { [] },
    expansion.origins_in_scenario(scope, scenario),
  )
  claim every error: Error, supplied: Values {
    if result is some(kept) and expansion.is_scenario_blamed(scope, kept, error, supplied) {
      expansion.is_scenario_blamed(scope, scenario, error, supplied)
    }
  }

  inherited = @inherit(outer, scenario.tags, scenario.position)
  if scenario.examples.is_empty() {
    proof tag_expressions.other_tags_are_ignored(
      @expression,
      inherited.tags,
      expansion.tags_of(:plain(scope, scenario)),
    )
    is_chosen = inherited.is_listed and @expression.is_true_of(inherited.tags)
    return if is_chosen { scenario } else { none }
  }

  var tables = List<Examples>()
  for index, examples in scenario.examples {
    invariant @are_kept(
      expansion.origins_in_outline(scope, scenario, tables),
      expansion.origins_in_outline(scope, scenario, scenario.examples[..index]),
    )

    // A kept table lacks no column that the outline's tables all had, so it has no new mistake.
    invariant every kept in tables {
      any each in scenario.examples { each.header == kept.header }
    }

    if @keep_examples(scope, proof_only(scenario), inherited, examples) is some(kept) {
      tables.push(kept)
    }
  }

  // An outline that was left with no tables would be taken for a plain scenario.
  if tables.is_empty() { return none }
  outline = Scenario { ..scenario, examples: tables }
  proof outline_is_replaced(scope, outline, scope, scenario, outline.examples)
  outline
}

fn Criteria.keep_examples(
  self,
  scope: ProofOnly<Scope>,
  outline: ProofOnly<Scenario>,
  outer: Inherited,
  examples: Examples,
) -> Examples? {
  proved require @is_inherited(
    outer,
    expansion.tags_of_scope(scope) + outline.tags,
    lines_of_scope(scope) + [outline.position.line],
  )
  claim @are_kept(
    if result is some(kept) { expansion.origins_in_table(scope, outline, kept) } else { [] },
    expansion.origins_in_table(scope, outline, examples),
  )
  claim if result is some(kept) { kept.header == examples.header }

  inherited = @inherit(outer, examples.tags, examples.position)
  proof tag_expressions.other_tags_are_ignored(
    @expression,
    inherited.tags,
    expansion.tags_of_scope(scope) + outline.tags + examples.tags,
  )
  spec is_true =
    @expression.holds_for(expansion.tags_of_scope(scope) + outline.tags + examples.tags)
  prove every row in examples.rows {
    @are_met_by(:row(scope, outline, examples, row))
      == (is_true and (inherited.is_listed or @owners.has(row.position.line)))
  }

  if not @expression.is_true_of(inherited.tags) { return none }
  if inherited.is_listed { return examples }
  kept = examples.with_rows_on(@owners)
  proof rows_are_filtered(self, scope, outline, examples, examples.rows)
  kept
}
