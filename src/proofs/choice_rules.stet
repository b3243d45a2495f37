// Carries what's known of the tree that was kept over to the whole file's chosen cases.

part of choice_rules

pub proof fn kept_are_chosen(
  kept: Feature,
  feature: Feature,
  tokens: [Token],
  criteria: Criteria,
  lines: [Int],
  supplied: Values,
) {
  spec all = expansion.origins_in_feature(feature)
  spec feature_line = feature.top.position.line

  require line_owners.are_owners_of(criteria.owners, lines, tokens, feature_line)
  require criteria.are_kept(expansion.origins_in_feature(kept), all)

  claim are_interchangeable(
    expansion.origins_in_feature(kept),
    chosen_origins(feature, tokens, criteria.expression, lines),
    supplied,
  )

  filter_same(
    all,
    origin => criteria.are_met_by(origin),
    origin => is_chosen(origin, tokens, feature_line, criteria.expression, lines),
  )
  alike_are_interchangeable(
    expansion.origins_in_feature(kept),
    chosen_origins(feature, tokens, criteria.expression, lines),
    supplied,
  )
}

spec fn are_interchangeable(one: [Origin], other: [Origin], supplied: Values) -> Bool {
  (every all: List<Case> {
    expansion.are_cases_of(all, one, supplied) == expansion.are_cases_of(all, other, supplied)
  })
    and (every limit: Int {
      if size_rules.would_fit(one, limit, supplied) { size_rules.would_fit(other, limit, supplied) }
    })
    and every limit: Int {
      every position: Position {
        if size_rules.would_go_over_at(position, one, limit, supplied) {
          size_rules.would_go_over_at(position, other, limit, supplied)
        }
      }
    }
}

proof fn alike_are_interchangeable(one: [Origin], other: [Origin], supplied: Values) {
  require choosing.are_alike(one, other)
  claim are_interchangeable(one, other, supplied)

  choosing.give_the_same_cases(one, other, supplied)
  prove every end in 0..=one.size {
    one[..end].sum(origin => size_rules.fill_count(origin, supplied))
      == other[..end].sum(origin => size_rules.fill_count(origin, supplied))
  }

  prove one.sum(origin => size_rules.fill_count(origin, supplied))
    == other.sum(origin => size_rules.fill_count(origin, supplied))
}

// The chosen cases are in the file's order, meet the expression by their own tags, and fit the
// limit.
pub proof fn cases_keep_order_tags_and_limit(
  choice: Choice,
  feature: Feature,
  tokens: [Token],
  tags: TagExpression,
  lines: [Int],
  max_size: Int,
  supplied: Values,
) {
  spec all = expansion.origins_in_feature(feature)
  spec chosen = chosen_origins(feature, tokens, tags, lines)

  require is_choice_from(choice, feature, tokens, tags, lines, max_size, supplied)
  require parse_rules.are_top_to_bottom(parse_rules.tests_from(all))

  claim parse_rules.are_in_order(choice.cases)
  claim every case in choice.cases { tags.holds_for(case.tags) }
  claim choice.cases.sum(case => size_rules.held_size(case)) <= max_size

  prove expansion.are_cases_of(choice.cases, chosen, supplied)
  stay_in_order(all, origin => is_chosen(origin, tokens, feature.top.position.line, tags, lines))
  prove choice.cases.map(case => source_of(case)) == parse_rules.tests_from(chosen)
  prove every index, case in choice.cases { tags.holds_for(case.tags) } by {
    prove is_chosen(chosen[index], tokens, feature.top.position.line, tags, lines)
    has_its_tags(case, chosen[index], supplied)
  }
}

proof fn has_its_tags(case: Case, origin: Origin, supplied: Values) {
  require expansion.comes_from(case, origin, supplied)
  claim identical(case.tags, expansion.tags_of(origin))
}

proof fn stay_in_order(origins: [Origin], is_kept: fn(Origin) -> Bool) {
  spec kept = origins.filter(is_kept)

  require parse_rules.are_top_to_bottom(parse_rules.tests_from(origins))

  claim parse_rules.are_top_to_bottom(parse_rules.tests_from(kept))
  claim if kept.last() is some(one) and origins.last() is some(last) {
    parse_rules.test_from(one).line <= parse_rules.test_from(last).line
  }

  if origins.size > 0 { stay_in_order(origins[..origins.size - 1], is_kept) }
}

// Nothing calls this. Its `about` line gives it to `choosing_changes_no_case` in proved.stet.
pub proof fn are_among_all(
  choice: Choice,
  all: [Case],
  feature: Feature,
  tokens: [Token],
  tags: TagExpression,
  lines: [Int],
  max_size: Int,
  supplied: Values,
) {
  about is_choice_from(choice, feature, tokens, tags, lines, max_size, supplied),
    expansion.is_expansion_of(all, feature, supplied)

  spec origins = expansion.origins_in_feature(feature)
  spec chosen = chosen_origins(feature, tokens, tags, lines)

  require is_choice_from(choice, feature, tokens, tags, lines, max_size, supplied)
  require expansion.is_expansion_of(all, feature, supplied)

  claim choice.cases.size + choice.left_out == all.size
  claim every case in choice.cases { all.has(case) }

  prove every index, case in choice.cases { all.has(case) } by {
    if origins.find_where(origin => identical(origin, chosen[index])) is some(at) {
      expansion.same_origin_same_case(case, all[at], chosen[index], supplied)
    }
  }
}
