// Carries what's known of the tree that was kept over to the whole file's chosen cases.

part of choice_rules

pub proof fn kept_are_chosen(
  kept: Feature,
  feature: Feature,
  tokens: [Token],
  criteria: Criteria,
  lines: [Int],
) {
  spec all = expansion.origins_in_feature(feature)
  spec feature_line = feature.top.position.line

  require line_owners.are_owners_of(criteria.owners, lines, tokens, feature_line)
  require criteria.are_kept(expansion.origins_in_feature(kept), all)

  claim are_interchangeable(
    expansion.origins_in_feature(kept),
    chosen_origins(feature, tokens, criteria.expression, lines),
  )

  filter_same(
    all,
    origin => criteria.are_met_by(origin),
    origin => is_chosen(origin, tokens, feature_line, criteria.expression, lines),
  )
  alike_are_interchangeable(
    expansion.origins_in_feature(kept),
    chosen_origins(feature, tokens, criteria.expression, lines),
  )
}

spec fn are_interchangeable(one: [Origin], other: [Origin]) -> Bool {
  (every all: List<Case> {
    expansion.are_cases_of(all, one) == expansion.are_cases_of(all, other)
  })
    and (every limit: Int {
      if size_rules.would_fit(one, limit) { size_rules.would_fit(other, limit) }
    })
    and every limit: Int {
      every position: Position {
        if size_rules.would_go_over_at(position, one, limit) {
          size_rules.would_go_over_at(position, other, limit)
        }
      }
    }
}

proof fn alike_are_interchangeable(one: [Origin], other: [Origin]) {
  require choosing.are_alike(one, other)
  claim are_interchangeable(one, other)

  choosing.give_the_same_cases(one, other)
  prove every end in 0..=one.size {
    one[..end].sum(origin => size_rules.fill_count(origin))
      == other[..end].sum(origin => size_rules.fill_count(origin))
  }

  prove one.sum(origin => size_rules.fill_count(origin))
    == other.sum(origin => size_rules.fill_count(origin))
}
