// How far an expression has been worked out, and lemmas about that.

part of tag_expressions

spec fn depth_after(words: [Word]) -> Int {
  words.count(word => word is :open) - words.count(word => word is :close)
}

spec fn never_closes_too_many(words: [Word]) -> Bool {
  every end in 0..=words.size { depth_after(words[..end]) >= 0 }
}

spec data Progress { level: Level, outer: List<Level> }

spec fn progress_after(words: [Word], names: [Text]) -> Progress {
  word = words.last() else return Progress { level: Level {}, outer: [] }
  advance(progress_after(words[..words.size - 1], names), word, names)
}

spec fn advance(before: Progress, word: Word, names: [Text]) -> Progress {
  level = before.level
  outer = before.outer
  match word {
    :tag(name) => Progress { level: level.with_operand(names.has(name)), outer }
    :not_word => Progress { level: Level { ..level, is_negated: not level.is_negated }, outer }
    :and_word => before
    :or_word => Progress { level: Level { has_true_term: level.is_true() }, outer }
    :open => Progress { level: Level {}, outer: outer + [level] }
    :close => if outer.last() is some(around) {
      Progress { level: around.with_operand(level.is_true()), outer: outer[..outer.size - 1] }
    } else {
      before
    }
  }
}

spec fn is_true_with(words: [Word], names: [Text]) -> Bool {
  progress_after(words, names).level.is_true()
}

pub proof fn other_tags_are_ignored(expression: TagExpression, present: Set<Text>, tags: [Tag]) {
  require expression.sees_the_same(present, tags)
  claim is_true_with(expression.words, present.keys()) == expression.holds_for(tags)

  spec names = tags.map(tag => tag.name)
  prove every word in expression.words {
    if word is :tag(name) { present.keys().has(name) == names.has(name) }
  } by {
    if word is :tag(name) { prove expression.tags.has(name) }
  }

  same_progress(expression.words, present.keys(), tags.map(tag => tag.name))
}

proof fn same_progress(words: [Word], one: [Text], other: [Text]) {
  require every word in words {
    if word is :tag(name) { one.has(name) == other.has(name) }
  }

  claim identical(progress_after(words, one), progress_after(words, other))

  if words.size > 0 { same_progress(words[..words.size - 1], one, other) }
}

proof fn reads_word(before: [Word], word: Word, names: [Text]) {
  claim identical(
    progress_after(before + [word], names),
    advance(progress_after(before, names), word, names),
  )
}

// A formula acts as one operand wherever its operator binds tightly enough.
spec fn is_read(start: Progress, end: Progress, formula: Formula, value: Bool) -> Bool {
  identical(end.outer, start.outer) and match formula {
    :either(_, _) => start.level.is_negated
      or not start.level.is_term_true
      or end.level.is_true() == (start.level.has_true_term or value)
    :both(_, _) => start.level.is_negated or end.level == start.level.with_operand(value)
    else => end.level == start.level.with_operand(value)
  }
}

proof fn reads_formula(before: [Word], formula: Formula, tags: [Tag]) {
  spec names = tags.map(tag => tag.name)

  require formula.has_its_brackets()

  claim is_read(
    progress_after(before, names),
    progress_after(before + formula.words(), names),
    formula,
    formula.is_true(tags),
  )

  match formula {
    :tag(name) => reads_word(before, :tag(name), names)
    :negation(operand) => reads_formula(before + [Word.not_word], operand, tags)
    :both(left, right) => {
      reads_formula(before, left, tags)
      reads_formula(before + left.words() + [Word.and_word], right, tags)
    }
    :either(left, right) => {
      reads_formula(before, left, tags)
      reads_formula(before + left.words() + [Word.or_word], right, tags)
    }
    :brackets(inner) => reads_formula(before + [Word.open], inner, tags)
  }
}
