// What an expression means, in the terms that claims use. None of this is compiled.

part of tag_expressions

// Whether a case with these tags meets the expression.
pub spec fn TagExpression.holds_for(self, tags: [Tag]) -> Bool {
  opaque

  is_true_with(@words, tags.map(tag => tag.name))
}

// Of the tags that the expression names, `present` has just those that are among `tags`.
internal spec fn TagExpression.sees_the_same(self, present: Set<Text>, tags: [Tag]) -> Bool {
  every name: Text {
    if @tags.has(name) {
      present.has(name) == any tag in tags { tag.name == name }
    }
  }
}

// Reading an expression from left to right gives the value that its grammar does.
pub proof fn follows_the_grammar(expression: TagExpression, formula: Formula, tags: [Tag]) {
  require formula.is_written_as(expression)
  claim expression.holds_for(tags) == formula.is_true(tags)

  reads_formula([], formula, tags)
}

pub proof fn blank_is_always_true(tags: [Tag]) { claim blank.holds_for(tags) }

// An expression as a tree. Only claims use it.
pub type Formula =
  | tag(name: Text)
  | negation(Formula)
  | both(Formula, Formula)
  | either(Formula, Formula)
  | brackets(Formula)

pub spec fn Formula.is_true(self, tags: [Tag]) -> Bool {
  match self {
    :tag(name) => any tag in tags { tag.name == name }
    :negation(operand) => not operand.is_true(tags)
    :both(left, right) => left.is_true(tags) and right.is_true(tags)
    :either(left, right) => left.is_true(tags) or right.is_true(tags)
    :brackets(inner) => inner.is_true(tags)
  }
}

pub spec fn Formula.is_written_as(self, expression: TagExpression) -> Bool {
  @has_its_brackets() and identical(expression.words, @words())
}

// `not` binds tightest, then `and`, then `or`, so a looser operand has to be in brackets.
spec fn Formula.has_its_brackets(self) -> Bool {
  match self {
    :tag(_) => true
    :negation(operand) => operand.has_its_brackets() and operand is not :both(_, _) | :either(_, _)
    :both(left, right) => left.has_its_brackets()
      and right.has_its_brackets()
      and left is not :either(_, _)
      and right is not :either(_, _)
    :either(left, right) => left.has_its_brackets() and right.has_its_brackets()
    :brackets(inner) => inner.has_its_brackets()
  }
}

spec fn Formula.words(self) -> [Word] {
  match self {
    :tag(name) => [Word.tag(name)]
    :negation(operand) => [Word.not_word] + operand.words()
    :both(left, right) => left.words() + [Word.and_word] + right.words()
    :either(left, right) => left.words() + [Word.or_word] + right.words()
    :brackets(inner) => [Word.open] + inner.words() + [Word.close]
  }
}
