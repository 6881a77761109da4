// What it means for a plan to bring the mark "Check dates". `ledger.decide` claims that it does.
part of clashes

pub spec fn lists_gains(
  found: [Int],
  book: Register,
  corrected: Int,
  recipe: Recipe,
  changes: Map<Int, Contents>,
) -> Bool {
  every number: Int {
    found.has(number) == is_gain(book, corrected, recipe, changes, number)
  }
}

// Whether a bottle doesn't clash now, and would once the plan had been applied.
pub spec fn is_gain(
  book: Register,
  corrected: Int,
  recipe: Recipe,
  changes: Map<Int, Contents>,
  number: Int,
) -> Bool {
  bottle = book.bottles.row(number) else return false
  own = if number == corrected { recipe } else { bottle.latest().recipe }
  source = own.source() else return false
  parent = book.bottles.row(source) else return false
  first = if source == corrected { recipe.prepared_on } else { parent.latest().recipe.prepared_on }
  not soundness.is_marked(book, number)
    and Span { first, last: (changes.get(source) else parent.latest().contents).expiry }.excludes(
      own.prepared_on
    )
}
