// Dilutions whose dates don't fit their source's. The mark "Check dates" is never saved, since a
// correction to the source can bring it or lift it without giving the dilution an entry.
part clashes_proof

import ../share/codes
import ../share/recipe { Day, Recipe }
import ../share/shelf_life { day_text }
import ./cascade
import ./register { Contents, Register }
import ./soundness

// The days between which a bottle could have been diluted.
data Span { first: Day?, last: Day? }

fn Span.excludes(self, day: Day?) -> Bool { is_before(day, @first) or is_before(@last, day) }

// A missing date clashes with nothing.
fn is_before(one: Day?, other: Day?) -> Bool {
  one is some(earlier) and other is some(later) and earlier < later
}

fn span_of(book: Register, source: Int) -> Span {
  found = book.bottles.read(source, bottle => {
    Span { first: bottle.latest().recipe.prepared_on, last: bottle.latest().contents.expiry }
  })

  found else panic("a source is recorded before its dilutions")
}

pub fn has_clash(book: Register, recipe: Recipe) -> Bool {
  claim result == soundness.is_clashing(book, recipe)

  recipe.source() is some(source) and span_of(book, source).excludes(recipe.prepared_on)
}

// Says how a recipe clashes, with both dates. It can be both too early and too late, if its source
// was prepared after that had expired.
pub fn explanation(book: Register, recipe: Recipe) -> Text? {
  claim (result is not none) == soundness.is_clashing(book, recipe)

  if not has_clash(book, recipe) { return none }
  (source, day) = (try recipe.source(), try recipe.prepared_on)
  (span, code) = (span_of(book, source), codes.bottle(source))
  var reasons = List<Text>()
  if span.first is some(first) and day < first {
    reasons.push("before {code} was prepared on {day_text(first)}")
  }

  if span.last is some(last) and last < day {
    reasons.push("after {code}'s expiry on {day_text(last)}")
  }

  "“Prepared on” is {day_text(day)}, which is {reasons.join(", and ")}."
}

// Returns the bottles that would gain the mark if bottle `corrected` had this recipe.
pub fn gained(book: Register, corrected: Int, recipe: Recipe) -> List<Int> {
  claim if soundness.is_in_order(book) and book.bottles.row(corrected) is not none {
    succeeds == soundness.is_possible(book, corrected, recipe)
  }

  claim if succeeds and soundness.is_sound(book) {
    lists_gains(result, book, corrected, recipe, cascade.plan(book, corrected, recipe))
  }

  changes = cascade.plan(book, corrected, recipe)
  numbers = book.bottles.all().keys()
  var found = List<Int>()
  for done, number in numbers {
    invariant if soundness.is_sound(book) {
      every it: Int {
        found.has(it) == (numbers[..done].has(it) and is_gain(book, corrected, recipe, changes, it))
      }
    }

    if gains(book, corrected, recipe, changes, number) { found.push(number) }
  }

  found
}

fn gains(
  book: Register,
  corrected: Int,
  recipe: Recipe,
  changes: Map<Int, Contents>,
  number: Int,
) -> Bool {
  claim if book.bottles.row(number) is not none { succeeds }
  claim if succeeds
      and soundness.is_sound(book)
      and (if recipe.source() is some(source) { source < corrected })
      and changes.has(corrected)
      and every other, _ in changes { other >= corrected } {
    result == is_gain(book, corrected, recipe, changes, number)
  }

  if number < corrected { return false }
  entered = book.bottle(number).latest().recipe
  if number == corrected {
    return has_clash(book, recipe) and not has_clash(book, entered)
  }

  source = entered.source() else return false
  contents = changes.get(source) else return false
  was = span_of(book, source)
  now = Span {
    first: if source == corrected { recipe.prepared_on } else { was.first },
    last: contents.expiry,
  }

  now.excludes(entered.prepared_on) and not was.excludes(entered.prepared_on)
}
