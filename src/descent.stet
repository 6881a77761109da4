// What it means for a correction to reach only its own bottle's descendants, and for an expiry to
// bind them all. Only proofs use this.
import ./register { Register }
import ./soundness

// Whether a change has given this bottle a new entry that names correction `cause`.
pub spec fn is_reached(before: Register, after: Register, number: Int, cause: Int) -> Bool {
  before.bottles.row(number) is some(was)
    and after.bottles.row(number) is some(now)
    and now.history.size > was.history.size
    and now.latest().correction == cause
}

// Each bottle that a correction reaches is its own, or has been given new contents by its source.
pub spec fn is_all_handed_down(before: Register, after: Register) -> Bool {
  every number: Int {
    every cause: Int { is_handed_down(before, after, number, cause) }
  }
}

pub spec fn is_handed_down(before: Register, after: Register, number: Int, cause: Int) -> Bool {
  if not is_reached(before, after, number, cause) { return true }
  if before.corrections.row(cause)?.bottle == number { return true }
  before.bottles.row(number) is some(was)
    and after.bottles.row(number) is some(now)
    and now.latest().contents != was.latest().contents
    and now.latest().recipe.source() is some(source)
    and source < number
    and is_reached(before, after, source, cause)
}

// Whether a bottle is `ancestor`, or descends from it.
pub spec fn comes_from(book: Register, number: Int, ancestor: Int) -> Bool {
  decreases max(number, 0)

  number == ancestor
    or (book.bottles.row(number)?.latest().recipe.source() is some(source)
      and 0 < source < number
      and comes_from(book, source, ancestor))
}

// The rule looks back one generation. Over all of them, an entry never names a false ancestor.
pub proof fn names_true_ancestor(before: Register, after: Register, number: Int, cause: Int) {
  require soundness.is_sound(after) and is_reached(before, after, number, cause)
  require is_all_handed_down(before, after)
  decreases max(number, 0)

  claim before.corrections.row(cause) is some(correction)
    and comes_from(after, number, correction.bottle)

  if before.corrections.row(cause)?.bottle != number
      and after.bottles.row(number)?.latest().recipe.source() is some(source) {
    names_true_ancestor(before, after, source, cause)
  }
}

// However far back an ancestor is, no bottle expires later than it does.
pub proof fn never_outlasts_ancestor(book: Register, number: Int, ancestor: Int) {
  require soundness.is_sound(book) and comes_from(book, number, ancestor)
  decreases max(number, 0)

  claim if book.bottles.row(ancestor)?.latest().contents.expiry is some(last) {
    book.bottles.row(number)?.latest().contents.expiry is some(day) and day <= last
  }

  if number != ancestor and book.bottles.row(number)?.latest().recipe.source() is some(source) {
    never_outlasts_ancestor(book, source, ancestor)
  }
}
