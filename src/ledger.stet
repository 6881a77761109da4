// Every way of writing in the register.
import calls
import ../share/recipe { Recipe }
import ./mixing
import ./register { Bottle, Correction, Entry, Reason, Register, Signature }

// Returns the new bottle's number.
pub fn record(edit book: Register, typed: Recipe, signed: Signature) -> Int {
  recipe = typed.trimmed()
  number = book.bottles.size() + 1
  contents = mixing.contents_of(book, number, recipe)
  book.bottles.insert(number, Bottle { history: [Entry { recipe, contents, signed }] })
  number
}

// Returns the new correction's number.
pub fn propose(
  edit book: Register,
  bottle: Int,
  typed: Recipe,
  reason: Reason,
  signed: Signature,
) -> Int {
  recipe = typed.trimmed()
  check_proposal(book, bottle, recipe)
  number = book.corrections.size() + 1
  version = book.bottle(bottle).version()
  book.corrections.insert(number, Correction { bottle, version, recipe, reason, signed })
  number
}

pub fn check_proposal(book: Register, bottle: Int, recipe: Recipe) {
  if recipe == book.bottle(bottle).latest().recipe {
    fail calls.invalid("Nothing has been changed yet.")
  }

  _ = mixing.contents_of(book, bottle, recipe)
}
