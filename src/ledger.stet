// Every way of writing in the register.
import ../share/recipe { Recipe }
import ./mixing
import ./register { Bottle, Entry, Register, Signature }

// Returns the new bottle's number.
pub fn record(edit book: Register, recipe: Recipe, signed: Signature) -> Int {
  number = book.bottles.size() + 1
  contents = mixing.contents_of(book, number, recipe)
  book.bottles.insert(number, Bottle { history: [Entry { recipe, contents, signed }] })
  number
}
