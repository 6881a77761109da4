// Amending a proposal that's waiting.
import calls { Seen }
import server/backend { Tx, User }
import ../share/recipe { Recipe }
import ./dating
import ./ledger
import ./register { Note }
import ./state { State }

// `seen_count` is how many amendments the proposal had when the form was opened.
export mutation amend(
  user: User,
  edit db: State,
  edit tx: Tx,
  number: Int,
  seen_count: Seen<Int>,
  recipe: Recipe,
  note: Note,
) {
  signed = db.sign_amendment(tx, number)
  edit book = db.book_to_write(user)

  // These refusals come first, since opening the form again wouldn't get past them.
  ledger.check_amendable(book, number)
  seen_count.check_unchanged(
    book.amendments.count_under(number),
    message: "Not amended: the proposal has been amended since you opened this form.",
  )

  entered = book.bottle(book.correction(number).bottle).latest().recipe
  dating.check_not_moved_ahead(entered, recipe, tx.now)
  ledger.amend(edit book, number, recipe, note, signed)
}
