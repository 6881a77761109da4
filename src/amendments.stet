// Amending a proposal that's waiting.
import calls { Seen }
import server/backend { Tx, User }
import ../share/recipe { Recipe }
import ./dating
import ./ledger
import ./register { Note }
import ./state { State }

// What a proposal now says. `count` is of its amendments, and `why_not` says why it can't have
// more.
pub data Standing { bottle: Int, bottle_name: Text, recipe: Recipe, count: Int, why_not: Text? }

export query standing(user: User, db: State, number: Int) -> Standing {
  book = db.book(user)
  correction = book.correction(number)
  if state.amendment_refusal(user.id, user.role, correction) is some(reason) {
    fail calls.forbidden(reason)
  }

  why_not: Text? = {
    ledger.check_amendable(book, number)
    none
  } catch refusal {
    refusal.message
  }

  Standing {
    bottle: correction.bottle,
    bottle_name: book.bottle(correction.bottle).latest().recipe.name,
    recipe: correction.recipe,
    count: book.amendments.count_under(number),
    why_not,
  }
}

// `seen_count` is how many amendments the proposal had when the form was opened.
export mutation amend(
  user: User,
  edit db: State,
  edit tx: Tx,
  number: Int,
  seen_count: Seen<Int>,
  recipe: Recipe,
  note: Note,
) {
  // What's saved is what was sent, straight after the last amendment that the form had seen.
  claim if succeeds {
    seen_count.value == (old db).book(user).amendments.count_under(number)
      and db.book(user).amendments.row((number, seen_count.value + 1)) is some(saved)
      and (saved.recipe, saved.note) == (recipe.tidied(), note)
  }

  signed = db.sign_amendment(tx, number)
  edit book = db.book_to_write(user)

  // These refusals come first, since opening the form again wouldn't get past them.
  ledger.check_amendable(book, number)
  seen_count.check_unchanged(
    book.amendments.count_under(number),
    message: "Not amended: the proposal has been amended since you opened this form.",
  )

  entered = book.bottle(book.correction(number).bottle).latest().recipe
  dating.check_not_moved_ahead(entered, recipe, tx.now)
  ledger.amend(edit book, number, recipe, note, signed)
}
