// Recording a bottle.
import server/backend { Tx, User }
import ../share/recipe { Recipe }
import ./ledger
import ./state { State }

// Returns the new bottle's number.
export mutation record(user: User, edit db: State, edit tx: Tx, recipe: Recipe) -> Int {
  signed = db.signature(tx)
  edit book = db.book_to_write(user)
  ledger.record(edit book, recipe, signed)
}
