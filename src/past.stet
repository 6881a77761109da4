// The register as it stood in the past. Nothing in it is ever replaced, so that's just the part
// that had been signed by then.
part past_proof

import ../share/recipe { Recipe }
import ./register { Bottle, Entry, Register }
import ./soundness { is_sound }

// Calls `look` with the register as it was just before `cutoff`, or as it is if that's none.
pub fn read<T: Owned, E>(book: Register, cutoff: Moment?, look: fn(Register) -> T fails E) -> T
    fails E {
  if cutoff is some(moment) { look(before(book, moment)) } else { look(book) }
}

pub fn before(book: Register, cutoff: Moment) -> Register {
  claim is_past_of(book, cutoff, result)

  var then = Register {}
  for row in book.bottles.all() {
    invariant every number: Int {
      if _rest.rows_left().has(number) {
        then.bottles.row(number) is none
      } else {
        has_past_bottle(book, cutoff, then, number)
      }
    }

    invariant every done: Int {
      every left: Int {
        if book.bottles.row(done) is not none
            and not _rest.rows_left().has(done)
            and _rest.rows_left().has(left) {
          done < left
        }
      }
    }

    history = row.value().history
    later = history.find_where(it => it.signed.at >= cutoff or lacks_source(then, it.recipe))
    if later != 0 {
      then.bottles.insert(row.key(), Bottle { history: history[..(later else history.size)] })
    }
  }

  for row in book.corrections.all() {
    invariant every number: Int {
      if _rest.rows_left().has(number) {
        then.corrections.row(number) is none and then.decisions.row(number) is none
      } else {
        has_past_correction(book, cutoff, then, number)
      }
    }

    (number, correction) = (row.key(), row.value())
    if correction.signed.at >= cutoff or lacks_source(then, correction.recipe) { continue }
    then.corrections.insert(number, correction)
    if book.decisions.get(number) is some(decision) and decision.signed.at < cutoff {
      then.decisions.insert(number, decision)
    }
  }

  for row in book.disposals.all() {
    invariant every key: (Int, Int) {
      if _rest.rows_left().has(key) {
        then.disposals.row(key) is none
      } else {
        has_past_disposal(book, cutoff, then, key)
      }
    }

    if row.value().signed.at < cutoff { then.disposals.insert(row.key(), row.value()) }
  }

  for row in book.amendments.all() {
    invariant every key: (Int, Int) {
      if _rest.rows_left().has(key) {
        then.amendments.row(key) is none
      } else {
        has_past_amendment(book, cutoff, then, key)
      }
    }

    amendment = row.value()
    if amendment.signed.at >= cutoff or lacks_source(then, amendment.recipe) { continue }
    then.amendments.insert(row.key(), amendment)
  }

  then
}

// An earlier release may have dated a dilution before its source, if the server's clock was set
// back. It then counts from its source's date.
fn lacks_source(then: Register, recipe: Recipe) -> Bool {
  recipe.source() is some(source) and not then.bottles.has(source)
}
