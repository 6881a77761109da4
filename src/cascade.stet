// Carrying a correction down to a bottle's descendants. The preview and the approval use the same
// plan, so they agree.
part cascade_proof

import server/store
import ../share/recipe { Recipe }
import ./descent
import ./mixing
import ./register { Contents, Correction, Entry, Register, Signature }
import ./soundness

// Returns what each bottle would hold if bottle `corrected` had this recipe. That bottle comes
// first, followed by each descendant whose contents would change, in the order of their numbers.
pub fn plan(book: Register, corrected: Int, recipe: Recipe) -> Map<Int, Contents> {
  claim if succeeds {
    result.get(corrected) is some(first) and soundness.follows(book, corrected, recipe, first)
  }

  claim if succeeds {
    every number, contents in result {
      number == corrected or (number > corrected and is_inherited(book, number, result, contents))
    }
  }

  claim if succeeds and soundness.is_sound(book) {
    every number: Int {
      number == corrected or keeps_up(book, number, result, result.get(number))
    }
  }

  claim if soundness.is_in_order(book) {
    succeeds == soundness.is_possible(book, corrected, recipe)
  }

  var changes = Map<Int, Contents>()
  changes[corrected] = mixing.contents_of(book, corrected, recipe)
  if corrected >= book.bottles.size() { return changes }  // The newest bottle has no dilutions.

  // A source has a lower number than its dilutions, so one pass reaches every generation.
  for number in corrected + 1..=book.bottles.size() {
    invariant changes.get(corrected) is some(first)
      and soundness.follows(book, corrected, recipe, first)
    invariant every reached, _ in changes { corrected <= reached < number }
    invariant every reached, contents in changes {
      reached == corrected or is_inherited(book, reached, changes, contents)
    }

    invariant if soundness.is_sound(book) {
      every done in corrected + 1..number { keeps_up(book, done, changes, changes.get(done)) }
    }

    if inherited(book, number, changes) is some(contents) { changes[number] = contents }
  }

  changes
}

// Returns a bottle's new contents, or none if these changes leave it as it is.
fn inherited(book: Register, number: Int, changes: Map<Int, Contents>) -> Contents? {
  claim if succeeds { keeps_up(book, number, changes, result) }
  claim if soundness.has_possible_entries(book, number) { succeeds }

  entry = try book.latest(number)
  :dilution(dilution) = entry.recipe.method else return none
  contents = mixing.diluted(try changes.get(dilution.source), dilution.aliquot, entry.recipe)
  if contents == entry.contents { none } else { contents }
}

// Adds an entry to the corrected bottle, and to each descendant that it changes.
pub fn apply(edit book: Register, number: Int, signed: Signature) {
  // The exception is a guard inside the store, which a proof can't rule out.
  claim never panics except [store.panic_key_has_wrong_type]
  claim if succeeds and soundness.is_sound(old book) { soundness.is_sound(book) }
  claim if soundness.is_in_order(old book) and (old book).corrections.row(number) is not none {
    succeeds and soundness.is_in_order(book)
  }

  // Any bottle that it touches is the corrected one, or gets new contents from its source.
  claim if succeeds {
    every other: Int {
      identical(book.bottles.row(other), (old book).bottles.row(other))
        or (descent.is_reached(old book, book, other, number)
          and descent.is_handed_down(old book, book, other, number))
    }
  }

  // It writes just what the plan says.
  claim if succeeds and (old book).as_amended(number) is some(proposed) {
    is_applied(old book, book, proposed, plan(old book, proposed.bottle, proposed.recipe))
  }

  correction = book.correction(number)
  changes = plan(book, correction.bottle, correction.recipe)
  for reached, contents in changes {
    invariant if soundness.is_in_order(old book) { soundness.is_in_order(book) }
    invariant book.bottles.size() == (old book).bottles.size()
    invariant every other: Int {
      is_entered(
        old book,
        book,
        correction,
        other,
        if _rest.has(other) { none } else { changes.get(other) },
      )
    }

    invariant every other: Int {
      if changes.has(other) and not _rest.has(other) {
        (old book).bottles.row(other) is some(was)
          and book.bottles.row(other) is some(now)
          and now.history.size == was.history.size + 1
          and now.latest().correction == number
      }
    }

    var bottle = book.bottle(reached)
    recipe = if reached == correction.bottle { correction.recipe } else { bottle.latest().recipe }
    bottle.history.push(Entry { recipe, contents, signed, correction: number })
    book.bottles.put(reached, bottle)
  }

  prove every other: Int {
    if soundness.is_sound(old book) { soundness.is_sound_at(book, other) }
  } by {
    if soundness.is_sound(old book) { stays_sound(old book, book, correction, changes, other) }
  }
}
