// What the cascade's claims mean, and why applying a plan leaves every bottle right.
part of cascade

// A bottle follows its source if that's among the changes, and is otherwise left alone.
pub spec fn keeps_up(
  book: Register,
  number: Int,
  changes: Map<Int, Contents>,
  own_change: Contents?,
) -> Bool {
  if book.bottles.row(number) is some(bottle)
      and bottle.latest().recipe.source() is some(source)
      and changes.get(source) is some(changed) {
    soundness.is_diluted(bottle.latest().recipe, changed, own_change else bottle.latest().contents)
  } else {
    own_change is none
  }
}

// These contents are new to the bottle, and its source is among the changes.
pub spec fn is_inherited(
  book: Register,
  number: Int,
  changes: Map<Int, Contents>,
  contents: Contents,
) -> Bool {
  book.bottles.row(number) is some(bottle)
    and contents != bottle.latest().contents
    and bottle.latest().recipe.source() is some(source)
    and source < number
    and changes.has(source)
}

pub spec fn is_applied(
  before: Register,
  after: Register,
  correction: Correction,
  changes: Map<Int, Contents>,
) -> Bool {
  every number: Int {
    is_entered(before, after, correction, number, changes.get(number))
  }
}

// Whether a bottle has been given this change, or left alone if there's none.
pub spec fn is_entered(
  before: Register,
  after: Register,
  correction: Correction,
  number: Int,
  change: Contents?,
) -> Bool {
  contents = change else return identical(after.bottles.row(number), before.bottles.row(number))
  before.bottles.row(number) is some(was)
    and after.bottles.row(number) is some(now)
    and now.history.size == was.history.size + 1
    and now.latest().contents == contents
    and now.latest().recipe
      == if number == correction.bottle { correction.recipe } else { was.latest().recipe }
}

proof fn stays_sound(
  before: Register,
  after: Register,
  correction: Correction,
  changes: Map<Int, Contents>,
  number: Int,
) {
  require soundness.is_sound(before) and after.bottles.size() == before.bottles.size()
  require changes.get(correction.bottle) is some(first)
    and soundness.follows(before, correction.bottle, correction.recipe, first)
  require every other, _ in changes { other >= correction.bottle }
  require every other: Int {
    other == correction.bottle or keeps_up(before, other, changes, changes.get(other))
  }

  require every other: Int {
    is_entered(before, after, correction, other, changes.get(other))
  }

  claim soundness.is_sound_at(after, number)

  // The bottle was right before. If its source has changed, `keeps_up` says that it has followed.
  prove is_entered(before, after, correction, number, changes.get(number))
  prove soundness.is_sound_at(before, number)
}
