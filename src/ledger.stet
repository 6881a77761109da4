// Every way of writing in the register.
import calls
import ../share/codes
import ../share/recipe { Recipe }
import ./cascade
import ./clashes
import ./dating
import ./effects { Effect }
import ./mixing
import ./register {
  Act, Amendment, Bottle, Contents, Correction, Decision, Disposal, Entry, Note, Reason, Register,
  Signature,
}
import ./soundness { is_in_order, is_marked, is_sound }
import ./sources
import ./wording

// Returns the new bottle's number.
pub fn record(edit book: Register, typed: Recipe, signed: Signature) -> Int {
  claim if succeeds and is_sound(old book) { is_sound(book) }
  claim if succeeds and is_in_order(old book) { is_in_order(book) }
  claim if succeeds { book.bottles.row(result)?.latest().recipe == typed.tidied() }
  claim succeeds
    == (soundness.is_possible(old book, (old book).bottles.size() + 1, typed)
      and typed.prepared_on is not none
      and not soundness.is_clashing(old book, typed)
      and not (typed.source() is some(source) and (old book).is_discarded(source)))

  recipe = typed.tidied()
  number = book.bottles.size() + 1
  contents = contents_if_recorded(book, recipe)
  book.bottles.insert(number, Bottle { history: [Entry { recipe, contents, signed }] })
  number
}

// Works out what a new bottle would hold, or fails with why it can't be recorded.
pub fn contents_if_recorded(book: Register, recipe: Recipe) -> Contents {
  // `contents_of` raises the objections that hold for a correction too.
  if recipe.source() is some(source) and sources.objection(book, source, none) == :discarded {
    fail sources.Objection.discarded.refusal(source)
  }

  dating.check_given(recipe)
  contents = mixing.contents_of(book, book.bottles.size() + 1, recipe)
  if clashes.explanation(book, recipe) is some(clash) { fail calls.invalid(clash) }
  contents
}

// Returns the new correction's number.
pub fn propose(
  edit book: Register,
  bottle: Int,
  typed: Recipe,
  reason: Reason,
  signed: Signature,
) -> Int {
  claim if succeeds and is_in_order(old book) { is_in_order(book) }
  claim succeeds
    == ((old book).bottles.row(bottle) is some(found)
      and typed.tidied() != found.latest().recipe
      and (typed.prepared_on is not none or found.latest().recipe.prepared_on is none)
      and soundness.is_possible(old book, bottle, typed))
  claim if succeeds {
    book.corrections.row(result) is some(saved)
      and (saved.bottle, saved.recipe, saved.reason) == (bottle, typed.tidied(), reason)
  }

  claim if succeeds and is_in_order(old book) {
    book.as_amended(result) == book.corrections.row(result)
  }

  recipe = typed.tidied()
  if check_proposal(book, bottle, recipe) is :unchanged {
    fail calls.invalid("Nothing has been changed yet.")
  }

  number = book.corrections.size() + 1
  version = book.bottle(bottle).version()
  book.corrections.insert(number, Correction { bottle, version, recipe, reason, signed })
  number
}

pub type Proposed = unchanged | changed

// Fails if a bottle can't be given this recipe. A proposal, an amendment and their preview all ask
// this, and each has its own answer to a recipe that changes nothing.
pub fn check_proposal(book: Register, bottle: Int, recipe: Recipe) -> Proposed {
  entered = book.bottle(bottle).latest().recipe
  if recipe == entered { return :unchanged }
  dating.check_kept(entered, recipe)
  _ = mixing.contents_of(book, bottle, recipe)  // This refuses a recipe that can't be right.
  :changed
}

// Has a waiting proposal say something else. access.stet says who may.
pub fn amend(edit book: Register, number: Int, typed: Recipe, note: Note, signed: Signature) {
  claim if succeeds and is_in_order(old book) { is_in_order(book) }
  claim succeeds
    == (is_waiting(old book, number)
      and (old book).as_amended(number) is some(proposed)
      and (old book).bottles.row(proposed.bottle) is some(found)
      and typed.tidied() != proposed.recipe
      and typed.tidied() != found.latest().recipe
      and (typed.prepared_on is not none or found.latest().recipe.prepared_on is none)
      and soundness.is_possible(old book, proposed.bottle, typed))

  // The proposal now says this, and keeps its bottle, version, reason and proposer.
  claim if succeeds and (old book).corrections.row(number) is some(first) {
    if book.as_amended(number) returns now { now == Correction { ..first, recipe: typed.tidied() } }
  }

  // No other proposal says anything else, and no bottle changes.
  claim every other: Int {
    if other != number
        and book.as_amended(other) returns now
        and (old book).as_amended(other) returns was {
      now == was
    }
  }

  claim identical(book, Register { ..old book, amendments: book.amendments })

  recipe = typed.tidied()
  check_amendable(book, number)
  correction = book.correction(number)
  if recipe == correction.recipe { fail calls.invalid("This leaves the proposal as it was.") }
  if check_proposal(book, correction.bottle, recipe) is :unchanged {
    fail calls.invalid("The bottle already says this, so there would be nothing left to correct.")
  }

  key = (number, book.amendments.count_under(number) + 1)
  book.amendments.insert(key, Amendment { recipe, note, signed })
}

pub fn check_amendable(book: Register, number: Int) {
  correction = book.correction(number)
  check_undecided(book, number)
  if book.is_out_of_date(correction) {
    fail calls.invalid("This can't be amended: {why_out_of_date(book, correction)}")
  }
}

// Discards a bottle, or restores it.
pub fn dispose(edit book: Register, bottle: Int, act: Act, reason: Reason, signed: Signature) {
  claim succeeds
    == ((old book).bottles.row(bottle) is not none
      and (old book).is_discarded(bottle) == (act is :restored))
  claim if succeeds and book.is_discarded(bottle) returns is_gone { is_gone == (act is :discarded) }
  claim every other: Int {
    other == bottle or book.is_discarded(other) == (old book).is_discarded(other)
  }

  // It leaves every entry, proposal and decision as it was.
  claim identical(book, Register { ..old book, disposals: book.disposals })

  version = book.bottle(bottle).version()
  match (act, book.is_discarded(bottle)) {
    (:discarded, true) => fail calls.invalid("{codes.bottle(bottle)} has already been discarded.")
    (:restored, false) => fail calls.invalid("{codes.bottle(bottle)} isn't discarded.")
    else => {}
  }

  key = (bottle, book.disposals.count_under(bottle) + 1)
  book.disposals.insert(key, Disposal { act, reason, version, signed })
}

// Approves, rejects or withdraws a correction. access.stet says who may.
pub fn decide(edit book: Register, number: Int, decision: Decision) {
  claim if succeeds and is_sound(old book) { is_sound(book) }
  claim if succeeds and is_in_order(old book) { is_in_order(book) }

  // A fair approval goes through to the end.
  claim if decision.verdict is :approved and is_in_order(old book) {
    succeeds == is_waiting(old book, number)
  }

  // It does just what its preview showed.
  claim if succeeds
      and decision.verdict is :approved
      and (old book).as_amended(number) is some(proposed) {
    if effects.planned(old book, proposed.bottle, proposed.recipe) returns preview {
      lists_changes(preview, old book, book)
    }
  }

  // It brings the mark "Check dates" to just the bottles that it warned of.
  claim if succeeds
      and is_sound(old book)
      and decision.verdict is :approved
      and (old book).as_amended(number) is some(proposed) {
    if clashes.gained(old book, proposed.bottle, proposed.recipe) returns warned {
      every bottle: Int {
        warned.has(bottle) == (is_marked(book, bottle) and not is_marked(old book, bottle))
      }
    }
  }

  check_decision(book, number, decision)
  if decision.verdict is :approved { cascade.apply(edit book, number, decision.signed) }
  book.decisions.insert(number, decision)
}

// Whether this lists every bottle that has changed and no other, with its old and new figures.
pub spec fn lists_changes(preview: [Effect], before: Register, after: Register) -> Bool {
  has_right_bottles = every number: Int {
    preview.map(it => it.number).has(number)
      == (after.bottles.row(number) != before.bottles.row(number))
  }

  has_right_bottles and every it in preview {
    before.bottles.row(it.number)?.latest().concentration_text() == it.was
      and after.bottles.row(it.number)?.latest().concentration_text() == it.now
      and before.bottles.row(it.number)?.latest().contents.expiry == it.old_expiry
      and after.bottles.row(it.number)?.latest().contents.expiry == it.new_expiry
  }
}

// A correction can be approved just if it's undecided, and its bottle is as it was.
pub spec fn is_waiting(book: Register, number: Int) -> Bool {
  book.corrections.row(number) is some(proposed)
    and book.decisions.row(number) is none
    and book.bottles.row(proposed.bottle)?.history.size == proposed.version
}

pub fn check_decision(book: Register, number: Int, decision: Decision) {
  claim if decision.verdict is :approved { succeeds == is_waiting(book, number) }

  correction = book.correction(number)
  check_undecided(book, number)
  if decision.verdict is :rejected and decision.comment.is_blank() {
    fail calls.invalid("Say why you're rejecting it.", field: "comment")
  }

  if decision.verdict is :approved and book.is_out_of_date(correction) {
    fail calls.invalid("Not approved: {why_out_of_date(book, correction)}")
  }
}

fn check_undecided(book: Register, number: Int) {
  if book.decisions.get(number) is some(earlier) {
    fail calls.invalid("This has already been {earlier.verdict.name} by {earlier.signed.name}.")
  }
}

fn why_out_of_date(book: Register, correction: Correction) -> Text {
  changes = wording.changes_since(book.bottle(correction.bottle), correction.version)
  detail = if changes.is_empty() { "It was then changed back." } else { wording.sentences(changes) }
  "{codes.bottle(correction.bottle)} has changed since this was proposed. {detail}"
}
