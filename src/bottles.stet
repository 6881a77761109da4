// Reading one bottle, recording a new one, and discarding or restoring one.
import server/backend { Now, Tx, User }
import ../share/recipe { Day, Recipe }
import ./clashes
import ./concentration
import ./dating
import ./docket
import ./family { Relative }
import ./history { Event }
import ./ledger
import ./past
import ./register { Act, Contents, Reason, Register }
import ./state { State }
import ./wording { Fact }

// What would be written on the bottle, and the sum that gives its concentration.
// `expiry_set_by` is none unless that's an ancestor.
pub data Label {
  contents: Text,
  concentration: Text,
  working: Text,
  expiry: Day?,
  expiry_set_by: Int?,
}

pub data BottlePage {
  version: Int,
  recipe: Recipe,
  label: Label,
  is_discarded: Bool,
  facts: List<Fact>,
  family: List<Relative>,
  history: List<Event>,
  waiting: List<Int>,  // the corrections that would change it
  clash: Text?,        // why it's marked "Check dates"
}

// The corrections that have reached a bottle since a past date, and where they've left it.
pub data Since { corrections: List<Int>, concentration: Text, expiry: Day? }

// `cutoff` is the one that was asked for. `page` is none if the bottle wasn't yet recorded then.
pub data Dated { cutoff: Moment?, page: BottlePage?, since: Since }

export query page(user: User, db: State, number: Int) -> BottlePage {
  page_in(db.book(user), db.book(user), number)
}

// With a `cutoff`, this gives the bottle as it was just before then.
export query dated(user: User, db: State, number: Int, cutoff: Moment?) -> Dated {
  book = db.book(user)
  bottle = book.bottle(number)
  found: BottlePage? = past.read(book, cutoff, then => {
    if then.bottles.has(number) { some(page_in(then, book, number)) } else { none }
  })

  corrections = bottle.corrections_since(found?.version else bottle.version())
  Dated {
    cutoff,
    page: found,
    since: Since {
      corrections,
      concentration: bottle.latest().concentration_text(),
      expiry: bottle.latest().contents.expiry,
    },
  }
}

fn page_in(then: Register, today: Register, number: Int) -> BottlePage {
  bottle = then.bottle(number)
  entry = bottle.latest()
  BottlePage {
    version: bottle.version(),
    recipe: entry.recipe,
    label: label(then, entry.recipe, entry.contents),
    is_discarded: then.is_discarded(number),
    facts: wording.facts(entry.recipe),
    family: family.of(then, number),
    history: history.of(today, number, bottle, then.disposals.all().under(number).values()),
    waiting: docket.waiting_on(then, number),
    clash: clashes.explanation(then, entry.recipe),
  }
}

fn label(book: Register, recipe: Recipe, contents: Contents) -> Label {
  taken = match recipe.method {
    :weighing(it) => "{wording.amount(it.mass, "mg")} × {wording.amount(it.purity, "%")}"
    :dilution(it) => {
      source = book.latest(it.source) else panic("a source is recorded before its dilutions")
      "{source.concentration_text()} × {wording.amount(it.aliquot, "mL")}"
    }
  }

  Label {
    contents: "{contents.substance} in {recipe.solvent}",
    concentration: concentration.text(contents.concentration, recipe.unit),
    working: "{taken} ÷ {wording.amount(recipe.volume, "mL")}",
    expiry: contents.expiry,
    expiry_set_by: family.ancestor_behind(book, recipe, contents.expiry),
  }
}

pub type Preview = possible(Label) | impossible(Text)

export query preview(user: User, db: State, now: Now, recipe: Recipe) -> Preview {
  book = db.book(user)
  contents = {
    dating.check_not_ahead(recipe.prepared_on, now)
    ledger.contents_if_recorded(book, recipe)
  } catch refusal {
    return :impossible(refusal.message)
  }

  :possible(label(book, recipe, contents))
}

// Returns the new bottle's number.
export mutation record(user: User, edit db: State, edit tx: Tx, recipe: Recipe) -> Int {
  dating.check_not_ahead(recipe.prepared_on, tx.now)
  signed = db.sign(tx)
  edit book = db.book_to_write(user)
  ledger.record(edit book, recipe, signed)
}

export mutation dispose(
  user: User,
  edit db: State,
  edit tx: Tx,
  number: Int,
  act: Act,
  reason: Reason,
) {
  // What's saved is what was sent, for that bottle.
  claim if succeeds and (old db).book(user).disposals.count_under(number) returns count {
    db.book(user).disposals.row((number, count + 1)) is some(saved)
      and (saved.act, saved.reason) == (act, reason)
  }

  signed = db.sign(tx)
  edit book = db.book_to_write(user)
  ledger.dispose(edit book, number, act, reason, signed)
}
