// Reading one bottle, and recording a new one.
import server/backend { Tx, User }
import ../share/recipe { Recipe }
import ./concentration
import ./docket
import ./family { Relative }
import ./history { Event }
import ./ledger
import ./mixing
import ./register { Contents, Register }
import ./state { State }
import ./wording { Fact }

// What would be written on the bottle, and the sum that gives its concentration.
pub data Label { contents: Text, concentration: Text, working: Text }

pub data BottlePage {
  version: Int,
  recipe: Recipe,
  label: Label,
  facts: List<Fact>,
  family: List<Relative>,
  history: List<Event>,
  waiting: List<Int>,  // the corrections that would change it
}

export query page(user: User, db: State, number: Int) -> BottlePage {
  book = db.book(user)
  bottle = book.bottle(number)
  entry = bottle.latest()
  BottlePage {
    version: bottle.version(),
    recipe: entry.recipe,
    label: label(book, entry.recipe, entry.contents),
    facts: wording.facts(entry.recipe),
    family: family.of(book, number),
    history: history.of(book, number, bottle),
    waiting: docket.waiting_by_bottle(book).get(number) else [],
  }
}

fn label(book: Register, recipe: Recipe, contents: Contents) -> Label {
  taken = match recipe.method {
    :weighing(it) => "{wording.amount(it.mass, "mg")} × {wording.amount(it.purity, "%")}"
    :dilution(it) => {
      source = book.latest(it.source) else panic("a source is recorded before its dilutions")
      "{source.concentration_text()} × {wording.amount(it.aliquot, "mL")}"
    }
  }

  Label {
    contents: "{contents.substance} in {recipe.solvent}",
    concentration: concentration.text(contents.concentration, recipe.unit),
    working: "{taken} ÷ {wording.amount(recipe.volume, "mL")}",
  }
}

pub type Preview = possible(Label) | impossible(Text)

export query preview(user: User, db: State, recipe: Recipe) -> Preview {
  book = db.book(user)
  contents = mixing.contents_of(book, book.bottles.size() + 1, recipe) catch refusal {
    return :impossible(refusal.message)
  }

  :possible(label(book, recipe, contents))
}

// Returns the new bottle's number.
export mutation record(user: User, edit db: State, edit tx: Tx, recipe: Recipe) -> Int {
  signed = db.signature(tx)
  edit book = db.book_to_write(user)
  ledger.record(edit book, recipe, signed)
}
