// Which bottles may be a dilution's source. The ledger refuses a recipe by `objection`, and the
// queries behind "Diluted from" go by it too. In each, `bottle` is the dilution's number, or none
// if it's a new one.
import calls
import server/backend { User }
import ../share/codes
import ../share/recipe { Day }
import ./listing
import ./register { Register }
import ./state { State }

pub type Objection = missing | not_before(bottle: Int) | discarded

pub fn objection(book: Register, source: Int, bottle: Int?) -> Objection? {
  if book.bottles.has(source) { objection_to_recorded(book, source, bottle) } else { :missing }
}

fn objection_to_recorded(book: Register, source: Int, bottle: Int?) -> Objection? {
  match bottle {
    // Since every source has a lower number than its dilutions, no bottle descends from itself.
    some(number) if source >= number => :not_before(number)

    // A correction may name a discarded source, since it says what was done at the time.
    none if book.is_discarded(source) => :discarded
    else => none
  }
}

// What a preview or a refusal says of a whole recipe.
pub fn Objection.refusal(self, source: Int) -> calls.CallError {
  calls.invalid(match self {
    :missing => "There's no bottle {codes.bottle(source)} to dilute."
    :not_before(bottle) =>
      "{codes.bottle(bottle)} has to come from a bottle that was recorded before it."
    :discarded => "{codes.bottle(source)} has been discarded, so it can't be diluted."
  })
}

// What "Diluted from" says of a code that has been typed.
fn Objection.hint(self, source: Int) -> Text {
  match self {
    :missing => "No bottle matches that code."
    :not_before(bottle) => "{codes.bottle(source)} can't be used, "
      + "since the source has to be recorded before {codes.bottle(bottle)}."
    :discarded => "{codes.bottle(source)} is discarded, so it can't be diluted."
  }
}

// What "Diluted from" shows of a bottle.
pub data Source {
  key number: Int,
  name: Text,
  concentration: Text,
  expiry: Day?,
  is_discarded: Bool,
}

fn described(book: Register, number: Int) -> Source? {
  entry = try book.latest(number)
  Source {
    number,
    name: entry.recipe.name,
    concentration: entry.concentration_text(),
    expiry: entry.contents.expiry,
    is_discarded: book.is_discarded(number),
  }
}

const max_offered = 20

// Returns the newest matches that may be the source.
export query offered(user: User, db: State, search: Text, bottle: Int?) -> List<Source> {
  book = db.book(user)
  var found = listing.numbers_matching(book, search)

  // A code also matches all of that bottle's dilutions, which mustn't crowd it out.
  if codes.bottle_number(search) is some(named) { found.sort_by(number => number != named) }

  var allowed = List<Int>()
  for number in found {
    if allowed.size == max_offered { break }
    if objection_to_recorded(book, number, bottle) is none { allowed.push(number) }
  }

  allowed.filter_map(number => described(book, number))
}

// `why_not` says why the bottle isn't offered, or is none if it is.
pub data Lookup { source: Source?, why_not: Text? }

// Answers for one bottle, whether it's been chosen already or its code has just been typed.
export query look_up(user: User, db: State, source: Int?, bottle: Int?) -> Lookup {
  number = source else return Lookup { source: none, why_not: none }
  book = db.book(user)
  Lookup { source: described(book, number), why_not: objection(book, number, bottle)?.hint(number) }
}
