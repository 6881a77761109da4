// The corrections as a list, and which of them are waiting for a decision.
import fields
import server/backend { User }
import ../share/codes
import ./outline { Outline }
import ./register { Register, Status }
import ./state { State }
import ./wording { Difference }

// `reached` counts the bottles that it changed, or would change if it were approved now.
pub data Item {
  key number: Int,
  code: Text,
  bottle: Text,
  differences: List<Difference>,
  status: Status,
  reached: Int,
  proposed_by: Text,
  proposed_at: Moment,
  decided_by: Text?,
}

pub Item is fields.Fields

export query list(user: User, db: State) -> List<Item> {
  book = db.book(user)
  counts = reach_counts(book)
  book.corrections.all().keys().map(number => item(book, number, counts.get(number) else 0))
}

// How many corrections this user could approve.
export query count_to_review(user: User, db: State) -> Int {
  book = db.book(user)
  approvable(book).count(number => {
    state.verdict_refusal(user.id, user.role, book, number, :approved) is none
  })
}

// Returns the waiting corrections that would change this bottle.
pub fn waiting_on(book: Register, bottle: Int) -> List<Int> {
  ancestry = Outline(book, [bottle])
  approvable(book).filter(number => ancestry.reached_by(book, book.correction(number)).has(bottle))
}

// Returns those of these bottles that a waiting correction would change.
pub fn under_review(book: Register, bottles: [Int]) -> List<Int> {
  ancestry = Outline(book, bottles)
  var reached = Set<Int>()
  for number in approvable(book) {
    for bottle in ancestry.reached_by(book, book.correction(number)) { _ = reached.add(bottle) }
  }

  bottles.filter(bottle => reached.has(bottle))
}

fn approvable(book: Register) -> List<Int> {
  var found = List<Int>()
  for row in book.corrections.all() {
    if book.status(row.key(), row.value()) is :waiting { found.push(row.key()) }
  }

  found
}

fn reach_counts(book: Register) -> Map<Int, Int> {
  written = book.bottles.all().map(row => row.read(bottle => bottle.corrections_since(1)))
  var counts = Map<Int, Int>()
  for numbers in written {
    for number in numbers { counts.get_or_insert(number, 0) += 1 }
  }

  everything = Outline(book, book.bottles.all().keys())
  for number in approvable(book) {
    counts[number] = everything.reached_by(book, book.correction(number)).size
  }

  counts
}

fn item(book: Register, number: Int, reached: Int) -> Item {
  correction = book.correction(number)
  name = book.bottle(correction.bottle).latest().recipe.name
  Item {
    number,
    code: codes.correction(number),
    bottle: "{codes.bottle(correction.bottle)} {name}",
    differences: wording.proposed(book, correction),
    status: book.status(number, correction),
    reached,
    proposed_by: correction.signed.name,
    proposed_at: correction.signed.at,
    decided_by: book.decisions.get(number)?.signed.name,
  }
}
