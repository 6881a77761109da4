// The corrections as a list, and which of them are waiting for a decision.
import fields
import server/backend { User }
import ../share/codes
import ./cascade
import ./register { Correction, Register }
import ./state { State }
import ./wording

pub type Status = waiting | out_of_date | approved | rejected | withdrawn

// `reached` counts the bottles that it changed, or would change if it were approved now.
pub data Item {
  key number: Int,
  code: Text,
  bottle: Text,
  summary: Text,
  status: Status,
  reached: Int,
  proposed_by: Text,
  proposed_at: Moment,
  decided_by: Text?,
}

pub Item is fields.Fields

export query list(user: User, db: State) -> List<Item> {
  book = db.book(user)
  counts = reach_counts(book)
  book.corrections.all().keys().map(number => item(book, number, counts.get(number) else 0))
}

// How many corrections this user could approve.
export query count_to_review(user: User, db: State) -> Int {
  approvable(db.book(user)).count((_, correction) => {
    state.verdict_refusal(user.id, user.role, correction, :approved) is none
  })
}

// Returns the waiting corrections that would change each bottle, by the bottle's number.
pub fn waiting_by_bottle(book: Register) -> Map<Int, List<Int>> {
  var waiting = Map<Int, List<Int>>()
  for number, correction in approvable(book) {
    for bottle, _ in cascade.plan(book, correction.bottle, correction.recipe) {
      waiting.get_or_insert(bottle, []).push(number)
    }
  }

  waiting
}

fn approvable(book: Register) -> Map<Int, Correction> {
  var found = book.corrections.all().to_map()
  found.retain((number, correction) => status(book, number, correction) is :waiting)
  found
}

fn status(book: Register, number: Int, correction: Correction) -> Status {
  match book.decisions.get(number)?.verdict {
    some(:approved) => :approved
    some(:rejected) => :rejected
    some(:withdrawn) => :withdrawn
    none => if book.is_out_of_date(correction) { :out_of_date } else { :waiting }
  }
}

fn reach_counts(book: Register) -> Map<Int, Int> {
  written = book.bottles.all().map(row => row.read(bottle => bottle.corrections_since(1)))
  var counts = Map<Int, Int>()
  for numbers in written + waiting_by_bottle(book).values() {
    for number in numbers { counts.get_or_insert(number, 0) += 1 }
  }

  counts
}

fn item(book: Register, number: Int, reached: Int) -> Item {
  correction = book.correction(number)
  name = book.bottle(correction.bottle).latest().recipe.name
  Item {
    number,
    code: codes.correction(number),
    bottle: "{codes.bottle(correction.bottle)} {name}",
    summary: wording.summary(wording.proposed(book, correction)),
    status: status(book, number, correction),
    reached,
    proposed_by: correction.signed.name,
    proposed_at: correction.signed.at,
    decided_by: book.decisions.get(number)?.signed.name,
  }
}
