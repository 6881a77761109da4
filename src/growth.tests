// The proofs suppose that memory never runs out. So these tests build registers of random shapes,
// and allow the work on each only as much memory as its size warrants.
import tasks
import ./docket
import ./effects
import ./family
import ./fixtures { dilution, noon, signed_by, stock }
import ./ledger
import ./moves { Pick }
import ./past
import ./register { Decision, Register }

const bottle_count = 2_000
const limits = tasks.Limits { memory: 3_000 * bottle_count }

// How far back each bottle's source is, in a pattern that repeats. So [0] makes one long chain.
type Shape = List<Pick> where it.size >= 1

fn one_family(shape: Shape) -> Register {
  var book = Register {}
  _ = ledger.record(edit book, stock(), signed_by("ann"))
  for newest in 1..bottle_count {
    source = max(newest - shape[newest % shape.size], 1)
    _ = ledger.record(edit book, dilution(source, 99.99, 100), signed_by("ann"))
  }

  book
}

test "a family of any shape can be corrected and read in little memory" (shape: Shape) {
  _ = tasks.isolated(limits: limits, () => {
    var book = one_family(shape)
    number = ledger.propose(edit book, 1, stock(purity: 95), "Misread", signed_by("ann"))
    expect effects.planned(book, 1, stock(purity: 95)).size == bottle_count
    ledger.decide(edit book, number, Decision { verdict: :approved, signed: signed_by("bo") })
    expect effects.applied(book, number).size == bottle_count
    expect family.of(past.before(book, noon + 1h), bottle_count).size == bottle_count
  })
}

test "marking what's under review takes no more for long proposals" {
  var book = one_family([0])
  reason = "𝔘".repeat(1_000)
  for _ in 0..2_000 {
    _ = ledger.propose(edit book, 1, stock(purity: 95), reason, signed_by("ann"))
  }

  _ = tasks.isolated(limits: limits, () => {
    expect docket.under_review(book, [2]) == [2] and docket.waiting_on(book, 2).size == 2_000
  })
}
