import ./cascade
import ./fixtures { dilution, march, signed_by, stock, two_families }
import ./ledger
import ./moves { Tweak, Pick, tweaked }

test "an outline finds just what the plan does" (pick: Pick, tweak: Tweak) {
  // These are so thin that a new purity fades out before the last of them.
  var book = two_families()
  for source in 6..=9 {
    _ = ledger.record(edit book, dilution(source, 0.001, 100), signed_by("ann"))
  }

  expect cascade.plan(book, 1, stock(purity: 95)).keys() == [1, 3, 5, 6, 7, 8]

  // A new expiry reaches this one only if it's earlier than its own.
  _ = ledger.record(edit book, dilution(10, 1, 10, use_by: march(2)), signed_by("ann"))

  bottle = pick % book.bottles.size() + 1
  recipe = tweaked(bottle, latest(book, bottle).recipe, tweak)
  correction = Correction {
    bottle,
    version: 1,
    recipe,
    reason: "Misread",
    signed: signed_by("ann"),
  }

  expect Outline(book, book.bottles.all().keys()).reached_by(book, correction).sorted()
    == cascade.plan(book, bottle, recipe).keys()
}
