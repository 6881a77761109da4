import ../share/recipe { Weighing }
import ./fixtures { dilution, signed_by, stock, two_families }
import ./register { Verdict }

fn propose_as_ann(edit book: Register, bottle: Int, recipe: Recipe) -> Int {
  propose(edit book, bottle, recipe, "Misread", signed_by("ann"))
}

test "a proposal changes no bottle" {
  var book = two_families()
  expect propose_as_ann(edit book, 1, stock(purity: 95)) == 1
  expect book.bottles.all().values() == two_families().bottles.all().values()
}

test "a proposal has to change something, in a bottle that exists, to what's possible" {
  var book = two_families()
  padded = Recipe { ..stock(), name: " Caffeine stock " }
  expect propose_as_ann(edit book, 1, each(stock(), padded)) fails e
    and e.message == "Nothing has been changed yet."
  expect propose_as_ann(edit book, 7, stock()) fails e and e.kind is :not_found
  expect propose_as_ann(edit book, 1, stock(mass: 900_000)) fails e and e.kind is :invalid
  expect book.corrections.size() == 0
}

test "a space of any kind at either end of a field is no change" {
  var book = two_families()
  space = each(" ", "\u{b}", "\u{85}", "\u{a0}", "\u{202f}", "\u{3000}", "\u{feff}")
  weighing = Weighing {
    substance: "Caffeine{space}",
    lot: "{space}K-77",
    mass: 100.2,
    purity: 99.5,
  }

  padded = Recipe {
    ..stock(),
    name: "Caffeine stock{space}",
    method: :weighing(weighing),
    solvent: "{space}Methanol",
    notebook: space,
  }

  expect propose_as_ann(edit book, 1, padded) fails e
    and e.message == "Nothing has been changed yet."
}

fn decide_as_bo(edit book: Register, number: Int, verdict: Verdict) {
  decide(edit book, number, Decision { verdict, comment: "Checked", signed: signed_by("bo") })
}

fn correct(edit book: Register, bottle: Int, recipe: Recipe) {
  number = propose_as_ann(edit book, bottle, recipe)
  decide_as_bo(edit book, number, :approved)
}

fn concentrations(book: Register) -> List<F64> {
  book.bottles.all().values().map(bottle => F64(bottle.latest().contents.concentration))
}

test "an approval gives a new entry to the bottle and to each descendant, however recent" {
  var book = two_families()
  number = propose_as_ann(edit book, 1, stock(purity: 95))
  _ = record(edit book, dilution(5, 1, 10), signed_by("cy"))
  decide_as_bo(edit book, number, :approved)
  expect concentrations(book) == [951.9, 500.0, 95.19, 5.0, 4.7595, 19.038, 0.47595]
  expect book.bottles.all().values().map(bottle => bottle.version()) == [2, 1, 2, 1, 2, 2, 2]
}

test "a rejection or a withdrawal changes no bottle" {
  var book = two_families()
  number = propose_as_ann(edit book, 1, stock(purity: 95))
  decide_as_bo(edit book, number, each(:rejected, :withdrawn))
  expect book.bottles.all().values() == two_families().bottles.all().values()
}

test "a correction is decided only once" (first: Verdict, second: Verdict) {
  var book = two_families()
  number = propose_as_ann(edit book, 1, stock(purity: 95))
  decide_as_bo(edit book, number, first)
  expect decide_as_bo(edit book, number, second) fails e
    and e.message == "This has already been {first.name} by bo."
}

test "approval is refused, with the difference, if the bottle has been corrected since" {
  var book = two_families()
  number = propose_as_ann(edit book, 1, stock(mass: 102))
  correct(edit book, 1, stock(purity: 95))
  expect decide_as_bo(edit book, number, :approved) fails e
    and e.message
      == "Not approved: B-001 has changed since this was proposed. "
        + "Purity was 99.5 %, and is now 95 %. "
        + "Concentration was 996.99 mg/L, and is now 951.90 mg/L."
  decide_as_bo(edit book, number, :rejected)
}

test "approval is refused if an ancestor's correction has reached the bottle since" {
  var book = two_families()
  number = propose_as_ann(edit book, 5, dilution(3, 2, 50))
  correct(edit book, 1, stock(purity: 95))
  expect decide_as_bo(edit book, number, :approved) fails e
    and e.message.ends_with("proposed. Concentration was 4.9850 mg/L, and is now 4.7595 mg/L.")
}

test "approval is refused if the bottle was changed and then changed back" {
  var book = two_families()
  number = propose_as_ann(edit book, 1, stock(mass: 102))
  correct(edit book, 1, stock(purity: 95))
  correct(edit book, 1, stock())
  expect decide_as_bo(edit book, number, :approved) fails e and e.message.ends_with("changed back.")
}

test "a descendant's own correction doesn't stop its ancestor's, and isn't undone by it" {
  var book = two_families()
  number = propose_as_ann(edit book, 1, stock(purity: 95))
  correct(edit book, 3, dilution(1, 20, 100))
  correct(edit book, 6, dilution(2, 0.5, 25))
  decide_as_bo(edit book, number, :approved)
  expect concentrations(book) == [951.9, 500.0, 190.38, 5.0, 9.519, 10.0]
}
