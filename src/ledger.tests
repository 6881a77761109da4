import ./fixtures { signed_by, stock, two_families }

fn propose_as_ann(edit book: Register, bottle: Int, recipe: Recipe) -> Int {
  propose(edit book, bottle, recipe, "Misread", signed_by("ann"))
}

test "a proposal changes no bottle" {
  var book = two_families()
  expect propose_as_ann(edit book, 1, stock(purity: 95)) == 1
  expect book.bottles.all().values() == two_families().bottles.all().values()
}

test "a proposal has to change something, in a bottle that exists, to what's possible" {
  var book = two_families()
  padded = Recipe { ..stock(), name: " Caffeine stock " }
  expect propose_as_ann(edit book, 1, each(stock(), padded)) fails e
    and e.message == "Nothing has been changed yet."
  expect propose_as_ann(edit book, 7, stock()) fails e and e.kind is :not_found
  expect propose_as_ann(edit book, 1, stock(mass: 900_000)) fails e and e.kind is :invalid
  expect book.corrections.size() == 0
}
