import ./fixtures { dilution, stock, two_families }

fn reached(number: Int, recipe: Recipe) -> List<(Int, F64)> {
  plan(two_families(), number, recipe).map((it, contents) => (it, F64(contents.concentration)))
}

test "a new purity reaches every generation, and no other family" {
  expect reached(1, stock(purity: 95)) == [(1, 951.9), (3, 95.19), (5, 4.7595), (6, 19.038)]
}

test "a new aliquot reaches neither the source nor its other dilutions" {
  expect reached(3, dilution(1, 20, 100)) == [(3, 199.398), (5, 9.9699)]
}

test "a new name reaches no other bottle" {
  expect reached(1, Recipe { ..stock(), name: "Renamed" }) == [(1, 996.99)]
}

test "a new source passes on its substance as well as its concentration" {
  expect reached(3, dilution(2, 10, 100)) == [(3, 50.0), (5, 2.5)]
  expect plan(two_families(), 3, dilution(2, 10, 100)).get(5)?.substance == "Quinine"
}

test "a bottle can't be made to descend from itself" {
  expect reached(3, dilution(each(3, 5), 10, 100)) fails e
    and e.message == "B-003 has to come from a bottle that was recorded before it."
}
