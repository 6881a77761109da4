import ../share/recipe { Dilution, Method, Weighing }
import ./fixtures { signed_by, stock, two_families }
import ./ledger

// Each of these takes just one field from `other`.
fn near_copies(recipe: Recipe, other: Recipe) -> List<Recipe> {
  methods: List<Method> = match (recipe.method, other.method) {
    (:weighing(own), :weighing(new)) => [
      :weighing(Weighing { ..own, substance: new.substance }),
      :weighing(Weighing { ..own, lot: new.lot }),
      :weighing(Weighing { ..own, mass: new.mass }),
      :weighing(Weighing { ..own, purity: new.purity }),
    ]
    (:dilution(own), :dilution(new)) => [
      :dilution(Dilution { ..own, source: new.source }),
      :dilution(Dilution { ..own, aliquot: new.aliquot }),
    ]
    else => [other.method]
  }

  methods.map(method => Recipe { ..recipe, method }) + [
    Recipe { ..recipe, name: other.name },
    Recipe { ..recipe, volume: other.volume },
    Recipe { ..recipe, solvent: other.solvent },
    Recipe { ..recipe, unit: other.unit },
    Recipe { ..recipe, notebook: other.notebook },
    Recipe { ..recipe, prepared_on: other.prepared_on },
    Recipe { ..recipe, use_by: other.use_by },
  ]
}

test "a reviewer is shown a change to any field" (entered: Recipe, other: Recipe) {
  for changed in near_copies(entered, other) {
    expect typed_differences(entered, changed).is_empty() == (entered == changed)
  }
}

type Piece = Text where it.size <= 20

test "no field is saved with a mark that reverses what follows it" (start: Piece, end: Piece) {
  typed: Text = "{start}\u{202e}{end}"
  weighing = Weighing { substance: typed, lot: typed, mass: 1, purity: 1 }
  marked = Recipe {
    ..stock(),
    name: typed,
    method: :weighing(weighing),
    solvent: typed,
    notebook: typed,
  }

  var book = two_families()
  bottle = ledger.record(edit book, marked, signed_by("ann"))
  correction = ledger.propose(edit book, 1, marked, "Misread", signed_by("ann"))
  saved = facts(book.bottle(bottle).latest().recipe) + facts(book.correction(correction).recipe)
  expect saved.filter(it => it.value.contains("\u{202e}")).map(it => it.label) == []
}
