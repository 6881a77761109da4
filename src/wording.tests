import ../share/recipe { Dilution, Method, Weighing }

// Each of these takes just one field from `other`.
fn near_copies(recipe: Recipe, other: Recipe) -> List<Recipe> {
  methods: List<Method> = match (recipe.method, other.method) {
    (:weighing(own), :weighing(new)) => [
      :weighing(Weighing { ..own, substance: new.substance }),
      :weighing(Weighing { ..own, lot: new.lot }),
      :weighing(Weighing { ..own, mass: new.mass }),
      :weighing(Weighing { ..own, purity: new.purity }),
    ]
    (:dilution(own), :dilution(new)) => [
      :dilution(Dilution { ..own, source: new.source }),
      :dilution(Dilution { ..own, aliquot: new.aliquot }),
    ]
    else => [other.method]
  }

  methods.map(method => Recipe { ..recipe, method }) + [
    Recipe { ..recipe, name: other.name },
    Recipe { ..recipe, volume: other.volume },
    Recipe { ..recipe, solvent: other.solvent },
    Recipe { ..recipe, unit: other.unit },
    Recipe { ..recipe, notebook: other.notebook },
  ]
}

test "a reviewer is shown a change to any field" (entered: Recipe, other: Recipe) {
  for changed in near_copies(entered, other) {
    expect typed_differences(entered, changed).is_empty() == (entered == changed)
  }
}
