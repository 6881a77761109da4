// What a recipe puts in a bottle.
import calls
import ../share/recipe { Recipe, Volume, Weighing }
import ../share/shelf_life
import ./concentration
import ./dating
import ./register { Contents, Register }
import ./soundness
import ./sources

// Works out what bottle `number` holds if this is its recipe. It fails, in words for the analyst,
// if the recipe can't be right.
pub fn contents_of(book: Register, number: Int, recipe: Recipe) -> Contents {
  claim if succeeds { soundness.follows(book, number, recipe, result) }
  claim succeeds == soundness.is_possible(book, number, recipe)

  dating.check_order(recipe)
  match recipe.method {
    :weighing(weighing) => dissolved(weighing, recipe)
    :dilution(dilution) => {
      diluted(source_contents(book, number, dilution.source), dilution.aliquot, recipe)
    }
  }
}

fn source_contents(book: Register, number: Int, source: Int) -> Contents {
  if sources.objection(book, source, number) is some(found) { fail found.refusal(source) }
  book.bottle(source).latest().contents
}

fn dissolved(weighing: Weighing, recipe: Recipe) -> Contents {
  if not concentration.fits_flask(weighing.mass, recipe.volume) {
    fail calls.invalid("That's over 2,000 mg in each mL. Check the mass and the volume.")
  }

  Contents {
    substance: weighing.substance,
    concentration: concentration.of_weighing(weighing.mass, weighing.purity, recipe.volume),
    expiry: recipe.use_by,
  }
}

pub fn diluted(source: Contents, aliquot: Volume, recipe: Recipe) -> Contents {
  if aliquot >= recipe.volume {
    fail calls.invalid("The aliquot has to be less than the final volume.")
  }

  Contents {
    substance: source.substance,
    concentration: concentration.of_dilution(source.concentration, aliquot, recipe.volume),
    expiry: shelf_life.earlier(recipe.use_by, source.expiry),
  }
}
