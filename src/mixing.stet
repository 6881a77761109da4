// What a recipe puts in a bottle.
import calls
import ../share/recipe { Recipe }
import ./concentration
import ./register { Contents }

// Fails, in words for the analyst, if the recipe can't be right.
pub fn contents_of(recipe: Recipe) -> Contents {
  match recipe.method {
    :weighing(weighing) => {
      if not concentration.fits_flask(weighing.mass, recipe.volume) {
        fail calls.invalid("That's over 2,000 mg in each mL. Check the mass and the volume.")
      }

      Contents {
        substance: weighing.substance,
        concentration: concentration.of_weighing(weighing.mass, weighing.purity, recipe.volume),
      }
    }
  }
}
