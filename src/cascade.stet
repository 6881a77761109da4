// How far a correction reaches. The preview and the approval both use this, so they agree.
import ../share/recipe { Recipe }
import ./mixing
import ./register { Contents, Register }

// Returns what each bottle would hold if bottle `corrected` had this recipe. That bottle comes
// first, followed by each descendant whose contents would change, in the order of their numbers.
pub fn plan(book: Register, corrected: Int, recipe: Recipe) -> Map<Int, Contents> {
  var changes = Map<Int, Contents>()
  changes[corrected] = mixing.contents_of(book, corrected, recipe)

  // A source has a lower number than its dilutions, so one pass reaches every generation.
  for number in corrected + 1..=book.bottles.size() {
    if inherited(book, number, changes) is some(contents) { changes[number] = contents }
  }

  changes
}

// Returns a bottle's new contents, or none if these changes leave it as it is.
fn inherited(book: Register, number: Int, changes: Map<Int, Contents>) -> Contents? {
  entry = try book.latest(number)
  :dilution(dilution) = entry.recipe.method else return none
  contents = mixing.diluted(try changes.get(dilution.source), dilution.aliquot, entry.recipe.volume)
  if contents == entry.contents { none } else { contents }
}
