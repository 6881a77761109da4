// A screen asks which bottles each waiting correction would change, and thousands may be waiting.
// `cascade.plan` reads the register again for each, so this reads just what's needed, once.
// Its tests check that the two agree.
import ../share/recipe { Day, Volume }
import ../share/shelf_life
import ./concentration { Concentration, of_dilution }
import ./mixing
import ./register { Correction, Entry, Register }

data Step {
  number: Int,
  aliquot: Volume,
  volume: Volume,
  use_by: Day?,
  concentration: Concentration,
  expiry: Day?,
}

pub type Outline { steps_from: Map<Int, List<Step>> }

// Takes in these bottles and their ancestors.
pub fn Outline.new(book: Register, take pending: List<Int>) -> Outline {
  var steps_from = Map<Int, List<Step>>(), seen = Set<Int>()
  while pending.pop() is some(number) {
    if not seen.add(number) { continue }
    Entry { recipe, contents, .. } = latest(book, number)
    :dilution(dilution) = recipe.method else continue
    steps_from.get_or_insert(dilution.source, []).push(Step {
      number,
      aliquot: dilution.aliquot,
      volume: recipe.volume,
      use_by: recipe.use_by,
      concentration: contents.concentration,
      expiry: contents.expiry,
    })

    pending.push(dilution.source)
  }

  Outline { steps_from }
}

// Returns the correction's own bottle, and those in the outline that it would change.
pub fn Outline.reached_by(self, book: Register, correction: Correction) -> List<Int> {
  contents = mixing.contents_of(book, correction.bottle, correction.recipe)
  is_new_substance = contents.substance != latest(book, correction.bottle).contents.substance

  var reached = List<Int>()
  var pending: List<(Int, Concentration, Day?)> = [
    (correction.bottle, contents.concentration, contents.expiry),
  ]
  while pending.pop() is some((number, strength, limit)) {
    reached.push(number)
    steps = @steps_from.get(number) else continue
    for step in steps {
      diluted = of_dilution(strength, step.aliquot, step.volume)
      expiry = shelf_life.earlier(step.use_by, limit)
      if is_new_substance or diluted != step.concentration or expiry != step.expiry {
        pending.push((step.number, diluted, expiry))
      }
    }
  }

  reached
}

fn latest(book: Register, number: Int) -> Entry {
  book.latest(number) else panic("a bottle that's listed, diluted or corrected has been recorded")
}
