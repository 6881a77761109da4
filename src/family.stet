// A bottle's family is the weighing that it goes back to, and everything that descends from that.
import ../share/recipe { Day, Recipe }
import ./register { Register }

pub data Relative { key number: Int, source: Int?, name: Text, concentration: Text }

// Each bottle comes after its source.
pub fn of(book: Register, member: Int) -> List<Relative> {
  first = weighing_behind(book, member)
  var found = Map<Int, Relative>()
  for row in book.bottles.all().from(first) {
    (number, bottle) = (row.key(), row.value())
    entry = bottle.latest()
    source = entry.recipe.source()
    if number == first or (source is some(parent) and found.has(parent)) {
      found[number] = Relative {
        number,
        source,
        name: entry.recipe.name,
        concentration: entry.concentration_text(),
      }
    }
  }

  found.values()
}

fn weighing_behind(book: Register, member: Int) -> Int {
  var number = member
  while book.latest(number)?.recipe.source() is some(source) { number = source }
  number
}

// Returns the nearest ancestor whose "Use by" gives this recipe its expiry, or none if its own
// does.
pub fn ancestor_behind(book: Register, recipe: Recipe, expiry: Day?) -> Int? {
  var found: Int? = none, made = recipe
  while made.use_by != expiry {
    source = made.source() else panic("an expiry is some bottle's “Use by”")
    (found, made) = (source, book.bottle(source).latest().recipe)
  }

  found
}
