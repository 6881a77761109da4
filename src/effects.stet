// What a correction would do to each bottle that it reaches, or what it did.
import fields
import ../share/recipe { Day, Recipe }
import ./cascade
import ./concentration
import ./register { Contents, Entry, Register }
import ./soundness

// `generation` is 0 for the corrected bottle, 1 for its dilutions, and so on.
pub data Effect {
  key number: Int,
  name: Text,
  source: Int?,
  generation: Int = 0,
  was: Text,
  now: Text,
  change: Text,
  new_substance: Text?,
  old_expiry: Day?,
  new_expiry: Day?,
  recorded_at: Moment,
}

pub Effect is fields.Fields

// A preview has a line for each bottle in this plan and for no other, with its old and new figures.
pub spec fn shows_plan(
  preview: [Effect],
  book: Register,
  corrected: Int,
  recipe: Recipe,
  changes: Map<Int, Contents>,
) -> Bool {
  is_permutation(preview.map(it => it.number), changes.keys())
    and every it in preview { shows_line(it, book, corrected, recipe, changes) }
}

pub spec fn shows_line(
  it: Effect,
  book: Register,
  corrected: Int,
  recipe: Recipe,
  changes: Map<Int, Contents>,
) -> Bool {
  shows_change(it.number, it.was, it.now, book, corrected, recipe, changes)
    and it.old_expiry == book.bottles.row(it.number)?.latest().contents.expiry
    and it.new_expiry == changes.get(it.number)?.expiry
}

pub spec fn shows_change(
  number: Int,
  was: Str,
  now: Str,
  book: Register,
  corrected: Int,
  recipe: Recipe,
  changes: Map<Int, Contents>,
) -> Bool {
  book.bottles.row(number) is some(bottle)
    and changes.get(number) is some(contents)
    and was == bottle.latest().concentration_text()
    and now == concentration.text(
      contents.concentration,
      if number == corrected { recipe.unit } else { bottle.latest().recipe.unit },
    )
}

pub fn planned(book: Register, corrected: Int, recipe: Recipe) -> List<Effect> {
  claim if soundness.is_in_order(book) and book.bottles.row(corrected) is not none {
    succeeds == soundness.is_possible(book, corrected, recipe)
  }

  claim if succeeds {
    shows_plan(result, book, corrected, recipe, cascade.plan(book, corrected, recipe))
  }

  var found = List<Effect>()
  changes = cascade.plan(book, corrected, recipe)
  for number, contents in changes {
    invariant every it in found { shows_line(it, book, corrected, recipe, changes) }

    bottle = book.bottle(number)
    next = if number == corrected { recipe } else { bottle.latest().recipe }
    found.push(effect(number, bottle.recorded().at, bottle.latest(), next, contents))
  }

  prove shows_plan(found, book, corrected, recipe, changes)
  in_family_order(found)
}

// This reads the entries that the approval wrote, so later corrections make no difference to it.
pub fn applied(book: Register, correction: Int) -> List<Effect> {
  var found = List<Effect>()
  for row in book.bottles.all().from(book.correction(correction).bottle) {
    bottle = row.value()
    at = bottle.history.find_where(entry => entry.correction == correction) else continue
    (earlier, later) = (bottle.history[at - 1], bottle.history[at])
    found.push(effect(row.key(), bottle.recorded().at, earlier, later.recipe, later.contents))
  }

  in_family_order(found)
}

fn effect(
  number: Int,
  recorded_at: Moment,
  earlier: Entry,
  recipe: Recipe,
  contents: Contents,
) -> Effect {
  Effect {
    number,
    name: recipe.name,
    source: recipe.source(),
    was: earlier.concentration_text(),
    now: concentration.text(contents.concentration, recipe.unit),
    change: concentration.change_text(earlier.contents.concentration, contents.concentration),
    new_substance: if contents.substance != earlier.contents.substance {
      contents.substance
    } else {
      none
    },
    old_expiry: earlier.contents.expiry,
    new_expiry: contents.expiry,
    recorded_at,
  }
}

// Takes effects in the order of their numbers, and puts each bottle's descendants right after it.
fn in_family_order(take found: List<Effect>) -> List<Effect> {
  claim is_permutation(result.map(it => it.number), (old found).map(it => it.number))
  claim every it in result {
    any given in old found { it == Effect { ..given, generation: it.generation } }
  }

  places = places_in_family(found)
  for edit it in found { it.generation = places[it.number].generation }
  found.sorted_by(it => places[it.number].line)
}

data Place { line: Int, generation: Int }

// Walks down the family from the corrected bottle, which is the first.
fn places_in_family(found: [Effect]) -> Map<Int, Place> {
  var dilutions = Map<Int, List<Int>>()
  for it in found {
    if it.source is some(source) { dilutions.get_or_insert(source, []).push(it.number) }
  }

  var places = Map<Int, Place>()
  var pending: List<(Int, Int)> = [(found[0].number, 0)]
  while pending.pop() is some((number, generation)) {
    places[number] = Place { line: places.size, generation }
    own = dilutions.get(number) else continue
    for dilution in reverse own { pending.push((dilution, generation + 1)) }
  }

  places
}
