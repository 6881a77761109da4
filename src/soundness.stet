// What it means for the register's concentrations and expiries to be right. Only proofs use this,
// and it shares no arithmetic with the code that it checks.
import ../share/recipe { Day, Recipe, Volume }
import ./register { Contents, Register }

// Bottles are numbered from 1, each source comes before its dilutions, and every bottle holds what
// its weighing or its source gives it.
pub spec fn is_sound(book: Register) -> Bool {
  every number: Int { is_sound_at(book, number) }
}

pub proof fn new_register_is_sound() { claim is_sound(Register {}) and is_in_order(Register {}) }

pub spec fn is_sound_at(book: Register, number: Int) -> Bool {
  bottle = book.bottles.row(number) else return true
  1 <= number <= book.bottles.size()
    and follows(book, number, bottle.latest().recipe, bottle.latest().contents)
}

pub spec fn follows(book: Register, number: Int, recipe: Recipe, contents: Contents) -> Bool {
  :dilution(dilution) = recipe.method else return is_weighed(recipe, contents)
  dilution.source < number
    and book.bottles.row(dilution.source) is some(parent)
    and is_diluted(recipe, parent.latest().contents, contents)
}

// The power of ten makes up for the units and the decimal places of all four figures.
pub spec fn is_weighed(recipe: Recipe, contents: Contents) -> Bool {
  recipe.method is :weighing(weighing)
    and contents.substance == weighing.substance
    and contents.expiry == recipe.use_by
    and holds(
      contents,
      recipe.volume,
      weighing.mass.units * weighing.purity.units * 100_000_000_000,
    )
}

pub spec fn is_diluted(recipe: Recipe, source: Contents, contents: Contents) -> Bool {
  recipe.method is :dilution(dilution)
    and contents.substance == source.substance
    and (contents.expiry == recipe.use_by or contents.expiry == source.expiry)
    and is_no_later(contents.expiry, recipe.use_by)
    and is_no_later(contents.expiry, source.expiry)
    and holds(contents, recipe.volume, source.concentration.units * dilution.aliquot.units)
}

// No expiry at all is later than any date.
pub spec fn is_no_later(expiry: Day?, limit: Day?) -> Bool {
  if limit is some(last) { expiry is some(day) and day <= last }
}

// Whether the flask holds this amount of its substance, to the concentration's last digit.
pub spec fn holds(contents: Contents, volume: Volume, amount: Int) -> Bool {
  -volume.units < 2 * (contents.concentration.units * volume.units - amount) <= volume.units
}

// Every recipe that was entered or proposed could be made up, and each decision or amendment has
// its proposal. That's why nothing can stop an approval halfway.
pub spec fn is_in_order(book: Register) -> Bool {
  (every number: Int {
    has_possible_entries(book, number) and has_possible_correction(book, number)
  }) and every key: (Int, Int) { has_possible_amendment(book, key) }
}

pub spec fn has_possible_amendment(book: Register, key: (Int, Int)) -> Bool {
  amendment = book.amendments.row(key) else return true
  book.corrections.row(key.0) is some(correction)
    and is_possible(book, correction.bottle, amendment.recipe)
}

pub spec fn has_possible_entries(book: Register, number: Int) -> Bool {
  bottle = book.bottles.row(number) else return true
  every entry in bottle.history { is_possible(book, number, entry.recipe) }
}

pub spec fn has_possible_correction(book: Register, number: Int) -> Bool {
  correction = book.corrections.row(number) else return book.decisions.row(number) is none
  book.bottles.row(correction.bottle) is not none
    and is_possible(book, correction.bottle, correction.recipe)
}

// A dilution was prepared before its source was, or after its source's expiry.
pub spec fn is_clashing(book: Register, recipe: Recipe) -> Bool {
  recipe.method is :dilution(dilution)
    and recipe.prepared_on is some(day)
    and book.bottles.row(dilution.source) is some(parent)
    and ((parent.latest().recipe.prepared_on is some(first) and day < first)
      or (parent.latest().contents.expiry is some(last) and day > last))
}

pub spec fn is_marked(book: Register, number: Int) -> Bool {
  book.bottles.row(number) is some(bottle) and is_clashing(book, bottle.latest().recipe)
}

// A mass is counted in thousandths of a mg, and a volume in ten-thousandths of a mL.
pub spec fn is_possible(book: Register, number: Int, recipe: Recipe) -> Bool {
  if (recipe.prepared_on, recipe.use_by) is (some(first), some(last)) and first > last {
    return false
  }

  match recipe.method {
    :weighing(it) => it.mass.units * 10_000 <= 2_000 * recipe.volume.units * 1_000
    :dilution(it) =>
      it.aliquot < recipe.volume and it.source < number and book.bottles.row(it.source) is not none
  }
}
