// How the register writes a recipe, and the difference between two entries.
import fields
import ../share/codes
import ../share/figures { without_end_zeros }
import ../share/recipe { Recipe }
import ../share/shelf_life { day_text, expiry_text }
import ./concentration
import ./register { Bottle, Correction, Entry, Register, Signature }

pub data Fact { key label: Text, value: Text }

// `was` and `now` are always values. Two traces read alike, so then `in_words` says what happened,
// and is shown in place of `now`. Nothing that was typed needs it.
pub data Difference { key label: Text, was: Text, now: Text, in_words: Text? = none }

pub Difference is fields.Fields

// A signature as it's shown, without the account's id.
pub data Byline { name: Text, at: Moment }

pub fn Byline.new(signed: Signature) -> Byline { Byline { name: signed.name, at: signed.at } }

const blank = "—"

pub fn amount<D: Decimal>(value: D, unit: Str) -> Text {
  "{without_end_zeros(value.text())} {unit}"
}

pub fn made_from(recipe: Recipe) -> Text {
  taken = match recipe.method {
    :weighing(weighing) => "{amount(weighing.mass, "mg")} at {amount(weighing.purity, "%")}"
    :dilution(dilution) => "{amount(dilution.aliquot, "mL")} of {codes.bottle(dilution.source)}"
  }

  "{taken}, to {amount(recipe.volume, "mL")}"
}

// Lists all that was typed for a bottle, leaving out what was left empty.
pub fn facts(recipe: Recipe) -> List<Fact> {
  var listed = undated_facts(recipe)
  if recipe.prepared_on is some(day) { listed.push(fact("Prepared on", day_text(day))) }
  if recipe.use_by is some(day) { listed.push(fact("Use by", day_text(day))) }
  listed
}

// A search goes by these, or else "oct" for octanol would find all that was made in October.
pub fn undated_facts(recipe: Recipe) -> List<Fact> {
  var listed: List<Fact> = [fact("Name", recipe.name)]
  match recipe.method {
    :weighing(weighing) => listed += [
      fact("Substance", weighing.substance),
      fact("Lot", weighing.lot),
      fact("Mass", amount(weighing.mass, "mg")),
      fact("Purity", amount(weighing.purity, "%")),
    ]
    :dilution(dilution) => listed += [
      fact("Diluted from", codes.bottle(dilution.source)),
      fact("Aliquot", amount(dilution.aliquot, "mL")),
    ]
  }

  listed += [
    fact("Final volume", amount(recipe.volume, "mL")),
    fact("Solvent", recipe.solvent),
    fact("Shown in", recipe.unit.symbol),
    fact("Notebook", recipe.notebook),
  ]
  listed.filter(it => not it.value.is_empty())
}

fn fact(label: Str, value: Str) -> Fact { Fact { label, value } }

pub fn typed_differences(earlier: Recipe, later: Recipe) -> List<Difference> {
  compare(facts(earlier), facts(later))
}

pub fn proposed(book: Register, correction: Correction) -> List<Difference> {
  bottle = book.bottle(correction.bottle)
  typed_differences(bottle.at_version(correction.version).recipe, correction.recipe)
}

// What was typed comes first, and then what was worked out from it.
pub fn differences(earlier: Entry, later: Entry) -> List<Difference> {
  var found = compare(
    facts(earlier.recipe) + [fact("Substance", earlier.contents.substance)],
    facts(later.recipe) + [fact("Substance", later.contents.substance)],
  )

  // This goes by value, since a small change may not show in five figures.
  if later.contents.concentration != earlier.contents.concentration {
    found.push(concentration_difference(earlier, later))
  }

  if later.contents.expiry != earlier.contents.expiry {
    (was, now) = (expiry_text(earlier.contents.expiry), expiry_text(later.contents.expiry))
    found.push(Difference { label: "Expiry", was, now })
  }

  found
}

fn concentration_difference(earlier: Entry, later: Entry) -> Difference {
  (first, second) = (earlier.contents.concentration, later.contents.concentration)
  (was, now) = concentration.texts_apart((first, earlier.recipe.unit), (second, later.recipe.unit))
  in_words: Text? = if concentration.is_trace(max(first, second)) {
    "changed and is still below {concentration.least_shown_text}"
  } else {
    none
  }

  Difference { label: "Concentration", was, now, in_words }
}

pub fn changes_since(bottle: Bottle, version: Int) -> List<Difference> {
  differences(bottle.at_version(version), bottle.latest())
}

fn compare(earlier: [Fact], later: [Fact]) -> List<Difference> {
  var found = List<Difference>()
  for label in Set.of((earlier + later).map(it => it.label)) {
    (was, now) = (value_of(earlier, label), value_of(later, label))
    if was != now {
      found.push(Difference { label, was: shown(was), now: shown(now) })
    }
  }

  found
}

fn value_of(listed: [Fact], label: Str) -> Text? {
  listed.first_where(it => it.label == label)?.value
}

// A dash stands for an empty field, so one that someone typed is put in quotes.
fn shown(value: Text?) -> Text {
  typed = value else return blank
  if typed == blank { "“{blank}”" } else { typed }
}

pub fn sentences(found: [Difference]) -> Text { found.map(sentence).join(" ") }

fn sentence(it: Difference) -> Text {
  if it.in_words is some(words) { return "{it.label} {words}." }
  "{it.label} was {it.was}, and is now {it.now}."
}
