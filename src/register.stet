// The register, as it's saved. Nothing in it is ever replaced: a bottle is the list of all that has
// been entered for it.
import server/store
import ../share/recipe { Recipe }
import ./concentration { Concentration }

// The name is a copy, so nothing that happens to an account later can alter what was signed.
pub data Signature { user_id: Text, name: Text, at: Moment }

// What's in a bottle. This is worked out, and never typed.
pub data Contents { substance: Text, concentration: Concentration }

pub data Entry { recipe: Recipe, contents: Contents, signed: Signature }

pub fn Entry.concentration_text(self) -> Text {
  concentration.text(@contents.concentration, @recipe.unit)
}

// The oldest entry comes first.
pub data Bottle { history: List<Entry> } where history.size >= 1

pub fn Bottle.latest(self) -> read Entry { @history[@history.size - 1] }

pub data BottleIndexes { source: store.Index<Int> }

pub BottleIndexes is store.Indexes<Int, Bottle> {
  fn add_keys(edit self, _number: Int, bottle: Bottle) {
    if bottle.latest().recipe.source() is some(number) { @source.add(number) }
  }
}

// Bottles are numbered from 1, in the order that they were recorded.
pub data Register {
  bottles: store.Table<Int, Bottle, store.InMemory, BottleIndexes> = store.Table(),
}

pub Register is store.Tables

pub fn Register.latest(self, number: Int) -> Entry? {
  bottle = try @bottles.get(number)
  bottle.latest()
}
