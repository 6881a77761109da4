// The register, as it's saved. Nothing in it is ever replaced: a bottle is the list of all that has
// been entered for it.
import calls
import server/store
import ../share/codes
import ../share/recipe { Day, Recipe }
import ./concentration { Concentration }

// The name is a copy, so nothing that happens to an account later can alter what was signed.
pub data Signature { user_id: Text, name: Text, at: Moment }

// What's in a bottle, and the last day that it's fit to use. This is worked out, and never typed.
pub data Contents { substance: Text, concentration: Concentration, expiry: Day? = none }

// A bottle's first entry is signed by whoever recorded it. Each later one names the correction that
// brought it, and is signed by the reviewer who approved that.
pub data Entry { recipe: Recipe, contents: Contents, signed: Signature, correction: Int? = none }

pub fn Entry.concentration_text(self) -> Text {
  concentration.text(@contents.concentration, @recipe.unit)
}

// The oldest entry comes first.
pub data Bottle { history: List<Entry> } where history.size >= 1

pub fn Bottle.latest(self) -> read Entry {
  claim @history.last() == result

  @history[@history.size - 1]
}

pub fn Bottle.recorded(self) -> read Signature { @history[0].signed }

// A bottle starts at version 1, and each new entry adds one.
pub fn Bottle.version(self) -> Int { @history.size }

pub fn Bottle.at_version(self, version: Int) -> read Entry { @history[version - 1] }

pub fn Bottle.corrections_since(self, version: Int) -> List<Int> {
  @history[version..].filter_map(entry => entry.correction)
}

pub data BottleIndexes { source: store.Index<Int> }

pub BottleIndexes is store.Indexes<Int, Bottle> {
  fn add_keys(edit self, _number: Int, bottle: Bottle) {
    if bottle.latest().recipe.source() is some(number) { @source.add(number) }
  }
}

pub type Reason = Text
  where not it.is_blank() and it.char_count() <= 1_000, "Give a reason, in up to 1,000 characters."

// A proposal to give a bottle another recipe. `version` is the bottle's when it was proposed.
pub data Correction { bottle: Int, version: Int, recipe: Recipe, reason: Reason, signed: Signature }

pub type Note = Text
  where not it.is_blank() and it.char_count() <= 1_000, "Give a note, in up to 1,000 characters."

// What a waiting proposal says from now on. The proposal's own row stays as it was first written.
pub data Amendment { recipe: Recipe, note: Note, signed: Signature }

pub type Verdict = approved | rejected | withdrawn
pub type Comment = Text where it.char_count() <= 1_000, "Keep the comment to 1,000 characters."

pub data Decision { verdict: Verdict, comment: Comment = "", signed: Signature }

pub type Act = discarded | restored

// This is kept apart from the bottle's entries, so it gives the bottle no new version, and no
// correction ever reads it. `version` says which entry it came after.
pub data Disposal { act: Act, reason: Reason, version: Int, signed: Signature }

// Bottles and corrections are each numbered from 1, in the order that they were written.
pub data Register {
  bottles: store.Table<Int, Bottle, store.InMemory, BottleIndexes> = store.Table(),
  corrections: store.Table<Int, Correction> = store.Table(),
  decisions: store.Table<Int, Decision> = store.Table(),  // by the correction's number

  // The key is the bottle's number, and then a count from 1.
  disposals: store.Table<(Int, Int), Disposal> = store.Table(),

  // The key is the correction's number, and then a count from 1.
  amendments: store.Table<(Int, Int), Amendment> = store.Table(),
}

pub Register is store.Tables

pub fn Register.is_empty(self) -> Bool { @bottles.size() == 0 }

pub fn Register.latest(self, number: Int) -> Entry? {
  bottle = try @bottles.get(number)
  bottle.latest()
}

pub fn Register.bottle(self, number: Int) -> Bottle {
  @bottles.get(number) else fail calls.not_found("There's no bottle {codes.bottle(number)}.")
}

// Returns a correction with the recipe that it last said.
pub fn Register.as_amended(self, number: Int) -> Correction? {
  correction = try @corrections.get(number)
  last = @amendments.get((number, @amendments.count_under(number))) else return correction
  Correction { ..correction, recipe: last.recipe }
}

pub fn Register.correction(self, number: Int) -> Correction {
  @as_amended(number) else fail calls.not_found("There's no correction {codes.correction(number)}.")
}

pub fn Register.has_amended(self, number: Int, user_id: Str) -> Bool {
  // The rules and the mutations both call this, so only a claim would notice a mistake in it.
  claim result == any key: (Int, Int) {
    key.0 == number and @amendments.row(key)?.signed.user_id == user_id
  }

  for row in @amendments.all().under(number) {
    if row.read(it => it.signed.user_id == user_id) { return true }
  }

  false
}

pub fn Register.is_out_of_date(self, correction: Correction) -> Bool {
  @bottles.get(correction.bottle)?.version() != correction.version
}

pub type Status = waiting | out_of_date | approved | rejected | withdrawn

pub fn Register.status(self, number: Int, correction: Correction) -> Status {
  match @decisions.get(number)?.verdict {
    some(:approved) => :approved
    some(:rejected) => :rejected
    some(:withdrawn) => :withdrawn
    none => if @is_out_of_date(correction) { :out_of_date } else { :waiting }
  }
}

pub fn Register.is_discarded(self, number: Int) -> Bool {
  @disposals.get((number, @disposals.count_under(number)))?.act == :discarded
}
