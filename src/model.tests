// Plays random histories on the ledger and on a plain model, and compares them. The model goes only
// by what was typed, and works out each concentration from the top, in floating point.
import ../share/recipe { Day, Recipe }
import ./fixtures { noon, signed_by, six_recipes, two_families }
import ./cascade
import ./clashes
import ./docket
import ./effects
import ./family
import ./ledger
import ./moves { Tweak, Move, Pick, tweaked, recipe_for }
import ./past
import ./register { Act, Correction, Decision, Register, Signature, Verdict }

data Written {
  recipe: Recipe,
  substance: Text,
  strength: F64,
  expiry: Day?,
  signed: Signature,
  cause: Int?,
}

// An amendment replaces the recipe in `proposals`.
data Model {
  recipes: List<Recipe> = [],
  histories: List<List<Written>> = [],
  proposals: Map<Int, Correction> = Map(),
  amendments: List<(Int, Recipe, Signature)> = [],
  decisions: Map<Int, Decision> = Map(),
  disposals: List<(Int, Act, Signature)> = [],
  discarded: Set<Int> = Set(),
}

fn Model.strength(self, number: Int) -> F64 {
  recipe = @recipes[number - 1]
  match recipe.method {
    :weighing(it) => F64(it.mass) * (F64(it.purity) / 100.0) / (F64(recipe.volume) / 1000.0)
    :dilution(it) => @strength(it.source) * F64(it.aliquot) / F64(recipe.volume)
  }
}

fn Model.substance(self, number: Int) -> Text {
  match @recipes[number - 1].method {
    :weighing(it) => it.substance
    :dilution(it) => @substance(it.source)
  }
}

// The bottle itself, and then its source, and so on up.
fn Model.ancestry(self, number: Int) -> List<Int> {
  source = @recipes[number - 1].source() else return [number]
  [number] + @ancestry(source)
}

fn Model.expiry(self, number: Int) -> Day? {
  @ancestry(number).filter_map(it => @recipes[it - 1].use_by).min()
}

fn Model.clashes(self, recipe: Recipe) -> Bool {
  source = recipe.source() else return false
  day = recipe.prepared_on else return false
  (@recipes[source - 1].prepared_on is some(made) and day < made)
    or (@expiry(source) is some(expiry) and day > expiry)
}

fn Model.to_check(self) -> List<Int> {
  List.filled_by(@recipes.size, i => i + 1).filter(number => @clashes(@recipes[number - 1]))
}

// The bottles from `ancestor` down to this one.
fn Model.lineage(self, ancestor: Int, number: Int) -> List<Int> {
  if number == ancestor { return [number] }
  source = @recipes[number - 1].source() else panic("it isn't a descendant")
  @lineage(ancestor, source) + [number]
}

fn Model.written(self, number: Int, signed: Signature, cause: Int?) -> Written {
  Written {
    recipe: @recipes[number - 1],
    substance: @substance(number),
    strength: @strength(number),
    expiry: @expiry(number),
    signed,
    cause,
  }
}

fn are_close(a: F64, b: F64) -> Bool { (a - b).abs() < 1e-10 }

fn Model.record(edit self, made: Recipe, signed: Signature) {
  @recipes.push(made)
  @histories.push([@written(@recipes.size, signed, none)])
}

// Returns the numbers of the bottles that change.
fn Model.approve(edit self, cause: Int, signed: Signature) -> List<Int> {
  proposal = @proposals[cause]
  @recipes[proposal.bottle - 1] = proposal.recipe
  var changed = List<Int>()
  for number in 1..=@recipes.size {
    was = @histories[number - 1].last() else panic("a history is never empty")
    now = @written(number, signed, cause)
    if number == proposal.bottle
        or now.substance != was.substance
        or now.expiry != was.expiry
        or not are_close(now.strength, was.strength) {
      @histories[number - 1].push(now)
      changed.push(number)
    }
  }

  changed
}

fn play_move(edit book: Register, edit model: Model, move: Move, now: Moment) {
  match move {
    :record(making) => {
      (made, signed) = (recipe_for(model.recipes.size + 1, making), signed_by("cy", at: now))
      if made.source() is some(source) and model.discarded.has(source) {
        expect ledger.record(edit book, made, signed) fails e and e.message.contains("discarded")
        return
      }

      if model.clashes(made) {
        expect ledger.record(edit book, made, signed) fails e
          and e.message.starts_with("“Prepared on” is")
        return
      }

      model.record(made, signed)
      expect ledger.record(edit book, made, signed) == model.recipes.size
    }
    :propose(pick, tweak) => _ = propose(edit book, edit model, pick, tweak, now)
    :amend(pick, tweak) => if not model.proposals.is_empty() {
      amend(edit book, edit model, model.proposals.size - pick % model.proposals.size, tweak, now)
    }
    :decide(pick, verdict) => {
      open = model.proposals.keys().filter(number => not model.decisions.has(number))
      if not open.is_empty() {
        decide(edit book, edit model, open[pick % open.size], verdict, now)
      }
    }
    :correct(pick, tweak) => {
      number = propose(edit book, edit model, pick, tweak, now) else return
      decide(edit book, edit model, number, :approved, now)
    }
    :dispose(pick, act) => {
      (bottle, signed) = (pick % model.recipes.size + 1, signed_by("di", at: now))
      is_allowed = model.discarded.has(bottle) == (act is :restored)
      expect (ledger.dispose(edit book, bottle, act, "Used up", signed) fails _) != is_allowed
      if not is_allowed { return }
      model.disposals.push((bottle, act, signed))
      if act is :discarded {
        _ = model.discarded.add(bottle)
      } else {
        _ = model.discarded.swap_remove(bottle)
      }
    }
  }
}

fn propose(edit book: Register, edit model: Model, pick: Pick, tweak: Tweak, now: Moment) -> Int? {
  (bottle, signed) = (pick % model.recipes.size + 1, signed_by("ann", at: now))
  made = tweaked(bottle, model.recipes[bottle - 1], tweak)
  if made == model.recipes[bottle - 1] {
    expect ledger.propose(edit book, bottle, made, "Misread", signed) fails e
      and e.message == "Nothing has been changed yet."
    return none
  }

  (number, version) = (model.proposals.size + 1, model.histories[bottle - 1].size)
  model.proposals[number] = Correction { bottle, version, recipe: made, reason: "Misread", signed }
  expect ledger.propose(edit book, bottle, made, "Misread", signed) == number
  number
}

fn amend(edit book: Register, edit model: Model, number: Int, tweak: Tweak, now: Moment) {
  (proposal, signed) = (model.proposals[number], signed_by("ed", at: now))
  made = tweaked(proposal.bottle, proposal.recipe, tweak)
  is_allowed = not model.decisions.has(number)
    and proposal.version == model.histories[proposal.bottle - 1].size
    and made != proposal.recipe
    and made != model.recipes[proposal.bottle - 1]
  expect (ledger.amend(edit book, number, made, "Again", signed) fails _) != is_allowed
  if not is_allowed { return }
  model.proposals[number] = Correction { ..proposal, recipe: made }
  model.amendments.push((number, made, signed))
}

fn decide(edit book: Register, edit model: Model, number: Int, verdict: Verdict, now: Moment) {
  proposal = model.proposals[number]
  signed = signed_by(if verdict is :withdrawn { "ann" } else { "bo" }, at: now)
  decision = Decision { verdict, comment: "Checked", signed }
  if verdict is not :approved {
    ledger.decide(edit book, number, decision)
  } else if proposal.version != model.histories[proposal.bottle - 1].size {
    expect ledger.decide(edit book, number, decision) fails e
      and e.message.starts_with("Not approved")
    return
  } else {
    previewed = effects.planned(book, proposal.bottle, proposal.recipe)
    (warned, marked) = (clashes.gained(book, proposal.bottle, proposal.recipe), model.to_check())
    ledger.decide(edit book, number, decision)
    expect effects.applied(book, number) == previewed
    expect previewed.map(it => it.number).sorted() == model.approve(number, signed)
    expect warned == model.to_check().filter(it => not marked.has(it))

    lineages = previewed.map(it => model.lineage(proposal.bottle, it.number))
    expect lineages == lineages.sorted()
    expect previewed.map(it => it.generation) == lineages.map(it => it.size - 1)
  }

  model.decisions[number] = decision
}

fn expect_agreement(book: Register, model: Model) {
  expect Map.of(book.corrections.all().keys(), it => (it, book.correction(it))) == model.proposals
  expect book.amendments.all().map(row => (row.key().0, row.value().recipe, row.value().signed))
    == model.amendments.sorted_by(it => it.0)
  expect book.decisions.all().to_map() == model.decisions
  expect book.disposals.all().map(row => (row.key().0, row.value().act, row.value().signed))
    == model.disposals.sorted_by(it => it.0)
  expect book.bottles.size() == model.histories.size
  for i, expected in model.histories {
    history = book.bottle(i + 1).history
    expect history.map(it => (it.recipe, it.contents.substance, it.signed, it.correction))
      == expected.map(it => (it.recipe, it.substance, it.signed, it.cause))
    for at, entry in history {
      expect are_close(F64(entry.contents.concentration), expected[at].strength)
      expect entry.contents.expiry == expected[at].expiry
    }

    expiry = model.expiry(i + 1)
    setter = model.ancestry(i + 1).first_where(it => model.recipes[it - 1].use_by == expiry)
    expect (family.ancestor_behind(book, model.recipes[i], expiry) else i + 1) == setter
    expect book.is_discarded(i + 1) == model.discarded.has(i + 1)
    expect clashes.has_clash(book, model.recipes[i]) == model.clashes(model.recipes[i])
  }
}

// A bottle is marked with just the corrections whose approval would change it.
fn expect_true_marks(book: Register, model: Model) {
  var marks = Map.of(book.bottles.all().keys(), bottle => (bottle, List<Int>()))
  for number, it in model.proposals {
    if model.decisions.has(number) or it.version != model.histories[it.bottle - 1].size { continue }
    for bottle, _ in cascade.plan(book, it.bottle, it.recipe) { marks[bottle].push(number) }
  }

  for bottle, numbers in marks {
    expect docket.waiting_on(book, bottle) == numbers
    expect docket.under_review(book, [bottle]).is_empty() == numbers.is_empty()
  }

  expect docket.under_review(book, marks.keys()) == marks.keys().filter(it => marks[it].size > 0)
}

// The moves are an hour apart. Each has to show from just after its time, up to that of the next.
fn play_history(played: [Move]) {
  var book = two_families(), model = Model {}
  for made in six_recipes() { model.record(made, signed_by("ann")) }
  var snapshots: List<Model> = [model]
  for i, move in played {
    play_move(edit book, edit model, move, noon + 1h * (i + 1))
    snapshots.push(model)
  }

  expect_agreement(book, model)
  expect_true_marks(book, model)
  for i, snapshot in snapshots {
    for since in [1ms, 1h] {
      then = past.before(book, noon + 1h * i + since)
      expect_agreement(then, snapshot)
      expect_true_marks(then, snapshot)
    }
  }
}

test "the register agrees with the model, now and at every past time" (played: List<Move>) {
  play_history(played)
}

test "it also agrees on a history that's sure to have every kind of move" {
  play_history([
    :propose(4, :rename(0)),
    :propose(3, :show_in(:ng_per_l)),
    :correct(0, :swap_substance),
    :decide(0, :approved),  // The new substance has put this out of date.
    :decide(0, :withdrawn),
    :correct(1, :rename(1)),
    :decide(0, :approved),  // Its source's new name hasn't.
    :record(:weigh(true, 50)),
    :record(:dilute(2, 25)),
    :propose(2, :remake(:weigh(false, 80))),
    :correct(2, :remake(:dilute(0, 40))),
    :decide(0, :rejected),
    :correct(4, :use_by(2)),
    :correct(0, :use_by(3)),  // This stops short of the fifth bottle.
    :correct(0, :use_by(2)),
    :propose(0, :use_by(1)),
    :correct(2, :use_by(4)),
    :correct(4, :use_by(none)),
    :correct(2, :prepared_on(3)),  // That's after its source's expiry, and after its dilution.
    :record(:dilute(5, 25)),
    :propose(2, :rename(0)),
    :dispose(2, :discarded),
    :dispose(2, :discarded),
    :record(:dilute(5, 25)),
    :decide(1, :approved),
    :correct(0, :use_by(4)),  // This goes through the discarded bottle.
    :correct(5, :remake(:dilute(2, 40))),
    :dispose(2, :restored),
    :dispose(2, :restored),
  ])
}

test "it also agrees on a history with amendments that are made and refused" {
  play_history([
    :propose(0, :rename(0)),
    :amend(0, :rename(0)),  // This leaves it as it was.
    :amend(0, :use_by(2)),  // It now reaches the descendants.
    :propose(2, :use_by(3)),
    :amend(0, :use_by(none)),  // This would leave nothing to correct.
    :amend(0, :remake(:dilute(0, 40))),
    :amend(1, :use_by(none)),  // It no longer reaches them.
    :amend(1, :remake(:weigh(true, 50))),
    :decide(0, :approved),
    :amend(1, :rename(1)),  // This has been decided.
    :amend(0, :rename(1)),  // This is out of date.
  ])
}
