// Plays random histories on the ledger and on a plain model, and compares them. The model keeps
// only what was typed, and works out each concentration from the top, in floating point.
import ../share/recipe { Recipe }
import ./fixtures { dilution, noon, signed_by, six_recipes, stock, two_families }
import ./effects
import ./ledger
import ./past
import ./register { Decision, Register }

type Pick = Int where 0 <= it <= 20
type Amount = Int where 20 <= it <= 99
type Making = weigh(Amount) | dilute(Pick, Amount)
type Move = record(Making) | propose(Pick, Making) | approve(Pick) | reject(Pick)

// `changes` is how often its bottle had changed when it was proposed.
data Proposal { number: Int, bottle: Int, recipe: Recipe, changes: Int }
data Model { recipes: List<Recipe>, changes: List<Int>, open: List<Proposal> = [] }

fn Model.strength(self, number: Int) -> F64 {
  recipe = @recipes[number - 1]
  match recipe.method {
    :weighing(it) => F64(it.mass) * (F64(it.purity) / 100.0) / (F64(recipe.volume) / 1000.0)
    :dilution(it) => @strength(it.source) * F64(it.aliquot) / F64(recipe.volume)
  }
}

fn Model.strengths(self) -> List<F64> { List.filled_by(@recipes.size, i => @strength(i + 1)) }

fn are_close(a: F64, b: F64) -> Bool { (a - b).abs() < 1e-10 }

// Returns the numbers of the bottles that change.
fn Model.approve(edit self, proposal: Proposal) -> List<Int> {
  earlier = @strengths()
  @recipes[proposal.bottle - 1] = proposal.recipe
  var changed = List<Int>()
  for i, strength in @strengths() {
    if i + 1 == proposal.bottle or not are_close(strength, earlier[i]) {
      @changes[i] += 1
      changed.push(i + 1)
    }
  }

  changed
}

fn recipe_for(number: Int, making: Making) -> Recipe {
  match making {
    :dilute(pick, aliquot) if number > 1 =>
      dilution(number - 1 - pick % (number - 1), recipe.Milliliters(aliquot), 100)
    :dilute(_, purity) | :weigh(purity) => stock(purity: recipe.Percent(purity))
  }
}

fn play_move(edit book: Register, edit model: Model, move: Move, now: Moment) {
  match move {
    :record(making) => {
      made = recipe_for(model.recipes.size + 1, making)
      _ = ledger.record(edit book, made, signed_by("ann", at: now))
      model.recipes.push(made)
      model.changes.push(0)
    }
    :propose(pick, making) => {
      bottle = pick % model.recipes.size + 1
      made = recipe_for(bottle, making)
      if made == model.recipes[bottle - 1] { return }
      number = ledger.propose(edit book, bottle, made, "Misread", signed_by("ann", at: now))
      model.open.push(Proposal { number, bottle, recipe: made, changes: model.changes[bottle - 1] })
    }
    :approve(pick) | :reject(pick) => {
      if model.open.is_empty() { return }
      proposal = model.open.remove(pick % model.open.size)
      verdict: register.Verdict = if move is :approve(_) { :approved } else { :rejected }
      decide(edit book, edit model, proposal, Decision {
        verdict,
        comment: "Checked",
        signed: signed_by("bo", at: now),
      })
    }
  }
}

fn decide(edit book: Register, edit model: Model, proposal: Proposal, decision: Decision) {
  if decision.verdict is :rejected {
    ledger.decide(edit book, proposal.number, decision)
  } else if proposal.changes != model.changes[proposal.bottle - 1] {
    expect ledger.decide(edit book, proposal.number, decision) fails e
      and e.message.starts_with("Not approved")
  } else {
    previewed = effects.planned(book, proposal.bottle, proposal.recipe)
    ledger.decide(edit book, proposal.number, decision)
    expect effects.applied(book, proposal.number) == previewed
    expect previewed.map(it => it.number).sorted() == model.approve(proposal)
  }
}

test "the register agrees with the model, now and at every past time" (moves: List<Move>) {
  var book = two_families(), model = Model { recipes: six_recipes(), changes: List.filled(6, 0) }
  var snapshots = List<List<F64>>()
  for i, move in moves {
    play_move(edit book, edit model, move, noon + 1h * (i + 1))
    snapshots.push(model.strengths())
  }

  for i, expected in snapshots {
    bottles = past.before(book, noon + 1h * (i + 2)).bottles.all().values()
    expect bottles.size == expected.size
    for at, bottle in bottles {
      expect are_close(F64(bottle.latest().contents.concentration), expected[at])
    }
  }
}
