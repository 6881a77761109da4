// Proposing a correction. The bottles that it would reach are listed as the analyst types.
import calls
import editing { Draft }
import router
import ../../share/codes
import ../../share/figures { without_end_zeros }
import ../../share/recipe { Recipe }
import ../../src/bottles
import ../../src/corrections { Forecast }
import ./change_tables { DifferenceTable, EffectTable, NewClashes, reach_text }
import ./layout { Shell }
import ./recipe_fields { RecipeFields }

view ProposeScreen(number: Int) at "/bottles/{number}/correct" in Shell {
  live bottle = await Server.bottles.page(number)
  live version = calls.deciding_on(@bottle.version)

  // allow(unchecked-edit): A proposal overwrites nothing, and it's sent with the version above.
  var draft = Draft.of(@bottle.recipe).preset((edit new) => drop_end_zeros(edit new))

  <title>"Correct {codes.bottle(number)}"</title>
  <hgroup>
    <h1>"Correct {codes.bottle(number)} {@bottle.recipe.name}"</h1>
    <p>"Change what was entered wrongly. The register stays as it is until a reviewer approves."</p>
  </hgroup>
  <div class="two-columns">
    <form
      edits={edit @draft}
      key={number}
      on.submit={
        correction = await Server.corrections.propose(number, @version.seen, form)
        router.push("/corrections/{correction}")
      }
    >
      <RecipeFields draft={edit @draft} bottle={number}/>
      <label>"Reason" <textarea name="reason" rows="3" required></textarea></label>
      <footer>
        <button class="primary">"Send for review"</button>
        <button type="button" class="ghost" on.click={router.push("/bottles/{number}")}>
          "Cancel"
        </button>
      </footer>
    </form>
    <PreviewAside bottle={number} typed={@draft.value()}/>
  </div>
}

// This changes just what each field shows. Giving it new text would count as the analyst's edit,
// and clash with someone else's correction of that field.
pub fn drop_end_zeros(edit draft: Draft<Recipe>) {
  volume = copy draft.volume.text()
  editing.enter(edit draft.volume, volume, shown: without_end_zeros(volume))
  if draft.method.dilution.is_on() {
    aliquot = copy draft.method.dilution.aliquot.text()
    editing.enter(edit draft.method.dilution.aliquot, aliquot, shown: without_end_zeros(aliquot))
  } else {
    edit weighing = draft.method.weighing
    (mass, purity) = (copy weighing.mass.text(), copy weighing.purity.text())
    editing.enter(edit weighing.mass, mass, shown: without_end_zeros(mass))
    editing.enter(edit weighing.purity, purity, shown: without_end_zeros(purity))
  }
}

pub view PreviewAside(bottle: Int, typed: Recipe?) {
  <aside aria-live="polite">
    if typed is some(recipe) {
      <ReachPreview bottle={bottle} recipe={recipe}/>
    } else {
      <p class="empty">"A field is empty or doesn't fit, so there's nothing to work out yet."</p>
    }
  </aside>
}

// The last answer stays, dimmed, until the next one comes, so the list doesn't jump at each key.
view ReachPreview(bottle: Int, recipe: Recipe) {
  live latest = Server.corrections.preview(bottle, recipe)
  live preview = calls.keep_previous(@latest)

  <div class="stack" class.dimmed={@preview.is_stale}>
    match @preview.value {
      some(:possible(forecast)) => <ForecastTables forecast={forecast}/>
      some(:impossible(reason)) => <p class="alert warning">{reason}</p>
      some(:unchanged) | none => <p class="empty">
        "Change a value to see every bottle that it would reach."
      </p>
    }
  </div>
}

view ForecastTables(forecast: Forecast) {
  <h2>"Would reach {reach_text(forecast.effects)}"</h2>
  <DifferenceTable
    differences={forecast.differences}
    label="Proposal"
    was="Entered"
    now="Proposed"
  />
  <NewClashes bottles={forecast.to_check}/>
  <EffectTable effects={forecast.effects}/>
}
