// Recording a bottle. Its concentration and its expiry are worked out as the analyst types.
import editing { Draft }
import router
import time
import widgets/toasts
import ../../share/codes
import ../../share/recipe { Day, Dilution, Recipe, Weighing }
import ../../src/bottles
import ./layout { Shell }
import ./parts { BottleLabel, Expiry }
import ./recipe_fields { RecipeFields }
import ./today

// `source` is the bottle to dilute, if the analyst came from its screen.
view RecordScreen(source: Int? = none) at "/bottles/new" in Shell {
  var draft = Draft<Recipe>.blank().preset((edit new) => start_from(edit new, source, today.date))

  <title>"Record a bottle"</title>
  <hgroup>
    <h1>"Record a bottle"</h1>
    <p>"Once it's recorded, only an approved correction can change it."</p>
  </hgroup>
  <div class="two-columns even">
    <form
      edits={edit @draft}
      key={source else 0}
      on.submit={
        number = await Server.bottles.record(form)
        toasts.show("Recorded. Write {codes.bottle(number)} on the bottle.", kind: :success)
        router.push("/bottles/{number}")
      }
    >
      <RecipeFields draft={edit @draft}/>
      <footer>
        <button class="primary">"Record"</button>
        <button type="button" class="ghost" on.click={router.push("/")}>"Cancel"</button>
      </footer>
    </form>
    <aside class="stack" aria-live="polite">
      <h2>"Concentration and expiry"</h2>
      if @draft.value() is some(recipe) {
        <LabelPreview recipe={recipe}/>
      } else {
        <p class="empty">"They're worked out here as soon as the form is filled in."</p>
      }
    </aside>
  </div>
}

// A draft's case can only be chosen by giving it a whole value, so this gives one and clears it.
fn start_from(edit draft: Draft<Recipe>, source: Int?, day: time.Date) {
  draft.prepared_on.set(Day.of(day))
  if source is some(number) {
    draft.method.set(:dilution(Dilution { source: number, aliquot: 1 }))
    editing.enter(edit draft.method.dilution.aliquot, "")
  } else {
    draft.method.set(:weighing(Weighing { substance: "?", mass: 1, purity: 1 }))
    draft.method.weighing = Draft<Weighing>.blank()
  }
}

view LabelPreview(recipe: Recipe) {
  live preview = Server.bottles.preview(recipe)

  match @preview {
    some(:possible(label)) => {
      <BottleLabel label={label}/>
      <Expiry label={label}/>
    }
    some(:impossible(reason)) => <p class="alert warning">{reason}</p>
    none => <p class="empty">"Working it out…"</p>
  }
}
