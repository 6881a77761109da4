// Proposing a correction. The bottles that it would reach are listed as the analyst types.
import calls
import editing { Draft }
import router
import ../../share/codes
import ../../src/bottles
import ../../src/corrections
import ./layout { Shell }
import ./reach_preview { PreviewAside }
import ./recipe_fields { RecipeFields, drop_end_zeros }

view ProposeScreen(number: Int) at "/bottles/{number}/correct" in Shell {
  live bottle = await Server.bottles.page(number)
  live version = calls.deciding_on(@bottle.version)

  // allow(unchecked-edit): A proposal overwrites nothing, and it's sent with the version above.
  var draft = Draft.of(@bottle.recipe).preset((edit new) => drop_end_zeros(edit new))

  <title>"Correct {codes.bottle(number)}"</title>
  <hgroup>
    <h1>"Correct {codes.bottle(number)} {@bottle.recipe.name}"</h1>
    <p>"Change what was entered wrongly. The register stays as it is until a reviewer approves."</p>
  </hgroup>
  <div class="two-columns">
    <form
      edits={edit @draft}
      key={number}
      on.submit={
        correction = await Server.corrections.propose(number, @version.seen, form)
        router.push("/corrections/{correction}")
      }
    >
      <RecipeFields draft={edit @draft} bottle={number}/>
      <label>"Reason" <textarea name="reason" rows="3" required></textarea></label>
      <footer>
        <button class="primary">"Send for review"</button>
        <button type="button" class="ghost" on.click={router.push("/bottles/{number}")}>
          "Cancel"
        </button>
      </footer>
    </form>
    <PreviewAside bottle={number} typed={@draft.value()}/>
  </div>
}
