// Amending a waiting proposal, in the form that proposed it.
import calls { Seen }
import editing { Draft }
import router
import ../../share/codes
import ../../src/amendments
import ./layout { Shell }
import ./reach_preview { PreviewAside }
import ./recipe_fields { RecipeFields, drop_end_zeros }

view AmendScreen(number: Int) at "/corrections/{number}/amend" in Shell {
  live proposal = await Server.amendments.standing(number)

  // The form doesn't follow other people's amendments, and is refused once there has been one.
  var opened = @proposal

  // allow(unchecked-edit): An amendment overwrites nothing, and it's sent with the count above.
  var draft = Draft.of(@opened.recipe).preset((edit new) => drop_end_zeros(edit new))

  <title>"Amend {codes.correction(number)}"</title>
  <hgroup>
    <h1>
      "Amend {codes.correction(number)}, "
      "for {codes.bottle(@proposal.bottle)} {@proposal.bottle_name}"
    </h1>
    <p>
      "The proposal goes on waiting. Someone who hasn't proposed or amended it has to approve it."
    </p>
  </hgroup>
  if @proposal.why_not is some(reason) {
    <p class="notice" role="status">{reason}</p>
  } else if @proposal.count != @opened.count {
    <div class="notice row" role="status">
      <p>"This proposal has been amended since you opened the form."</p>
      <button on.click={@opened = @proposal}>"Start again"</button>
    </div>
  }
  <div class="two-columns">
    <form
      edits={edit @draft}
      key={@opened.count}
      on.submit={
        // allow(unchecked-edit): No refresh changes `opened`, and a second press mustn't pass.
        await Server.amendments.amend(number, Seen.of(@opened.count), form)
        @opened = @proposal  // Or else the notice would show until the next screen came.
        router.push("/corrections/{number}")
      }
    >
      <RecipeFields draft={edit @draft} bottle={@proposal.bottle}/>
      <label>"Note" <textarea name="note" rows="3" required></textarea></label>
      <footer>
        <button class="primary">"Save amendment"</button>
        <button type="button" class="ghost" on.click={router.push("/corrections/{number}")}>
          "Cancel"
        </button>
      </footer>
    </form>
    <PreviewAside bottle={@proposal.bottle} typed={@draft.value()}/>
  </div>
}
