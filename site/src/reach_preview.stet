// What a correction would reach, beside the form that proposes or amends it.
import calls
import ../../share/recipe { Recipe }
import ../../src/corrections { Forecast }
import ./change_tables { DifferenceTable, EffectTable, NewClashes, reach_text }

pub view PreviewAside(bottle: Int, typed: Recipe?) {
  <aside aria-live="polite">
    if typed is some(recipe) {
      <ReachPreview bottle={bottle} recipe={recipe}/>
    } else {
      <p class="empty">"A field is empty or doesn't fit, so there's nothing to work out yet."</p>
    }
  </aside>
}

// The last answer stays, dimmed, until the next one comes, so the list doesn't jump at each key.
view ReachPreview(bottle: Int, recipe: Recipe) {
  live latest = Server.corrections.preview(bottle, recipe)
  live preview = calls.keep_previous(@latest)

  <div class="stack" class.dimmed={@preview.is_stale}>
    match @preview.value {
      some(:possible(forecast)) => <ForecastTables forecast={forecast}/>
      some(:impossible(reason)) => <p class="alert warning">{reason}</p>
      some(:unchanged) | none => <p class="empty">
        "Change a value to see every bottle that it would reach."
      </p>
    }
  </div>
}

view ForecastTables(forecast: Forecast) {
  <h2>"Would reach {reach_text(forecast.effects)}"</h2>
  <DifferenceTable
    differences={forecast.differences}
    label="Proposal"
    was="Entered"
    now="Proposed"
  />
  <NewClashes bottles={forecast.to_check}/>
  <EffectTable effects={forecast.effects}/>
}
