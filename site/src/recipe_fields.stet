// The fields of a recipe, for recording a bottle and for correcting one.
import editing { Draft }
import time
import widgets/combobox
import ../../share/codes
import ../../share/recipe { Dilution, Recipe, Unit, Weighing }
import ../../share/shelf_life { day_text, state_on }
import ../../src/listing { Line }
import ./layout { Field }
import ./today

// `bottle` is the number of the one that's being corrected, or none for a new one.
pub view RecipeFields(edit draft: Draft<Recipe>, bottle: Int? = none) {
  <Field label="Name" value={edit @draft.name} required autocomplete="off"/>
  <fieldset class="row method" aria-label="Made by">
    <label><input type="radio" value="weighing" checked={edit @draft.method}/>"Weighing"</label>
    <label><input type="radio" value="dilution" checked={edit @draft.method}/>"Dilution"</label>
  </fieldset>
  <div class="field-pairs">
    if @draft.method.dilution.is_on() {
      <DilutionFields dilution={edit @draft.method.dilution} bottle={bottle}/>
    } else {
      <WeighingFields weighing={edit @draft.method.weighing}/>
    }
    <Field label="Final volume (mL)" inputmode="decimal" value={edit @draft.volume} required/>
    <Field label="Solvent" value={edit @draft.solvent} required/>
    <div class="both field-pairs">
      <Field
        label="Prepared on"
        type="date"
        value={edit @draft.prepared_on}
        required={bottle is none}
      />
      <Field label="Use by (optional)" type="date" value={edit @draft.use_by}/>
    </div>
    <label>
      "Show concentration in"
      <select value={edit @draft.unit}>
        for unit in Unit.all { <option value={unit.name}>{unit.symbol}</option> }
      </select>
    </label>
    <Field label="Notebook page (optional)" value={edit @draft.notebook}/>
  </div>
}

view WeighingFields(edit weighing: Draft<Weighing>) {
  <Field label="Substance" value={edit @weighing.substance} required/>
  <Field label="Lot (optional)" value={edit @weighing.lot}/>
  <Field label="Mass (mg)" inputmode="decimal" value={edit @weighing.mass} required/>
  <Field label="Purity (%)" inputmode="decimal" value={edit @weighing.purity} required/>
}

view DilutionFields(edit dilution: Draft<Dilution>, bottle: Int?) {
  <div class="both"><SourceField source={edit @dilution.source} bottle={bottle}/></div>
  <Field label="Aliquot (mL)" inputmode="decimal" value={edit @dilution.aliquot} required/>
}

// Typing clears the choice, so the form can't send a bottle other than the one that it shows.
view SourceField(edit source: Draft<Int>, bottle: Int?) {
  var typed = ""
  live found = Server.listing.sources(@typed, bottle)
  live chosen = Server.listing.one(@source.value())

  <label>
    "Diluted from"
    <combobox.Combobox
      text={
        if @source.value() is some(number) { describe(number, @chosen else none) } else { @typed }
      }
      options={@found else []}
      no_options={if @found is none { "Searching…" } else { "No bottle matches." }}
      placeholder="Search by number, name or substance"
      mode={:auto_highlight}
      form-part={edit @source}
      form-problem={if @source.value() is none { "Pick a bottle from the list." }}
      on.input={
        @typed = value
        editing.enter(edit @source, "")
      }
      on.pick={
        @source.set(value.number)
        @typed = ""
      }
    >
      view row(line) {
        <div>"{describe(line.number, line)} " <small>{fitness(line, today.date)}</small></div>
      }
    </combobox.Combobox>
  </label>

  // In the field, a narrow screen would cut this off.
  if @chosen is some(some(line)) { <small class="fitness">{fitness(line, today.date)}</small> }
}

fn describe(number: Int, line: Line?) -> Text {
  known = line else return codes.bottle(number)
  "{codes.bottle(number)} · {known.name} · {known.concentration}"
}

fn fitness(line: Line, day: time.Date) -> Text {
  expiry = if line.expiry is some(last) { "expiry {day_text(last)}" } else { "no expiry" }
  "{state_on(day, line.expiry, line.is_discarded).label}, {expiry}"
}
