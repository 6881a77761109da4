// The fields of a recipe, for recording a bottle and for correcting one.
import editing { Draft }
import time
import unicode
import widgets/combobox
import ../../share/codes
import ../../share/recipe { Dilution, Recipe, Unit, Weighing }
import ../../share/shelf_life { day_text, state_on }
import ../../src/listing { Line }
import ./layout { Field }
import ./today

// `bottle` is the number of the one that's being corrected, or none for a new one.
pub view RecipeFields(edit draft: Draft<Recipe>, bottle: Int? = none) {
  <Field label="Name" value={edit @draft.name} required autocomplete="off"/>
  <fieldset class="row method" aria-label="Made by">
    <label><input type="radio" value="weighing" checked={edit @draft.method}/>"Weighing"</label>
    <label><input type="radio" value="dilution" checked={edit @draft.method}/>"Dilution"</label>
  </fieldset>
  <div class="field-pairs">
    if @draft.method.dilution.is_on() {
      <DilutionFields dilution={edit @draft.method.dilution} bottle={bottle}/>
    } else {
      <WeighingFields weighing={edit @draft.method.weighing}/>
    }
    <Field label="Final volume (mL)" inputmode="decimal" value={edit @draft.volume} required/>
    <Field label="Solvent" value={edit @draft.solvent} required/>
    <div class="both field-pairs">
      <Field
        label="Prepared on"
        type="date"
        value={edit @draft.prepared_on}
        required={bottle is none}
      />
      <Field label="Use by (optional)" type="date" value={edit @draft.use_by}/>
    </div>
    <label>
      "Show concentration in"
      <select value={edit @draft.unit}>
        for unit in Unit.all { <option value={unit.name}>{unit.symbol}</option> }
      </select>
    </label>
    <Field label="Notebook page (optional)" value={edit @draft.notebook}/>
  </div>
}

view WeighingFields(edit weighing: Draft<Weighing>) {
  <Field label="Substance" value={edit @weighing.substance} required/>
  <Field label="Lot (optional)" value={edit @weighing.lot}/>
  <Field label="Mass (mg)" inputmode="decimal" value={edit @weighing.mass} required/>
  <Field label="Purity (%)" inputmode="decimal" value={edit @weighing.purity} required/>
}

view DilutionFields(edit dilution: Draft<Dilution>, bottle: Int?) {
  <div class="both"><SourceField source={edit @dilution.source} bottle={bottle}/></div>
  <Field label="Aliquot (mL)" inputmode="decimal" value={edit @dilution.aliquot} required/>
}

// Typing clears the choice, so the form can't send a bottle other than the one that it shows.
view SourceField(edit source: Draft<Int>, bottle: Int?) {
  var typed = ""
  live search: Text = if @source.value() is none { unicode.trim(@typed) } else { "" }
  live found = Server.listing.sources(@search, bottle)
  live chosen = Server.listing.one(@source.value())

  // A whole code means that one bottle, though the list has other matches too.
  live wanted = codes.bottle_number(@search)
  live is_offered = (@found else []).any(line => line.number == @wanted)
  live why_not = Server.listing.why_not_source(@wanted, bottle)

  // Enter picks whatever is highlighted, so that has to be something that was asked for.
  live highlights_first = if @wanted is none { not @search.is_empty() } else { @is_offered }

  fn pick(number: Int) {
    @source.set(number)
    @typed = ""
  }

  action pick_wanted() {
    restart if running

    await until @found is not none
    if @is_offered and @wanted is some(number) { pick(number) }
  }

  // This hears an Enter that the list had no use for, as when its answer hasn't come yet.
  <label
    on.keydown.enter={
      if @wanted is none { return }
      event.prevent_default()
      pick_wanted()
    }
  >
    "Diluted from"
    <combobox.Combobox
      text={
        if @source.value() is some(number) { describe(number, @chosen else none) } else { @typed }
      }
      options={@found else []}
      no_options={if @found is none { "Searching…" } else { "No bottle matches." }}
      placeholder="Search by number, name or substance"
      mode={if @highlights_first { :auto_highlight } else { :suggest }}
      form-part={edit @source}
      form-problem={if @source.value() is none { "Pick a bottle from the list." }}
      on.input={
        pick_wanted.stop()
        @typed = value
        editing.enter(edit @source, "")
      }
      on.pick={pick(value.number)}
    >
      view row(line) {
        <div>"{describe(line.number, line)} " <small>{fitness(line, today.date)}</small></div>
      }
    </combobox.Combobox>
  </label>
  if @why_not is some(some(reason)) { <small class="unusable" role="alert">{reason}</small> }

  // In the field, a narrow screen would cut this off.
  if @chosen is some(some(line)) { <small class="fitness">{fitness(line, today.date)}</small> }
}

fn describe(number: Int, line: Line?) -> Text {
  known = line else return codes.bottle(number)
  "{codes.bottle(number)} · {known.name} · {known.concentration}"
}

fn fitness(line: Line, day: time.Date) -> Text {
  expiry = if line.expiry is some(last) { "expiry {day_text(last)}" } else { "no expiry" }
  "{state_on(day, line.expiry, line.is_discarded).label}, {expiry}"
}
