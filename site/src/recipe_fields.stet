// The fields of a recipe, for recording a bottle and for correcting one.
import editing { Draft }
import ../../share/recipe { Dilution, Recipe, Unit, Weighing }
import ./layout { Field }
import ./source_field { SourceField }

// `bottle` is the number of the one that's being corrected, or none for a new one.
pub view RecipeFields(edit draft: Draft<Recipe>, bottle: Int? = none) {
  <Field label="Name" value={edit @draft.name} required autocomplete="off"/>
  <fieldset class="row method" aria-label="Made by">
    <label><input type="radio" value="weighing" checked={edit @draft.method}/>"Weighing"</label>
    <label><input type="radio" value="dilution" checked={edit @draft.method}/>"Dilution"</label>
  </fieldset>
  <div class="field-pairs">
    if @draft.method.dilution.is_on() {
      <DilutionFields dilution={edit @draft.method.dilution} bottle={bottle}/>
    } else {
      <WeighingFields weighing={edit @draft.method.weighing}/>
    }
    <Field label="Final volume (mL)" inputmode="decimal" value={edit @draft.volume} required/>
    <Field label="Solvent" value={edit @draft.solvent} required/>
    <div class="both field-pairs">
      <Field
        label="Prepared on"
        type="date"
        value={edit @draft.prepared_on}
        required={bottle is none}
      />
      <Field label="Use by (optional)" type="date" value={edit @draft.use_by}/>
    </div>
    <label>
      "Show concentration in"
      <select value={edit @draft.unit}>
        for unit in Unit.all { <option value={unit.name}>{unit.symbol}</option> }
      </select>
    </label>
    <Field label="Notebook page (optional)" value={edit @draft.notebook}/>
  </div>
}

view WeighingFields(edit weighing: Draft<Weighing>) {
  <Field label="Substance" value={edit @weighing.substance} required/>
  <Field label="Lot (optional)" value={edit @weighing.lot}/>
  <Field label="Mass (mg)" inputmode="decimal" value={edit @weighing.mass} required/>
  <Field label="Purity (%)" inputmode="decimal" value={edit @weighing.purity} required/>
}

view DilutionFields(edit dilution: Draft<Dilution>, bottle: Int?) {
  <div class="both"><SourceField source={edit @dilution.source} bottle={bottle}/></div>
  <Field label="Aliquot (mL)" inputmode="decimal" value={edit @dilution.aliquot} required/>
}
