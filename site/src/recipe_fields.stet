// The fields of a recipe, for recording a bottle and for correcting one.
import editing { Draft }
import ../../share/figures { without_end_zeros }
import ../../share/recipe { Dilution, Recipe, Unit, Weighing }
import ./layout { Field }
import ./source_field { SourceField }

// `bottle` is the number of the one that's being corrected, or none for a new one.
pub view RecipeFields(edit draft: Draft<Recipe>, bottle: Int? = none) {
  <Field label="Name" value={edit @draft.name} required autocomplete="off"/>
  <fieldset class="row method" aria-label="Made by">
    <label><input type="radio" value="weighing" checked={edit @draft.method}/>"Weighing"</label>
    <label><input type="radio" value="dilution" checked={edit @draft.method}/>"Dilution"</label>
  </fieldset>
  <div class="field-pairs">
    if @draft.method.dilution.is_on() {
      <DilutionFields dilution={edit @draft.method.dilution} bottle={bottle}/>
    } else {
      <WeighingFields weighing={edit @draft.method.weighing}/>
    }
    <Field label="Final volume (mL)" inputmode="decimal" value={edit @draft.volume} required/>
    <Field label="Solvent" value={edit @draft.solvent} required/>
    <div class="both field-pairs">
      <Field
        label="Prepared on"
        type="date"
        value={edit @draft.prepared_on}
        required={bottle is none}
      />
      <Field label="Use by (optional)" type="date" value={edit @draft.use_by}/>
    </div>
    <label>
      "Show concentration in"
      <select value={edit @draft.unit}>
        for unit in Unit.all { <option value={unit.name}>{unit.symbol}</option> }
      </select>
    </label>
    <Field label="Notebook page (optional)" value={edit @draft.notebook}/>
  </div>
}

view WeighingFields(edit weighing: Draft<Weighing>) {
  <Field label="Substance" value={edit @weighing.substance} required/>
  <Field label="Lot (optional)" value={edit @weighing.lot}/>
  <Field label="Mass (mg)" inputmode="decimal" value={edit @weighing.mass} required/>
  <Field label="Purity (%)" inputmode="decimal" value={edit @weighing.purity} required/>
}

view DilutionFields(edit dilution: Draft<Dilution>, bottle: Int?) {
  <div class="both"><SourceField source={edit @dilution.source} bottle={bottle}/></div>
  <Field label="Aliquot (mL)" inputmode="decimal" value={edit @dilution.aliquot} required/>
}

// This changes just what each field shows. Giving it new text would count as the analyst's edit,
// and clash with someone else's correction of that field.
pub fn drop_end_zeros(edit draft: Draft<Recipe>) {
  volume = copy draft.volume.text()
  editing.enter(edit draft.volume, volume, shown: without_end_zeros(volume))
  if draft.method.dilution.is_on() {
    aliquot = copy draft.method.dilution.aliquot.text()
    editing.enter(edit draft.method.dilution.aliquot, aliquot, shown: without_end_zeros(aliquot))
  } else {
    edit weighing = draft.method.weighing
    (mass, purity) = (copy weighing.mass.text(), copy weighing.purity.text())
    editing.enter(edit weighing.mass, mass, shown: without_end_zeros(mass))
    editing.enter(edit weighing.purity, purity, shown: without_end_zeros(purity))
  }
}
