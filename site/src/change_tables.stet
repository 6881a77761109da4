// Tables of old and new values. As in a notebook, an old value is struck out but can still be read.
import extra/data_table { column }
import ../../share/codes
import ../../share/shelf_life { expiry_text }
import ../../src/effects { Effect }
import ../../src/wording { Difference }
import ./changes { Change }

const usual_page_size = data_table.Query {}.page_size

// A difference that's in words still has its old value here, so that its column has no gap.
pub view DifferenceTable(differences: List<Difference>, label: Str, was: Str, now: Str) {
  live columns = [
    column("label", "Field", sortable: false),
    column("was", was, sortable: false, cell_class: "wrap"),
    column("now", now, sortable: false, cell_class: "wrap"),
  ]
  live table = data_table.table(differences, it => it.label, @columns)

  <data_table.Table table={@table} label={label} cards={false}>
    view cell(difference, field) {
      match field {
        "was" => <del>{difference.was}</del>
        "now" => <ins>{difference.in_words else difference.now}</ins>
        else => "{difference.label}"
      }
    }
  </data_table.Table>
}

// Bottles that were recorded after `proposed_at` are marked, since the proposer never saw them.
pub view EffectTable(effects: List<Effect>, proposed_at: Moment? = none) {
  live columns = [
    column("name", "Bottle", sortable: false, cell_class: "wrap"),
    column("was", "Old", sortable: false, numeric: true),
    column("now", "New", sortable: false, numeric: true),
    column("change", "Change", sortable: false, numeric: true),
  ]
  live table = data_table.table(effects, it => "{it.number}", @columns)

  <data_table.Table table={@table} label="Bottles reached">
    view cell(effect, field) {
      match field {
        "name" => <ReachedBottle effect={effect} proposed_at={proposed_at}/>
        "change" => "{effect.change}"
        _ if effect.was == effect.now => <span class="figure">{effect.now}</span>
        "was" => <del class="figure">{effect.was}</del>
        else => <ins class="figure">{effect.now}</ins>
      }
    }
  </data_table.Table>
  if effects.size > usual_page_size { <data_table.Footer table={@table}/> }
}

view ReachedBottle(effect: Effect, proposed_at: Moment?) {
  <div
    class="reached"
    class.descendant={effect.generation > 0}
    style.margin-left="{min(effect.generation, 6) * 18}px"
  >
    <a class="code" href="/bottles/{effect.number}">{codes.bottle(effect.number)}</a>
    " {effect.name}"
    if effect.new_substance is some(substance) { <small>"Becomes {substance}"</small> }
    if effect.old_expiry != effect.new_expiry {
      <small>
        "Expiry "
        <Change
          was={expiry_text(effect.old_expiry)}
          now={expiry_text(effect.new_expiry)}
          is_marked={true}
        />
      </small>
    } else if effect.new_expiry is not none {
      <small>"Expiry {expiry_text(effect.new_expiry)}"</small>
    }
    if proposed_at is some(at) and effect.recorded_at > at {
      <small class="warning">"Recorded after the proposal"</small>
    }
  </div>
}

pub view NewClashes(bottles: [Int]) {
  if bottles.is_empty() { return }
  <p class="notice clash">
    "Would be marked " <strong>"Check dates"</strong> ": "
    for i, number in bottles key number {
      if i > 0 { ", " }
      <a class="code" href="/bottles/{number}">{codes.bottle(number)}</a>
    }
  </p>
}

// Takes a list that begins with the corrected bottle, and gives "B-001 and 3 descendants".
pub fn reach_text(effects: [Effect]) -> Text {
  corrected = effects.first() else return "no bottle"
  if effects.size == 1 { return "only {codes.bottle(corrected.number)}" }
  "{codes.bottle(corrected.number)} and {(effects.size - 1).with_noun("descendant", "descendants")}"
}
