// Small views that several screens use.
import ../../share/codes
import ../../share/shelf_life { BottleState, day_text }
import ../../src/bottles { Label }
import ../../src/wording { Difference }
import ./as_of { AsOf }

pub view BottleLabel(label: Label) {
  <div class="bottle-label">
    <p class="contents">{label.contents}</p>
    <p class="figure">{label.concentration}</p>
    <p class="working">{label.working}</p>
  </div>
}

table tone_for(state: BottleState) -> Literal {
  :in_use    => "success"
  :expired   => "danger"
  :discarded => "muted"
}

pub view StateBadge(state: BottleState) {
  <span class="badge state {tone_for(state)}">{state.label}</span>
}

pub view Expiry(label: Label, when: AsOf = AsOf { day: none, minute: none }) {
  <p class="expiry">
    if label.expiry is some(day) {
      "Expiry " <strong>{day_text(day)}</strong> ", set by "
      if label.expiry_set_by is some(number) {
        <a class="code" href={when.bottle_link(number)}>{codes.bottle(number)}</a>
      } else {
        "this bottle"
      }
    } else {
      "No expiry"
    }
  </p>
}

pub view CorrectionLinks(numbers: [Int]) {
  for i, number in numbers key number {
    if i > 0 { ", " }
    <a class="code" href="/corrections/{number}">{codes.correction(number)}</a>
  }
}

// In plain text, an arrow between two right-to-left values would point at the old one.
pub view Change(difference: Difference, is_marked: Bool = false) {
  <span class="change" dir="ltr">
    <bdi>
      if is_marked { <del>{difference.was}</del> } else { {difference.was} }
    </bdi>
    " → "
    <bdi>
      if is_marked { <ins>{difference.now}</ins> } else { {difference.now} }
    </bdi>
  </span>
}

pub view Summary(differences: [Difference]) {
  <span class="summary">
    for i, difference in differences {
      if i > 0 { "; " }
      "{difference.label} " <Change difference={difference}/>
    }
  </span>
}
