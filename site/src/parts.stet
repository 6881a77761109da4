// Small views that several screens use.
import locale
import ../../share/codes
import ../../share/shelf_life { BottleState, day_text }
import ../../src/bottles { Label }
import ./as_of { AsOf }

pub view BottleLabel(label: Label) {
  <div class="bottle-label">
    <p class="contents">{label.contents}</p>
    <p class="figure">{label.concentration}</p>
    <p class="working">{label.working}</p>
  </div>
}

table tone_for(state: BottleState) -> Literal {
  :in_use    => "success"
  :expired   => "danger"
  :discarded => "muted"
}

pub view StateBadge(state: BottleState) {
  <span class="badge state {tone_for(state)}">{state.label}</span>
}

pub view Expiry(label: Label, when: AsOf = AsOf { day: none, minute: none }) {
  <p class="expiry">
    if label.expiry is some(day) {
      "Expiry " <strong>{day_text(day)}</strong> ", set by "
      if label.expiry_set_by is some(number) {
        <a class="code" href={when.bottle_link(number)}>{codes.bottle(number)}</a>
      } else {
        "this bottle"
      }
    } else {
      "No expiry"
    }
  </p>
}

pub view CorrectionLinks(numbers: [Int]) {
  for i, number in numbers key number {
    if i > 0 { ", " }
    <a class="code" href="/corrections/{number}">{codes.correction(number)}</a>
  }
}

pub view When(at: Moment) {
  <p class="when">{locale.moment_date(at)} <small>{locale.moment_time(at)}</small></p>
}
