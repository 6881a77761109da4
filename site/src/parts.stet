// Small views that several screens use.
import ../../share/codes
import ../../share/shelf_life { day_text }
import ../../src/bottles { Label }
import ./as_of { AsOf }

pub view BottleLabel(label: Label) {
  <div class="bottle-label">
    <p class="contents">{label.contents}</p>
    <p class="figure">{label.concentration}</p>
    <p class="working">{label.working}</p>
  </div>
}

pub view Expiry(label: Label, when: AsOf = AsOf { day: none, minute: none }) {
  <p class="expiry">
    if label.expiry is some(day) {
      "Expiry " <strong>{day_text(day)}</strong> ", set by "
      if label.expiry_set_by is some(number) {
        <a class="code" href={when.bottle_link(number)}>{codes.bottle(number)}</a>
      } else {
        "this bottle"
      }
    } else {
      "No expiry"
    }
  </p>
}

pub view CorrectionLinks(numbers: [Int]) {
  for i, number in numbers key number {
    if i > 0 { ", " }
    <a class="code" href="/corrections/{number}">{codes.correction(number)}</a>
  }
}
