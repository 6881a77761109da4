// Small views that several screens use.
import ../../share/codes
import ../../src/bottles { Label }

pub view BottleLabel(label: Label) {
  <div class="bottle-label">
    <p class="contents">{label.contents}</p>
    <p class="figure">{label.concentration}</p>
    <p class="working">{label.working}</p>
  </div>
}

pub view CorrectionLinks(numbers: [Int]) {
  for i, number in numbers key number {
    if i > 0 { ", " }
    <a class="code" href="/corrections/{number}">{codes.correction(number)}</a>
  }
}
