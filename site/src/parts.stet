// Small views that several screens use.
import ../../src/bottles { Label }

pub view BottleLabel(label: Label) {
  <div class="bottle-label">
    <p class="contents">{label.contents}</p>
    <p class="figure">{label.concentration}</p>
    <p class="working">{label.working}</p>
  </div>
}
