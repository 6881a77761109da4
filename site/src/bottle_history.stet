// A bottle's history, with the newest entry first.
import locale
import ../../share/codes
import ../../src/history { Cause, Event }
import ./changes { Changes, Summary }
import ./parts { When }

pub view BottleHistory(events: [Event]) {
  <ol class="history">
    for i, event in reverse events key i {
      <li>
        <When at={event.signed.at}/>
        match event.deed {
          :recorded(concentration) => {
            <p class="changes">"Recorded as " <span class="figure">{concentration}</span></p>
            <p class="provenance">"By " <strong>{event.signed.name}</strong></p>
          }
          :corrected(differences, cause) => {
            <Changes differences={differences}/>
            <Provenance cause={cause} approver={event.signed.name}/>
          }
          :disposed(act, reason) => {
            <p class="changes">
              if act is :discarded { "Discarded" } else { "Restored" }
            </p>
            <div class="provenance">
              <p><q>{reason}</q></p>
              <p>"By " <strong>{event.signed.name}</strong></p>
            </div>
          }
        }
      </li>
    }
  </ol>
}

view Provenance(cause: Cause, approver: Str) {
  <div class="provenance">
    <p>
      <a class="code" href="/corrections/{cause.correction}">
        {codes.correction(cause.correction)}
      </a>
      if cause.ancestor is some(ancestor) {
        ", inherited from "
        <a class="ancestor" href="/bottles/{ancestor.number}">
          "{codes.bottle(ancestor.number)} {ancestor.name}"
        </a>
        " (" <Summary differences={ancestor.differences}/> ")"
      } else {
        ", a correction to this bottle"
      }
    </p>
    <p><q>{cause.reason}</q></p>
    <p>
      "Proposed by " <strong>{cause.proposed.name}</strong>
      " on {locale.moment_date(cause.proposed.at)}"
      for i, name in cause.amenders key i {
        if i == 0 { ", amended by " } else if i == cause.amenders.size - 1 { " and " } else { ", " }
        <strong>{name}</strong>
      }
      ", approved by " <strong>{approver}</strong>
    </p>
  </div>
}
