// A bottle's history, with the newest entry first.
import locale
import ../../share/codes
import ../../src/history { Cause, Event }

pub view BottleHistory(events: [Event]) {
  <ol class="history">
    for event in events.reversed() {
      <li>
        <p class="when">
          {locale.moment_date(event.signed.at)} <small>{locale.moment_time(event.signed.at)}</small>
        </p>
        if event.cause is some(cause) {
          <Changes event={event}/>
          <Provenance cause={cause} approver={event.signed.name}/>
        } else {
          <p class="changes">"Recorded as " <span class="figure">{event.concentration}</span></p>
          <p class="provenance">"By " <strong>{event.signed.name}</strong></p>
        }
      </li>
    }
  </ol>
}

view Changes(event: Event) {
  <div class="changes">
    for difference in event.differences {
      <p>
        <small>{difference.label}</small>
        <del>{difference.was}</del> " → " <ins>{difference.now}</ins>
      </p>
    }
  </div>
}

view Provenance(cause: Cause, approver: Str) {
  <div class="provenance">
    <p>
      <a class="code" href="/corrections/{cause.correction}">
        {codes.correction(cause.correction)}
      </a>
      if cause.ancestor is some(ancestor) {
        ", inherited from "
        <a href="/bottles/{ancestor.number}">"{codes.bottle(ancestor.number)} {ancestor.name}"</a>
        " ({ancestor.summary})"
      } else {
        ", a correction to this bottle"
      }
    </p>
    <p><q>{cause.reason}</q></p>
    <p>
      "Proposed by " <strong>{cause.proposed.name}</strong>
      " on {locale.moment_date(cause.proposed.at)}, approved by " <strong>{approver}</strong>
    </p>
  </div>
}
