// A proposal's amendments, in the order that they were made.
import ../../src/history { Amended }
import ./changes { Changes }
import ./parts { When }

pub view AmendmentList(amendments: [Amended]) {
  <ol class="history">
    for i, amendment in amendments key i {
      <li>
        <When at={amendment.signed.at}/>
        <Changes differences={amendment.differences}/>
        <div class="provenance">
          <p><q>{amendment.note}</q></p>
          <p>"Amended by " <strong>{amendment.signed.name}</strong></p>
        </div>
      </li>
    }
  </ol>
}
