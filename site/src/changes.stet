// An old value and a new one, with an arrow between them. change_tables.stet puts them in columns.
import ../../src/wording { Difference }

// In plain text, an arrow between two right-to-left values would point at the old one.
pub view Change(difference: Difference, is_marked: Bool = false) {
  <span class="change" dir="ltr">
    <bdi>
      if is_marked { <del>{difference.was}</del> } else { {difference.was} }
    </bdi>
    " → "
    <bdi>
      if is_marked { <ins>{difference.now}</ins> } else { {difference.now} }
    </bdi>
  </span>
}

pub view Summary(differences: [Difference]) {
  <span class="summary">
    for i, difference in differences {
      if i > 0 { "; " }
      "{difference.label} " <Change difference={difference}/>
    }
  </span>
}

pub view Changes(differences: [Difference]) {
  <div class="changes">
    for difference in differences {
      <p>
        <small>{difference.label}</small>
        if difference.is_in_words {
          <ins>{difference.now}</ins>
        } else {
          <Change difference={difference} is_marked={true}/>
        }
      </p>
    }
  </div>
}
