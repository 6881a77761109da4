// An old value and a new one, with an arrow between them. change_tables.stet puts them in columns.
import ../../src/wording { Difference }

const arrow = " → "

// In plain text, an arrow between two right-to-left values would point at the old one.
pub view Change(was: Str, now: Str, is_marked: Bool = false) {
  <span class="change" dir="ltr">
    <bdi>
      if is_marked { <del>{was}</del> } else { {was} }
    </bdi>
    {arrow}
    <bdi>
      if is_marked { <ins>{now}</ins> } else { {now} }
    </bdi>
  </span>
}

// Gives each difference a line, as in a history.
pub view Changes(differences: [Difference]) {
  <div class="changes">
    for difference in differences {
      <p>
        <small>{difference.label}</small>
        if difference.in_words is some(words) {
          <ins>{words}</ins>
        } else {
          <Change was={difference.was} now={difference.now} is_marked={true}/>
        }
      </p>
    }
  </div>
}

// Runs a proposal's differences together. They're all in what was typed, so none is in words.
pub view Summary(differences: [Difference]) {
  <span class="summary">
    for i, difference in differences {
      if i > 0 { "; " }
      "{difference.label} " <Change was={difference.was} now={difference.now}/>
    }
  </span>
}

// Returns the text that `Summary` draws, for a search to read.
pub fn summary_text(differences: [Difference]) -> Text {
  differences.map(it => "{it.label} {it.was}{arrow}{it.now}").join("; ")
}
