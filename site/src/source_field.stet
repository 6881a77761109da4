// "Diluted from", which changes only to a bottle that the user asked for. src/sources.stet says
// which bottles it offers.
//
// Enter picks the bottle that's highlighted in the list. The arrow keys can highlight any, and
// until they do, what has been typed decides:
// - Nothing: none is highlighted, so Enter sends the form.
// - Words: the first match is.
// - A whole code: that bottle is, if it's offered. If the list has no highlight, as when it hasn't
//   come yet, Enter waits for the server's answer and doesn't send the form.
import editing { Draft }
import time
import unicode
import widgets/combobox
import ../../share/codes
import ../../share/shelf_life { day_text, state_on }
import ../../src/sources { Source }
import ./today

// `bottle` is the number of the one that's being corrected, or none for a new one.
pub view SourceField(edit source: Draft<Int>, bottle: Int?) {
  var typed = ""

  // Typing clears the choice, so the form can't send a bottle other than the one that it shows.
  live chosen = @source.value()
  live search: Text = if @chosen is none { unicode.trim(@typed) } else { "" }
  live code = codes.bottle_number(@search)

  live offered = Server.sources.offered(@search, bottle)
  live lookup = Server.sources.look_up(if @chosen is none { @code } else { @chosen }, bottle)

  // The server lists a code's own bottle first, ahead of its other matches.
  live is_code_offered = (@offered else []).any(it => it.number == @code)
  live highlights_first = if @code is none { not @search.is_empty() } else { @is_code_offered }

  fn pick(number: Int) {
    @source.set(number)
    @typed = ""
  }

  action pick_code_when_answered() {
    restart if running

    await until @offered is not none
    if @is_code_offered and @code is some(number) { pick(number) }
  }

  // The label only hears an Enter for which the list had no highlight.
  <label
    on.keydown.enter={
      if @code is none { return }
      event.prevent_default()
      pick_code_when_answered()
    }
  >
    "Diluted from"
    <combobox.Combobox
      text={if @chosen is some(number) { describe(number, @lookup?.source) } else { @typed }}
      options={@offered else []}
      no_options={if @offered is none { "Searching…" } else { "No bottle matches." }}
      placeholder="Search by number, name or substance"
      mode={if @highlights_first { :auto_highlight } else { :suggest }}
      form-part={edit @source}
      form-problem={if @chosen is none { "Pick a bottle from the list." }}
      on.input={
        pick_code_when_answered.stop()
        @typed = value
        editing.enter(edit @source, "")
      }
      on.pick={pick(value.number)}
    >
      view row(option) {
        <div>"{describe(option.number, option)} " <small>{fitness(option, today.date)}</small></div>
      }
    </combobox.Combobox>
  </label>
  if @chosen is none {
    if @lookup?.why_not is some(reason) { <small class="unusable" role="alert">{reason}</small> }
  } else if @lookup?.source is some(found) {
    // In the field, a narrow screen would cut this off.
    <small class="fitness">{fitness(found, today.date)}</small>
  }
}

fn describe(number: Int, source: Source?) -> Text {
  known = source else return codes.bottle(number)
  "{codes.bottle(number)} · {known.name} · {known.concentration}"
}

fn fitness(source: Source, day: time.Date) -> Text {
  expiry = if source.expiry is some(last) { "expiry {day_text(last)}" } else { "no expiry" }
  "{state_on(day, source.expiry, source.is_discarded).label}, {expiry}"
}
