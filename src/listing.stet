// The register as a list, with a line for each bottle.
import calls
import fields
import text_search
import time
import extra/data_table { Query, ServerPage }
import server/backend { Now, User }
import ../share/codes
import ../share/recipe { Day }
import ../share/shelf_life { state_on }
import ./clashes
import ./docket
import ./past
import ./register { Bottle, Entry, Register, Signature }
import ./sample_story
import ./state { State }
import ./wording

pub type Kind = weighing | dilution

pub data Line {
  key number: Int,
  name: Text,
  substance: Text,
  solvent: Text,
  kind: Kind,
  made_from: Text,
  concentration: Text,
  prepared_on: Day?,
  expiry: Day?,
  is_discarded: Bool,
  recorded_by: Text,
  recorded_at: Moment,
  is_corrected: Bool,
  has_clash: Bool,
  is_sample: Bool,
  is_under_review: Bool = false,
  changed_to: Text? = none,  // its concentration today, if it has been corrected since this line
}

pub Line is fields.Fields

data Listed { number: Int, entry: Entry, recorded: Signature }

fn Listed.new(number: Int, bottle: Bottle) -> Listed {
  Listed { number, entry: bottle.latest(), recorded: bottle.recorded() }
}

// With a `cutoff`, this gives the register as it was just before then. `day` is the one that the
// reader picked, or else their today.
export query page(
  user: User,
  db: State,
  query: Query,
  day: time.Date,
  cutoff: Moment? = none,
) -> ServerPage<Line> {
  book = db.book(user)
  past.read(book, cutoff, then => {
    found = query.page_of(shown(then, query, day))
    ServerPage {
      rows: marked_lines(found.rows, then, book),
      total: found.total,
      query: found.query,
    }
  })
}

export query has_passed(_user: User, now: Now, cutoff: Moment?) -> Bool {
  cutoff is some(moment) and moment <= now
}

fn marked_lines(found: [Listed], then: Register, today: Register) -> List<Line> {
  under_review = docket.under_review(then, found.map(it => it.number))
  found.map(listed => {
    latest = today.latest(listed.number)
    Line {
      ..line(then, listed),
      is_under_review: under_review.has(listed.number),
      changed_to: if latest == listed.entry { none } else { latest?.concentration_text() },
    }
  })
}

// Returns the bottles that a search would list, with the newest first.
pub fn numbers_matching(book: Register, search: Str) -> List<Int> {
  matching(book, Query { search }).map(it => it.number)
}

pub fn lines(book: Register, query: Query, day: time.Date) -> List<Line> {
  shown(book, query, day).map(it => line(book, it))
}

// These filters read more than the bottle's own row, so they're tried last.
fn shown(book: Register, query: Query, day: time.Date) -> List<Listed> {
  var found = matching(book, query)
  states = query.filter_values("state")
  if not states.is_empty() {
    found.retain(
      it => states.has(state_on(day, it.entry.contents.expiry, book.is_discarded(it.number)).name)
    )
  }

  if query.filter_values("mark").has("check_dates") {
    found.retain(it => clashes.has_clash(book, it.entry.recipe))
  }

  found
}

// A query is tried on every bottle. This is over twice all that can be typed for one.
const max_query_characters = 1_000

fn matching(book: Register, query: Query) -> List<Listed> {
  if [query.search, query.filter, query.sort].any(it => it.char_count() > max_query_characters) {
    fail calls.invalid("Keep a search to 1,000 characters.")
  }

  (words, kinds) = (query.search_words(), query.filter_values("kind"))
  var found = List<Listed>()
  for row in book.bottles.all() {
    listed = Listed(row.key(), row.value())
    if not kinds.is_empty() and not kinds.has(listed.kind().name) { continue }
    if listed.has_words(words) { found.push(listed) }
  }

  sort(edit found, query.order("-code"))
  found
}

fn Listed.kind(self) -> Kind {
  if @entry.recipe.source() is none { :weighing } else { :dilution }
}

fn Listed.has_words(self, words: [Text]) -> Bool {
  if words.is_empty() { return true }
  typed = wording.undated_facts(@entry.recipe).map(fact => fact.value).join(" ")
  text = "{codes.bottle(@number)} {typed} {@entry.contents.substance} {@recorded.name}"
  words.all(word => text_search.contains(text, word))
}

// The bottles start out in the order of their numbers, which is also that of their dates.
fn sort(edit found: List<Listed>, order: data_table.Sort) {
  match order.field {
    "name" => found.sort_by(it => text_search.fold(it.entry.recipe.name))
    "concentration" => found.sort_by(it => it.entry.contents.concentration)
    "expiry" => found.sort_by(it => it.entry.contents.expiry?.day_number() else Int.max_value())
    else => {}
  }

  if order.is_descending { found.reverse() }
}

fn line(book: Register, listed: Listed) -> Line {
  recipe = listed.entry.recipe
  Line {
    number: listed.number,
    name: recipe.name,
    substance: listed.entry.contents.substance,
    solvent: recipe.solvent,
    kind: listed.kind(),
    made_from: wording.made_from(recipe),
    concentration: listed.entry.concentration_text(),
    prepared_on: recipe.prepared_on,
    expiry: listed.entry.contents.expiry,
    is_discarded: book.is_discarded(listed.number),
    recorded_by: listed.recorded.name,
    recorded_at: listed.recorded.at,
    is_corrected: listed.entry.correction is not none,
    has_clash: clashes.has_clash(book, recipe),
    is_sample: sample_story.is_made_up(listed.recorded),
  }
}
