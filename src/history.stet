// A bottle's history, with who changed what and where each change came from, and a proposal's.
import ./register { Act, Amendment, Bottle, Disposal, Register }
import ./wording { Byline, Difference }

// The bottle that a correction was made to, and what was corrected there.
pub data Ancestor { number: Int, name: Text, differences: List<Difference> }

// `ancestor` is none if the correction was to this bottle itself.
pub data Cause {
  correction: Int,
  reason: Text,
  proposed: Byline,
  amenders: List<Text>,
  ancestor: Ancestor?,
}

pub type Deed =
  | recorded(concentration: Text)
  | corrected(differences: List<Difference>, cause: Cause)
  | disposed(act: Act, reason: Text)

// `version` is the bottle's, once this had happened.
pub data Event { version: Int, signed: Byline, deed: Deed }

// The oldest event comes first.
pub fn of(book: Register, number: Int, bottle: Bottle, disposals: [Disposal]) -> List<Event> {
  var events = List<Event>()
  for i, entry in bottle.history {
    deed: Deed = if entry.correction is some(correction) {
      :corrected(wording.differences(bottle.history[i - 1], entry), cause(book, correction, number))
    } else {
      :recorded(entry.concentration_text())
    }

    events.push(Event { version: i + 1, signed: Byline(entry.signed), deed })
  }

  for it in disposals {
    events.push(Event {
      version: it.version,
      signed: Byline(it.signed),
      deed: :disposed(it.act, it.reason),
    })
  }

  // Times wouldn't do for this, since they're all the same while the clock is behind.
  events.sorted_by(it => it.version)
}

fn cause(book: Register, number: Int, reached: Int) -> Cause {
  correction = book.correction(number)
  corrected = Ancestor {
    number: correction.bottle,
    name: correction.recipe.name,
    differences: wording.proposed(book, correction),
  }

  names = book.amendments.all().under(number).map(row => row.read(it => it.signed.name))
  Cause {
    correction: number,
    reason: correction.reason,
    proposed: Byline(correction.signed),
    amenders: Set.of(names).keys(),
    ancestor: if correction.bottle == reached { none } else { corrected },
  }
}

// `differences` are from what the proposal said just before.
pub data Amended { signed: Byline, note: Text, differences: List<Difference> }

// The oldest amendment comes first.
pub fn of_proposal(book: Register, number: Int) -> List<Amended> {
  var said = book.corrections.get(number)?.recipe else return []
  var found = List<Amended>()
  for row in book.amendments.all().under(number) {
    Amendment { recipe, note, signed } = row.value()
    differences = wording.typed_differences(said, recipe)
    found.push(Amended { signed: Byline(signed), note, differences })
    said = recipe
  }

  found
}
