// A bottle's history, with who changed what and where each change came from.
import ./register { Act, Bottle, Disposal, Register }
import ./wording { Byline, Difference }

// The bottle that a correction was made to, and what was corrected there.
pub data Ancestor { number: Int, name: Text, summary: Text }

// `ancestor` is none if the correction was to this bottle itself.
pub data Cause { correction: Int, reason: Text, proposed: Byline, ancestor: Ancestor? }

pub type Deed =
  | recorded(concentration: Text)
  | corrected(differences: List<Difference>, cause: Cause)
  | disposed(act: Act, reason: Text)

// `version` is the bottle's, once this had happened.
pub data Event { version: Int, signed: Byline, deed: Deed }

// The oldest event comes first.
pub fn of(book: Register, number: Int, bottle: Bottle, disposals: [Disposal]) -> List<Event> {
  var events = List<Event>()
  for i, entry in bottle.history {
    deed: Deed = if entry.correction is some(correction) {
      :corrected(wording.differences(bottle.history[i - 1], entry), cause(book, correction, number))
    } else {
      :recorded(entry.concentration_text())
    }

    events.push(Event { version: i + 1, signed: Byline(entry.signed), deed })
  }

  for it in disposals {
    events.push(Event {
      version: it.version,
      signed: Byline(it.signed),
      deed: :disposed(it.act, it.reason),
    })
  }

  // Times wouldn't do for this, since they're all the same while the clock is behind.
  events.sorted_by(it => it.version)
}

fn cause(book: Register, number: Int, reached: Int) -> Cause {
  correction = book.correction(number)
  corrected = Ancestor {
    number: correction.bottle,
    name: correction.recipe.name,
    summary: wording.summary(wording.proposed(book, correction)),
  }

  Cause {
    correction: number,
    reason: correction.reason,
    proposed: Byline(correction.signed),
    ancestor: if correction.bottle == reached { none } else { corrected },
  }
}
