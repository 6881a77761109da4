// A bottle's history, with who changed what and where each change came from.
import ./register { Bottle, Register }
import ./wording { Byline, Difference }

// The bottle that a correction was made to, and what was corrected there.
pub data Ancestor { number: Int, name: Text, summary: Text }

// `ancestor` is none if the correction was to this bottle itself.
pub data Cause { correction: Int, reason: Text, proposed: Byline, ancestor: Ancestor? }

// The first event is the bottle being recorded, which has no differences and no cause.
pub data Event {
  key version: Int,
  signed: Byline,
  concentration: Text,
  differences: List<Difference>,
  cause: Cause?,
}

// The oldest event comes first.
pub fn of(book: Register, number: Int, bottle: Bottle) -> List<Event> {
  var events = List<Event>()
  for i, entry in bottle.history {
    earlier = bottle.history[max(i - 1, 0)]
    events.push(Event {
      version: i + 1,
      signed: Byline(entry.signed),
      concentration: entry.concentration_text(),
      differences: wording.differences(earlier, entry),
      cause: entry.correction.map(correction => cause(book, correction, number)),
    })
  }

  events
}

fn cause(book: Register, number: Int, reached: Int) -> Cause {
  correction = book.correction(number)
  corrected = Ancestor {
    number: correction.bottle,
    name: correction.recipe.name,
    summary: wording.summary(wording.proposed(book, correction)),
  }

  Cause {
    correction: number,
    reason: correction.reason,
    proposed: Byline(correction.signed),
    ancestor: if correction.bottle == reached { none } else { corrected },
  }
}
