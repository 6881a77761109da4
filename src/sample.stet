// Loading the sample laboratory. Its story goes through the ledger, as real work does.
import calls
import time
import zone
import server/backend { Staff, Tx, User }
import ../share/recipe { Day, Recipe }
import ./ledger
import ./register { Decision, Register, Signature }
import ./sample_story
import ./soundness { is_in_order, is_sound }
import ./state { State }

pub type Availability = offered | loaded | unavailable

export query availability(user: User, db: State) -> Availability {
  if db.has_sample { return :loaded }
  if db.sample_refusal(user.role) is none { :offered } else { :unavailable }
}

export mutation load(_: Staff, edit db: State, edit tx: Tx) {
  edit book = db.book_for_sample(tx)
  write_story(edit book, tx.now)
  db.check_sample_names()
}

fn write_story(edit book: Register, now: Moment) {
  claim if succeeds and is_sound(old book) { is_sound(book) }
  claim if succeeds and is_in_order(old book) { is_in_order(book) }

  morning = zone.Zone.new_utc().start_of_day(time.date(now)) + 9h
  for i, step in sample_story.steps() {
    signed = Signature {
      user_id: step.person.user_id(),
      name: step.person.full_name,
      at: morning - 24h * step.days_ago + 13m * i,
    }

    match step.deed {
      :records(recipe, keeps_days) => {
        prepared_on = day_of(signed.at)
        use_by: Day? = if keeps_days is some(days) { day_of(signed.at + 24h * days) } else { none }
        _ = ledger.record(edit book, Recipe { ..recipe, prepared_on, use_by }, signed)
      }
      :discards(bottle, reason) => ledger.dispose(edit book, bottle, :discarded, reason, signed)
      :proposes(bottle, recipe, reason) => {
        Recipe { prepared_on, use_by, .. } = book.bottle(bottle).latest().recipe
        _ = ledger.propose(
          edit book,
          bottle,
          Recipe { ..recipe, prepared_on, use_by },
          reason,
          signed,
        )
      }
      :decides(number, verdict, comment) =>
        ledger.decide(edit book, number, Decision { verdict, comment, signed })
    }
  }
}

fn day_of(moment: Moment) -> Day {
  Day.of(time.date(moment))
    else fail calls.invalid("The sample's dates have to be from 2000 to 2099.")
}
