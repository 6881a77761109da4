// Proposing a correction, reading one, and deciding on it.
import calls { Seen }
import codec
import sha256
import server/backend { Now, Tx, User }
import ../share/recipe { Recipe }
import ../share/shelf_life { expiry_text }
import ./clashes
import ./dating
import ./effects { Effect }
import ./history { Amended }
import ./ledger
import ./register { Comment, Correction, Decision, Reason, Register, Status, Verdict }
import ./roles { Role }
import ./soundness { is_in_order }
import ./state { State }
import ./wording { Byline, Difference }

// `to_check` are the bottles that would gain the mark "Check dates".
pub data Forecast { differences: List<Difference>, effects: List<Effect>, to_check: List<Int> }
pub type Preview = unchanged | possible(Forecast) | impossible(Text)

export query preview(user: User, db: State, now: Now, bottle: Int, typed: Recipe) -> Preview {
  claim if succeeds and result is :possible(forecast) {
    forecast.effects == effects.planned(db.book(user), bottle, typed.tidied())
      and forecast.to_check == clashes.gained(db.book(user), bottle, typed.tidied())
  }

  book = db.book(user)
  recipe = typed.tidied()
  entered = book.bottle(bottle).latest().recipe
  proposed = {
    dating.check_not_moved_ahead(entered, recipe, now)
    ledger.check_proposal(book, bottle, recipe)
  } catch refusal {
    return :impossible(refusal.message)
  }

  if proposed is :unchanged { return :unchanged }
  :possible(Forecast {
    differences: wording.typed_differences(entered, recipe),
    effects: effects.planned(book, bottle, recipe),
    to_check: clashes.gained(book, bottle, recipe),
  })
}

// `seen_version` is the bottle's, as the form showed it. A form that's behind would otherwise
// propose to undo someone else's correction. This returns the new correction's number.
export mutation propose(
  user: User,
  edit db: State,
  edit tx: Tx,
  bottle: Int,
  seen_version: Seen<Int>,
  recipe: Recipe,
  reason: Reason,
) -> Int {
  // What's saved is what the analyst sent, for the bottle as they saw it.
  claim if succeeds {
    db.book(user).corrections.row(result) is some(saved)
      and (saved.bottle, saved.recipe, saved.reason) == (bottle, recipe.tidied(), reason)
      and saved.version == seen_version.value
  }

  signed = db.sign(tx)
  edit book = db.book_to_write(user)
  current = book.bottle(bottle)
  seen_version.check_unchanged(current.version())
  dating.check_not_moved_ahead(current.latest().recipe, recipe, tx.now)
  ledger.propose(edit book, bottle, recipe, reason, signed)
}

pub data Outcome { verdict: Verdict, comment: Text, byline: Byline }

// How a bottle has changed since a proposal was made, and which corrections changed it.
pub data Drift { differences: List<Difference>, causes: List<Int> }

// A correction's Status, with what its screen says about that.
pub type Stage = waiting | out_of_date(Drift) | decided(Outcome)

// What a decision rests on. An amendment may move no figure, so they're counted too.
pub data Fingerprint { amendments: Int, reach: Text }

// `verdicts` are those that the reader may give, and `why_not` says why that leaves out approval.
pub data Review {
  number: Int,
  bottle: Int,
  bottle_name: Text,
  reason: Text,
  proposed: Byline,
  differences: List<Difference>,
  amendments: List<Amended>,
  stage: Stage,
  effects: List<Effect>,
  to_check: List<Int>,
  fingerprint: Fingerprint,
  verdicts: List<Verdict>,
  why_not: Text?,
  may_amend: Bool,
}

export query review(user: User, db: State, number: Int) -> Review {
  spec saved = db.book(user)
  claim if succeeds {
    shown = Reach { effects: result.effects, to_check: result.to_check }
    shown == reach_of(saved, number, saved.status(number, saved.correction(number)))
      and result.fingerprint.amendments == saved.amendments.count_under(number)
      and result.fingerprint.reach == digest(shown)
  }

  // A waiting correction shows the preview that `ledger.decide` is proved to carry out.
  claim if succeeds and ledger.is_waiting(saved, number) and saved.as_amended(number) is some(it) {
    result.effects == effects.planned(saved, it.bottle, it.recipe)
      and result.to_check == clashes.gained(saved, it.bottle, it.recipe)
  }

  book = db.book(user)
  correction = book.correction(number)
  status = book.status(number, correction)
  reach = reach_of(book, number, status)
  Review {
    number,
    bottle: correction.bottle,
    bottle_name: book.bottle(correction.bottle).latest().recipe.name,
    reason: correction.reason,
    proposed: Byline(correction.signed),
    differences: wording.proposed(book, correction),
    amendments: history.of_proposal(book, number),
    may_amend: status is :waiting
      and state.amendment_refusal(user.id, user.role, correction) is none,
    stage: stage_of(book, number, status),
    fingerprint: Fingerprint {
      amendments: book.amendments.count_under(number),
      reach: digest(reach),
    },
    effects: reach.effects,
    to_check: reach.to_check,
    verdicts: Verdict.all.filter(
      it => state.verdict_refusal(user.id, user.role, book, number, it) is none
    ),
    why_not: state.verdict_refusal(user.id, user.role, book, number, :approved),
  }
}

fn stage_of(book: Register, number: Int, status: Status) -> Stage {
  match status {
    :waiting => :waiting
    :out_of_date => :out_of_date(drift_since(book, book.correction(number)))
    :approved | :rejected | :withdrawn => {
      Decision { verdict, comment, signed } = book.decisions.get(number) else panic("it's decided")
      :decided(Outcome { verdict, comment, byline: Byline(signed) })
    }
  }
}

fn drift_since(book: Register, correction: Correction) -> Drift {
  bottle = book.bottle(correction.bottle)
  Drift {
    differences: wording.changes_since(bottle, correction.version),
    causes: bottle.corrections_since(correction.version),
  }
}

// The bottles that a correction changed or would change, and those that it would mark.
data Reach { effects: List<Effect> = [], to_check: List<Int> = [] }

fn reach_of(book: Register, number: Int, status: Status) -> Reach {
  claim if succeeds and status is :waiting and book.as_amended(number) is some(it) {
    result.effects == effects.planned(book, it.bottle, it.recipe)
      and result.to_check == clashes.gained(book, it.bottle, it.recipe)
  }

  match status {
    :waiting => {
      Correction { bottle, recipe, .. } = book.correction(number)
      Reach {
        effects: effects.planned(book, bottle, recipe),
        to_check: clashes.gained(book, bottle, recipe),
      }
    }
    :approved => Reach { effects: effects.applied(book, number) }
    :out_of_date | :rejected | :withdrawn => Reach {}
  }
}

// Stands for lists that may be too long for the page to send back.
fn digest(reach: Reach) -> Text {
  lines = reach.effects.map(it => {
    expiries = "{expiry_text(it.old_expiry)} {expiry_text(it.new_expiry)}"
    "{it.number} {it.was} {it.now} {expiries} {it.new_substance else ""}"
  })

  codec.hex(sha256.sha256((lines + reach.to_check.map(number => "{number}")).join("\n")))
}

// `seen` is the fingerprint of the review that was shown.
export mutation decide(
  user: User,
  edit db: State,
  edit tx: Tx,
  number: Int,
  seen: Seen<Fingerprint>,
  verdict: Verdict,
  comment: Comment = "",
) {
  // A fair approval is never refused.
  spec was = (old db).book(user)
  claim if verdict is :approved
      and is_in_order(was)
      and ledger.is_waiting(was, number)
      and (old tx).role >= Role.reviewer.rank()
      and (old db).names.row((old tx).user_id) is not none
      and was.corrections.row(number)?.signed.user_id != (old tx).user_id
      and not was.has_amended(number, (old tx).user_id)
      and seen.value.amendments == was.amendments.count_under(number)
      and seen.value.reach == digest(reach_of(was, number, :waiting)) {
    succeeds and db.book(user).decisions.row(number)?.verdict == :approved
  }

  // Nobody is put down for a verdict that they didn't give, or approves a preview that's behind.
  claim if succeeds {
    db.book(user).decisions.row(number) is some(saved)
      and (saved.verdict, saved.comment) == (verdict, comment)
      and seen.value.amendments == was.amendments.count_under(number)
  }

  claim if succeeds and verdict is :approved {
    seen.value.reach == digest(reach_of(was, number, :waiting))
  }

  decision = db.decision(tx, number, verdict, comment)
  edit book = db.book_to_write(user)

  // The ledger's refusals say more than this one does, so they come first.
  ledger.check_decision(book, number, decision)
  Seen.of(seen.value.amendments).check_unchanged(
    book.amendments.count_under(number),
    message: "This proposal has been amended. Look it over, and decide again.",
  )

  if verdict is :approved {
    Seen.of(seen.value.reach).check_unchanged(
      digest(reach_of(book, number, :waiting)),
      message: "The bottles that this reaches have changed. Look them over, and approve again.",
    )
  }

  ledger.decide(edit book, number, decision)
}
