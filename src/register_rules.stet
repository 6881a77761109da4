// The tests behind State's rules. Each compares the register before a change with the one after.
import ../share/recipe { Recipe }
import ./clashes
import ./dating
import ./mixing
import ./register { Bottle, Correction, Decision, Register, Signature }
import ./roles { Role }

pub fn keeps_history(before: Register, after: Register) -> Bool {
  after.bottles.all_changes(before.bottles, (_, was, now) => only_grows(was, now))
    and after.corrections.all_old_rows(before.corrections, _ => false)
    and after.amendments.all_old_rows(before.amendments, _ => false)
    and after.decisions.all_old_rows(before.decisions, _ => false)
    and after.disposals.all_old_rows(before.disposals, _ => false)
}

fn only_grows(was: Bottle?, now: Bottle?) -> Bool {
  earlier = was else return true
  later = now else return false
  earlier.history.size <= later.history.size
    and later.history[..earlier.history.size] == earlier.history
}

// Whether all that the change adds has this signature. With none, it mustn't add anything.
pub fn is_signed_with(before: Register, after: Register, signed: Signature?) -> Bool {
  are_entries_signed = after.bottles.all_changes(before.bottles, (_, was, now) => {
    bottle = now else return true
    bottle.history.size == (was?.history.size else 0) + 1 and bottle.latest().signed == signed
  })

  are_entries_signed
    and after.corrections.all_new_values(before.corrections, it => it.signed, it => it == signed)
    and after.amendments.all_new_values(before.amendments, it => it.signed, it => it == signed)
    and after.decisions.all_new_values(before.decisions, it => it.signed, it => it == signed)
    and after.disposals.all_new_values(before.disposals, it => it.signed, it => it == signed)
}

// `approves_only_unchanged` goes by the version that's saved with a proposal, so it has to be true.
pub fn proposes_from_current(before: Register, after: Register) -> Bool {
  after.corrections.all_changes(before.corrections, (_, _, now) => {
    correction = now else return true
    before.bottles.get(correction.bottle) is some(bottle)
      and correction.version == bottle.history.size
      and correction.recipe != bottle.latest().recipe
  })
}

pub fn amends_only_waiting(before: Register, after: Register) -> Bool {
  after.amendments.all_changes(before.amendments, ((number, count), _, now) => {
    amendment = now else return true
    before.as_amended(number) is some(correction)
      and count == before.amendments.count_under(number) + 1
      and not after.decisions.has(number)
      and not after.is_out_of_date(correction)
      and amendment.recipe != correction.recipe
      and amendment.recipe != before.latest(correction.bottle)?.recipe
  })
}

pub fn has_right_amenders(before: Register, after: Register, rank: Int) -> Bool {
  after.amendments.all_changes(before.amendments, ((number, _), _, now) => {
    amendment = now else return true
    rank >= Role.reviewer.rank()
      or before.corrections.get(number)?.signed.user_id == amendment.signed.user_id
  })
}

// An approval gives just what was proposed, to a bottle that hasn't changed, so it needs no test.
pub fn keeps_dates(before: Register, after: Register, clock: Moment) -> Bool {
  are_bottles_dated = after.bottles.all_new_values(
    before.bottles,
    it => it.history[0].recipe.prepared_on,
    day => day is not none and not dating.is_ahead(day, clock),
  )

  are_proposals_dated = after.corrections.all_changes(before.corrections, (_, _, now) => {
    correction = now else return true
    is_dated(before, correction.bottle, correction.recipe, clock)
  })

  are_amendments_dated = after.amendments.all_changes(before.amendments, ((number, _), _, now) => {
    amendment = now else return true
    before.corrections.get(number) is some(correction)
      and is_dated(before, correction.bottle, amendment.recipe, clock)
  })

  are_bottles_dated and are_proposals_dated and are_amendments_dated
}

fn is_dated(book: Register, bottle: Int, proposed: Recipe, clock: Moment) -> Bool {
  day = proposed.prepared_on
  day == book.latest(bottle)?.recipe.prepared_on
    or (day is not none and not dating.is_ahead(day, clock))
}

// Whether `rule` holds for each decision that the change adds, and the correction that it's about.
fn all_new_decisions(
  before: Register,
  after: Register,
  rule: fn(Correction, Decision) -> Bool,
) -> Bool {
  after.decisions.all_changes(before.decisions, (number, _, now) => {
    decision = now else return true
    before.corrections.get(number) is some(correction) and rule(correction, decision)
  })
}

pub fn has_no_own_approval(before: Register, after: Register) -> Bool {
  all_new_decisions(before, after, (correction, decision) => {
    decision.verdict != :approved or decision.signed.user_id != correction.signed.user_id
  })
}

pub fn has_no_amenders_approval(before: Register, after: Register) -> Bool {
  after.decisions.all_changes(before.decisions, (number, _, now) => {
    decision = now else return true
    decision.verdict != :approved or not after.has_amended(number, decision.signed.user_id)
  })
}

pub fn has_right_deciders(before: Register, after: Register, rank: Int) -> Bool {
  all_new_decisions(before, after, (correction, decision) => match decision.verdict {
    :approved | :rejected => rank >= Role.reviewer.rank()
    :withdrawn => decision.signed.user_id == correction.signed.user_id
  })
}

pub fn approves_only_unchanged(before: Register, after: Register) -> Bool {
  all_new_decisions(before, after, (correction, decision) => {
    decision.verdict != :approved
      or before.bottles.get(correction.bottle)?.history.size == correction.version
  })
}

pub fn applies_approvals(before: Register, after: Register) -> Bool {
  after.decisions.all_changes(before.decisions, (number, _, now) => {
    if now?.verdict != :approved { return true }
    before.as_amended(number) is some(correction)
      and after.latest(correction.bottle) is some(entry)
      and entry.recipe == correction.recipe
      and entry.correction == number
  })
}

// A descendant's contents follow its source's, but only the corrected bottle gets another recipe.
pub fn changes_only_by_approval(before: Register, after: Register) -> Bool {
  after.bottles.all_changes(before.bottles, (number, was, now) => {
    (some(earlier), some(later)) = (was, now) else return true
    cause = later.latest().correction else return false
    is_just_approved =
      not before.decisions.has(cause) and after.decisions.get(cause)?.verdict == :approved
    is_corrected = before.corrections.get(cause)?.bottle == number
    is_just_approved and (is_corrected or later.latest().recipe == earlier.latest().recipe)
  })
}

pub fn begins_uncorrected(before: Register, after: Register) -> Bool {
  after.bottles.all_new_values(before.bottles, it => it.history[0].correction, it => it is none)
}

pub fn begins_from_fit_source(before: Register, after: Register) -> Bool {
  after.bottles.all_changes(before.bottles, (_, was, now) => {
    (none, some(bottle)) = (was, now) else return true
    source = bottle.latest().recipe.source() else return true
    not before.is_discarded(source) and not clashes.has_clash(before, bottle.latest().recipe)
  })
}

pub fn disposes_in_turn(before: Register, after: Register) -> Bool {
  after.disposals.all_changes(before.disposals, ((bottle, count), _, now) => {
    disposal = now else return true
    before.bottles.get(bottle)?.history.size == disposal.version
      and count == before.disposals.count_under(bottle) + 1
      and before.is_discarded(bottle) == (disposal.act is :restored)
  })
}

// Any bottle but the corrected one has to get new contents, and to get them from its source.
pub fn reaches_only_descendants(before: Register, after: Register) -> Bool {
  after.bottles.all_changes(before.bottles, (number, was, now) => {
    (some(earlier), some(later)) = (was, now) else return true
    cause = later.latest().correction else return false
    if before.corrections.get(cause)?.bottle == number { return true }
    later.latest().contents != earlier.latest().contents
      and later.latest().recipe.source() is some(source)
      and source < number
      and is_reached(before, after, source, cause)
  })
}

fn is_reached(before: Register, after: Register, number: Int, cause: Int) -> Bool {
  before.bottles.get(number) is some(earlier)
    and after.bottles.get(number) is some(later)
    and later.history.size > earlier.history.size
    and later.latest().correction == cause
}

// A bottle can be made wrong by a change to itself, or by one to its source that leaves it behind.
pub fn contents_follow(before: Register, after: Register) -> Bool {
  after.bottles.all_changes(before.bottles, (number, _, _) => {
    dilutions = after.bottles.all_with_key(it => it.source, number).keys()
    is_worked_out(after, number) and dilutions.all(dilution => is_worked_out(after, dilution))
  })
}

fn is_worked_out(book: Register, number: Int) -> Bool {
  entry = book.latest(number) else return true
  expected = mixing.contents_of(book, number, entry.recipe) catch _ { return false }
  entry.contents == expected
}
