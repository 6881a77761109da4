// What `before` gives, and why later work never changes that.
part of past

// ## What the past is

// `then` has just what had been signed before `cutoff`.
pub spec fn is_past_of(book: Register, cutoff: Moment, then: Register) -> Bool {
  (every number: Int {
    has_past_bottle(book, cutoff, then, number) and has_past_correction(book, cutoff, then, number)
  })
    and every key: (Int, Int) {
      has_past_disposal(book, cutoff, then, key) and has_past_amendment(book, cutoff, then, key)
    }
}

// A bottle has its entries up to the first that doesn't count yet.
pub spec fn has_past_bottle(book: Register, cutoff: Moment, then: Register, number: Int) -> Bool {
  bottle = book.bottles.row(number) else return then.bottles.row(number) is none
  kept = then.bottles.row(number) else return not counts(bottle.history[0], cutoff, then, number)
  begins_with(bottle, kept)
    and (every entry in kept.history { counts(entry, cutoff, then, number) })
    and (kept.history.size == bottle.history.size
      or not counts(bottle.history[kept.history.size], cutoff, then, number))
}

pub spec fn counts(entry: Entry, cutoff: Moment, then: Register, number: Int) -> Bool {
  entry.signed.at < cutoff
    and if entry.recipe.source() is some(source) {
      source < number and then.bottles.row(source) is not none
    }
}

pub spec fn begins_with(bottle: Bottle, start: Bottle) -> Bool {
  start.history.size <= bottle.history.size
    and bottle.history[..start.history.size] == start.history
}

pub spec fn has_past_correction(
  book: Register,
  cutoff: Moment,
  then: Register,
  number: Int,
) -> Bool {
  was_proposed = book.corrections.row(number) is some(correction)
    and correction.signed.at < cutoff
    and if correction.recipe.source() is some(source) { then.bottles.row(source) is not none }
  was_decided =
    was_proposed and book.decisions.row(number) is some(decision) and decision.signed.at < cutoff

  then.corrections.row(number) == (if was_proposed { book.corrections.row(number) } else { none })
    and then.decisions.row(number) == (if was_decided { book.decisions.row(number) } else { none })
}

pub spec fn has_past_disposal(
  book: Register,
  cutoff: Moment,
  then: Register,
  key: (Int, Int),
) -> Bool {
  was_signed = book.disposals.row(key) is some(disposal) and disposal.signed.at < cutoff
  then.disposals.row(key) == (if was_signed { book.disposals.row(key) } else { none })
}

pub spec fn has_past_amendment(
  book: Register,
  cutoff: Moment,
  then: Register,
  key: (Int, Int),
) -> Bool {
  was_signed = book.amendments.row(key) is some(amendment)
    and amendment.signed.at < cutoff
    and if amendment.recipe.source() is some(source) { then.bottles.row(source) is not none }
  then.amendments.row(key) == (if was_signed { book.amendments.row(key) } else { none })
}

// Nothing goes missing: until more is written, the past is the whole register.
pub proof fn past_is_complete(book: Register, cutoff: Moment, then: Register) {
  require is_sound(book) and soundness.is_in_order(book)
  require is_all_signed_before(book, cutoff) and is_past_of(book, cutoff, then)

  claim has_same_rows(then, book)

  prove every number: Int { then.bottles.row(number) == book.bottles.row(number) } by {
    bottle_is_complete(book, cutoff, then, number)
  }
}

pub spec fn is_all_signed_before(book: Register, cutoff: Moment) -> Bool {
  are_disposals_signed = every key: (Int, Int) {
    if book.disposals.row(key) is some(it) { it.signed.at < cutoff }
  }

  are_amendments_signed = every key: (Int, Int) {
    if book.amendments.row(key) is some(it) { it.signed.at < cutoff }
  }

  are_disposals_signed and are_amendments_signed and every number: Int {
    (if book.bottles.row(number) is some(bottle) {
      every it in bottle.history { it.signed.at < cutoff }
    })
      and (if book.corrections.row(number) is some(it) { it.signed.at < cutoff })
      and (if book.decisions.row(number) is some(it) { it.signed.at < cutoff })
  }
}

pub spec fn has_same_rows(one: Register, other: Register) -> Bool {
  has_same_disposals = every key: (Int, Int) { one.disposals.row(key) == other.disposals.row(key) }
  has_same_amendments = every key: (Int, Int) {
    one.amendments.row(key) == other.amendments.row(key)
  }

  has_same_disposals and has_same_amendments and every number: Int {
    one.bottles.row(number) == other.bottles.row(number)
      and one.corrections.row(number) == other.corrections.row(number)
      and one.decisions.row(number) == other.decisions.row(number)
  }
}

proof fn bottle_is_complete(book: Register, cutoff: Moment, then: Register, number: Int) {
  require is_sound(book) and soundness.is_in_order(book)
  require is_all_signed_before(book, cutoff) and is_past_of(book, cutoff, then)
  decreases max(number, 0)

  claim then.bottles.row(number) == book.bottles.row(number)

  if number > 0 {
    prove every source: Int {
      if source < number { then.bottles.row(source) == book.bottles.row(source) }
    } by {
      bottle_is_complete(book, cutoff, then, source)
    }
  }
}

// ## What later work is

// `now` has all that `was` has, and the rest was signed at `moment` or after. `State.rules` proves
// this of each change, with the change's own time.
pub spec fn is_later_work(was: Register, now: Register, moment: Moment) -> Bool {
  (every number: Int {
    adds_later_entries(was, now, moment, number) and adds_later_correction(was, now, moment, number)
  })
    and every key: (Int, Int) {
      adds_later_disposal(was, now, moment, key) and adds_later_amendment(was, now, moment, key)
    }
}

pub spec fn adds_later_entries(was: Register, now: Register, moment: Moment, number: Int) -> Bool {
  bottle = now.bottles.row(number) else return was.bottles.row(number) is none
  earlier = was.bottles.row(number) else return bottle.history[0].signed.at >= moment
  begins_with(bottle, earlier)
    and (earlier.history.size == bottle.history.size
      or bottle.history[earlier.history.size].signed.at >= moment)
}

pub spec fn adds_later_correction(
  was: Register,
  now: Register,
  moment: Moment,
  number: Int,
) -> Bool {
  is_proposed_later = was.corrections.row(number) is none
    and now.corrections.row(number) is some(correction)
    and correction.signed.at >= moment
  is_decided_later = was.decisions.row(number) is none
    and now.decisions.row(number) is some(decision)
    and decision.signed.at >= moment

  (is_proposed_later or now.corrections.row(number) == was.corrections.row(number))
    and (is_decided_later or now.decisions.row(number) == was.decisions.row(number))
}

pub spec fn adds_later_disposal(
  was: Register,
  now: Register,
  moment: Moment,
  key: (Int, Int),
) -> Bool {
  now.disposals.row(key) == was.disposals.row(key)
    or (was.disposals.row(key) is none
      and now.disposals.row(key) is some(disposal)
      and disposal.signed.at >= moment)
}

pub spec fn adds_later_amendment(
  was: Register,
  now: Register,
  moment: Moment,
  key: (Int, Int),
) -> Bool {
  now.amendments.row(key) == was.amendments.row(key)
    or (was.amendments.row(key) is none
      and now.amendments.row(key) is some(amendment)
      and amendment.signed.at >= moment)
}

pub spec fn is_all_signed_by(book: Register, moment: Moment) -> Bool {
  every cutoff: Moment {
    if moment < cutoff { is_all_signed_before(book, cutoff) }
  }
}

// Any date has either none of a change (`past_is_fixed`), or all of the register that the change
// left (`past_is_complete`). `State.rules` proves this of each change too.
pub spec fn is_never_split(was: Register, now: Register) -> Bool {
  every cutoff: Moment {
    is_later_work(was, now, cutoff) or is_all_signed_before(now, cutoff)
  }
}

// So any number of changes that are made from `cutoff` on are later work, taken together.
pub proof fn later_work_adds_up(
  first: Register,
  second: Register,
  third: Register,
  cutoff: Moment,
  moment: Moment,
) {
  require is_later_work(first, second, cutoff)
  require is_later_work(second, third, moment) and moment >= cutoff

  claim is_later_work(first, third, cutoff)
}

// ## Later work leaves the past alone

// `first` and `again` are what `before` gave for one cutoff, before the later work and after it.
pub proof fn past_is_fixed(
  was: Register,
  now: Register,
  cutoff: Moment,
  first: Register,
  again: Register,
) {
  require is_sound(now) and is_later_work(was, now, cutoff)
  require is_past_of(was, cutoff, first) and is_past_of(now, cutoff, again)

  claim has_same_rows(again, first)

  prove every number: Int { again.bottles.row(number) == first.bottles.row(number) } by {
    bottle_is_fixed(was, now, cutoff, first, again, number)
  }
}

proof fn bottle_is_fixed(
  was: Register,
  now: Register,
  cutoff: Moment,
  first: Register,
  again: Register,
  number: Int,
) {
  require is_sound(now) and is_later_work(was, now, cutoff)
  require is_past_of(was, cutoff, first) and is_past_of(now, cutoff, again)
  decreases max(number, 0)

  claim again.bottles.row(number) == first.bottles.row(number)

  prove has_past_bottle(was, cutoff, first, number) and has_past_bottle(now, cutoff, again, number)

  // Whether an entry counts depends only on bottles with lower numbers.
  if number > 0 {
    prove every source: Int {
      if source < number { again.bottles.row(source) == first.bottles.row(source) }
    } by {
      bottle_is_fixed(was, now, cutoff, first, again, source)
    }

    prove every entry: Entry {
      counts(entry, cutoff, first, number) == counts(entry, cutoff, again, number)
    }

    prove again.bottles.row(number)?.history.size == first.bottles.row(number)?.history.size
  }
}
