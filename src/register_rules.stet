// The tests behind State's rules. Each compares the register before a change with the one after.
import ./mixing
import ./register { Bottle, Register, Signature }

pub fn keeps_history(before: Register, after: Register) -> Bool {
  after.bottles.all_changes(before.bottles, (_, was, now) => only_grows(was, now))
    and after.corrections.all_old_rows(before.corrections, _ => false)
    and after.decisions.all_old_rows(before.decisions, _ => false)
}

fn only_grows(was: Bottle?, now: Bottle?) -> Bool {
  earlier = was else return true
  later = now else return false
  earlier.history.size <= later.history.size
    and later.history[..earlier.history.size] == earlier.history
}

// Whether all that the change adds has this signature.
pub fn is_signed_with(before: Register, after: Register, signed: Signature) -> Bool {
  are_entries_signed = after.bottles.all_changes(before.bottles, (_, was, now) => {
    bottle = now else return true
    bottle.history.size == (was?.history.size else 0) + 1 and bottle.latest().signed == signed
  })

  are_entries_signed
    and after.corrections.all_new_values(before.corrections, it => it.signed, it => it == signed)
    and after.decisions.all_new_values(before.decisions, it => it.signed, it => it == signed)
}

// A bottle can be made wrong by a change to itself, or by one to its source that leaves it behind.
pub fn contents_follow(before: Register, after: Register) -> Bool {
  after.bottles.all_changes(before.bottles, (number, _, _) => {
    dilutions = after.bottles.all_with_key(it => it.source, number).keys()
    is_worked_out(after, number) and dilutions.all(dilution => is_worked_out(after, dilution))
  })
}

fn is_worked_out(book: Register, number: Int) -> Bool {
  entry = book.latest(number) else return true
  expected = mixing.contents_of(book, number, entry.recipe) catch _ { return false }
  entry.contents == expected
}
